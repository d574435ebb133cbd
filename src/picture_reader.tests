// Reads a picture back, for tests. Like a person, it only has the words and where the lines run.

pub data Element { name: Text, attributes: Text, text: Text = "", children: List<Element> = [] }

// This is only enough XML for the pictures, and leaves escapes as they are. An element's text
// includes that of its tspans.
pub fn parse(svg: Str) -> Element {
  var open: List<Element> = [Element { name: "", attributes: "" }]
  for piece in svg.trim_prefix("<").split('<') {
    (tag, some(text)) = piece.cut('>') else panic("a tag isn't closed")
    if not tag.starts_with("/") { open.push(Element { name: tag.cut(' ').0, attributes: tag }) }
    if tag.starts_with("/") or tag.ends_with("/") {
      closed = open.pop() else panic("an element wasn't opened")
      edit parent = open[open.size - 1]
      if closed.name == "tspan" { parent.text.add(closed.text) }
      parent.children.push(closed)
    }

    open[open.size - 1].text.add(text)
  }

  open[0].children[0]
}

pub fn Element.get(self, attribute: Str) -> Text? {
  (try @attributes.cut_text(" {attribute}='").1).cut('\'').0
}

// Every element of this class that's inside this one.
pub fn Element.find(self, class: Str) -> List<Element> {
  @children.flat_map(child => if child.get("class") == class { [child] } else { child.find(class) })
}

pub type Point = (Int, Int)

pub fn Element.numbers(self, attribute: Str) -> List<Int> {
  value = @get(attribute) else panic("an attribute is missing")
  value.bytes.split_where(byte => byte is not '0'..='9' | '-').filter_map(word => word.to_int())
}

pub fn Element.position(self) -> Point {
  [x, y] = @numbers("transform") else panic("it wasn't moved")
  (x, y)
}

// A line, and its arrow, whose `degrees` turn clockwise from the right.
pub data Hop { from: Point, to: Point, is_marked: Bool, arrow_at: Point, degrees: Int }

fn hop_of(group: Element, line: Element, arrow: Element) -> Hop {
  path = line.numbers("d")
  Hop {
    from: (path[0], path[1]),
    to: if path is [_, y, x] { (x, y) } else { (path[path.size - 2], path[path.size - 1]) },
    is_marked: group.get("class") == "marked",
    arrow_at: arrow.position(),
    degrees: arrow.children[0].numbers("transform")[0],
  }
}

pub type Shape = end | ring_member | dot | fan | beads

// Something that stands for one or more addresses. Lines that feed it finish at its `inlet`.
pub data Spot {
  shape: Shape,
  tooltip: List<Text>,
  name: Text,
  detail: Text,
  position: Point,
  inlet: Point?,
}

pub data Basin {
  fate: Text,
  count: Text,
  title: Text,
  subtitle: Text,
  spots: List<Spot>,
  hops: List<Hop>,
}

pub fn basins(element: Element) -> List<Basin> {
  if element.children.any(child => child.get("class") == "card") { return [basin_of(element)] }
  element.children.flat_map(child => basins(child))
}

fn basin_of(card: Element) -> Basin {
  var spots = List<Spot>(), hops = List<Hop>()
  if card.children is [_, _, _, drawing] {
    for group in drawing.children {
      match group.children {
        [line, arrow] if line.name == "path" => hops.push(hop_of(group, line, arrow))
        [_, line, arrow, marker, _] if group.get("class") is not none => {
          hops.push(hop_of(group, line, arrow))
          spots.push(branch(group, marker))
        }
        _ if group.find("name").is_empty() => spots.push(end(card, group))
        else => spots.push(ring_member(group))
      }
    }
  } else {
    spots.push(end(card, card.children[1]))
  }

  fate = card.get("class") else panic("a card has no fate")
  (title, subtitle) = (card.find("title")[0].text, card.find("detail")[0].text)
  Basin { fate, count: card.find("count")[0].text, title, subtitle, spots, hops }
}

fn tooltip_of(group: Element) -> List<Text> { group.children[0].text.lines().map(line => "{line}") }

// An end's label is its card's heading.
fn end(card: Element, group: Element) -> Spot {
  Spot {
    shape: :end,
    tooltip: tooltip_of(group),
    name: card.find("title")[0].text,
    detail: card.find("detail")[0].text,
    position: (0, 0),
    inlet: (0, 0),
  }
}

fn labeled(group: Element, shape: Shape, position: Point, inlet: Point?) -> Spot {
  (name, detail) = (group.find("name")[0].text, group.find("detail")[0].text)
  Spot { shape, tooltip: tooltip_of(group), name, detail, position, inlet }
}

// A branch's inlet is at the outer edge of its marker.
fn branch(group: Element, marker: Element) -> Spot {
  (shape, length) = if not marker.find("leaf").is_empty() {
    (Shape.fan, 32)
  } else if marker.find("hollow").size > 1 {
    (Shape.beads, 32)
  } else {
    (Shape.dot, 5)
  }

  (x, y) = marker.position()
  labeled(group, shape, (x, y), (x + x.sign() * length, y))
}

// A ring's member only has an inlet if a stem joins that to it.
fn ring_member(group: Element) -> Spot {
  position = group.children[group.children.size - 2].position()
  [_, line, arrow, _, _] = group.children else return labeled(group, :ring_member, position, none)
  stem = hop_of(group, line, arrow)
  labeled(group, :ring_member, position, if stem.to == position { some(stem.from) } else { none })
}
