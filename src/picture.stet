// Puts the whole SVG together: a summary, a legend, and a section of cards for each fate.
import markup
import time
import ./card { Card }
import ./fans
import ./fates { Fate, Place }
import ./labels
import ./packing { Extent }
import ./shapes { moved }
import ./style { Font }
import ./trees { Rules, Tree }

// All lengths are in pixels.
const margin = 32

// The top of the sheet, from its upper edge down. Text is placed by its baseline.
const headline_y = 56
const home_note_y = 82
const share_bar_y = 100
const legend_y = 178  // The middle of its samples.
const sections_y = 202

// A section has its heading above its cards. These are from the section's top.
const section_heading_y = 38
const section_cards_y = 54

// The bar of shares has its labels below it. Each is a round swatch, and then its words.
const share_bar_height = 16
const share_label_y = 36  // From the bar's top.
const swatch_radius = 5
const share_words_x = 16
const share_label_gap = 20

// A key of the legend is a sample of the drawing, and then its words.
const sample_length = 40
const key_words_x = 54
const key_words_y = 5  // This centers them on the sample.
const key_gap = 36

table section_title(fate: Fate) -> Str {
  :page     => "Pages"
  :dead_end => "Dead ends"
  :endless  => "Loops"
  :unknown  => "Unknown"
}

table explanation(fate: Fate) -> Str {
  :page     => "ending at a page that answered"
  :dead_end => "ending at a captured error"
  :endless  => "forwarded forever"
  :unknown  => "ending where the captures run out, which doesn't mean that the page was gone"
}

data Section { fate: Fate, count: Int, cards: List<Card> }

pub fn svg(places: [Place], day: time.Date, rules: Rules) -> Text {
  proved require fates.is_drained(places)

  home = labels.home(places)
  sections = sections_of(fans.trees(places, rules), places, home else "")
  (keys, legend_width) = legend(rules)
  width = sheet_width(sections, legend_width)

  var body: Html = "", y = sections_y
  for section in sections {
    packed =
      packing.pack(section.cards.map(one => Extent { width: one.width, height: one.height }), width)
    body.add(moved(0, y + section_heading_y, section_heading(section)))
    y += section_cards_y
    for at, corner in packed.corners {
      body.add(moved(corner.x, y + corner.y, section.cards[at].markup))
    }

    y += packed.height
  }

  headline = "Where {addresses(places.size)} ended up on {day}"
  note = if home is some(site) {
    "Addresses that begin with / are on {site}"
  } else {
    "The file has no captures."
  }

  (full_width, full_height) = (width + 2 * margin, y + margin)
  sheet: Html = """
    <svg xmlns='http://www.w3.org/2000/svg' width='{full_width}' height='{full_height}' viewBox='0 0 {full_width} {full_height}'>
    <title>{headline}</title>
    {style.sheet}<rect class='paper' width='{full_width}' height='{full_height}'/>
    <g transform='translate({margin} 0)'>
    <text class='headline' y='{headline_y}'>{headline}</text><text class='note' y='{home_note_y}'>{note}</text>
    {moved(0, share_bar_y, shares(sections, places.size, width))}
    {moved(0, legend_y, keys)}
    {body}</g></svg>

    """
  sheet.xml()
}

// A fate that no address has gets no section.
fn sections_of(trees: [Tree], places: [Place], home: Str) -> List<Section> {
  var sections = Fate.all.map(fate => Section { fate, count: 0, cards: [] })
  for tree in trees {
    edit section = sections[Int(tree.fate)]
    section.count += tree.count()
    section.cards.push(card.of(tree, tree.nodes.map(node => labels.of(node, places, home))))
  }

  sections.retain(section => section.count > 0)
  sections
}

// Wide enough for the legend and every card, and for a great many to make a square and not a
// ribbon.
fn sheet_width(sections: [Section], legend_width: Int) -> Int {
  var widest = legend_width, area = 0
  for section in sections {
    for one in section.cards {
      widest = max(widest, one.width)
      area += one.width * one.height
    }
  }

  max(widest, area.isqrt())
}

fn addresses(count: Int) -> Text {
  "{count.with_commas()} {if count == 1 { "address" } else { "addresses" }}"
}

fn section_heading(section: Section) -> Html {
  "<g class='{section.fate.name}'><text class='section'>{section_title(section.fate)}<tspan class='note' dx='12'>{addresses(section.count)}, {explanation(section.fate)}</tspan></text></g>\n"
}

// A bar that the fates share by their counts. Each label starts below its share, unless it has to
// move to make room for the others. They always fit, since the legend is wider than all four.
fn shares(sections: [Section], total: Int, width: Int) -> Html {
  keys = sections.map(section => share_label(section, total))
  var out: Html = "", before = 0, free_from = 0
  for at, section in sections {
    x = before * width / total
    before += section.count
    out.add(
      "<rect class='solid {section.fate.name}' x='{x}' width='{before * width / total - x}' height='{share_bar_height}'><title>{section_title(section.fate)}: {addresses(section.count)}</title></rect>"
    )

    (label, room) = keys[at]
    label_x = min(max(x, free_from), width - keys[at..].sum(key => key.1))
    out.add(moved(label_x, share_label_y, label))
    free_from = label_x + room
  }

  out
}

// Returns the label and the room that it needs, which includes a gap before the next.
fn share_label(section: Section, total: Int) -> (Html, Int) {
  words = "{section_title(section.fate)} {percentage(section.count, total)}"
  label: Html = "<circle class='solid {section.fate.name}' cx='{swatch_radius}' cy='{-swatch_radius}' r='{swatch_radius}'/><text class='share' x='{share_words_x}'>{words}</text>"
  (label, share_words_x + Font.share.width(words) + share_label_gap)
}

// Rounding never says that a fate has none of the addresses, or all of them.
fn percentage(count: Int, total: Int) -> Text {
  require 0 < count <= total

  rounded = (200 * count + total) / (2 * total)
  if rounded == 0 { return "<1%" }
  if rounded == 100 and count < total { ">99%" } else { "{rounded}%" }
}

// Returns the legend and its width.
fn legend(rules: Rules) -> (Html, Int) {
  hop: Html = "<path class='hop' stroke-width='2' d='M0 0H{sample_length}'/>{moved(sample_length, 0, shapes.arrow(0, 2.0))}"
  marked: Html = "<g class='marked'>{hop}</g>"

  // Each sample ends about where the hop does. The dot is placed by its middle and the fan by its
  // tip, so they're moved a little to look as near to their words as the others.
  (dot_x, fan_x) = (sample_length - 2, sample_length + 4)
  keys: List<(Html, Text)> = [
    (moved(dot_x, 0, shapes.dot()), "one address"),
    (moved(fan_x, 0, shapes.fan(count: 7, sign: -1)), "similar addresses, with their count"),
    (moved(sample_length, 0, shapes.beads(sign: -1)), "a chain of similar addresses"),
    (hop, "forwards to"),
    (marked, "joins captures made {rules.gap_years.with_noun("year", "years")} or more apart"),
  ]

  var out: Html = "", x = 0, right = 0
  for (shape, meaning) in keys {
    words: Html = "<text class='note' x='{key_words_x}' y='{key_words_y}'>{meaning}</text>"
    out.add(moved(x, 0, "{shape}{words}"))
    right = x + key_words_x + style.note_width(meaning)
    x = right + key_gap
  }

  (out, right)
}
