import math { tau }
import ./captures { Capture }
import ./helpers {
  Reply, Sample, Site, Year, answer, capture_each_page, capture_on, date, gap_on, redirect,
}
import ./picture_reader { Basin, Hop, Point, Spot }

const day = "2005-01-01"

fn draw(all: [Capture]) -> Text {
  svg(fates.on_day(all, date(day)), date(day), Rules { fan_size: 2, gap_years: 2 })
}

// The counts that a reader sees on the cards of one fate.
fn counted(drawn: Str, fate: Fate) -> Int {
  picture_reader.basins(picture_reader.parse(drawn))
    .filter(basin => basin.fate == fate.name)
    .sum(basin => basin.count.to_int() else panic("a count isn't a number"))
}

test "the cards' counts add up for each fate" (replies: [(Year, Reply); 24]) {
  all = capture_each_page(replies)
  (drawn, places) = (draw(all), fates.on_day(all, date(day)))
  expect Fate.all.sum(fate => counted(drawn, fate)) == 24
  for fate in Fate.all {
    expect counted(drawn, fate) == places.count(place => place.fate == fate)
  }
}

test "an address that was never captured is drawn as unknown" {
  drawn = draw([redirect("/a", "2001-01-01", "/b")])
  expect counted(drawn, :unknown) == 2 and drawn.contains(">never captured<")
  expect not drawn.contains("Dead ends")
}

test "a file with no captures makes an empty sheet" {
  expect draw([]).contains("Where 0 addresses ended up") and not draw([]).contains("class='card'")
}

// Compares what's read back from a picture with the captures that it was drawn from.
data Judge { all: List<Capture>, on: time.Date, rules: Rules, error_pages: Set<Text> = Set() }

fn addresses_of(spot: Spot) -> List<Text> { spot.tooltip.map(line => "{line.cut(' ').0}") }

fn Judge.target(self, address: Str) -> Text? { (try capture_on(@all, address, @on)).target() }

fn Judge.shows_error_page(self, capture: Capture) -> Bool {
  capture.status == 200 and @error_pages.has(capture.address)
}

fn Judge.fate(self, address: Str) -> Fate {
  var here = "{address}"
  for _ in 0..=@all.size {
    capture = capture_on(@all, here, @on) else return :unknown
    if @shows_error_page(capture) { return :dead_end }
    if capture.status == 200 { return :page }
    if capture.status == 404 { return :dead_end }
    here = capture.target() else return :unknown
  }

  :endless
}

fn Judge.check_picture(self) {
  sheet = picture_reader.parse(svg(fates.on_day(@all, @on, @error_pages), @on, @rules))
  basins = picture_reader.basins(sheet)
  named = Set.of(
    @all.map(capture => capture.address) + @all.filter_map(capture => capture.target())
  ).keys()
  expect basins.flat_map(basin => basin.spots.flat_map(addresses_of)).sorted() == named.sorted()
  expect sheet.find("headline")[0].text.starts_with("Where {named.size} address")

  headings = sheet.find("section").map(heading => heading.text)
  expected = named.map(address => @fate(address))
  for at, title in ["Pages", "Dead ends", "Loops", "Unknown"] {
    count = expected.count(fate => Int(fate) == at)
    expect headings.count(heading => heading.starts_with("{title}{count} address"))
      == Int(count > 0)
  }

  for basin in basins {
    members = basin.spots.flat_map(addresses_of)
    expect basin.count == "{members.size}"
    expect members.all(address => @fate(address).name == basin.fate)
    expect basin.hops.size == basin.spots.count(spot => spot.shape is not :end)
    for spot in basin.spots {
      check_name(spot)
      @check_detail(spot)
      @check_hop(spot, basin)
    }

    if basin.fate == "endless" { check_ring(basin) }
  }
}

// A name has the right count, and fits each of its addresses.
fn check_name(spot: Spot) {
  members = addresses_of(spot).map(address => "{address.trim_prefix("http://a.org")}")
  if members is [only] {
    expect spot.name == only and spot.shape is not :fan | :beads
    return
  }

  expect spot.shape is not :dot and spot.name.ends_with(" in a chain") == (spot.shape is :beads)
  (count, some(pattern)) =
    spot.name.trim_suffix(" in a chain").cut_text(" × ") else panic("a fan has no count")
  (head, some(tail)) = pattern.cut('*') else panic("a fan has no star")
  expect count == "{members.size}"
  expect members.all(member => member.starts_with(head) and member.ends_with(tail))
}

fn Judge.check_detail(self, spot: Spot) {
  members = addresses_of(spot)
  for address in members {
    if capture_on(@all, address, @on) is some(capture) {
      expect spot.detail.starts_with(
        if capture.status is some(status) { "{status} " } else { "revisit with no original " }
      )
      expect spot.detail.contains("corrects a spelling") == (capture.location is :correction)
      expect spot.detail.contains("broken location") == (capture.location is :broken)
      expect spot.detail.contains("error page") == @shows_error_page(capture)
    } else if @all.any(capture => capture.address == address) {
      expect spot.detail == "not captured until later"
    } else {
      expect spot.detail == "never captured"
    }
  }

  gaps = members.map(address => gap_on(@all, address, @on) else 0).sorted()
  (least, most) = (gaps[0], gaps[gaps.size - 1])
  expect spot.detail.ends_with(" apart") == (most >= @rules.gap_years)
  if most >= @rules.gap_years {
    expect spot.detail.contains(
      if least == most { "· {most} year" } else { "· {least}–{most} year" }
    )
  }
}

// One line leaves the spot, with its addresses' mark, and finishes at the spot that has their
// targets.
fn Judge.check_hop(self, spot: Spot, basin: Basin) {
  members = addresses_of(spot)
  if spot.shape is :end {
    expect members.all(address => @target(address) is none) and spot.tooltip == members
    return
  }

  [hop] = basin.hops.filter(line => line.from == spot.position)
    else panic("a spot doesn't have one line leaving it")
  is_on_ring = spot.shape is :ring_member
  [onward] = basin.spots.filter(other => if is_on_ring {
    other.position == hop.to
  } else {
    other.inlet == hop.to
  }) else panic("a line doesn't finish at one spot")

  if not is_on_ring {
    expect hop.degrees == if hop.to.0 > hop.from.0 { 0 } else { 180 }
  }

  for at, address in members {
    target = @target(address) else panic("a line leaves an address that doesn't forward")
    expect spot.tooltip[at] == "{address} → {target}"
    expect hop.is_marked == ((gap_on(@all, address, @on) else 0) >= @rules.gap_years)
    if spot.shape is :beads and at > 0 {
      expect target == members[at - 1]
    } else if onward.shape is :beads {
      expect target == addresses_of(onward).last()
    } else {
      expect addresses_of(onward).has(target)
    }
  }
}

// How far it is from one point to the other, clockwise around the middle, in radians.
fn turn(from: Point, to: Point) -> F64 {
  angle = F64(to.1).atan2(F64(to.0)) - F64(from.1).atan2(F64(from.0))
  if angle > 0.0 { angle } else { angle + tau }
}

// The arcs go around just once, so none lies over another, and their arrows point clockwise.
fn check_ring(basin: Basin) {
  var turned = 0.0
  for hop in basin.hops {
    if not basin.spots.any(spot => spot.shape is :ring_member and spot.position == hop.from) {
      continue
    }

    turned += turn(hop.from, hop.arrow_at) + turn(hop.arrow_at, hop.to)
    heading = F64(hop.degrees).to_radians()
    expect F64(hop.arrow_at.0) * heading.sin() > F64(hop.arrow_at.1) * heading.cos()
  }

  expect (turned / tau).round() == 1.0
}

test "a moved site reads back with each address, count, line and mark in its place" (
  site: Site,
  year: Year,
) {
  for size in 2..=3 {
    Judge {
      all: site.captures(),
      on: date("{year + 3}-01-02"),
      rules: Rules { fan_size: size, gap_years: size - 1 },
    }.check_picture()
  }
}

test "scattered redirects read back from the picture as they were captured" (
  targets: [helpers.Page; 24],
  changes: List<Sample>,
  years: [Year; 24],
) {
  all = capture_each_page(List.filled_by(24, page => (years[page], Reply.moved(targets[page]))))
    + changes.map(sample => sample.capture())

  for fan_size in [2, 99] {
    Judge { all, on: date(day), rules: Rules { fan_size, gap_years: 2 } }.check_picture()
  }
}

test "a site reads back from the picture, whichever of its addresses are error pages" (
  site: Site,
  is_named: [Bool; 24],
) {
  all = site.captures()
  var error_pages = Set<Text>()
  for at, capture in all.first_items(is_named.size) {
    if is_named[at] { error_pages.add(capture.address) }
  }

  Judge {
    all,
    on: date(day),
    rules: Rules { fan_size: 2, gap_years: 2 },
    error_pages,
  }.check_picture()
}

test "every small ring reads back, alone or folded, whichever of its members are old" {
  (size, copies) = (each(1..=5), each(1..=2))
  old_members = each(0..1 << size)
  var all = List<Capture>()
  for at in 0..size {
    (folder, onward) = ("x".repeat(at + 1), "x".repeat((at + 1) % size + 1))
    made = if ((old_members >> at) & 1) == 1 { "2001-01-01" } else { day }
    for page in 0..copies {
      all.push(redirect("/{folder}/{page}", made, "/{onward}/{page}"))
    }

    if at % 2 == 0 { all.push(redirect("/into/{folder}", day, "/{folder}/0")) }
  }

  Judge { all, on: date(day), rules: Rules { fan_size: 2, gap_years: 2 } }.check_picture()
}

test "the style shows a marked hop as dashed" {
  expect draw([]).contains(".marked .hop \{ stroke-dasharray:")
}

// In a browser, the legend's letters take a little under 7 pixels each.
fn check_legend_fits(gap_years: trees.GapYears) {
  sheet = picture_reader.parse(svg([], date(day), Rules { fan_size: 2, gap_years }))
  [_, _, _, contents] =
    sheet.children else panic("a sheet has a title, a style, paper and contents")
  [_, _, _, legend] = contents.children else panic("an empty sheet ends with its legend")
  expect legend.children.size == 5
  for key in legend.children {
    words = key.find("note")[0]
    left = contents.position().0 + key.position().0 + words.numbers("x")[0]
    expect left + 7 * words.text.size <= sheet.numbers("width")[0]
  }
}

test "the legend isn't cut off" { check_legend_fits(10) }

test "the legend isn't cut off with any number of years" (gap_years: trees.GapYears) {
  check_legend_fits(gap_years)
}

expect [(1, 201), (1, 200), (1, 3), (2, 3), (198, 200), (199, 200), (7, 7)].map(
  ((count, total)) => percentage(count, total)
) == ["<1%", "1%", "33%", "67%", "99%", ">99%", "100%"]

fn capture_with(fate: Fate, number: Int) -> Capture {
  path = "/{fate.name}/{number}"
  match fate {
    :page => answer(path, day, 200)
    :dead_end => answer(path, day, 404)
    :endless => redirect(path, day, path)
    :unknown => answer(path, day, 301)
  }
}

// In a browser, these labels' letters take a little under 8 pixels each.
test "each share is labeled, clear of the others and the edges, however thin it is" {
  counts = [each(0, 1, 210), each(0, 1, 210), each(0, 1, 210), each(0, 1, 210)]
  all = Fate.all.flat_map(fate => List.filled_by(counts[Int(fate)], i => capture_with(fate, i)))
  sheet = picture_reader.parse(draw(all))
  contents = sheet.children[3]
  shown = contents.children[2].children.filter(child => child.name == "g")
  present = Fate.all.filter(fate => counts[Int(fate)] > 0)
  expect shown.size == present.size

  var right = 0
  for at, fate in present {
    [swatch, text] = shown[at].children else panic("a label has a swatch and its words")
    words = text.text.replace("&lt;", "<").replace("&gt;", ">")
    title = ["Pages", "Dead ends", "Loops", "Unknown"][Int(fate)]
    expect words == "{title} {percentage(counts[Int(fate)], all.size)}"
    expect swatch.get("class") == "solid {fate.name}"
    expect shown[at].position().0 >= right
    right = shown[at].position().0 + text.numbers("x")[0] + 8 * words.size
  }

  expect right <= sheet.numbers("width")[0] - 2 * contents.position().0
}
