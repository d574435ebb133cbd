// The words that the picture shows for a node.
import time
import ./fates { Place }
import ./likeness
import ./trees { Node }

const max_name_size = 56
const max_tooltip_lines = 20

// `gap` is empty unless the node's hop is marked.
pub data Label { name: Text, detail: Text, gap: Text, tooltip: Text }

// The scheme and host that most addresses have. Labels leave it out.
pub fn home(places: [Place]) -> Text? {
  var counts = Map<Text, Int>()
  for place in places { counts.increment(likeness.origin(place.entry.address)) }
  (try counts.entry_list().min_by(entry => -entry.value)).key
}

pub fn of(node: Node, places: [Place], home: Str) -> Label {
  members = node.members.map(at => places[at])
  pattern = likeness.pattern(members.map(place => place.entry.address))
  name = shortened(if pattern.starts_with("{home}/") { pattern[home.size..] } else { pattern })
  Label {
    name: match node.form {
      :single => name
      :fan => "{members.size.with_commas()} × {name}"
      :chain => "{members.size.with_commas()} × {name} in a chain"
    },
    detail: detail(members),
    gap: if node.is_marked { gap(members) } else { "" },
    tooltip: tooltip(members, places),
  }
}

fn shortened(name: Str) -> Text {
  if name.size <= max_name_size { return name }
  "{name.first_bytes(max_name_size / 2)}…{name.last_bytes(max_name_size / 2 - 1)}"
}

// The members of a fan share their finding, so the first can speak for all.
fn detail(members: [Place]) -> Text {
  shown = match members[0].finding {
    :never_captured => return "never captured"
    :captured_later => return "not captured until later"
    :page(status) | :error(status) | :redirect(status) => "{status}"
    :error_page(status) => "{status} error page"
    :no_location(status) => "{status} with no location"
    :broken_location(status) => "{status} with a broken location"
    :correction(status) => "{status} that only corrects a spelling"
    :revisit_with_no_original => "revisit with no original"
  }

  "{shown} · {when_captured(members)}"
}

fn when_captured(members: [Place]) -> Text {
  days = members
    .filter_map(place => if place.entry.evidence is :captured(capture) {
      some(time.date(capture.made))
    } else {
      none
    })
    .sorted()
  (first, last) = (days[0], days[days.size - 1])
  if first == last { "{first}" } else { span(first.year, last.year) }
}

fn gap(members: [Place]) -> Text {
  years = members.map(place => place.years_apart else panic("a marked hop has a gap")).sorted()
  most = years[years.size - 1]
  "{span(years[0], most)} {if most == 1 { "year" } else { "years" }} apart"
}

fn span(low: Int, high: Int) -> Text {
  if low == high { "{low}" } else { "{low}–{high}" }
}

fn tooltip(members: [Place], places: [Place]) -> Text {
  var lines = members.first_items(max_tooltip_lines).map(place => {
    if place.entry.next is some(target) {
      "{place.entry.address} → {places[target].entry.address}"
    } else {
      place.entry.address
    }
  })

  if members.size > lines.size {
    lines.push("and {(members.size - lines.size).with_commas()} more")
  }

  lines.join("\n")
}
