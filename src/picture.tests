import ./captures { Capture }
import ./helpers { Reply, Sample, Year, date, redirect }

const day = "2005-01-01"

fn draw(all: [Capture]) -> Text {
  svg(fates.on_day(all, date(day)), date(day), Rules { fan_size: 2, gap_years: 2 })
}

// The counts that a reader sees on the cards of one fate.
fn counted(drawn: Str, fate: Fate) -> Int {
  drawn.split_text("<g class='{fate.name}'><rect class='card'").list()[1..].sum(rest => {
    (_, some(count)) = rest.cut_text("class='count'") else panic("a card has no count")
    (count.cut('<').0.cut('>').1 else "").to_int() else panic("a count isn't a number")
  })
}

test "the cards' counts add up for each fate" (replies: [(Year, Reply); 24]) {
  var all = List<Capture>()
  for page, (year, reply) in replies { all.push(Sample { page, year, reply }.capture()) }

  (drawn, places) = (draw(all), fates.on_day(all, date(day)))
  expect Fate.all.sum(fate => counted(drawn, fate)) == 24
  for fate in Fate.all {
    expect counted(drawn, fate) == places.count(place => place.fate == fate)
  }
}

test "an address that was never captured is drawn as unknown" {
  drawn = draw([redirect("/a", "2001-01-01", "/b")])
  expect counted(drawn, :unknown) == 2 and drawn.contains(">never captured<")
  expect not drawn.contains("Dead ends")
}

test "a file with no captures makes an empty sheet" {
  expect draw([]).contains("Where 0 addresses ended up") and not draw([]).contains("class='card'")
}
