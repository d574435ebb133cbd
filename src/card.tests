import ./captures { Capture }
import ./fans
import ./fates
import ./helpers { answer, date, redirect }

fn card_of(all: [Capture]) -> Text {
  places = fates.on_day(all, date("2010-01-01"))
  tree = fans.trees(places, trees.Rules { fan_size: 2, gap_years: 2 })[0]
  of(tree, tree.nodes.map(node => labels.of(node, places, "http://a.org"))).markup.xml()
}

test "a card has its count, its fan and its marked hop" {
  drawn = card_of([
    answer("/", "2009-01-01", 200),
    redirect("/x/1", "2009-01-01", "/"),
    redirect("/x/2", "2009-01-01", "/"),
    redirect("/old", "2001-01-01", "/"),
  ])
  expect drawn.starts_with("<g class='page'>") and drawn.contains("y='35'>4</text>")
  expect drawn.count("class='leaf'") == 1 and drawn.contains(">2 × /x/*<")
  expect drawn.count("class='marked'") == 1 and drawn.contains(">8 years apart<")
}

test "a chain is drawn as beads" {
  drawn = card_of([redirect("/x/2", "2009-01-01", "/x/1"), redirect("/x/1", "2009-01-01", "/")])
  expect drawn.contains(">2 × /x/* in a chain<") and drawn.contains(shapes.beads(-1).text())
}

test "a loop is a closed ring, whose hops can be marked" {
  expect card_of([redirect("/a", "2001-01-01", "/a")])
    .contains("d='M-46 0A46 46 0 0 1 46 0A46 46 0 0 1 -46 0'")
  drawn = card_of([redirect("/a", "2001-01-01", "/b"), redirect("/b", "2004-01-01", "/a")])
  expect drawn.contains("a loop of 2 hops") and drawn.count("class='marked'") == 2
}

test "an address can't add markup" {
  drawn = card_of([redirect("/<script>&", "2001-01-01", "/</title><script>")])
  expect not drawn.contains("<script") and drawn.contains("/&lt;script&gt;&amp;")
}
