import ./captures { Capture }
import ./fans
import ./fates
import ./helpers { answer, date, redirect }

// The labels of the largest tree, from its end outward.
fn labels_of(all: [Capture], site: Str = "http://a.org") -> List<Label> {
  places = fates.on_day(all, date("2010-01-01"))
  fans.trees(places, trees.Rules { fan_size: 2, gap_years: 1 })[0].nodes
    .map(node => of(node, places, site))
}

test "a fan's label has its count, its years and its gaps" {
  all = [
    answer("/", "2009-03-04", 200),
    redirect("/x/1", "2002-01-01", "/"),
    redirect("/x/2", "2005-01-01", "/"),
  ]
  expect labels_of(all) == [
    Label { name: "/", detail: "200 · 2009-03-04", gap: "", tooltip: "http://a.org/" },
    Label {
      name: "2 × /x/*",
      detail: "301 · 2002–2005",
      gap: "4–7 years apart",
      tooltip: "http://a.org/x/1 → http://a.org/\nhttp://a.org/x/2 → http://a.org/",
    },
  ]
}

test "an unknown end says why it's unknown" {
  expect labels_of([redirect("/a", "2002-01-01", "/b")])[0].detail == "never captured"
  expect labels_of([answer("/", "2011-01-01", 404)])[0].detail == "not captured until later"
  expect labels_of([answer("/", "2002-01-01", 302)])[0].detail
    == "302 with no location · 2002-01-01"
}

test "only the home site is left out of a name" {
  expect labels_of([answer("/x", "2002-01-01", 200)], "http://a.or")[0].name == "http://a.org/x"
  elsewhere = Capture { ..answer("/", "2002-01-01", 200), address: "http://0.org/" }
  all = [elsewhere, redirect("/a", "2002-01-01", "/b")]
  expect home(fates.on_day(all, date("2010-01-01"))) == "http://a.org"
}

test "long names and lists are cut short" {
  expect labels_of([answer("/{"x".repeat(99)}.html", "2002-01-01", 200)])[0].name
    == "/{"x".repeat(27)}…{"x".repeat(22)}.html"
  many = List.filled_by(25, i => answer("/{i}", "2002-01-01", 200))
  expect labels_of(many)[0].tooltip.lines()[20..] == ["and 5 more"]
}
