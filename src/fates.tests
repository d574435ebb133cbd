import ./helpers { answer, date, redirect }

fn fates(all: [Capture], day: Str) -> List<Fate> { on_day(all, date(day)).map(place => place.fate) }

test "the status at the end decides the fate" {
  (status, fate) = each(
    (200, Fate.page),
    (299, Fate.page),
    (304, Fate.page),
    (300, Fate.unknown),
    (399, Fate.unknown),
    (400, Fate.dead_end),
    (599, Fate.dead_end),
  )
  all = [redirect("/a", "2001-01-01", "/b"), answer("/b", "2001-01-01", status)]
  expect fates(all, "2001-01-01") == [fate, fate]
}

test "a fate changes with the day" {
  all = [
    redirect("/a", "2001-01-01", "/b"),
    answer("/b", "2002-01-01", 200),
    redirect("/b", "2003-01-01", "/a"),
    answer("/a", "2004-01-01", 410),
  ]
  expect fates(all, "2001-06-01") == [:unknown, :unknown]
  expect fates(all, "2002-06-01") == [:page, :page]
  expect fates(all, "2003-06-01") == [:endless, :endless]
  expect fates(all, "2004-06-01") == [:dead_end, :dead_end]
}

expect fates([redirect("/a", "2001-01-01", "/never")], "2020-01-01") == [:unknown, :unknown]
expect fates([redirect("/a", "2001-01-01", "/a")], "2020-01-01") == [:endless]
