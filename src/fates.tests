import ./helpers { answer, date, redirect, revisit }

fn fates(all: [Capture], day: Str, error_pages: [Text] = []) -> List<Fate> {
  on_day(all, date(day), Set.of(error_pages)).map(place => place.fate)
}

test "the status at the end decides the fate" {
  (status, fate) = each(
    (200, Fate.page),
    (299, Fate.page),
    (304, Fate.page),
    (300, Fate.unknown),
    (399, Fate.unknown),
    (400, Fate.dead_end),
    (599, Fate.dead_end),
  )
  all = [redirect("/a", "2001-01-01", "/b"), answer("/b", "2001-01-01", status)]
  expect fates(all, "2001-01-01") == [fate, fate]
}

test "a fate changes with the day" {
  all = [
    redirect("/a", "2001-01-01", "/b"),
    answer("/b", "2002-01-01", 200),
    redirect("/b", "2003-01-01", "/a"),
    answer("/a", "2004-01-01", 410),
  ]
  expect fates(all, "2001-06-01") == [:unknown, :unknown]
  expect fates(all, "2002-06-01") == [:page, :page]
  expect fates(all, "2003-06-01") == [:endless, :endless]
  expect fates(all, "2004-06-01") == [:dead_end, :dead_end]
}

expect fates([redirect("/a", "2001-01-01", "/never")], "2020-01-01") == [:unknown, :unknown]
expect fates([redirect("/a", "2001-01-01", "/a")], "2020-01-01") == [:endless]

test "an error page is a dead end, whatever status it was shown with" {
  status = each(200, 299, 304, 400, 599)
  all = [redirect("/a", "2001-01-01", "/b"), answer("/b", "2001-01-01", status)]
  expect fates(all, "2001-01-01", ["http://a.org/b"]) == [:dead_end, :dead_end]
}

test "an error page stays unknown unless its chosen capture shows it" {
  (earlier, moved) = (answer("/b", "2000-01-01", 200), answer("/b", "2001-01-01", 301))
  histories: List<List<Capture>> = [
    [],
    [answer("/b", "2001-01-02", 200)],
    [earlier, moved],
    [earlier, Capture { ..moved, location: :broken }],
    [earlier, Capture { ..moved, location: :correction }],
    [earlier, revisit("/b", "2001-01-01")],
  ]
  for history in histories {
    all = history + [redirect("/a", "2001-01-01", "/b")]
    expect fates(all, "2001-01-01", ["http://a.org/b"]) == [:unknown, :unknown]
  }
}
