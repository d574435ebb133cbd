import ./helpers { answer, date, redirect }
import ./survey

fn gap(redirected: Str, answered: Str) -> Int? {
  entries = survey.on_day(
    [redirect("/a", redirected, "/b"), answer("/b", answered, 200)],
    date("2020-01-01"),
  )
  years_apart(entries[0], entries)
}

test "a year is complete on its anniversary, whichever capture is older" {
  (early, late, years) = each(
    ("2001-06-15", "2001-06-15", 0),
    ("2001-12-31", "2002-01-01", 0),
    ("2001-06-15", "2003-06-14", 1),
    ("2001-06-15", "2003-06-15", 2),
    ("2004-02-29", "2006-02-28", 1),
    ("2004-02-29", "2006-03-01", 2),
  )
  expect gap(early, late) == years
  expect gap(late, early) == years
}

test "a capture after the chosen day makes no gap" {
  expect gap("2001-01-01", "2020-01-02") is none
  expect gap("2020-01-02", "2001-01-01") is none
}
