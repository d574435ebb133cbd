import ./helpers { answer, date, redirect, revisit }

fn evidence(all: [Capture], day: Str) -> List<Evidence> {
  on_day(all, date(day)).map(entry => entry.evidence)
}

test "an address uses its latest capture on or before the day, in a file of any order" {
  first = answer("/", "2001-01-01", 200)
  second = answer("/", "2005-06-01", 404)
  far_off = answer("/", "9999-12-31", 410)
  all = [second, far_off, first]
  expect evidence(all, "2000-12-31") == [:captured_later]
  expect evidence(all, "2005-05-31") == [:captured(first)]
  expect evidence(all, "2005-06-01") == [:captured(second)]
  expect evidence(all, "9999-12-31") == [:captured(far_off)]
}

test "the chosen day lasts until midnight" {
  midnight = answer("/", "2005-06-02", 404)
  just_before = Capture { ..midnight, made: midnight.made - 1us, status: 200 }
  expect evidence([just_before, midnight], "2005-06-01") == [:captured(just_before)]
}

test "the later row wins a tie" {
  tied = [answer("/", "2005-06-01", 200), answer("/", "2005-06-01", 404)]
  expect evidence(tied, "2005-06-01") == [:captured(tied[1])]
}

test "a revisit with no original gives way to every other kind, but only at its instant" {
  lone = revisit("/", "2005-06-01")
  other = Capture {
    ..answer("/", "2005-06-01", 301),
    location: each(:absent, :correction, :broken),
  }

  expect evidence(each([lone, other], [other, lone]), "2005-06-01") == [:captured(other)]

  later = Capture { ..lone, made: lone.made + 1us }
  expect evidence([later, other], "2005-06-01") == [:captured(later)]
}

test "every address has an entry, and only the chosen capture forwards" {
  all = [redirect("/c", "2001-01-01", "/b"), redirect("/c", "2002-01-01", "/a")]
  expect on_day(all, date("2001-06-01")) == [
    Entry { address: "http://a.org/a", evidence: :never_captured, next: none },
    Entry { address: "http://a.org/b", evidence: :never_captured, next: none },
    Entry { address: "http://a.org/c", evidence: :captured(all[0]), next: 1 },
  ]
  expect evidence([], "2001-06-01").is_empty()
}
