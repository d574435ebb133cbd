// Measures how far apart the two captures that a hop joins were made.
import time
import ./survey { Entry, Evidence }

// Whole calendar years, as in an age. The order doesn't matter, since a redirect may be older or
// newer than the capture of its target.
fn years_between(a: time.Date, b: time.Date) -> Int {
  claim result == if a <= b { age(a, b) } else { age(b, a) }

  min(a, b).months_until(max(a, b)) / 12
}

spec fn age(born: time.Date, today: time.Date) -> Int {
  is_before_birthday =
    today.month < born.month or (today.month == born.month and today.day < born.day)
  today.year - born.year - if is_before_birthday { 1 } else { 0 }
}

// Whether `years` is the gap between the captures of a hop's two ends. There's none unless both
// have a capture.
pub spec fn is_gap(years: Int?, source: Evidence, target: Evidence) -> Bool {
  if source is :captured(first) and target is :captured(second) {
    (a, b) = (time.date(first.made), time.date(second.made))
    years is some(gap) and gap == if a <= b { age(a, b) } else { age(b, a) }
  } else {
    years is none
  }
}

// Whether both have a capture, and one was made at least this many years after the other.
pub spec fn are_apart(source: Evidence, target: Evidence, years: Int) -> Bool {
  :captured(first) = source else return false
  :captured(second) = target else return false
  (a, b) = (time.date(first.made), time.date(second.made))
  age(a, b) >= years or age(b, a) >= years
}

// The years between the captures at the two ends of the hop that leaves `from`. Returns none if
// there's no hop, or its target has no capture.
pub fn years_apart(from: Entry, entries: [Entry]) -> Int? {
  :captured(source) = from.evidence else return none
  :captured(target) = entries[try from.next].evidence else return none
  years_between(time.date(source.made), time.date(target.made))
}
