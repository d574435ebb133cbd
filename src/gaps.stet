// Measures how far apart the two captures that a hop joins were made.
import time
import ./survey { Entry }

// Whole calendar years, as in an age. The order doesn't matter, since a redirect may be older or
// newer than the capture of its target.
fn years_between(a: time.Date, b: time.Date) -> Int {
  claim result == if a <= b { age(a, b) } else { age(b, a) }

  min(a, b).months_until(max(a, b)) / 12
}

spec fn age(born: time.Date, today: time.Date) -> Int {
  is_before_birthday =
    today.month < born.month or (today.month == born.month and today.day < born.day)
  today.year - born.year - if is_before_birthday { 1 } else { 0 }
}

// The years between the captures at the two ends of the hop that leaves `from`. Returns none if
// there's no hop, or its target has no capture.
pub fn years_apart(from: Entry, entries: [Entry]) -> Int? {
  :captured(source) = from.evidence else return none
  :captured(target) = entries[try from.next].evidence else return none
  years_between(time.date(source.made), time.date(target.made))
}
