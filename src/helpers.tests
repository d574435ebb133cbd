// Short ways for tests to write days and captures.
import time
import ./captures { Capture, Status }

pub fn date(text: Str) -> time.Date { time.Date.parse(text) else panic("not a date") }

pub fn answer(path: Str, day: Str, status: Status) -> Capture {
  Capture { address: "http://a.org{path}", made: date(day).start_of_day(), status }
}

pub fn redirect(path: Str, day: Str, to: Str) -> Capture {
  Capture { ..answer(path, day, 301), target: "http://a.org{to}" }
}
