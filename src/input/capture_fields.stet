// Says what a capture's url, timestamp, status and location mean, which is the same in CSV and CDX.
import time
import ../address
import ../captures { Capture, Location, Status, is_redirect }
import ./contents { BadLine }

pub table Problem        | message: Str {
  bad_url                | "the url must be a whole address, such as http://example.org/news"
  bad_timestamp          | "the timestamp must be like 2009-03-01, 20090301142500 or 2009-03-01T14:25:00Z"
  bad_status             | "the status must be a number from 200 to 599"
  line_break_in_location | "the location isn't an address"
}

pub fn Problem.at(self, line: Int) -> BadLine { BadLine { line, message: @message } }

// `status_text` is none for a revisit that has no status of its own.
pub fn parse(url: Str, timestamp: Str, status_text: Str?, location_text: Str) -> Capture {
  written = url.trim()
  source = address.parse(written) else fail Problem.bad_url
  made = parse_timestamp(timestamp.trim()) else fail Problem.bad_timestamp
  digits = status_text else return Capture { address: source, made, status: none }
  status = parse_status(digits.trim()) else fail Problem.bad_status

  if not is_redirect(status) { return Capture { address: source, made, status } }

  location = parse_location(location_text.trim(), source, written)
  Capture { address: source, made, status, location }
}

// `source` is the redirect's own address, and `written` is how its row spelled that.
fn parse_location(text: Str, source: Str, written: Str) -> Location {
  if text is "" | "-" { return :absent }  // Archive indexes write a dash for an empty field.
  if address.has_line_break(text) { fail Problem.line_break_in_location }

  target = address.resolve(source, text) else return :broken
  if target == source and not address.repeats_spelling(written, text) { return :correction }
  :target(target)
}

pub fn parse_status(text: Str) -> Status? { Status.of(try text.parse_digits(10)) }

pub fn parse_timestamp(text: Str) -> Moment? {
  if time.Date.parse(text) is some(day) { return day.start_of_day() }
  if text.size != 14 or not text.bytes.all(byte => byte.is_digit()) { return parse_instant(text) }
  parse_instant("{text[..4]}-{text[4..6]}-{text[6..8]}T{text[8..10]}:{text[10..12]}:{text[12..]}Z")
}

// `time.parse` reads the leap second 23:59:60 as the next day, which would leave the capture out of
// the day on which it was made.
fn parse_instant(text: Str) -> Moment? {
  moment = try time.parse(text)
  if text[17..19] == "60" { time.date(moment).start_of_day() - 1us } else { moment }
}
