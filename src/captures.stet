// Says what a capture is and what its fields mean, and reads a CSV file of them.
import csv
import time
import ./address

pub type Status = Int where 200 <= it <= 599

// Where a capture leads.
pub type Location =
  | absent
  | target(Text)
  | correction  // It leads to its own address under another spelling, so it isn't followed.
  | broken      // The server sent something that isn't an address.

// What an address answered at one moment. Only a revisit can be without a status.
pub data Capture {
  address: Text,
  made: Moment,
  status: Status?,
  location: Location = :absent,
  digest: Text = "",  // It's empty if the row has none.
} where location is :absent or (status is some(code) and is_redirect(code))

// At one instant, each of these kinds of capture gives way to those below it.
type Precedence =
  | revisit_with_no_original  // It shows nothing at all.
  | correction                // It doesn't show what was there.
  | redirect_to_itself        // It may only have set a cookie.
  | any_other

fn Capture.precedence(self) -> Precedence {
  match @location {
    :absent if @status is none => :revisit_with_no_original
    :correction => :correction
    :target(target) if target == @address => :redirect_to_itself
    :absent | :target(_) | :broken => :any_other
  }
}

// Of two captures of one address, the one of higher rank is used, or else the later row.
pub fn Capture.rank(self) -> (Moment, Int) { (@made, Int(@precedence())) }

pub fn Capture.target(self) -> Text? {
  if @location is :target(target) { target } else { none }
}

pub spec fn Capture.forwards_to_itself(self) -> Bool {
  @location is :target(target) and target == @address
}

pub table Problem   | message: Str {
  bad_header        | "the first row must name the columns url, timestamp, status and location"
  repeated_column   | "only one column each can be named url, timestamp, status and location"
  bad_url           | "the url must be a whole address, such as http://example.org/news"
  bad_timestamp     | "the timestamp must be like 2009-03-01, 20090301142500 or 2009-03-01T14:25:00Z"
  bad_status        | "the status must be a number from 200 to 599"
  bad_location      | "the location isn't an address"
  hidden_row        | "a quoted cell has another row inside it, so look for a stray quote"
  bad_cdx_header    | "a CDX header must have a letter for each field, including a, b, s and r"
  repeated_letter   | "a CDX header can only have one each of the letters a, b, s, r, m and k"
  wrong_field_count | "a row has a different number of fields than its header"
}

pub data BadRow { line: Int, problem: Problem }

const columns: [Str; 4] = ["url", "timestamp", "status", "location"]
const cell_ends = ascii_set(",\n")

// Returns a capture for each row, in the file's order. It adds the line of each row with a broken
// location to `broken_lines`, even if a later row makes it fail.
pub fn parse(text: Str, edit broken_lines: List<Size>) -> List<Capture> {
  // No row is skipped: if the file is accepted, each row after the header has made a capture.
  spec rows = csv.table_of(csv.without_bom(text, true), ',')
  claim if succeeds { result.size == rows.size - 1 }
  claim if succeeds { parse_row never failed }
  claim if succeeds {
    broken_lines.size
      == (old broken_lines).size + result.count(capture => capture.location is :broken)
  }

  // This isn't a `named_reader`, which would refuse two ignored columns that have one name.
  var reader = csv.reader(text, ',')
  if not reader.next() { fail BadRow { line: reader.line, problem: :bad_header } }
  names = parse_header(reader.row) catch problem { fail BadRow { line: reader.line, problem } }

  var all = List<Capture>()
  while reader.next() {
    invariant all.size + csv.table_of(reader.remaining(), ',').size == rows.size - 1

    if reader.row.size != names.size {
      fail csv.ParseError { line: reader.line, kind: :wrong_cell_count }
    }

    capture = parse_row(reader.row, names) catch problem {
      fail BadRow { line: reader.line, problem }
    }

    if capture.location is :broken { broken_lines.push(reader.line) }
    all.push(capture)
  }

  all
}

// Whether the text starts as a file of captures does, whatever its rows are like.
pub fn has_header(text: Str) -> Bool {
  var reader = csv.reader(text, ',')
  has_row = reader.next() catch _ { return false }
  has_row and has_columns(column_names(reader.row))
}

fn column_names(header: [Text]) -> List<Text> { header.map(name => name.trim().lower_ascii()) }

fn has_columns(names: [Text]) -> Bool { columns.all(column => names.has(column)) }

fn parse_header(row: [Text]) -> List<Text> {
  names = column_names(row)
  if not has_columns(names) { fail Problem.bad_header }
  if columns.any(column => names.count(name => name == column) > 1) { fail Problem.repeated_column }
  if row.any(hides_row) { fail Problem.hidden_row }
  names
}

fn parse_row(row: [Text], names: [Text]) -> Capture {
  if row.any(hides_row) { fail Problem.hidden_row }

  parse_fields(
    cell(row, names, "url"),
    cell(row, names, "timestamp"),
    cell(row, names, "status"),
    cell(row, names, "location"),
  )
}

// The fields mean the same in CSV and in CDX. `status_text` is none for a revisit that has no
// status of its own.
pub fn parse_fields(url: Str, timestamp: Str, status_text: Str?, location_text: Str) -> Capture {
  written = url.trim()
  source = address.parse(written) else fail Problem.bad_url
  made = parse_timestamp(timestamp.trim()) else fail Problem.bad_timestamp
  digits = status_text else return Capture { address: source, made, status: none }
  status = parse_status(digits.trim()) else fail Problem.bad_status

  if not is_redirect(status) { return Capture { address: source, made, status } }

  location = parse_location(location_text.trim(), source, written)
  Capture { address: source, made, status, location }
}

// `source` is the redirect's own address, and `written` is how its row spelled that.
fn parse_location(text: Str, source: Str, written: Str) -> Location {
  if text is "" | "-" { return :absent }  // Archive indexes write a dash for an empty field.
  if address.has_line_break(text) { fail Problem.bad_location }

  target = address.resolve(source, text) else return :broken
  if target == source and not address.repeats_spelling(written, text) { return :correction }
  :target(target)
}

// Two stray quotes in one column are valid CSV, and make one cell of all that's between them. That
// includes a row's url, timestamp and status, which tells it from a note of several lines. Two of
// them are enough, since the hidden row may have a mistake of its own.
fn hides_row(text: Text) -> Bool {
  if not text.has('\n') { return false }
  pieces = text.split_in(cell_ends).list()
  has_url = pieces.any(piece => address.parse(piece) is not none)
  has_timestamp = pieces.any(piece => parse_timestamp(piece.trim()) is not none)
  has_status = pieces.any(piece => parse_status(piece.trim()) is not none)
  Int(has_url) + Int(has_timestamp) + Int(has_status) >= 2
}

fn cell(row: [Text], names: [Text], column: Str) -> Str {
  row[names.find(column) else panic("the header was checked")]
}

// 304 Not Modified says that the page is still there.
pub fn is_redirect(status: Status) -> Bool { 300 <= status < 400 and status != 304 }

fn parse_status(text: Str) -> Status? { Status.of(try text.parse_digits(10)) }

fn parse_timestamp(text: Str) -> Moment? {
  if time.Date.parse(text) is some(day) { return day.start_of_day() }
  if text.size != 14 or not text.bytes.all(byte => byte.is_digit()) { return parse_instant(text) }
  parse_instant("{text[..4]}-{text[4..6]}-{text[6..8]}T{text[8..10]}:{text[10..12]}:{text[12..]}Z")
}

// `time.parse` reads the leap second 23:59:60 as the next day, which would leave the capture out of
// the day on which it was made.
fn parse_instant(text: Str) -> Moment? {
  moment = try time.parse(text)
  if text[17..19] == "60" { time.date(moment).start_of_day() - 1us } else { moment }
}
