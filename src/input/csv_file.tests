import random
import time
import ../helpers { answer, date, redirect }

type FieldProblem = capture_fields.Problem

fn parse_file(text: Str) -> List<Capture> {
  var contents = Contents()
  parse(text, edit contents)
  contents.into_captures()
}

fn parse_rows(rows: Str) -> List<Capture> { parse_file("url,timestamp,status,location\n{rows}") }

test "rows are read in order, and a location is resolved" {
  expect parse_rows("http://a.org/x/old,2001-02-03,301,new\nHTTP://A.org,1999-12-31,404,\n")
    == [redirect("/x/old", "2001-02-03", "/x/new"), answer("/", "1999-12-31", 404)]
  expect parse_rows("").is_empty()
}

test "columns are found by name, as a spreadsheet writes them" {
  text =
    "\u{feff}Status, URL,note,Location,Timestamp\r\n200,\"http://a.org/a,b\",hi,,2001-02-03\r\n"
  expect parse_file(text) == [answer("/a,b", "2001-02-03", 200)]
}

test "other columns are ignored, even if two have one name" {
  expect parse_file("url,timestamp,status,location,note,note\nhttp://a.org/,2001-02-03,200,,a,b")
    == [answer("/", "2001-02-03", 200)]
}

// Few names, so that they often repeat.
table Extra | heading: Str {
  note      | "note"
  shouted   | " NOTE"
  unnamed   | ""
  blank     | " "
  similar   | "urls"
}

test "extra columns never change what's read" (extras: List<(Extra, u8)>) {
  var names: List<Text> = ["url", "timestamp", "status", "location"]
  var cells: List<Text> = ["http://a.org/x", "2001-02-03", "301", "/y"]
  for (extra, position) in extras {
    at = Int(position) % (names.size + 1)
    names.insert(at, extra.heading)
    cells.insert(at, "http://b.org/")
  }

  expect parse_file("{names.join(",")}\n{cells.join(",")}") == [redirect("/x", "2001-02-03", "/y")]
}

test "a column that's read can't be named twice" {
  name = each("url", " Timestamp", "STATUS", "location")
  expect parse_file("url,timestamp,status,location,{name}\n") fails BadLine(bad)
    and bad == Problem.repeated_column.at(1)
}

test "each form of timestamp is read as UTC" {
  timestamp = each("20010203230405", "2001-02-03T23:04:05Z", "2001-02-04T01:04:05+02:00")
  expect parse_rows("http://a.org/,{timestamp},200,")[0].made == Moment.from_seconds(981_241_445)
}

test "only a redirect with a location has a target" {
  ending = each("200,/x", "304,/x", "404,/x", "302,", "302,-")
  expect parse_rows("http://a.org/,2001-02-03,{ending}")[0].location is :absent
}

test "a bad row is refused, with its line" {
  (row, problem) = each(
    ("/x,2001-02-03,200,", FieldProblem.bad_url),
    ("http://a.org/,2001-02-30,200,", FieldProblem.bad_timestamp),
    ("http://a.org/,20010203250000,200,", FieldProblem.bad_timestamp),
    ("http://a.org/,,200,", FieldProblem.bad_timestamp),
    ("http://a.org/,2001-02-03,-,", FieldProblem.bad_status),
    ("http://a.org/,2001-02-03,600,", FieldProblem.bad_status),
    ("http://a.org/,2001-02-03,301,\"http://\r/x\"", FieldProblem.line_break_in_location),
  )
  expect parse_rows("http://a.org/,2001-02-03,200,\n\n{row}") fails BadLine(bad)
    and bad == problem.at(4)
}

expect parse_file(each("", "url,timestamp,status\n")) fails BadLine(bad)
  and bad == Problem.bad_header.at(1)

expect parse_rows("http://a.org/,2001-02-03") fails csv.ParseError { line: 2, .. }
expect parse_rows("http://a.org/,2001-02-03,301,/a,b") fails csv.ParseError { line: 2, .. }

fn is_spelling_of(written: Str, made: Moment) -> Bool {
  full = time.Timestamp.of(made).format_fixed(0)
  written.bytes == full.bytes.filter(byte => byte.is_digit())
    or "{written}T00:00:00Z" == full
    or time.parse(written) == made
}

// Replaces one byte of the rows. They have to be refused at a line that the damage touched, or else
// each has to be read as just what it now says.
fn check_damage(rows: Str, at: Int, inserted: Str) {
  damaged = "{rows[..at]}{inserted}{rows[at + 1..]}"
  all = parse_rows(damaged) catch e {
    line = match e {
      BadLine(bad) => bad.line
      csv.ParseError(error) => error.line
    }

    first_line = 2 + rows[..at].count("\n")
    expect line >= first_line

    // A stray quote may not show until the next one.
    expect line <= first_line + inserted.count("\n") or inserted.has('"') or rows[at] == '"'
    return
  }

  written = csv.rows(damaged, ',')
  expect all.size == written.size
  for row, capture in all {
    cells = written[row]
    expect capture.address == address.parse(cells[0])
    expect is_spelling_of(cells[1].trim(), capture.made)
    expect capture.status == cells[2].trim().to_int()
    has_location = capture.status is some(300..=303 | 305..=399) and cells[3].trim() is not "" | "-"
    expect (capture.location is not :absent) == has_location
    if has_location {
      leads_to = if capture.location is :correction {
        some(capture.address)
      } else {
        capture.target()
      }

      expect leads_to == address.resolve(capture.address, cells[3])
    }
  }
}

const sound_rows = """
  http://a.org/x,20010203040506,301,../y?z
  "http://a.org/y",2001-02-03,200,
  http://a.org/z,2001-02-03T04:05:06Z,404,-

  """

test "a damaged row is refused, or read as it's written" (position: u16, inserted: Text) {
  check_damage(sound_rows, Int(position) % sound_rows.size, inserted)
}

test "a row with a likely slip at any position is refused, or read as it's written" {
  inserted = each("", " ", ",", "\"", "\n", "\r", "\n\n", "#", "-", "+", "0", "3", "9", "x", "é")
  for at in 0..sound_rows.size { check_damage(sound_rows, at, inserted) }
}

test "a bad row is reported wherever it is, even before another" {
  bad = each(
    "http://a.org/,2001-02-03,-,",
    "#http://a.org/,2001-02-03,200,",
    ",,,",
    "url,timestamp,status,location",
  )
  (before, after) = (each(0..3), each("", sound_rows, "{sound_rows}{bad}"))
  expect parse_rows("{sound_rows.repeat(before)}{bad}\n{after}") fails BadLine(row)
    and row.line == 2 + 3 * before
}

test "two stray quotes can't hide a row" {
  rows = each(
    "http://a.org/x,2001-02-03,200,\",\nhttp://a.org/y,2001-02-03,404,\",",
    "http://a.org/x,2001-02-03,301,\"/z,\r\nhttp://a.org/y,2001-02-03,301,/z\",",
    "\"http://a.org/x,2001-02-03,200,,\nhttp://a.org/y\",2001-02-03,404,,",
    "http://a.org/x,2001-02-03,200,,\"a disk\nhttp://a.org/y,2001-02-03,404,,3.5\"",
  )
  expect parse_file("url,timestamp,status,location,note\n{rows}") fails BadLine(bad)
    and bad == Problem.hidden_row.at(2)

  expect parse_file(
    "url,timestamp,status,location,\"note\nhttp://a.org/,2001-02-03T04:05:06Z,200,,3.5\""
  ) fails BadLine(bad) and bad == Problem.hidden_row.at(1)
}

test "two stray quotes can't hide a row that has a mistake" {
  expect parse_file(
    "url,timestamp,status,location,note\nhttp://a.org/x,2001-02-03,200,,\"\nhttp://a.org/x,2002-02-03 10:00,404,,\""
  ) fails BadLine(bad) and bad == Problem.hidden_row.at(2)
}

// Each column has a name, a sound value and a faulty one.
const sample_columns: [(Str, Str, Str); 5] = [
  ("url", "http://a.org/x", "a.org/x"),
  ("timestamp", "2001-02-03", "3 Feb 2001"),
  ("status", "301", "-"),
  ("location", "/y", "http://"),
  ("note", "seen", ""),
]

test "stray quotes are refused in any column and order, even beside a faulty cell" (seed: u64) {
  var order = sample_columns, rng = random.new(seed)
  rng.shuffle(edit order)
  header = order.map(column => column.0).join(",")
  (row_count, line_end) = (2 + rng.below(3), if rng.below(2) == 0 { "\n" } else { "\r\n" })
  for quoted in 0..order.size {
    for faulty in 0..order.size {
      var rows = List.filled(row_count, order.map(column => "{column.1}"))
      rows[rng.below(row_count)][faulty] = order[faulty].2
      rows[0][quoted].insert(0, "\"")
      rows[row_count - 1][quoted].add("\"")
      lines = [header] + rows.map(cells => cells.join(","))
      expect parse_file(lines.join(line_end)) fails BadLine { line: 2, .. }
    }
  }
}

test "an address of several lines is refused" {
  expect parse_rows("\"http://a.org/x\nhttp://a.org/y\",2001-02-03,200,") fails BadLine(bad)
    and bad == FieldProblem.bad_url.at(2)

  expect parse_rows("http://a.org/,2001-02-03,301,\"/x\n/y\"") fails BadLine(bad)
    and bad == FieldProblem.line_break_in_location.at(2)
}

test "a note may have several lines" {
  note = each("seen on\n2001-02-03", "see also,\nhttp://b.org/", "http://b.org/,2001-02-03")
  expect parse_file("url,timestamp,status,location,note\nhttp://a.org/,2001-02-03,200,,\"{note}\"")
    == [answer("/", "2001-02-03", 200)]
}

test "a leap second stays in its own day" {
  timestamp = each("20081231235960", "2008-12-31T23:59:60.5Z", "2009-01-01T01:59:60+02:00")
  expect parse_rows("http://a.org/,{timestamp},200,")[0].made
    == date("2009-01-01").start_of_day() - 1us
}
