// Reads a CSV file of captures.
import csv
import ../address
import ../captures { Capture }
import ./capture_fields
import ./contents { BadLine, Contents }

table Problem     | message: Str {
  bad_header      | "the first row must name the columns url, timestamp, status and location"
  repeated_column | "only one column each can be named url, timestamp, status and location"
  hidden_row      | "a quoted cell has another row inside it, so look for a stray quote"
}

fn Problem.at(self, line: Int) -> BadLine { BadLine { line, message: @message } }

const columns: [Str; 4] = ["url", "timestamp", "status", "location"]
const cell_ends = ascii_set(",\n")

// Adds a capture for each row, as far as the first bad one.
pub fn parse(text: Str, edit contents: Contents) {
  // No row is skipped: if the file is accepted, each row after the header has made a capture.
  spec rows = csv.table_of(csv.without_bom(text, true), ',')
  claim if succeeds {
    contents.captures.size == (old contents).captures.size + rows.size - 1
  }

  claim if succeeds { parse_row never failed }

  // This isn't a `named_reader`, which would refuse two ignored columns that have one name.
  var reader = csv.reader(text, ',')
  if not reader.next() { fail Problem.bad_header.at(reader.line) }
  names = parse_header(reader.row) catch problem { fail problem.at(reader.line) }

  while reader.next() {
    invariant contents.captures.size + csv.table_of(reader.remaining(), ',').size
      == (old contents).captures.size + rows.size - 1

    if reader.row.size != names.size {
      fail csv.ParseError { line: reader.line, kind: :wrong_cell_count }
    }

    capture = parse_row(reader.row, names) catch e {
      fail match e {
        Problem(problem) => problem.at(reader.line)
        capture_fields.Problem(problem) => problem.at(reader.line)
      }
    }

    contents.add(capture, reader.line)
  }
}

// Whether the text starts as a file of captures does, whatever its rows are like.
pub fn has_header(text: Str) -> Bool {
  var reader = csv.reader(text, ',')
  has_row = reader.next() catch _ { return false }
  has_row and has_columns(column_names(reader.row))
}

fn column_names(header: [Text]) -> List<Text> { header.map(name => name.trim().lower_ascii()) }

fn has_columns(names: [Text]) -> Bool { columns.all(column => names.has(column)) }

fn parse_header(row: [Text]) -> List<Text> {
  names = column_names(row)
  if not has_columns(names) { fail Problem.bad_header }
  if columns.any(column => names.count(name => name == column) > 1) { fail Problem.repeated_column }
  if row.any(hides_row) { fail Problem.hidden_row }
  names
}

fn parse_row(row: [Text], names: [Text]) -> Capture {
  if row.any(hides_row) { fail Problem.hidden_row }

  capture_fields.parse(
    cell(row, names, "url"),
    cell(row, names, "timestamp"),
    cell(row, names, "status"),
    cell(row, names, "location"),
  )
}

// Two stray quotes in one column are valid CSV, and make one cell of all that's between them. That
// includes a row's url, timestamp and status, which tells it from a note of several lines. Two of
// them are enough, since the hidden row may have a mistake of its own.
fn hides_row(text: Text) -> Bool {
  if not text.has('\n') { return false }
  pieces = text.split_in(cell_ends).list()
  has_url = pieces.any(piece => address.parse(piece) is not none)
  has_timestamp = pieces.any(piece => capture_fields.parse_timestamp(piece.trim()) is not none)
  has_status = pieces.any(piece => capture_fields.parse_status(piece.trim()) is not none)
  Int(has_url) + Int(has_timestamp) + Int(has_status) >= 2
}

fn cell(row: [Text], names: [Text], column: Str) -> Str {
  row[names.find(column) else panic("the header was checked")]
}
