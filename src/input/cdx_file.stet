// Reads a crawler's CDX index of captures.
import ../captures { Capture }
import ./capture_fields
import ./contents { BadLine, Contents }

table Problem       | message: Str {
  bad_header        | "a CDX header must have a letter for each field, including a, b, s and r"
  repeated_letter   | "a CDX header can only have one each of the letters a, b, s, r, m and k"
  wrong_field_count | "a row has a different number of fields than its header"
}

fn Problem.at(self, line: Int) -> BadLine { BadLine { line, message: @message } }

const letters_read: [Str; 6] = ["a", "b", "s", "r", "m", "k"]

const bookkeeping_schemes: [Str; 6] = [
  "dns:", "filedesc:", "metadata:", "urn:", "warcinfo:", "whois:",
]

// Whether the text starts as a CDX file does, even if its header is bad. A comma shows that it's
// the header of a CSV file, whose first column may have any name.
pub fn has_header(text: Str) -> Bool {
  line = text.trim_prefix("\u{feff}").trim_start().cut('\n').0
  line.words().first() == "CDX" and not line.has(',')
}

// Adds each row's capture, or sets the row aside, as far as the first bad line.
pub fn parse(text: Str, edit contents: Contents) {
  // No row is lost: if the file is accepted, each has made a capture or been counted as set aside.
  claim if succeeds {
    contents.row_count() == (old contents).row_count() + text.lines().count(line => is_row(line))
  }

  claim if succeeds { parse_row never failed and parse_header never failed }

  var latest_header: Header? = none
  for at, written in text.lines() {
    invariant contents.row_count()
      == (old contents).row_count() + text.lines()[..at].count(line => is_row(line))

    if written.is_blank() { continue }
    (line, fields) = (at + 1, fields_of(written))
    if is_header(fields) {
      latest_header = parse_header(fields[1..]) catch problem { fail problem.at(line) }
      continue
    }

    header = latest_header else fail Problem.bad_header.at(line)
    row = parse_row(fields, header) catch e {
      fail match e {
        Problem(problem) => problem.at(line)
        capture_fields.Problem(problem) => problem.at(line)
      }
    }

    if take row is some(capture) { contents.add(capture, line) } else { contents.set_row_aside() }
  }
}

spec fn is_row(line: Str) -> Bool { not line.is_blank() and not is_header(fields_of(line)) }

// This isn't `words`, which would also split a url at a tab.
fn fields_of(line: Str) -> List<Str> { line.split(' ').filter(field => not field.is_empty()) }

// A row's first field could be CDX too, as a digest or a file's name, but its others aren't
// letters.
fn is_header(fields: [Str]) -> Bool {
  fields is ["CDX", ..] and fields[1..].all(field => field.size == 1 and field[0].is_letter())
}

// How many fields a row has, and the positions of those that are read.
data Header {
  size: Size,
  url: Size,
  timestamp: Size,
  status: Size,
  location: Size,
  media_type: Size?,
  digest: Size?,
}

fn parse_header(letters: [Str]) -> Header {
  if letters_read.any(letter => letters.count(other => other == letter) > 1) {
    fail Problem.repeated_letter
  }

  Header {
    size: letters.size,
    url: letters.find("a") else fail Problem.bad_header,
    timestamp: letters.find("b") else fail Problem.bad_header,
    status: letters.find("s") else fail Problem.bad_header,
    location: letters.find("r") else fail Problem.bad_header,
    media_type: letters.find("m"),
    digest: letters.find("k"),
  }
}

// Returns none for a row that's set aside.
fn parse_row(fields: [Str], header: Header) -> Capture? {
  if fields.size != header.size { fail Problem.wrong_field_count }

  (url, status) = (field_at(fields, header.url), field_at(fields, header.status))
  is_revisit = field_at(fields, header.media_type) == "warc/revisit"
  if has_bookkeeping_scheme(url) or (status.is_empty() and not is_revisit) { return none }

  capture = capture_fields.parse(
    url,
    field_at(fields, header.timestamp),
    if status.is_empty() { none } else { status },
    field_at(fields, header.location),
  )
  Capture { ..capture, digest: field_at(fields, header.digest) }
}

// A field that the header doesn't have is empty too.
fn field_at(fields: [Str], position: Size?) -> Str {
  if position is some(at) and fields[at] != "-" { fields[at] } else { "" }
}

fn has_bookkeeping_scheme(url: Str) -> Bool {
  bookkeeping_schemes.any(scheme => url.first_bytes(scheme.size).equals_no_case_ascii(scheme))
}
