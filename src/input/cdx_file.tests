import random
import ../helpers { answer, redirect, revisit }

type FieldProblem = capture_fields.Problem

fn parse_file(text: Str) -> Contents {
  var contents = Contents()
  parse(text, edit contents)
  contents
}

fn parse_rows(rows: Str) -> Contents { parse_file(" CDX a b m s r\n{rows}") }

test "a CDX file is known by its first word, unless that begins a CSV header" {
  expect has_header(each("CDX", "   CDX a b s r\nx,y", "\u{feff} CDX a b\r\n", "\n \r\nCDX url"))
  expect not has_header(each("", "cdx a b s r", "CDXJ a b s r", "x\n CDX a b s r"))
  expect not has_header("{each("CDX", "CDX file", " CDX a b s r ")},url,timestamp,status,location")
}

test "fields are found by their letters, in any order and with any spacing" (seed: u64) {
  var rng = random.new(seed), text = "\u{feff}"
  var fields: List<(Str, Str)> = [
    ("a", "http://a.org/x"),
    ("b", "20010203000000"),
    ("s", "301"),
    ("r", "y"),
    ("m", "-"),
    ("S", "404"),
    ("R", "/z"),
    ("M", "warc/revisit"),
    ("g", "CDX"),
    ("g", "dns:a.org"),
  ]
  for line_end in ["\n", "\r\n", " \n \t\r\n\n"] {
    rng.shuffle(edit fields)
    (indent, gap) = (" ".repeat(rng.below(3)), " ".repeat(1 + rng.below(3)))
    text.add("{indent}CDX{gap}{fields.map(field => field.0).join(gap)}{line_end}")
    text.add("{indent}{fields.map(field => field.1).join(gap)}{line_end}")
  }

  contents = parse_file(text)
  expect contents.captures == List.filled(3, redirect("/x", "2001-02-03", "/y"))
  expect contents.set_aside == 0
}

test "nothing is quoted, and only a space ends a field" {
  expect parse_rows("http://a.org/\"a,\tb 2001-02-03 - 302 -").captures
    == [answer("/%22a,%09b", "2001-02-03", 302)]
}

test "a bad CDX header is refused, wherever it is" {
  (letters, problem) = each(
    (each("", "A b s r", "a B s r", "a b S r", "a b s R"), Problem.bad_header),
    ("a b s r m k {each("a", "b", "s", "r", "m", "k")}", Problem.repeated_letter),
  )
  before = each(0..2)
  expect parse_file("{" CDX a b s r\n".repeat(before)} CDX {letters}") fails BadLine(bad)
    and bad == problem.at(before + 1)
}

expect parse_file("\nCDX a b s r digest") fails BadLine(bad) and bad == Problem.bad_header.at(2)

test "a bad CDX row is refused, with its line" {
  (row, message) = each(
    ("http://a.org/ 20010203000000 - 200", Problem.wrong_field_count.message),
    ("http://a.org/a b 20010203000000 - 200 -", Problem.wrong_field_count.message),
    ("dns:a.org 20010203000000 text/dns -", Problem.wrong_field_count.message),
    ("CDX a b s r digest", Problem.wrong_field_count.message),
    ("- 20010203000000 - 200 -", FieldProblem.bad_url.message),
    ("dnsx:a.org 20010203000000 - 200 -", FieldProblem.bad_url.message),
    ("/x 20010203000000 warc/revisit - -", FieldProblem.bad_url.message),
    ("http://a.org/ 2001 warc/revisit - -", FieldProblem.bad_timestamp.message),
    ("http://a.org/ - - 200 -", FieldProblem.bad_timestamp.message),
    ("http://a.org/ 20010203000000 - 0 -", FieldProblem.bad_status.message),
    ("http://a.org/ 20010203000000 warc/revisit 600 -", FieldProblem.bad_status.message),
    ("http://a.org/ 20010203000000 - 301 /x\r/y", FieldProblem.line_break_in_location.message),
  )
  expect parse_rows("dns:a.org - - - -\r\n\n{row}\n") fails BadLine(bad)
    and bad == BadLine { line: 4, message }
}

fn expect_one_set_aside(contents: Contents) {
  expect contents.set_aside == 1
  expect contents.captures.is_empty() and contents.broken_lines.is_empty()
}

test "a bookkeeping url is set aside, whatever its other fields are" {
  scheme = each("dns:", "filedesc:", "metadata:", "urn:", "warcinfo:", "whois:")
  url = each("{scheme}", "{scheme.upper_ascii()}//a.org/")
  rest = each("never ? 1 ///b", "20010203000000 - 301 ///b", "20010203000000 warc/revisit - -")
  expect_one_set_aside(parse_rows("{url} {rest}"))
  expect parse_rows("http://a.org/{scheme} 20010203000000 - 301 {scheme}x").set_aside == 0
}

test "a row with no status is set aside, unless it's a revisit" {
  expect_one_set_aside(parse_rows("bad never {each("text/html", "-", "WARC/Revisit")} - /x"))
  expect_one_set_aside(parse_file("CDX a b s r\nhttp://a.org/ 20010203000000 - -"))
}

test "a revisit's location only counts if it has a status of its own" {
  start = "http://a.org/x 20010203000000 warc/revisit"
  expect parse_rows("{start} 301 /y\n{start} - {each("-", "/y", "///y")}").captures
    == [redirect("/x", "2001-02-03", "/y"), revisit("/x", "2001-02-03")]
}

const sound_rows = """
  http://a.org/x 20010203040506 text/html 301 ../y?z
  dns:a.org 20010203040506 text/dns 1 -
   CDX m r s b a
  warc/revisit - - 20010203040506 http://a.org/x

  """

// The claim on `parse` shares its way of telling a row from a header, so this counts them another
// way: every row has a word of several letters.
fn check_damage(at: Int, inserted: Str) {
  damaged = "{sound_rows[..at]}{inserted}{sound_rows[at + 1..]}"
  contents = parse_rows(damaged) catch bad {
    expect bad.line >= 2 + sound_rows[..at].count("\n")
    return
  }

  rows = damaged.lines().count(line => line.words().any(word => word.size > 1 and word != "CDX"))
  expect contents.captures.size + contents.set_aside == rows
}

test "a slip at any position stops the run, or leaves every row accounted for" {
  inserted = each("", " ", "\t", "\n", "\r", "-", "#", "\"", "x", "é", "CDX ", "\nCDX ")
  for at in 0..sound_rows.size { check_damage(at, inserted) }
}
