// The command. This is the only module that reads or writes anything.
import cli
import io
import system
import time
import ./captures
import ./error_pages
import ./fates
import ./input/contents { Contents }
import ./input/formats
import ./listing
import ./overwriting
import ./picture
import ./revisits
import ./trees

type Files = List<cli.FileOrDash> where it.size > 0

// Draws where a preserved site's addresses end up on a chosen day, as an SVG.
data Options {
  // CDX indexes, CSV files with the columns url, timestamp, status and location, or -
  files: Files,
  day: time.Date,                 // the day to examine, as YYYY-MM-DD
  out: cli.File?,                 // save to this file, and don't print
  fan_size: trees.FanSize = 5,    // fold similar addresses when there are at least this many
  gap_years: trees.GapYears = 2,  // mark hops whose captures are at least this many years apart
  error_pages: List<Text>,        // count this page, and all that end there, as dead ends
  list: Bool,                     // list every address as CSV, in place of the picture
}

Options is cli.Cli {
  files as "CAPTURES", day as "--on DAY", out as "-o --out FILE", error_pages as "--error-page URL"
}

table Trouble   | exit_code: u8 {
  bad_captures  | 1
  bad_arguments | 2
  output_lost   | 3
}

data Failure { trouble: Trouble, message: Text }

fn main() -> u8 {
  options = cli.read<Options>("basins") catch e { return cli.report(e) }
  run(options) catch failure {
    return io.report(failure.trouble.exit_code, "basins: {system.unquoted_line(failure.message)}")
  }

  0
}

fn run(options: Options) {
  named_pages = error_pages.parse(options.error_pages) catch bad {
    message = "--error-page must be a whole address, such as http://example.org/sorry: {bad.url}"
    fail Failure { trouble: :bad_arguments, message }
  }

  if options.out is some(out) { check_output_file(out) }
  places = fates.on_day(read_all_captures(options.files), options.day, named_pages)
  for page in error_pages.missing(named_pages, places) {
    io.print_error("basins: error page not in the files: {page}")
  }

  rules = trees.Rules { fan_size: options.fan_size, gap_years: options.gap_years }
  output = if options.list { listing.text(places) } else { picture.svg(places, options.day, rules) }

  // The file may have been filled since, even by the pipeline that brought the captures.
  if options.out is some(out) { check_output_file(out) }
  io.save_or_print(options.out?.path(), add => add(output)) catch e {
    fail Failure { trouble: :output_lost, message: "couldn't write the output: {e}" }
  }
}

fn read_all_captures(files: [cli.FileOrDash]) -> List<captures.Capture> {
  if files.count(file => file.path() is none) > 1 {
    fail Failure { trouble: :bad_arguments, message: "- can only be given once" }
  }

  var all = List<captures.Capture>(), set_aside = 0
  for file in files {
    contents = read_captures(file, if files.size > 1 { some(file.text()) } else { none })
    set_aside += contents.set_aside
    all.append(contents.into_captures())
  }

  revisits.resolve(edit all)
  report_count("rows set aside", set_aside)
  report_count("revisits with no original", all.count(capture => capture.status is none))
  all
}

fn report_count(what: Str, count: Int) {
  if count > 0 { io.print_error("basins: {what}: {count}") }
}

fn read_captures(file: cli.FileOrDash, name: Str?) -> Contents {
  bytes = io.reader_or_stdin(file.path()).read_all() catch e {
    fail Failure { trouble: :bad_arguments, message: "{e}" }
  }

  var contents = Contents()
  formats.parse(bytes, edit contents) catch bad {
    warn_of_broken_locations(contents.broken_lines, name)
    fail Failure { trouble: :bad_captures, message: about_line(name, bad.line, bad.message) }
  }

  warn_of_broken_locations(contents.broken_lines, name)
  contents
}

// Words a message about a line. Its file only has a `name` if it's one of several.
fn about_line(name: Str?, line: Int, message: Str) -> Text {
  file = if name is some(given) { "{system.unquoted_line(given)}: " } else { "" }
  "{file}line {line}: {message}"
}

fn warn_of_broken_locations(lines: [Size], name: Str?) {
  warning = "the location isn't an address, so it leads to an unknown"
  for line in lines { io.print_error("basins: {about_line(name, line, warning)}") }
}

// This looks inside the file, since captures that are piped in have no name to compare with it.
fn may_write_to(out: cli.File) -> Bool {
  path = out.path()
  match overwriting.destination(out.text(), io.stat(path)) {
    // There's nothing to lose.
    :new_file | :not_a_file => true

    // Any file may be added to, as by `>> log`, except that it would spoil a file of captures.
    :standard_stream => not holds_captures(path)

    // The first test protects every file that the command couldn't have made. The second protects
    // the captures that pass it: a CSV file whose first column's name begins with <svg.
    :existing_file => is_empty_or_output(path) and not holds_captures(path)
  }
}

// Reads just the start, since the file may be a whole archive.
fn is_empty_or_output(path: Path) -> Bool {
  var reader = io.reader(path)
  _ = reader.fill(overwriting.start_size)
  overwriting.is_empty_or_output(reader.buffered())
}

// Reads it all, since a CSV file's header can be of any length.
fn holds_captures(path: Path) -> Bool { formats.has_header(io.read(path)) }

fn check_output_file(out: cli.File) {
  may_write = may_write_to(out) catch e {
    fail Failure { trouble: :output_lost, message: "couldn't check the output file: {e}" }
  }

  if not may_write {
    message = "--out would overwrite a file that isn't a picture or a list"
    fail Failure { trouble: :bad_arguments, message }
  }
}
