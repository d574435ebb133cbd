// A model of every column that `--list` prints. It starts from what a row means, and then spells
// that in one of several ways, so it shares no parsing or date arithmetic with the program.
import csv

// In alphabetical order. They're nearly the same, and have to stay apart.
pub table Address | canonical: Str           | shouted: Str         | roundabout: Str {
  root            | "http://a.org/"          | "HTTP://A.ORG"       | "http://a.org:80/x/../#top"
  capital         | "http://a.org/X"         | "Http://A.org/X"     | " http://a.org/./X "
  accented        | "http://a.org/caf%C3%A9" | "http://A.org/café"  | "http://a.org:80/caf%c3%A9#é"
  file            | "http://a.org/x"         | "HTTP://a.org/x"     | "http://a.org/y/../x#"
  folder          | "http://a.org/x/"        | "http://a.ORG/x/"    | "http://a.org/x/y/.."
  query           | "http://a.org/x?p=1"     | "http://A.org/x?p=1" | "http://a.org:80/x?p=1#p=2"
  secure          | "https://a.org/x"        | "HTTPS://A.ORG/x"    | "https://a.org:443/x"
}

pub type Spelling = canonical | shouted | roundabout

pub fn Address.spelled(self, spelling: Spelling) -> Str {
  match spelling {
    :canonical => @canonical
    :shouted => @shouted
    :roundabout => @roundabout
  }
}

// With no spelling, the location is relative where it can be.
fn Address.as_location(self, from: Address, spelling: Spelling?) -> Str {
  if spelling is some(way) { return @spelled(way) }
  if from is :secure { @canonical } else { @canonical.trim_prefix("http://a.org") }
}

// Days in order, around a leap day and its anniversaries.
pub table Date     | eve: Str     | written: Str | morrow: Str {
  first            | "2004-02-27" | "2004-02-28" | "2004-02-29"
  leap_day         | "2004-02-28" | "2004-02-29" | "2004-03-01"
  nearly_two_years | "2006-02-27" | "2006-02-28" | "2006-03-01"
  two_years        | "2006-02-28" | "2006-03-01" | "2006-03-02"
  far_off          | "9998-12-30" | "9998-12-31" | "9999-01-01"
}

fn Date.number(self) -> Int { @written.replace("-", "").to_int() else panic("not a date") }

// Times in order, in UTC and in a zone where it's another day.
pub table Hour | utc: Str   | abroad: Str {
  midnight     | "00:00:00" | "19:00:00-05:00"
  morning      | "09:30:00" | "23:30:00-10:00"
  last_second  | "23:59:59" | "05:29:59+05:30"
}

pub type Notation = shortest | iso | with_offset

pub table Wreck | location: Str {
  one_slash     | "http:/x"
  no_host       | "http://"
  three_slashes | "///x"
  like_a_scheme | "12:30.html"
  huge_port     | "http://a.org:99999/x"
}

pub type Answer =
  | ok
  | not_modified
  | not_found
  | unavailable
  | moved_somewhere
  | moved_badly(Wreck)
  | moved(Address, Spelling?)
  | found(Address, Spelling?)

pub data Visit {
  address: Address,
  spelling: Spelling,
  date: Date,
  hour: Hour,
  notation: Notation,
  answer: Answer,
}

fn Visit.timestamp(self) -> Text {
  match @notation {
    :shortest if @hour is :midnight => @date.written
    :shortest => "{@date.number()}{@hour.utc.replace(":", "")}"
    :iso => "{@date.written}T{@hour.utc}Z"
    :with_offset => "{if @hour is :last_second { @date.morrow } else { @date.eve }}T{@hour.abroad}"
  }
}

fn Visit.status(self) -> Int {
  match @answer {
    :ok => 200
    :moved(_, _) | :moved_badly(_) => 301
    :found(_, _) => 302
    :not_modified => 304
    :moved_somewhere => 307
    :not_found => 404
    :unavailable => 503
  }
}

fn without_fragment(text: Str) -> Str { text.trim().cut('#').0 }

// Whether it leads to its own address under another spelling. Every relative location here begins
// with a slash, so it's completed by the url's scheme and host.
fn Visit.is_correction(self) -> Bool {
  :moved(to, way) | :found(to, way) = @answer else return false
  written = without_fragment(@address.spelled(@spelling))
  location = without_fragment(to.as_location(@address, way))
  site = if location.starts_with("/") { written.split('/').list()[..3].join("/") } else { "" }
  to == @address and "{site}{location}" != written
}

fn Visit.target(self) -> Address? {
  if @answer is :moved(to, _) | :found(to, _) and not @is_correction() { to } else { none }
}

// The same visit, made to this address at the start of this day. A redirect now leads back to it.
pub fn Visit.tied(self, address: Address, date: Date) -> Visit {
  answer: Answer = match @answer {
    :moved(_, way) => :moved(address, way)
    :found(_, way) => :found(address, way)
    else => @answer
  }

  Visit { ..self, address, date, hour: :midnight, answer }
}

// Its url, timestamp, status and location.
fn Visit.fields(self) -> List<Text> {
  location = match @answer {
    :moved(to, spelling) | :found(to, spelling) => to.as_location(@address, spelling)
    :not_modified | :unavailable => "/ignored"
    :moved_somewhere => "-"
    :moved_badly(wreck) => wreck.location
    :ok | :not_found => ""
  }

  [@address.spelled(@spelling), @timestamp(), "{@status()}", location]
}

pub fn Visit.line(self) -> Text { "{@fields().join(",")}\n" }

pub fn Visit.cdx_line(self) -> Text {
  "{@fields().map(field => if field.is_empty() { "-" } else { field }).join(" ")}\n"
}

fn latest(visits: [Visit], address: Address, day: Date) -> Visit? {
  visits
    .filter(visit => visit.address == address and visit.date.number() <= day.number())
    .sorted_by(
      visit => (
        visit.date.number(),
        Int(visit.hour),
        not visit.is_correction(),
        visit.target() != address,
      )
    )
    .last()
}

// Returns the fate, and the addresses that may be named as the end.
fn model_end(
  visits: [Visit],
  start: Address,
  day: Date,
  error_pages: [Address],
) -> (Text, List<Address>) {
  var here = start, passed = List<Address>()
  loop {
    if passed.find(here) is some(first) { return ("loop", passed[first..]) }
    passed.push(here)
    visit = latest(visits, here, day) else return ("unknown", [here])
    match visit.answer {
      :ok | :not_modified if error_pages.has(here) => return ("dead end", [here])
      :ok | :not_modified => return ("page", [here])
      :not_found | :unavailable => return ("dead end", [here])
      :moved_somewhere | :moved_badly(_) => return ("unknown", [here])
      :moved(_, _) | :found(_, _) if visit.is_correction() => return ("unknown", [here])
      :moved(to, _) | :found(to, _) => here = to
    }
  }
}

// The columns captured, status, location and years_apart.
fn model_capture(visits: [Visit], address: Address, day: Date) -> List<Text> {
  visit = latest(visits, address, day) else return ["", "", "", ""]
  years = if visit.target() is some(to) and latest(visits, to, day) is some(onward) {
    "{(visit.date.number() - onward.date.number()).abs() / 10_000}"
  } else {
    ""
  }

  [visit.date.written, "{visit.status()}", visit.target()?.canonical else "", years]
}

// The first visit is on line 2, below the header.
pub fn broken_lines(visits: [Visit]) -> List<Int> {
  List
    .filled_by(visits.size, at => at + 2)
    .filter(line => visits[line - 2].answer is :moved_badly(_))
}

pub fn check_list(printed: Str, visits: [Visit], day: Date, error_pages: [Address] = []) {
  rows = csv.rows(printed, ',')[1..]
  named = Address.all.filter(
    address => visits.any(visit => visit.address == address or visit.target() == address)
  )
  expect rows.map(cells => cells[0]) == named.map(address => "{address.canonical}")
  for at, address in named {
    (fate, ends) = model_end(visits, address, day, error_pages)
    expect rows[at][1] == fate
    expect ends.any(end => end.canonical == rows[at][2])
    expect rows[at][3..] == model_capture(visits, address, day)

    // All that drain into one loop name the same member of it.
    for other, end in named {
      if ends.has(end) { expect rows[other][2] == rows[at][2] }
    }
  }
}
