// These tests run the real main on a simulated machine. So do those in command/, which has a file
// for each subject, and shares the helpers here.
import server/scenarios { CommandResult, read_file, run_command, write_file }
import ./model { Address, Date, Spelling, Visit, check_list }
import ./reading

pub const header = "url,timestamp,status,location\n"
pub const list_header = "url,fate,ends_at,captured,status,location,years_apart"
pub const broken_warning = "the location isn't an address, so it leads to an unknown"

pub const site = """
  url,timestamp,status,location
  http://a.org/old,2001-02-03,301,/new
  http://a.org/new,2004-02-03,200,
  http://a.org/lost,2004-02-03,302,/nowhere
  """

pub const site_list = """
  {list_header}
  http://a.org/lost,unknown,http://a.org/nowhere,2004-02-03,302,http://a.org/nowhere,
  http://a.org/new,page,http://a.org/new,2004-02-03,200,,
  http://a.org/nowhere,unknown,http://a.org/nowhere,,,,
  http://a.org/old,page,http://a.org/new,2001-02-03,301,http://a.org/new,3

  """

pub fn with_tool(scene: fn()) {
  scenarios.run(main, autostart: false, files: [("in", site)], scene)
}

pub fn refusal(exit_code: u8, message: Str) -> CommandResult {
  CommandResult { exit_code, stderr: "basins: {message}\n" }
}

pub fn write_lines(name: Str, lines: [Str]) { write_file(name, "{lines.join("\n")}\n") }

fn naming(error_pages: [Str]) -> Text { error_pages.map(url => " --error-page {url}").join("") }

// Pipes the rows in as a CSV file, whose header is line 1.
fn run_on(rows: [Str], options: Str) -> CommandResult {
  run_command("- {options}", input: "{header}{rows.join("\n")}\n")
}

pub fn list_of(rows: [Str], day: Str = "2012-06-30", error_pages: [Str] = []) -> CommandResult {
  run_on(rows, "--on {day} --list{naming(error_pages)}")
}

fn warnings(lines: [Int]) -> Text {
  lines.map(line => "basins: line {line}: {broken_warning}\n").join("")
}

// A run that prints these rows of the list, and on standard error its warnings and then its notes.
pub fn listed(rows: [Str], broken_lines: [Int] = [], notes: [Str] = []) -> CommandResult {
  CommandResult {
    stdout: "{list_header}\n{rows.join("\n")}\n",
    stderr: warnings(broken_lines) + notes.map(note => "basins: {note}\n").join(""),
  }
}

test "the list is printed or saved, from a file or standard input" with scenarios {
  with_tool(() => {
    expect run_command("in --on 2005-01-01 --list") == CommandResult { stdout: site_list }
    expect run_command("- --on 2005-01-01 --list -o out", input: site) == CommandResult {}
    expect read_file("out") == site_list
  })
}

test "the picture is the default, and its options reach it" with scenarios {
  with_tool(() => {
    drawn = run_command("in --on 2005-01-01").stdout
    expect drawn.starts_with("<svg ") and drawn.contains("Where 4 addresses ended up on 2005-01-01")
    expect drawn.contains(">3 years apart<")
    expect not run_command("in --on 2005-01-01 --gap-years 4").stdout.contains("years apart<")
    expect run_command("in --on 2000-01-01").stdout.count("class='card'") == 4
    expect run_command("in --on 2000-01-01 --fan-size 3").stdout.contains(">3 × /*<")
  })
}

test "bad arguments are refused" with scenarios {
  with_tool(() => {
    expect run_command("in").exit_code == 2
    expect run_command("in --on 2005-01-01 --fan-size 1").exit_code == 2
    expect run_command("in --on 2005-01-01 --gap-years 0").exit_code == 2
    expect run_command("in --on 2005-02-30").exit_code == 2
    expect run_command("x --on 2005-01-01") == refusal(2, "\"x\": no such file or folder")
    expect run_command("in --on 2005-01-01 -o no/out").exit_code == 3
  })
}

test "a correction gives way to a page of the same instant" with scenarios {
  with_tool(() => {
    expect list_of([
      "http://a.org/y,2010-03-01,200,",
      "http://a.org:80/y,2010-03-01,301,http://a.org/y",
      "http://a.org/old,2007-01-01,301,/y",
    ])
      == listed([
        "http://a.org/old,page,http://a.org/y,2007-01-01,301,http://a.org/y,3",
        "http://a.org/y,page,http://a.org/y,2010-03-01,200,,",
      ])
  })
}

test "an address whose latest capture is a correction is unknown" with scenarios {
  with_tool(() => {
    expect list_of([
      "http://a.org/y,2005-03-01,404,",
      "http://A.org/y,2011-03-01,301,http://a.org/y",
      "http://a.org/old,2008-03-01,302,/y",
      "http://a.org/x/%2e%2e/z,2010-03-01,301,/z",
      "http://a.org/z,2013-01-01,200,",
    ])
      == listed([
        "http://a.org/old,unknown,http://a.org/y,2008-03-01,302,http://a.org/y,3",
        "http://a.org/y,unknown,http://a.org/y,2011-03-01,301,,",
        "http://a.org/z,unknown,http://a.org/z,2010-03-01,301,,",
      ])
  })
}

test "a redirect to the same spelling is a loop, unless a page ties with it" with scenarios {
  with_tool(() => {
    expect list_of([
      "http://a.org/a,2010-03-01,301,http://a.org/a",
      "http://A.org:80/b,2010-03-01,301,/b",
      "http://a.org/c,2010-03-01,302,./c#top",
      "http://a.org/d,2010-03-01,200,",
      "http://a.org/d,2010-03-01,301,d",
      "http://a.org:80/d,2010-03-01,302,http://a.org/d",
    ])
      == listed([
        "http://a.org/a,loop,http://a.org/a,2010-03-01,301,http://a.org/a,0",
        "http://a.org/b,loop,http://a.org/b,2010-03-01,301,http://a.org/b,0",
        "http://a.org/c,loop,http://a.org/c,2010-03-01,302,http://a.org/c,0",
        "http://a.org/d,page,http://a.org/d,2010-03-01,200,,",
      ])
  })
}

test "a broken location leads to an unknown, with a warning" with scenarios {
  with_tool(() => {
    expect list_of([
      "http://a.org/b,2010-03-01,200,",
      "http://a.org/x,2009-03-01,200,",
      "http://a.org/x,2010-03-01,301,http:/b",
      "http://a.org/old,2010-03-01,301,/x",
      "http://a.org/t,2010-03-01,302,12:30.html",
    ])
      == listed(
        [
          "http://a.org/b,page,http://a.org/b,2010-03-01,200,,",
          "http://a.org/old,unknown,http://a.org/x,2010-03-01,301,http://a.org/x,0",
          "http://a.org/t,unknown,http://a.org/t,2010-03-01,302,,",
          "http://a.org/x,unknown,http://a.org/x,2010-03-01,301,,",
        ],
        broken_lines: [4, 6],
      )
  })
}

test "a broken location is reported and counted even if its capture isn't used" with scenarios {
  with_tool(() => {
    expect list_of([
      "http://a.org/b,2010-03-01,200,",
      "http://a.org/late,2015-03-01,301,http://",
    ])
      == listed(
        [
          "http://a.org/b,page,http://a.org/b,2010-03-01,200,,",
          "http://a.org/late,unknown,http://a.org/late,,,,",
        ],
        broken_lines: [3],
      )
  })
}

test "a location with a line break stops the run" with scenarios {
  with_tool(() => {
    expect list_of(["http://a.org/x,2010-03-01,301,\"/b\n/c\""])
      == refusal(1, "line 2: the location isn't an address")
  })
}

test "the case of an escape's digits makes no difference" with scenarios {
  with_tool(() => {
    expect list_of([
      "http://a.org/café,2010-03-01,200,",
      "http://a.org/old,2010-03-01,301,/caf%c3%a9",
      "http://a.org/s?q=%2f&n=5%a,2010-03-01,404,",
      "http://a.org/find,2010-03-01,301,/s?q=%2F&n=5%a",
      "http://a.org/~ann/,2010-03-01,200,",
      "http://a.org/%7eann/,2010-03-01,301,/~ann/",
      "http://a.org/th%C3%A9,2010-03-01,301,/th%c3%a9",
    ])
      == listed([
        "http://a.org/%7Eann/,page,http://a.org/~ann/,2010-03-01,301,http://a.org/~ann/,0",
        "http://a.org/caf%C3%A9,page,http://a.org/caf%C3%A9,2010-03-01,200,,",
        "http://a.org/find,dead end,http://a.org/s?q=%2F&n=5%a,2010-03-01,301,http://a.org/s?q=%2F&n=5%a,0",
        "http://a.org/old,page,http://a.org/caf%C3%A9,2010-03-01,301,http://a.org/caf%C3%A9,0",
        "http://a.org/s?q=%2F&n=5%a,dead end,http://a.org/s?q=%2F&n=5%a,2010-03-01,404,,",
        "http://a.org/th%C3%A9,unknown,http://a.org/th%C3%A9,2010-03-01,301,,",
        "http://a.org/~ann/,page,http://a.org/~ann/,2010-03-01,200,,",
      ])
  })
}

test "FTP's default port makes no difference" with scenarios {
  with_tool(() => {
    expect list_of([
      "ftp://a.org/f.zip,2010-01-01,226,",
      "http://a.org/get,2010-01-01,302,ftp://a.org:21/f.zip",
      "FTP://a.org:21/g.zip,2010-01-01,550,",
      "ftp://a.org:80/f.zip,2010-01-01,550,",
      "http://a.org:21/get,2010-01-01,404,",
    ])
      == listed([
        "ftp://a.org/f.zip,page,ftp://a.org/f.zip,2010-01-01,226,,",
        "ftp://a.org/g.zip,dead end,ftp://a.org/g.zip,2010-01-01,550,,",
        "ftp://a.org:80/f.zip,dead end,ftp://a.org:80/f.zip,2010-01-01,550,,",
        "http://a.org/get,page,ftp://a.org/f.zip,2010-01-01,302,ftp://a.org/f.zip,0",
        "http://a.org:21/get,dead end,http://a.org:21/get,2010-01-01,404,,",
      ])
  })
}

// Few addresses and days, so that chains, loops and ties are common.
type Name = a | b | c | d | e
type Day = Int where 1 <= it <= 4
type Reply = page | gone | moved(Name)
data Row { name: Name, day: Day, reply: Reply }

fn Row.line(self) -> Text {
  ending = match @reply {
    :page => "200,"
    :gone => "404,"
    :moved(to) => "301,/{to.name}"
  }

  "http://a.org/{@name.name},2001-01-0{@day},{ending}\n"
}

// The spec's words, followed one hop at a time.
fn model_fate(rows: [Row], start: Name, day: Day) -> Str {
  var name = start
  for _ in Name.all {
    row = rows
        .filter(row => row.name == name and row.day <= day)
        .sorted_by(row => (row.day, row.reply != :moved(name)))
        .last()
      else return "unknown"
    match row.reply {
      :page => return "page"
      :gone => return "dead end"
      :moved(to) => name = to
    }
  }

  "loop"
}

test "each address's fate matches a simple model" (rows: List<Row>, day: Day) with scenarios {
  expected = Name.all
    .filter(name => rows.any(row => row.name == name or row.reply == :moved(name)))
    .map(name => "http://a.org/{name.name} {model_fate(rows, name, day)}")
  with_tool(() => {
    result = run_command(
      "- --on 2001-01-0{day} --list",
      input: header + rows.map(row => row.line()).join(""),
    )
    expect csv.rows(result.stdout, ',')[1..].map(cells => "{cells[0]} {cells[1]}") == expected
  })
}

// `urls` are spellings of the `error_pages`.
fn check_visits(visits: [Visit], day: Date, error_pages: [Address] = [], urls: [Str] = []) {
  input = header + visits.map(visit => visit.line()).join("")
  result = run_command("- --on {day.written} --list{naming(urls)}", input: input)
  expect result.exit_code == 0 and result.stderr == warnings(model.broken_lines(visits))
  check_list(result.stdout, visits, day, error_pages)
}

// Each case has a dozen rows or more, so that most addresses have captures to choose among.
test "every column of the list matches the model on every day" (
  dozen: [Visit; 12],
  more: List<Visit>,
) with scenarios {
  visits = dozen[..] + more
  with_tool(() => {
    for day in Date.all { check_visits(visits, day) }
  })
}

test "the list matches the model when an address's spellings redirect to each other at once" (
  address: Address,
  drawn: [Visit; 4],
) with scenarios {
  with_tool(() => {
    for count in 1..=drawn.size {
      check_visits(drawn[..count].map(visit => visit.tied(address, :first)), :leap_day)
    }
  })
}

test "a redirect to itself is a loop just when the two texts are the same" with scenarios {
  (written, location, fate) = each(
    ("http://a.org/x/../y", "http://a.org/x/../y", "loop"),
    ("http://a.org/x/../y", "#top", "loop"),
    ("http://a.org/x/../y", "y", "unknown"),
    ("http://a.org/y", "http://a.org/x/../y", "unknown"),
    ("http://a.org/y", "x/../y", "loop"),
    ("http://a.org/x/%2e%2e/y", "y", "loop"),
    ("http://a.org/y#top", " http://a.org/y#end ", "loop"),
    ("http://A.org/y?p=1", "?p=1", "loop"),
    ("HTTP://a.org/y", "//a.org/y", "loop"),
    ("http://a.org/y", "//A.org/y", "unknown"),
    ("http://a.org/y", "HTTP://a.org/y", "unknown"),
    ("http://a.org", "/", "unknown"),
    ("http://a.org:/y", "/y", "loop"),
    ("http://a.org:080/y", "y", "loop"),
    ("http://a.org:080/y", "//a.org:80/y", "unknown"),
    ("http://a.org/my café", "my café", "loop"),
    ("http://a.org/my café", "my%20café", "unknown"),
    ("http://a.org/caf%C3%A9", "/café", "unknown"),
    ("http://a.org/y?é", "?%C3%A9", "unknown"),
  )
  with_tool(() => {
    [_, only] = csv.rows(list_of(["{written},2010-03-01,301,{location}"]).stdout, ',')
      else panic("there isn't just one address")
    expect only[1] == fate
  })
}

test "a location of one line is followed or reported, and never stops the run" (rest: Text)
    with scenarios {
  location = "{each("/b", "//", "http:", "1:")}{rest}x"
  with_tool(() => {
    result = list_of(["https://b.org/own,2010-03-01,301,\"{location.replace("\"", "\"\"")}\""])
    if location.has('\n') or location.has('\r') {
      expect result.exit_code == 1 and result.stdout == "" and result.stderr.lines().size == 1
      return
    }

    [own] = csv.rows(result.stdout, ',').filter(cells => cells[0] == "https://b.org/own")
      else panic("the address isn't listed once")
    is_followed = own[5] != ""
    expect result.exit_code == 0 and result.stderr == if is_followed { "" } else { warnings([2]) }
  })
}

test "a warning has its row's line, and is printed however the run ends" with scenarios {
  rows = """
    url,timestamp,status,location,note
    http://a.org/a,2001-02-03,301,///b,"two
    lines"

    http://a.org/b,2001-02-03,200,///b,
    http://a.org/c,2001-02-03,302,///b,

    """
  with_tool(() => {
    warned = warnings([2, 6])
    expect run_command("- --on 2005-01-01 -o out", input: rows) == CommandResult { stderr: warned }
    expect run_command("- --on 2005-01-01 -o no/out", input: rows).stderr.starts_with(warned)
    expect run_command("- --on 2005-01-01", input: "{rows}http://a.org/d,2001-02-03,OK,///b,")
      == CommandResult {
        exit_code: 1,
        stderr: "{warned}basins: line 7: the status must be a number from 200 to 599\n",
      }
  })
}

// The ways for an address to be unknown. N stands for its number.
table Mystery | row: Str                                      | detail: Str {
  unvisited   | "http://a.org/to/N,2001-01-01,301,/x/N"       | "never captured"
  too_late    | "http://a.org/x/N,2009-01-01,301,"            | "not captured until later"
  no_location | "http://a.org/x/N,2001-01-01,301,"            | "301 with no location ·"
  corrected   | "http://A.org/x/N,2001-01-01,301,//a.org/x/N" | "301 that only corrects a spelling ·"
  broken      | "http://a.org/x/N,2001-01-01,301,http:/x/N"   | "301 with a broken location ·"
}

// There are so many that some have to share a fan.
test "the picture says why each address is unknown, even in a fan" (mysteries: [Mystery; 12])
    with scenarios {
  rows = List.filled_by(mysteries.size, at => mysteries[at].row.replace("N", "{at}"))
  with_tool(() => {
    drawn = run_command("- --on 2005-01-01 --fan-size 2", input: header + rows.join("\n")).stdout
    spots = reading.basins(reading.parse(drawn)).flat_map(basin => basin.spots)
    expect spots.any(spot => spot.shape is :end and spot.tooltip.size > 1)
    for at, mystery in mysteries {
      expect spots.any(
        spot => spot.tooltip.has("http://a.org/x/{at}") and spot.detail.starts_with(mystery.detail)
      )
    }
  })
}

test "revisits with no original have a fan of their own, and a hop to it is marked" with scenarios {
  with_tool(() => {
    write_lines("a.cdx", [
      " CDX a b m s r",
      "http://a.org/x/1 20050101000000 warc/revisit - -",
      "http://a.org/x/2 20060101000000 warc/revisit - -",
      "http://a.org/x/3 20150101000000 warc/revisit - -",
      "http://a.org/x/4 20050101000000 text/html 301 -",
      "http://a.org/a 20050101000000 text/html 301 /x/5",
      "http://a.org/b 20010101000000 text/html 301 /x/2",
    ])
    drawn = run_command("a.cdx --on 2012-06-30 --fan-size 2").stdout
    spots = reading.basins(reading.parse(drawn)).flat_map(basin => basin.spots)
    expect spots.map(spot => "{spot.name}: {spot.detail}").sorted() == [
      "/a: 301 · 2005-01-01",
      "/b: 301 · 2001-01-01 · 5 years apart",
      "/x/3: not captured until later",
      "/x/4: 301 with no location · 2005-01-01",
      "/x/5: never captured",
      "2 × /x/*: revisit with no original · 2005–2006",
    ]
  })
}

test "a revisit borrows from its original in any file, and keeps its own date" with scenarios {
  with_tool(() => {
    write_lines("2011.cdx", [
      " CDX a b m s k r",
      "http://a.org/new 20110301000000 warc/revisit - AAA -",
      "http://a.org/old 20110401000000 warc/revisit - EEE -",
      "http://a.org/own 20110401000000 warc/revisit 410 AAA -",
    ])
    write_lines("others.cdx", [
      " CDX a b m s k r",
      "http://a.org/new 20050301000000 text/html 200 AAA -",
      "http://a.org/new 20080301000000 text/html 404 BBB -",
      "http://a.org/old 20040101000000 text/html 302 EEE /own",
      "http://a.org/old 20060101000000 text/html 301 EEE /new",
      "http://a.org/old 20120101000000 text/html - EEE -",
      "http://a.org/old 20130101000000 text/html 307 EEE /own",
      "http://a.org/own 20050301000000 text/html 200 AAA -",
    ])
    expect run_command("2011.cdx others.cdx --on 2012-06-30 --list")
      == listed(
        [
          "http://a.org/new,page,http://a.org/new,2011-03-01,200,,",
          "http://a.org/old,page,http://a.org/new,2011-04-01,301,http://a.org/new,0",
          "http://a.org/own,dead end,http://a.org/own,2011-04-01,410,,",
        ],
        notes: ["rows set aside: 1"],
      )
  })
}

test "a revisit with no original is unknown, and is counted whatever its date" with scenarios {
  with_tool(() => {
    write_lines("a.cdx", [
      " CDX a b m s k r",
      "http://a.org/x 20050101000000 text/html 404 BBB -",
      "http://a.org/x 20100101000000 warc/revisit - AAA -",
      "http://a.org/x 20140101000000 text/html 200 AAA -",
      "http://a.org/y 20040101000000 text/html 301 AAA /x",
      "http://a.org/y 20150101000000 warc/revisit - CCC -",
      "http://a.org/z 20050101000000 text/html 200 - -",
      "http://a.org/z 20100101000000 warc/revisit - - -",
    ])
    expect run_command("a.cdx --on 2012-06-30 --list")
      == listed(
        [
          "http://a.org/x,unknown,http://a.org/x,2010-01-01,,,",
          "http://a.org/y,unknown,http://a.org/x,2004-01-01,301,http://a.org/x,6",
          "http://a.org/z,unknown,http://a.org/z,2010-01-01,,,",
        ],
        notes: ["revisits with no original: 3"],
      )
  })
}

test "a revisit borrows a correction or a broken location, with no second warning" with scenarios {
  with_tool(() => {
    write_lines("a.cdx", [
      " CDX a b m s k r",
      "http://a.org:80/c 20050101000000 text/html 301 EEE http://a.org/c",
      "http://a.org/b 20050101000000 text/html 302 EEE http:/b",
      "http://a.org:80/p 20050101000000 text/html 301 EEE http://a.org/p",
      "http://a.org/p 20100101000000 text/html 200 AAA -",
      "http://a.org:80/t 20100101000000 text/html 301 EEE http://a.org/t",
    ])
    write_lines("b.cdx", [
      " CDX a b m s k r",
      "http://a.org/c 20100101000000 warc/revisit - EEE -",
      "http://a.org/b 20100101000000 warc/revisit - EEE -",
      "http://a.org:80/p 20100101000000 warc/revisit - EEE -",
      "http://a.org/t 20100101000000 warc/revisit - ZZZ -",
    ])
    expected = listed([
      "http://a.org/b,unknown,http://a.org/b,2010-01-01,302,,",
      "http://a.org/c,unknown,http://a.org/c,2010-01-01,301,,",
      "http://a.org/p,page,http://a.org/p,2010-01-01,200,,",
      "http://a.org/t,unknown,http://a.org/t,2010-01-01,301,,",
    ])
    expect run_command("a.cdx b.cdx --on 2012-06-30 --list") == CommandResult {
      ..expected,
      stderr: "basins: a.cdx: line 3: {broken_warning}\nbasins: revisits with no original: 1\n",
    }
  })
}

test "a redirect to itself gives way to a page, an error or a redirect of the same instant"
    with scenarios {
  with_tool(() => {
    write_lines("a.cdx", [
      " CDX a b m s k r",
      "http://a.org/gone 20100101120000 text/html 404 BBB -",
      "http://a.org/gone 20100101120000 text/html 302 EEE /gone",
      "http://a.org/moved 20100101120000 text/html 301 EEE /x",
      "http://a.org/moved 20100101120000 text/html 302 EEE /moved",
      "http://a.org/old 20070101120000 text/html 301 EEE /x",
      "http://a.org/x 20100101120000 text/html 200 AAA -",
      "http://a.org/x 20100101120000 text/html 302 EEE /x",
    ])
    expect run_command("a.cdx --on 2012-06-30 --list") == listed([
      "http://a.org/gone,dead end,http://a.org/gone,2010-01-01,404,,",
      "http://a.org/moved,page,http://a.org/x,2010-01-01,301,http://a.org/x,0",
      "http://a.org/old,page,http://a.org/x,2007-01-01,301,http://a.org/x,3",
      "http://a.org/x,page,http://a.org/x,2010-01-01,200,,",
    ])
  })
}

test "a redirect to itself beats earlier captures, corrections and revisits with no original"
    with scenarios {
  with_tool(() => {
    write_lines("a.cdx", [
      " CDX a b m s k r",
      "http://a.org/a 20100101120000 text/html 200 AAA -",
      "http://a.org/a 20100101120001 text/html 302 EEE /a",
      "http://a.org/b 20100101120000 text/html 302 EEE /b",
      "http://a.org:80/b 20100101120000 text/html 301 EEE http://a.org/b",
      "http://a.org/b 20100101120000 warc/revisit - ZZZ -",
      "http://a.org/c 20100101120000 text/html 307 EEE /c",
      "http://a.org/c 20100101120000 text/html 302 EEE /c",
      "http://a.org/d 20100101120000 text/html 301 EEE -",
      "http://a.org/d 20100101120000 text/html 302 EEE /d",
      "http://a.org/e 20100101120000 text/html 200 AAA -",
      "http://a.org/e 20100101120000 text/html 302 EEE /c",
    ])
    expect run_command("a.cdx --on 2012-06-30 --list")
      == listed(
        [
          "http://a.org/a,loop,http://a.org/a,2010-01-01,302,http://a.org/a,0",
          "http://a.org/b,loop,http://a.org/b,2010-01-01,302,http://a.org/b,0",
          "http://a.org/c,loop,http://a.org/c,2010-01-01,302,http://a.org/c,0",
          "http://a.org/d,unknown,http://a.org/d,2010-01-01,301,,",
          "http://a.org/e,loop,http://a.org/c,2010-01-01,302,http://a.org/c,0",
        ],
        notes: ["revisits with no original: 1"],
      )
  })
}

test "a redirect to itself gives way as an original, and so does a revisit that borrows it"
    with scenarios {
  with_tool(() => {
    write_lines("a.cdx", [
      " CDX a b m s k r",
      "http://a.org/x 20050101000000 text/html 200 AAA -",
      "http://a.org/x 20050101000000 text/html 302 EEE /x",
      "http://a.org/x 20110101000000 warc/revisit - AAA -",
      "http://a.org/x 20110101000000 warc/revisit - EEE -",
      "http://a.org/y 20050101000000 text/html 301 EEE /x",
      "http://a.org/y 20050101000000 text/html 302 EEE /y",
      "http://a.org/y 20100101000000 warc/revisit - EEE -",
    ])
    expect run_command("a.cdx --on 2012-06-30 --list") == listed([
      "http://a.org/x,page,http://a.org/x,2011-01-01,200,,",
      "http://a.org/y,page,http://a.org/x,2010-01-01,301,http://a.org/x,1",
    ])
  })
}

test "an error page is a dead end, and so is every address that ends there" with scenarios {
  rows = [
    "http://a.org/older,2005-03-01,301,/old",
    "http://a.org/old,2010-01-01,302,/sorry",
    "http://a.org/sorry,2010-02-01,200,",
    "http://a.org/moved,2010-01-01,301,/new",
    "http://a.org/new,2010-01-01,200,",
  ]
  with_tool(() => {
    expect list_of(rows, "2012-01-01", ["http://a.org/sorry"]) == listed([
      "http://a.org/moved,page,http://a.org/new,2010-01-01,301,http://a.org/new,0",
      "http://a.org/new,page,http://a.org/new,2010-01-01,200,,",
      "http://a.org/old,dead end,http://a.org/sorry,2010-01-01,302,http://a.org/sorry,0",
      "http://a.org/older,dead end,http://a.org/sorry,2005-03-01,301,http://a.org/old,4",
      "http://a.org/sorry,dead end,http://a.org/sorry,2010-02-01,200,,",
    ])
  })
}

test "an error page's spellings are merged, and it's no pattern" with scenarios {
  urls = [
    "HTTP://A.org:80/sorry#top", "http://a.org/oops", "http://a.org/gone", "http://a.org/oops",
  ]
  rows = [
    "http://a.org/sorry,2010-01-01,200,",
    "http://a.org/sorry?from=1,2010-01-01,200,",
    "https://a.org/sorry,2010-01-01,200,",
    "http://a.org/oops,2010-01-01,304,",
    "http://a.org/gone,2010-01-01,410,",
  ]
  with_tool(() => {
    expect list_of(rows, "2012-01-01", urls) == listed([
      "http://a.org/gone,dead end,http://a.org/gone,2010-01-01,410,,",
      "http://a.org/oops,dead end,http://a.org/oops,2010-01-01,304,,",
      "http://a.org/sorry,dead end,http://a.org/sorry,2010-01-01,200,,",
      "http://a.org/sorry?from=1,page,http://a.org/sorry?from=1,2010-01-01,200,,",
      "https://a.org/sorry,page,https://a.org/sorry,2010-01-01,200,,",
    ])
  })
}

test "an error page is followed from the day that it forwards" with scenarios {
  rows = [
    "http://a.org/old,2010-01-01,302,/sorry",
    "http://a.org/sorry,2010-02-01,200,",
    "http://a.org/sorry,2011-02-01,301,/",
    "http://a.org/,2010-03-01,200,",
  ]
  with_tool(() => {
    expect list_of(rows, "2011-01-31", ["http://a.org/sorry"]) == listed([
      "http://a.org/,page,http://a.org/,2010-03-01,200,,",
      "http://a.org/old,dead end,http://a.org/sorry,2010-01-01,302,http://a.org/sorry,0",
      "http://a.org/sorry,dead end,http://a.org/sorry,2010-02-01,200,,",
    ])
    expect list_of(rows, "2011-02-01", ["http://a.org/sorry"]) == listed([
      "http://a.org/,page,http://a.org/,2010-03-01,200,,",
      "http://a.org/old,page,http://a.org/,2010-01-01,302,http://a.org/sorry,1",
      "http://a.org/sorry,page,http://a.org/,2011-02-01,301,http://a.org/,0",
    ])
  })
}

test "an error page is followed around a loop" with scenarios {
  rows = ["http://a.org/old,2010-01-01,302,/sorry", "http://a.org/sorry,2010-01-01,302,/sorry"]
  with_tool(() => {
    expect list_of(rows, "2012-01-01", ["http://a.org/sorry"]) == listed([
      "http://a.org/old,loop,http://a.org/sorry,2010-01-01,302,http://a.org/sorry,0",
      "http://a.org/sorry,loop,http://a.org/sorry,2010-01-01,302,http://a.org/sorry,0",
    ])
  })
}

test "a revisit shows an error page if its original does" with scenarios {
  with_tool(() => {
    write_file("a.csv", "{header}http://a.org/old,2011-06-01,302,/sorry\n")
    write_lines("b.cdx", [
      " CDX a b m s k r",
      "http://a.org/sorry 20050101000000 text/html 200 AB12 -",
      "http://a.org/sorry 20110101000000 warc/revisit - AB12 -",
    ])
    expect run_command("a.csv b.cdx --on 2012-01-01 --list --error-page http://a.org/sorry")
      == listed([
        "http://a.org/old,dead end,http://a.org/sorry,2011-06-01,302,http://a.org/sorry,0",
        "http://a.org/sorry,dead end,http://a.org/sorry,2011-01-01,200,,",
      ])
  })
}

test "an error page that isn't a whole address is refused before any row is read" with scenarios {
  url = each("/sorry", "//a.org/sorry", "a.org/sorry", "a.org:80/sorry", "http:/sorry", "http://")
  row = each("http://a.org/sorry,2010-01-01,200,", "a bad row")
  with_tool(() => {
    expect list_of([row], "2012-01-01", [url])
      == refusal(2, "--error-page must be a whole address, such as http://example.org/sorry: {url}")
  })
}

test "an error page that isn't UTF-8 is refused" with scenarios {
  url = system.decode_file_name(concat(["http://a.org/caf", [u8(0xe9)]]))
  with_tool(() => {
    expect run_command("in --on 2012-01-01 --error-page {url}") == refusal(
      2,
      `--error-page must be a whole address, such as http://example.org/sorry: http://a.org/caf\x{e9}`,
    )
  })
}

test "every column matches the model when error pages are named, in any spelling" (
  visits: [Visit; 12],
  spellings: [Spelling; 3],
) with scenarios {
  pages = visits[..spellings.size].map(visit => visit.address)
  urls = List.filled_by(pages.size, at => pages[at].spelled(spellings[at]).trim())
  with_tool(() => {
    for day in Date.all { check_visits(visits, day, pages, urls) }
  })
}

test "an error page that isn't in the files is reported, and changes nothing" with scenarios {
  rows = ["http://a.org/sorry,2010-01-01,200,"]
  with_tool(() => {
    expect list_of(rows, "2012-01-01", ["http://A.org/sory"])
      == listed(["http://a.org/sorry,page,http://a.org/sorry,2010-01-01,200,,"], notes: [
        "error page not in the files: http://a.org/sory",
      ])
  })
}

test "an error page is in the files on every day, even if it's only a target" with scenarios {
  command = "in --on {each("2000-01-01", "2002-01-01")}{each("", " --list")}"
  with_tool(() => {
    expect run_command(command + naming(["http://a.org/new", "http://a.org/nowhere"]))
      == CommandResult { stdout: run_command(command).stdout }
  })
}

test "each missing error page is reported once, in the order given, after the counts"
    with scenarios {
  urls = ["http://a.org/zé", "http://a.org/m", "http://a.org/aside", "HTTP://a.org:80/z%c3%a9"]
  notes = """
    basins: line 2: {broken_warning}
    basins: rows set aside: 1
    basins: revisits with no original: 1
    basins: error page not in the files: http://a.org/z%C3%A9
    basins: error page not in the files: http://a.org/aside

    """
  with_tool(() => {
    write_lines("a.cdx", [
      "CDX a b m s r",
      "http://a.org/m 20100101000000 text/html 301 ///b",
      "http://a.org/m 20110101000000 warc/revisit - -",
      "http://a.org/aside 20100101000000 text/html - -",
    ])
    command = "a.cdx --on 2012-01-01{naming(urls)}"
    expect run_command("{command} -o out") == CommandResult { stderr: notes }
    expect run_command("{command} -o no/out").stderr.starts_with(notes)
    expect list_of(["http://a.org/,2010-01-01,OK,"], "2012-01-01", urls)
      == refusal(1, "line 2: the status must be a number from 200 to 599")
  })
}

test "error pages say so, fold only with each other, and count as dead ends in the picture"
    with scenarios {
  input = """
    url,timestamp,status,location
    http://a.org/old,2010-01-01,301,/x/1
    http://a.org/x/1,2010-01-01,200,
    http://a.org/x/2,2011-01-01,200,
    http://a.org/x/3,2010-01-01,304,
    http://a.org/x/4,2010-01-01,400,
    http://a.org/x/5,2010-01-01,400,
    http://a.org/x/6,2010-01-01,200,
    http://a.org/x/7,2010-01-01,200,
    """
  options =
    ["old", "x/1", "x/2", "x/3", "x/4"].map(path => naming(["http://a.org/{path}"])).join("")
  with_tool(() => {
    drawn = run_command("- --on 2012-01-01 --fan-size 2{options}", input: input).stdout
    sheet = reading.parse(drawn)
    spots = reading.basins(sheet).flat_map(basin => basin.spots)
    expect spots.map(spot => "{spot.name}: {spot.detail}") == [
      "2 × /x/*: 200 · 2010-01-01",
      "/old: 301 · 2010-01-01",
      "2 × /x/*: 200 error page · 2010–2011",
      "2 × /x/*: 400 · 2010-01-01",
      "/x/3: 304 error page · 2010-01-01",
    ]
    expect sheet.find("section").map(heading => "{heading.text.cut(',').0}")
      == ["Pages2 addresses", "Dead ends6 addresses"]
    expect sheet.find("share").map(share => share.text) == ["Pages 25%", "Dead ends 75%"]
  })
}

// Each card's count, and the two lines of its heading.
fn cards_of(rows: [Text]) -> List<Text> {
  sheet = reading.parse(run_on(rows.map(row => row[..]), "--on 2012-06-30").stdout)
  reading.basins(sheet).map(basin => "{basin.count}: {basin.title}, {basin.subtitle}")
}

fn login_loops(names: Str) -> List<Text> {
  names.words().list().flat_map(name => [
    "http://a.org/{name},2010-01-01,302,/login?next={name}",
    "http://a.org/login?next={name},2010-01-01,302,/{name}",
  ])
}

test "similar loops are folded, however their names sort" with scenarios {
  with_tool(() => {
    expect cards_of(login_loops("about board events faq {each("help", "news")}"))
      == ["10: 5 × /*, 5 loops of 2 hops"]
    expect cards_of(login_loops("about board events faq news help press shop staff visit"))
      == ["20: 10 × /*, 10 loops of 2 hops"]
  })
}

fn pages(paths: [Text]) -> List<Text> { paths.map(path => "http://a.org{path},2010-01-01,200,") }

test "folders whose names differ by an escaped letter aren't folded" with scenarios {
  with_tool(() => {
    expect cards_of(pages("бвгде".char_list().map(letter => "/{letter}/index.html")))
      == List.filled_by(5, i => "1: /%D0%B{i + 1}/index.html, 200 · 2010-01-01")
  })
}

test "folders whose names differ by a number after an escape are folded" with scenarios {
  folder = each("б", "box%20")
  with_tool(() => {
    expect cards_of(pages(List.filled_by(5, i => "/{folder}{i + 1}/a.html")))
      == ["5: 5 × /*/a.html, 200 · 2010-01-01"]
  })
}
