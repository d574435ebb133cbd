// These tests run the real main on a simulated machine. So do those in command/, which has a file
// for each subject, and shares the helpers here.
import server/scenarios { CommandResult, read_file, run_command, write_file }
import ./model { Address, Date, Spelling, Visit, check_list }
import ./reading

pub const header = "url,timestamp,status,location\n"
pub const list_header = "url,fate,ends_at,captured,status,location,years_apart"
pub const broken_warning = "the location isn't an address, so it leads to an unknown"

pub const site = """
  url,timestamp,status,location
  http://a.org/old,2001-02-03,301,/new
  http://a.org/new,2004-02-03,200,
  http://a.org/lost,2004-02-03,302,/nowhere
  """

pub const site_list = """
  {list_header}
  http://a.org/lost,unknown,http://a.org/nowhere,2004-02-03,302,http://a.org/nowhere,
  http://a.org/new,page,http://a.org/new,2004-02-03,200,,
  http://a.org/nowhere,unknown,http://a.org/nowhere,,,,
  http://a.org/old,page,http://a.org/new,2001-02-03,301,http://a.org/new,3

  """

pub fn with_tool(scene: fn()) {
  scenarios.run(main, autostart: false, files: [("in", site)], scene)
}

pub fn refusal(exit_code: u8, message: Str) -> CommandResult {
  CommandResult { exit_code, stderr: "basins: {message}\n" }
}

pub fn write_lines(name: Str, lines: [Str]) { write_file(name, "{lines.join("\n")}\n") }

fn naming(error_pages: [Str]) -> Text { error_pages.map(url => " --error-page {url}").join("") }

// Pipes the rows in as a CSV file, whose header is line 1.
fn run_on(rows: [Str], options: Str) -> CommandResult {
  run_command("- {options}", input: "{header}{rows.join("\n")}\n")
}

pub fn list_of(rows: [Str], day: Str = "2012-06-30", error_pages: [Str] = []) -> CommandResult {
  run_on(rows, "--on {day} --list{naming(error_pages)}")
}

pub fn warnings(lines: [Int]) -> Text {
  lines.map(line => "basins: line {line}: {broken_warning}\n").join("")
}

// A run that prints these rows of the list, and on standard error its warnings and then its notes.
pub fn listed(rows: [Str], broken_lines: [Int] = [], notes: [Str] = []) -> CommandResult {
  CommandResult {
    stdout: "{list_header}\n{rows.join("\n")}\n",
    stderr: warnings(broken_lines) + notes.map(note => "basins: {note}\n").join(""),
  }
}

test "the list is printed or saved, from a file or standard input" with scenarios {
  with_tool(() => {
    expect run_command("in --on 2005-01-01 --list") == CommandResult { stdout: site_list }
    expect run_command("- --on 2005-01-01 --list -o out", input: site) == CommandResult {}
    expect read_file("out") == site_list
  })
}

test "the picture is the default, and its options reach it" with scenarios {
  with_tool(() => {
    drawn = run_command("in --on 2005-01-01").stdout
    expect drawn.starts_with("<svg ") and drawn.contains("Where 4 addresses ended up on 2005-01-01")
    expect drawn.contains(">3 years apart<")
    expect not run_command("in --on 2005-01-01 --gap-years 4").stdout.contains("years apart<")
    expect run_command("in --on 2000-01-01").stdout.count("class='card'") == 4
    expect run_command("in --on 2000-01-01 --fan-size 3").stdout.contains(">3 × /*<")
  })
}

test "bad arguments are refused" with scenarios {
  with_tool(() => {
    expect run_command("in").exit_code == 2
    expect run_command("in --on 2005-01-01 --fan-size 1").exit_code == 2
    expect run_command("in --on 2005-01-01 --gap-years 0").exit_code == 2
    expect run_command("in --on 2005-02-30").exit_code == 2
    expect run_command("x --on 2005-01-01") == refusal(2, "\"x\": no such file or folder")
    expect run_command("in --on 2005-01-01 -o no/out").exit_code == 3
  })
}

// Few addresses and days, so that chains, loops and ties are common.
type Name = a | b | c | d | e
type Day = Int where 1 <= it <= 4
type Reply = page | gone | moved(Name)
data Row { name: Name, day: Day, reply: Reply }

fn Row.line(self) -> Text {
  ending = match @reply {
    :page => "200,"
    :gone => "404,"
    :moved(to) => "301,/{to.name}"
  }

  "http://a.org/{@name.name},2001-01-0{@day},{ending}\n"
}

// The spec's words, followed one hop at a time.
fn model_fate(rows: [Row], start: Name, day: Day) -> Str {
  var name = start
  for _ in Name.all {
    row = rows
        .filter(row => row.name == name and row.day <= day)
        .sorted_by(row => (row.day, row.reply != :moved(name)))
        .last()
      else return "unknown"
    match row.reply {
      :page => return "page"
      :gone => return "dead end"
      :moved(to) => name = to
    }
  }

  "loop"
}

test "each address's fate matches a simple model" (rows: List<Row>, day: Day) with scenarios {
  expected = Name.all
    .filter(name => rows.any(row => row.name == name or row.reply == :moved(name)))
    .map(name => "http://a.org/{name.name} {model_fate(rows, name, day)}")
  with_tool(() => {
    result = run_command(
      "- --on 2001-01-0{day} --list",
      input: header + rows.map(row => row.line()).join(""),
    )
    expect csv.rows(result.stdout, ',')[1..].map(cells => "{cells[0]} {cells[1]}") == expected
  })
}

// `urls` are spellings of the `error_pages`.
fn check_visits(visits: [Visit], day: Date, error_pages: [Address] = [], urls: [Str] = []) {
  input = header + visits.map(visit => visit.line()).join("")
  result = run_command("- --on {day.written} --list{naming(urls)}", input: input)
  expect result.exit_code == 0 and result.stderr == warnings(model.broken_lines(visits))
  check_list(result.stdout, visits, day, error_pages)
}

// Each case has a dozen rows or more, so that most addresses have captures to choose among.
test "every column of the list matches the model on every day" (
  dozen: [Visit; 12],
  more: List<Visit>,
) with scenarios {
  visits = dozen[..] + more
  with_tool(() => {
    for day in Date.all { check_visits(visits, day) }
  })
}

test "the list matches the model when an address's spellings redirect to each other at once" (
  address: Address,
  drawn: [Visit; 4],
) with scenarios {
  with_tool(() => {
    for count in 1..=drawn.size {
      check_visits(drawn[..count].map(visit => visit.tied(address, :first)), :leap_day)
    }
  })
}

// The ways for an address to be unknown. N stands for its number.
table Mystery | row: Str                                      | detail: Str {
  unvisited   | "http://a.org/to/N,2001-01-01,301,/x/N"       | "never captured"
  too_late    | "http://a.org/x/N,2009-01-01,301,"            | "not captured until later"
  no_location | "http://a.org/x/N,2001-01-01,301,"            | "301 with no location ·"
  corrected   | "http://A.org/x/N,2001-01-01,301,//a.org/x/N" | "301 that only corrects a spelling ·"
  broken      | "http://a.org/x/N,2001-01-01,301,http:/x/N"   | "301 with a broken location ·"
}

// There are so many that some have to share a fan.
test "the picture says why each address is unknown, even in a fan" (mysteries: [Mystery; 12])
    with scenarios {
  rows = List.filled_by(mysteries.size, at => mysteries[at].row.replace("N", "{at}"))
  with_tool(() => {
    drawn = run_command("- --on 2005-01-01 --fan-size 2", input: header + rows.join("\n")).stdout
    spots = reading.basins(reading.parse(drawn)).flat_map(basin => basin.spots)
    expect spots.any(spot => spot.shape is :end and spot.tooltip.size > 1)
    for at, mystery in mysteries {
      expect spots.any(
        spot => spot.tooltip.has("http://a.org/x/{at}") and spot.detail.starts_with(mystery.detail)
      )
    }
  })
}

test "an error page is a dead end, and so is every address that ends there" with scenarios {
  rows = [
    "http://a.org/older,2005-03-01,301,/old",
    "http://a.org/old,2010-01-01,302,/sorry",
    "http://a.org/sorry,2010-02-01,200,",
    "http://a.org/moved,2010-01-01,301,/new",
    "http://a.org/new,2010-01-01,200,",
  ]
  with_tool(() => {
    expect list_of(rows, "2012-01-01", ["http://a.org/sorry"]) == listed([
      "http://a.org/moved,page,http://a.org/new,2010-01-01,301,http://a.org/new,0",
      "http://a.org/new,page,http://a.org/new,2010-01-01,200,,",
      "http://a.org/old,dead end,http://a.org/sorry,2010-01-01,302,http://a.org/sorry,0",
      "http://a.org/older,dead end,http://a.org/sorry,2005-03-01,301,http://a.org/old,4",
      "http://a.org/sorry,dead end,http://a.org/sorry,2010-02-01,200,,",
    ])
  })
}

test "an error page's spellings are merged, and it's no pattern" with scenarios {
  urls = [
    "HTTP://A.org:80/sorry#top", "http://a.org/oops", "http://a.org/gone", "http://a.org/oops",
  ]
  rows = [
    "http://a.org/sorry,2010-01-01,200,",
    "http://a.org/sorry?from=1,2010-01-01,200,",
    "https://a.org/sorry,2010-01-01,200,",
    "http://a.org/oops,2010-01-01,304,",
    "http://a.org/gone,2010-01-01,410,",
  ]
  with_tool(() => {
    expect list_of(rows, "2012-01-01", urls) == listed([
      "http://a.org/gone,dead end,http://a.org/gone,2010-01-01,410,,",
      "http://a.org/oops,dead end,http://a.org/oops,2010-01-01,304,,",
      "http://a.org/sorry,dead end,http://a.org/sorry,2010-01-01,200,,",
      "http://a.org/sorry?from=1,page,http://a.org/sorry?from=1,2010-01-01,200,,",
      "https://a.org/sorry,page,https://a.org/sorry,2010-01-01,200,,",
    ])
  })
}

test "an error page is followed from the day that it forwards" with scenarios {
  rows = [
    "http://a.org/old,2010-01-01,302,/sorry",
    "http://a.org/sorry,2010-02-01,200,",
    "http://a.org/sorry,2011-02-01,301,/",
    "http://a.org/,2010-03-01,200,",
  ]
  with_tool(() => {
    expect list_of(rows, "2011-01-31", ["http://a.org/sorry"]) == listed([
      "http://a.org/,page,http://a.org/,2010-03-01,200,,",
      "http://a.org/old,dead end,http://a.org/sorry,2010-01-01,302,http://a.org/sorry,0",
      "http://a.org/sorry,dead end,http://a.org/sorry,2010-02-01,200,,",
    ])
    expect list_of(rows, "2011-02-01", ["http://a.org/sorry"]) == listed([
      "http://a.org/,page,http://a.org/,2010-03-01,200,,",
      "http://a.org/old,page,http://a.org/,2010-01-01,302,http://a.org/sorry,1",
      "http://a.org/sorry,page,http://a.org/,2011-02-01,301,http://a.org/,0",
    ])
  })
}

test "an error page is followed around a loop" with scenarios {
  rows = ["http://a.org/old,2010-01-01,302,/sorry", "http://a.org/sorry,2010-01-01,302,/sorry"]
  with_tool(() => {
    expect list_of(rows, "2012-01-01", ["http://a.org/sorry"]) == listed([
      "http://a.org/old,loop,http://a.org/sorry,2010-01-01,302,http://a.org/sorry,0",
      "http://a.org/sorry,loop,http://a.org/sorry,2010-01-01,302,http://a.org/sorry,0",
    ])
  })
}

test "a revisit shows an error page if its original does" with scenarios {
  with_tool(() => {
    write_file("a.csv", "{header}http://a.org/old,2011-06-01,302,/sorry\n")
    write_lines("b.cdx", [
      " CDX a b m s k r",
      "http://a.org/sorry 20050101000000 text/html 200 AB12 -",
      "http://a.org/sorry 20110101000000 warc/revisit - AB12 -",
    ])
    expect run_command("a.csv b.cdx --on 2012-01-01 --list --error-page http://a.org/sorry")
      == listed([
        "http://a.org/old,dead end,http://a.org/sorry,2011-06-01,302,http://a.org/sorry,0",
        "http://a.org/sorry,dead end,http://a.org/sorry,2011-01-01,200,,",
      ])
  })
}

test "an error page that isn't a whole address is refused before any row is read" with scenarios {
  url = each("/sorry", "//a.org/sorry", "a.org/sorry", "a.org:80/sorry", "http:/sorry", "http://")
  row = each("http://a.org/sorry,2010-01-01,200,", "a bad row")
  with_tool(() => {
    expect list_of([row], "2012-01-01", [url])
      == refusal(2, "--error-page must be a whole address, such as http://example.org/sorry: {url}")
  })
}

test "an error page that isn't UTF-8 is refused" with scenarios {
  url = system.decode_file_name(concat(["http://a.org/caf", [u8(0xe9)]]))
  with_tool(() => {
    expect run_command("in --on 2012-01-01 --error-page {url}") == refusal(
      2,
      `--error-page must be a whole address, such as http://example.org/sorry: http://a.org/caf\x{e9}`,
    )
  })
}

test "every column matches the model when error pages are named, in any spelling" (
  visits: [Visit; 12],
  spellings: [Spelling; 3],
) with scenarios {
  pages = visits[..spellings.size].map(visit => visit.address)
  urls = List.filled_by(pages.size, at => pages[at].spelled(spellings[at]).trim())
  with_tool(() => {
    for day in Date.all { check_visits(visits, day, pages, urls) }
  })
}

test "an error page that isn't in the files is reported, and changes nothing" with scenarios {
  rows = ["http://a.org/sorry,2010-01-01,200,"]
  with_tool(() => {
    expect list_of(rows, "2012-01-01", ["http://A.org/sory"])
      == listed(["http://a.org/sorry,page,http://a.org/sorry,2010-01-01,200,,"], notes: [
        "error page not in the files: http://a.org/sory",
      ])
  })
}

test "an error page is in the files on every day, even if it's only a target" with scenarios {
  command = "in --on {each("2000-01-01", "2002-01-01")}{each("", " --list")}"
  with_tool(() => {
    expect run_command(command + naming(["http://a.org/new", "http://a.org/nowhere"]))
      == CommandResult { stdout: run_command(command).stdout }
  })
}

test "each missing error page is reported once, in the order given, after the counts"
    with scenarios {
  urls = ["http://a.org/zé", "http://a.org/m", "http://a.org/aside", "HTTP://a.org:80/z%c3%a9"]
  notes = """
    basins: line 2: {broken_warning}
    basins: rows set aside: 1
    basins: revisits with no original: 1
    basins: error page not in the files: http://a.org/z%C3%A9
    basins: error page not in the files: http://a.org/aside

    """
  with_tool(() => {
    write_lines("a.cdx", [
      "CDX a b m s r",
      "http://a.org/m 20100101000000 text/html 301 ///b",
      "http://a.org/m 20110101000000 warc/revisit - -",
      "http://a.org/aside 20100101000000 text/html - -",
    ])
    command = "a.cdx --on 2012-01-01{naming(urls)}"
    expect run_command("{command} -o out") == CommandResult { stderr: notes }
    expect run_command("{command} -o no/out").stderr.starts_with(notes)
    expect list_of(["http://a.org/,2010-01-01,OK,"], "2012-01-01", urls)
      == refusal(1, "line 2: the status must be a number from 200 to 599")
  })
}

test "error pages say so, fold only with each other, and count as dead ends in the picture"
    with scenarios {
  input = """
    url,timestamp,status,location
    http://a.org/old,2010-01-01,301,/x/1
    http://a.org/x/1,2010-01-01,200,
    http://a.org/x/2,2011-01-01,200,
    http://a.org/x/3,2010-01-01,304,
    http://a.org/x/4,2010-01-01,400,
    http://a.org/x/5,2010-01-01,400,
    http://a.org/x/6,2010-01-01,200,
    http://a.org/x/7,2010-01-01,200,
    """
  options =
    ["old", "x/1", "x/2", "x/3", "x/4"].map(path => naming(["http://a.org/{path}"])).join("")
  with_tool(() => {
    drawn = run_command("- --on 2012-01-01 --fan-size 2{options}", input: input).stdout
    sheet = reading.parse(drawn)
    spots = reading.basins(sheet).flat_map(basin => basin.spots)
    expect spots.map(spot => "{spot.name}: {spot.detail}") == [
      "2 × /x/*: 200 · 2010-01-01",
      "/old: 301 · 2010-01-01",
      "2 × /x/*: 200 error page · 2010–2011",
      "2 × /x/*: 400 · 2010-01-01",
      "/x/3: 304 error page · 2010-01-01",
    ]
    expect sheet.find("section").map(heading => "{heading.text.cut(',').0}")
      == ["Pages2 addresses", "Dead ends6 addresses"]
    expect sheet.find("share").map(share => share.text) == ["Pages 25%", "Dead ends 75%"]
  })
}

// Each card's count, and the two lines of its heading.
fn cards_of(rows: [Text]) -> List<Text> {
  sheet = reading.parse(run_on(rows.map(row => row[..]), "--on 2012-06-30").stdout)
  reading.basins(sheet).map(basin => "{basin.count}: {basin.title}, {basin.subtitle}")
}

fn login_loops(names: Str) -> List<Text> {
  names.words().list().flat_map(name => [
    "http://a.org/{name},2010-01-01,302,/login?next={name}",
    "http://a.org/login?next={name},2010-01-01,302,/{name}",
  ])
}

test "similar loops are folded, however their names sort" with scenarios {
  with_tool(() => {
    expect cards_of(login_loops("about board events faq {each("help", "news")}"))
      == ["10: 5 × /*, 5 loops of 2 hops"]
    expect cards_of(login_loops("about board events faq news help press shop staff visit"))
      == ["20: 10 × /*, 10 loops of 2 hops"]
  })
}

fn pages(paths: [Text]) -> List<Text> { paths.map(path => "http://a.org{path},2010-01-01,200,") }

test "folders whose names differ by an escaped letter aren't folded" with scenarios {
  with_tool(() => {
    expect cards_of(pages("бвгде".char_list().map(letter => "/{letter}/index.html")))
      == List.filled_by(5, i => "1: /%D0%B{i + 1}/index.html, 200 · 2010-01-01")
  })
}

test "folders whose names differ by a number after an escape are folded" with scenarios {
  folder = each("б", "box%20")
  with_tool(() => {
    expect cards_of(pages(List.filled_by(5, i => "/{folder}{i + 1}/a.html")))
      == ["5: 5 × /*/a.html, 200 · 2010-01-01"]
  })
}
