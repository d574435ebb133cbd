// What the list says, in a few examples, and then against models on generated captures.
import csv
import server/scenarios { run_command }
import ../main { header, list_of, listed, naming, warnings, with_tool }
import ../model { Address, Date, Spelling, Visit, check_list }

test "the chosen day ends at midnight in UTC, after any leap second" with scenarios {
  with_tool(() => {
    expect list_of([
      "http://a.org/east,2010-01-01,200,",
      "http://a.org/east,2012-07-01T01:30:00+02:00,404,",
      "http://a.org/west,2010-01-01,200,",
      "http://a.org/west,2012-06-30T20:00:00-05:00,404,",
      "http://a.org/leap,20120630235959,200,",
      "http://a.org/leap,20120630235960,410,",
      "http://a.org/leap,20120701000000,200,",
      "http://a.org/late,2012-07-01,404,",
    ])
      == listed([
        "http://a.org/east,dead end,http://a.org/east,2012-06-30,404,,",
        "http://a.org/late,unknown,http://a.org/late,,,,",
        "http://a.org/leap,dead end,http://a.org/leap,2012-06-30,410,,",
        "http://a.org/west,page,http://a.org/west,2010-01-01,200,,",
      ])
  })
}

test "the list gives each address's fate, end, capture and whole years apart" with scenarios {
  with_tool(() => {
    expect list_of([
      "http://a.org/a,2004-02-29,301,/b",
      "http://a.org/b,2006-02-28,302,/c",
      "http://a.org/c,2004-02-28,307,/d",
      "http://a.org/d,2009-01-01,304,/ignored",
      "http://a.org/e,2010-01-01,308,/f",
      "http://a.org/f,2010-01-01,429,",
      "http://a.org/g,2010-01-01,300,-",
      "http://a.org/h,2010-01-01,302,mailto:ann@a.org",
    ])
      == listed([
        "http://a.org/a,page,http://a.org/d,2004-02-29,301,http://a.org/b,1",
        "http://a.org/b,page,http://a.org/d,2006-02-28,302,http://a.org/c,2",
        "http://a.org/c,page,http://a.org/d,2004-02-28,307,http://a.org/d,4",
        "http://a.org/d,page,http://a.org/d,2009-01-01,304,,",
        "http://a.org/e,dead end,http://a.org/f,2010-01-01,308,http://a.org/f,0",
        "http://a.org/f,dead end,http://a.org/f,2010-01-01,429,,",
        "http://a.org/g,unknown,http://a.org/g,2010-01-01,300,,",
        "http://a.org/h,unknown,mailto:ann@a.org,2010-01-01,302,mailto:ann@a.org,",
        "mailto:ann@a.org,unknown,mailto:ann@a.org,,,,",
      ])
  })
}

// Few addresses and days, so that chains, loops and ties are common.
type Name = a | b | c | d | e
type Day = Int where 1 <= it <= 4
type Reply = page | gone | moved(Name)
data Row { name: Name, day: Day, reply: Reply }

fn Row.line(self) -> Text {
  ending = match @reply {
    :page => "200,"
    :gone => "404,"
    :moved(to) => "301,/{to.name}"
  }

  "http://a.org/{@name.name},2001-01-0{@day},{ending}\n"
}

// The spec's words, followed one hop at a time.
fn model_fate(rows: [Row], start: Name, day: Day) -> Str {
  var name = start
  for _ in Name.all {
    row = rows
        .filter(row => row.name == name and row.day <= day)
        .sorted_by(row => (row.day, row.reply != :moved(name)))
        .last()
      else return "unknown"
    match row.reply {
      :page => return "page"
      :gone => return "dead end"
      :moved(to) => name = to
    }
  }

  "loop"
}

test "each address's fate matches a simple model" (rows: List<Row>, day: Day) with scenarios {
  expected = Name.all
    .filter(name => rows.any(row => row.name == name or row.reply == :moved(name)))
    .map(name => "http://a.org/{name.name} {model_fate(rows, name, day)}")
  with_tool(() => {
    result = run_command(
      "- --on 2001-01-0{day} --list",
      input: header + rows.map(row => row.line()).join(""),
    )
    expect csv.rows(result.stdout, ',')[1..].map(cells => "{cells[0]} {cells[1]}") == expected
  })
}

// `urls` are spellings of the `error_pages`.
fn check_visits(visits: [Visit], day: Date, error_pages: [Address] = [], urls: [Str] = []) {
  input = header + visits.map(visit => visit.line()).join("")
  result = run_command("- --on {day.written} --list{naming(urls)}", input: input)
  expect result.exit_code == 0 and result.stderr == warnings(model.broken_lines(visits))
  check_list(result.stdout, visits, day, error_pages)
}

// Each case has a dozen rows or more, so that most addresses have captures to choose among.
test "every column of the list matches the model on every day" (
  dozen: [Visit; 12],
  more: List<Visit>,
) with scenarios {
  visits = dozen[..] + more
  with_tool(() => {
    for day in Date.all { check_visits(visits, day) }
  })
}

test "the list matches the model when an address's spellings redirect to each other at once" (
  address: Address,
  drawn: [Visit; 4],
) with scenarios {
  with_tool(() => {
    for count in 1..=drawn.size {
      check_visits(drawn[..count].map(visit => visit.tied(address, :first)), :leap_day)
    }
  })
}

test "every column matches the model when error pages are named, in any spelling" (
  visits: [Visit; 12],
  spellings: [Spelling; 3],
) with scenarios {
  pages = visits[..spellings.size].map(visit => visit.address)
  urls = List.filled_by(pages.size, at => pages[at].spelled(spellings[at]).trim())
  with_tool(() => {
    for day in Date.all { check_visits(visits, day, pages, urls) }
  })
}
