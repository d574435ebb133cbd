// The list, compared with models on generated captures.
import csv
import server/scenarios { run_command }
import ../main { header, naming, warnings, with_tool }
import ../model { Address, Date, Spelling, Visit, check_list }

// Few addresses and days, so that chains, loops and ties are common.
type Name = a | b | c | d | e
type Day = Int where 1 <= it <= 4
type Reply = page | gone | moved(Name)
data Row { name: Name, day: Day, reply: Reply }

fn Row.line(self) -> Text {
  ending = match @reply {
    :page => "200,"
    :gone => "404,"
    :moved(to) => "301,/{to.name}"
  }

  "http://a.org/{@name.name},2001-01-0{@day},{ending}\n"
}

// The spec's words, followed one hop at a time.
fn model_fate(rows: [Row], start: Name, day: Day) -> Str {
  var name = start
  for _ in Name.all {
    row = rows
        .filter(row => row.name == name and row.day <= day)
        .sorted_by(row => (row.day, row.reply != :moved(name)))
        .last()
      else return "unknown"
    match row.reply {
      :page => return "page"
      :gone => return "dead end"
      :moved(to) => name = to
    }
  }

  "loop"
}

test "each address's fate matches a simple model" (rows: List<Row>, day: Day) with scenarios {
  expected = Name.all
    .filter(name => rows.any(row => row.name == name or row.reply == :moved(name)))
    .map(name => "http://a.org/{name.name} {model_fate(rows, name, day)}")
  with_tool(() => {
    result = run_command(
      "- --on 2001-01-0{day} --list",
      input: header + rows.map(row => row.line()).join(""),
    )
    expect csv.rows(result.stdout, ',')[1..].map(cells => "{cells[0]} {cells[1]}") == expected
  })
}

// `urls` are spellings of the `error_pages`.
fn check_visits(visits: [Visit], day: Date, error_pages: [Address] = [], urls: [Str] = []) {
  input = header + visits.map(visit => visit.line()).join("")
  result = run_command("- --on {day.written} --list{naming(urls)}", input: input)
  expect result.exit_code == 0 and result.stderr == warnings(model.broken_lines(visits))
  check_list(result.stdout, visits, day, error_pages)
}

// Each case has a dozen rows or more, so that most addresses have captures to choose among.
test "every column of the list matches the model on every day" (
  dozen: [Visit; 12],
  more: List<Visit>,
) with scenarios {
  visits = dozen[..] + more
  with_tool(() => {
    for day in Date.all { check_visits(visits, day) }
  })
}

test "the list matches the model when an address's spellings redirect to each other at once" (
  address: Address,
  drawn: [Visit; 4],
) with scenarios {
  with_tool(() => {
    for count in 1..=drawn.size {
      check_visits(drawn[..count].map(visit => visit.tied(address, :first)), :leap_day)
    }
  })
}

test "every column matches the model when error pages are named, in any spelling" (
  visits: [Visit; 12],
  spellings: [Spelling; 3],
) with scenarios {
  pages = visits[..spellings.size].map(visit => visit.address)
  urls = List.filled_by(pages.size, at => pages[at].spelled(spellings[at]).trim())
  with_tool(() => {
    for day in Date.all { check_visits(visits, day, pages, urls) }
  })
}
