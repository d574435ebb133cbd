// Redirects whose location isn't an address.
import csv
import server/scenarios { CommandResult, run_command }
import ../main { list_of, listed, refusal, warnings, with_tool }

test "a broken location leads to an unknown, with a warning" with scenarios {
  with_tool(() => {
    expect list_of([
      "http://a.org/b,2010-03-01,200,",
      "http://a.org/x,2009-03-01,200,",
      "http://a.org/x,2010-03-01,301,http:/b",
      "http://a.org/old,2010-03-01,301,/x",
      "http://a.org/t,2010-03-01,302,12:30.html",
    ])
      == listed(
        [
          "http://a.org/b,page,http://a.org/b,2010-03-01,200,,",
          "http://a.org/old,unknown,http://a.org/x,2010-03-01,301,http://a.org/x,0",
          "http://a.org/t,unknown,http://a.org/t,2010-03-01,302,,",
          "http://a.org/x,unknown,http://a.org/x,2010-03-01,301,,",
        ],
        broken_lines: [4, 6],
      )
  })
}

test "a broken location is reported and counted even if its capture isn't used" with scenarios {
  with_tool(() => {
    expect list_of([
      "http://a.org/b,2010-03-01,200,",
      "http://a.org/late,2015-03-01,301,http://",
    ])
      == listed(
        [
          "http://a.org/b,page,http://a.org/b,2010-03-01,200,,",
          "http://a.org/late,unknown,http://a.org/late,,,,",
        ],
        broken_lines: [3],
      )
  })
}

test "a warning has its row's line, and is printed however the run ends" with scenarios {
  rows = """
    url,timestamp,status,location,note
    http://a.org/a,2001-02-03,301,///b,"two
    lines"

    http://a.org/b,2001-02-03,200,///b,
    http://a.org/c,2001-02-03,302,///b,

    """
  with_tool(() => {
    warned = warnings([2, 6])
    expect run_command("- --on 2005-01-01 -o out", input: rows) == CommandResult { stderr: warned }
    expect run_command("- --on 2005-01-01 -o no/out", input: rows).stderr.starts_with(warned)
    expect run_command("- --on 2005-01-01", input: "{rows}http://a.org/d,2001-02-03,OK,///b,")
      == CommandResult {
        exit_code: 1,
        stderr: "{warned}basins: line 7: the status must be a number from 200 to 599\n",
      }
  })
}

test "a location with a line break stops the run" with scenarios {
  with_tool(() => {
    expect list_of(["http://a.org/x,2010-03-01,301,\"/b\n/c\""])
      == refusal(1, "line 2: the location isn't an address")
  })
}

test "a location of one line is followed or reported, and never stops the run" (rest: Text)
    with scenarios {
  location = "{each("/b", "//", "http:", "1:")}{rest}x"
  with_tool(() => {
    result = list_of(["https://b.org/own,2010-03-01,301,\"{location.replace("\"", "\"\"")}\""])
    if location.has('\n') or location.has('\r') {
      expect result.exit_code == 1 and result.stdout == "" and result.stderr.lines().size == 1
      return
    }

    [own] = csv.rows(result.stdout, ',').filter(cells => cells[0] == "https://b.org/own")
      else panic("the address isn't listed once")
    is_followed = own[5] != ""
    expect result.exit_code == 0 and result.stderr == if is_followed { "" } else { warnings([2]) }
  })
}
