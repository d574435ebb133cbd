// What --error-page changes, and what's said of one that's wrong or missing.
import system
import server/scenarios { CommandResult, run_command, write_file }
import ../main { broken_warning, header, list_of, listed, naming, refusal, with_tool, write_lines }
import ../picture_reader

test "an error page is a dead end, and so is every address that ends there" with scenarios {
  rows = [
    "http://a.org/older,2005-03-01,301,/old",
    "http://a.org/old,2010-01-01,302,/sorry",
    "http://a.org/sorry,2010-02-01,200,",
    "http://a.org/moved,2010-01-01,301,/new",
    "http://a.org/new,2010-01-01,200,",
  ]
  with_tool(() => {
    expect list_of(rows, "2012-01-01", ["http://a.org/sorry"]) == listed([
      "http://a.org/moved,page,http://a.org/new,2010-01-01,301,http://a.org/new,0",
      "http://a.org/new,page,http://a.org/new,2010-01-01,200,,",
      "http://a.org/old,dead end,http://a.org/sorry,2010-01-01,302,http://a.org/sorry,0",
      "http://a.org/older,dead end,http://a.org/sorry,2005-03-01,301,http://a.org/old,4",
      "http://a.org/sorry,dead end,http://a.org/sorry,2010-02-01,200,,",
    ])
  })
}

test "an error page's spellings are merged, and it's no pattern" with scenarios {
  urls = [
    "HTTP://A.org:80/sorry#top", "http://a.org/oops", "http://a.org/gone", "http://a.org/oops",
  ]
  rows = [
    "http://a.org/sorry,2010-01-01,200,",
    "http://a.org/sorry?from=1,2010-01-01,200,",
    "https://a.org/sorry,2010-01-01,200,",
    "http://a.org/oops,2010-01-01,304,",
    "http://a.org/gone,2010-01-01,410,",
  ]
  with_tool(() => {
    expect list_of(rows, "2012-01-01", urls) == listed([
      "http://a.org/gone,dead end,http://a.org/gone,2010-01-01,410,,",
      "http://a.org/oops,dead end,http://a.org/oops,2010-01-01,304,,",
      "http://a.org/sorry,dead end,http://a.org/sorry,2010-01-01,200,,",
      "http://a.org/sorry?from=1,page,http://a.org/sorry?from=1,2010-01-01,200,,",
      "https://a.org/sorry,page,https://a.org/sorry,2010-01-01,200,,",
    ])
  })
}

test "an error page is followed from the day that it forwards" with scenarios {
  rows = [
    "http://a.org/old,2010-01-01,302,/sorry",
    "http://a.org/sorry,2010-02-01,200,",
    "http://a.org/sorry,2011-02-01,301,/",
    "http://a.org/,2010-03-01,200,",
  ]
  with_tool(() => {
    expect list_of(rows, "2011-01-31", ["http://a.org/sorry"]) == listed([
      "http://a.org/,page,http://a.org/,2010-03-01,200,,",
      "http://a.org/old,dead end,http://a.org/sorry,2010-01-01,302,http://a.org/sorry,0",
      "http://a.org/sorry,dead end,http://a.org/sorry,2010-02-01,200,,",
    ])
    expect list_of(rows, "2011-02-01", ["http://a.org/sorry"]) == listed([
      "http://a.org/,page,http://a.org/,2010-03-01,200,,",
      "http://a.org/old,page,http://a.org/,2010-01-01,302,http://a.org/sorry,1",
      "http://a.org/sorry,page,http://a.org/,2011-02-01,301,http://a.org/,0",
    ])
  })
}

test "an error page is followed around a loop" with scenarios {
  rows = ["http://a.org/old,2010-01-01,302,/sorry", "http://a.org/sorry,2010-01-01,302,/sorry"]
  with_tool(() => {
    expect list_of(rows, "2012-01-01", ["http://a.org/sorry"]) == listed([
      "http://a.org/old,loop,http://a.org/sorry,2010-01-01,302,http://a.org/sorry,0",
      "http://a.org/sorry,loop,http://a.org/sorry,2010-01-01,302,http://a.org/sorry,0",
    ])
  })
}

test "a revisit shows an error page if its original does" with scenarios {
  with_tool(() => {
    write_file("a.csv", "{header}http://a.org/old,2011-06-01,302,/sorry\n")
    write_lines("b.cdx", [
      " CDX a b m s k r",
      "http://a.org/sorry 20050101000000 text/html 200 AB12 -",
      "http://a.org/sorry 20110101000000 warc/revisit - AB12 -",
    ])
    expect run_command("a.csv b.cdx --on 2012-01-01 --list --error-page http://a.org/sorry")
      == listed([
        "http://a.org/old,dead end,http://a.org/sorry,2011-06-01,302,http://a.org/sorry,0",
        "http://a.org/sorry,dead end,http://a.org/sorry,2011-01-01,200,,",
      ])
  })
}

test "error pages say so, fold only with each other, and count as dead ends in the picture"
    with scenarios {
  input = """
    url,timestamp,status,location
    http://a.org/old,2010-01-01,301,/x/1
    http://a.org/x/1,2010-01-01,200,
    http://a.org/x/2,2011-01-01,200,
    http://a.org/x/3,2010-01-01,304,
    http://a.org/x/4,2010-01-01,400,
    http://a.org/x/5,2010-01-01,400,
    http://a.org/x/6,2010-01-01,200,
    http://a.org/x/7,2010-01-01,200,
    """
  options =
    ["old", "x/1", "x/2", "x/3", "x/4"].map(path => naming(["http://a.org/{path}"])).join("")
  with_tool(() => {
    drawn = run_command("- --on 2012-01-01 --fan-size 2{options}", input: input).stdout
    sheet = picture_reader.parse(drawn)
    spots = picture_reader.basins(sheet).flat_map(basin => basin.spots)
    expect spots.map(spot => "{spot.name}: {spot.detail}") == [
      "2 × /x/*: 200 · 2010-01-01",
      "/old: 301 · 2010-01-01",
      "2 × /x/*: 200 error page · 2010–2011",
      "2 × /x/*: 400 · 2010-01-01",
      "/x/3: 304 error page · 2010-01-01",
    ]
    expect sheet.find("section").map(heading => "{heading.text.cut(',').0}")
      == ["Pages2 addresses", "Dead ends6 addresses"]
    expect sheet.find("share").map(share => share.text) == ["Pages 25%", "Dead ends 75%"]
  })
}

test "an error page that isn't a whole address is refused before any row is read" with scenarios {
  url = each("/sorry", "//a.org/sorry", "a.org/sorry", "a.org:80/sorry", "http:/sorry", "http://")
  row = each("http://a.org/sorry,2010-01-01,200,", "a bad row")
  with_tool(() => {
    expect list_of([row], "2012-01-01", [url])
      == refusal(2, "--error-page must be a whole address, such as http://example.org/sorry: {url}")
  })
}

test "an error page that isn't UTF-8 is refused" with scenarios {
  url = system.decode_file_name(concat(["http://a.org/caf", [u8(0xe9)]]))
  with_tool(() => {
    expect run_command("in --on 2012-01-01 --error-page {url}") == refusal(
      2,
      `--error-page must be a whole address, such as http://example.org/sorry: http://a.org/caf\x{e9}`,
    )
  })
}

test "an error page that isn't in the files is reported, and changes nothing" with scenarios {
  rows = ["http://a.org/sorry,2010-01-01,200,"]
  with_tool(() => {
    expect list_of(rows, "2012-01-01", ["http://A.org/sory"])
      == listed(["http://a.org/sorry,page,http://a.org/sorry,2010-01-01,200,,"], notes: [
        "error page not in the files: http://a.org/sory",
      ])
  })
}

test "an error page is in the files on every day, even if it's only a target" with scenarios {
  command = "in --on {each("2000-01-01", "2002-01-01")}{each("", " --list")}"
  with_tool(() => {
    expect run_command(command + naming(["http://a.org/new", "http://a.org/nowhere"]))
      == CommandResult { stdout: run_command(command).stdout }
  })
}

test "each missing error page is reported once, in the order given, after the counts"
    with scenarios {
  urls = ["http://a.org/zé", "http://a.org/m", "http://a.org/aside", "HTTP://a.org:80/z%c3%a9"]
  notes = """
    basins: line 2: {broken_warning}
    basins: rows set aside: 1
    basins: revisits with no original: 1
    basins: error page not in the files: http://a.org/z%C3%A9
    basins: error page not in the files: http://a.org/aside

    """
  with_tool(() => {
    write_lines("a.cdx", [
      "CDX a b m s r",
      "http://a.org/m 20100101000000 text/html 301 ///b",
      "http://a.org/m 20110101000000 warc/revisit - -",
      "http://a.org/aside 20100101000000 text/html - -",
    ])
    command = "a.cdx --on 2012-01-01{naming(urls)}"
    expect run_command("{command} -o out") == CommandResult { stderr: notes }
    expect run_command("{command} -o no/out").stderr.starts_with(notes)
    expect list_of(["http://a.org/,2010-01-01,OK,"], "2012-01-01", urls)
      == refusal(1, "line 2: the status must be a number from 200 to 599")
  })
}
