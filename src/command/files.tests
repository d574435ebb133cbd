// Reading the files: bad rows and bytes, several files at once, and CDX beside CSV.
import server/scenarios { CommandResult, read_file, run_command, write_file }
import ../main { broken_warning, header, list_of, listed, refusal, site, with_tool, write_lines }
import ../model { Date, Visit }

test "a spreadsheet's CSV file is read, and an address with a comma is quoted" with scenarios {
  lines = [
    "\u{feff}Status, URL,note,Location,Timestamp,note",
    "301,http://a.org/old,\"seen on",
    "two days\",\"/a,b\",2001-02-03,",
    "",
    "200,\"http://a.org/a,b\",,,2003-02-03,x",
  ]
  with_tool(() => {
    expect run_command("- --on 2012-06-30 --list", input: "{lines.join("\r\n")}\r\n") == listed([
      `"http://a.org/a,b",page,"http://a.org/a,b",2003-02-03,200,,`,
      `http://a.org/old,page,"http://a.org/a,b",2001-02-03,301,"http://a.org/a,b",2`,
    ])
  })
}

test "a row between two stray quotes stops the run" with scenarios {
  input = """
    url,timestamp,status,location,note
    http://a.org/w,2010-01-01,200,,
    http://a.org/x,2010-01-01,200,,"a disk
    http://a.org/y,2010-01-01,404,,3.5"

    """
  with_tool(() => {
    expect run_command("- --on 2012-06-30 --list", input: input)
      == refusal(1, "line 3: a quoted cell has another row inside it, so look for a stray quote")
  })
}

test "bad captures are refused, and nothing is saved" with scenarios {
  with_tool(() => {
    command = "- --on 2005-01-01 -o out"
    expect run_command(command, input: "{site}\nhttp://a.org/,2001-01-01,OK,")
      == refusal(1, "line 5: the status must be a number from 200 to 599")
    expect run_command(command, input: "{header}http://a.org/")
      == refusal(1, "line 2: a row has a different number of cells than the header")
    write_file("latin", [u8(0xe9)])
    expect run_command("latin --on 2005-01-01")
      == refusal(1, "line 1: the captures aren't UTF-8 text")
    expect read_file("out") is none
  })
}

test "a byte that isn't UTF-8 is reported with its line" with scenarios {
  with_tool(() => {
    start = "{header}http://a.org/,2001-02-03,200,\nhttp://a.org/caf"
    write_file("latin", concat([start, [u8(0xe9)], ",2001-02-03,200,\n"]))
    expect run_command("latin --on 2005-01-01")
      == refusal(1, "line 3: the captures aren't UTF-8 text")
  })
}

test "the first byte that isn't UTF-8 is reported, whatever is around it" (
  lines: List<Text>,
  after: List<u8>,
) with scenarios {
  // A Latin-1 letter, a character that's cut off by its line's end, and half of a surrogate pair.
  bad = each(
    concat([[u8(0xe9)], ","]),
    concat([[u8(0xc3)], "\n"]),
    concat([[u8(0xed), 0xa0, 0x80]]),
  )
  line_end = each("\n", "\r\n")
  before = (["\u{feff}\"café"] + lines.map(line => line.replace("\n", ""))).join(line_end)
  with_tool(() => {
    write_file("bad", concat([before, bad, after]))
    expect run_command("bad --on 2005-01-01")
      == refusal(1, "line {lines.size + 1}: the captures aren't UTF-8 text")
  })
}

test "there has to be a file, each has to be readable, and only one can be -" with scenarios {
  with_tool(() => {
    expect run_command("--on 2005-01-01", input: site).exit_code == 2
    expect run_command("in x --on 2005-01-01") == refusal(2, "\"x\": no such file or folder")
    expect run_command("- in - --on 2005-01-01", input: "bad")
      == refusal(2, "- can only be given once")
  })
}

test "the rows of several files count as one file's, in the order given" with scenarios {
  with_tool(() => {
    write_file("gone", "{header}http://a.org/x,2010-01-01,404,")
    input = "status,url,location,timestamp\n200,http://a.org/x,,2010-01-01"
    expect run_command("gone - --on 2012-06-30 --list", input: input)
      == listed(["http://a.org/x,page,http://a.org/x,2010-01-01,200,,"])
    expect run_command("gone - gone --on 2012-06-30 --list", input: input)
      == listed(["http://a.org/x,dead end,http://a.org/x,2010-01-01,404,,"])
  })
}

test "with several files, each message about a line names its file as given" with scenarios {
  (row, message) = each(
    (concat(["http://a.org/,2001-01-01,OK,"]), "the status must be a number from 200 to 599"),
    (concat(["http://a.org/"]), "a row has a different number of cells than the header"),
    (concat([[u8(0xe9)]]), "the captures aren't UTF-8 text"),
  )
  with_tool(() => {
    write_file("été", concat([header, row]))
    input = "{header}\nhttp://a.org/,2001-01-01,301,///b"
    expect run_command("in - ./été in --on 2005-01-01", input: input) == CommandResult {
      exit_code: 1,
      stderr: "basins: -: line 3: {broken_warning}\nbasins: ./été: line 2: {message}\n",
    }
  })
}

test "a CDX file is read by its latest header, and its bookkeeping is set aside" with scenarios {
  with_tool(() => {
    write_lines("a.cdx", [
      " CDX N b a m s k r M S V g",
      "dns:a.org 20100301115900 dns:a.org text/dns 1 DDD - - 60 0 a.warc.gz",
      "org,a)/new 20100301120000 http://a.org/new text/html 200 AAA - - 900 60 a.warc.gz",
      "org,a)/log 20100301120000 http://a.org/log application/warc-fields - BBB - - 90 960 a.warc.gz",
      "",
      "CDX r s b a\r",
      "/new  301 20070101000000 http://a.org/\"old\r",
    ])
    expect run_command("a.cdx --on 2012-06-30 --list")
      == listed(
        [
          "http://a.org/%22old,page,http://a.org/new,2007-01-01,301,http://a.org/new,3",
          "http://a.org/new,page,http://a.org/new,2010-03-01,200,,",
        ],
        notes: ["rows set aside: 2"],
      )
  })
}

test "a bad CDX row or header stops the run, and no count is printed" with scenarios {
  with_tool(() => {
    write_file("a.csv", "{header}http://a.org/x,2010-01-01,200,\n")
    write_lines("b.cdx", [
      " CDX a b m s k r",
      "http://a.org/y 20100101000000 text/html 200 AAA -",
      "",
      "dns:a.org 20100101000000 text/dns",
    ])
    for first in ["a.csv", "-"] {
      expect run_command("{first} b.cdx --on 2012-06-30 --list", input: "CDX a b s r\ndns:a - - -")
        == refusal(1, "b.cdx: line 4: a row has a different number of fields than its header")
    }

    write_lines("a.cdx", [" CDX a b s R", "http://a.org/x 20100101000000 200 -"])
    expect run_command("a.cdx --on 2012-06-30 --list") == refusal(
      1,
      "line 1: a CDX header must have a letter for each field, including a, b, s and r",
    )
  })
}

test "a CSV file has no bookkeeping, even if its first column is named CDX" with scenarios {
  with_tool(() => {
    expect run_command(
      "- --on 2012-06-30 --list",
      input: "CDX a,{header},whois://a.org/,2010-01-01,200,",
    ) == listed(["whois://a.org/,page,whois://a.org/,2010-01-01,200,,"])
    expect list_of(["http://a.org/,2010-01-01,,"])
      == refusal(1, "line 2: the status must be a number from 200 to 599")
  })
}

test "CSV and CDX files can be mixed" with scenarios {
  with_tool(() => {
    write_file(
      "first.csv",
      "{header}http://a.org/x,2010-01-01,404,\nhttp://a.org/old,2009-01-01,301,/x\n",
    )
    write_file("last.csv", "{header}http://a.org/y,2010-01-01,503,\n")
    input =
      " CDX a b s r\nhttp://a.org/x 20100101000000 200 -\nhttp://a.org/y 20100101000000 200 -\n"
    expect run_command("first.csv - last.csv --on 2012-06-30 --list", input: input) == listed([
      "http://a.org/old,page,http://a.org/x,2009-01-01,301,http://a.org/x,1",
      "http://a.org/x,page,http://a.org/x,2010-01-01,200,,",
      "http://a.org/y,dead end,http://a.org/y,2010-01-01,503,,",
    ])
  })
}

test "the counts cover all files and follow the warnings, and a CSV row is no original"
    with scenarios {
  with_tool(() => {
    write_lines("a.cdx", [
      "CDX a b m s k r",
      "http://a.org/ 20100101000000 warc/revisit - AAA -",
      "urn:x - - - - -",
    ])
    input = "digest,k,{header}AAA,AAA,http://a.org/,2001-01-01,301,///b"
    notes = """
      basins: -: line 2: {broken_warning}
      basins: rows set aside: 2
      basins: revisits with no original: 2

      """
    command = "a.cdx a.cdx - --on 2005-01-01"
    expect run_command("{command} -o out", input: input) == CommandResult { stderr: notes }
    expect run_command("{command} -o no/out", input: input).stderr.starts_with(notes)
  })
}

table Format | header: Str {
  csv        | header
  cdx        | " CDX a b s r\n"
}

fn Format.text(self, visits: [Visit]) -> Text {
  @header + visits.map(visit => if self is :cdx { visit.cdx_line() } else { visit.line() }).join("")
}

type Visits = List<Visit> where it.size <= 8

test "the same captures give the same list and picture, as CSV or CDX, in one file or many" (
  files: [(Format, Visits); 4],
  day: Date,
  is_tied: Bool,
) with scenarios {
  with_tool(() => {
    var all = List<Visit>()
    for at, (format, drawn) in files {
      visits = drawn.map(visit => if is_tied { visit.tied(:file, :first) } else { visit })
      write_file("part{at}", format.text(visits))
      all.append(visits)
    }

    for options in ["--on {day.written} --list", "--on {day.written} --fan-size 2"] {
      expected = run_command("- {options}", input: Format.csv.text(all))
      expect expected.exit_code == 0
      expect run_command("- {options}", input: Format.cdx.text(all)).stdout == expected.stdout
      expect run_command("part0 part1 part2 part3 {options}").stdout == expected.stdout
    }
  })
}
