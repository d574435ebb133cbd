// What -o saves, and which files it may replace.
import gzip
import server/scenarios {
  CommandResult, check_all_or_nothing, read_file, read_file_bytes, run_command, start_command,
  write_file,
}
import ../main { header, list_header, refusal, site, site_list, with_tool }

const overwrite_message = "--out would overwrite a file that isn't a picture or a list"

fn expect_to_keep(contents: [u8], command: Str, input: Str = site) {
  write_file("kept", contents)
  expect run_command("{command} --on 2012-06-30 -o kept", input: input)
    == refusal(2, overwrite_message)
  expect read_file_bytes("kept") == contents
}

test "-o replaces an empty file, a picture or a list" with scenarios {
  command = "in --on 2005-01-01{each("", " --list")}"
  with_tool(() => {
    for contents in [run_command("in --on 2005-01-01").stdout, site_list, ""] {
      write_file("out", contents)
      expect run_command("{command} -o out") == CommandResult {}
      expect read_file("out") == run_command(command).stdout
    }
  })
}

test "-o keeps a file that is named as the input" with scenarios {
  with_tool(() => {
    expect run_command("in --on 2005-01-01 -o ./in") == refusal(2, overwrite_message)
    expect read_file("in") == site
  })
}

test "a file of captures is never overwritten, however the input arrives" with scenarios {
  kept = each(
    site,
    "\u{feff}Status, URL,note,Location,Timestamp\r\n200,http://a.org/,hi,,2001-02-03\r\n",
    "\n\"a note\non two lines\",{header},http://a.org/,2001-02-03,200,",
    "{site}\na bad \"row",
    " CDX a b m s k r\nhttp://a.org/y 20100101000000 text/html 200 AAA -\n",
    "\u{feff}CDX a b s R\r\n",
    "<svg,{header},http://a.org/x,2010-01-01,200,\n",
    "<svg,\"{"a long note\n".repeat(9_000)}\",{header}",
  )
  (source, format) = (each("kept", "-", "in"), each("", " --list"))
  with_tool(() => {
    // The second ending isn't UTF-8, as in a file that's converted on its way in.
    for contents in [concat([kept]), concat([kept, [u8(0xe9)]])] {
      expect_to_keep(contents, "{source}{format}")
    }
  })
}

test "-o keeps a file of notes, and captures that can't be read as they stand" with scenarios {
  row = "http://a.org/x 20100101000000 text/html 200 AAA -\n"
  contents = each(
    gzip.compress(" CDX a b m s k r\n{row}"),
    gzip.compress("WARC/1.0\r\nWARC-Type: response\r\n"),
    concat([row]),
    concat([[u8(0xff), 0xfe], site.bytes.flat_map(byte => concat([[byte, 0]]))]),  // UTF-16
    concat([site.replace("\n", "\r")]),
    concat(["url,timestamp,status,location,5\" disk\nhttp://a.org/x,2010-01-01,200,,\n"]),
    concat(["Crawled again in 2011.\n"]),
  )
  with_tool(() => expect_to_keep(contents, each("-", "in --list"), " CDX a b m s k r\n{row}"))
}

// A file is drawn as a few of these and then any bytes, so that many only just miss.
table Scrap  | written: Str {
  svg        | "<svg"
  cut_svg    | "<sv"
  upper_svg  | "<SVG"
  list       | list_header
  cut_list   | "url,fate,ends_at,captured,status,location,years_apar"
  line_feed  | "\n"
  cr         | "\r"
  space      | " "
  comma      | ","
  order_mark | "\u{feff}"
}

type Scraps = List<Scrap> where it.size <= 3

test "-o changes no file but an empty one, a picture or a list" (scraps: Scraps, rest: List<u8>)
    with scenarios {
  start = scraps.map(scrap => scrap.written).join("")
  with_tool(() => {
    for contents in [concat([start]), concat([start, rest])] {
      text = contents.utf8_lossy()
      if text == "" or text.starts_with("<svg") or text.lines().first() == list_header {
        write_file("out", contents)
        expect run_command("in --on 2005-01-01 --list -o out") == CommandResult {}
        expect read_file("out") == site_list
      } else {
        expect_to_keep(contents, "in")
      }
    }
  })
}

// As in `crawl | tee kept | basins - -o kept`.
test "-o keeps a file that's filled while the captures are being read" with scenarios {
  with_tool(() => {
    if each(true, false) { write_file("kept", "") }
    tool = start_command("- --on 2005-01-01 -o kept")
    expect tool.wait_for_exit(1s) is none
    write_file("kept", site)
    tool.type_text(site)
    tool.close_input()
    expect tool.wait_for_exit(1s) == 2 and tool.stderr().contains("overwrite")
    expect read_file("kept") == site
  })
}

test "whatever fails, the saved file is whole or absent" with scenarios {
  with_tool(() => check_all_or_nothing("in --on 2005-01-01 -o out"))
}
