// What a revisit borrows from its original, and what it is without one.
import server/scenarios { CommandResult, run_command }
import ../main { broken_warning, listed, with_tool, write_lines }
import ../picture_reader

test "a revisit borrows from its original in any file, and keeps its own date" with scenarios {
  with_tool(() => {
    write_lines("2011.cdx", [
      " CDX a b m s k r",
      "http://a.org/new 20110301000000 warc/revisit - AAA -",
      "http://a.org/old 20110401000000 warc/revisit - EEE -",
      "http://a.org/own 20110401000000 warc/revisit 410 AAA -",
    ])
    write_lines("others.cdx", [
      " CDX a b m s k r",
      "http://a.org/new 20050301000000 text/html 200 AAA -",
      "http://a.org/new 20080301000000 text/html 404 BBB -",
      "http://a.org/old 20040101000000 text/html 302 EEE /own",
      "http://a.org/old 20060101000000 text/html 301 EEE /new",
      "http://a.org/old 20120101000000 text/html - EEE -",
      "http://a.org/old 20130101000000 text/html 307 EEE /own",
      "http://a.org/own 20050301000000 text/html 200 AAA -",
    ])
    expect run_command("2011.cdx others.cdx --on 2012-06-30 --list")
      == listed(
        [
          "http://a.org/new,page,http://a.org/new,2011-03-01,200,,",
          "http://a.org/old,page,http://a.org/new,2011-04-01,301,http://a.org/new,0",
          "http://a.org/own,dead end,http://a.org/own,2011-04-01,410,,",
        ],
        notes: ["rows set aside: 1"],
      )
  })
}

test "a revisit borrows a correction or a broken location, with no second warning" with scenarios {
  with_tool(() => {
    write_lines("a.cdx", [
      " CDX a b m s k r",
      "http://a.org:80/c 20050101000000 text/html 301 EEE http://a.org/c",
      "http://a.org/b 20050101000000 text/html 302 EEE http:/b",
      "http://a.org:80/p 20050101000000 text/html 301 EEE http://a.org/p",
      "http://a.org/p 20100101000000 text/html 200 AAA -",
      "http://a.org:80/t 20100101000000 text/html 301 EEE http://a.org/t",
    ])
    write_lines("b.cdx", [
      " CDX a b m s k r",
      "http://a.org/c 20100101000000 warc/revisit - EEE -",
      "http://a.org/b 20100101000000 warc/revisit - EEE -",
      "http://a.org:80/p 20100101000000 warc/revisit - EEE -",
      "http://a.org/t 20100101000000 warc/revisit - ZZZ -",
    ])
    expected = listed([
      "http://a.org/b,unknown,http://a.org/b,2010-01-01,302,,",
      "http://a.org/c,unknown,http://a.org/c,2010-01-01,301,,",
      "http://a.org/p,page,http://a.org/p,2010-01-01,200,,",
      "http://a.org/t,unknown,http://a.org/t,2010-01-01,301,,",
    ])
    expect run_command("a.cdx b.cdx --on 2012-06-30 --list") == CommandResult {
      ..expected,
      stderr: "basins: a.cdx: line 3: {broken_warning}\nbasins: revisits with no original: 1\n",
    }
  })
}

test "a revisit with no original is unknown, and is counted whatever its date" with scenarios {
  with_tool(() => {
    write_lines("a.cdx", [
      " CDX a b m s k r",
      "http://a.org/x 20050101000000 text/html 404 BBB -",
      "http://a.org/x 20100101000000 warc/revisit - AAA -",
      "http://a.org/x 20140101000000 text/html 200 AAA -",
      "http://a.org/y 20040101000000 text/html 301 AAA /x",
      "http://a.org/y 20150101000000 warc/revisit - CCC -",
      "http://a.org/z 20050101000000 text/html 200 - -",
      "http://a.org/z 20100101000000 warc/revisit - - -",
    ])
    expect run_command("a.cdx --on 2012-06-30 --list")
      == listed(
        [
          "http://a.org/x,unknown,http://a.org/x,2010-01-01,,,",
          "http://a.org/y,unknown,http://a.org/x,2004-01-01,301,http://a.org/x,6",
          "http://a.org/z,unknown,http://a.org/z,2010-01-01,,,",
        ],
        notes: ["revisits with no original: 3"],
      )
  })
}

test "revisits with no original have a fan of their own, and a hop to it is marked" with scenarios {
  with_tool(() => {
    write_lines("a.cdx", [
      " CDX a b m s r",
      "http://a.org/x/1 20050101000000 warc/revisit - -",
      "http://a.org/x/2 20060101000000 warc/revisit - -",
      "http://a.org/x/3 20150101000000 warc/revisit - -",
      "http://a.org/x/4 20050101000000 text/html 301 -",
      "http://a.org/a 20050101000000 text/html 301 /x/5",
      "http://a.org/b 20010101000000 text/html 301 /x/2",
    ])
    drawn = run_command("a.cdx --on 2012-06-30 --fan-size 2").stdout
    spots = picture_reader.basins(picture_reader.parse(drawn)).flat_map(basin => basin.spots)
    expect spots.map(spot => "{spot.name}: {spot.detail}").sorted() == [
      "/a: 301 · 2005-01-01",
      "/b: 301 · 2001-01-01 · 5 years apart",
      "/x/3: not captured until later",
      "/x/4: 301 with no location · 2005-01-01",
      "/x/5: never captured",
      "2 × /x/*: revisit with no original · 2005–2006",
    ]
  })
}
