// Which capture is used when an address has several at one instant.
import server/scenarios { run_command }
import ../main { list_of, listed, with_tool, write_lines }

test "a correction gives way to a page of the same instant" with scenarios {
  with_tool(() => {
    expect list_of([
      "http://a.org/y,2010-03-01,200,",
      "http://a.org:80/y,2010-03-01,301,http://a.org/y",
      "http://a.org/old,2007-01-01,301,/y",
    ])
      == listed([
        "http://a.org/old,page,http://a.org/y,2007-01-01,301,http://a.org/y,3",
        "http://a.org/y,page,http://a.org/y,2010-03-01,200,,",
      ])
  })
}

test "a redirect to itself gives way to a page, an error or a redirect of the same instant"
    with scenarios {
  with_tool(() => {
    write_lines("a.cdx", [
      " CDX a b m s k r",
      "http://a.org/gone 20100101120000 text/html 404 BBB -",
      "http://a.org/gone 20100101120000 text/html 302 EEE /gone",
      "http://a.org/moved 20100101120000 text/html 301 EEE /x",
      "http://a.org/moved 20100101120000 text/html 302 EEE /moved",
      "http://a.org/old 20070101120000 text/html 301 EEE /x",
      "http://a.org/x 20100101120000 text/html 200 AAA -",
      "http://a.org/x 20100101120000 text/html 302 EEE /x",
    ])
    expect run_command("a.cdx --on 2012-06-30 --list") == listed([
      "http://a.org/gone,dead end,http://a.org/gone,2010-01-01,404,,",
      "http://a.org/moved,page,http://a.org/x,2010-01-01,301,http://a.org/x,0",
      "http://a.org/old,page,http://a.org/x,2007-01-01,301,http://a.org/x,3",
      "http://a.org/x,page,http://a.org/x,2010-01-01,200,,",
    ])
  })
}

test "a redirect to itself beats earlier captures, corrections and revisits with no original"
    with scenarios {
  with_tool(() => {
    write_lines("a.cdx", [
      " CDX a b m s k r",
      "http://a.org/a 20100101120000 text/html 200 AAA -",
      "http://a.org/a 20100101120001 text/html 302 EEE /a",
      "http://a.org/b 20100101120000 text/html 302 EEE /b",
      "http://a.org:80/b 20100101120000 text/html 301 EEE http://a.org/b",
      "http://a.org/b 20100101120000 warc/revisit - ZZZ -",
      "http://a.org/c 20100101120000 text/html 307 EEE /c",
      "http://a.org/c 20100101120000 text/html 302 EEE /c",
      "http://a.org/d 20100101120000 text/html 301 EEE -",
      "http://a.org/d 20100101120000 text/html 302 EEE /d",
      "http://a.org/e 20100101120000 text/html 200 AAA -",
      "http://a.org/e 20100101120000 text/html 302 EEE /c",
    ])
    expect run_command("a.cdx --on 2012-06-30 --list")
      == listed(
        [
          "http://a.org/a,loop,http://a.org/a,2010-01-01,302,http://a.org/a,0",
          "http://a.org/b,loop,http://a.org/b,2010-01-01,302,http://a.org/b,0",
          "http://a.org/c,loop,http://a.org/c,2010-01-01,302,http://a.org/c,0",
          "http://a.org/d,unknown,http://a.org/d,2010-01-01,301,,",
          "http://a.org/e,loop,http://a.org/c,2010-01-01,302,http://a.org/c,0",
        ],
        notes: ["revisits with no original: 1"],
      )
  })
}

test "a redirect to itself gives way as an original, and so does a revisit that borrows it"
    with scenarios {
  with_tool(() => {
    write_lines("a.cdx", [
      " CDX a b m s k r",
      "http://a.org/x 20050101000000 text/html 200 AAA -",
      "http://a.org/x 20050101000000 text/html 302 EEE /x",
      "http://a.org/x 20110101000000 warc/revisit - AAA -",
      "http://a.org/x 20110101000000 warc/revisit - EEE -",
      "http://a.org/y 20050101000000 text/html 301 EEE /x",
      "http://a.org/y 20050101000000 text/html 302 EEE /y",
      "http://a.org/y 20100101000000 warc/revisit - EEE -",
    ])
    expect run_command("a.cdx --on 2012-06-30 --list") == listed([
      "http://a.org/x,page,http://a.org/x,2011-01-01,200,,",
      "http://a.org/y,page,http://a.org/x,2010-01-01,301,http://a.org/x,1",
    ])
  })
}

test "a redirect to the same spelling is a loop, unless a page ties with it" with scenarios {
  with_tool(() => {
    expect list_of([
      "http://a.org/a,2010-03-01,301,http://a.org/a",
      "http://A.org:80/b,2010-03-01,301,/b",
      "http://a.org/c,2010-03-01,302,./c#top",
      "http://a.org/d,2010-03-01,200,",
      "http://a.org/d,2010-03-01,301,d",
      "http://a.org:80/d,2010-03-01,302,http://a.org/d",
    ])
      == listed([
        "http://a.org/a,loop,http://a.org/a,2010-03-01,301,http://a.org/a,0",
        "http://a.org/b,loop,http://a.org/b,2010-03-01,301,http://a.org/b,0",
        "http://a.org/c,loop,http://a.org/c,2010-03-01,302,http://a.org/c,0",
        "http://a.org/d,page,http://a.org/d,2010-03-01,200,,",
      ])
  })
}
