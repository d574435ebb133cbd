// Which spellings are one address, and which redirects only correct a spelling.
import csv
import server/scenarios
import ../main { list_of, listed, with_tool }

test "the case of an escape's digits makes no difference" with scenarios {
  with_tool(() => {
    expect list_of([
      "http://a.org/café,2010-03-01,200,",
      "http://a.org/old,2010-03-01,301,/caf%c3%a9",
      "http://a.org/s?q=%2f&n=5%a,2010-03-01,404,",
      "http://a.org/find,2010-03-01,301,/s?q=%2F&n=5%a",
      "http://a.org/~ann/,2010-03-01,200,",
      "http://a.org/%7eann/,2010-03-01,301,/~ann/",
      "http://a.org/th%C3%A9,2010-03-01,301,/th%c3%a9",
    ])
      == listed([
        "http://a.org/%7Eann/,page,http://a.org/~ann/,2010-03-01,301,http://a.org/~ann/,0",
        "http://a.org/caf%C3%A9,page,http://a.org/caf%C3%A9,2010-03-01,200,,",
        "http://a.org/find,dead end,http://a.org/s?q=%2F&n=5%a,2010-03-01,301,http://a.org/s?q=%2F&n=5%a,0",
        "http://a.org/old,page,http://a.org/caf%C3%A9,2010-03-01,301,http://a.org/caf%C3%A9,0",
        "http://a.org/s?q=%2F&n=5%a,dead end,http://a.org/s?q=%2F&n=5%a,2010-03-01,404,,",
        "http://a.org/th%C3%A9,unknown,http://a.org/th%C3%A9,2010-03-01,301,,",
        "http://a.org/~ann/,page,http://a.org/~ann/,2010-03-01,200,,",
      ])
  })
}

test "FTP's default port makes no difference" with scenarios {
  with_tool(() => {
    expect list_of([
      "ftp://a.org/f.zip,2010-01-01,226,",
      "http://a.org/get,2010-01-01,302,ftp://a.org:21/f.zip",
      "FTP://a.org:21/g.zip,2010-01-01,550,",
      "ftp://a.org:80/f.zip,2010-01-01,550,",
      "http://a.org:21/get,2010-01-01,404,",
    ])
      == listed([
        "ftp://a.org/f.zip,page,ftp://a.org/f.zip,2010-01-01,226,,",
        "ftp://a.org/g.zip,dead end,ftp://a.org/g.zip,2010-01-01,550,,",
        "ftp://a.org:80/f.zip,dead end,ftp://a.org:80/f.zip,2010-01-01,550,,",
        "http://a.org/get,page,ftp://a.org/f.zip,2010-01-01,302,ftp://a.org/f.zip,0",
        "http://a.org:21/get,dead end,http://a.org:21/get,2010-01-01,404,,",
      ])
  })
}

test "an address whose latest capture is a correction is unknown" with scenarios {
  with_tool(() => {
    expect list_of([
      "http://a.org/y,2005-03-01,404,",
      "http://A.org/y,2011-03-01,301,http://a.org/y",
      "http://a.org/old,2008-03-01,302,/y",
      "http://a.org/x/%2e%2e/z,2010-03-01,301,/z",
      "http://a.org/z,2013-01-01,200,",
    ])
      == listed([
        "http://a.org/old,unknown,http://a.org/y,2008-03-01,302,http://a.org/y,3",
        "http://a.org/y,unknown,http://a.org/y,2011-03-01,301,,",
        "http://a.org/z,unknown,http://a.org/z,2010-03-01,301,,",
      ])
  })
}

test "a redirect to itself is a loop just when the two texts are the same" with scenarios {
  (written, location, fate) = each(
    ("http://a.org/x/../y", "http://a.org/x/../y", "loop"),
    ("http://a.org/x/../y", "#top", "loop"),
    ("http://a.org/x/../y", "y", "unknown"),
    ("http://a.org/y", "http://a.org/x/../y", "unknown"),
    ("http://a.org/y", "x/../y", "loop"),
    ("http://a.org/x/%2e%2e/y", "y", "loop"),
    ("http://a.org/y#top", " http://a.org/y#end ", "loop"),
    ("http://A.org/y?p=1", "?p=1", "loop"),
    ("HTTP://a.org/y", "//a.org/y", "loop"),
    ("http://a.org/y", "//A.org/y", "unknown"),
    ("http://a.org/y", "HTTP://a.org/y", "unknown"),
    ("http://a.org", "/", "unknown"),
    ("http://a.org:/y", "/y", "loop"),
    ("http://a.org:080/y", "y", "loop"),
    ("http://a.org:080/y", "//a.org:80/y", "unknown"),
    ("http://a.org/my café", "my café", "loop"),
    ("http://a.org/my café", "my%20café", "unknown"),
    ("http://a.org/caf%C3%A9", "/café", "unknown"),
    ("http://a.org/y?é", "?%C3%A9", "unknown"),
  )
  with_tool(() => {
    [_, only] = csv.rows(list_of(["{written},2010-03-01,301,{location}"]).stdout, ',')
      else panic("there isn't just one address")
    expect only[1] == fate
  })
}
