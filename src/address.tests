test "spellings that make the same request are one address" {
  spelling = each(
    "http://a.org/",
    "HTTP://A.Org",
    "http://a.org:80/",
    " http://a.org/#top ",
    "http://a.org/x/../",
  )
  expect parse(spelling) == "http://a.org/"
}

test "what a server can tell apart is kept" {
  spelling = each(
    "https://a.org/x",
    "http://www.a.org/x/",
    "http://a.org/X",
    "http://a.org:443/x",
    "http://a.org/%7Eann",
    "http://a.org/100%",
    "http://a.org/x?b=2&a=1",
    "http://a.org/x?",
    "http://ann@[::1]:8080/x",
  )
  expect parse(spelling) == spelling
}

expect parse("https://a.org:443/my café") == "https://a.org/my%20caf%C3%A9"
expect parse(each("", "a.org/x", "a.org:80/x", "/x", "http://", "http://a.org:port/")) is none

test "of all ports, a scheme loses just its own default, if it has one" {
  (scheme, default_port) = each(
    ("http", some(80)),
    ("https", some(443)),
    ("ftp", some(21)),
    ("FTP", some(21)),
    (each("ftps", "sftp", "ws", "wss", "gopher", "rtsp"), none),
  )
  site = "{scheme.lower_ascii()}://a.org"
  for port in 0..=65_535 {
    expect parse("{scheme}://a.org:{port}/x")
      == if port == default_port { "{site}/x" } else { "{site}:{port}/x" }
  }
}

// Parts of a path or a query. None begins with a hex digit, which would join the one before it.
table Piece   | written: Str | shown: Str {
  word        | "xab"        | "xab"
  capitals    | "XAb"        | "XAb"
  accent      | "é"          | "%C3%A9"
  bare        | "%"          | "%"
  one_digit   | "%a"         | "%a"
  first_wrong | "%ga"        | "%ga"
  last_wrong  | "%ag"        | "%ag"
  twice       | "%25aa"      | "%25aa"
  mixed       | "%cF"        | "%CF"
  question    | "?"          | "?"
}

test "an escape is shown in upper case, and nothing around it changes" (
  before: List<Piece>,
  byte: u8,
  after: List<Piece>,
) {
  start = each("http://a.org/x", "http://a.org/?", "mailto:x")
  written = [before, after].map(pieces => pieces.map(piece => piece.written).join(""))
  shown = [before, after].map(pieces => pieces.map(piece => piece.shown).join(""))
  for digits in [byte.hex(2).lower_ascii(), byte.hex(2).upper_ascii()] {
    expect resolve("", "{start}{written[0]}%{digits}{written[1]}")
      == "{start}{shown[0]}%{digits.upper_ascii()}{shown[1]}"
  }
}

test "an escape before the path isn't put in upper case" {
  expect parse("http://ann%c3%a9@münchen.de/%c3%a9") == "http://ann%c3%a9@m%c3%bcnchen.de/%C3%A9"
}

test "a location is relative to the address that gave it" {
  base = "http://a.org/news/old?id=1"
  expect resolve(base, "new") == "http://a.org/news/new"
  expect resolve(base, "../x#top") == "http://a.org/x"
  expect resolve(base, "mailto:ann@a.org") == "mailto:ann@a.org"
  expect resolve(base, "?id=2") == "http://a.org/news/old?id=2"
  expect resolve(base, "//B.org") == "http://b.org/"
  expect resolve(base, "https://b.org/y") == "https://b.org/y"
}

test "an address is printable ASCII, and reads back as itself" (location: Text) {
  if resolve("http://a.org/b/c", location) is some(address) {
    expect address.bytes.all(byte => ' ' < byte < 0x7f)
    expect resolve("", address) == address
  }
}

test "no address spans two lines" (before: Text, after: Text) {
  text = "http://a.org/{before}{each("\n", "\r")}{after}x"
  expect parse(text) is none and resolve("http://a.org/", text) is none
}
