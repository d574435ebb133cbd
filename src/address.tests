test "spellings that make the same request are one address" {
  spelling = each(
    "http://a.org/",
    "HTTP://A.Org",
    "http://a.org:80/",
    " http://a.org/#top ",
    "http://a.org/x/../",
  )
  expect parse(spelling) == "http://a.org/"
}

test "what a server can tell apart is kept" {
  spelling = each(
    "https://a.org/x",
    "http://www.a.org/x/",
    "http://a.org/X",
    "http://a.org:443/x",
    "http://a.org/%7eann",
    "http://a.org/100%",
    "http://a.org/x?b=2&a=1",
    "http://a.org/x?",
    "http://ann@[::1]:8080/x",
  )
  expect parse(spelling) == spelling
}

expect parse("https://a.org:443/my café") == "https://a.org/my%20caf%C3%A9"
expect parse(each("", "a.org/x", "a.org:80/x", "/x", "http://", "http://a.org:port/")) is none

test "a location is relative to the address that gave it" {
  base = "http://a.org/news/old?id=1"
  expect resolve(base, "new") == "http://a.org/news/new"
  expect resolve(base, "../x#top") == "http://a.org/x"
  expect resolve(base, "mailto:ann@a.org") == "mailto:ann@a.org"
  expect resolve(base, "?id=2") == "http://a.org/news/old?id=2"
  expect resolve(base, "//B.org") == "http://b.org/"
  expect resolve(base, "https://b.org/y") == "https://b.org/y"
}

test "an address is printable ASCII, and reads back as itself" (location: Text) {
  if resolve("http://a.org/b/c", location) is some(address) {
    expect address.bytes.all(byte => ' ' < byte < 0x7f)
    expect resolve("", address) == address
  }
}

test "no address spans two lines" (before: Text, after: Text) {
  text = "http://a.org/{before}{each("\n", "\r")}{after}x"
  expect parse(text) is none and resolve("http://a.org/", text) is none
}
