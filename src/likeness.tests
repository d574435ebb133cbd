fn closest(a: Str, b: Str) -> Likeness? {
  Likeness.all.first_where(way => way.key("http://a.org{a}") == way.key("http://a.org{b}"))
}

test "files of one type in one folder are closest, whatever their numbers" {
  expect closest("/news/2004/fair.html", "/news/2011/flood.html") == :same_folder
  expect closest("/blog/hello/", "/blog/goodbye/") == :same_folder
  expect closest("/show.php?id=1", "/show.php?page=/a/b") == :same_folder
}

test "files of different types or folders share only a section or a site" {
  expect closest("/news/a.html", "/news/a.pdf") == :same_section
  expect closest("/news/a/index.html", "/news/b/index.html") == :same_section
  expect closest("/news/a.html", "/shop/a.html") == :same_site
  expect closest("/", "/blog/") == :same_site
}

// A part of a name. A stray percent sign has no two hex digits after it.
type Part = letter | escape(u8) | number(u16) | stray_percent | stray_percent_and_digit

fn Part.written(self) -> Text {
  match self {
    :letter => "x"
    :escape(byte) => "%{byte.hex(2).upper_ascii()}"
    :number(value) => "{value}"
    :stray_percent => "%x"
    :stray_percent_and_digit => "%5x"
  }
}

test "a name stays alike just when a number is changed for a number" (
  before: List<Part>,
  after: List<Part>,
  bytes: (u8, u8),
  numbers: (u16, u16),
) {
  (start, end) = each(("/", "/a.html"), ("/a.", ""), ("/", "?id=1"))
  parts: List<Part> = [:escape(bytes.0), :escape(bytes.1), :number(numbers.0), :number(numbers.1)]
  paths =
    parts.map(part => start + (before + [part] + after).map(one => one.written()).join("") + end)
  expect closest(paths[2], paths[3]) == :same_folder
  expect closest(paths[0], paths[2]) != :same_folder
  expect (closest(paths[0], paths[1]) == :same_folder) == (bytes.0 == bytes.1)
  if end == "/a.html" and bytes.0 != bytes.1 { expect closest(paths[0], paths[1]) == :same_site }
}

test "every escape is a character of its own" {
  way = each(Likeness.same_folder, Likeness.same_section)
  keys = List.filled_by(256, byte => way.key("http://a.org/{Part.escape(u8(byte)).written()}/x"))
  expect Set.of(keys).size == 256
}

expect closest("/50%1x/a", "/50%2x/a") == :same_folder

test "different sites are never alike" {
  way = each(Likeness.all)
  expect way.key("http://a.org/x") != way.key(each("https://a.org/x", "http://b.org/x", "mailto:x"))
}

expect origin("http://a.org:8080/x/y") == "http://a.org:8080"
expect origin("mailto:ann@a.org") == "mailto:"

expect pattern(["http://a.org/x"]) == "http://a.org/x"

expect pattern(["http://a.org/item-10.html", "http://a.org/item-110.html"])
  == "http://a.org/item-*.html"

expect pattern(["http://a.org/?id=1", "http://a.org/?id=12"]) == "http://a.org/?id=*"
expect pattern(["http://a.org/x/", "http://a.org/x/x/"]) == "http://a.org/x/*"

type Piece = slash | dot | letter

test "a pattern matches each of its addresses" (paths: List<List<Piece>>) {
  if paths.size < 2 { return }
  addresses =
    paths.map(path => "http://a.org/" + path.map(piece => ["/", ".", "x"][Int(piece)]).join(""))
  starred = pattern(addresses)
  (head, some(tail)) = starred.cut('*') else panic("there's no star")
  expect addresses.all(address => address.strip_prefix(head) is some(rest) and rest.ends_with(tail))
}
