fn closest(a: Str, b: Str) -> Likeness? {
  Likeness.all.first_where(way => way.key("http://a.org{a}") == way.key("http://a.org{b}"))
}

test "files of one type in one folder are closest, whatever their numbers" {
  expect closest("/news/2004/fair.html", "/news/2011/flood.html") == :same_folder
  expect closest("/blog/hello/", "/blog/goodbye/") == :same_folder
  expect closest("/show.php?id=1", "/show.php?page=/a/b") == :same_folder
}

test "others share only a section or a site" {
  expect closest("/news/a.html", "/news/a.pdf") == :same_section
  expect closest("/news/a/index.html", "/news/b/index.html") == :same_section
  expect closest("/news/a.html", "/shop/a.html") == :same_site
  expect closest("/", "/blog/") == :same_site
}

test "different sites are never alike" {
  way = each(Likeness.all)
  expect way.key("http://a.org/x") != way.key(each("https://a.org/x", "http://b.org/x", "mailto:x"))
}

expect origin("http://a.org:8080/x/y") == "http://a.org:8080"
expect origin("mailto:ann@a.org") == "mailto:"

expect pattern(["http://a.org/x"]) == "http://a.org/x"

expect pattern(["http://a.org/item-10.html", "http://a.org/item-110.html"])
  == "http://a.org/item-*.html"

expect pattern(["http://a.org/?id=1", "http://a.org/?id=12"]) == "http://a.org/?id=*"
expect pattern(["http://a.org/x/", "http://a.org/x/x/"]) == "http://a.org/x/*"

type Piece = slash | dot | letter

test "a pattern matches each of its addresses" (paths: List<List<Piece>>) {
  if paths.size < 2 { return }
  addresses =
    paths.map(path => "http://a.org/" + path.map(piece => ["/", ".", "x"][Int(piece)]).join(""))
  starred = pattern(addresses)
  (head, some(tail)) = starred.cut('*') else panic("there's no star")
  expect addresses.all(address => address.strip_prefix(head) is some(rest) and rest.ends_with(tail))
}
