// Says which addresses are similar, and names a group of them.
import ./address { completes_escape }

// From the closest to the loosest.
pub type Likeness = same_folder | same_section | same_site

// Two addresses are alike in this way if their keys are equal.
pub fn Likeness.key(self, address: Str) -> Text {
  site = origin(address)
  (path, query) = address[site.size..].cut('?')
  site + match self {
    :same_folder => if query is none { folder_and_type(path) } else { "{without_numbers(path)}?" }
    :same_section => if path.trim_prefix("/").cut('/') is (section, some(_)) {
      "/{without_numbers(section)}/"
    } else {
      ""
    }
    :same_site => ""
  }
}

// The scheme and host, as in http://a.org, or just the scheme if there's no host.
pub fn origin(address: Str) -> Str {
  after_scheme = address.find_or_end(':') + 1
  if not address[after_scheme..].starts_with("//") { return address[..after_scheme] }
  host = after_scheme + 2
  address[..host + address[host..].find_or_end('/')]
}

// Makes /news/2004/fair.html into /news/#/*.html, and /blog/hello/ into /blog/*/.
fn folder_and_type(path: Str) -> Text {
  (folder, some(name)) = path.trim_suffix("/").cut_last('/') else return path
  ending = if path.ends_with("/") {
    "/"
  } else if name.cut_last('.') is (_, some(extension)) {
    ".{extension}"
  } else {
    ""
  }

  without_numbers("{folder}/*{ending}")
}

// The two digits of an escape stand for a character, so they aren't a number. An address is ASCII.
fn without_numbers(text: Str) -> Text {
  var out = "", escape_end = 0
  for at, byte in text.bytes {
    if byte == '%' and completes_escape(text[at + 1..]) { escape_end = at + 3 }
    is_number = byte.is_digit() and at >= escape_end
    if not is_number { out.push(byte) } else if not out.ends_with("#") { out.push('#') }
  }

  out
}

const separators = ascii_set("/.?=&-_:")

// What the addresses share at each end, in whole words, with a star for the rest.
pub fn pattern(addresses: [Text]) -> Text {
  require addresses.size > 0

  first = addresses[0]
  if addresses.size == 1 { return first }

  var head = first.size
  for other in addresses { head = shared_prefix_size(first.bytes[..head], other) }
  while head > 0 and not separators.has(first[head - 1]) { head -= 1 }

  var tail = first.size - head
  for other in addresses {
    tail = shared_suffix_size(first.bytes.last_items(tail), other.bytes[head..])
  }

  while tail > 0 and not separators.has(first[first.size - tail]) { tail -= 1 }

  "{first[..head]}*{first[first.size - tail..]}"
}

fn shared_prefix_size(a: [u8], b: [u8]) -> Int {
  var size = 0
  while size < min(a.size, b.size) and a[size] == b[size] { size += 1 }
  size
}

fn shared_suffix_size(a: [u8], b: [u8]) -> Int {
  var size = 0
  while size < min(a.size, b.size) and a[a.size - 1 - size] == b[b.size - 1 - size] { size += 1 }
  size
}
