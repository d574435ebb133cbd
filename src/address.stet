// Gives each web address one spelling. Two spellings are the same address if a browser would send
// the same request for both, apart from the case of a percent escape. Anything else that a server
// can tell apart stays apart, such as a trailing slash or `%7E` for `~`, because sites redirect
// between those.
import url

const needs_escape = ascii_set_where(c => c <= ' ' or c == 0x7f or c is '"' | '<' | '>' | '\\')

// Reads the address of a capture, which needs a scheme and a host. Without that test, a.org:80/x
// would pass as an address whose scheme is a.org.
pub fn parse(text: Str) -> Text? {
  whole = try resolve("", text)
  if (try Url.raw_parts(whole)).host is none { return none }
  whole
}

// Reads a redirect's location, which may be relative to the address `base`.
pub fn resolve(base: Str, location: Str) -> Text? {
  written = location.trim()
  if has_line_break(written) { return none }

  whole = try url.resolve_as_written(base, escaped(written))
  parts = try Url.raw_parts(whole)
  scheme = (try parts.scheme).lower_ascii()
  path = with_upper_escapes(parts.path)
  query = if parts.query is some(given) { "?{with_upper_escapes(given)}" } else { "" }
  host = parts.host else return "{scheme}:{path}{query}"

  user = if parts.userinfo is some(given) { "{given}@" } else { "" }
  port = if parts.port is some(given) and not is_default_port(scheme, given) {
    ":{given}"
  } else {
    ""
  }

  "{scheme}://{user}{host.lower_ascii()}{port}{if path.is_empty() { "/" } else { path }}{query}"
}

// No request or header can hold one.
pub fn has_line_break(text: Str) -> Bool { text.has('\n') or text.has('\r') }

// Whether `location`, once it's completed from `base`, is the same text as `base`, apart from their
// fragments. Both are as they were written. A whole location needs no completing, and so it keeps
// its dot segments.
pub fn repeats_spelling(base: Str, location: Str) -> Bool {
  (base_text, location_text) = (verbatim(base), verbatim(location))
  own = Url.raw_parts(base_text) else return false
  given = Url.raw_parts(location_text) else return false
  if given.scheme is not none { return location_text == base_text }

  // Resolving rewrites a port such as :080, so only the path and the query are taken from it.
  whole = url.resolve_as_written(base_text, location_text) else return false
  completed = Url.raw_parts(whole) else return false
  site = if given.host is none { own } else { given }
  (site.userinfo, site.host_and_port, completed.path, completed.query)
    == (own.userinfo, own.host_and_port, own.path, own.query)
}

// Drops the fragment, and escapes the rest so that it can be split. A percent sign is escaped too,
// which keeps é apart from %C3%A9.
fn verbatim(text: Str) -> Text { escaped(text.cut('#').0.replace("%", "%25")) }

fn is_default_port(scheme: Str, port: Int) -> Bool {
  (scheme, port) is ("http", 80) | ("https", 443) | ("ftp", 21)
}

// A percent sign without two hex digits after it isn't an escape.
pub fn completes_escape(after_sign: Str) -> Bool {
  digits = after_sign.first_bytes(2)
  digits.size == 2 and digits.parse_digits(16) is not none
}

fn with_upper_escapes(text: Str) -> Text {
  (head, some(rest)) = text.cut('%') else return text
  var out = "{head}"
  for piece in rest.split('%') {
    digits = piece.first_bytes(2)
    is_escape = completes_escape(piece)
    out.add("%{if is_escape { digits.upper_ascii() } else { digits }}{piece[digits.size..]}")
  }

  out
}

// The result is printable ASCII, which the picture relies on to measure its labels.
fn escaped(text: Str) -> Text {
  var out = ""
  for byte in text.bytes {
    if byte >= 0x80 or needs_escape.has(byte) {
      out.add("%{byte.hex(2).upper_ascii()}")
    } else {
      out.push(byte)
    }
  }

  out
}
