// Reads the addresses that `--error-page` names, and finds those that aren't in the files.
import system
import ./address
import ./fates { Place }

pub data NotAnAddress { url: Text }

// The set keeps the order in which they were first given.
pub fn parse(urls: [Text]) -> Set<Text> {
  var pages = Set<Text>()
  for url in urls {
    pages.add(parse_argument(url) else fail NotAnAddress { url })
  }

  pages
}

// An argument's bad bytes arrive as escape characters, which would pass for part of an address.
fn parse_argument(argument: Str) -> Text? {
  bytes = system.raw_name_bytes(argument)
  address.parse(try bytes.utf8())
}

pub fn missing(pages: Set<Text>, places: [Place]) -> Set<Text> {
  proved require fates.is_alphabetical(places)

  pages.filter(page => not fates.has_address(places, page))
}
