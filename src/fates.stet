// Gives each address its final fate on the chosen day.
import time
import ./captures { Capture }
import ./drainage
import ./findings { Finding }
import ./gaps
import ./survey { Entry }

pub table Fate | label: Str {
  page         | "page"
  dead_end     | "dead end"
  endless      | "loop"
  unknown      | "unknown"
}

pub data Place {
  entry: Entry,
  finding: Finding,  // What its own capture shows.
  end: Size,         // The position of the address where its forwarding stops, or one in its loop.
  fate: Fate,
  years_apart: Int?,  // The gap between the captures that its hop joins.
}

// The fate of every address whose route ends at this finding. A route only ends at a redirect if
// that's in a loop. One that doesn't say where it went may well have reached a page.
table fate_at(end: Finding) -> Fate {
  :page(_)                    => :page
  :error(_) or :error_page(_) => :dead_end
  :redirect(_)                => :endless
  :no_location(_) or :broken_location(_) or :correction(_) => :unknown
  :revisit_with_no_original or :captured_later or :never_captured => :unknown
}

// What the trees rely on: each address reaches its end, and shares its target's end and fate.
pub spec fn is_drained(places: [Place]) -> Bool {
  shares_ends(places) and every at, place in places {
    any hops: Int {
      drainage.arrives(places.map(other => other.entry.next), at, place.end, hops)
    }
  }
}

pub spec fn shares_ends(places: [Place]) -> Bool {
  every at, place in places {
    place.end < places.size
      and if place.entry.next is some(target) {
        target < places.size
          and place.end == places[target].end
          and place.fate == places[target].fate
      } else {
        place.end == at
      }
  }
}

// Returns a place for each distinct address, in alphabetical order. The user has said that what
// each of `error_pages` shows is an error, whatever its status.
pub fn on_day(all: [Capture], day: time.Date, error_pages: Set<Text> = Set()) -> List<Place> {
  // Rule 1 of NOTES.md: each address is judged by the capture that the survey chose.
  claim result.map(place => place.entry) == survey.on_day(all, day)
  claim is_alphabetical(result)

  // Rule 3: the redirects really lead to each address's end, and it shares its target's fate.
  claim is_drained(result)

  // Rule 3: an end that doesn't forward is judged by its status, and by whether it's an error page.
  // The numbers are written out here, so that a slip in `findings.of` can't change the claim too.
  claim every place in result {
    place.end < result.size
      and if result[place.end].entry.next is none {
        is_named = error_pages.has(result[place.end].entry.address)
        place.fate == match result[place.end].entry.evidence {
          :captured(Capture { status: some(200..=299 | 304), .. }) if is_named => Fate.dead_end
          :captured(Capture { status: some(200..=299 | 304), .. }) => Fate.page
          :captured(Capture { status: some(400..=599), .. }) => Fate.dead_end
          else => Fate.unknown
        }
      }
  }

  // Rule 3: the fate is a loop just when the end forwards too, so that the redirects never stop.
  claim every place in result {
    place.end < result.size
      and (place.fate is :endless) == (result[place.end].entry.next is not none)
  }

  // Rule 3: a correction never makes a loop. Its address is unknown and ends at itself, as does one
  // that uses a revisit with no original.
  claim every at, place in result {
    if place.entry.evidence is :captured(capture)
        and (capture.location is :correction or capture.status is none) {
      place.fate is :unknown and place.end == at
    }
  }

  // Rule 2: an address that has no capture by that day is unknown.
  claim every place in result {
    if not all.any(
      capture => capture.address == place.entry.address and time.date(capture.made) <= day
    ) {
      place.fate is :unknown
    }
  }

  // Rule 2: nothing is called dead unless the capture at its end shows an error, or an error page.
  claim every place in result {
    place.end < result.size
      and if place.fate is :dead_end {
        result[place.end].entry.evidence is :captured(capture)
          and capture.status is some(status)
          and (status >= 400
            or (status is 200..=299 | 304 and error_pages.has(result[place.end].entry.address)))
      }
  }

  // For rule 5: a gap is between the address's own capture and the one that its target uses.
  claim every place in result {
    if place.entry.next is some(target) {
      target < result.size
        and gaps.is_gap(place.years_apart, place.entry.evidence, result[target].entry.evidence)
    } else {
      place.years_apart is none
    }
  }

  entries = survey.on_day(all, day)
  routes = drainage.routes(entries.map(entry => entry.next))
  found = entries.map(entry => findings.of(entry, error_pages))
  List.filled_by(entries.size, at => {
    end = routes[at].end
    Place {
      entry: entries[at],
      finding: found[at],
      end,
      fate: fate_at(found[end]),
      years_apart: gaps.years_apart(entries[at], entries),
    }
  })
}

// Rule 10: naming more error pages, or fewer, can only change the fates of the addresses that end
// at those pages, and only between a page and a dead end. Only those pages' findings change.
pub proof fn naming_changes_nothing_else(
  all: [Capture],
  day: time.Date,
  named_before: Set<Text>,
  named_after: Set<Text>,
) {
  claim if on_day(all, day, named_before) returns before
      and on_day(all, day, named_after) returns after {
    after.size == before.size and every at, place in before {
      end = before[place.end].entry.address
      after[at] == Place { ..place, fate: after[at].fate, finding: after[at].finding }
        and (after[at].finding == place.finding
          or (place.end == at and after[at].fate != place.fate))
        and if after[at].fate != place.fate {
          named_before.has(end) != named_after.has(end)
            and place.fate is :page | :dead_end
            and after[at].fate is :page | :dead_end
        }
    }
  }
}

pub spec fn is_alphabetical(places: [Place]) -> Bool {
  every i in 0..places.size {
    every j in 0..i { places[j].entry.address < places[i].entry.address }
  }
}

pub fn has_address(places: [Place], address: Text) -> Bool {
  proved require is_alphabetical(places)
  claim result == places.any(place => place.entry.address == address)

  at = places.partition_point(place => place.entry.address < address)
  at < places.size and places[at].entry.address == address
}
