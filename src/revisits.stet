// Gives each revisit the status and the location of its original.
import ./captures { Capture }

// A revisit with no original is left without a status.
pub fn resolve(edit all: [Capture]) {
  for at, original in find_originals(all) {
    if original is some(from) {
      all[at] = Capture { ..all[at], status: all[from].status, location: all[from].location }
    }
  }
}

// Returns the row of each revisit's original, and none for the other captures.
fn find_originals(all: [Capture]) -> List<Size?> {
  index = index_of(all)
  all.map(capture => if capture.status is none { find_original(capture, all, index) } else { none })
}

// The rows that could be originals. Those with one address and digest are together, from the lowest
// rank to the highest, so that a revisit needn't look through all the captures of its address.
fn index_of(all: [Capture]) -> List<Size> {
  var rows = List<Size>()
  for row, capture in all {
    if capture.status is not none and not capture.digest.is_empty() { rows.push(row) }
  }

  rows.sort_by(row => (all[row].address[..], all[row].digest[..], all[row].rank(), row))
  rows
}

fn find_original(revisit: Capture, all: [Capture], index: [Size]) -> Size? {
  end = index.partition_point(row => search_key(all[row]) <= search_key(revisit))
  row = try index[..end].last()
  if all[row].address == revisit.address and all[row].digest == revisit.digest { row } else { none }
}

fn search_key(capture: Capture) -> (Str, Str, Moment) {
  (capture.address, capture.digest, capture.made)
}
