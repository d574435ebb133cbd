// Gives each revisit the status and the location of its original.
import ./captures { Capture }

spec fn may_lend(other: Capture, revisit: Capture) -> Bool {
  revisit.status is none
    and other.status is not none
    and other.address == revisit.address
    and other.digest == revisit.digest
    and not other.digest.is_empty()
    and other.made <= revisit.made
}

// Whether `from` is the latest of the rows that may lend to the revisit. In a tie a correction
// gives way, then a redirect to itself, and otherwise the later row wins.
spec fn is_original(from: Int, revisit: Capture, all: [Capture]) -> Bool {
  0 <= from < all.size and may_lend(all[from], revisit) and every row, other in all {
    if may_lend(other, revisit) {
      (other.made, other.location is not :correction, not other.forwards_to_itself(), row)
        <= (
          all[from].made,
          all[from].location is not :correction,
          not all[from].forwards_to_itself(),
          from,
        )
    }
  }
}

spec fn is_found(found: Size?, revisit: Capture, all: [Capture]) -> Bool {
  if found is some(from) {
    is_original(from, revisit, all)
  } else {
    every other in all { not may_lend(other, revisit) }
  }
}

spec fn has_borrowed(after: Capture, before: Capture, original: Capture) -> Bool {
  (after.address, after.made, after.digest) == (before.address, before.made, before.digest)
    and (after.status, after.location) == (original.status, original.location)
}

// A revisit with no original is left without a status.
pub fn resolve(edit all: [Capture]) {
  // Each revisit that has an original borrows from it, and nothing else changes.
  claim every at, before in old all {
    if (old all).any(other => may_lend(other, before)) {
      any from in 0..all.size {
        is_original(from, before, old all) and has_borrowed(all[at], before, (old all)[from])
      }
    } else {
      all[at] == before
    }
  }

  // No capture gets an answer that its own address hadn't given by then, with the same digest.
  claim every capture in all {
    any other in old all {
      other.made <= capture.made
        and other.address == capture.address
        and other.digest == capture.digest
        and other.status == capture.status
        and other.location == capture.location
    }
  }

  originals = find_originals(all)
  for at, original in originals {
    invariant every row, before in old all {
      if row < at and originals[row] is some(from) {
        has_borrowed(all[row], before, (old all)[from])
      } else {
        all[row] == before
      }
    }

    if original is some(from) {
      all[at] = Capture { ..all[at], status: all[from].status, location: all[from].location }
    }
  }
}

// Returns the row of each revisit's original, and none for the other captures.
fn find_originals(all: [Capture]) -> List<Size?> {
  claim result.size == all.size
  claim every at, capture in all { is_found(result[at], capture, all) }

  index = index_of(all)
  all.map(capture => if capture.status is none { find_original(capture, all, index) } else { none })
}

spec fn is_index(index: [Size], all: [Capture]) -> Bool {
  (every row in index {
    row < all.size and all[row].status is not none and not all[row].digest.is_empty()
  })
    and (every row, capture in all {
      if capture.status is not none and not capture.digest.is_empty() { index.has(row) }
    })
    and every i in 0..index.size {
      every j in 0..i { sort_key(all, index[j]) <= sort_key(all, index[i]) }
    }
}

// The rows that could be originals. Those with one address and digest are together, from the lowest
// rank to the highest, so that a revisit needn't look through all the captures of its address.
fn index_of(all: [Capture]) -> List<Size> {
  claim is_index(result, all)

  var rows = List<Size>()
  for row, capture in all {
    if capture.status is not none and not capture.digest.is_empty() { rows.push(row) }
  }

  rows.sort_by(row => sort_key(all, row))
  rows
}

fn sort_key(all: [Capture], row: Size) -> (Str, Str, (Moment, Int), Size) {
  (all[row].address, all[row].digest, all[row].rank(), row)
}

fn find_original(revisit: Capture, all: [Capture], index: [Size]) -> Size? {
  proved require is_index(index, all), revisit.status is none
  claim is_found(result, revisit, all)

  end = index.partition_point(row => search_key(all[row]) <= search_key(revisit))
  row = try index[..end].last()
  if all[row].address == revisit.address and all[row].digest == revisit.digest { row } else { none }
}

fn search_key(capture: Capture) -> (Str, Str, Moment) {
  (capture.address, capture.digest, capture.made)
}
