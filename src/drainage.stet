// Follows the forwarding. Addresses are positions here, and `next` says where each one forwards.

// Where an address ends up, and a number of redirects that gets it there. All the addresses that
// drain into one loop have the same member of it as their `end`.
pub data Route { end: Size, hops: Int }

// Whether following exactly `hops` redirects from `from` arrives at `end`.
pub spec fn arrives(next: [Size?], from: Int, end: Int, hops: Int) -> Bool {
  if hops <= 0 { return hops == 0 and from == end }
  0 <= from < next.size and next[from] is some(target) and arrives(next, target, end, hops - 1)
}

pub spec fn stays_inside(next: [Size?]) -> Bool {
  every at in 0..next.size {
    if next[at] is some(target) { target < next.size }
  }
}

// This takes linear time and doesn't recurse, since a chain can be as long as the file.
pub fn routes(next: [Size?]) -> List<Route> {
  proved require stays_inside(next)
  claim terminates
  claim result.size == next.size
  claim every at in 0..next.size { arrives(next, at, result[at].end, result[at].hops) }

  // So a route never stops short, and it only ends at an address that forwards if that's in a loop.
  claim every at in 0..next.size {
    result[at].end == if next[at] is some(target) { result[target].end } else { at }
  }

  var found = List.filled_by(next.size, at => Route { end: at, hops: 0 })
  var is_reached = next.map(target => target is none)
  for start in 0..next.size {
    invariant every at in 0..next.size {
      if at < start or next[at] is none { is_reached[at] }
    }

    invariant every at in 0..next.size {
      if is_reached[at] and next[at] is some(target) {
        is_reached[target] and found[at].end == found[target].end
      } else {
        found[at].end == at
      }
    }

    path = walk(next, start, edit is_reached)
    settle(next, path, edit found)
  }

  found
}

// Each address in `steps` forwards to the one after it, and the last forwards to `stop`.
data Walk { steps: List<Size>, stop: Size }

spec fn place_after(path: Walk, hops: Int) -> Int {
  if 0 <= hops < path.steps.size { path.steps[hops] } else { path.stop }
}

spec fn is_walk(next: [Size?], path: Walk) -> Bool {
  path.stop < next.size and every i in 0..path.steps.size {
    path.steps[i] < next.size
      and next[path.steps[i]] is some(target)
      and target == place_after(path, i + 1)
  }
}

// Follows redirects until it meets an address that was reached before, by this walk or another.
fn walk(next: [Size?], start: Size, edit is_reached: List<Bool>) -> Walk {
  proved require stays_inside(next), start < next.size, is_reached.size == next.size
  proved require every at in 0..next.size {
    if next[at] is none { is_reached[at] }
  }

  claim is_walk(next, result) and is_reached.size == next.size
  claim is_reached[start] and is_reached[result.stop]
  claim every at in result.steps { not (old is_reached)[at] }
  claim every at in 0..next.size {
    is_reached[at] == ((old is_reached)[at] or result.steps.has(at))
  }

  var path = Walk { steps: [], stop: start }
  while not is_reached[path.stop] {
    invariant is_reached[start] or path.stop == start
    invariant every at in 0..next.size {
      is_reached[at] == ((old is_reached)[at] or path.steps.has(at))
    }

    decreases is_reached.count(reached => not reached)

    is_reached[path.stop] = true
    path.steps.push(path.stop)
    path.stop = next[path.stop] else panic("an address that doesn't forward starts as reached")
  }

  path
}

// Gives each step the end that the walk's stop has. If the walk closed a loop, then its stop is one
// of its steps, and stays its own end.
fn settle(next: [Size?], path: Walk, edit found: List<Route>) {
  proved require is_walk(next, path), found.size == next.size
  proved require every at in 0..next.size { arrives(next, at, found[at].end, found[at].hops) }
  claim found.size == next.size
  claim every at in 0..next.size { arrives(next, at, found[at].end, found[at].hops) }
  claim every at in 0..next.size {
    found[at].end == (old found)[if path.steps.has(at) { path.stop } else { at }].end
  }

  onward = found[path.stop]
  for i, step in reverse path.steps {
    invariant arrives(next, place_after(path, i), onward.end, onward.hops + path.steps.size - i)

    // The steps that are done have the stop's end, and no other address has changed its end.
    invariant every at in 0..next.size {
      found[at].end == if path.steps[i..].has(at) { onward.end } else { (old found)[at].end }
    }

    found[step] = Route { ..onward, hops: onward.hops + path.steps.size - i }
  }
}
