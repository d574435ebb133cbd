// Groups the addresses into a tree for each end. An address is its position among the places.
import ./fates { Place }

pub data Forest {
  // Where trees drain to: one address, or those of a loop in the order that they forward.
  outlets: List<List<Size>>,

  // For each address, those that forward to it from outside any loop.
  feeders: List<List<Size>>,

  // For each address, how many reach it through its feeders.
  upstream: List<Int>,
}

pub fn of(places: [Place]) -> Forest {
  var outlets = List<List<Size>>()
  for at, place in places {
    if place.end == at { outlets.push(outlet(places, at)) }
  }

  var order = outlets.flat_map(members => members)
  in_outlet = Set.of(order)
  var feeders = List.filled(places.size, List<Size>())
  for at, place in places {
    if place.entry.next is some(target) and not in_outlet.has(at) { feeders[target].push(at) }
  }

  // Each address comes after its target in `order`, so the counts can be added up backward.
  var visited = 0
  while visited < order.size {
    order.extend(feeders[order[visited]])
    visited += 1
  }

  var upstream = List.filled(places.size, 0)
  for _, at in reverse order {
    upstream[at] = feeders[at].sum(feeder => upstream[feeder] + 1)
  }

  Forest { outlets, feeders, upstream }
}

// A loop starts at its first address in alphabetical order, so that similar loops line up.
fn outlet(places: [Place], end: Size) -> List<Size> {
  var members: List<Size> = [end], here = end
  while places[here].entry.next is some(target) and target != end {
    members.push(target)
    here = target
  }

  first = members.find_min_by(at => at) else panic("an outlet has its end")
  members[first..] + members[..first]
}
