// Groups the addresses into a tree for each end. An address is its position among the places.
part proofs/forest

import ./drainage
import ./fates { Place, is_drained, shares_ends }

pub data Forest {
  // Where trees drain to: one address, or those of a loop in the order that they forward.
  outlets: List<List<Size>>,

  // For each address, those that forward to it from outside any loop.
  feeders: List<List<Size>>,

  // For each address, how many reach it through its feeders.
  upstream: List<Int>,
}

pub spec fn forwards(places: [Place], from: Size, to: Size) -> Bool {
  from < places.size and places[from].entry.next == to
}

// How many times `address` appears in all of the lists.
pub spec fn times_in(lists: [List<Size>], address: Size) -> Int {
  lists.sum(list => list.count_of(address))
}

// Whether `members` is one address that doesn't forward, or a loop in its order.
pub spec fn is_outlet(places: [Place], members: [Size]) -> Bool {
  members.size > 0 and members[0] < places.size and every i, at in members {
    at < places.size
      and places[at].fate == places[members[0]].fate
      and if places[at].entry.next is some(target) {
        target == members[if i + 1 < members.size { i + 1 } else { 0 }]
      } else {
        members.size == 1
      }
  }
}

// Whether every end is in an outlet, and no address is in them twice.
pub spec fn has_each_end_once(outlets: [List<Size>], places: [Place]) -> Bool {
  (every address: Size {
    0 <= times_in(outlets, address) <= Int(address < places.size)
  }) and every place in places { times_in(outlets, place.end) == 1 }
}

// Whether `from` forwards to `to` from outside any outlet.
pub spec fn Forest.feeds(self, places: [Place], from: Size, to: Size) -> Bool {
  forwards(places, from, to) and times_in(@outlets, from) == 0
}

pub spec fn Forest.has_each_feeder_once(self, places: [Place]) -> Bool {
  @feeders.size == places.size and every to: Size {
    every from: Size {
      if to < places.size { @feeders[to].count_of(from) == Int(@feeds(places, from, to)) }
    }
  }
}

pub fn of(places: [Place]) -> Forest {
  proved require is_drained(places)
  claim every members in result.outlets { is_outlet(places, members) }
  claim has_each_end_once(result.outlets, places)
  claim result.has_each_feeder_once(places)

  outlets = outlets_of(places)
  feeders = feeders_of(places, outlets)
  Forest { upstream: count_upstream(outlets, feeders), outlets, feeders }
}

fn outlets_of(places: [Place]) -> List<List<Size>> {
  proved require is_drained(places)
  claim every members in result { is_outlet(places, members) }
  claim has_each_end_once(result, places)

  var outlets = List<List<Size>>()
  for at, place in places {
    invariant every address: Size {
      0 <= times_in(outlets, address) <= Int(address < places.size and places[address].end < at)
    }

    invariant every end: Size {
      if end < at and places[end].end == end { times_in(outlets, end) == 1 }
    }

    if place.end == at { outlets.push(outlet(places, at)) }
  }

  proof ends_are_their_own_ends(places)
  outlets
}

fn feeders_of(places: [Place], outlets: [List<Size>]) -> List<List<Size>> {
  claim result.size == places.size
  claim every to: Size {
    every from: Size {
      if to < places.size {
        result[to].count_of(from)
          == Int(forwards(places, from, to) and times_in(outlets, from) == 0)
      }
    }
  }

  in_outlet = Set.of(outlets.flat_map(members => members))
  prove every at: Size { in_outlet.has(at) == (times_in(outlets, at) != 0) } by {
    joined_times(outlets, at)
  }

  var feeders = List.filled(places.size, List<Size>())
  for at, place in places {
    invariant every to: Size {
      every from: Size {
        if to < places.size {
          feeders[to].count_of(from)
            == Int(from < at and forwards(places, from, to) and not in_outlet.has(from))
        }
      }
    }

    if place.entry.next is some(target) and not in_outlet.has(at) { feeders[target].push(at) }
  }

  feeders
}

fn count_upstream(outlets: [List<Size>], feeders: [List<Size>]) -> List<Int> {
  // Each address comes after its target in `order`, so the counts can be added up backward.
  var order = outlets.flat_map(members => members), visited = 0
  while visited < order.size {
    order.extend(feeders[order[visited]])
    visited += 1
  }

  var upstream = List.filled(feeders.size, 0)
  for _, at in reverse order {
    upstream[at] = feeders[at].sum(feeder => upstream[feeder] + 1)
  }

  upstream
}

fn outlet(places: [Place], end: Size) -> List<Size> {
  proved require shares_ends(places), end < places.size, places[end].end == end
  claim is_outlet(places, result)
  claim result.count_of(end) == 1
  claim every address: Size {
    result.count_of(address) <= Int(address < places.size and places[address].end == end)
  }

  var members: List<Size> = [end], here = end
  while places[here].entry.next is some(target) and target != end {
    invariant is_path_from(places, end, members) and here == members[members.size - 1]

    members.push(target)
    here = target
  }

  proof closed_path_is_outlet(places, end, members)
  from_first_address(members)
}

// A loop starts at its first address in alphabetical order, unless it's lined up with others.
pub fn from_first_address(members: [Size]) -> List<Size> {
  turned(members, members.find_min_by(at => at) else panic("an outlet has a member"))
}

// The same ring of items, starting from the one at `start`.
pub fn turned<T: Copy>(items: [T], start: Size) -> List<T> { items[start..] + items[..start] }
