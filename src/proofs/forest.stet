// Why the forest has each end, and each member of a loop, just once.
part of forest

proof fn end_is_kept(places: [Place], from: Int, to: Int, hops: Int) {
  require shares_ends(places), 0 <= from < places.size, 0 <= to < places.size
  require drainage.arrives(places.map(place => place.entry.next), from, to, hops)
  claim places[from].end == places[to].end
  decreases hops

  if hops > 0 and places[from].entry.next is some(target) {
    end_is_kept(places, target, to, hops - 1)
  }
}

proof fn ends_are_their_own_ends(places: [Place]) {
  require is_drained(places)
  claim every place in places { places[place.end].end == place.end }

  prove every at, place in places {
    every hops: Int {
      if drainage.arrives(places.map(other => other.entry.next), at, place.end, hops) {
        places[place.end].end == place.end
      }
    }
  } by {
    end_is_kept(places, at, place.end, hops)
  }
}

proof fn joined_times(lists: [List<Size>], address: Size) {
  claim lists.flat_map(list => list).count_of(address) == times_in(lists, address)
}

// Whether `members` follows the redirects from `end`, and hasn't come back to it.
spec fn is_path_from(places: [Place], end: Size, members: [Size]) -> Bool {
  members.size > 0
    and members[0] == end
    and end < places.size
    and (every at in members {
      at < places.size and places[at].end == end and places[at].fate == places[end].fate
    })
    and every i in 1..members.size {
      members[i] != end and forwards(places, members[i - 1], members[i])
    }
}

spec fn is_closed_path(places: [Place], end: Size, members: [Size]) -> Bool {
  is_path_from(places, end, members)
    and (places[members[members.size - 1]].entry.next else end) == end
}

// If two members were equal, so would the two after them be, and the path would never close.
proof fn no_member_repeats(places: [Place], end: Size, members: [Size], i: Int, j: Int) {
  require is_closed_path(places, end, members), 0 <= i < j < members.size
  claim members[i] != members[j]
  decreases members.size - j

  // Only the last member forwards to the end, so an earlier one that equaled it would too.
  prove forwards(places, members[i], members[i + 1]) and members[i + 1] != end

  if j + 1 < members.size { no_member_repeats(places, end, members, i + 1, j + 1) }
}

proof fn closed_path_is_outlet(places: [Place], end: Size, members: [Size]) {
  require shares_ends(places), is_closed_path(places, end, members)
  claim is_outlet(places, members)
  claim members.count_of(end) == 1
  claim every address: Size {
    members.count_of(address) <= Int(address < places.size and places[address].end == end)
  }

  prove every j in 0..members.size {
    every i in 0..j { members[i] != members[j] }
  } by {
    no_member_repeats(places, end, members, i, j)  // This is why a ring has no address twice.
  }
}
