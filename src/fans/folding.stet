// Decides which addresses are folded together, into a fan or a chain.
part of fans

// An address with this many upstream is what the reader came to see, so it keeps its name.
const hub_size = 10

// Looser kinds of likeness are only used while more than this many are left unfolded in one place.
const crowd_size = 8

// A candidate for folding: the position of one address, or those of a whole loop in their order.
type AddressOrLoop = List<Size>

// Puts each candidate in one group, which is a fan or else has only that candidate.
fn TreeBuilder.fold(self, candidates: [AddressOrLoop]) -> List<List<AddressOrLoop>> {
  claim every address: Size {
    times_in_groups(result, address) == times_in(candidates, address)
  }

  claim every group in result { @is_alike(group) and @is_among(group, candidates) }

  var groups = List<List<AddressOrLoop>>(), loose = List<AddressOrLoop>()
  for done, candidate in candidates {
    invariant every address: Size {
      times_in_groups(groups, address) + times_in(loose, address)
        == times_in(candidates[..done], address)
    }

    if @is_hub(candidate) { groups.push([candidate]) } else { loose.push(candidate) }
  }

  for way in Likeness.all {
    invariant @is_sharing_out(groups, loose, candidates)

    // An address is in a group or else it's loose, so none is lost or repeated.
    invariant every address: Size {
      times_in_groups(groups, address) + times_in(loose, address) == times_in(candidates, address)
    }

    if loose.size < @rules.fan_size { break }
    alike = @group_alike(loose, way)
    loose.clear()
    for done, group in alike {
      invariant every address: Size {
        times_in_groups(groups, address)
            + times_in(loose, address)
            + times_in_groups(alike[done..], address)
          == times_in(candidates, address)
      }

      if group.size >= @rules.fan_size {
        groups.push(group)
      } else {
        loose.append(group.map(from_first_address))
      }
    }

    if loose.size <= crowd_size { break }
  }

  rest = loose.sorted()
  for done, candidate in rest {
    invariant every address: Size {
      times_in_groups(groups, address) + times_in(rest[done..], address)
        == times_in(candidates, address)
    }

    groups.push([candidate])
  }

  groups
}

// Each member of a loop has the others upstream of it, and all that drain into any of them.
fn TreeBuilder.is_hub(self, candidate: [Size]) -> Bool {
  candidate.size - 1 + candidate.sum(at => @forest.upstream[at]) >= hub_size
}

// Loops are alike if they match hop by hop, starting from some member of each. So each is turned
// to line up with the first of its group.
fn TreeBuilder.group_alike(
  self,
  candidates: [AddressOrLoop],
  way: Likeness,
) -> List<List<AddressOrLoop>> {
  claim every address: Size {
    times_in_groups(result, address) == times_in(candidates, address)
  }

  claim every group in result { @is_alike(group) and @is_among(group, candidates) }

  var groups = List<List<AddressOrLoop>>(), positions = Map<List<FanKey>, Size>()
  for done, candidate in candidates {
    invariant every address: Size {
      times_in_groups(groups, address) == times_in(candidates[..done], address)
    }

    invariant every keys, at in positions { at < groups.size and @has_keys(groups[at][0], keys) }

    keys = candidate.map(at => @key(at, way))
    prove @has_keys(candidate, keys)
    if find_group(keys, positions) is some((at, start)) {
      groups[at].push(turned(candidate, start))
    } else {
      positions[keys] = groups.size
      groups.push([candidate])
    }
  }

  groups
}

// Returns the position of the group that these keys match, and the key to start from. It can afford
// to try each, since a loop of more than `hub_size` is a hub, and never gets here.
fn find_group(keys: List<FanKey>, positions: Map<List<FanKey>, Size>) -> (Size, Size)? {
  if positions.get(keys) is some(at) { return (at, 0) }
  for start in 1..keys.size {
    if positions.get(turned(keys, start)) is some(at) { return (at, start) }
  }

  none
}

// Folds similar addresses that reach `first` in single file, such as the pages of a crawler trap.
fn TreeBuilder.chain(self, first: Size) -> Node? {
  proved require @forest.has_each_feeder_once(@places)
  claim if result is some(node) {
    node.form is :chain and @is_single_file(node.members) and node.members[0] == first
  }

  claim if result is some(node) {
    @is_uniform(node) and node.fits_form(@places) and node.feeders.is_empty()
  }

  flow = @forest.upstream[first] + 1
  if flow < @rules.fan_size { return none }

  key = @key(first, :same_folder)
  var members: List<Size> = [first]
  while @forest.feeders[members[members.size - 1]] is [only] and @key(only, :same_folder) == key {
    members.push(only)
  }

  if members.size < @rules.fan_size { return none }
  Node { form: :chain, is_marked: @is_marked(first), flow, members }
}

// A fan is drawn with one fate, one finding and one mark, so its members have to share them.
data FanKey { address: Text, fate: Fate, finding: Finding, is_marked: Bool }

fn TreeBuilder.key(self, at: Size, way: Likeness) -> FanKey {
  place = @places[at]
  FanKey {
    address: way.key(place.entry.address),
    fate: place.fate,
    finding: place.finding,
    is_marked: @is_marked(at),
  }
}

fn TreeBuilder.is_marked(self, at: Size) -> Bool {
  @places[at].years_apart is some(years) and years >= @rules.gap_years
}
