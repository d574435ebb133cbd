// Folds similar addresses into counted fans, which gives the trees that the picture shows.
part proofs/fans

import time
import ./captures { Capture }
import ./drainage
import ./fates { Fate, Place }
import ./findings { Finding }
import ./forest { Forest, from_first_address, times_in, turned }
import ./likeness { Likeness }
import ./trees {
  Node, Rules, Tree, are_attached, are_joined, joins_distant_captures, needs_mark,
  start_with_outlet, times_in_nodes, times_in_trees,
}

// An address with this many upstream is what the reader came to see, so it keeps its name.
const hub_size = 10

// Looser kinds of likeness are only used while more than this many are left unfolded in one place.
const crowd_size = 8

// Returns the trees, with the largest first.
pub fn trees(places: [Place], rules: Rules) -> List<Tree> {
  proved require fates.is_drained(places)

  // Every address is in the trees exactly once, and nothing else is. So their counts add up.
  claim every address: Size {
    times_in_trees(result, address) == Int(address < places.size)
  }

  claim result.sum(tree => tree.nodes.sum(node => node.members.size)) == places.size

  // Every ring, branch and chain is joined as its addresses really forward.
  claim every tree in result { tree.follows_redirects(places) }

  // Folding never gives an address another's fate or mark.
  claim every tree in result {
    every node in tree.nodes { node.is_truthful(tree.fate, places, rules) }
  }

  builder = TreeBuilder { places, rules, forest: forest.of(places) }
  groups = builder.fold(builder.forest.outlets)
  var all = groups.map(outlets => builder.tree(outlets))
  proof each_is_drawn_once(builder, groups, all)
  all.sort_by(tree => -tree.count())

  proof counts_add_up(all, places.size)
  all
}

// A node is marked just when its members' hops join captures that were made years apart.
pub proof fn marks_match_the_captures(
  all: [Capture],
  day: time.Date,
  error_pages: Set<Text>,
  rules: Rules,
) {
  claim if fates.on_day(all, day, error_pages) returns places
      and trees(places, rules) returns drawn {
    every tree in drawn {
      every node in tree.nodes {
        every at in node.members { node.is_marked == joins_distant_captures(places, at, rules) }
      }
    }
  }
}

// A candidate for folding: the position of one address, or those of a whole loop in their order.
type AddressOrLoop = List<Size>

// What it takes to fold the forest and grow its trees. Nothing changes it.
type TreeBuilder { places: [Place], rules: Rules, forest: Forest }

// Whether the tree has its outlets, and has each other address as often as the one that it feeds.
spec fn TreeBuilder.is_grown_from(self, outlets: [AddressOrLoop], tree: Tree) -> Bool {
  every address: Size {
    times_in_nodes(tree.nodes, address)
      == times_in(outlets, address)
        + if @fed_by(address) is some(target) { times_in_nodes(tree.nodes, target) } else { 0 }
  }
}

// Builds one tree from outlets that were folded together. It works outward without recursion.
fn TreeBuilder.tree(self, outlets: [AddressOrLoop]) -> Tree {
  proved require @forest.has_each_feeder_once(@places), @is_alike(outlets)
  proved require fates.shares_ends(@places),
    every outlet in outlets { forest.is_outlet(@places, outlet) }
  claim @is_grown_from(outlets, result)
  claim @are_truthful(result.nodes, result.fate)
  claim result.follows_redirects(@places)

  fate = @places[outlets[0][0]].fate
  var nodes = @outlet_nodes(outlets)
  outlet_size = nodes.size
  var at = 0
  while at < nodes.size {
    invariant 0 <= at <= nodes.size
    invariant @are_truthful(nodes, fate)
    invariant is_joined_so_far(nodes, at, outlet_size, @places)
    invariant every address: Size {
      times_in_nodes(nodes, address)
        == times_in(outlets, address)
          + if @fed_by(address) is some(target) {
            times_in_nodes(nodes, target) - times_as_entrance(nodes[at..], target)
          } else {
            0
          }
    }

    spec before = nodes
    feeders = @feeder_nodes(nodes[at])
    proof feeders_share_the_fate(self, nodes[at], feeders, fate)
    nodes[at].feeders = List.filled_by(feeders.size, i => nodes.size + i)
    proof growing_adds(before, at, nodes[at], feeders)
    proof growing_joins(before, at, nodes[at], feeders, outlet_size, @places)
    nodes.append(feeders)
    at += 1
  }

  Tree { fate, outlet_size, nodes }
}

// Loops that are folded together have a node for their first members, one for their second, and so
// on.
fn TreeBuilder.outlet_nodes(self, outlets: [AddressOrLoop]) -> List<Node> {
  proved require @is_alike(outlets), every outlet in outlets { forest.is_outlet(@places, outlet) }
  claim @are_truthful(result, @places[outlets[0][0]].fate)
  claim is_joined_so_far(result, 0, result.size, @places)
  claim every address: Size {
    times_in_nodes(result, address) == times_in(outlets, address)
  }

  claim every address: Size {
    times_as_entrance(result, address) == times_in_nodes(result, address)
  }

  nodes = List.filled_by(outlets[0].size, i => @node(outlets.map(outlet => outlet[i])))
  proof columns_are_joined(outlets, nodes, @places)
  prove every address: Size { times_in_nodes(nodes, address) == times_in(outlets, address) } by {
    columns_have_the_rows(outlets, nodes, address)
  }

  nodes
}

// The nodes that feed `node`, with the largest flow first.
fn TreeBuilder.feeder_nodes(self, node: Node) -> List<Node> {
  proved require @forest.has_each_feeder_once(@places)
  claim every feeder in result { feeder.fits_form(@places) and feeder.feeders.is_empty() }
  claim every feeder in result { @is_uniform(feeder) and feeder.drains_into(node, @places) }
  claim every address: Size {
    times_in_nodes(result, address)
      == if @fed_by(address) is some(target) {
        node.entrances().count_of(target)
          + times_in_nodes(result, target)
          - times_as_entrance(result, target)
      } else {
        0
      }
  }

  candidates = @incoming(node)
  groups = @fold(candidates)
  var feeders = groups.map(group => @feeder_node(group))
  prove every address: Size {
    times_in_nodes(feeders, address)
      == times_in_groups(groups, address) + @times_inside_chains(feeders, address)
  } by {
    nodes_have_the_groups(self, groups, feeders, address)
  }

  prove every i, feeder in feeders {
    @is_uniform(feeder) and feeder.drains_into(node, @places)
  } by {
    prove every candidate in groups[i] { node.receives(candidate[0], @places) }
  }

  spec unsorted = feeders
  feeders.sort_by(feeder => -feeder.flow)
  proof order_is_ignored(feeders, unsorted)
  feeders
}

// The addresses that forward into `node`, each as a candidate.
fn TreeBuilder.incoming(self, node: Node) -> List<AddressOrLoop> {
  proved require @forest.has_each_feeder_once(@places)
  claim every candidate in result { candidate.size == 1 and node.receives(candidate[0], @places) }
  claim every address: Size {
    times_in(result, address)
      == if @fed_by(address) is some(target) { node.entrances().count_of(target) } else { 0 }
  }

  open_ends = if node.form is :chain { node.members.last_items(1) } else { node.members[..] }
  var addresses = open_ends.flat_map(member => @forest.feeders[member])
  prove every address: Size {
    addresses.count_of(address)
      == if @fed_by(address) is some(target) { open_ends.count_of(target) } else { 0 }
  } by {
    gathered_feeders(self, open_ends, address)
  }

  prove every address in addresses { node.receives(address, @places) } by {
    count_of_positive(addresses, address)
  }

  spec unsorted = addresses
  addresses.sort()
  candidates = addresses.map(address => AddressOrLoop.filled(1, address))
  prove every address: Size { times_in(candidates, address) == unsorted.count_of(address) } by {
    singles_have_the_addresses(candidates, addresses, address)
  }

  candidates
}

fn TreeBuilder.feeder_node(self, candidates: [AddressOrLoop]) -> Node {
  proved require @forest.has_each_feeder_once(@places),
    every candidate in candidates { candidate.size == 1 }
  proved require @is_alike(candidates),
    every candidate in candidates { candidate[0] < @places.size }
  claim @starts_from(result, candidates) and @is_uniform(result)
  claim result.fits_form(@places) and result.feeders.is_empty()
  claim result.exits() == candidates.map(candidate => candidate[0])

  if candidates is [only] and @chain(only[0]) is some(chain) {
    proof chain_starts_from(self, chain, candidates)
    return chain
  }

  node = @node(candidates.map(candidate => candidate[0]))
  prove every address: Size {
    times_in(candidates, address) == node.members.count_of(address)
  }

  node
}

fn TreeBuilder.node(self, take members: List<Size>) -> Node {
  flow = members.sum(member => @forest.upstream[member] + 1)
  Node {
    form: if members.size == 1 { :single } else { :fan },
    is_marked: @is_marked(members[0]),
    flow,
    members,
  }
}

// Folds similar addresses that reach `first` in single file, such as the pages of a crawler trap.
fn TreeBuilder.chain(self, first: Size) -> Node? {
  proved require @forest.has_each_feeder_once(@places)
  claim if result is some(node) {
    node.form is :chain and @is_single_file(node.members) and node.members[0] == first
  }

  claim if result is some(node) {
    @is_uniform(node) and node.fits_form(@places) and node.feeders.is_empty()
  }

  flow = @forest.upstream[first] + 1
  if flow < @rules.fan_size { return none }

  key = @key(first, :same_folder)
  var members: List<Size> = [first]
  while @forest.feeders[members[members.size - 1]] is [only] and @key(only, :same_folder) == key {
    members.push(only)
  }

  if members.size < @rules.fan_size { return none }
  Node { form: :chain, is_marked: @is_marked(first), flow, members }
}

fn TreeBuilder.is_marked(self, at: Size) -> Bool {
  @places[at].years_apart is some(years) and years >= @rules.gap_years
}

spec fn times_in_groups(groups: [List<AddressOrLoop>], address: Size) -> Int {
  groups.sum(group => times_in(group, address))
}

spec fn TreeBuilder.look_the_same(self, a: Size, b: Size) -> Bool {
  if a < @places.size and b < @places.size {
    @places[a].fate == @places[b].fate
      and needs_mark(@places[a], @rules) == needs_mark(@places[b], @rules)
  }
}

// Whether the candidates can be drawn as one.
spec fn TreeBuilder.is_alike(self, candidates: [AddressOrLoop]) -> Bool {
  candidates.size > 0 and every candidate in candidates {
    candidate.size == candidates[0].size
      and every i, at in candidate { @look_the_same(at, candidates[0][i]) }
  }
}

// Each member of a loop has the others upstream of it, and all that drain into any of them.
fn TreeBuilder.is_hub(self, candidate: [Size]) -> Bool {
  candidate.size - 1 + candidate.sum(at => @forest.upstream[at]) >= hub_size
}

// Puts each candidate in one group, which is a fan or else has only that candidate.
fn TreeBuilder.fold(self, candidates: [AddressOrLoop]) -> List<List<AddressOrLoop>> {
  claim every address: Size {
    times_in_groups(result, address) == times_in(candidates, address)
  }

  claim every group in result { @is_alike(group) and @is_among(group, candidates) }

  var groups = List<List<AddressOrLoop>>(), loose = List<AddressOrLoop>()
  for done, candidate in candidates {
    invariant every address: Size {
      times_in_groups(groups, address) + times_in(loose, address)
        == times_in(candidates[..done], address)
    }

    if @is_hub(candidate) { groups.push([candidate]) } else { loose.push(candidate) }
  }

  for way in Likeness.all {
    invariant @is_sharing_out(groups, loose, candidates)

    // An address is in a group or else it's loose, so none is lost or repeated.
    invariant every address: Size {
      times_in_groups(groups, address) + times_in(loose, address) == times_in(candidates, address)
    }

    if loose.size < @rules.fan_size { break }
    alike = @group_alike(loose, way)
    loose.clear()
    for done, group in alike {
      invariant every address: Size {
        times_in_groups(groups, address)
            + times_in(loose, address)
            + times_in_groups(alike[done..], address)
          == times_in(candidates, address)
      }

      if group.size >= @rules.fan_size {
        groups.push(group)
      } else {
        loose.append(group.map(from_first_address))
      }
    }

    if loose.size <= crowd_size { break }
  }

  rest = loose.sorted()
  for done, candidate in rest {
    invariant every address: Size {
      times_in_groups(groups, address) + times_in(rest[done..], address)
        == times_in(candidates, address)
    }

    groups.push([candidate])
  }

  groups
}

// Loops are alike if they match hop by hop, starting from some member of each. So each is turned
// to line up with the first of its group.
fn TreeBuilder.group_alike(
  self,
  candidates: [AddressOrLoop],
  way: Likeness,
) -> List<List<AddressOrLoop>> {
  claim every address: Size {
    times_in_groups(result, address) == times_in(candidates, address)
  }

  claim every group in result { @is_alike(group) and @is_among(group, candidates) }

  var groups = List<List<AddressOrLoop>>(), positions = Map<List<FanKey>, Size>()
  for done, candidate in candidates {
    invariant every address: Size {
      times_in_groups(groups, address) == times_in(candidates[..done], address)
    }

    invariant every keys, at in positions { at < groups.size and @has_keys(groups[at][0], keys) }

    keys = candidate.map(at => @key(at, way))
    prove @has_keys(candidate, keys)
    if find_group(keys, positions) is some((at, start)) {
      groups[at].push(turned(candidate, start))
    } else {
      positions[keys] = groups.size
      groups.push([candidate])
    }
  }

  groups
}

// Returns the position of the group that these keys match, and the key to start from. It can afford
// to try each, since a loop of more than `hub_size` is a hub, and never gets here.
fn find_group(keys: List<FanKey>, positions: Map<List<FanKey>, Size>) -> (Size, Size)? {
  if positions.get(keys) is some(at) { return (at, 0) }
  for start in 1..keys.size {
    if positions.get(turned(keys, start)) is some(at) { return (at, start) }
  }

  none
}

// A fan is drawn with one fate, one finding and one mark, so its members have to share them.
data FanKey { address: Text, fate: Fate, finding: Finding, is_marked: Bool }

fn TreeBuilder.key(self, at: Size, way: Likeness) -> FanKey {
  place = @places[at]
  FanKey {
    address: way.key(place.entry.address),
    fate: place.fate,
    finding: place.finding,
    is_marked: @is_marked(at),
  }
}
