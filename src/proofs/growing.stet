// Why a tree that's grown has all that feed its outlets, joined as they really forward.
part of fans

// The address that this one feeds, unless it's in an outlet.
spec fn TreeBuilder.fed_by(self, address: Size) -> Size? {
  if address < @places.size and times_in(@forest.outlets, address) == 0 {
    @places[address].entry.next
  } else {
    none
  }
}

// Whether the tree has its outlets, and has each other address as often as the one that it feeds.
spec fn TreeBuilder.is_grown_from(self, outlets: [AddressOrLoop], tree: Tree) -> Bool {
  every address: Size {
    times_in_nodes(tree.nodes, address)
      == times_in(outlets, address)
        + if @fed_by(address) is some(target) { times_in_nodes(tree.nodes, target) } else { 0 }
  }
}

spec fn times_as_entrance(nodes: [Node], address: Size) -> Int {
  nodes.sum(node => node.entrances().count_of(address))
}

// How many times `address` follows its target inside a chain.
spec fn TreeBuilder.times_inside_chains(self, nodes: [Node], address: Size) -> Int {
  target = @fed_by(address) else return 0
  times_in_nodes(nodes, target) - times_as_entrance(nodes, target)
}

spec fn TreeBuilder.is_single_file(self, members: [Size]) -> Bool {
  members.size > 0 and every i in 1..members.size {
    every address: Size {
      (address == members[i]) == (@fed_by(address) == members[i - 1])
    }
  }
}

// Whether the node has just these candidates, and those that follow them inside a chain.
spec fn TreeBuilder.starts_from(self, node: Node, candidates: [AddressOrLoop]) -> Bool {
  every address: Size {
    node.members.count_of(address)
      == times_in(candidates, address)
        + if @fed_by(address) is some(target) {
          node.members.count_of(target) - node.entrances().count_of(target)
        } else {
          0
        }
  }
}

spec fn TreeBuilder.are_truthful(self, nodes: [Node], fate: Fate) -> Bool {
  every node in nodes { node.is_truthful(fate, @places, @rules) }
}

// Whether the node is truthful in a tree that has its first member's fate.
spec fn TreeBuilder.is_uniform(self, node: Node) -> Bool {
  node.members.size > 0
    and node.members[0] < @places.size
    and node.is_truthful(@places[node.members[0]].fate, @places, @rules)
}

proof fn feeders_share_the_fate(builder: TreeBuilder, node: Node, feeders: [Node], fate: Fate) {
  require fates.shares_ends(builder.places), node.is_truthful(fate, builder.places, builder.rules)
  require every feeder in feeders {
    builder.is_uniform(feeder) and feeder.drains_into(node, builder.places)
  }

  claim builder.are_truthful(feeders, fate)
}

proof fn singles_have_the_addresses(candidates: [AddressOrLoop], addresses: [Size], address: Size) {
  require candidates.size == addresses.size,
    every i, candidate in candidates { candidate.size == 1 and candidate[0] == addresses[i] }
  claim times_in(candidates, address) == addresses.count_of(address)

  if candidates.size > 0 {
    last = candidates.size - 1
    singles_have_the_addresses(candidates[..last], addresses[..last], address)
  }
}

spec fn times_in_columns(outlets: [AddressOrLoop], width: Int, address: Size) -> Int {
  outlets.sum(outlet => if 0 <= width <= outlet.size {
    outlet[..width].count_of(address)
  } else {
    0
  })
}

proof fn one_more_column(outlets: [AddressOrLoop], column: [Size], width: Int, address: Size) {
  require width >= 0, column.size == outlets.size
  require every row, outlet in outlets { width < outlet.size and column[row] == outlet[width] }
  claim times_in_columns(outlets, width + 1, address)
    == times_in_columns(outlets, width, address) + column.count_of(address)

  if outlets.size > 0 {
    last = outlets.size - 1
    one_more_column(outlets[..last], column[..last], width, address)
  }
}

spec fn are_columns(outlets: [AddressOrLoop], nodes: [Node]) -> Bool {
  every i, node in nodes {
    node.members.size == outlets.size
      and every row, outlet in outlets { i < outlet.size and node.members[row] == outlet[i] }
  }
}

proof fn first_columns(outlets: [AddressOrLoop], nodes: [Node], address: Size) {
  require are_columns(outlets, nodes)
  claim times_in_nodes(nodes, address) == times_in_columns(outlets, nodes.size, address)

  if nodes.size > 0 {
    last = nodes.size - 1
    first_columns(outlets, nodes[..last], address)
    one_more_column(outlets, nodes[last].members, last, address)
  }
}

proof fn columns_have_the_rows(outlets: [AddressOrLoop], nodes: [Node], address: Size) {
  require are_columns(outlets, nodes), every outlet in outlets { outlet.size == nodes.size }
  claim times_in_nodes(nodes, address) == times_in(outlets, address)

  first_columns(outlets, nodes, address)
}

proof fn gathered_feeders(builder: TreeBuilder, members: [Size], address: Size) {
  require builder.forest.has_each_feeder_once(builder.places)
  require every member in members { member < builder.forest.feeders.size }
  claim members.flat_map(member => builder.forest.feeders[member]).count_of(address)
    == if builder.fed_by(address) is some(target) { members.count_of(target) } else { 0 }

  if members.size > 0 {
    gathered_feeders(builder, members[..members.size - 1], address)
  }
}

proof fn single_file_count(builder: TreeBuilder, members: [Size], address: Size) {
  require builder.is_single_file(members)
  claim members.count_of(address)
    == Int(members[0] == address)
      + if builder.fed_by(address) is some(target) {
        members[..members.size - 1].count_of(target)
      } else {
        0
      }

  if members.size > 1 {
    single_file_count(builder, members[..members.size - 1], address)
  }
}

proof fn chain_starts_from(builder: TreeBuilder, node: Node, candidates: [AddressOrLoop]) {
  require node.form is :chain, builder.is_single_file(node.members)
  require candidates.size == 1, candidates[0].size == 1, candidates[0][0] == node.members[0]
  claim builder.starts_from(node, candidates)

  prove every address: Size {
    node.members.count_of(address)
      == times_in(candidates, address)
        + if builder.fed_by(address) is some(target) {
          node.members.count_of(target) - node.entrances().count_of(target)
        } else {
          0
        }
  } by {
    single_file_count(builder, node.members, address)
  }
}

proof fn nodes_have_the_groups(
  builder: TreeBuilder,
  groups: [List<AddressOrLoop>],
  nodes: [Node],
  address: Size,
) {
  require nodes.size == groups.size, every i, node in nodes { builder.starts_from(node, groups[i]) }
  claim times_in_nodes(nodes, address)
    == times_in_groups(groups, address) + builder.times_inside_chains(nodes, address)

  if nodes.size > 0 {
    last = nodes.size - 1
    nodes_have_the_groups(builder, groups[..last], nodes[..last], address)
  }
}

proof fn order_is_ignored(a: [Node], b: [Node]) {
  require is_permutation(a, b)
  claim every address: Size { times_in_nodes(a, address) == times_in_nodes(b, address) }

  claim every address: Size {
    times_as_entrance(a, address) == times_as_entrance(b, address)
  }
}

proof fn growing_adds(nodes: [Node], at: Int, fed: Node, feeders: [Node]) {
  require 0 <= at < nodes.size, fed.members == nodes[at].members, fed.form == nodes[at].form

  spec grown = nodes.with_item_at(at, fed) + feeders
  claim every address: Size {
    times_in_nodes(grown, address)
      == times_in_nodes(nodes, address) + times_in_nodes(feeders, address)
  }

  claim every address: Size {
    times_as_entrance(grown[at + 1..], address)
      == times_as_entrance(nodes[at..], address)
        - nodes[at].entrances().count_of(address)
        + times_as_entrance(feeders, address)
  }

  prove grown[at + 1..] == nodes[at + 1..] + feeders
}

// The nodes from `done` on haven't been given their feeders yet.
spec fn is_joined_so_far(nodes: [Node], done: Int, outlet_size: Int, places: [Place]) -> Bool {
  start_with_outlet(nodes, outlet_size, places)
    and are_attached(nodes, outlet_size)
    and are_joined(nodes, places)
    and every at, node in nodes {
      node.fits_form(places) and (at < done or node.feeders.size == 0)
    }
}

proof fn columns_are_joined(outlets: [AddressOrLoop], nodes: [Node], places: [Place]) {
  require outlets.size > 0, are_columns(outlets, nodes)
  require every outlet in outlets {
    outlet.size == nodes.size and forest.is_outlet(places, outlet)
  }

  require every node in nodes { node.form is not :chain and node.feeders.size == 0 }
  claim start_with_outlet(nodes, nodes.size, places) and are_attached(nodes, nodes.size)
}

proof fn run_has_each_once(run: [Size], from: Int, at: Size) {
  require every i, item in run { item == from + i }
  claim run.count_of(at) == Int(from <= at < from + run.size)

  if run.size > 0 { run_has_each_once(run[..run.size - 1], from, at) }
}

proof fn growing_joins(
  nodes: [Node],
  at: Int,
  fed: Node,
  feeders: [Node],
  outlet_size: Int,
  places: [Place],
) {
  require 0 <= at < nodes.size, fed.members == nodes[at].members, fed.form == nodes[at].form
  require is_joined_so_far(nodes, at, outlet_size, places)
  require fed.feeders.size == feeders.size,
    every i, feeder in fed.feeders { feeder == nodes.size + i }
  require every feeder in feeders {
    feeder.fits_form(places) and feeder.feeders.size == 0 and feeder.drains_into(nodes[at], places)
  }

  spec grown = nodes.with_item_at(at, fed) + feeders
  claim is_joined_so_far(grown, at + 1, outlet_size, places)

  prove every other: Size {
    fed.feeders.count_of(other) == Int(nodes.size <= other < grown.size)
  } by {
    run_has_each_once(fed.feeders, nodes.size, other)
  }
}
