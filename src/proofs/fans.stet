// Why each address is drawn once. A tree has an address as often as it has the one that it feeds,
// and following the redirects leads to an end, which the forest has once.
part of fans

// The address that this one feeds, unless it's in an outlet.
spec fn Folder.fed_by(self, address: Size) -> Size? {
  if address < @places.size and times_in(@forest.outlets, address) == 0 {
    @places[address].entry.next
  } else {
    none
  }
}

spec fn times_as_entrance(nodes: [Node], address: Size) -> Int {
  nodes.sum(node => node.entrances().count_of(address))
}

// How many times `address` follows its target inside a chain.
spec fn Folder.times_inside_chains(self, nodes: [Node], address: Size) -> Int {
  target = @fed_by(address) else return 0
  times_in_nodes(nodes, target) - times_as_entrance(nodes, target)
}

spec fn Folder.is_single_file(self, members: [Size]) -> Bool {
  members.size > 0 and every i in 1..members.size {
    every address: Size {
      (address == members[i]) == (@fed_by(address) == members[i - 1])
    }
  }
}

// Whether the node has just these units, and those that follow them inside a chain.
spec fn Folder.starts_from(self, node: Node, units: [Unit]) -> Bool {
  every address: Size {
    node.members.count_of(address)
      == times_in(units, address)
        + if @fed_by(address) is some(target) {
          node.members.count_of(target) - node.entrances().count_of(target)
        } else {
          0
        }
  }
}

// What still holds of `original` once it's been turned to start from any of its members.
spec fn Folder.stands_for(self, unit: [Size], original: [Size]) -> Bool {
  unit.size == original.size
    and (unit.size != 1 or unit[0] == original[0])
    and if forest.is_outlet(@places, original) { forest.is_outlet(@places, unit) }
}

spec fn Folder.is_among(self, group: [Unit], units: [Unit]) -> Bool {
  every unit in group {
    any original in units { @stands_for(unit, original) }
  }
}

spec fn Folder.is_sharing_out(self, groups: [List<Unit>], loose: [Unit], units: [Unit]) -> Bool {
  @is_among(loose, units) and every group in groups { @is_alike(group) and @is_among(group, units) }
}

spec fn Folder.has_keys(self, unit: [Size], keys: [FanKey]) -> Bool {
  unit.size == keys.size and every i, at in unit {
    at < @places.size
      and keys[i].fate == @places[at].fate
      and keys[i].is_marked == needs_mark(@places[at], @rules)
  }
}

spec fn Folder.are_truthful(self, nodes: [Node], fate: Fate) -> Bool {
  every node in nodes { node.is_truthful(fate, @places, @rules) }
}

// Whether the node is truthful in a tree that has its first member's fate.
spec fn Folder.is_uniform(self, node: Node) -> Bool {
  node.members.size > 0
    and node.members[0] < @places.size
    and node.is_truthful(@places[node.members[0]].fate, @places, @rules)
}

proof fn feeders_share_the_fate(folder: Folder, node: Node, feeders: [Node], fate: Fate) {
  require fates.shares_ends(folder.places), node.is_truthful(fate, folder.places, folder.rules)
  require every feeder in feeders {
    folder.is_uniform(feeder) and feeder.drains_into(node, folder.places)
  }

  claim folder.are_truthful(feeders, fate)
}

proof fn singles_have_the_addresses(units: [Unit], addresses: [Size], address: Size) {
  require units.size == addresses.size,
    every i, unit in units { unit.size == 1 and unit[0] == addresses[i] }
  claim times_in(units, address) == addresses.count_of(address)

  if units.size > 0 {
    last = units.size - 1
    singles_have_the_addresses(units[..last], addresses[..last], address)
  }
}

spec fn times_in_columns(outlets: [Unit], width: Int, address: Size) -> Int {
  outlets.sum(outlet => if 0 <= width <= outlet.size {
    outlet[..width].count_of(address)
  } else {
    0
  })
}

proof fn one_more_column(outlets: [Unit], column: [Size], width: Int, address: Size) {
  require width >= 0, column.size == outlets.size
  require every row, outlet in outlets { width < outlet.size and column[row] == outlet[width] }
  claim times_in_columns(outlets, width + 1, address)
    == times_in_columns(outlets, width, address) + column.count_of(address)

  if outlets.size > 0 {
    last = outlets.size - 1
    one_more_column(outlets[..last], column[..last], width, address)
  }
}

spec fn are_columns(outlets: [Unit], nodes: [Node]) -> Bool {
  every i, node in nodes {
    node.members.size == outlets.size
      and every row, outlet in outlets { i < outlet.size and node.members[row] == outlet[i] }
  }
}

proof fn first_columns(outlets: [Unit], nodes: [Node], address: Size) {
  require are_columns(outlets, nodes)
  claim times_in_nodes(nodes, address) == times_in_columns(outlets, nodes.size, address)

  if nodes.size > 0 {
    last = nodes.size - 1
    first_columns(outlets, nodes[..last], address)
    one_more_column(outlets, nodes[last].members, last, address)
  }
}

proof fn columns_have_the_rows(outlets: [Unit], nodes: [Node], address: Size) {
  require are_columns(outlets, nodes), every outlet in outlets { outlet.size == nodes.size }
  claim times_in_nodes(nodes, address) == times_in(outlets, address)

  first_columns(outlets, nodes, address)
}

proof fn gathered_feeders(folder: Folder, members: [Size], address: Size) {
  require folder.forest.has_each_feeder_once(folder.places)
  require every member in members { member < folder.forest.feeders.size }
  claim members.flat_map(member => folder.forest.feeders[member]).count_of(address)
    == if folder.fed_by(address) is some(target) { members.count_of(target) } else { 0 }

  if members.size > 0 {
    gathered_feeders(folder, members[..members.size - 1], address)
  }
}

proof fn single_file_count(folder: Folder, members: [Size], address: Size) {
  require folder.is_single_file(members)
  claim members.count_of(address)
    == Int(members[0] == address)
      + if folder.fed_by(address) is some(target) {
        members[..members.size - 1].count_of(target)
      } else {
        0
      }

  if members.size > 1 {
    single_file_count(folder, members[..members.size - 1], address)
  }
}

proof fn chain_starts_from(folder: Folder, node: Node, units: [Unit]) {
  require node.form is :chain, folder.is_single_file(node.members)
  require units.size == 1, units[0].size == 1, units[0][0] == node.members[0]
  claim folder.starts_from(node, units)

  prove every address: Size {
    node.members.count_of(address)
      == times_in(units, address)
        + if folder.fed_by(address) is some(target) {
          node.members.count_of(target) - node.entrances().count_of(target)
        } else {
          0
        }
  } by {
    single_file_count(folder, node.members, address)
  }
}

proof fn nodes_have_the_groups(folder: Folder, groups: [List<Unit>], nodes: [Node], address: Size) {
  require nodes.size == groups.size, every i, node in nodes { folder.starts_from(node, groups[i]) }
  claim times_in_nodes(nodes, address)
    == times_in_groups(groups, address) + folder.times_inside_chains(nodes, address)

  if nodes.size > 0 {
    last = nodes.size - 1
    nodes_have_the_groups(folder, groups[..last], nodes[..last], address)
  }
}

proof fn order_is_ignored(a: [Node], b: [Node]) {
  require is_permutation(a, b)
  claim every address: Size { times_in_nodes(a, address) == times_in_nodes(b, address) }

  claim every address: Size {
    times_as_entrance(a, address) == times_as_entrance(b, address)
  }
}

proof fn growing_adds(nodes: [Node], at: Int, fed: Node, feeders: [Node]) {
  require 0 <= at < nodes.size, fed.members == nodes[at].members, fed.form == nodes[at].form

  spec grown = nodes.with_item_at(at, fed) + feeders
  claim every address: Size {
    times_in_nodes(grown, address)
      == times_in_nodes(nodes, address) + times_in_nodes(feeders, address)
  }

  claim every address: Size {
    times_as_entrance(grown[at + 1..], address)
      == times_as_entrance(nodes[at..], address)
        - nodes[at].entrances().count_of(address)
        + times_as_entrance(feeders, address)
  }

  prove grown[at + 1..] == nodes[at + 1..] + feeders
}

// The nodes from `done` on haven't been given their feeders yet.
spec fn is_joined_so_far(nodes: [Node], done: Int, outlet_size: Int, places: [Place]) -> Bool {
  start_with_outlet(nodes, outlet_size, places)
    and are_attached(nodes, outlet_size)
    and are_joined(nodes, places)
    and every at, node in nodes {
      node.fits_form(places) and (at < done or node.feeders.size == 0)
    }
}

proof fn columns_are_joined(outlets: [Unit], nodes: [Node], places: [Place]) {
  require outlets.size > 0, are_columns(outlets, nodes)
  require every outlet in outlets {
    outlet.size == nodes.size and forest.is_outlet(places, outlet)
  }

  require every node in nodes { node.form is not :chain and node.feeders.size == 0 }
  claim start_with_outlet(nodes, nodes.size, places) and are_attached(nodes, nodes.size)
}

proof fn run_has_each_once(run: [Size], from: Int, at: Size) {
  require every i, item in run { item == from + i }
  claim run.count_of(at) == Int(from <= at < from + run.size)

  if run.size > 0 { run_has_each_once(run[..run.size - 1], from, at) }
}

proof fn growing_joins(
  nodes: [Node],
  at: Int,
  fed: Node,
  feeders: [Node],
  outlet_size: Int,
  places: [Place],
) {
  require 0 <= at < nodes.size, fed.members == nodes[at].members, fed.form == nodes[at].form
  require is_joined_so_far(nodes, at, outlet_size, places)
  require fed.feeders.size == feeders.size,
    every i, feeder in fed.feeders { feeder == nodes.size + i }
  require every feeder in feeders {
    feeder.fits_form(places) and feeder.feeders.size == 0 and feeder.drains_into(nodes[at], places)
  }

  spec grown = nodes.with_item_at(at, fed) + feeders
  claim is_joined_so_far(grown, at + 1, outlet_size, places)

  prove every other: Size {
    fed.feeders.count_of(other) == Int(nodes.size <= other < grown.size)
  } by {
    run_has_each_once(fed.feeders, nodes.size, other)
  }
}

spec fn Folder.is_fully_grown(self, all: [Tree]) -> Bool {
  every address: Size {
    times_in_trees(all, address)
      == if @fed_by(address) is some(target) {
        times_in_trees(all, target)
      } else {
        times_in(@forest.outlets, address)
      }
  }
}

proof fn once_on_the_way(folder: Folder, all: [Tree], from: Size, end: Size, hops: Int) {
  require folder.is_fully_grown(all), forest.has_each_end_once(folder.forest.outlets, folder.places)
  require times_in(folder.forest.outlets, end) == 1
  require drainage.arrives(folder.places.map(place => place.entry.next), from, end, hops)
  claim times_in_trees(all, from) == 1
  decreases hops

  if hops > 0 and folder.fed_by(from) is some(target) {
    once_on_the_way(folder, all, target, end, hops - 1)
  }
}

proof fn each_is_drawn_once(folder: Folder, groups: [List<Unit>], all: [Tree]) {
  require fates.is_drained(folder.places),
    forest.has_each_end_once(folder.forest.outlets, folder.places)
  require every address: Size {
    times_in_groups(groups, address) == times_in(folder.forest.outlets, address)
  }

  require all.size == groups.size, every i, tree in all { folder.is_grown_from(groups[i], tree) }
  claim every address: Size {
    times_in_trees(all, address) == Int(address < folder.places.size)
  }

  prove every address: Size {
    times_in_trees(all, address)
      == if folder.fed_by(address) is some(target) {
        times_in_trees(all, target)
      } else {
        times_in(folder.forest.outlets, address)
      }
  }

  prove folder.is_fully_grown(all)
  prove every at: Size {
    every hops: Int {
      if at < folder.places.size
          and drainage.arrives(
            folder.places.map(other => other.entry.next),
            at,
            folder.places[at].end,
            hops,
          ) {
        times_in_trees(all, at) == 1
      }
    }
  } by {
    once_on_the_way(folder, all, at, folder.places[at].end, hops)
  }
}

spec fn members_of_nodes(nodes: [Node]) -> [Size] {
  claim result.size == nodes.sum(node => node.members.size)
  claim every address: Size { result.count_of(address) == times_in_nodes(nodes, address) }

  last = nodes.last() else return []
  members_of_nodes(nodes[..nodes.size - 1]) + last.members
}

spec fn members_of_trees(all: [Tree]) -> [Size] {
  claim result.size == all.sum(tree => tree.nodes.sum(node => node.members.size))
  claim every address: Size { result.count_of(address) == times_in_trees(all, address) }

  last = all.last() else return []
  members_of_trees(all[..all.size - 1]) + members_of_nodes(last.nodes)
}

proof fn count_below(members: [Size], limit: Size) {
  require every address: Size {
    if address < limit { members.count_of(address) == 1 }
  }

  claim members.count(member => member < limit) == limit
  decreases limit

  if limit > 0 { count_below(members, limit - 1) }
}

proof fn counts_add_up(all: [Tree], total: Size) {
  require every address: Size { times_in_trees(all, address) == Int(address < total) }
  claim all.sum(tree => tree.nodes.sum(node => node.members.size)) == total

  members = members_of_trees(all)
  prove every member in members { member < total } by { count_of_positive(members, member) }
  count_below(members, total)
}
