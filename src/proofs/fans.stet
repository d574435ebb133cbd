// Why each address is drawn once. A tree has an address as often as it has the one that it feeds,
// and following the redirects leads to an end, which the forest has once.
part of fans

spec fn TreeBuilder.is_fully_grown(self, all: [Tree]) -> Bool {
  every address: Size {
    times_in_trees(all, address)
      == if @fed_by(address) is some(target) {
        times_in_trees(all, target)
      } else {
        times_in(@forest.outlets, address)
      }
  }
}

proof fn once_on_the_way(builder: TreeBuilder, all: [Tree], from: Size, end: Size, hops: Int) {
  require builder.is_fully_grown(all),
    forest.has_each_end_once(builder.forest.outlets, builder.places)
  require times_in(builder.forest.outlets, end) == 1
  require drainage.arrives(builder.places.map(place => place.entry.next), from, end, hops)
  claim times_in_trees(all, from) == 1
  decreases hops

  if hops > 0 and builder.fed_by(from) is some(target) {
    once_on_the_way(builder, all, target, end, hops - 1)
  }
}

proof fn each_is_drawn_once(builder: TreeBuilder, groups: [List<AddressOrLoop>], all: [Tree]) {
  require fates.is_drained(builder.places),
    forest.has_each_end_once(builder.forest.outlets, builder.places)
  require every address: Size {
    times_in_groups(groups, address) == times_in(builder.forest.outlets, address)
  }

  require all.size == groups.size, every i, tree in all { builder.is_grown_from(groups[i], tree) }
  claim every address: Size {
    times_in_trees(all, address) == Int(address < builder.places.size)
  }

  prove every address: Size {
    times_in_trees(all, address)
      == if builder.fed_by(address) is some(target) {
        times_in_trees(all, target)
      } else {
        times_in(builder.forest.outlets, address)
      }
  }

  prove builder.is_fully_grown(all)
  prove every at: Size {
    every hops: Int {
      if at < builder.places.size
          and drainage.arrives(
            builder.places.map(other => other.entry.next),
            at,
            builder.places[at].end,
            hops,
          ) {
        times_in_trees(all, at) == 1
      }
    }
  } by {
    once_on_the_way(builder, all, at, builder.places[at].end, hops)
  }
}

spec fn members_of_nodes(nodes: [Node]) -> [Size] {
  claim result.size == nodes.sum(node => node.members.size)
  claim every address: Size { result.count_of(address) == times_in_nodes(nodes, address) }

  last = nodes.last() else return []
  members_of_nodes(nodes[..nodes.size - 1]) + last.members
}

spec fn members_of_trees(all: [Tree]) -> [Size] {
  claim result.size == all.sum(tree => tree.nodes.sum(node => node.members.size))
  claim every address: Size { result.count_of(address) == times_in_trees(all, address) }

  last = all.last() else return []
  members_of_trees(all[..all.size - 1]) + members_of_nodes(last.nodes)
}

proof fn count_below(members: [Size], limit: Size) {
  require every address: Size {
    if address < limit { members.count_of(address) == 1 }
  }

  claim members.count(member => member < limit) == limit
  decreases limit

  if limit > 0 { count_below(members, limit - 1) }
}

proof fn counts_add_up(all: [Tree], total: Size) {
  require every address: Size { times_in_trees(all, address) == Int(address < total) }
  claim all.sum(tree => tree.nodes.sum(node => node.members.size)) == total

  members = members_of_trees(all)
  prove every member in members { member < total } by { count_of_positive(members, member) }
  count_below(members, total)
}
