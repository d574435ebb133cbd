// Grows a tree from its outlets, with a node for each group that's folded together.
part of fans

// Builds one tree from outlets that were folded together. It works outward without recursion.
fn TreeBuilder.tree(self, outlets: [AddressOrLoop]) -> Tree {
  proved require @forest.has_each_feeder_once(@places), @is_alike(outlets)
  proved require fates.shares_ends(@places),
    every outlet in outlets { forest.is_outlet(@places, outlet) }
  claim @is_grown_from(outlets, result)
  claim @are_truthful(result.nodes, result.fate)
  claim result.follows_redirects(@places)

  fate = @places[outlets[0][0]].fate
  var nodes = @outlet_nodes(outlets)
  outlet_size = nodes.size
  var at = 0
  while at < nodes.size {
    invariant 0 <= at <= nodes.size
    invariant @are_truthful(nodes, fate)
    invariant is_joined_so_far(nodes, at, outlet_size, @places)
    invariant every address: Size {
      times_in_nodes(nodes, address)
        == times_in(outlets, address)
          + if @fed_by(address) is some(target) {
            times_in_nodes(nodes, target) - times_as_entrance(nodes[at..], target)
          } else {
            0
          }
    }

    spec before = nodes
    feeders = @feeder_nodes(nodes[at])
    proof feeders_share_the_fate(self, nodes[at], feeders, fate)
    nodes[at].feeders = List.filled_by(feeders.size, i => nodes.size + i)
    proof growing_adds(before, at, nodes[at], feeders)
    proof growing_joins(before, at, nodes[at], feeders, outlet_size, @places)
    nodes.append(feeders)
    at += 1
  }

  Tree { fate, outlet_size, nodes }
}

// Loops that are folded together have a node for their first members, one for their second, and so
// on.
fn TreeBuilder.outlet_nodes(self, outlets: [AddressOrLoop]) -> List<Node> {
  proved require @is_alike(outlets), every outlet in outlets { forest.is_outlet(@places, outlet) }
  claim @are_truthful(result, @places[outlets[0][0]].fate)
  claim is_joined_so_far(result, 0, result.size, @places)
  claim every address: Size {
    times_in_nodes(result, address) == times_in(outlets, address)
  }

  claim every address: Size {
    times_as_entrance(result, address) == times_in_nodes(result, address)
  }

  nodes = List.filled_by(outlets[0].size, i => @node(outlets.map(outlet => outlet[i])))
  proof columns_are_joined(outlets, nodes, @places)
  prove every address: Size { times_in_nodes(nodes, address) == times_in(outlets, address) } by {
    columns_have_the_rows(outlets, nodes, address)
  }

  nodes
}

// The nodes that feed `node`, with the largest flow first.
fn TreeBuilder.feeder_nodes(self, node: Node) -> List<Node> {
  proved require @forest.has_each_feeder_once(@places)
  claim every feeder in result { feeder.fits_form(@places) and feeder.feeders.is_empty() }
  claim every feeder in result { @is_uniform(feeder) and feeder.drains_into(node, @places) }
  claim every address: Size {
    times_in_nodes(result, address)
      == if @fed_by(address) is some(target) {
        node.entrances().count_of(target)
          + times_in_nodes(result, target)
          - times_as_entrance(result, target)
      } else {
        0
      }
  }

  candidates = @incoming(node)
  groups = @fold(candidates)
  var feeders = groups.map(group => @feeder_node(group))
  prove every address: Size {
    times_in_nodes(feeders, address)
      == times_in_groups(groups, address) + @times_inside_chains(feeders, address)
  } by {
    nodes_have_the_groups(self, groups, feeders, address)
  }

  prove every i, feeder in feeders {
    @is_uniform(feeder) and feeder.drains_into(node, @places)
  } by {
    prove every candidate in groups[i] { node.receives(candidate[0], @places) }
  }

  spec unsorted = feeders
  feeders.sort_by(feeder => -feeder.flow)
  proof order_is_ignored(feeders, unsorted)
  feeders
}

// The addresses that forward into `node`, each as a candidate.
fn TreeBuilder.incoming(self, node: Node) -> List<AddressOrLoop> {
  proved require @forest.has_each_feeder_once(@places)
  claim every candidate in result { candidate.size == 1 and node.receives(candidate[0], @places) }
  claim every address: Size {
    times_in(result, address)
      == if @fed_by(address) is some(target) { node.entrances().count_of(target) } else { 0 }
  }

  open_ends = if node.form is :chain { node.members.last_items(1) } else { node.members[..] }
  var addresses = open_ends.flat_map(member => @forest.feeders[member])
  prove every address: Size {
    addresses.count_of(address)
      == if @fed_by(address) is some(target) { open_ends.count_of(target) } else { 0 }
  } by {
    gathered_feeders(self, open_ends, address)
  }

  prove every address in addresses { node.receives(address, @places) } by {
    count_of_positive(addresses, address)
  }

  spec unsorted = addresses
  addresses.sort()
  candidates = addresses.map(address => AddressOrLoop.filled(1, address))
  prove every address: Size { times_in(candidates, address) == unsorted.count_of(address) } by {
    singles_have_the_addresses(candidates, addresses, address)
  }

  candidates
}

fn TreeBuilder.feeder_node(self, candidates: [AddressOrLoop]) -> Node {
  proved require @forest.has_each_feeder_once(@places),
    every candidate in candidates { candidate.size == 1 }
  proved require @is_alike(candidates),
    every candidate in candidates { candidate[0] < @places.size }
  claim @starts_from(result, candidates) and @is_uniform(result)
  claim result.fits_form(@places) and result.feeders.is_empty()
  claim result.exits() == candidates.map(candidate => candidate[0])

  if candidates is [only] and @chain(only[0]) is some(chain) {
    proof chain_starts_from(self, chain, candidates)
    return chain
  }

  node = @node(candidates.map(candidate => candidate[0]))
  prove every address: Size {
    times_in(candidates, address) == node.members.count_of(address)
  }

  node
}

fn TreeBuilder.node(self, take members: List<Size>) -> Node {
  flow = members.sum(member => @forest.upstream[member] + 1)
  Node {
    form: if members.size == 1 { :single } else { :fan },
    is_marked: @is_marked(members[0]),
    flow,
    members,
  }
}
