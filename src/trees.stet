// The trees that the picture shows, and the terms in which fans.stet claims that they're true to
// the captures. An address is its position among the places.
import ./fates { Fate, Place }
import ./forest
import ./gaps

pub type FanSize = Int where it >= 2
pub type GapYears = Int where it >= 1

// A fan or a chain has at least `fan_size` addresses. A hop is marked if it spans at least
// `gap_years`.
pub data Rules { fan_size: FanSize, gap_years: GapYears }

pub type Form =
  | single
  | fan    // Each member forwards to an address of the node that this one feeds.
  | chain  // Only the first member does. The others each forward to the member before them.

pub data Node {
  form: Form,
  members: List<Size>,
  is_marked: Bool,
  flow: Int,                 // Its members and all that are upstream of them.
  feeders: List<Size> = [],  // Later nodes of the same tree, with the largest flow first.
}

// The first `outlet_size` nodes are what the tree drains into: one end, or a loop in its order.
pub data Tree { fate: Fate, outlet_size: Size, nodes: List<Node> }

pub fn Tree.count(self) -> Int {
  // This ties the number on a card to the sum that `fans.trees` claims.
  claim result == @nodes.sum(node => node.members.size)

  @nodes.sum(node => node.members.size)
}

pub spec fn times_in_nodes(nodes: [Node], address: Size) -> Int {
  nodes.sum(node => node.members.count_of(address))
}

pub spec fn times_in_trees(all: [Tree], address: Size) -> Int {
  all.sum(tree => times_in_nodes(tree.nodes, address))
}

// The members that its feeders forward to.
pub spec fn Node.entrances(self) -> [Size] {
  if @form is :chain { @members[max(0, @members.size - 1)..] } else { @members }
}

// The members whose hops leave the node.
pub spec fn Node.exits(self) -> [Size] {
  if @form is :chain { @members[..min(1, @members.size)] } else { @members }
}

pub spec fn Node.receives(self, from: Size, places: [Place]) -> Bool {
  from < places.size and places[from].entry.next is some(target) and @entrances().has(target)
}

pub spec fn Node.drains_into(self, onward: Node, places: [Place]) -> Bool {
  every at in @exits() { onward.receives(at, places) }
}

// Whether the node is what its form says.
pub spec fn Node.fits_form(self, places: [Place]) -> Bool {
  match @form {
    :single => @members.size == 1
    :fan => @members.size > 1
    :chain => every i in 1..@members.size { forest.forwards(places, @members[i], @members[i - 1]) }
  }
}

// Whether every branch is a redirect that the captures show.
pub spec fn are_joined(nodes: [Node], places: [Place]) -> Bool {
  every at, node in nodes {
    every feeder in node.feeders {
      at < feeder < nodes.size and nodes[feeder].drains_into(node, places)
    }
  }
}

// Whether each node outside the outlet is the feeder of just one other, so that it gets a branch.
pub spec fn are_attached(nodes: [Node], outlet_size: Int) -> Bool {
  every at: Size {
    nodes.sum(node => node.feeders.count_of(at)) == Int(outlet_size <= at < nodes.size)
  }
}

// Whether the first `size` nodes are an end that doesn't forward, or a loop in its order.
pub spec fn start_with_outlet(nodes: [Node], size: Int, places: [Place]) -> Bool {
  0 < size <= nodes.size and every i in 0..size {
    every at in nodes[i].members {
      nodes[if i + 1 < size { i + 1 } else { 0 }].receives(at, places)
        or (size == 1 and at < places.size and places[at].entry.next is none)
    }
  }
}

pub spec fn Tree.follows_redirects(self, places: [Place]) -> Bool {
  start_with_outlet(@nodes, @outlet_size, places)
    and are_attached(@nodes, @outlet_size)
    and are_joined(@nodes, places)
    and every node in @nodes { node.fits_form(places) }
}

pub spec fn needs_mark(place: Place, rules: Rules) -> Bool {
  place.years_apart is some(years) and years >= rules.gap_years
}

// Whether this fate, and the node's mark, are true of each of its members.
pub spec fn Node.is_truthful(self, fate: Fate, places: [Place], rules: Rules) -> Bool {
  @members.size > 0 and every at in @members {
    at < places.size and places[at].fate == fate and @is_marked == needs_mark(places[at], rules)
  }
}

pub spec fn joins_distant_captures(places: [Place], at: Size, rules: Rules) -> Bool {
  at < places.size
    and places[at].entry.next is some(target)
    and target < places.size
    and gaps.are_apart(places[at].entry.evidence, places[target].entry.evidence, rules.gap_years)
}
