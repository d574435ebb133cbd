// Folds similar addresses into counted fans, which gives the trees that the picture shows.
import ./fates { Fate, Place }
import ./forest { Forest }
import ./likeness { Likeness }

pub type FanSize = Int where it >= 2
pub type GapYears = Int where it >= 1

// A fan or a chain has at least `fan_size` addresses. A hop is marked if it spans at least
// `gap_years`.
pub data Rules { fan_size: FanSize, gap_years: GapYears }

// An address with this many upstream is what the reader came to see, so it keeps its name.
const hub_size = 10

// Looser kinds of likeness are only used while more than this many are left unfolded in one place.
const crowd_size = 8

pub type Form =
  | single
  | fan    // Each member forwards to an address of the node that this one feeds.
  | chain  // Only the first member does. The others each forward to the member before them.

pub data Node {
  form: Form,
  members: List<Size>,
  is_marked: Bool,
  flow: Int,                 // Its members and all that are upstream of them.
  feeders: List<Size> = [],  // Later nodes of the same tree, with the largest flow first.
}

// The first `outlet_size` nodes are what the tree drains into: one end, or a loop in its order.
pub data Tree { fate: Fate, outlet_size: Size, nodes: List<Node> }

pub fn Tree.count(self) -> Int { @nodes.sum(node => node.members.size) }

// Returns the trees, with the largest first.
pub fn trees(places: [Place], rules: Rules) -> List<Tree> {
  proved require fates.is_drained(places)
  claim result.sum(tree => tree.nodes.sum(node => node.members.size)) == places.size

  folder = Folder { places, rules, forest: forest.of(places) }
  var all = folder.fold(folder.forest.outlets).map(outlets => folder.tree(outlets))
  all.sort_by(tree => -tree.count())
  if all.sum(tree => tree.count()) != places.size { panic("the trees' counts don't add up") }
  all
}

// Addresses that are folded as a whole: those of a loop, or else just one.
type Unit = List<Size>

type Folder { places: [Place], rules: Rules, forest: Forest }

// Builds one tree from outlets that were folded together. It works outward without recursion.
fn Folder.tree(self, outlets: [Unit]) -> Tree {
  outlet_size = outlets[0].size
  var nodes = List.filled_by(outlet_size, i => @node(outlets.map(outlet => outlet[i])))
  var at = 0
  while at < nodes.size {
    members = nodes[at].members
    open_ends = if nodes[at].form is :chain { members.last_items(1) } else { members[..] }
    incoming = open_ends.flat_map(member => @forest.feeders[member]).sorted()
    var feeders = @fold(incoming.map(address => Unit.filled(1, address)))
      .map(units => if units is [only] and @chain(only[0]) is some(chain) {
        chain
      } else {
        @node(units.map(unit => unit[0]))
      })

    feeders.sort_by(node => -node.flow)
    nodes[at].feeders = List.filled_by(feeders.size, i => nodes.size + i)
    nodes.append(feeders)
    at += 1
  }

  Tree { fate: @places[outlets[0][0]].fate, outlet_size, nodes }
}

fn Folder.node(self, take members: List<Size>) -> Node {
  flow = members.sum(member => @forest.upstream[member] + 1)
  Node {
    form: if members.size == 1 { :single } else { :fan },
    is_marked: @is_marked(members[0]),
    flow,
    members,
  }
}

// Folds similar addresses that reach `first` in single file, such as the pages of a crawler trap.
fn Folder.chain(self, first: Size) -> Node? {
  flow = @forest.upstream[first] + 1
  if flow < @rules.fan_size { return none }

  key = @key(first, :same_folder)
  var members: List<Size> = [first]
  while @forest.feeders[members[members.size - 1]] is [only] and @key(only, :same_folder) == key {
    members.push(only)
  }

  if members.size < @rules.fan_size { return none }
  Node { form: :chain, is_marked: @is_marked(first), flow, members }
}

fn Folder.is_marked(self, at: Size) -> Bool {
  @places[at].years_apart is some(years) and years >= @rules.gap_years
}

// Puts each unit in one group, which is a fan or else has only that unit.
fn Folder.fold(self, units: [Unit]) -> List<List<Unit>> {
  var groups = List<List<Unit>>(), loose = List<Unit>()
  for unit in units {
    if unit.any(at => @forest.upstream[at] >= hub_size) {
      groups.push([unit])
    } else {
      loose.push(unit)
    }
  }

  for way in Likeness.all {
    if loose.size < @rules.fan_size { break }
    alike = loose.group_by(unit => unit.map(at => @key(at, way)))
    loose.clear()
    for _, group in alike {
      if group.size >= @rules.fan_size { groups.push(group) } else { loose.extend(group) }
    }

    if loose.size <= crowd_size { break }
  }

  for unit in loose.sorted() { groups.push([unit]) }
  groups
}

// A fan is drawn with one fate, one status and one mark, so its members have to share them.
data FanKey { address: Text, fate: Fate, status: Int?, is_captured_later: Bool, is_marked: Bool }

fn Folder.key(self, at: Size, way: Likeness) -> FanKey {
  entry = @places[at].entry
  FanKey {
    address: way.key(entry.address),
    fate: @places[at].fate,
    status: if entry.evidence is :captured(capture) { some(capture.status) } else { none },
    is_captured_later: entry.evidence is :captured_later,
    is_marked: @is_marked(at),
  }
}
