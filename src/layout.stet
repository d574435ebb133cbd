// Places a tree's nodes around its outlet, which is at (0, 0). Branches lie level on both sides, so
// that their labels can be read, and each has a band of rows to itself, so that none overlap.
import ./trees { Tree }

pub const row_height = 44
const end_radius = 18
const min_ring_radius = 46
const max_ring_half_width = 120

pub table Side | sign: Int {
  left         | -1
  right        | 1
}

// The level stretch that holds a node's label. `inner` and `outer` are distances from the middle.
pub data Branch { side: Side, inner: Int, outer: Int, y: Int }

// The ellipse that a loop's members are on.
pub data Ring { half_width: Int, half_height: Int }

// There's a branch for each node, and an end that isn't a loop has an empty one in the middle.
pub data Layout { branches: List<Branch>, ring: Ring?, left: Int, right: Int, half_height: Int }

// `widths` has the room that each node needs.
pub fn of(tree: Tree, widths: [Int]) -> Layout {
  require widths.size == tree.nodes.size

  rows = rows_needed(tree)
  is_loop = tree.fate is :endless
  (on_left, on_right) = if is_loop {
    clockwise(tree.outlet_size)
  } else {
    balanced(tree.nodes[0].feeders, rows)
  }

  var placer = Placer {
    rows,
    widths,
    branches: List.filled(rows.size, Branch { side: :left, inner: 0, outer: 0, y: 0 }),
  }

  // A ring has to reach the highest and lowest of its members, so their heights are found first.
  half_height = max(placer.height(on_left), placer.height(on_right)) / 2
  ring = if is_loop {
    some(ring_through(placer.heights(on_left, 0) + placer.heights(on_right, 0)))
  } else {
    none
  }

  middle = ring?.half_width else end_radius
  inner = if is_loop { middle + 18 } else { middle + bend(half_height) }
  placer.stack(on_left, :left, inner, 0)
  placer.stack(on_right, :right, inner, 0)

  for at in (if is_loop { 0 } else { 1 })..tree.nodes.size {
    branch = placer.branches[at]
    feeders = tree.nodes[at].feeders
    placer.stack(feeders, branch.side, branch.outer + bend(placer.height(feeders) / 2), branch.y)
  }

  Layout {
    left: placer.reach(:left, middle),
    right: placer.reach(:right, middle),
    half_height: max(half_height, ring?.half_height else 0),
    branches: placer.branches,
    ring,
  }
}

fn rows_needed(tree: Tree) -> List<Int> {
  var rows = List.filled(tree.nodes.size, 1)
  for at, node in reverse tree.nodes { rows[at] = max(1, node.feeders.sum(feeder => rows[feeder])) }
  rows
}

// A loop runs up the left side and down the right. Each side is listed from the top.
fn clockwise(count: Size) -> (List<Size>, List<Size>) {
  members: List<Size> = List.filled_by(count, at => at)
  half = count.ceil_div(2)
  (members[..half].reversed(), members[half..])
}

fn balanced(feeders: [Size], rows: [Int]) -> (List<Size>, List<Size>) {
  var on_left = List<Size>(), on_right = List<Size>(), lean = 0
  for feeder in feeders {
    if lean <= 0 {
      on_left.push(feeder)
      lean += rows[feeder]
    } else {
      on_right.push(feeder)
      lean -= rows[feeder]
    }
  }

  (on_left, on_right)
}

fn ring_through(heights: [Int]) -> Ring {
  farthest = heights.map(y => y.abs()).max() else panic("a loop has a member")
  half_height = max(min_ring_radius, farthest + row_height / 2)
  Ring { half_width: min(half_height, max_ring_half_width), half_height }
}

// The room for the curves that gather branches from up to this far above and below.
fn bend(half_height: Int) -> Int { min(24 + half_height / 3, 160) }

type Placer { rows: [Int], widths: [Int], branches: List<Branch> }

fn Placer.height(self, nodes: [Size]) -> Int { nodes.sum(at => @rows[at]) * row_height }

// The middle of each node's band, when the bands are stacked around `center`.
fn Placer.heights(self, nodes: [Size], center: Int) -> List<Int> {
  var top = center - @height(nodes) / 2, middles = List<Int>()
  for at in nodes {
    middles.push(top + @rows[at] * row_height / 2)
    top += @rows[at] * row_height
  }

  middles
}

// Branches that are stacked together are equally long, so that their markers line up.
fn Placer.stack(edit self, nodes: [Size], side: Side, inner: Int, center: Int) {
  width = nodes.map(at => @widths[at]).max() else return
  for i, y in @heights(nodes, center) {
    @branches[nodes[i]] = Branch { side, inner, outer: inner + width, y }
  }
}

fn Placer.reach(self, side: Side, at_least: Int) -> Int {
  var farthest = at_least
  for branch in @branches {
    if branch.side == side { farthest = max(farthest, branch.outer) }
  }

  farthest
}
