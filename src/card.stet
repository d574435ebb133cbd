// Draws one tree on a card, under a heading that names its end and gives its count.
import markup
import math { pi, tau }
import ./labels { Label }
import ./layout { Branch, Layout, Ring }
import ./shapes { moved }
import ./style { Font }
import ./trees { Node, Tree }

// All lengths are in pixels.
const padding = 16

// The heading has the fate's symbol, then a title above a subtitle, and at the right the count.
// Text is placed by its baseline, from the card's top.
const heading_height = 58
const symbol_room = 36  // The symbol, and the gap after it.
const title_y = 26
const subtitle_y = 42
const count_gap = 24  // The least that's left between the titles and the count.
const count_y = 35

// A node's label is this far from its marker, and leaves room for an arrow at its other end.
const marker_gap = 9
const arrow_room = 17

// The room that the marker of a single address takes.
const dot_size = 5

pub data Card { width: Int, height: Int, markup: Html }

// `words` has a label for each of the tree's nodes.
pub fn of(tree: Tree, words: [Label]) -> Card {
  plan = layout.of(tree, List.filled_by(words.size, at => room_for(tree.nodes[at], words[at])))
  is_bare = plan.ring is none and tree.nodes.size == 1
  (title, subtitle) = heading(tree, words[0])
  count = tree.count().with_commas()
  heading_width = symbol_room
    + max(Font.card_title.width(title), Font.detail.width(subtitle))
    + count_gap
    + Font.card_count.width(count)
  width = max(heading_width, plan.left + plan.right) + 2 * padding
  height = heading_height + if is_bare { 0 } else { 2 * plan.half_height + padding }
  drawing: Html = if is_bare {
    ""
  } else {
    moved(
      (width + plan.left - plan.right) / 2,
      heading_height + plan.half_height,
      Artist { tree, words, plan }.drawing(),
    )
  }

  symbol = moved(padding + shapes.symbol_radius, heading_height / 2, shapes.symbol(tree.fate))
  title_x = padding + symbol_room
  markup: Html = """
    <g class='{tree.fate.name}'><rect class='card' width='{width}' height='{height}' rx='10'/>
    <g><title>{words[0].tooltip}</title>{symbol}
    <text class='title' x='{title_x}' y='{title_y}'>{title}</text><text class='detail' x='{title_x}' y='{subtitle_y}'>{subtitle}</text></g>
    <text class='count' x='{width - padding}' y='{count_y}'>{count}</text>
    {drawing}</g>
    """
  Card { width, height, markup }
}

fn heading(tree: Tree, end: Label) -> (Text, Text) {
  if tree.fate is not :endless { return (end.name, end.detail) }
  loops = tree.nodes[0].members.size
  hops = tree.outlet_size.with_noun("hop", "hops")
  (end.name, if loops == 1 { "a loop of {hops}" } else { "{loops.with_commas()} loops of {hops}" })
}

fn room_for(node: Node, label: Label) -> Int {
  below = Font.detail.width(label.detail)
    + if node.is_marked { Font.detail.width(" · {label.gap}") } else { 0 }
  max(Font.node_name.width(label.name), below) + arrow_room + marker_gap + marker_size(node)
}

fn marker_size(node: Node) -> Int {
  if node.form is :single { dot_size } else { shapes.fan_length }
}

// A line grows with the number of addresses that drain through it.
fn thickness(flow: Int) -> F64 { min(1.4 + 0.7 * F64(flow).ln(), 6.0) }

// Draws `path` for this flow, with an arrow that points inward from the inner end of `branch`.
fn stream(path: Str, flow: Int, branch: Branch) -> Html {
  (width, sign) = (thickness(flow), branch.side.sign)
  arrow = moved(sign * (branch.inner + 4), branch.y, shapes.arrow(90 + sign * 90, width))
  "<path class='hop' stroke-width='{width.to_fixed(1)}' d='{path}'/>{arrow}"
}

fn hop_class(node: Node) -> Str {
  if node.is_marked { "marked" } else { "plain" }
}

type Artist { tree: read Tree, words: [Label], plan: read Layout }

fn Artist.drawing(self) -> Html {
  var out: Html = ""
  for at, node in reverse @tree.nodes {
    for feeder in node.feeders { out.add(@branch(feeder, @plan.branches[at])) }
  }

  some(ring) = @plan.ring else return "{out}{@end()}"
  for at in 0..@tree.outlet_size { out.add(@ring_hop(at, ring)) }
  for at in 0..@tree.outlet_size { out.add(@ring_member(at, ring)) }
  out
}

// The hop runs from the node's marker, under its name, to the outer end of the branch that it
// feeds.
fn Artist.branch(self, at: Size, onto: Branch) -> Html {
  (node, branch) = (@tree.nodes[at], @plan.branches[at])
  sign = branch.side.sign
  (start, inner, finish) =
    (sign * (branch.outer - marker_size(node)), sign * branch.inner, sign * onto.outer)
  middle = (inner + finish) / 2
  marker = match node.form {
    :single => shapes.dot()
    :fan => shapes.fan(node.members.size, sign)
    :chain => shapes.beads(sign)
  }

  line = stream(
    "M{start} {branch.y}H{inner}C{middle} {branch.y} {middle} {onto.y} {finish} {onto.y}",
    node.flow,
    branch,
  )
  label = @label(at, start - sign * marker_gap, ends_there: sign > 0, spread: 5)
  "<g class='{hop_class(node)}'>{@tooltip(at)}{line}{moved(start, branch.y, marker)}{label}</g>\n"
}

fn Artist.tooltip(self, at: Size) -> Html { "<title>{@words[at].tooltip}</title>" }

// `spread` moves the label's two lines apart, to let a hop run between them.
fn Artist.label(self, at: Size, x: Int, ends_there: Bool, spread: Int) -> Html {
  (label, y) = (@words[at], @plan.branches[at].y)
  gap: Html = if label.gap.is_empty() { "" } else { " · <tspan class='gap'>{label.gap}</tspan>" }
  is_bold = at < @tree.outlet_size or @tree.nodes[at].form is not :single
  """
    <g text-anchor='{if ends_there { "end" } else { "start" }}'>
    <text class='name' font-weight='{if is_bold { "bold" } else { "normal" }}' x='{x}' y='{y - 2 - spread}'>{label.name}</text>
    <text class='detail' x='{x}' y='{y + 10 + spread}'>{label.detail}{gap}</text></g>
    """
}

fn Artist.end(self) -> Html {
  "<g>{@tooltip(0)}{halo(@tree.nodes[0], 14)}{shapes.symbol(@tree.fate)}</g>"
}

// Ripples show that an end, or a loop's member, stands for several addresses.
fn halo(node: Node, radius: Int) -> Html {
  if node.members.size == 1 { return "" }
  "<circle class='ripple' r='{radius + 7}'/><circle class='ripple' r='{radius + 3}'/>"
}

// Where a loop's member is on its ring, in radians. It grows clockwise, from the bottom.
fn Artist.angle(self, at: Size, ring: Ring) -> F64 {
  branch = @plan.branches[at]
  from_bottom = (F64(branch.y) / F64(ring.half_height)).acos()
  if branch.side is :left { from_bottom } else { tau - from_bottom }
}

fn point_on(ring: Ring, angle: F64) -> (Int, Int) {
  (rounded(-F64(ring.half_width) * angle.sin()), rounded(F64(ring.half_height) * angle.cos()))
}

fn rounded(value: F64) -> Int {
  value.round().to_int() else panic("a ring's geometry is finite")
}

// The hop is drawn as two arcs, since one arc can't go all the way around.
fn Artist.ring_hop(self, at: Size, ring: Ring) -> Html {
  from = @angle(at, ring)
  to = if at + 1 < @tree.outlet_size { @angle(at + 1, ring) } else { @angle(0, ring) + tau }
  halfway = (from + to) / 2.0
  ((x0, y0), (x1, y1), (x2, y2)) =
    (point_on(ring, from), point_on(ring, halfway), point_on(ring, to))
  direction = (-F64(ring.half_height) * halfway.sin()).atan2(-F64(ring.half_width) * halfway.cos())
  arrow = moved(x1, y1, shapes.arrow(rounded(direction * 180.0 / pi), 3.0))
  arc = "A{ring.half_width} {ring.half_height} 0 0 1"
  line: Html = "<path class='hop' stroke-width='3' d='M{x0} {y0}{arc} {x1} {y1}{arc} {x2} {y2}'/>"
  "<g class='{hop_class(@tree.nodes[at])}'>{line}{arrow}</g>\n"
}

// Its feeders gather on a stem, which runs under its name to the ring.
fn Artist.ring_member(self, at: Size, ring: Ring) -> Html {
  (node, branch) = (@tree.nodes[at], @plan.branches[at])
  sign = branch.side.sign
  (x, _) = point_on(ring, @angle(at, ring))
  is_fed = not node.feeders.is_empty()
  stem: Html = if is_fed {
    stream("M{sign * branch.outer} {branch.y}H{x}", node.flow - node.members.size, branch)
  } else {
    "<path class='ribs' d='M{sign * (branch.inner + 8)} {branch.y}H{x}'/>"
  }

  marker = moved(x, branch.y, "{halo(node, 5)}<circle class='solid' r='6'/>")
  label =
    @label(at, sign * (branch.inner + 14), ends_there: sign < 0, spread: if is_fed { 5 } else { 0 })
  "<g>{@tooltip(at)}{stem}{marker}{label}</g>\n"
}
