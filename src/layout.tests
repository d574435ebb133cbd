import ./captures { Capture }
import ./fans
import ./fates
import ./helpers { Reply, capture_each_page, date, redirect }

fn trees_of(all: [Capture]) -> List<Tree> {
  fans.trees(fates.on_day(all, date("2010-01-01")), trees.Rules { fan_size: 4, gap_years: 2 })
}

fn layout_of(hops: [(Str, Str)]) -> Layout {
  tree = trees_of(hops.map(((from, to)) => redirect(from, "2001-01-01", to)))[0]
  of(tree, List.filled(tree.nodes.size, 100))
}

test "branches come in from both sides" {
  layout = layout_of([("/a", "/"), ("/b", "/"), ("/c", "/")])
  expect layout.branches[1..].map(branch => (branch.side, branch.y))
    == [(:left, -22), (:right, 0), (:left, 22)]
  expect layout.ring is none
}

test "a loop runs clockwise" {
  layout = layout_of([("/a", "/b"), ("/b", "/c"), ("/c", "/a")])
  expect layout.branches.map(branch => (branch.side, branch.y))
    == [(:left, 22), (:left, -22), (:right, 0)]
  expect layout.ring == Ring { half_width: 46, half_height: 46 }
}

fn overlap(a: Branch, b: Branch) -> Bool {
  a.side == b.side and (a.y - b.y).abs() < row_height and a.inner < b.outer and b.inner < a.outer
}

test "branches point inward, stay in bounds and never overlap" (
  replies: [Reply; 24],
  widths: [u8; 24],
) {
  all = capture_each_page(replies.map(reply => (2001, reply)))
  for tree in trees_of(all) {
    layout = of(tree, widths[..tree.nodes.size].map(width => Int(width)))
    for at, branch in layout.branches {
      expect branch.outer <= if branch.side is :left { layout.left } else { layout.right }
      expect not layout.branches[..at].any(other => overlap(branch, other))
      for feeder in tree.nodes[at].feeders {
        outside = layout.branches[feeder]
        expect outside.inner > branch.outer and outside.outer - outside.inner >= widths[feeder]
        expect outside.y.abs() + row_height / 2 <= layout.half_height
      }

      if layout.ring is some(ring) and at < tree.outlet_size {
        expect branch.y.abs() < ring.half_height and branch.inner > ring.half_width
      }
    }
  }
}
