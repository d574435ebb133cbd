// Folds similar addresses into counted fans, which gives the trees that the picture shows.
//
// The spec functions that this file's claims name are in trees.stet. All the others are only for
// the proofs, and are in proofs/, along with the lemmas.
part fans/folding, fans/growing
part proofs/fans, proofs/folding, proofs/growing

import time
import ./captures { Capture }
import ./drainage
import ./fates { Fate, Place }
import ./findings { Finding }
import ./forest { Forest, from_first_address, times_in, turned }
import ./likeness { Likeness }
import ./trees {
  Node, Rules, Tree, are_attached, are_joined, joins_distant_captures, needs_mark,
  start_with_outlet, times_in_nodes, times_in_trees,
}

// What it takes to fold the forest and grow its trees. Nothing changes it.
type TreeBuilder { places: [Place], rules: Rules, forest: Forest }

// Returns the trees, with the largest first.
pub fn trees(places: [Place], rules: Rules) -> List<Tree> {
  proved require fates.is_drained(places)

  // Every address is in the trees exactly once, and nothing else is. So their counts add up.
  claim every address: Size {
    times_in_trees(result, address) == Int(address < places.size)
  }

  claim result.sum(tree => tree.nodes.sum(node => node.members.size)) == places.size

  // Every ring, branch and chain is joined as its addresses really forward.
  claim every tree in result { tree.follows_redirects(places) }

  // Folding never gives an address another's fate or mark.
  claim every tree in result {
    every node in tree.nodes { node.is_truthful(tree.fate, places, rules) }
  }

  builder = TreeBuilder { places, rules, forest: forest.of(places) }
  groups = builder.fold(builder.forest.outlets)
  var all = groups.map(outlets => builder.tree(outlets))
  proof each_is_drawn_once(builder, groups, all)
  all.sort_by(tree => -tree.count())

  proof counts_add_up(all, places.size)
  all
}

// A node is marked just when its members' hops join captures that were made years apart.
pub proof fn marks_match_the_captures(
  all: [Capture],
  day: time.Date,
  error_pages: Set<Text>,
  rules: Rules,
) {
  claim if fates.on_day(all, day, error_pages) returns places
      and trees(places, rules) returns drawn {
    every tree in drawn {
      every node in tree.nodes {
        every at in node.members { node.is_marked == joins_distant_captures(places, at, rules) }
      }
    }
  }
}
