// A paste is a run of inserts at consecutive positions under one parent. Under every policy, its
// nodes end up side by side in the source too, so only the first needs a search. That's because the
// places after a new node are the one beside it, and some of those that its own was preferred to.

part proofs/pastes

import ./markings { Marking, below, has_sound_children, is_root, shows }
import ./placement { Policy, is_before }
import ./spots { is_place, shown_before, spot }
import ./tree { TreePath }

// Returns the path just after this one, under the same parent. It can't be the root's.
pub fn next_sibling(path: [Int]) -> TreePath {
  claim result == beside(path)

  var next = copy path
  next[path.size - 1] += 1
  next
}

// The same, as proofs see it.
pub spec fn beside(path: [Int]) -> [Int] {
  last = path.last() else return path
  path.with_item_at(path.size - 1, last + 1)
}
