// A caret remembers where the next row of a paste goes in the source.
//
// Under every policy, a paste's rows end up side by side in the source too, so only the first needs
// a search among the parent's places. That's because the places after a new node are the one beside
// it, and some of those that its own was preferred to, and an insert under a row changes none of
// them.

part proofs/carets

import ./markings { Marking, below, has_sound_children, is_root, shows }
import ./placement { Policy, is_before }
import ./shapes { further }
import ./spots { is_place, shown_before, spot }
import ./tree { TreePath }

// A position in the view, and the place that the policy chooses for it.
pub data Caret { view_path: TreePath, place: TreePath }

// Returns the caret that follows a row that has just been inserted.
pub fn Caret.after(take view_path: TreePath, take place: TreePath) -> Caret {
  Caret { view_path: next_sibling(view_path), place: next_sibling(place) }
}

// Whether a path of the view is under the row that was pasted just before the caret.
pub fn Caret.last_row_holds(self, path: [Int]) -> Bool {
  last = @view_path.size - 1
  path.size > @view_path.size
    and path[..last] == @view_path[..last]
    and path[last] == @view_path[last] - 1
}

// Returns the path just after this one, under the same parent. It can't be the root's.
fn next_sibling(take path: TreePath) -> TreePath {
  claim result == beside(old path)

  path[path.size - 1] += 1
  path
}

// The same, as proofs see it.
pub spec fn beside(path: [Int]) -> [Int] { further(path, 1) }
