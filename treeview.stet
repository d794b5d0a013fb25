// Editable views of trees.

pub module

import ./marks
import ./tree
import ./views

pub type Tree<T: Owned> = tree.Tree<T>
pub type TreePath = tree.TreePath
pub type Edit<T: Owned> = tree.Edit<T>
pub type BadEdit = tree.BadEdit
pub type Reason = tree.Reason
pub type Role = views.Role
pub type Label<T: Owned> = views.Label<T>
pub type View<T: Owned> = views.View<T>

// Returns the view of a source. The root is always shown on its own, and role_of classifies each
// other node that isn't under a hidden one.
pub fn view<T: Owned + Copy>(source: Tree<T>, role_of: pure fn(Tree<T>) -> Role) -> View<T> {
  views.view_of(source, role_of)
}

// Returns the paths of the source nodes that a node of the view stands for, one for each value of
// its label. Returns none if the view has no node at that path.
pub fn source_paths<T: Owned + Copy>(
  source: Tree<T>,
  role_of: pure fn(Tree<T>) -> Role,
  view_path: [Int],
) -> List<TreePath>? {
  chain = try marks.find_chain(marks.mark(source, role_of), view_path)
  chain.paths()
}
