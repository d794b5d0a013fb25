// Editable views of trees.

pub module

import ./tree

pub type Tree<T: Owned> = tree.Tree<T>
pub type TreePath = tree.TreePath
pub type Edit<T: Owned> = tree.Edit<T>
pub type BadEdit = tree.BadEdit
pub type Reason = tree.Reason
