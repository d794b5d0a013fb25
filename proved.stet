// This file is only here for its proofs. A generic function is proved for the types that it's
// given, so this gives the package one whose values may hold a NaN, and so not be equal to
// themselves.
import ./treeview { BadEdit, Completion, Edit, Policy, Refusal, Role, Translation, Tree, ViewEdit }

pub data Reading { id: Int, level: F64 }

pub fn translate_readings(
  source: Tree<Reading>,
  role_of: pure fn(Tree<Reading>) -> Role,
  edits: [ViewEdit<Reading>],
  policy: Policy,
) -> Translation<Reading> fails Refusal {
  claim terminates

  treeview.translate(source, role_of, edits, policy)
}

pub fn translate_numbers(
  source: Tree<Int>,
  role_of: pure fn(Tree<Int>) -> Role,
  edits: [ViewEdit<Int>],
  policy: Policy,
) -> Translation<Int> fails Refusal {
  claim terminates

  treeview.translate(source, role_of, edits, policy)
}

pub fn complete_readings(
  source: Tree<Reading>,
  role_of: pure fn(Tree<Reading>) -> Role,
  edits: [ViewEdit<Reading>],
  policy: Policy,
) -> Completion<Reading> fails Refusal {
  claim terminates

  treeview.complete(source, role_of, edits, policy)
}

pub fn complete_numbers(
  source: Tree<Int>,
  role_of: pure fn(Tree<Int>) -> Role,
  edits: [ViewEdit<Int>],
  policy: Policy,
) -> Completion<Int> fails Refusal {
  claim terminates

  treeview.complete(source, role_of, edits, policy)
}

pub fn look_up_readings(
  source: Tree<Reading>,
  role_of: pure fn(Tree<Reading>) -> Role,
  edits: [Edit<Reading>],
  view_edits: [ViewEdit<Reading>],
  path: [Int],
) -> Bool fails BadEdit {
  claim terminates

  look_up(source, role_of, edits, view_edits, path)
}

pub fn look_up_numbers(
  source: Tree<Int>,
  role_of: pure fn(Tree<Int>) -> Role,
  edits: [Edit<Int>],
  view_edits: [ViewEdit<Int>],
  path: [Int],
) -> Bool fails BadEdit {
  claim terminates

  look_up(source, role_of, edits, view_edits, path)
}

// Makes the calls that translate doesn't make.
fn look_up<T: Owned + Copy>(
  source: Tree<T>,
  role_of: pure fn(Tree<T>) -> Role,
  edits: [Edit<T>],
  view_edits: [ViewEdit<T>],
  path: [Int],
) -> Bool fails BadEdit {
  edited = source.edited(edits)
  view = treeview.edited_view(treeview.view(source, role_of), view_edits)
  edited.get(path) is not none
    or view.get(path) is not none
    or treeview.source_paths(source, role_of, path) is not none
    or treeview.source_paths_of_each(source, role_of, [copy path]).size > 0
}
