// Works out the splits and joins that turn one view into another.
//
// Both views are written out, with a node for each value, which is marked as merged if its label
// goes on. A split or a join changes one of those marks and nothing else, so it takes one for each
// mark that differs.
import ./marks { Marked }
import ./tree { TreePath }
import ./view_edits { ViewEdit }

// Whether two views have equal values in the same order and nesting, however their chains are cut.
pub fn have_equal_values<T: Owned + Equal>(a: Marked<T>, b: Marked<T>) -> Bool {
  a.value.value == b.value.value
    and a.children.size == b.children.size
    and every index, child in a.children { have_equal_values(child, b.children[index]) }
}

// Returns the splits and joins that cut a view's chains where the target's are. They come depth
// first, with a row's joins before its split. The two views can only differ in values and in cuts.
pub fn between<T: Owned>(view: Marked<T>, target: Marked<T>) -> List<ViewEdit<T>> {
  var path = TreePath(), cuts = List<ViewEdit<T>>()
  add_cuts(view, target, 1, edit path, edit cuts)
  cuts
}

// Once the earlier cuts are made, this node is in the row at path, and has count values up to it.
fn add_cuts<T: Owned>(
  node: Marked<T>,
  target: Marked<T>,
  count: Int,
  edit path: TreePath,
  edit cuts: List<ViewEdit<T>>,
) {
  if target.value.role == :merged {
    if node.value.role != :merged { cuts.push(:join(path)) }
    add_cuts(node.children[0], target.children[0], count + 1, edit path, edit cuts)
    return
  }

  if node.value.role == :merged { cuts.push(:split(path, count)) }
  for index, child in node.children {
    path.push(index)
    add_cuts(child, target.children[index], 1, edit path, edit cuts)
    _ = path.pop()
  }
}
