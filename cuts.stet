// Works out the splits and joins that turn one view into another.
//
// Both views are written out, with a node for each value, which is marked as merged if its label
// goes on. A split or a join changes one of those marks and nothing else, so it takes one for each
// mark that differs.

part proofs/cuts, proofs/fewest, proofs/completing

import ./carrying { chained, has_labels, outcome, written_out }
import ./markings {
  Marking, bare, below, is_root, is_sound, looks_like, marking, same_but_for_cuts, same_nodes,
  shows, uncut, viewed,
}
import ./marks { Mark, Marked }
import ./outlines { after_edits, are_cuts }
import ./placement { Policy }
import ./shapes { Shape, shape }
import ./spots
import ./tree { Edit, Tree, TreePath }
import ./view_edits { Cut, ViewEdit }
import ./views { Outline, Role, Values, are_equal }

// Whether two views have equal values in the same order and nesting, however their chains are cut.
pub fn have_equal_values<T: Owned + Equal>(a: Marked<T>, b: Marked<T>) -> Bool {
  claim result == are_alike(shape(a), shape(b))

  a.value.value == b.value.value
    and a.children.size == b.children.size
    and every index, child in a.children { have_equal_values(child, b.children[index]) }
}

// Returns the splits and joins that cut a view's chains where the target's are. They come depth
// first, with a row's joins before its split. The two views can only differ in values and in cuts.
pub fn between<T: Owned>(view: Marked<T>, target: Marked<T>) -> List<ViewEdit<T>> {
  claim if can_be_cut_like(shape(view), shape(target)) {
    are_between(result, shape(view), shape(target), 1, [])
  }

  var path = TreePath(), cuts = List<ViewEdit<T>>()
  add_cuts(view, target, 1, edit path, edit cuts)
  cuts
}

// Once the earlier cuts are made, this node is the last of the first count values of the row at
// path.
fn add_cuts<T: Owned>(
  node: Marked<T>,
  target: Marked<T>,
  count: Int,
  edit path: TreePath,
  edit cuts: List<ViewEdit<T>>,
) {
  spec marked = shape(node)
  spec goal = shape(target)

  claim path == old path and (old cuts).is_prefix_of(cuts)
  claim if can_be_cut_like(marked, goal) {
    are_between(cuts[old cuts.size..], marked, goal, count, path)
  }

  if target.value.role == :merged {
    if node.value.role != :merged { cuts.push(:join(path)) }
    add_cuts(node.children[0], target.children[0], count + 1, edit path, edit cuts)
    return
  }

  if node.value.role == :merged { cuts.push(:split(path, count)) }
  spec earlier = cuts
  for index, child in node.children {
    invariant path == old path and earlier.is_prefix_of(cuts)
    invariant if can_be_cut_like(marked, goal) {
      are_between_children(cuts[earlier.size..], marked, goal, index, path)
    }

    path.push(index)
    add_cuts(child, target.children[index], 1, edit path, edit cuts)
    _ = path.pop()
  }
}

// Whether two views only differ in where their chains are cut. Their values have to be equal, or if
// they hold a NaN, identical.
pub spec fn have_same_values<T: Owned + Equal>(a: Outline<T>, b: Outline<T>) -> Bool {
  has_labels(a)
    and has_labels(b)
    and (are_alike(written_out(a), written_out(b))
      or identical(bare(written_out(a)), bare(written_out(b))))
}

// Whether these are the cuts between the views of two markings of one source.
pub spec fn are_missing<T: Owned + Equal>(
  cuts: [ViewEdit<T>],
  marks: Marking<T>,
  fresh: Marking<T>,
) -> Bool {
  only_differ_in_cuts(marks, fresh) and are_between(cuts, written(marks), written(fresh), 1, [])
}

// Whether some splits and joins would make one marking look like the other.
pub spec fn only_differ_in_cuts<T: Owned + Equal>(marks: Marking<T>, fresh: Marking<T>) -> Bool {
  are_alike(written(marks), written(fresh)) or same_but_for_cuts(marks, fresh)
}

// The view of a marked source, written out.
pub spec fn written<T: Owned>(root: Marking<T>) -> Marking<T> {
  proof carrying.view_has_labels(root)

  written_out(viewed(root))
}

// Whether two views that are written out have their nodes in the same places.
pub spec fn can_be_cut_like<T: Owned>(node: Marking<T>, target: Marking<T>) -> Bool {
  is_plain(node) and is_plain(target) and are_congruent(node, target)
}

// Whether two trees have equal values in the same places, whatever their roles.
pub spec fn are_alike<T: Owned + Equal>(a: Marking<T>, b: Marking<T>) -> Bool {
  a.value.value == b.value.value
    and a.children.size == b.children.size
    and every index, child in a.children { are_alike(child, b.children[index]) }
}

// How many nodes have another role than the target's node in the same place.
pub spec fn differences<T: Owned>(node: Marking<T>, target: Marking<T>) -> Int {
  claim result >= 0

  (if node.value.role == target.value.role { 0 } else { 1 })
    + differences_before(node, target, node.children.size)
}

// The same for a node's children before an index.
pub spec fn differences_before<T: Owned>(node: Marking<T>, target: Marking<T>, index: Int) -> Int {
  claim result >= 0

  if not 0 < index <= node.children.size { return 0 }
  last = index - 1
  differences_before(node, target, last)
    + if target.children.get(last) is some(inner) {
      differences(node.children[last], inner)
    } else {
      0
    }
}

// Whether there's just one cut for each of those nodes, in the order that they're written.
pub spec fn are_between<T: Owned>(
  cuts: [ViewEdit<T>],
  node: Marking<T>,
  target: Marking<T>,
  count: Int,
  path: [Int],
) -> Bool {
  decreases (node_count(node), node.children.size + 1)

  own = if node.value.role == target.value.role { 0 } else { 1 }
  cuts.size == differences(node, target)
    and (own == 0 or gives_role(cuts[0], target.value.role, count, path))
    and if target.value.role == :merged {
      node.children.size == 1 == target.children.size
        and are_between(cuts[own..], node.children[0], target.children[0], count + 1, path)
    } else {
      are_between_children(cuts[own..], node, target, node.children.size, path)
    }
}

// The same for a node's children before an index.
pub spec fn are_between_children<T: Owned>(
  cuts: [ViewEdit<T>],
  node: Marking<T>,
  target: Marking<T>,
  index: Int,
  path: [Int],
) -> Bool {
  decreases (node_count(node), max(index, 0))

  if cuts.size != differences_before(node, target, index) { return false }
  if not 0 < index <= min(node.children.size, target.children.size) { return index == 0 }
  last = index - 1
  split = differences_before(node, target, last)
  are_between_children(cuts[..split], node, target, last, path)
    and are_between(cuts[split..], node.children[last], target.children[last], 1, path + [last])
}

// Whether a cut gives this role to the last of the first so many values of the row at path.
pub spec fn gives_role<T: Owned>(cut: ViewEdit<T>, role: Role, count: Int, path: [Int]) -> Bool {
  if role == :merged {
    cut is :join(at) and at == path
  } else {
    cut is :split(at, kept) and at == path and kept == count
  }
}
