part of carets

// Once a node is in the place that a policy chose, that policy puts the next one beside it.
pub proof fn policy_goes_on<T: Owned>(
  policy: Policy,
  root: Marking<T>,
  view_path: [Int],
  path: [Int],
  node: Marking<T>,
) {
  require is_root(root), policy.chooses(root, view_path, path), node.value.role is :shown | :merged
  claim root.inserted(path, node) is some(after)
    and policy.chooses(after, beside(view_path), beside(path))

  next_is_a_place(root, view_path, path, node)
  if root.inserted(path, node) is some(after) {
    prove every other: TreePath {
      if is_place(after, other, beside(view_path)) and other != beside(path) {
        policy.prefers(beside(path), other)
      }
    } by {
      was_a_place(root, view_path, path, node, after, other)
      keeps_its_order(path, other)
    }
  }
}

// An insert that's deeper in the view than a position doesn't change that position's place.
pub proof fn policy_stays<T: Owned>(
  policy: Policy,
  root: Marking<T>,
  position: [Int],
  chosen: [Int],
  view_path: [Int],
  path: [Int],
  node: Marking<T>,
) {
  require policy.chooses(root, position, chosen), position.size < view_path.size
  require is_place(root, path, view_path), node.value.role is :shown | :merged
  claim root.inserted(path, node) is some(after) and policy.chooses(after, position, chosen)

  next_is_a_place(root, view_path, path, node)
  if root.inserted(path, node) is some(after) {
    higher_spots_stay(root, view_path, path, node, after, chosen)
    prove every other: TreePath {
      if is_place(after, other, position) { is_place(root, other, position) }
    } by {
      higher_spots_stay(root, view_path, path, node, after, other)
    }
  }
}

spec fn is_higher<T: Owned>(root: Marking<T>, path: [Int], view_path: [Int]) -> Bool {
  spot(root, path) is some(found) and found.path.size < view_path.size
}

proof fn higher_spots_stay<T: Owned>(
  root: Marking<T>,
  view_path: [Int],
  path: [Int],
  node: Marking<T>,
  after: Marking<T>,
  other: [Int],
) {
  require is_place(root, path, view_path), node.value.role is :shown | :merged
  require identical(root.inserted(path, node), some(after))
  claim if is_higher(root, other, view_path) or is_higher(after, other, view_path) {
    spot(after, other) == spot(root, other)
  }

  if view_path.size > 1 and other.size > 0 and 0 <= other[0] <= root.children.size {
    index = path[0]
    (child, changed) = (root.children[index], after.children[index])
    counts_with_child(root, index, changed, other[0])
    if spot(child, path[1..]) is some(inner) {
      next_is_a_place(child, inner.path, path[1..], node)
      prove shown_before(after, other[0]) == shown_before(root, other[0])
      higher_spots_stay(child, inner.path, path[1..], node, changed, other[1..])
    }
  }
}

// What a path was before a node was inserted at another.
spec fn unshifted(other: [Int], path: [Int]) -> [Int] {
  claim result.size == other.size
  claim every at, index in result { index == other[at] or 0 <= index < other[at] }

  if other.size == 0 or path.size == 0 { return other }
  if path.size == 1 {
    return if 0 <= path[0] < other[0] { [other[0] - 1] + other[1..] } else { other }
  }

  if other[0] == path[0] { [other[0]] + unshifted(other[1..], path[1..]) } else { other }
}

proof fn keeps_its_order(path: [Int], other: [Int]) {
  require not path.is_prefix_of(other), every index in path { index >= 0 }

  spec was = unshifted(other, path)
  claim (was == path) == (other == beside(path))
  claim is_before(path, was) == is_before(beside(path), other)
  claim is_before(was, path) == is_before(other, beside(path))

  if path.size > 1 and other.size > 0 and other[0] == path[0] {
    keeps_its_order(path[1..], other[1..])
  }
}

// The path beside a new node is a place for the position beside it.
proof fn next_is_a_place<T: Owned>(
  root: Marking<T>,
  view_path: [Int],
  path: [Int],
  node: Marking<T>,
) {
  require is_place(root, path, view_path), node.value.role is :shown | :merged
  claim every index in path { index >= 0 }
  claim root.inserted(path, node) is some(after)
    and after.value.role == root.value.role
    and below(after).size == below(root).size + (if view_path.size == 1 { 1 } else { 0 })
    and is_place(after, beside(path), beside(view_path))

  index = path[0]
  if path.size == 1 {
    if root.inserted(path, node) is some(after) {
      counts_with_sibling(root, index, node, after, index + 1)
      counts_with_sibling(root, index, node, after, after.children.size)
    }
  } else {
    child = root.children[index]
    if spot(child, path[1..]) is some(inner) {
      next_is_a_place(child, inner.path, path[1..], node)
      if child.inserted(path[1..], node) is some(changed) {
        counts_with_child(root, index, changed, index)
        counts_with_child(root, index, changed, root.children.size)
        prove beside(path)[1..] == beside(path[1..])
        prove is_place(root.with_child(index, changed), beside(path), beside(view_path))
      }
    }
  }
}

// Each place for the position beside a new node was a place for that node.
proof fn was_a_place<T: Owned>(
  root: Marking<T>,
  view_path: [Int],
  path: [Int],
  node: Marking<T>,
  after: Marking<T>,
  other: [Int],
) {
  require has_sound_children(root), is_place(root, path, view_path)
  require node.value.role is :shown | :merged, identical(root.inserted(path, node), some(after))
  require is_place(after, other, beside(view_path))
  claim is_place(root, unshifted(other, path), view_path) and not path.is_prefix_of(other)

  if path.size == 1 {
    was_among_siblings(root, view_path, path, node, after, other)
  } else if other.size == 1 or other[0] != path[0] {
    was_outside_the_child(root, view_path, path, node, after, other)
  } else {
    index = path[0]
    (child, changed) = (root.children[index], after.children[index])
    counts_with_child(root, index, changed, index)
    if spot(child, path[1..]) is some(inner) and spot(changed, other[1..]) is some(found) {
      next_is_a_place(child, inner.path, path[1..], node)
      if child.value.role == :merged {
        spots.spot_is_in_child(child, path[1..], inner.path, 0)
        spots.spot_is_in_child(changed, other[1..], found.path, 0)
        prove inner.path[0] == 0 and found.path[0] == 0
      }

      prove found.link == 0 and found.path == beside(inner.path) by {
        cases child.value.role, inner.path.size == 1
      }

      was_a_place(child, inner.path, path[1..], node, changed, other[1..])
      prove unshifted(other, path)[1..] == unshifted(other[1..], path[1..])
    }
  }
}

proof fn was_among_siblings<T: Owned>(
  root: Marking<T>,
  view_path: [Int],
  path: [Int],
  node: Marking<T>,
  after: Marking<T>,
  other: [Int],
) {
  require is_place(root, path, view_path), path.size == 1
  require node.value.role is :shown | :merged, identical(root.inserted(path, node), some(after))
  require is_place(after, other, beside(view_path))
  claim other[0] > path[0] and is_place(root, unshifted(other, path), view_path)

  prove beside(view_path) == [view_path[0] + 1]

  place_is_at_child(after, other, view_path[0] + 1)
  counts_with_sibling(root, path[0], node, after, other[0])
  counts_with_sibling(root, path[0], node, after, path[0])
  if other[0] < path[0] { counts_rise(after, other[0] + 1, path[0]) }
  prove other[0] > path[0]
  prove unshifted(other, path)[1..] == other[1..]
}

proof fn was_outside_the_child<T: Owned>(
  root: Marking<T>,
  view_path: [Int],
  path: [Int],
  node: Marking<T>,
  after: Marking<T>,
  other: [Int],
) {
  require is_place(root, path, view_path), path.size > 1
  require node.value.role is :shown | :merged, identical(root.inserted(path, node), some(after))
  require is_place(after, other, beside(view_path)), other.size == 1 or other[0] != path[0]
  claim is_place(root, other, view_path) and other[0] > path[0]

  index = path[0]
  changed = after.children[index]
  next_is_a_place(root, view_path, path, node)
  counts_with_child(root, index, changed, root.children.size)
  counts_with_child(root, index, changed, index)
  counts_with_child(root, index, changed, other[0])
  if view_path.size == 1 {
    place_is_at_child(root, path, view_path[0])
    place_is_at_child(after, other, view_path[0] + 1)
  } else {
    spots.spot_is_in_child(root, path, view_path, 0)
    spots.spot_is_in_child(after, other, beside(view_path), 0)
  }

  // So the node went into a wrapper, and the other place comes after that.
  prove view_path.size == 1 and other[0] > index
}

// A place for one of a node's visible children is just before a child, or inside a wrapper.
proof fn place_is_at_child<T: Owned>(node: Marking<T>, way: [Int], index: Int) {
  require is_place(node, way, [index])
  claim shown_before(node, way[0]) <= index <= below(node).size
  claim if way.size > 1 {
    node.children[way[0]].value.role == :dissolved and index <= shown_before(node, way[0] + 1)
  }

  if way.size > 1 {
    place_is_at_child(node.children[way[0]], way[1..], index - shown_before(node, way[0]))
  }
}

proof fn counts_rise<T: Owned>(node: Marking<T>, fewer: Int, more: Int) {
  require 0 <= fewer <= more <= node.children.size
  claim shown_before(node, fewer) <= shown_before(node, more)
}

proof fn counts_with_child<T: Owned>(
  node: Marking<T>,
  index: Int,
  changed: Marking<T>,
  count: Int,
) {
  require 0 <= index < node.children.size, 0 <= count <= node.children.size
  claim shown_before(node.with_child(index, changed), count)
    == shown_before(node, count)
      + if count > index { shows(changed).size - shows(node.children[index]).size } else { 0 }

  if count > 0 { counts_with_child(node, index, changed, count - 1) }
}

proof fn counts_with_sibling<T: Owned>(
  root: Marking<T>,
  index: Int,
  node: Marking<T>,
  after: Marking<T>,
  count: Int,
) {
  require identical(root.inserted([index], node), some(after)), node.value.role is :shown | :merged
  require 0 <= count <= after.children.size
  claim shown_before(after, count)
    == if count > index { shown_before(root, count - 1) + 1 } else { shown_before(root, count) }

  if count > 0 { counts_with_sibling(root, index, node, after, count - 1) }
}
