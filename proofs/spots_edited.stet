// An edit of the source at a spot makes the same edit of the view, and keeps the marks sound.

part of spots

pub proof fn insert_shows<T: Owned>(
  root: Marking<T>,
  path: [Int],
  view_path: [Int],
  node: Marking<T>,
) {
  require has_sound_children(root), is_place(root, path, view_path)
  require is_sound(node), node.value.role is :shown | :merged
  claim root.inserted(path, node) is some(after)
    and identical(after.value, root.value)
    and has_sound_children(after)
    and identical(viewed(root).inserted(view_path, shows(node)[0]), some(viewed(after)))

  index = path[0]
  if path.size == 1 {
    prove identical(root.children[..index] + root.children[index..], root.children)
    flat_map_join(root.children[..index], root.children[index..], shows)
  } else {
    child = root.children[index]
    if spot(child, path[1..]) is some(inner) {
      insert_shows(child, path[1..], inner.path, node)
      if child.inserted(path[1..], node) is some(changed) {
        child_shows(root, index, changed)
        prove is_sound(changed)
        prove identical(
          viewed(root).inserted(view_path, shows(node)[0]),
          some(viewed(root.with_child(index, changed))),
        ) by {
          cases child.value.role, inner.path.size == 1
        }
      }
    }
  }
}

pub proof fn remove_shows<T: Owned>(root: Marking<T>, path: [Int], view_path: [Int]) {
  require has_sound_children(root), path.size > 0, is_link(root, path, view_path, 0)
  claim root.removed(path) is some(after)
    and identical(after.value, root.value)
    and has_sound_children(after)
    and identical(viewed(root).removed(view_path), some(viewed(after)))

  index = path[0]
  split_at(root, index)
  if path.size > 1 {
    child = root.children[index]
    if spot(child, path[1..]) is some(inner) {
      remove_shows(child, path[1..], inner.path)
      if child.removed(path[1..]) is some(changed) {
        child_shows(root, index, changed)
        prove is_sound(changed)
        prove identical(
          viewed(root).removed(view_path),
          some(viewed(root.with_child(index, changed))),
        ) by {
          cases child.value.role, inner.path.size == 1
        }
      }
    }
  }
}

pub proof fn update_shows<T: Owned>(
  root: Marking<T>,
  path: [Int],
  view_path: [Int],
  link: Int,
  mark: Mark<T>,
) {
  require has_sound_children(root), is_link(root, path, view_path, link)
  require root.at(path) is some(node) and node.value.role == mark.role
  claim root.updated(path, mark) is some(after)
    and after.value.role == root.value.role
    and (path.size == 0 or identical(after.value, root.value))
    and has_sound_children(after)
    and is_relabeled(viewed(root), view_path, link, mark.value, viewed(after))

  if path.size > 0 {
    index = path[0]
    child = root.children[index]
    if spot(child, path[1..]) is some(inner) {
      update_shows(child, path[1..], inner.path, inner.link, mark)
      if child.updated(path[1..], mark) is some(changed) {
        child_update_shows(root, path, view_path, link, inner, changed, mark.value)
      }
    }
  }
}

// Whether one view is another with a new value at one link of one label.
pub spec fn is_relabeled<T: Owned>(
  before: Outline<T>,
  view_path: [Int],
  link: Int,
  value: T,
  after: Outline<T>,
) -> Bool {
  before.at(view_path) is some(seen)
    and 0 <= link < seen.value.items.size
    and identical(
      before.updated(view_path, Values { items: seen.value.items.with_item_at(link, value) }),
      some(after),
    )
}

proof fn child_update_shows<T: Owned>(
  root: Marking<T>,
  path: [Int],
  view_path: [Int],
  link: Int,
  inner: Spot,
  changed: Marking<T>,
  value: T,
) {
  require path.size > 0, is_link(root, path, view_path, link)

  spec child = root.children[path[0]]

  require is_sound(child), is_sound(changed), spot(child, path[1..]) == some(inner)
  require changed.value.role == child.value.role,
    path.size == 1 or identical(changed.value, child.value)
  require is_relabeled(viewed(child), inner.path, inner.link, value, viewed(changed))

  claim is_relabeled(
    viewed(root),
    view_path,
    link,
    value,
    viewed(root.with_child(path[0], changed)),
  )

  after = viewed(root.with_child(path[0], changed))
  child_shows(root, path[0], changed)
  if child.value.role == :dissolved {
    prove is_relabeled(viewed(root), view_path, link, value, after)
  } else {
    // The child shows one node, and the change is at or under that.
    prove view_path.size > 0 and view_path[0] == shown_before(root, path[0])
    prove shows(child).size == 1 and shows(changed).size == 1
    prove is_relabeled(shows(child)[0], view_path[1..], link, value, shows(changed)[0]) by {
      cases child.value.role, min(inner.path.size, 2)
    }

    prove identical(viewed(root).children[view_path[0]], shows(child)[0])
    prove identical(after, viewed(root).with_child(view_path[0], shows(changed)[0]))
  }
}

// An update that keeps a node's role leaves every node where it was in the view.
pub proof fn update_keeps_spots<T: Owned>(
  root: Marking<T>,
  path: [Int],
  mark: Mark<T>,
  after: Marking<T>,
  other: [Int],
) {
  require root.at(path) is some(node) and node.value.role == mark.role
  require identical(root.updated(path, mark), some(after))
  claim after.value.role == root.value.role and below(after).size == below(root).size
  claim spot(after, other) == spot(root, other)
  claim after.at(other).map(node => node.value.role) == root.at(other).map(node => node.value.role)

  if path.size > 0 {
    index = path[0]
    (child, changed) = (root.children[index], after.children[index])
    update_keeps_spots(
      child,
      path[1..],
      mark,
      changed,
      if other.size > 0 { other[1..] } else { [] },
    )
    child_shows(root, index, changed)
    if other.size > 0 and 0 <= other[0] <= root.children.size {
      same_before(root, index, changed, other[0])
    }
  }
}

proof fn same_before<T: Owned>(node: Marking<T>, index: Int, changed: Marking<T>, count: Int) {
  require 0 <= index < node.children.size, 0 <= count <= node.children.size
  require shows(changed).size == shows(node.children[index]).size
  claim shown_before(node.with_child(index, changed), count) == shown_before(node, count)

  if count > 0 { same_before(node, index, changed, count - 1) }
}

// Changing one child changes just its own part of the view.
pub proof fn child_shows<T: Owned>(node: Marking<T>, index: Int, changed: Marking<T>) {
  require 0 <= index < node.children.size

  spec earlier = node.children[..index].flat_map(shows)
  spec later = node.children[index + 1..].flat_map(shows)
  claim identical(below(node), earlier + shows(node.children[index]) + later)
  claim identical(below(node.with_child(index, changed)), earlier + shows(changed) + later)

  after = node.with_child(index, changed)
  split_at(node, index)
  split_at(after, index)
  prove identical(after.children[..index], node.children[..index])
  prove identical(after.children[index + 1..], node.children[index + 1..])
}
