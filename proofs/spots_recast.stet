// Each value in the view has just one link, and giving that another role splits or joins its row.

part of spots

pub proof fn link_is_found<T: Owned>(root: Marking<T>, path: [Int], view_path: [Int], link: Int) {
  require has_sound_children(root), is_link(root, path, view_path, link)
  claim link_path(root, view_path, link) == some(path)

  if path.size > 0 {
    child = root.children[path[0]]
    spot_is_in_child(root, path, view_path, link)
    child_is_found(root, view_path[0], root.children.size, path[0])
    if path.size > 1 and spot(child, path[1..]) is some(inner) {
      spot_is_in_child(child, path[1..], inner.path, inner.link)
      link_is_found(child, path[1..], inner.path, inner.link)
      prove link_path(root, view_path, link) == some([path[0]] + path[1..]) by {
        cases child.value.role, inner.path.size == 1
      }
    }
  }
}

pub proof fn links_are_unique<T: Owned>(
  root: Marking<T>,
  a: List<TreePath>?,
  b: List<TreePath>?,
  view_path: [Int],
) {
  require has_sound_children(root), are_links(root, a, view_path), are_links(root, b, view_path)
  claim a == b

  if a is some(first) and b is some(second) {
    prove every link, path in first { path == second[link] } by {
      // Both are the one path that link_path gives.
      link_is_found(root, path, view_path, link)
      link_is_found(root, second[link], view_path, link)
    }
  }
}

proof fn child_is_found<T: Owned>(node: Marking<T>, position: Int, count: Int, index: Int) {
  require 0 <= index < count <= node.children.size
  require shown_before(node, index) <= position < shown_before(node, index + 1)
  claim child_showing(node, position, count) == index and position < shown_before(node, count)

  if index < count - 1 { child_is_found(node, position, count - 1, index) }
}

proof fn some_child_shows<T: Owned>(node: Marking<T>, position: Int, count: Int) {
  require 0 <= count <= node.children.size, 0 <= position < shown_before(node, count)

  spec index = child_showing(node, position, count)
  claim 0 <= index < count and shown_before(node, index) <= position < shown_before(node, index + 1)

  if position < shown_before(node, count - 1) { some_child_shows(node, position, count - 1) }
}

pub proof fn has_a_link<T: Owned>(root: Marking<T>, view_path: [Int], link: Int) {
  require has_sound_children(root), view_path.size > 0 or root.value.role is :shown | :merged
  require viewed(root).at(view_path) is some(seen) and 0 <= link < seen.value.items.size
  claim link_path(root, view_path, link) is some(path) and is_link(root, path, view_path, link)

  if view_path.size > 0 {
    some_child_shows(root, view_path[0], root.children.size)
    index = child_showing(root, view_path[0], root.children.size)
    child = root.children[index]
    split_at(root, index)
    left = view_path[0] - shown_before(root, index)
    prove identical(viewed(root).at(view_path), shows(child)[left].at(view_path[1..]))

    inner: Spot = match child.value.role {
      :dissolved => Spot { path: [left] + view_path[1..], link }
      :merged if view_path.size > 1 => Spot { path: [0] + view_path[1..], link }
      :merged if link > 0 => Spot { path: [0], link: link - 1 }
      else => Spot { path: view_path[1..], link }
    }

    prove viewed(child).at(inner.path) is some(seen) and inner.link < seen.value.items.size by {
      cases child.value.role, view_path.size > 1
    }

    has_a_link(child, inner.path, inner.link)
    if link_path(child, inner.path, inner.link) is some(rest) {
      prove link_path(root, view_path, link) == some([index] + rest)
      prove ([index] + rest)[1..] == rest
      prove is_link(root, [index] + rest, view_path, link) by {
        cases child.value.role, view_path.size > 1
      }
    }
  }
}

// A link's new role changes the view from that link on, and nowhere else.
pub proof fn recast_shows<T: Owned>(
  root: Marking<T>,
  path: [Int],
  view_path: [Int],
  link: Int,
  node: Marking<T>,
) {
  require has_sound_children(root), path.size > 0, is_link(root, path, view_path, link)
  require root.at(path) is some(was) and identical(was.children, node.children)
  require is_sound(node), node.value.role is :shown | :merged
  claim root.updated(path, node.value) is some(after)
    and identical(after.value, root.value)
    and has_sound_children(after)
    and goes_on_as(viewed(root), view_path, link, shows(node)[0], viewed(after))

  index = path[0]
  child = root.children[index]
  if path.size == 1 {
    child_shows(root, index, node)
    prove identical(viewed(root).children[view_path[0]], shows(child)[0])
    prove identical(
      viewed(root.with_child(index, node)),
      viewed(root).with_child(view_path[0], shows(node)[0]),
    )
  } else if spot(child, path[1..]) is some(inner) {
    recast_shows(child, path[1..], inner.path, inner.link, node)
    if child.updated(path[1..], node.value) is some(changed) {
      child_recast_shows(root, path, view_path, link, inner, changed, shows(node)[0])
    }
  }
}

// Whether one view is another, with a new rest for one row from a link on.
pub spec fn goes_on_as<T: Owned>(
  before: Outline<T>,
  view_path: [Int],
  link: Int,
  rest: Outline<T>,
  after: Outline<T>,
) -> Bool {
  before.at(view_path) is some(seen)
    and 0 <= link < seen.value.items.size
    and identical(
      before.replaced(view_path, Shape {
        value: Values { items: seen.value.items[..link] + rest.value.items },
        children: rest.children,
      }),
      some(after),
    )
}

proof fn child_recast_shows<T: Owned>(
  root: Marking<T>,
  path: [Int],
  view_path: [Int],
  link: Int,
  inner: Spot,
  changed: Marking<T>,
  rest: Outline<T>,
) {
  require path.size > 1, is_link(root, path, view_path, link)

  spec child = root.children[path[0]]

  require is_sound(child), has_sound_children(changed), spot(child, path[1..]) == some(inner)
  require identical(changed.value, child.value)
  require goes_on_as(viewed(child), inner.path, inner.link, rest, viewed(changed))

  claim is_sound(changed)
  claim goes_on_as(viewed(root), view_path, link, rest, viewed(root.with_child(path[0], changed)))

  after = viewed(root.with_child(path[0], changed))
  child_shows(root, path[0], changed)
  prove below(changed).size == below(child).size
  if child.value.role == :dissolved {
    prove goes_on_as(viewed(root), view_path, link, rest, after)
  } else {
    prove view_path.size > 0 and view_path[0] == shown_before(root, path[0])
    prove shows(child).size == 1 and shows(changed).size == 1
    prove goes_on_as(shows(child)[0], view_path[1..], link, rest, shows(changed)[0]) by {
      cases child.value.role, min(inner.path.size, 2)
    }

    prove identical(viewed(root).children[view_path[0]], shows(child)[0])
    prove identical(after, viewed(root).with_child(view_path[0], shows(changed)[0]))
  }
}
