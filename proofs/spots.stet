part of spots

// What the view shows of a node's children, split at one of them.
pub proof fn split_at<T: Owned>(node: Marking<T>, index: Int) {
  require 0 <= index < node.children.size
  claim identical(
    below(node),
    node.children[..index].flat_map(shows)
      + shows(node.children[index])
      + node.children[index + 1..].flat_map(shows),
  )
  claim shown_before(node, index + 1)
    == shown_before(node, index) + shows(node.children[index]).size
}

// The view has the rest of a link's chain, and that chain's children, just where the link says.
pub proof fn link_is_in_view<T: Owned>(root: Marking<T>, path: [Int], view_path: [Int], link: Int) {
  require root.value.role != :hidden, is_sound(root), is_link(root, path, view_path, link)
  require path.size > 0 or root.value.role == :shown
  claim root.at(path) is some(node)
    and is_sound(node)
    and viewed(root).at(view_path) is some(seen)
    and link < seen.value.items.size
    and identical(seen.value.items[link..], shows(node)[0].value.items)
    and identical(seen.children, shows(node)[0].children)

  if path.size > 0 {
    child = root.children[path[0]]
    split_at(root, path[0])
    if path.size > 1 and spot(child, path[1..]) is some(inner) {
      link_is_in_view(child, path[1..], inner.path, inner.link)
    }
  }
}

// A visible child of a link is either the next link of its chain, or the first of a child's.
pub proof fn link_after<T: Owned>(
  root: Marking<T>,
  path: [Int],
  view_path: [Int],
  link: Int,
  node: Marking<T>,
  way: [Int],
  index: Int,
) {
  require is_link(root, path, view_path, link), identical(root.at(path), some(node))
  require path.size > 0 or root.value.role == :shown
  require spot(node, way) is some(found) and found.path == [index] and found.link == 0
  claim identical(root.at(path + way), node.at(way))
  claim spot(root, path + way) is some(joined)
    and if node.value.role == :shown {
      joined.path == view_path + [index] and joined.link == 0
    } else {
      joined.path == view_path and joined.link == link + 1
    }

  if path.size > 0 {
    child = root.children[path[0]]
    if path.size > 1 and spot(child, path[1..]) is some(inner) {
      link_after(child, path[1..], inner.path, inner.link, node, way, index)
    }
  }
}

// A spot that's at or under a node of the view is among those that its first step shows.
pub proof fn spot_is_in_child<T: Owned>(
  root: Marking<T>,
  path: [Int],
  view_path: [Int],
  link: Int,
) {
  require path.size > 0, view_path.size > 0
  require is_link(root, path, view_path, link)
    or (is_place(root, path, view_path) and view_path.size > 1)
  claim 0 <= path[0] < root.children.size
    and shown_before(root, path[0])
      <= view_path[0]
      < shown_before(root, path[0] + 1)
      <= below(root).size

  child = root.children[path[0]]
  if path.size > 1 and child.value.role == :dissolved and spot(child, path[1..]) is some(inner) {
    spot_is_in_child(child, path[1..], inner.path, inner.link)
  }
}

// Every place for a chain's child is under that chain's last node.
pub proof fn place_is_under_chain<T: Owned>(
  root: Marking<T>,
  last: [Int],
  view_path: [Int],
  link: Int,
  node: Marking<T>,
  place: [Int],
  index: Int,
) {
  require has_sound_children(root), is_link(root, last, view_path, link)
  require identical(root.at(last), some(node)), node.value.role == :shown
  require is_place(root, place, view_path + [index])
  claim last.is_prefix_of(place) and is_place(node, place[last.size..], [index])

  if last.size > 0 {
    spot_is_in_child(root, last, view_path, link)
    spot_is_in_child(root, place, view_path + [index], 0)

    // No two children show the same node, so both paths start with the same one.
    prove place[0] == last[0] and place.size > 1

    child = root.children[last[0]]
    if last.size > 1
        and spot(child, last[1..]) is some(inner)
        and spot(child, place[1..]) is some(other) {
      spot_is_in_child(child, place[1..], other.path, 0)
      place_is_under_chain(child, last[1..], inner.path, inner.link, node, place[1..], index)
    }
  }
}
