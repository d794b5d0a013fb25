part of spots

// What the view shows of a node's children, split at one of them.
pub proof fn split_at<T: Owned>(node: Marking<T>, index: Int) {
  require 0 <= index < node.children.size
  claim identical(
    below(node),
    node.children[..index].flat_map(shows)
      + shows(node.children[index])
      + node.children[index + 1..].flat_map(shows),
  )
  claim shown_before(node, index + 1)
    == shown_before(node, index) + shows(node.children[index]).size
}

// The view has the rest of a link's chain, and that chain's children, just where the link says.
pub proof fn link_is_in_view<T: Owned>(root: Marking<T>, path: [Int], view_path: [Int], link: Int) {
  require root.value.role != :hidden, is_sound(root), is_link(root, path, view_path, link)
  require path.size > 0 or root.value.role == :shown
  claim root.at(path) is some(node)
    and is_sound(node)
    and viewed(root).at(view_path) is some(seen)
    and link < seen.value.items.size
    and identical(seen.value.items[link..], shows(node)[0].value.items)
    and identical(seen.children, shows(node)[0].children)

  if path.size > 0 {
    child = root.children[path[0]]
    split_at(root, path[0])
    if path.size > 1 and spot(child, path[1..]) is some(inner) {
      link_is_in_view(child, path[1..], inner.path, inner.link)
    }
  }
}

// A visible child of a link is either the next link of its chain, or the first of a child's.
pub proof fn link_after<T: Owned>(
  root: Marking<T>,
  path: [Int],
  view_path: [Int],
  link: Int,
  node: Marking<T>,
  way: [Int],
  index: Int,
) {
  require is_link(root, path, view_path, link), identical(root.at(path), some(node))
  require path.size > 0 or root.value.role == :shown
  require spot(node, way) is some(found) and found.path == [index] and found.link == 0
  claim identical(root.at(path + way), node.at(way))
  claim spot(root, path + way) is some(joined)
    and if node.value.role == :shown {
      joined.path == view_path + [index] and joined.link == 0
    } else {
      joined.path == view_path and joined.link == link + 1
    }

  if path.size > 0 {
    child = root.children[path[0]]
    prove (path + way)[1..] == path[1..] + way
    if path.size > 1 and spot(child, path[1..]) is some(inner) {
      link_after(child, path[1..], inner.path, inner.link, node, way, index)
    }
  }
}
