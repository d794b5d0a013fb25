// Says where a path of the source comes out in the view, in the words that claims use. None of this
// runs.

part proofs/spots, proofs/spots_edited, proofs/spots_recast

import ./markings { Marking, below, has_sound_children, is_sound, shows, viewed }
import ./marks { Mark }
import ./shapes { Shape }
import ./tree { TreePath }
import ./views { Outline, Values }

// A path of the view, and an index in the label there.
pub spec data Spot { path: List<Int>, link: Int }

// Where the view would have a shown node that was put at this path of the source. It's none if no
// node can be put there, or if it would be under a hidden one.
pub spec fn spot<T: Owned>(root: Marking<T>, path: [Int]) -> Spot? {
  claim if result is some(found) {
    found.link >= 0 and (found.path.size == 0) == (path.size == 0)
  }

  index = path.first() else return Spot { path: [], link: 0 }
  if not 0 <= index <= root.children.size { return none }
  before = shown_before(root, index)
  if path.size == 1 { return Spot { path: [before], link: 0 } }

  child = try root.children.get(index)
  inner = try spot(child, path[1..])
  match child.value.role {
    :hidden => none
    :shown => Spot { path: [before] + inner.path, link: inner.link }
    :dissolved => Spot { path: [before + inner.path[0]] + inner.path[1..], link: inner.link }
    :merged if inner.path.size == 1 => Spot { path: [before], link: inner.link + 1 }
    :merged => Spot { path: [before] + inner.path[1..], link: inner.link }
  }
}

// How many nodes the view has for a node's children before this index.
pub spec fn shown_before<T: Owned>(node: Marking<T>, index: Int) -> Int {
  require 0 <= index <= node.children.size

  node.children[..index].flat_map(shows).size
}

// Whether a node that's put at path would be at view_path, and not in the middle of a chain.
pub spec fn is_place<T: Owned>(root: Marking<T>, path: [Int], view_path: [Int]) -> Bool {
  path.size > 0 and spot(root, path) is some(found) and found.path == view_path and found.link == 0
}

// Whether the source has a node at path, whose value is at index link of the label at view_path. So
// it's false of a wrapper, of a hidden node and of all that's under one.
pub spec fn is_link<T: Owned>(root: Marking<T>, path: [Int], view_path: [Int], link: Int) -> Bool {
  spot(root, path) is some(found)
    and found.path == view_path
    and found.link == link
    and root.at(path) is some(node)
    and node.value.role is :shown | :merged
}

// Whether these are the paths of all the links at view_path, or none if the view has no node there.
pub spec fn are_links<T: Owned>(
  root: Marking<T>,
  found: List<TreePath>?,
  view_path: [Int],
) -> Bool {
  seen = viewed(root).at(view_path) else return found is none
  found is some(paths)
    and paths.size == seen.value.items.size
    and every link, path in paths { is_link(root, path, view_path, link) }
}

// The path that is_link is true of, if there is one.
pub spec fn link_path<T: Owned>(root: Marking<T>, view_path: [Int], link: Int) -> [Int]? {
  position = view_path.first() else return []
  index = child_showing(root, position, root.children.size)
  child = try root.children.get(index)
  rest = match child.value.role {
    :hidden => none
    :shown => link_path(child, view_path[1..], link)
    :dissolved => link_path(child, [position - shown_before(root, index)] + view_path[1..], link)
    :merged if view_path.size > 1 => link_path(child, [0] + view_path[1..], link)
    :merged => if link == 0 { link_path(child, [], 0) } else { link_path(child, [0], link - 1) }
  }

  [index] + try rest
}

// The last of a node's first so many children that doesn't come after a position in the view.
spec fn child_showing<T: Owned>(node: Marking<T>, position: Int, count: Int) -> Int {
  if not 0 < count <= node.children.size { return 0 }
  last = count - 1
  if shown_before(node, last) <= position { last } else { child_showing(node, position, last) }
}
