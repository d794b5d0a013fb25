// Finds the wrapper that a deletion or a move has left empty.
//
// A wrapper is empty if there's nothing under it but more wrappers. One that holds a hidden node
// isn't, since that node would be lost though the user deleted nothing that holds it.

part proofs/wrappers

import ./markings { Marking, bare, below, has_sound_children, is_root, is_sound, shows }
import ./marks { Marked }
import ./shapes { shape }
import ./spots
import ./tally { Cursor }
import ./tree { Edit, TreePath }

// Returns the path of the outermost empty wrapper that a source edit has just taken a node out of.
pub fn emptied_by<T: Owned>(made: Edit<T>, root: Cursor<T>) -> TreePath? {
  claim result == emptied(shape(root.node), made)

  var path = match made {
    :delete(origin) => copy origin[..origin.size - 1]
    :move(origin, place) => after_insert(copy origin[..origin.size - 1], place)
    :insert(_, _) | :update(_, _) => return none
  }

  depth = try steps_to_empty(root, path)
  path.truncate(depth)
  path
}

// Returns the path that a node has once another has been inserted at a place.
fn after_insert(take path: TreePath, place: [Int]) -> TreePath {
  claim result == shifted(old path, place)

  proof shifts_one_index(path, place)
  last = place.size - 1
  if last < path.size and path[..last] == place[..last] and place[last] <= path[last] {
    path[last] += 1
  }

  path
}

// Returns how many steps of a path lead to the first empty wrapper on it. It works from the inside
// out, so that no node is looked at twice however deeply the wrappers are nested.
// allow(deep-input): it goes no deeper than the source does.
fn steps_to_empty<T: Owned>(parent: Cursor<T>, path: [Int]) -> Int? {
  decreases path.size
  claim if result is some(steps) {
    0 < steps <= path.size and first_empty(shape(parent.node), path) == some(path[..steps])
  } else {
    first_empty(shape(parent.node), path) is none
  }

  child = parent.child(try path.first())
  if child.node.value.role == :hidden { return none }
  if path.size == 1 {
    return if is_empty(child, none) { 1 } else { none }
  }

  steps = try steps_to_empty(child, path[1..])
  if steps == 1 and is_empty(child, path[1]) { 1 } else { steps + 1 }
}

// Whether a node is an empty wrapper. Its child at the index known has been found to be one.
// allow(deep-input): it goes no deeper than the source does.
fn is_empty<T: Owned>(here: Cursor<T>, known: Int?) -> Bool {
  spec marked = shape(here.node)

  decreases (here.node.node_count(), 1)
  claim terminates
  claim if (every at, child in marked.children { at != known or is_empty_wrapper(child) }) {
    result == is_empty_wrapper(marked)
  }

  if here.node.value.role != :dissolved { return false }

  // The children that have been counted come last. If none of them has a row, they may be many
  // empty wrappers, which a long list mustn't pass again for each row that it takes out.
  (counted, rows) = here.leap(Int.max_value())
  proof if is_empty_wrapper(marked) { shows_nothing(marked, counted) }
  if rows > 0 { return false }
  are_empty(here, counted, here.node.children.size, known) and are_empty(here, 0, counted, known)
}

// The same for each of a node's children from start up to end.
// allow(deep-input): it goes no deeper than the source does.
fn are_empty<T: Owned>(parent: Cursor<T>, start: Size, end: Size, known: Int?) -> Bool {
  spec marked = shape(parent.node)

  require end <= parent.node.children.size
  decreases (parent.node.node_count(), 0)
  claim terminates
  claim result == every at in start..end { at == known or is_empty_wrapper(marked.children[at]) }

  for at in start..end {
    if at != known and not is_empty(parent.child(at), none) { return false }
  }

  true
}

// Whether a node is a wrapper with nothing under it but more wrappers.
pub spec fn is_empty_wrapper<T: Owned>(node: Marking<T>) -> Bool {
  node.value.role == :dissolved and every child in node.children { is_empty_wrapper(child) }
}

// The outermost empty wrapper that a source edit took a node out of, in the source after that edit.
pub spec fn emptied<T: Owned>(after: Marking<T>, made: Edit<T>) -> [Int]? {
  match made {
    :delete(origin) => first_empty(after, parent_of(origin))
    :move(origin, place) => first_empty(after, shifted(parent_of(origin), place))
    :insert(_, _) | :update(_, _) => none
  }
}

pub spec fn parent_of(path: [Int]) -> [Int] { path[..max(path.size - 1, 0)] }

// What a node's path becomes when another is inserted at a place.
pub spec fn shifted(path: [Int], place: [Int]) -> [Int] {
  if path.size == 0 or place.size == 0 { return path }
  if place.size == 1 {
    return if place[0] <= path[0] { [path[0] + 1] + path[1..] } else { path }
  }

  if place[0] == path[0] { [path[0]] + shifted(path[1..], place[1..]) } else { path }
}

// The path of the first empty wrapper on the way down a path, which stops at a hidden node.
pub spec fn first_empty<T: Owned>(root: Marking<T>, path: [Int]) -> [Int]? {
  index = try path.first()
  child = try root.children.get(index)
  if child.value.role == :hidden { return none }
  if is_empty_wrapper(child) { [index] } else { [index] + try first_empty(child, path[1..]) }
}
