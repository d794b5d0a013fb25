// Finds the wrapper that a deletion or a move has left empty.
//
// A wrapper is empty if there's nothing under it but more wrappers. One that holds a hidden node
// isn't, since that node would be lost though the user deleted nothing that holds it.
import ./tally { Cursor }
import ./tree { Edit, TreePath }

// Returns the path of the outermost empty wrapper that a source edit has just taken a node out of.
pub fn emptied_by<T: Owned>(made: Edit<T>, root: Cursor<T>) -> TreePath? {
  var path = match made {
    :delete(origin) => copy origin[..origin.size - 1]
    :move(origin, place) => after_insert(copy origin[..origin.size - 1], place)
    :insert(_, _) | :update(_, _) => return none
  }

  depth = try steps_to_empty(root, path)
  path.truncate(depth)
  path
}

// Returns the path that a node has once another has been inserted at a place.
fn after_insert(take path: TreePath, place: [Int]) -> TreePath {
  last = place.size - 1
  if last < path.size and path[..last] == place[..last] and place[last] <= path[last] {
    path[last] += 1
  }

  path
}

// Returns how many steps of a path lead to the first empty wrapper on it. It works from the inside
// out, so that no node is looked at twice however deeply the wrappers are nested.
// allow(deep-input): it goes no deeper than the source does.
fn steps_to_empty<T: Owned>(parent: Cursor<T>, path: [Int]) -> Int? {
  child = parent.child(try path.first())
  if path.size == 1 {
    return if is_empty(child, none) { 1 } else { none }
  }

  steps = try steps_to_empty(child, path[1..])
  if steps == 1 and is_empty(child, path[1]) { 1 } else { steps + 1 }
}

// Whether a node is an empty wrapper. Its child at the index known has been found to be one.
// allow(deep-input): it goes no deeper than the source does.
fn is_empty<T: Owned>(here: Cursor<T>, known: Int?) -> Bool {
  if here.node.value.role != :dissolved { return false }

  // The children that have been counted come last. If none of them has a row, they may be many
  // empty wrappers, which a long list mustn't pass again for each row that it takes out.
  (counted, rows) = here.leap(Int.max_value())
  rows == 0
    and (every at in counted..here.node.children.size {
      at == known or is_empty(here.child(at), none)
    })
    and every at in 0..counted { at == known or is_empty(here.child(at), none) }
}
