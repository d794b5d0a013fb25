part of wrappers

proof fn shifts_one_index(path: [Int], place: [Int]) {
  spec last = place.size - 1
  claim shifted(path, place)
    == if 0 <= last < path.size and path[..last] == place[..last] and place[last] <= path[last] {
      path.with_item_at(last, path[last] + 1)
    } else {
      path
    }

  if path.size > 0 and place.size > 1 { shifts_one_index(path[1..], place[1..]) }
}

proof fn shows_nothing<T: Owned>(node: Marking<T>, count: Int) {
  require is_empty_wrapper(node), 0 <= count <= node.children.size
  claim spots.shown_before(node, count) == 0

  if count > 0 {
    child = node.children[count - 1]
    shows_nothing(node, count - 1)
    shows_nothing(child, child.children.size)
  }
}

// Deleting an empty wrapper changes nothing in the view.
pub proof fn dropping_is_unseen<T: Owned>(root: Marking<T>, path: [Int]) {
  require has_sound_children(root), root.at(path) is some(node) and is_empty_wrapper(node)
  require path.size > 0, spots.spot(root, path) is not none
  claim root.removed(path) is some(after)
    and identical(after.value, root.value)
    and has_sound_children(after)
    and identical(below(after), below(root))

  index = path[0]
  child = root.children[index]
  spots.split_at(root, index)
  if path.size == 1 {
    shows_nothing(child, child.children.size)
  } else if child.removed(path[1..]) is some(changed) {
    dropping_is_unseen(child, path[1..])
    spots.child_shows(root, index, changed)
  }
}

pub proof fn first_empty_is_found<T: Owned>(root: Marking<T>, path: [Int]) {
  claim if first_empty(root, path) is some(found) {
    found.size > 0
      and found.is_prefix_of(path)
      and spots.spot(root, found) is not none
      and root.at(found) is some(node)
      and is_empty_wrapper(node)
  }

  if path.size > 0 and root.children.get(path[0]) is some(child) {
    first_empty_is_found(child, path[1..])
  }
}

pub proof fn emptied_is_found<T: Owned>(after: Marking<T>, made: Edit<T>) {
  claim if emptied(after, made) is some(found) {
    found.size > 0
      and spots.spot(after, found) is not none
      and after.at(found) is some(node)
      and is_empty_wrapper(node)
  }

  if made is :delete(origin) { first_empty_is_found(after, parent_of(origin)) }
  if made is :move(origin, place) {
    first_empty_is_found(after, shifted(parent_of(origin), place))
  }
}

// An empty wrapper that's found after an insert was on the same path before it.
pub proof fn insert_empties_nothing<T: Owned>(
  root: Marking<T>,
  path: [Int],
  place: [Int],
  node: Marking<T>,
) {
  require node.value.role != :dissolved
  claim if root.inserted(place, node) is some(after) {
    not is_empty_wrapper(after)
      and if first_empty(after, shifted(path, place)) is some(found) {
        0 < found.size <= path.size
          and root.at(path[..found.size]) is some(wrapper)
          and is_empty_wrapper(wrapper)
          and identical(after.at(found), some(wrapper))
      }
  }

  if place.size > 1 and root.children.get(place[0]) is some(child) {
    insert_empties_nothing(child, path.last_items(max(path.size - 1, 0)), place[1..], node)
  }

  if path.size > 0 and root.children.get(path[0]) is some(child) {
    first_empty_is_found(child, path[1..])
  }
}
