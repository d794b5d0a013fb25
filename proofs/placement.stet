part of placement

// The ways to the places for a node's visible child at index, as a walk finds them, that start with
// a number below count.
spec fn places<T: Owned>(node: Marking<T>, count: Int, index: Int) -> [List<Int>] {
  if not 0 < count <= node.children.size + 1 { return [] }
  at = count - 1
  left = index - shown_before(node, at)
  inside = if at < node.children.size and node.children[at].value.role == :dissolved {
    under([at], places(node.children[at], node.children[at].children.size + 1, left))
  } else {
    []
  }

  places(node, at, index) + (if left == 0 { [[at]] } else { [] }) + inside
}

spec fn under(path: [Int], ways: [List<Int>]) -> [List<Int>] { ways.map(way => path + way) }

proof fn next_places<T: Owned>(node: Marking<T>, at: Int, index: Int, path: [Int]) {
  require 0 <= at <= node.children.size

  spec left = index - shown_before(node, at)
  claim under(path, places(node, at + 1, index))
    == under(path, places(node, at, index))
      + (if left == 0 { [path + [at]] } else { [] })
      + if node.children.get(at) is some(child) and child.value.role == :dissolved {
        under(path + [at], places(child, child.children.size + 1, left))
      } else {
        []
      }
}

// Once a walk has passed the position, there's no place left.
proof fn none_are_later<T: Owned>(node: Marking<T>, at: Int, count: Int, index: Int) {
  require 0 <= at < count <= node.children.size + 1
  claim shown_before(node, at) <= shown_before(node, count - 1)
  claim if index < shown_before(node, at) { places(node, count, index) == places(node, at, index) }

  last = count - 1
  if at < last { none_are_later(node, at, last, index) }

  if last < node.children.size {
    child = node.children[last]
    none_are_later(child, 0, child.children.size + 1, index - shown_before(node, last))
  }
}

// Until a walk reaches the position, there's no place yet.
proof fn none_are_earlier<T: Owned>(node: Marking<T>, count: Int, index: Int) {
  require 0 <= count <= node.children.size + 1
  require count == 0 or shown_before(node, min(count, node.children.size)) < index
  claim places(node, count, index).size == 0

  if count > 0 {
    at = count - 1
    if at < node.children.size {
      child = node.children[at]
      if child.value.role == :dissolved {
        none_are_earlier(child, child.children.size + 1, index - shown_before(node, at))
      }
    }

    none_are_earlier(node, at, index)
  }
}

proof fn place_in_wrapper<T: Owned>(node: Marking<T>, way: [Int], index: Int) {
  require way.size > 1
  claim is_place(node, way, [index])
    == (node.children.get(way[0]) is some(child)
      and child.value.role == :dissolved
      and is_place(child, way[1..], [index - shown_before(node, way[0])]))
}

proof fn finds_only_places<T: Owned>(node: Marking<T>, count: Int, index: Int) {
  claim every way in places(node, count, index) { is_place(node, way, [index]) and way[0] < count }

  if 0 < count <= node.children.size + 1 {
    at = count - 1
    left = index - shown_before(node, at)
    finds_only_places(node, at, index)
    if at < node.children.size and node.children[at].value.role == :dissolved {
      child = node.children[at]
      finds_only_places(child, child.children.size + 1, left)
      prove every way in places(child, child.children.size + 1, left) {
        is_place(node, [at] + way, [index])
      }
    }
  }
}

proof fn finds_each_place<T: Owned>(node: Marking<T>, count: Int, index: Int, way: [Int]) {
  require is_place(node, way, [index]), way[0] < count <= node.children.size + 1
  claim places(node, count, index).has(way)

  at = count - 1
  if way[0] < at {
    finds_each_place(node, at, index, way)
  } else if way.size > 1 {
    place_in_wrapper(node, way, index)
    child = node.children[at]
    left = index - shown_before(node, at)
    finds_each_place(child, child.children.size + 1, left, way[1..])
    prove [at] + way[1..] == way
  }
}

proof fn finds_places_in_order<T: Owned>(node: Marking<T>, count: Int, index: Int) {
  require 0 <= count <= node.children.size + 1

  spec found = places(node, count, index)
  claim every way in found { way.size > 0 and way[0] < count }
  claim every later in 0..found.size {
    every earlier in 0..later { is_before(found[earlier], found[later]) }
  }

  claim if count > 0 and 0 <= index <= shown_before(node, count - 1) { found.size > 0 }

  if count > 0 {
    at = count - 1
    finds_places_in_order(node, at, index)
    if at > 0 { spots.split_at(node, at - 1) }
    if at < node.children.size {
      child = node.children[at]
      finds_places_in_order(child, child.children.size + 1, index - shown_before(node, at))
    }
  }
}

// A walk finds all of the places and nothing else, in order.
proof fn finds_every_place<T: Owned>(node: Marking<T>, index: Int) {
  spec found = places(node, node.children.size + 1, index)
  claim every way in found { is_place(node, way, [index]) }
  claim every way: TreePath {
    if is_place(node, way, [index]) { found.has(way) }
  } by {
    finds_each_place(node, node.children.size + 1, index, way)
  }

  claim every later in 0..found.size {
    every earlier in 0..later { is_before(found[earlier], found[later]) }
  }

  claim if 0 <= index <= below(node).size { found.size > 0 }

  finds_only_places(node, node.children.size + 1, index)
  finds_places_in_order(node, node.children.size + 1, index)
}

// The best place under a chain's last node is the best in the whole source.
pub proof fn chooses_in_source<T: Owned>(
  policy: Policy,
  root: Marking<T>,
  chain: Chain,
  view_path: [Int],
  node: Marking<T>,
  way: [Int],
  index: Int,
) {
  require is_root(root), chain.is_at(root, view_path), identical(root.at(chain.last), some(node))
  require policy.chooses(node, [index], way)
  claim policy.chooses(root, view_path + [index], chain.last + way)

  link = chain.depths.size - 1
  spots.link_after(root, chain.last, view_path, link, node, way, index)
  prove every other: TreePath {
    if is_place(root, other, view_path + [index]) and other != chain.last + way {
      policy.prefers(chain.last + way, other)
    }
  } by {
    spots.place_is_under_chain(root, chain.last, view_path, link, node, other, index)
    rest = other[chain.last.size..]
    same_start_same_order(chain.last, way, rest)
  }
}

proof fn same_start_same_order(start: [Int], a: [Int], b: [Int]) {
  claim is_before(start + a, start + b) == is_before(a, b)

  if start.size > 0 { same_start_same_order(start[1..], a, b) }
}
