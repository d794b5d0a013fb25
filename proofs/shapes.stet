part of shapes

pub proof fn has_one_tree<T: Owned>(a: Tree<T>, b: Tree<T>) {
  require identical(shape(a), shape(b))
  claim identical(a, b)

  prove every index in 0..a.children.size { identical(a.children[index], b.children[index]) } by {
    has_one_tree(a.children[index], b.children[index])
  }
}

// An edit finds the same nodes whatever their values are, so it can be made before or after a map.

pub proof fn at_then_map<T: Owned, U: Owned>(
  root: Shape<T>,
  path: [Int],
  convert: pure fn(T) -> U,
) {
  claim identical(root.map(convert).at(path), root.at(path).map(node => node.map(convert)))

  if path.size > 0 and root.children.get(path[0]) is some(child) {
    at_then_map(child, path[1..], convert)
  }
}

pub proof fn insert_then_map<T: Owned, U: Owned>(
  root: Shape<T>,
  path: [Int],
  node: Shape<T>,
  convert: pure fn(T) -> U,
) {
  claim identical(
    root.map(convert).inserted(path, node.map(convert)),
    root.inserted(path, node).map(after => after.map(convert)),
  )

  if path.size > 1 and root.children.get(path[0]) is some(child) {
    insert_then_map(child, path[1..], node, convert)
  }
}

pub proof fn splice_then_map<T: Owned, U: Owned>(
  root: Shape<T>,
  path: [Int],
  nodes: [Shape<T>],
  convert: pure fn(T) -> U,
) {
  claim identical(
    root.map(convert).spliced(path, nodes.map(node => node.map(convert))),
    root.spliced(path, nodes).map(after => after.map(convert)),
  )

  if path.size > 1 and root.children.get(path[0]) is some(child) {
    splice_then_map(child, path[1..], nodes, convert)
  }
}

pub proof fn remove_then_map<T: Owned, U: Owned>(
  root: Shape<T>,
  path: [Int],
  convert: pure fn(T) -> U,
) {
  claim identical(
    root.map(convert).removed(path),
    root.removed(path).map(after => after.map(convert)),
  )

  if path.size > 1 and root.children.get(path[0]) is some(child) {
    remove_then_map(child, path[1..], convert)
  }
}

pub proof fn update_then_map<T: Owned, U: Owned>(
  root: Shape<T>,
  path: [Int],
  value: T,
  convert: pure fn(T) -> U,
) {
  claim identical(
    root.map(convert).updated(path, convert(value)),
    root.updated(path, value).map(after => after.map(convert)),
  )

  if path.size > 0 and root.children.get(path[0]) is some(child) {
    update_then_map(child, path[1..], value, convert)
  }
}

pub proof fn at_joined<T: Owned>(root: Shape<T>, path: [Int], rest: [Int]) {
  claim identical(
    root.at(path + rest),
    if root.at(path) is some(node) { node.at(rest) } else { none },
  )

  if path.size > 0 and root.children.get(path[0]) is some(child) {
    at_joined(child, path[1..], rest)
  }
}

pub proof fn move_to_same_path<T: Owned>(root: Shape<T>, path: [Int]) {
  claim if root.removed(path) is some(rest) and root.at(path) is some(node) {
    identical(rest.inserted(path, node), some(root))
  }

  if path.size > 1 and root.children.get(path[0]) is some(child) {
    move_to_same_path(child, path[1..])
  }
}

pub proof fn last_update_counts<T: Owned>(root: Shape<T>, path: [Int], first: T, second: T) {
  require root.at(path) is not none
  claim root.at(path) is some(node) and identical(root.updated(path, node.value), some(root))
  claim root.updated(path, first) is some(once)
    and once.at(path) is some(node)
    and identical(node.value, first)
    and identical(once.updated(path, second), root.updated(path, second))

  if path.size > 0 {
    last_update_counts(root.children[path[0]], path[1..], first, second)
  }
}

pub proof fn last_replacement_counts<T: Owned>(
  root: Shape<T>,
  path: [Int],
  first: Shape<T>,
  second: Shape<T>,
) {
  require root.at(path) is not none
  claim root.at(path) is some(node) and identical(root.replaced(path, node), some(root))
  claim root.replaced(path, first) is some(once)
    and identical(once.at(path), some(first))
    and identical(once.replaced(path, second), root.replaced(path, second))

  if path.size > 0 {
    last_replacement_counts(root.children[path[0]], path[1..], first, second)
  }
}

pub proof fn child_is_replaced<T: Owned>(root: Shape<T>, path: [Int], index: Int, child: Shape<T>) {
  require root.at(path) is some(node) and 0 <= index < node.children.size
  claim root.at(path) is some(node)
    and identical(root.at(path + [index]), some(node.children[index]))
    and identical(
      root.replaced(path + [index], child),
      root.replaced(path, node.with_child(index, child)),
    )

  if path.size > 0 {
    child_is_replaced(root.children[path[0]], path[1..], index, child)
  }
}
