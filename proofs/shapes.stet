part of shapes

pub proof fn has_one_tree<T: Owned>(a: Tree<T>, b: Tree<T>) {
  require identical(shape(a), shape(b))
  claim identical(a, b)

  prove every index in 0..a.children.size { identical(a.children[index], b.children[index]) } by {
    has_one_tree(a.children[index], b.children[index])
  }
}

// An edit finds the same nodes whatever their values are, so it can be made before or after a map.

pub proof fn at_then_map<T: Owned, U: Owned>(
  root: Shape<T>,
  path: [Int],
  convert: pure fn(T) -> U,
) {
  claim identical(root.map(convert).at(path), root.at(path).map(node => node.map(convert)))

  if path.size > 0 and root.children.get(path[0]) is some(child) {
    at_then_map(child, path[1..], convert)
  }
}

pub proof fn insert_then_map<T: Owned, U: Owned>(
  root: Shape<T>,
  path: [Int],
  node: Shape<T>,
  convert: pure fn(T) -> U,
) {
  claim identical(
    root.map(convert).inserted(path, node.map(convert)),
    root.inserted(path, node).map(after => after.map(convert)),
  )

  if path.size > 1 and root.children.get(path[0]) is some(child) {
    insert_then_map(child, path[1..], node, convert)
  }
}

pub proof fn remove_then_map<T: Owned, U: Owned>(
  root: Shape<T>,
  path: [Int],
  convert: pure fn(T) -> U,
) {
  claim identical(
    root.map(convert).removed(path),
    root.removed(path).map(after => after.map(convert)),
  )

  if path.size > 1 and root.children.get(path[0]) is some(child) {
    remove_then_map(child, path[1..], convert)
  }
}

pub proof fn update_then_map<T: Owned, U: Owned>(
  root: Shape<T>,
  path: [Int],
  value: T,
  convert: pure fn(T) -> U,
) {
  claim identical(
    root.map(convert).updated(path, convert(value)),
    root.updated(path, value).map(after => after.map(convert)),
  )

  if path.size > 0 and root.children.get(path[0]) is some(child) {
    update_then_map(child, path[1..], value, convert)
  }
}

pub proof fn at_joined<T: Owned>(root: Shape<T>, path: [Int], rest: [Int]) {
  claim identical(
    root.at(path + rest),
    if root.at(path) is some(node) { node.at(rest) } else { none },
  )

  if path.size > 0 and root.children.get(path[0]) is some(child) {
    prove (path + rest)[1..] == path[1..] + rest
    at_joined(child, path[1..], rest)
  }
}
