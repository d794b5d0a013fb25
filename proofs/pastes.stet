part of pastes

// Making a paste's inserts in turn gives the same tree as inserting its rows all at once.
proof fn paste_is_a_splice<T: Owned>(
  root: Outline<T>,
  edits: [ViewEdit<T>],
  path: [Int],
  rows: [Outline<T>],
) {
  require edits.size > 0, path.size > 0, is_paste(edits, path, rows)
  claim identical(after_edits(root, edits), root.spliced(path, rows))

  earlier = edits[..edits.size - 1]
  if pasted(earlier, path) is some(before) and edits[edits.size - 1] is :insert(at, node) {
    if earlier.size > 0 { paste_is_a_splice(root, earlier, path, before) }
    if at == further(path, before.size) {
      splice_one_more(root, path, before, outline(node))
    } else {
      last = before.size - 1
      insert_under_last(root, path, before, at[path.size..], outline(node), rows[last])
      prove further(path, last) + at[path.size..] == at
    }
  }
}

proof fn insert_under_last<T: Owned>(
  root: Shape<T>,
  path: [Int],
  nodes: [Shape<T>],
  way: [Int],
  node: Shape<T>,
  changed: Shape<T>,
) {
  spec last = nodes.size - 1

  require last >= 0, identical(nodes[last].inserted(way, node), some(changed))

  claim identical(
    root.spliced(path, nodes[..last] + [changed]),
    if root.spliced(path, nodes) is some(before) {
      before.inserted(further(path, last) + way, node)
    } else {
      none
    },
  )

  if path.size > 1 and root.children.get(path[0]) is some(child) {
    insert_under_last(child, path[1..], nodes, way, node, changed)
  }
}

proof fn splice_one_more<T: Owned>(root: Shape<T>, path: [Int], nodes: [Shape<T>], node: Shape<T>) {
  claim identical(root.spliced(path, [node]), root.inserted(path, node))
  claim identical(
    root.spliced(path, nodes + [node]),
    if root.spliced(path, nodes) is some(before) {
      before.inserted(further(path, nodes.size), node)
    } else {
      none
    },
  )

  if path.size > 1 and root.children.get(path[0]) is some(child) {
    splice_one_more(child, path[1..], nodes, node)
  }
}
