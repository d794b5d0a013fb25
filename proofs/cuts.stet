// The cuts that are worked out can be made, and give the view its target's cuts.

part of cuts

// Whether these could be the marks of a view that's written out.
spec fn is_plain<T: Owned>(node: Marking<T>) -> Bool {
  (node.value.role == :shown or (node.value.role == :merged and node.children.size == 1))
    and every child in node.children { is_plain(child) }
}

// The view that's written out.
spec fn folded<T: Owned>(node: Marking<T>) -> Outline<T> {
  claim result.value.items.size > 0

  rows = node.children.map(child => folded(child))
  if node.value.role == :merged and rows.size == 1 { return prefixed([node.value.value], rows[0]) }
  Shape { value: Values { items: [node.value.value] }, children: rows }
}

spec fn prefixed<T: Owned>(values: [T], row: Outline<T>) -> Outline<T> {
  Shape { value: Values { items: values + row.value.items }, children: row.children }
}

proof fn writing_undoes_folding<T: Owned>(node: Marking<T>) {
  require is_plain(node)
  claim has_labels(folded(node)) and identical(written_out(folded(node)), node)

  prove every child in node.children {
    has_labels(folded(child)) and identical(written_out(folded(child)), child)
  } by {
    writing_undoes_folding(child)
  }
}

// Whether two trees have their nodes in the same places.
spec fn are_congruent<T: Owned>(a: Marking<T>, b: Marking<T>) -> Bool {
  a.children.size == b.children.size
    and every index, child in a.children { are_congruent(child, b.children[index]) }
}

// A node's values with the target's roles.
spec fn cut_like<T: Owned>(node: Marking<T>, target: Marking<T>) -> Marking<T> {
  Shape {
    value: Mark { role: target.value.role, value: node.value.value },
    children: first_cut_like(node, target, node.children.size),
  }
}

spec fn first_cut_like<T: Owned>(node: Marking<T>, target: Marking<T>, count: Int) -> [Marking<T>] {
  if not 0 < count <= min(node.children.size, target.children.size) { return [] }
  last = count - 1
  first_cut_like(node, target, last) + [cut_like(node.children[last], target.children[last])]
}

proof fn each_is_cut_alike<T: Owned>(node: Marking<T>, target: Marking<T>, count: Int) {
  require 0 <= count <= node.children.size == target.children.size
  claim first_cut_like(node, target, count).size == count
  claim every index, child in first_cut_like(node, target, count) {
    identical(child, cut_like(node.children[index], target.children[index]))
  }

  if count > 0 { each_is_cut_alike(node, target, count - 1) }
}

// The row at path has the values above, and then goes on as the node does.
proof fn cuts_give_the_target<T: Owned>(
  view: Outline<T>,
  cuts: [ViewEdit<T>],
  node: Marking<T>,
  target: Marking<T>,
  above: [T],
  path: [Int],
) {
  decreases (node_count(node), node.children.size + 1)
  require is_plain(node), is_plain(target), are_congruent(node, target)
  require are_between(cuts, node, target, above.size + 1, path)
  require path.size > 0 or (node.value.role == :shown and target.value.role == :shown)
  require identical(view.at(path), some(prefixed(above, folded(node))))
  claim are_cuts(cuts)
  claim identical(
    after_edits(view, cuts),
    view.replaced(path, prefixed(above, folded(cut_like(node, target)))),
  )

  recast = Shape {
    value: Mark { role: target.value.role, value: node.value.value },
    children: node.children,
  }

  row = prefixed(above, folded(recast))
  goal = prefixed(above, folded(cut_like(node, target)))
  own = if node.value.role == target.value.role { 0 } else { 1 }
  own_cut_is_made(view, cuts[..own], node, recast, above, path)
  outlines.edits_in_two_parts(view, cuts, own)
  shapes.last_replacement_counts(view, path, row, goal)
  if view.replaced(path, row) is some(next) {
    values = above + [node.value.value]
    if target.value.role == :merged {
      (child, inner) = (node.children[0], target.children[0])
      prove identical(goal, prefixed(values, folded(cut_like(child, inner))))
      cuts_give_the_target(next, cuts[own..], child, inner, values, path)
    } else {
      cuts_give_the_children(next, cuts[own..], node, target, values, path, node.children.size)
    }
  }
}

proof fn own_cut_is_made<T: Owned>(
  view: Outline<T>,
  cuts: [ViewEdit<T>],
  node: Marking<T>,
  recast: Marking<T>,
  above: [T],
  path: [Int],
) {
  require is_plain(node), is_plain(recast)
  require identical(recast.children, node.children), identical(recast.value.value, node.value.value)
  require identical(view.at(path), some(prefixed(above, folded(node))))
  require if node.value.role == recast.value.role {
    cuts.size == 0
  } else {
    path.size > 0
      and cuts.size == 1
      and gives_role(cuts[0], recast.value.role, above.size + 1, path)
  }

  claim identical(after_edits(view, cuts), view.replaced(path, prefixed(above, folded(recast))))

  (row, goal) = (prefixed(above, folded(node)), prefixed(above, folded(recast)))
  if cuts is [:split(_, count)] { prove identical(row.value.items[..count], goal.value.items) }
}

// A row whose first so many children are cut as the target's are.
spec fn partly_cut<T: Owned>(
  node: Marking<T>,
  target: Marking<T>,
  label: [T],
  count: Int,
) -> Outline<T> {
  require 0 <= count <= node.children.size

  children = first_cut_like(node, target, count) + node.children[count..]
  Shape { value: Values { items: label }, children: children.map(child => folded(child)) }
}

proof fn cuts_give_the_children<T: Owned>(
  view: Outline<T>,
  cuts: [ViewEdit<T>],
  node: Marking<T>,
  target: Marking<T>,
  label: [T],
  path: [Int],
  count: Int,
) {
  decreases (node_count(node), count)
  require is_plain(node),
    is_plain(target),
    are_congruent(node, target),
    0 <= count <= node.children.size
  require are_between_children(cuts, node, target, count, path)
  require identical(view.at(path), some(partly_cut(node, target, label, 0)))
  claim are_cuts(cuts)
  claim identical(
    after_edits(view, cuts),
    view.replaced(path, partly_cut(node, target, label, count)),
  )

  goal = partly_cut(node, target, label, count)
  if count == 0 {
    shapes.last_replacement_counts(view, path, goal, goal)
  } else {
    last = count - 1
    (child, inner) = (node.children[last], target.children[last])
    split = cuts.size - differences(child, inner)
    row = partly_cut(node, target, label, last)
    cuts_give_the_children(view, cuts[..split], node, target, label, path, last)
    outlines.edits_in_two_parts(view, cuts, split)
    shapes.last_replacement_counts(view, path, row, goal)
    each_is_cut_alike(node, target, last)
    if view.replaced(path, row) is some(next) {
      done = folded(cut_like(child, inner))
      prove identical(goal, row.with_child(last, done)) and identical(done, prefixed([], done))
      shapes.child_is_replaced(next, path, last, done)
      cuts_give_the_target(next, cuts[split..], child, inner, [], path + [last])
    }
  }
}

spec fn node_count<T: Owned>(node: Marking<T>) -> Int {
  claim result > 0

  1 + node.children.sum(child => node_count(child))
}
