// The right source edits neither make, split nor drop a hidden subtree, except as they report.

part of carrying

pub proof fn outcome_keeps_hidden<T: Owned>(
  start: Marking<T>,
  edits: [ViewEdit<T>],
  made: [Edit<T>],
  policy: Policy,
  hidden: Shape<T>,
) {
  require start.value.role == :shown
  claim if outcome(start, edits, made, policy) is some(after) {
    after.marks.value.role == :shown
      and copies(after.marks, hidden) + reports(after.lost, hidden) == copies(start, hidden)
  }

  if edits.size > 0 and earlier_count(start, edits, made, policy) >= 0 {
    step = edits.size - 1
    split = earlier_count(start, edits, made, policy)
    outcome_keeps_hidden(start, edits[..step], made[..split], policy, hidden)
    if outcome(start, edits[..step], made[..split], policy) is some(before) {
      settled_keeps_hidden(before.marks, step, edits[step], made[split..], policy, hidden)
    }
  }
}

proof fn settled_keeps_hidden<T: Owned>(
  root: Marking<T>,
  step: Int,
  change: ViewEdit<T>,
  made: [Edit<T>],
  policy: Policy,
  hidden: Shape<T>,
) {
  require root.value.role == :shown
  claim if settled(root, change, made, policy) is some(after) {
    after.value.role == :shown
      and copies(after, hidden) + reports(losses(root, step, made), hidden) == copies(root, hidden)
  }

  own = made.first_items(edit_count(change))
  carried_keeps_hidden(root, step, change, own, policy, hidden)
  if carried(root, change, own, policy) is some(after)
      and dropped(after, own, policy) is some(path) {
    wrappers.emptied_is_found(after, own[own.size - 1])
    remove_takes_copies(after, path, hidden)
    if after.at(path) is some(wrapper) { empty_wrapper_has_no_copies(wrapper, hidden) }
  }
}

proof fn empty_wrapper_has_no_copies<T: Owned>(node: Marking<T>, hidden: Shape<T>) {
  require is_empty_wrapper(node)
  claim copies(node, hidden) == 0

  prove every child in node.children { copies(child, hidden) == 0 } by {
    empty_wrapper_has_no_copies(child, hidden)
  }
}

proof fn carried_keeps_hidden<T: Owned>(
  root: Marking<T>,
  step: Int,
  change: ViewEdit<T>,
  made: [Edit<T>],
  policy: Policy,
  hidden: Shape<T>,
) {
  require root.value.role == :shown
  claim if carried(root, change, made, policy) is some(after) {
    after.value.role == :shown
      and copies(after, hidden) + reports(losses(root, step, made), hidden) == copies(root, hidden)
  }

  if change is :insert(_, added) and has_labels(outline(added)) and made is [:insert(path, _)] {
    written_out_has_no_copies(outline(added), hidden)
    insert_adds_copies(root, path, written_out(outline(added)), hidden)
  }

  if made is [:move(origin, path)]
      and root.removed(origin) is some(rest)
      and root.at(origin) is some(node) {
    remove_takes_copies(root, origin, hidden)
    insert_adds_copies(rest, path, node, hidden)
  }

  if change is :update(view_path, label) {
    relabeled_keeps_copies(root, view_path, label, made, hidden)
  }

  if made is [:delete(path)] and root.at(path) is some(node) {
    remove_takes_copies(root, path, hidden)
    reports_each_copy(node, node.children.size, step, path, hidden)
  }

  if change is :split(view_path, count) {
    recast_keeps_copies(root, view_path, count - 1, :shown, hidden)
  }

  if change is :join(view_path) and viewed(root).at(view_path) is some(seen) {
    recast_keeps_copies(root, view_path, seen.value.items.size - 1, :merged, hidden)
  }
}

proof fn recast_keeps_copies<T: Owned>(
  root: Marking<T>,
  view_path: [Int],
  link: Int,
  role: Role,
  hidden: Shape<T>,
) {
  require root.value.role == :shown, role != :hidden
  claim if recast(root, view_path, link, role) is some(after) {
    after.value.role == :shown and copies(after, hidden) == copies(root, hidden)
  }

  if spots.link_path(root, view_path, link) is some(path) and root.at(path) is some(node) {
    update_keeps_copies(root, path, Mark { role, value: node.value.value }, hidden)
  }
}

proof fn reports_each_copy<T: Owned>(
  node: Marking<T>,
  index: Int,
  step: Int,
  path: [Int],
  hidden: Shape<T>,
) {
  require 0 <= index <= node.children.size
  claim reports(hidden_before(node, index, step, path), hidden)
    == node.children[..index].sum(child => copies(child, hidden))

  if index > 0 {
    last = index - 1
    child = node.children[last]
    reports_each_copy(node, last, step, path, hidden)
    reports_each_copy(child, child.children.size, step, path + [last], hidden)
  }
}

proof fn insert_adds_copies<T: Owned>(
  root: Marking<T>,
  path: [Int],
  node: Marking<T>,
  hidden: Shape<T>,
) {
  claim if root.value.role != :hidden
      and spots.spot(root, path) is not none
      and root.inserted(path, node) is some(after) {
    identical(after.value, root.value)
      and copies(after, hidden) == copies(root, hidden) + copies(node, hidden)
  }

  if path.size > 1 and root.children.get(path[0]) is some(child) {
    insert_adds_copies(child, path[1..], node, hidden)
  }
}

proof fn remove_takes_copies<T: Owned>(root: Marking<T>, path: [Int], hidden: Shape<T>) {
  claim if root.value.role != :hidden
      and spots.spot(root, path) is not none
      and root.removed(path) is some(after)
      and root.at(path) is some(node) {
    identical(after.value, root.value)
      and copies(after, hidden) == copies(root, hidden) - copies(node, hidden)
  }

  if path.size > 1 and root.children.get(path[0]) is some(child) {
    remove_takes_copies(child, path[1..], hidden)
  }
}

proof fn update_keeps_copies<T: Owned>(
  root: Marking<T>,
  path: [Int],
  mark: Mark<T>,
  hidden: Shape<T>,
) {
  claim if root.value.role != :hidden
      and root.at(path) is some(node)
      and node.value.role != :hidden
      and mark.role != :hidden
      and spots.spot(root, path) is not none {
    root.updated(path, mark) is some(after)
      and after.value.role == (if path.size == 0 { mark.role } else { root.value.role })
      and copies(after, hidden) == copies(root, hidden)
  }

  if path.size > 0 and root.children.get(path[0]) is some(child) {
    update_keeps_copies(child, path[1..], mark, hidden)
  }
}

proof fn relabeled_keeps_copies<T: Owned>(
  root: Marking<T>,
  view_path: [Int],
  label: [T],
  made: [Edit<T>],
  hidden: Shape<T>,
) {
  require root.value.role == :shown
  claim if relabeled(root, view_path, label, made) is some(after) {
    made is not [:delete(_), ..]
      and after.value.role == :shown
      and copies(after, hidden) == copies(root, hidden)
  }

  if made.size > 0 {
    link = made.size - 1
    relabeled_keeps_copies(root, view_path, label, made[..link], hidden)
    if relabeled(root, view_path, label, made[..link]) is some(before)
        and made[link] is :update(path, value)
        and before.at(path) is some(node) {
      update_keeps_copies(before, path, Mark { role: node.value.role, value }, hidden)
    }
  }
}

proof fn written_out_has_no_copies<T: Owned>(view: Outline<T>, hidden: Shape<T>) {
  require has_labels(view)
  claim copies(written_out(view), hidden) == 0

  prove every child in view.children { copies(written_out(child), hidden) == 0 } by {
    written_out_has_no_copies(child, hidden)
  }

  chained_has_no_copies(view.value.items, view.children.map(child => written_out(child)), hidden)
}

proof fn chained_has_no_copies<T: Owned>(label: [T], children: [Marking<T>], hidden: Shape<T>) {
  require label.size > 0, every child in children { copies(child, hidden) == 0 }
  claim copies(chained(label, children), hidden) == 0

  if label.size > 1 { chained_has_no_copies(label[1..], children, hidden) }
}
