// If roles depend on values alone and some source has the edited view, then the edited source has
// it. The reason is that classifying it afresh gives the marks that the edits left.

part of carrying

spec fn role_of_value<T: Owned>(value: T, role_of: pure fn(Tree<T>) -> Role) -> Role {
  role_of(Tree { value })
}

// Whether a node of a view, and each under it, has values that would be shown that way.
spec fn is_possible<T: Owned>(node: Outline<T>, role_of: pure fn(Tree<T>) -> Role) -> Bool {
  label = node.value.items
  if label.size == 0 { return false }
  last = role_of_value(label[label.size - 1], role_of)
  (last == :shown or (last == :merged and node.children.size != 1))
    and (every link in 0..label.size - 1 { role_of_value(label[link], role_of) == :merged })
    and every child in node.children { is_possible(child, role_of) }
}

// Whether what's marked as hidden or dissolved has a value with that role.
spec fn hides_rightly<T: Owned>(node: Marking<T>, role_of: pure fn(Tree<T>) -> Role) -> Bool {
  role = role_of_value(node.value.value, role_of)
  if node.value.role == :hidden {
    return role == :hidden and identical(node, bare(node).map(as_hidden))
  }

  (node.value.role != :dissolved or role == :dissolved)
    and every child in node.children { hides_rightly(child, role_of) }
}

pub proof fn possible_view_is_reached<T: Owned>(
  source: Tree<T>,
  role_of: pure fn(Tree<T>) -> Role,
  edits: [ViewEdit<T>],
  made: [Edit<T>],
  policy: Policy,
  marks: Marking<T>,
  edited: Tree<T>,
  other: Tree<T>,
) {
  require views.goes_by_value(role_of)
  require outcome(marking(source, role_of), edits, made, policy) is some(after)
    and identical(after.marks, marks)
  require is_root(marks), identical(bare(marks), shape(edited))
  require identical(viewed(marks), viewed(marking(other, role_of)))
  claim identical(marks, marking(edited, role_of))

  source_is_marked_rightly(source, role_of)
  outcome_hides_rightly(marking(source, role_of), edits, made, policy, role_of)
  source_is_marked_rightly(other, role_of)
  marks_come_back(marks, edited, role_of)
}

proof fn source_is_marked_rightly<T: Owned>(source: Tree<T>, role_of: pure fn(Tree<T>) -> Role) {
  require views.goes_by_value(role_of)
  claim hides_rightly(marking(source, role_of), role_of)
  claim every node in below(marking(source, role_of)) { is_possible(node, role_of) }

  marked = marking(source, role_of)
  prove every index, child in source.children {
    hides_rightly(marked.children[index], role_of)
      and every node in shows(marked.children[index]) { is_possible(node, role_of) }
  } by {
    source_is_marked_rightly(child, role_of)
    markings.hiding_keeps_the_source(shape(child))
  }
}

proof fn marks_come_back<T: Owned>(
  marks: Marking<T>,
  source: Tree<T>,
  role_of: pure fn(Tree<T>) -> Role,
) {
  require views.goes_by_value(role_of), identical(bare(marks), shape(source))
  require every child in marks.children { is_sound(child) and hides_rightly(child, role_of) }
  require every node in below(marks) { is_possible(node, role_of) }
  claim identical(marks.children, marking(source, role_of).children)

  prove every index, child in marks.children {
    identical(child, marking(source, role_of).children[index])
  } by {
    inner = source.children[index]
    if child.value.role != :hidden {
      plays_its_role(child, role_of)
      marks_come_back(child, inner, role_of)
    }
  }
}

proof fn plays_its_role<T: Owned>(node: Marking<T>, role_of: pure fn(Tree<T>) -> Role) {
  require node.value.role != :hidden, is_sound(node), hides_rightly(node, role_of)
  require every seen in shows(node) { is_possible(seen, role_of) }

  spec role = role_of_value(node.value.value, role_of)
  claim every seen in below(node) { is_possible(seen, role_of) }
  claim node.value.role == if role == :merged and below(node).size != 1 { Role.shown } else { role }

  if node.value.role == :merged { labels_are_not_empty(node) }
}

proof fn labels_are_not_empty<T: Owned>(node: Marking<T>) {
  claim every seen in below(node) { seen.value.items.size > 0 }

  prove every child in node.children {
    every seen in shows(child) { seen.value.items.size > 0 }
  } by {
    labels_are_not_empty(child)
  }
}

proof fn outcome_hides_rightly<T: Owned>(
  start: Marking<T>,
  edits: [ViewEdit<T>],
  made: [Edit<T>],
  policy: Policy,
  role_of: pure fn(Tree<T>) -> Role,
) {
  require hides_rightly(start, role_of), start.value.role == :shown
  claim if outcome(start, edits, made, policy) is some(after) {
    after.marks.value.role == :shown and hides_rightly(after.marks, role_of)
  }

  if edits.size > 0 and earlier_count(start, edits, made, policy) >= 0 {
    step = edits.size - 1
    split = earlier_count(start, edits, made, policy)
    outcome_hides_rightly(start, edits[..step], made[..split], policy, role_of)
    if outcome(start, edits[..step], made[..split], policy) is some(before) {
      settled_hides_rightly(before.marks, edits[step], made[split..], policy, role_of)
    }
  }
}

proof fn settled_hides_rightly<T: Owned>(
  root: Marking<T>,
  change: ViewEdit<T>,
  made: [Edit<T>],
  policy: Policy,
  role_of: pure fn(Tree<T>) -> Role,
) {
  require hides_rightly(root, role_of), root.value.role == :shown
  claim if settled(root, change, made, policy) is some(after) {
    after.value.role == :shown and hides_rightly(after, role_of)
  }

  own = made.first_items(edit_count(change))
  carried_hides_rightly(root, change, own, policy, role_of)
  if carried(root, change, own, policy) is some(after)
      and dropped(after, own, policy) is some(path) {
    wrappers.emptied_is_found(after, own[own.size - 1])
    edit_hides_rightly(after, path, after, role_of)
  }
}

proof fn carried_hides_rightly<T: Owned>(
  root: Marking<T>,
  change: ViewEdit<T>,
  made: [Edit<T>],
  policy: Policy,
  role_of: pure fn(Tree<T>) -> Role,
) {
  require hides_rightly(root, role_of), root.value.role == :shown
  claim if carried(root, change, made, policy) is some(after) {
    after.value.role == :shown and hides_rightly(after, role_of)
  }

  if change is :insert(_, added) and has_labels(outline(added)) and made is [:insert(path, _)] {
    written_out_hides_nothing(outline(added), role_of)
    edit_hides_rightly(root, path, written_out(outline(added)), role_of)
  }

  if made is [:move(origin, path)]
      and root.removed(origin) is some(rest)
      and root.at(origin) is some(node)
      and spots.spot(root, origin) is not none {
    edit_hides_rightly(root, origin, root, role_of)
    edit_hides_rightly(rest, path, node, role_of)
  }

  if change is :update(view_path, label) {
    relabeled_hides_rightly(root, view_path, label, made, role_of)
  }

  if made is [:delete(path)] { edit_hides_rightly(root, path, root, role_of) }
}

proof fn relabeled_hides_rightly<T: Owned>(
  root: Marking<T>,
  view_path: [Int],
  label: [T],
  made: [Edit<T>],
  role_of: pure fn(Tree<T>) -> Role,
) {
  require hides_rightly(root, role_of), root.value.role == :shown
  claim if relabeled(root, view_path, label, made) is some(after) {
    after.value.role == :shown and hides_rightly(after, role_of)
  }

  if made.size > 0 {
    link = made.size - 1
    relabeled_hides_rightly(root, view_path, label, made[..link], role_of)
    if relabeled(root, view_path, label, made[..link]) is some(before)
        and made[link] is :update(path, value)
        and before.at(path) is some(node) {
      update_hides_rightly(before, path, Mark { role: node.value.role, value }, role_of)
    }
  }
}

proof fn edit_hides_rightly<T: Owned>(
  root: Marking<T>,
  path: [Int],
  node: Marking<T>,
  role_of: pure fn(Tree<T>) -> Role,
) {
  require root.value.role != :hidden, hides_rightly(root, role_of), hides_rightly(node, role_of)
  claim if spots.spot(root, path) is not none {
    (if root.at(path) is some(found) { hides_rightly(found, role_of) })
      and (if root.removed(path) is some(after) {
        identical(after.value, root.value) and hides_rightly(after, role_of)
      })
      and if root.inserted(path, node) is some(after) {
        identical(after.value, root.value) and hides_rightly(after, role_of)
      }
  }

  if path.size > 1 and root.children.get(path[0]) is some(child) and child.value.role != :hidden {
    edit_hides_rightly(child, path[1..], node, role_of)
  }
}

proof fn update_hides_rightly<T: Owned>(
  root: Marking<T>,
  path: [Int],
  mark: Mark<T>,
  role_of: pure fn(Tree<T>) -> Role,
) {
  require hides_rightly(root, role_of)
  claim if root.value.role != :hidden
      and spots.spot(root, path) is not none
      and root.at(path) is some(node)
      and node.value.role != :hidden
      and mark.role is :shown | :merged {
    root.updated(path, mark) is some(after)
      and after.value.role == (if path.size == 0 { mark.role } else { root.value.role })
      and hides_rightly(after, role_of)
  }

  if path.size > 0 and root.value.role != :hidden and root.children.get(path[0]) is some(child) {
    update_hides_rightly(child, path[1..], mark, role_of)
  }
}

proof fn written_out_hides_nothing<T: Owned>(view: Outline<T>, role_of: pure fn(Tree<T>) -> Role) {
  require has_labels(view)
  claim hides_rightly(written_out(view), role_of)

  prove every child in view.children { hides_rightly(written_out(child), role_of) } by {
    written_out_hides_nothing(child, role_of)
  }

  chained_hides_nothing(view.value.items, view.children.map(child => written_out(child)), role_of)
}

proof fn chained_hides_nothing<T: Owned>(
  label: [T],
  children: [Marking<T>],
  role_of: pure fn(Tree<T>) -> Role,
) {
  require label.size > 0, every child in children { hides_rightly(child, role_of) }
  claim hides_rightly(chained(label, children), role_of)

  if label.size > 1 { chained_hides_nothing(label[1..], children, role_of) }
}
