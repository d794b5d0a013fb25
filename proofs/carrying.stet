part of carrying

// The right source edits make the edit of the view that was asked for, and keep the marks sound.
pub proof fn carried_shows<T: Owned>(
  root: Marking<T>,
  change: ViewEdit<T>,
  made: [Edit<T>],
  policy: Policy,
) {
  require is_root(root), outlines.after_edit(viewed(root), change) is not none
  require carried(root, change, made, policy) is not none
  claim carried(root, change, made, policy) is some(after)
    and is_root(after)
    and identical(outlines.after_edit(viewed(root), change), some(viewed(after)))

  if change is :insert(view_path, added) and made[0] is :insert(path, _) {
    written_out_shows(outline(added))
    spots.insert_shows(root, path, view_path, written_out(outline(added)))
  }

  if change is :move(from, to) {
    if from == to {
      shapes.move_to_same_path(viewed(root), from)
    } else if made[0] is :move(origin, path)
        and root.removed(origin) is some(rest)
        and root.at(origin) is some(node)
        and viewed(root).at(from) is some(moved) {
      spots.link_is_in_view(root, origin, from, 0)
      prove identical(shows(node)[0], moved)
      spots.remove_shows(root, origin, from)
      spots.insert_shows(rest, path, to, node)
    }
  }

  if change is :update(view_path, label) and viewed(root).at(view_path) is some(seen) {
    relabeled_shows(root, view_path, label, made, seen)
    prove identical(label[..made.size] + seen.value.items[made.size..], label)
  }

  if change is :delete(view_path) and made[0] is :delete(path) {
    spots.remove_shows(root, path, view_path)
  }
}

proof fn written_out_shows<T: Owned>(view: Outline<T>) {
  require has_labels(view)
  claim is_sound(written_out(view)) and written_out(view).value.role is :shown | :merged
  claim identical(shows(written_out(view)), [view])

  children = view.children.map(child => written_out(child))
  prove every index, child in view.children {
    is_sound(children[index]) and identical(shows(children[index]), [child])
  } by {
    written_out_shows(child)
  }

  each_shows_one(children, view.children)
  chained_shows(view.value.items, children)
}

proof fn each_shows_one<T: Owned>(nodes: [Marking<T>], views: [Outline<T>]) {
  require nodes.size == views.size,
    every index, node in nodes { identical(shows(node), [views[index]]) }
  claim identical(nodes.flat_map(shows), views)

  if nodes.size > 0 {
    each_shows_one(nodes[..nodes.size - 1], views[..nodes.size - 1])
  }
}

proof fn chained_shows<T: Owned>(label: [T], children: [Marking<T>]) {
  require label.size > 0, every child in children { is_sound(child) }
  claim is_sound(chained(label, children))
  claim identical(shows(chained(label, children)), [
    Shape { value: Values { items: label }, children: children.flat_map(shows) },
  ])

  if label.size > 1 { chained_shows(label[1..], children) }
}

proof fn relabeled_shows<T: Owned>(
  root: Marking<T>,
  view_path: [Int],
  label: [T],
  made: [Edit<T>],
  seen: Outline<T>,
) {
  require is_root(root), identical(viewed(root).at(view_path), some(seen))
  require made.size <= label.size == seen.value.items.size,
    relabeled(root, view_path, label, made) is not none

  spec partly = Values { items: label[..made.size] + seen.value.items[made.size..] }
  claim relabeled(root, view_path, label, made) is some(after)
    and is_root(after)
    and identical(viewed(root).updated(view_path, partly), some(viewed(after)))

  if made.size == 0 {
    shapes.last_update_counts(viewed(root), view_path, partly, partly)
  } else {
    link = made.size - 1
    earlier = Values { items: label[..link] + seen.value.items[link..] }
    relabeled_shows(root, view_path, label, made[..link], seen)
    if relabeled(root, view_path, label, made[..link]) is some(before)
        and made[link] is :update(path, value)
        and before.at(path) is some(node) {
      spots.update_shows(before, path, view_path, link, Mark { role: node.value.role, value })
      shapes.last_update_counts(viewed(root), view_path, earlier, partly)
    }
  }
}

pub proof fn outcome_shows<T: Owned>(
  start: Marking<T>,
  edits: [ViewEdit<T>],
  made: [Edit<T>],
  policy: Policy,
) {
  require is_root(start), outlines.after_edits(viewed(start), edits) is not none
  require outcome(start, edits, made, policy) is not none
  claim outcome(start, edits, made, policy) is some(after)
    and is_root(after.marks)
    and identical(outlines.after_edits(viewed(start), edits), some(viewed(after.marks)))

  if edits.size > 0 {
    step = edits.size - 1
    split = made.size - edit_count(edits[step])
    outcome_shows(start, edits[..step], made[..split], policy)
    if outcome(start, edits[..step], made[..split], policy) is some(before) {
      carried_shows(before.marks, edits[step], made[split..], policy)
    }
  }
}
