part of carrying

// The right source edits make the edit of the view that was asked for, and keep the marks sound.
pub proof fn carried_shows<T: Owned>(
  root: Marking<T>,
  change: ViewEdit<T>,
  made: [Edit<T>],
  policy: Policy,
) {
  require is_root(root), outlines.after_edit(viewed(root), change) is not none
  require carried(root, change, made, policy) is not none
  claim carried(root, change, made, policy) is some(after)
    and is_root(after)
    and identical(outlines.after_edit(viewed(root), change), some(viewed(after)))

  if change is :insert(view_path, added) and made[0] is :insert(path, _) {
    written_out_shows(outline(added))
    spots.insert_shows(root, path, view_path, written_out(outline(added)))
  }

  if change is :move(from, to) {
    if from == to {
      shapes.move_to_same_path(viewed(root), from)
    } else if made[0] is :move(origin, path)
        and root.removed(origin) is some(rest)
        and root.at(origin) is some(node)
        and viewed(root).at(from) is some(moved) {
      spots.link_is_in_view(root, origin, from, 0)
      spots.remove_shows(root, origin, from)
      spots.insert_shows(rest, path, to, node)
    }
  }

  if change is :update(view_path, label) and viewed(root).at(view_path) is some(seen) {
    relabeled_shows(root, view_path, label, made, seen)
  }

  if change is :delete(view_path) and made[0] is :delete(path) {
    spots.remove_shows(root, path, view_path)
  }

  if change is :split(view_path, count) { split_shows(root, view_path, count) }
  if change is :join(view_path) { join_shows(root, view_path) }
}

proof fn settled_shows<T: Owned>(
  root: Marking<T>,
  change: ViewEdit<T>,
  made: [Edit<T>],
  policy: Policy,
) {
  require is_root(root), outlines.after_edit(viewed(root), change) is not none
  require settled(root, change, made, policy) is not none
  claim settled(root, change, made, policy) is some(after)
    and is_root(after)
    and identical(outlines.after_edit(viewed(root), change), some(viewed(after)))

  own = made[..edit_count(change)]
  carried_shows(root, change, own, policy)
  if carried(root, change, own, policy) is some(after)
      and dropped(after, own, policy) is some(path) {
    wrappers.emptied_is_found(after, own[own.size - 1])
    wrappers.dropping_is_unseen(after, path)
  }
}

pub proof fn split_shows<T: Owned>(root: Marking<T>, view_path: [Int], count: Int) {
  require is_root(root), view_path.size > 0
  require outlines.recut_at(viewed(root), view_path, :split(count)) is not none
  claim recast(root, view_path, count - 1, :shown) is some(after)
    and is_root(after)
    and identical(outlines.recut_at(viewed(root), view_path, :split(count)), some(viewed(after)))

  link = count - 1
  spots.has_a_link(root, view_path, link)
  if spots.link_path(root, view_path, link) is some(path)
      and root.at(path) is some(node)
      and viewed(root).at(view_path) is some(seen) {
    spots.link_is_in_view(root, path, view_path, link)
    head = Shape { value: Mark { role: :shown, value: node.value.value }, children: node.children }
    spots.recast_shows(root, path, view_path, link, head)

    // The label goes on past this link, so it's merged with an only child, which becomes the tail.
    prove node.value.role == :merged and below(node).size == 1
    prove identical(
      seen.value.items[..link] + shows(head)[0].value.items,
      seen.value.items[..count],
    )
    prove identical(below(node)[0].value.items, seen.value.items[count..])
  }
}

pub proof fn join_shows<T: Owned>(root: Marking<T>, view_path: [Int]) {
  require is_root(root), view_path.size > 0
  require outlines.recut_at(viewed(root), view_path, :join) is not none
  claim viewed(root).at(view_path) is some(seen)
    and recast(root, view_path, seen.value.items.size - 1, :merged) is some(after)
    and is_root(after)
    and identical(outlines.recut_at(viewed(root), view_path, :join), some(viewed(after)))

  if viewed(root).at(view_path) is some(seen) {
    link = seen.value.items.size - 1
    view_has_labels(root)
    part_has_labels(viewed(root), view_path)
    spots.has_a_link(root, view_path, link)
    if spots.link_path(root, view_path, link) is some(path) and root.at(path) is some(node) {
      spots.link_is_in_view(root, path, view_path, link)
      labels_are_not_empty(node)

      // The label ends at this link, so the row's only child is the link's.
      prove node.value.role == :shown and identical(below(node), seen.children)
      head = Shape {
        value: Mark { role: :merged, value: node.value.value },
        children: node.children,
      }

      spots.recast_shows(root, path, view_path, link, head)
      prove identical(
        seen.value.items[..link] + shows(head)[0].value.items,
        seen.value.items + seen.children[0].value.items,
      )
    }
  }
}

pub proof fn view_has_labels<T: Owned>(node: Marking<T>) {
  claim has_labels(viewed(node)) and every seen in shows(node) { has_labels(seen) }

  prove every child in node.children {
    every seen in shows(child) { has_labels(seen) }
  } by {
    view_has_labels(child)
  }
}

proof fn part_has_labels<T: Owned>(view: Outline<T>, path: [Int]) {
  require has_labels(view)
  claim if view.at(path) is some(node) { has_labels(node) }

  if path.size > 0 and view.children.get(path[0]) is some(child) {
    part_has_labels(child, path[1..])
  }
}

proof fn written_out_shows<T: Owned>(view: Outline<T>) {
  require has_labels(view)
  claim is_sound(written_out(view)) and written_out(view).value.role is :shown | :merged
  claim identical(shows(written_out(view)), [view])

  children = view.children.map(child => written_out(child))
  prove every index, child in view.children {
    is_sound(children[index]) and identical(shows(children[index]), [child])
  } by {
    written_out_shows(child)
  }

  chained_shows(view.value.items, children)
}

proof fn chained_shows<T: Owned>(label: [T], children: [Marking<T>]) {
  require label.size > 0, every child in children { is_sound(child) }
  claim is_sound(chained(label, children))
  claim identical(shows(chained(label, children)), [
    Shape { value: Values { items: label }, children: children.flat_map(shows) },
  ])

  if label.size > 1 { chained_shows(label[1..], children) }
}

proof fn relabeled_shows<T: Owned>(
  root: Marking<T>,
  view_path: [Int],
  label: [T],
  made: [Edit<T>],
  seen: Outline<T>,
) {
  require is_root(root), identical(viewed(root).at(view_path), some(seen))
  require made.size <= label.size == seen.value.items.size,
    relabeled(root, view_path, label, made) is not none

  spec partly = Values { items: label[..made.size] + seen.value.items[made.size..] }
  claim relabeled(root, view_path, label, made) is some(after)
    and is_root(after)
    and identical(viewed(root).updated(view_path, partly), some(viewed(after)))

  if made.size == 0 {
    shapes.last_update_counts(viewed(root), view_path, partly, partly)
  } else {
    link = made.size - 1
    earlier = Values { items: label[..link] + seen.value.items[link..] }
    relabeled_shows(root, view_path, label, made[..link], seen)
    if relabeled(root, view_path, label, made[..link]) is some(before)
        and made[link] is :update(path, value)
        and before.at(path) is some(node) {
      spots.update_shows(before, path, view_path, link, Mark { role: node.value.role, value })
      shapes.last_update_counts(viewed(root), view_path, earlier, partly)
    }
  }
}

pub proof fn outcome_shows<T: Owned>(
  start: Marking<T>,
  edits: [ViewEdit<T>],
  made: [Edit<T>],
  policy: Policy,
) {
  require is_root(start), outlines.after_edits(viewed(start), edits) is not none
  require outcome(start, edits, made, policy) is not none
  claim outcome(start, edits, made, policy) is some(after)
    and is_root(after.marks)
    and identical(outlines.after_edits(viewed(start), edits), some(viewed(after.marks)))

  if edits.size > 0 {
    step = edits.size - 1
    split = earlier_count(start, edits, made, policy)
    outcome_shows(start, edits[..step], made[..split], policy)
    if outcome(start, edits[..step], made[..split], policy) is some(before) {
      settled_shows(before.marks, edits[step], made[split..], policy)
    }
  }
}
