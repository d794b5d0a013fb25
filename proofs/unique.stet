// A list of edits calls for just one list of source edits.

part of carrying

pub proof fn outcome_is_unique<T: Owned>(
  start: Marking<T>,
  edits: [ViewEdit<T>],
  made: [Edit<T>],
  other: [Edit<T>],
  policy: Policy,
) {
  require is_root(start), outlines.after_edits(viewed(start), edits) is not none
  require outcome(start, edits, made, policy) is not none,
    outcome(start, edits, other, policy) is not none
  claim identical(made, other)

  if edits.size > 0 {
    step = edits.size - 1
    split = earlier_count(start, edits, made, policy)
    other_split = earlier_count(start, edits, other, policy)
    outcome_is_unique(start, edits[..step], made[..split], other[..other_split], policy)
    outcome_shows(start, edits[..step], made[..split], policy)
    if outcome(start, edits[..step], made[..split], policy) is some(before) {
      settled_is_unique(before.marks, edits[step], made[split..], other[split..], policy)
    }
  }
}

// So there's no doubt where the last edit's source edits begin, whether or not it drops a wrapper.
pub proof fn outcome_goes_on<T: Owned>(
  start: Marking<T>,
  edits: [ViewEdit<T>],
  made: [Edit<T>],
  split: Int,
  policy: Policy,
) {
  spec step = edits.size - 1

  require edits.size > 0, 0 <= split <= made.size
  require is_root(start), outlines.after_edits(viewed(start), edits[..step]) is not none
  require outcome(start, edits[..step], made[..split], policy) is some(before)
    and settled(before.marks, edits[step], made[split..], policy) is not none

  claim earlier_count(start, edits, made, policy) == split

  other = made[..made.size - edit_count(edits[step])]
  if outcome(start, edits[..step], other, policy) is not none {
    outcome_is_unique(start, edits[..step], made[..split], other, policy)
  }
}

proof fn settled_is_unique<T: Owned>(
  root: Marking<T>,
  change: ViewEdit<T>,
  made: [Edit<T>],
  other: [Edit<T>],
  policy: Policy,
) {
  require is_root(root), settled(root, change, made, policy) is not none
  require settled(root, change, other, policy) is not none
  claim identical(made, other)

  count = edit_count(change)
  carried_is_unique(root, change, made[..count], other[..count], policy)
}

proof fn carried_is_unique<T: Owned>(
  root: Marking<T>,
  change: ViewEdit<T>,
  made: [Edit<T>],
  other: [Edit<T>],
  policy: Policy,
) {
  require is_root(root), carried(root, change, made, policy) is not none
  require carried(root, change, other, policy) is not none
  claim identical(made, other)

  if change is :insert(_, _)
      and made is [:insert(path, node)]
      and other is [:insert(place, added)] {
    has_one_order(path, place)
    shapes.has_one_tree(node, added)
  }

  if change is :move(from, _) and made is [:move(origin, path)] and other is [:move(found, place)] {
    spots.link_is_found(root, origin, from, 0)
    spots.link_is_found(root, found, from, 0)
    has_one_order(path, place)
  }

  if change is :update(view_path, label) and viewed(root).at(view_path) is some(seen) {
    relabeled_is_unique(root, view_path, label, made, other, seen)
  }

  if change is :delete(view_path) and made is [:delete(path)] and other is [:delete(found)] {
    spots.link_is_found(root, path, view_path, 0)
    spots.link_is_found(root, found, view_path, 0)
  }
}

proof fn has_one_order(a: [Int], b: [Int]) {
  claim not (placement.is_before(a, b) and placement.is_before(b, a))

  if a.size > 0 and b.size > 0 { has_one_order(a[1..], b[1..]) }
}

proof fn relabeled_is_unique<T: Owned>(
  root: Marking<T>,
  view_path: [Int],
  label: [T],
  made: [Edit<T>],
  other: [Edit<T>],
  seen: Outline<T>,
) {
  require is_root(root), identical(viewed(root).at(view_path), some(seen))
  require other.size == made.size <= label.size == seen.value.items.size
  require relabeled(root, view_path, label, made) is not none,
    relabeled(root, view_path, label, other) is not none
  claim identical(made, other)

  if made.size > 0 {
    link = made.size - 1
    relabeled_is_unique(root, view_path, label, made[..link], other[..link], seen)
    relabeled_shows(root, view_path, label, made[..link], seen)
    if relabeled(root, view_path, label, made[..link]) is some(before)
        and made[link] is :update(path, _)
        and other[link] is :update(found, _) {
      spots.link_is_found(before, path, view_path, link)
      spots.link_is_found(before, found, view_path, link)
    }
  }
}

// A list that calls for some source edits has no bad label.
pub proof fn each_label_fits<T: Owned>(
  start: Marking<T>,
  edits: [ViewEdit<T>],
  made: [Edit<T>],
  policy: Policy,
  step: Int,
) {
  require is_root(start), outlines.after_edits(viewed(start), edits) is not none
  require outcome(start, edits, made, policy) is not none, 0 <= step < edits.size
  claim outlines.after_edits(viewed(start), edits[..step]) is some(before)
    and labels_fit(before, edits[step])

  last = edits.size - 1
  split = earlier_count(start, edits, made, policy)
  if step < last {
    each_label_fits(start, edits[..last], made[..split], policy, step)
  } else {
    outcome_shows(start, edits[..last], made[..split], policy)
  }
}

pub proof fn cuts_make_no_edits<T: Owned>(
  start: Marking<T>,
  edits: [ViewEdit<T>],
  made: [Edit<T>],
  policy: Policy,
) {
  require outlines.are_cuts(edits), outcome(start, edits, made, policy) is not none
  claim made.size == 0

  if edits.size > 0 {
    cuts_make_no_edits(start, edits[..edits.size - 1], made, policy)
  }
}
