// A split or a join changes one mark of a view that's written out, and none of its values.

part of cuts

// Whether two trees only differ in one node's role, if at all.
spec fn is_one_apart<T: Owned>(a: Marking<T>, b: Marking<T>) -> Bool {
  identical(a.value.value, b.value.value)
    and (identical(a.children, b.children)
      or (a.value.role == b.value.role
        and a.children.size == b.children.size
        and any index, child in a.children {
          is_one_apart(child, b.children[index])
            and identical(b.children, a.children.with_item_at(index, b.children[index]))
        }))
}

proof fn cuts_change_one_mark_each<T: Owned>(
  view: Outline<T>,
  cuts: [ViewEdit<T>],
  target: Marking<T>,
) {
  require has_labels(view), are_cuts(cuts)
  claim if after_edits(view, cuts) is some(after) {
    has_labels(after)
      and identical(bare(written_out(after)), bare(written_out(view)))
      and differences(written_out(view), target)
        <= differences(written_out(after), target) + cuts.size
  }

  if cuts.size > 0 {
    last = cuts.size - 1
    cuts_change_one_mark_each(view, cuts[..last], target)
    if after_edits(view, cuts[..last]) is some(before) and after_edits(view, cuts) is some(after) {
      if cuts[last] is :split(path, count) { cut_is_one_apart(before, path, :split(count), after) }
      if cuts[last] is :join(path) { cut_is_one_apart(before, path, :join, after) }
      one_apart_is_near(written_out(before), written_out(after), target)
    }
  }
}

proof fn cut_is_one_apart<T: Owned>(view: Outline<T>, path: [Int], cut: Cut, after: Outline<T>) {
  require has_labels(view), identical(outlines.recut_at(view, path, cut), some(after))
  claim has_labels(after) and is_one_apart(written_out(view), written_out(after))

  if path.size == 0 {
    if cut is :split(count) {
      joined_is_one_apart(after, view)
    } else {
      joined_is_one_apart(view, after)
    }
  } else {
    index = path[0]
    cut_is_one_apart(view.children[index], path[1..], cut, after.children[index])
    chains_stay_one_apart(
      view.value.items,
      view.children.map(child => written_out(child)),
      after.children.map(child => written_out(child)),
      index,
    )
  }
}

proof fn joined_is_one_apart<T: Owned>(head: Outline<T>, whole: Outline<T>) {
  require has_labels(head), identical(outlines.recut(head, :join), some(whole))
  claim has_labels(whole)
    and is_one_apart(written_out(head), written_out(whole))
    and is_one_apart(written_out(whole), written_out(head))

  tail = head.children[0]
  two_chains_are_one_apart(
    head.value.items,
    tail.value.items,
    tail.children.map(child => written_out(child)),
  )
}

proof fn two_chains_are_one_apart<T: Owned>(head: [T], tail: [T], children: [Marking<T>]) {
  require head.size > 0, tail.size > 0

  spec parts = chained(head, [chained(tail, children)])
  spec whole = chained(head + tail, children)
  claim is_one_apart(parts, whole) and is_one_apart(whole, parts)

  if head.size > 1 { two_chains_are_one_apart(head[1..], tail, children) }
}

proof fn chains_stay_one_apart<T: Owned>(label: [T], a: [Marking<T>], b: [Marking<T>], index: Int) {
  require label.size > 0, 0 <= index < a.size == b.size
  require is_one_apart(a[index], b[index]), identical(b, a.with_item_at(index, b[index]))
  claim is_one_apart(chained(label, a), chained(label, b))

  if label.size > 1 { chains_stay_one_apart(label[1..], a, b, index) }
}

proof fn one_apart_is_near<T: Owned>(a: Marking<T>, b: Marking<T>, target: Marking<T>) {
  require is_one_apart(a, b)

  spec is_near =
    identical(bare(a), bare(b)) and differences(a, target) <= differences(b, target) + 1
  claim is_near

  if not identical(a.children, b.children) {
    prove every index, child in a.children {
      if is_one_apart(child, b.children[index])
          and identical(b.children, a.children.with_item_at(index, b.children[index])) {
        is_near
      }
    } by {
      one_apart_is_near(child, b.children[index], target.children.get(index) else target)
      differences_with_child(a, b, target, index, a.children.size)
    }
  }
}

proof fn differences_with_child<T: Owned>(
  a: Marking<T>,
  b: Marking<T>,
  target: Marking<T>,
  index: Int,
  count: Int,
) {
  require 0 <= count <= a.children.size == b.children.size
  require every other, child in a.children { other == index or identical(child, b.children[other]) }
  claim differences_before(a, target, count) - differences_before(b, target, count)
    == if 0 <= index < count and target.children.get(index) is some(inner) {
      differences(a.children[index], inner) - differences(b.children[index], inner)
    } else {
      0
    }

  if count > 0 { differences_with_child(a, b, target, index, count - 1) }
}

// Whether two trees have the same roles in the same places.
spec fn have_same_roles<T: Owned>(a: Marking<T>, b: Marking<T>) -> Bool {
  a.value.role == b.value.role
    and a.children.size == b.children.size
    and every index, child in a.children { have_same_roles(child, b.children[index]) }
}

proof fn same_roles_have_no_differences<T: Owned>(a: Marking<T>, b: Marking<T>, count: Int) {
  require have_same_roles(a, b), 0 <= count <= a.children.size
  claim differences_before(a, b, count) == 0

  if count > 0 {
    last = count - 1
    same_roles_have_no_differences(a, b, last)
    same_roles_have_no_differences(
      a.children[last],
      b.children[last],
      a.children[last].children.size,
    )
  }
}

proof fn has_its_own_roles<T: Owned>(node: Marking<T>) {
  claim have_same_roles(node, node)

  prove every child in node.children { have_same_roles(child, child) } by {
    has_its_own_roles(child)
  }
}

proof fn equal_views_are_written_alike<T: Owned + Equal>(a: Outline<T>, b: Outline<T>) {
  require has_labels(a), has_labels(b), are_equal(a, b)
  claim are_alike(written_out(a), written_out(b))
    and have_same_roles(written_out(a), written_out(b))

  (ours, theirs) =
    (a.children.map(child => written_out(child)), b.children.map(child => written_out(child)))
  prove every index, child in a.children {
    are_alike(ours[index], theirs[index]) and have_same_roles(ours[index], theirs[index])
  } by {
    equal_views_are_written_alike(child, b.children[index])
  }

  equal_labels_are_chained_alike(a.value.items, b.value.items, ours, theirs)
}

proof fn equal_labels_are_chained_alike<T: Owned + Equal>(
  a: [T],
  b: [T],
  ours: [Marking<T>],
  theirs: [Marking<T>],
) {
  require 0 < a.size == b.size, every link, value in a { value == b[link] }
  require ours.size == theirs.size,
    every index, child in ours {
      are_alike(child, theirs[index]) and have_same_roles(child, theirs[index])
    }

  claim are_alike(chained(a, ours), chained(b, theirs))
    and have_same_roles(chained(a, ours), chained(b, theirs))

  if a.size > 1 { equal_labels_are_chained_alike(a[1..], b[1..], ours, theirs) }
}

proof fn roles_dont_make_alike<T: Owned + Equal>(a: Marking<T>, b: Marking<T>, target: Marking<T>) {
  require identical(bare(a), bare(b)), are_alike(a, target)
  claim are_alike(b, target)

  prove every index, child in b.children { are_alike(child, target.children[index]) } by {
    roles_dont_make_alike(a.children[index], child, target.children[index])
  }
}
