// The cuts that are worked out get a list accepted, and no others do if those don't.

part of cuts

pub proof fn cuts_get_it_accepted<T: Owned + Equal>(
  marks: Marking<T>,
  fresh: Marking<T>,
  cuts: [ViewEdit<T>],
) {
  require is_root(marks), is_root(fresh), identical(bare(marks), bare(fresh)), hides_all(fresh)
  require are_missing(cuts, marks, fresh)
  claim are_cuts(cuts) and after_edits(viewed(marks), cuts) is not none
  claim every recast: Marking<T> {
    if is_recut(marks, cuts, recast, fresh) { looks_like(recast, fresh) }
  }

  (node, target) = (written(marks), written(fresh))
  can_be_cut(marks, fresh)
  cuts_give_the_target(viewed(marks), cuts, node, target, [], [])
  if are_alike(node, target) {
    alike_is_cut_equal(node, target)
  } else {
    same_values_are_cut_the_same(node, target)
    prove every recast: Marking<T> {
      if is_recut(marks, cuts, recast, fresh) { same_nodes(recast, fresh) }
    } by {
      root_is_visible(recast)
      root_is_visible(fresh)
      same_view_has_same_nodes(recast, fresh)
    }
  }
}

pub proof fn accepted_cuts_are_no_fewer<T: Owned + Equal>(
  marks: Marking<T>,
  fresh: Marking<T>,
  cuts: [ViewEdit<T>],
  recast: Marking<T>,
) {
  require is_root(marks), is_root(fresh), identical(bare(marks), bare(fresh)), are_cuts(cuts)
  require is_recut(marks, cuts, recast, fresh), looks_like(recast, fresh)
  claim only_differ_in_cuts(marks, fresh)
    and differences(written(marks), written(fresh)) <= cuts.size

  (node, reached, target) = (written(marks), written(recast), written(fresh))
  carrying.view_has_labels(marks)
  cuts_change_one_mark_each(viewed(marks), cuts, target)
  if same_nodes(recast, fresh) {
    markings.same_nodes_show_the_same(recast, fresh)
    has_its_own_roles(target)
    same_nodes_have_no_other_difference(recast, fresh)
  } else {
    equal_views_are_written_alike(viewed(recast), viewed(fresh))
    roles_dont_make_alike(reached, node, target)
  }

  same_roles_have_no_differences(reached, target, reached.children.size)
}

pub proof fn can_be_cut<T: Owned + Equal>(marks: Marking<T>, fresh: Marking<T>) {
  require is_root(marks), is_root(fresh), identical(bare(marks), bare(fresh))
  require only_differ_in_cuts(marks, fresh)
  claim can_be_cut_like(written(marks), written(fresh))
  claim identical(folded(written(marks)), viewed(marks)) and written(marks).value.role == :shown
  claim identical(folded(written(fresh)), viewed(fresh)) and written(fresh).value.role == :shown
  claim are_alike(written(marks), written(fresh))
    or identical(bare(written(marks)), bare(written(fresh)))

  root_is_visible(marks)
  root_is_visible(fresh)
  if are_alike(written(marks), written(fresh)) {
    alike_is_cut_equal(written(marks), written(fresh))
  } else {
    same_values_are_visible(marks, fresh)
    same_values_are_cut_the_same(written(marks), written(fresh))
  }
}

proof fn alike_is_cut_equal<T: Owned + Equal>(node: Marking<T>, target: Marking<T>) {
  require are_alike(node, target)
  claim are_congruent(node, target) and are_equal(folded(cut_like(node, target)), folded(target))

  each_is_cut_alike(node, target, node.children.size)
  recast = cut_like(node, target)
  prove every index, child in node.children {
    are_congruent(child, target.children[index])
      and are_equal(folded(recast.children[index]), folded(target.children[index]))
  } by {
    alike_is_cut_equal(child, target.children[index])
  }
}

proof fn same_values_are_cut_the_same<T: Owned>(node: Marking<T>, target: Marking<T>) {
  require identical(bare(node), bare(target))
  claim are_congruent(node, target) and identical(cut_like(node, target), target)

  each_is_cut_alike(node, target, node.children.size)
  prove every index, child in node.children {
    are_congruent(child, target.children[index])
      and identical(cut_like(node, target).children[index], target.children[index])
  } by {
    same_values_are_cut_the_same(child, target.children[index])
  }
}

// What the view shows in a node's place, written out.
spec fn visible<T: Owned>(node: Marking<T>) -> [Marking<T>] {
  inner = node.children.flat_map(child => visible(child))
  match node.value.role {
    :hidden => []
    :dissolved => inner
    :shown | :merged => [Shape { value: node.value, children: inner }]
  }
}

proof fn visible_is_shown<T: Owned>(node: Marking<T>) {
  claim identical(visible(node).map(folded), shows(node))
  claim if is_sound(node) {
    every seen in visible(node) { is_plain(seen) }
  }

  prove every child in node.children {
    identical(visible(child).map(folded), shows(child))
      and if is_sound(child) {
        every seen in visible(child) { is_plain(seen) }
      }
  } by {
    visible_is_shown(child)
  }

  each_is_shown(node.children)
  inner = node.children.flat_map(visible)
  prove if is_sound(node) and node.value.role != :hidden {
    every seen in inner { is_plain(seen) }
  }
}

proof fn each_is_shown<T: Owned>(nodes: [Marking<T>]) {
  require every node in nodes { identical(visible(node).map(folded), shows(node)) }
  claim identical(nodes.flat_map(visible).map(folded), nodes.flat_map(shows))

  if nodes.size > 0 { each_is_shown(nodes[..nodes.size - 1]) }
}

proof fn root_is_visible<T: Owned>(root: Marking<T>) {
  require is_root(root)
  claim identical(visible(root), [written(root)]) and is_plain(written(root))
  claim identical(folded(written(root)), viewed(root)) and written(root).value.role == :shown

  visible_is_shown(root)
  writing_undoes_folding(visible(root)[0])
}

proof fn same_values_are_visible<T: Owned>(a: Marking<T>, b: Marking<T>) {
  require identical(bare(a), bare(b)), same_but_for_cuts(a, b)
  claim identical(visible(a).map(bare), visible(b).map(bare))

  if uncut(a.value.role) == uncut(b.value.role) {
    prove every index, child in a.children {
      identical(visible(child).map(bare), visible(b.children[index]).map(bare))
    } by {
      prove identical(bare(a).children[index], bare(b).children[index])
      same_values_are_visible(child, b.children[index])
    }

    each_has_same_values(a.children, b.children)
  } else {
    visible_is_shown(a)
    visible_is_shown(b)
  }
}

proof fn each_has_same_values<T: Owned>(a: [Marking<T>], b: [Marking<T>]) {
  require a.size == b.size,
    every index, node in a {
      identical(visible(node).map(bare), visible(b[index]).map(bare))
    }

  claim identical(a.flat_map(visible).map(bare), b.flat_map(visible).map(bare))
  claim if identical(a.flat_map(visible), b.flat_map(visible)) {
    every index, node in a { identical(visible(node), visible(b[index])) }
  }

  if a.size > 0 {
    last = a.size - 1
    each_has_same_values(a[..last], b[..last])
  }
}

proof fn same_view_has_same_nodes<T: Owned>(a: Marking<T>, b: Marking<T>) {
  require identical(bare(a), bare(b)), same_but_for_cuts(a, b), hides_all(b)
  require b.value.role == :hidden or identical(visible(a), visible(b))
  claim same_nodes(a, b)

  if uncut(a.value.role) == uncut(b.value.role) {
    prove every index, child in a.children {
      identical(bare(child), bare(b.children[index]))
        and identical(visible(child).map(bare), visible(b.children[index]).map(bare))
    } by {
      same_values_are_visible(child, b.children[index])
    }

    each_has_same_values(a.children, b.children)
    prove every index, child in a.children { same_nodes(child, b.children[index]) } by {
      same_view_has_same_nodes(child, b.children[index])
    }
  }
}

proof fn same_nodes_have_no_other_difference<T: Owned>(a: Marking<T>, b: Marking<T>) {
  require same_nodes(a, b)
  claim same_but_for_cuts(a, b)

  if a.value.role == b.value.role {
    prove every index, child in a.children { same_but_for_cuts(child, b.children[index]) } by {
      same_nodes_have_no_other_difference(child, b.children[index])
    }
  }
}

// Cuts at the end of a list call for no more source edits, and only change which nodes are merged.
pub proof fn cuts_are_carried<T: Owned>(
  start: Marking<T>,
  edits: [ViewEdit<T>],
  cuts: [ViewEdit<T>],
  made: [Edit<T>],
  policy: Policy,
  fresh: Marking<T>,
) {
  require is_root(start), are_cuts(cuts), after_edits(viewed(start), edits + cuts) is not none
  claim after_edits(viewed(start), edits) is not none
  claim if outcome(start, edits, made, policy) is some(before) {
    outcome(start, edits + cuts, made, policy) is some(after)
      and identical(after.lost, before.lost)
      and is_recut(before.marks, cuts, after.marks, fresh)
  } else {
    outcome(start, edits + cuts, made, policy) is none
  }

  if cuts.size == 0 {
    if outcome(start, edits, made, policy) is not none {
      carrying.outcome_shows(start, edits, made, policy)
    }
  } else {
    last = cuts.size - 1
    cuts_are_carried(start, edits, cuts[..last], made, policy, fresh)
    if outcome(start, edits + cuts[..last], made, policy) is some(reached) {
      carrying.outcome_shows(start, edits + cuts[..last], made, policy)
      cut_is_carried(reached.marks, cuts[last], made[made.size..], policy, fresh)
    }
  }
}

proof fn cut_is_carried<T: Owned>(
  root: Marking<T>,
  cut: ViewEdit<T>,
  made: [Edit<T>],
  policy: Policy,
  fresh: Marking<T>,
) {
  require is_root(root), cut is :split(_, _) | :join(_), made.size == 0
  require outlines.after_edit(viewed(root), cut) is not none
  claim carrying.carried(root, cut, made, policy) is some(after)
    and is_root(after)
    and identical(outlines.after_edit(viewed(root), cut), some(viewed(after)))
    and identical(bare(after), bare(root))
    and same_but_for_cuts(after, fresh) == same_but_for_cuts(root, fresh)

  if cut is :split(view_path, count) {
    carrying.split_shows(root, view_path, count)
    if spots.link_path(root, view_path, count - 1) is some(path) {
      recast_keeps_the_nodes(root, path, :shown, fresh)
    }
  }

  if cut is :join(view_path) and viewed(root).at(view_path) is some(seen) {
    carrying.join_shows(root, view_path)
    if spots.link_path(root, view_path, seen.value.items.size - 1) is some(path) {
      recast_keeps_the_nodes(root, path, :merged, fresh)
    }
  }
}

proof fn recast_keeps_the_nodes<T: Owned>(
  root: Marking<T>,
  path: [Int],
  role: Role,
  other: Marking<T>,
) {
  require role is :shown | :merged,
    root.at(path) is some(node) and node.value.role is :shown | :merged
  claim root.at(path) is some(node)
    and root.updated(path, Mark { role, value: node.value.value }) is some(after)
    and identical(bare(after), bare(root))
    and shows(after).size == shows(root).size
    and same_but_for_cuts(after, other) == same_but_for_cuts(root, other)

  markings.recast_keeps_the_source(root, path, role)
  if path.size > 0
      and root.at(path) is some(node)
      and root.updated(path, Mark { role, value: node.value.value }) is some(after) {
    index = path[0]
    recast_keeps_the_nodes(
      root.children[index],
      path[1..],
      role,
      other.children.get(index) else other,
    )
    spots.child_shows(root, index, after.children[index])
  }
}

// Whether all that's under a hidden node is marked as hidden too.
pub spec fn hides_all<T: Owned>(node: Marking<T>) -> Bool {
  every child in node.children {
    (node.value.role != :hidden or child.value.role == :hidden) and hides_all(child)
  }
}

pub proof fn marking_hides_all<T: Owned>(source: Tree<T>, role_of: pure fn(Tree<T>) -> Role) {
  claim hides_all(marking(source, role_of))

  prove every index, child in source.children {
    hides_all(marking(source, role_of).children[index])
  } by {
    marking_hides_all(child, role_of)
    hiding_hides_all(shape(child))
  }
}

proof fn hiding_hides_all<T: Owned>(node: Shape<T>) {
  claim hides_all(node.map(markings.as_hidden))

  prove every child in node.children { hides_all(child.map(markings.as_hidden)) } by {
    hiding_hides_all(child)
  }
}

// Whether some marks are what cuts make of others, as far as comparing them with fresh ones goes.
pub spec fn is_recut<T: Owned>(
  marks: Marking<T>,
  cuts: [ViewEdit<T>],
  recast: Marking<T>,
  fresh: Marking<T>,
) -> Bool {
  is_root(recast)
    and identical(after_edits(viewed(marks), cuts), some(viewed(recast)))
    and identical(bare(recast), bare(marks))
    and same_but_for_cuts(recast, fresh) == same_but_for_cuts(marks, fresh)
}
