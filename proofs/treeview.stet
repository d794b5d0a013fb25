part of treeview

// A list has just one translation, which is the one that's attempted.
proof fn is_the_attempt<T: Owned + Copy>(
  source: Tree<T>,
  role_of: pure fn(Tree<T>) -> Role,
  edits: [ViewEdit<T>],
  policy: Policy,
  tried: Translation<T>,
  done: Translation<T>,
) {
  require is_called_for(source, role_of, edits, policy, tried)
  require is_called_for(source, role_of, edits, policy, done)
  claim identical(tried, done)

  markings.marks_show_the_view(source, role_of)
  carrying.outcome_is_unique(marking(source, role_of), edits, tried.edits, done.edits, policy)
  shapes.has_one_tree(tried.source, done.source)
  views.has_one_view(tried.view, done.view)
  prove every index, lost in tried.lost { identical(lost, done.lost[index]) } by {
    shapes.has_one_tree(lost.node, done.lost[index].node)
  }
}

proof fn is_the_only_translation<T: Owned + Copy>(
  source: Tree<T>,
  role_of: pure fn(Tree<T>) -> Role,
  edits: [ViewEdit<T>],
  policy: Policy,
  tried: Attempt<T>,
) {
  require tried.is_of(source, role_of, edits, policy)
  claim every done: Translation<T> {
    if is_called_for(source, role_of, edits, policy, done) { identical(tried.translation, done) }
  } by {
    is_the_attempt(source, role_of, edits, policy, tried.translation, done)
  }
}

proof fn cuts_keep_the_source<T: Owned + Copy>(
  source: Tree<T>,
  role_of: pure fn(Tree<T>) -> Role,
  edits: [ViewEdit<T>],
  policy: Policy,
  tried: Attempt<T>,
) {
  require tried.is_of(source, role_of, edits, policy)
  require identical(
    shape(source).after_all(tried.translation.edits),
    some(shape(tried.translation.source)),
  )
  claim if are_cuts(edits) {
    identical(tried.translation.source, source) and tried.translation.edits.size == 0
  }

  if are_cuts(edits) {
    carrying.cuts_make_no_edits(marking(source, role_of), edits, tried.translation.edits, policy)
    shapes.has_one_tree(source, tried.translation.source)
  }
}

// If roles depend on values alone and some source has the edited view, the new source shows just
// the nodes that the edits left.
proof fn possible_view_keeps_its_nodes<T: Owned + Copy>(
  source: Tree<T>,
  role_of: pure fn(Tree<T>) -> Role,
  edits: [ViewEdit<T>],
  policy: Policy,
  tried: Attempt<T>,
) {
  require tried.is_of(source, role_of, edits, policy)

  spec done = tried.translation
  claim every other: Tree<T> {
    if views.goes_by_value(role_of)
        and identical(viewed(marking(other, role_of)), views.outline(tried.wanted)) {
      markings.same_nodes(tried.marking(), marking(done.source, role_of))
    }
  } by {
    markings.has_its_own_nodes(marking(done.source, role_of))
    carrying.possible_view_is_reached(
      source,
      role_of,
      edits,
      done.edits,
      policy,
      tried.marking(),
      done.source,
      other,
    )
  }
}

// No splits and joins at its end mend a list with a bad edit or a bad label.
proof fn cuts_keep_it_possible<T: Owned + Copy>(
  source: Tree<T>,
  role_of: pure fn(Tree<T>) -> Role,
  edits: [ViewEdit<T>],
  policy: Policy,
) {
  claim every more: List<ViewEdit<T>>, done: Translation<T> {
    if are_cuts(more) and is_called_for(source, role_of, edits + more, policy, done) {
      is_called_for(source, role_of, edits, policy, done)
    }
  } by {
    markings.marks_show_the_view(source, role_of)
    marked = marking(source, role_of)
    cuts.cuts_are_carried(marked, edits, more, done.edits, policy, marked)
  }
}

proof fn only_missing_cuts_help<T: Owned + Copy + Equal>(
  source: Tree<T>,
  role_of: pure fn(Tree<T>) -> Role,
  edits: [ViewEdit<T>],
  policy: Policy,
  tried: Attempt<T>,
) {
  require tried.is_of(source, role_of, edits, policy)

  spec fresh = marking(tried.translation.source, role_of)
  claim every more: List<ViewEdit<T>>, done: Translation<T> {
    if are_cuts(more) and is_translation(source, role_of, edits + more, policy, done) {
      cuts.only_differ_in_cuts(tried.marking(), fresh)
        and cuts.differences(cuts.written(tried.marking()), cuts.written(fresh)) <= more.size
    }
  } by {
    marked = marking(source, role_of)
    markings.marks_show_the_view(source, role_of)
    markings.marks_show_the_view(done.source, role_of)
    markings.marks_keep_the_source(done.source, role_of)
    cuts.cuts_are_carried(marked, edits, more, done.edits, policy, fresh)
    is_the_attempt(source, role_of, edits, policy, tried.translation, done)
    if outcome(marked, edits + more, done.edits, policy) is some(after) {
      cuts.accepted_cuts_are_no_fewer(tried.marking(), fresh, more, after.marks)
    }
  }
}

proof fn missing_cuts_help<T: Owned + Copy + Equal>(
  source: Tree<T>,
  role_of: pure fn(Tree<T>) -> Role,
  edits: [ViewEdit<T>],
  policy: Policy,
  tried: Attempt<T>,
  added: [ViewEdit<T>],
) {
  spec done = tried.translation
  spec fresh = marking(done.source, role_of)

  require tried.is_of(source, role_of, edits, policy),
    cuts.are_missing(added, tried.marking(), fresh)

  claim are_cuts(added) and is_translation(source, role_of, edits + added, policy, done)

  marked = marking(source, role_of)
  markings.marks_show_the_view(source, role_of)
  markings.marks_show_the_view(done.source, role_of)
  markings.marks_keep_the_source(done.source, role_of)
  cuts.marking_hides_all(done.source, role_of)
  cuts.cuts_get_it_accepted(tried.marking(), fresh, added)
  carrying.outcome_shows(marked, edits, done.edits, policy)
  outlines.edits_in_two_parts(viewed(marked), edits + added, edits.size)
  cuts.cuts_are_carried(marked, edits, added, done.edits, policy, fresh)
}

proof fn completing_keeps_the_values<T: Owned + Copy + Equal>(
  source: Tree<T>,
  role_of: pure fn(Tree<T>) -> Role,
  edits: [ViewEdit<T>],
  policy: Policy,
  done: Translation<T>,
  added: [ViewEdit<T>],
) {
  require are_cuts(added), is_translation(source, role_of, edits + added, policy, done)
  claim after_edits(viewed(marking(source, role_of)), edits) is some(asked)
    and cuts.have_same_values(asked, views.outline(done.view))

  (marked, fresh) = (marking(source, role_of), marking(done.source, role_of))
  markings.marks_show_the_view(source, role_of)
  markings.marks_show_the_view(done.source, role_of)
  markings.marks_keep_the_source(done.source, role_of)
  cuts.cuts_are_carried(marked, edits, added, done.edits, policy, fresh)
  carrying.outcome_shows(marked, edits, done.edits, policy)
  if outcome(marked, edits, done.edits, policy) is some(before)
      and outcome(marked, edits + added, done.edits, policy) is some(after) {
    cuts.accepted_cuts_are_no_fewer(before.marks, fresh, added, after.marks)
    cuts.can_be_cut(before.marks, fresh)
  }
}
