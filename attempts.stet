// Carries a list of edits back to the source, and compares the new view with the edited one. That's
// the work that translate and complete share.

part of treeview

// A translation whose view hasn't been compared with the edited one yet.
type Attempt<T: Owned> {
  translation: Translation<T>,
  // The view as it was edited, and the marks that the edits left, which stand for it.
  wanted: View<T>,
  tallied: Tallied<T>,
}

spec fn Attempt.marking(self) -> Marking<T> { shape(@tallied.root) }

// The marks that the edits left stand for the wanted view, and fresh ones for the actual view.
spec fn Attempt.is_consistent(self, role_of: pure fn(Tree<T>) -> Role) -> Bool {
  is_root(@marking())
    and identical(bare(@marking()), shape(@translation.source))
    and identical(views.outline(@wanted), viewed(@marking()))
    and identical(views.outline(@translation.view), viewed(marking(@translation.source, role_of)))
}

// Whether this is just what a list of edits calls for.
spec fn Attempt.is_of(
  self,
  source: Tree<T>,
  role_of: pure fn(Tree<T>) -> Role,
  edits: [ViewEdit<T>],
  policy: Policy,
) -> Bool {
  @is_consistent(role_of)
    and is_called_for(source, role_of, edits, policy, @translation)
    and outcome(marking(source, role_of), edits, @translation.edits, policy) is some(called_for)
    and identical(called_for.marks, @marking())
}

// Carries the edits back to the source. It only fails for a bad edit or a bad label.
fn attempt<T: Owned + Copy>(
  source: Tree<T>,
  role_of: pure fn(Tree<T>) -> Role,
  edits: [ViewEdit<T>],
  policy: Policy,
) -> Attempt<T> fails Refusal {
  spec marked = marking(source, role_of)
  spec first_view = views.outline(view(source, role_of))

  claim never fails :view_differs(_)
  claim if succeeds {
    done = result.translation
    result.is_of(source, role_of, edits, policy)
      and identical(result.wanted, edited_view(view(source, role_of), edits))
      and identical(after_edits(first_view, edits), some(views.outline(result.wanted)))
      and identical(done.view, view(done.source, role_of))
      and identical(shape(source).after_all(done.edits), some(shape(done.source)))
  }

  claim if fails {
    after_edits(viewed(marked), edits) is none
      or every made: List<Edit<T>> { outcome(marked, edits, made, policy) is none }
  }

  proof {
    markings.marks_keep_the_source(source, role_of)
    markings.marks_show_the_view(source, role_of)
  }

  wanted = edited_view(view(source, role_of), edits) catch problem { fail :bad_edit(problem) }
  var work = Draft { tallied: Tallied(marks.mark(source, role_of)) }
  for step, change in edits {
    invariant work.comes_from(source) and work.follows(marked, edits[..step], policy)

    // No earlier edit has left the caret stale.
    invariant work.caret_fits(policy)

    proof {
      outlines.first_edits_can_be_made(first_view, edits, step)
      carrying.outcome_shows(marked, edits[..step], work.edits, policy)
    }

    spec split = work.edits.size
    if not work.apply(step, change, policy) {
      prove every made: List<Edit<T>> { outcome(marked, edits, made, policy) is none } by {
        if outcome(marked, edits, made, policy) is not none {
          carrying.each_label_fits(marked, edits, made, policy, step)
        }
      }

      fail :bad_label(step)
    }

    proof carrying.outcome_goes_on(marked, edits[..step + 1], work.edits, split, policy)
  }

  // The edits may have changed the role of any node above them, so the view is derived afresh.
  edited = marks.unmark(work.tallied.root)
  actual = view(edited, role_of)
  proof carrying.outcome_shows(marked, edits, work.edits, policy)
  translation = Translation {
    edits: take work.edits,
    source: edited,
    view: actual,
    lost: take work.lost,
  }

  Attempt { translation, wanted, tallied: take work.tallied }
}

// Returns where the new source's view isn't as edited, or none if it is.
fn Attempt.difference<T: Owned + Copy + Equal>(
  self,
  role_of: pure fn(Tree<T>) -> Role,
) -> TreePath? {
  spec fresh = marking(@translation.source, role_of)

  claim if @is_consistent(role_of) {
    (result is none) == (@wanted == @translation.view or markings.same_nodes(@marking(), fresh))
      and if result is none {
        @wanted == @translation.view or identical(@wanted, @translation.view)
      }
  }

  proof markings.marks_keep_the_source(@translation.source, role_of)
  proof if @is_consistent(role_of) and markings.same_nodes(@marking(), fresh) {
    markings.same_nodes_show_the_same(@marking(), fresh)
    views.has_one_view(@wanted, @translation.view)
  }

  unequal = try views.first_unequal(@wanted, @translation.view)

  // That node may only be unequal because it holds a NaN, so a refusal names one that surely
  // differs if it can.
  if views.first_sure_difference(@wanted, @translation.view) is some(path) { return path }

  // All that's left is values that can't be compared, so they have to be the very same nodes.
  if @shows_same_nodes(role_of, ignores_cuts: false) { none } else { unequal }
}

// Returns the splits and joins that would leave no difference, or none if none would.
fn Attempt.missing_cuts<T: Owned + Copy + Equal>(
  self,
  role_of: pure fn(Tree<T>) -> Role,
) -> List<ViewEdit<T>>? {
  spec fresh = marking(@translation.source, role_of)

  claim if @is_consistent(role_of) {
    if result is some(added) {
      cuts.are_missing(added, @marking(), fresh)
    } else {
      not cuts.only_differ_in_cuts(@marking(), fresh)
    }
  }

  proof {
    markings.marks_keep_the_source(@translation.source, role_of)
    markings.marks_show_the_view(@translation.source, role_of)
    if @is_consistent(role_of) and cuts.only_differ_in_cuts(@marking(), fresh) {
      cuts.can_be_cut(@marking(), fresh)
    }
  }

  wanted = marks.expand(@wanted) else panic("the labels were checked")
  actual = marks.expand(@translation.view) else panic("a source's view has no empty label")
  if cuts.have_equal_values(wanted, actual) or @shows_same_nodes(role_of, ignores_cuts: true) {
    cuts.between(wanted, actual)
  } else {
    none
  }
}

fn Attempt.shows_same_nodes<T: Owned + Copy>(
  self,
  role_of: pure fn(Tree<T>) -> Role,
  ignores_cuts: Bool,
) -> Bool {
  marks.show_same_nodes(@tallied.root, marks.mark(@translation.source, role_of), ignores_cuts)
}
