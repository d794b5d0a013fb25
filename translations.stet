// Says what the translation of a list of edits is, in the words that claims use. None of this runs.

part of treeview

// Whether a list is accepted, with this translation.
pub spec fn is_translation<T: Owned + Equal>(
  source: Tree<T>,
  role_of: pure fn(Tree<T>) -> Role,
  edits: [ViewEdit<T>],
  policy: Policy,
  done: Translation<T>,
) -> Bool {
  is_called_for(source, role_of, edits, policy, done)
    and outcome(marking(source, role_of), edits, done.edits, policy) is some(called_for)
    and markings.looks_like(called_for.marks, marking(done.source, role_of))
}

// Whether this is what a list calls for, even if the view turns out not to be as edited.
spec fn is_called_for<T: Owned>(
  source: Tree<T>,
  role_of: pure fn(Tree<T>) -> Role,
  edits: [ViewEdit<T>],
  policy: Policy,
  done: Translation<T>,
) -> Bool {
  marked = marking(source, role_of)
  after_edits(viewed(marked), edits) is not none
    and outcome(marked, edits, done.edits, policy) is some(called_for)
    and identical(shape(done.source), bare(called_for.marks))
    and identical(done.lost.map(draft.loss), called_for.lost)
    and identical(views.outline(done.view), viewed(marking(done.source, role_of)))
}
