part of treeview

// A list has just one translation, which is the one that's attempted.
proof fn is_the_attempt<T: Owned + Copy>(
  source: Tree<T>,
  role_of: pure fn(Tree<T>) -> Role,
  edits: [ViewEdit<T>],
  policy: Policy,
  tried: Translation<T>,
  done: Translation<T>,
) {
  require is_called_for(source, role_of, edits, policy, tried)
  require is_called_for(source, role_of, edits, policy, done)
  claim identical(tried, done)

  markings.marks_show_the_view(source, role_of)
  carrying.outcome_is_unique(marking(source, role_of), edits, tried.edits, done.edits, policy)
  shapes.has_one_tree(tried.source, done.source)
  views.has_one_view(tried.view, done.view)
  prove tried.lost.map(draft.loss).size == done.lost.map(draft.loss).size
  prove every index, lost in tried.lost { identical(lost, done.lost[index]) } by {
    prove identical(tried.lost.map(draft.loss)[index], done.lost.map(draft.loss)[index])
    shapes.has_one_tree(lost.node, done.lost[index].node)
  }
}
