// Derives a simpler tree by hiding nodes, dissolving wrappers and collapsing chains, and carries
// edits of that view back to the source.

pub module

part attempts, translations, proofs/treeview

import ./carrying { copies, labels_fit, outcome, reports }
import ./cuts
import ./draft { Draft }
import ./markings { Marking, bare, is_root, marking, viewed }
import ./marks
import ./outlines { after_edits, are_cuts, is_first_bad_edit }
import ./placement
import ./shapes { shape }
import ./spots
import ./tally { Tallied }
import ./tree
import ./view_edits
import ./views

pub type Tree<T: Owned> = tree.Tree<T>
pub type TreePath = tree.TreePath
pub type Edit<T: Owned> = tree.Edit<T>
pub type BadEdit = tree.BadEdit
pub type Reason = tree.Reason
pub type Role = views.Role
pub type Label<T: Owned> = views.Label<T>
pub type View<T: Owned> = views.View<T>
pub type ViewEdit<T: Owned> = view_edits.ViewEdit<T>
pub type Policy = placement.Policy
pub type Nesting = placement.Nesting
pub type Side = placement.Side
pub type Lost<T: Owned> = draft.Lost<T>

pub data Translation<T: Owned> {
  // The edits to make to the old source, in order.
  edits: List<Edit<T>>,
  // The source that they give, and its view.
  source: Tree<T>,
  view: View<T>,
  // The hidden nodes that were under something that was deleted.
  lost: List<Lost<T>>,
}

pub data Completion<T: Owned> {
  // The splits and joins to add at the end of the list.
  added: List<ViewEdit<T>>,
  // The translation of the list with those added.
  translation: Translation<T>,
}

pub type Refusal =
  // An edit can't be made to the view itself.
  | bad_edit(BadEdit)
  // The edit at this index has an empty label, or updates a label to one of another size.
  | bad_label(Int)
  // The edited source wouldn't have the edited view. This is the first node of that view whose
  // label or number of children would differ.
  | view_differs(TreePath)

Refusal is Shown {
  fn text(self) -> Text {
    match self {
      :bad_edit(problem) => "{problem}"
      :bad_label(step) => "edit {step} was refused: a label can't be empty or change its size"
      :view_differs(path) => "the edits were refused: the source's view would differ at {path}"
    }
  }
}

// Returns the view of a source. The root is always shown on its own, and role_of classifies each
// other node that isn't under a hidden one.
pub fn view<T: Owned + Copy>(source: Tree<T>, role_of: pure fn(Tree<T>) -> Role) -> View<T> {
  claim identical(views.outline(result), viewed(marking(source, role_of))) by {
    markings.marks_show_the_view(source, role_of)
  }

  views.view_of(source, role_of)
}

// Returns the view that results from making the edits in order, with no regard to any source.
pub fn edited_view<T: Owned + Copy>(take before: View<T>, edits: [ViewEdit<T>]) -> View<T>
    fails BadEdit {
  spec start = views.outline(old before)

  claim succeeds == (after_edits(start, edits) is not none)
  claim if succeeds {
    identical(some(views.outline(result)), after_edits(start, edits))
  }

  // A refusal names the first edit that can't be made.
  claim if fails problem { is_first_bad_edit(start, edits, problem.step) }

  view_edits.edited(before, edits)
}

// Carries edits of the view back to the source, or refuses them all. Each edit's paths refer to the
// view as the earlier ones left it, and only the last view has to be one that a source can have.
pub fn translate<T: Owned + Copy + Equal>(
  source: Tree<T>,
  role_of: pure fn(Tree<T>) -> Role,
  edits: [ViewEdit<T>],
  policy: Policy = Policy {},
) -> Translation<T> fails Refusal {
  spec marked = marking(source, role_of)
  spec first_view = views.outline(view(source, role_of))

  // Viewing the edited source gives exactly the edited view. One that holds a NaN isn't equal to
  // any, so it has to be identical.
  claim if succeeds {
    asked = edited_view(view(source, role_of), edits)
    identical(result.view, view(result.source, role_of))
      and (asked == result.view or identical(result.view, asked))
  }

  // Making the source's edits, in order, gives the new source.
  claim if succeeds {
    identical(shape(source).after_all(result.edits), some(shape(result.source)))
  }

  // The source's edits are just those that the view's call for, at the places that the policy
  // chooses and with the wrappers that it drops, so none is of a hidden node. The losses are just
  // the hidden nodes under each deletion.
  claim if succeeds {
    outcome(marked, edits, result.edits, policy) is some(called_for)
      and identical(shape(result.source), bare(called_for.marks))
      and identical(result.lost.map(draft.loss), called_for.lost)
  }

  // Each refusal has its reason.
  claim (fails :bad_edit(_)) == (after_edits(first_view, edits) is none)
  claim if fails :bad_edit(problem) { is_first_bad_edit(first_view, edits, problem.step) }
  claim if fails :bad_label(step) {
    0 <= step < edits.size
      and after_edits(first_view, edits[..step]) is some(before)
      and not labels_fit(before, edits[step])
  }

  // The source that the right edits give wouldn't have the edited view.
  claim if fails :view_differs(_) {
    any made: List<Edit<T>> {
      outcome(marked, edits, made, policy) is some(called_for) and any edited: Tree<T> {
        identical(shape(edited), bare(called_for.marks))
          and edited_view(view(source, role_of), edits) != view(edited, role_of)
          and not markings.same_nodes(called_for.marks, marking(edited, role_of))
      }
    }
  }

  // If roles depend on values alone, a view is only refused if no source at all has it.
  claim if fails :view_differs(_) and views.goes_by_value(role_of) {
    after_edits(first_view, edits) is some(asked)
      and every other: Tree<T> { not identical(viewed(marking(other, role_of)), asked) }
  }

  // Each hidden subtree is either still there, whole, or is reported, whole and only once.
  claim every hidden: Tree<T> {
    if succeeds and outcome(marked, edits, result.edits, policy) is some(called_for) {
      copies(called_for.marks, shape(hidden)) + reports(result.lost.map(draft.loss), shape(hidden))
        == copies(marked, shape(hidden))
    }
  } by {
    carrying.outcome_keeps_hidden(marked, edits, result.edits, policy, shape(hidden))
  }

  // Only a deletion loses anything.
  claim if succeeds and not edits.any(change => change is :delete(_)) { result.lost.is_empty() }

  // An empty edit is never refused, and leaves the source identical.
  claim if edits.is_empty() {
    succeeds
      and identical(result.source, source)
      and result.edits.is_empty()
      and result.lost.is_empty()
  }

  // Splitting and joining alone never change the source.
  claim if succeeds and are_cuts(edits) {
    identical(result.source, source) and result.edits.is_empty() and result.lost.is_empty()
  }

  // It returns a list's translation, and only refuses a list that has none.
  claim if succeeds { is_translation(source, role_of, edits, policy, result) }
  claim every done: Translation<T> {
    if is_translation(source, role_of, edits, policy, done) { succeeds and identical(result, done) }
  }

  tried = attempt(source, role_of, edits, policy)
  proof {
    is_the_only_translation(source, role_of, edits, policy, tried)
    cuts_keep_the_source(source, role_of, edits, policy, tried)
    possible_view_keeps_its_nodes(source, role_of, edits, policy, tried)
    views.outlines_are_as_equal(tried.wanted, tried.translation.view)
  }

  if tried.difference(role_of) is some(path) { fail :view_differs(path) }
  take tried.translation
}

// Adds as few splits and joins to the end of a list of edits as will get it accepted. If none
// would, it gives the refusal that translate does.
pub fn complete<T: Owned + Copy + Equal>(
  source: Tree<T>,
  role_of: pure fn(Tree<T>) -> Role,
  edits: [ViewEdit<T>],
  policy: Policy = Policy {},
) -> Completion<T> fails Refusal {
  // It only adds splits and joins, and translate accepts the list with those, and gives the same.
  claim if succeeds {
    are_cuts(result.added)
      and is_translation(source, role_of, edits + result.added, policy, result.translation)
  }

  // If any splits and joins would get the list accepted, it isn't refused, and adds no more than
  // those.
  claim every more: List<ViewEdit<T>>, done: Translation<T> {
    if are_cuts(more) and is_translation(source, role_of, edits + more, policy, done) {
      succeeds and result.added.size <= more.size
    }
  }

  // A refusal is the one that the list gets without them.
  claim if fails refusal { translate(source, role_of, edits, policy) fails refusal }

  // The view has just the values that the edits left, in the same order and nesting.
  claim if succeeds {
    after_edits(views.outline(view(source, role_of)), edits) is some(asked)
      and cuts.have_same_values(asked, views.outline(result.translation.view))
  }

  proof cuts_keep_it_possible(source, role_of, edits, policy)

  // Splits and joins make no source edits, so the list has the same translation whichever are
  // added. They only decide whether it's accepted.
  tried = attempt(source, role_of, edits, policy)
  proof only_missing_cuts_help(source, role_of, edits, policy, tried)
  proof views.outlines_are_as_equal(tried.wanted, tried.translation.view)
  var added = List<ViewEdit<T>>()
  if tried.difference(role_of) is some(path) {
    added = tried.missing_cuts(role_of) else fail :view_differs(path)
    proof missing_cuts_help(source, role_of, edits, policy, tried, added)
  } else {
    prove identical(edits + added, edits)
  }

  proof completing_keeps_the_values(source, role_of, edits, policy, tried.translation, added)

  Completion { added, translation: take tried.translation }
}

// Returns the paths of the source nodes that a node of the view stands for, one for each value of
// its label. Returns none if the view has no node at that path.
pub fn source_paths<T: Owned + Copy>(
  source: Tree<T>,
  role_of: pure fn(Tree<T>) -> Role,
  view_path: [Int],
) -> List<TreePath>? {
  spec marked = marking(source, role_of)

  // It gives the right answer, and no other would do.
  claim every found: List<TreePath>? {
    spots.are_links(marked, found, view_path) == (result == found)
  } by {
    spots.links_are_unique(marked, result, found, view_path)
  }

  proof markings.marks_show_the_view(source, role_of)
  tallied = Tallied(marks.mark(source, role_of))
  marks.find_paths(tallied.cursor(), view_path)
}

// Returns what source_paths does for each of many paths of the view, in turn, for the cost of about
// one call.
pub fn source_paths_of_each<T: Owned + Copy>(
  source: Tree<T>,
  role_of: pure fn(Tree<T>) -> Role,
  view_paths: [TreePath],
) -> List<List<TreePath>?> {
  claim result.size == view_paths.size
  claim every index, view_path in view_paths {
    if source_paths(source, role_of, view_path) returns found { result[index] == found }
  }

  proof markings.marks_show_the_view(source, role_of)
  var tallied = Tallied(marks.mark(source, role_of))
  tallied.count_all()
  view_paths.map(view_path => marks.find_paths(tallied.cursor(), view_path))
}
