// Says what each edit does to a view, in the words that claims use. None of this runs.

part proofs/outlines

import ./shapes { Shape, shape }
import ./view_edits { ViewEdit }
import ./views { Label, Outline, outline, values_of }

// The view after each edit in turn, or none if one can't be made.
pub spec fn after_edits<T: Owned>(view: Outline<T>, edits: [ViewEdit<T>]) -> Outline<T>? {
  last = edits.last() else return view
  after_edit(try after_edits(view, edits[..edits.size - 1]), last)
}

pub spec fn after_edit<T: Owned>(view: Outline<T>, change: ViewEdit<T>) -> Outline<T>? {
  match change {
    :insert(path, node) => view.inserted(path, outline(node))
    :move(from, to) => (try view.removed(from)).inserted(to, try view.at(from))
    :update(path, label) => view.updated(path, values_of(label))
    :delete(path) => view.removed(path)
  }
}
