// Says what each edit does to a view, in the words that claims use. None of this runs.

part proofs/outlines

import ./shapes { Shape, shape }
import ./view_edits { Cut, ViewEdit }
import ./views { Label, Outline, Values, outline, values_of }

// The view after each edit in turn, or none if one can't be made.
pub spec fn after_edits<T: Owned>(view: Outline<T>, edits: [ViewEdit<T>]) -> Outline<T>? {
  last = edits.last() else return view
  after_edit(try after_edits(view, edits[..edits.size - 1]), last)
}

// Whether the edits before a step can be made, and the one at that step can't.
pub spec fn is_first_bad_edit<T: Owned>(view: Outline<T>, edits: [ViewEdit<T>], step: Int) -> Bool {
  0 <= step < edits.size
    and after_edits(view, edits[..step]) is some(before)
    and after_edit(before, edits[step]) is none
}

pub spec fn after_edit<T: Owned>(view: Outline<T>, change: ViewEdit<T>) -> Outline<T>? {
  match change {
    :insert(path, node) => view.inserted(path, outline(node))
    :move(from, to) => (try view.removed(from)).inserted(to, try view.at(from))
    :update(path, label) => view.updated(path, values_of(label))
    :delete(path) => view.removed(path)
    :split(path, count) => if path.size == 0 { none } else { recut_at(view, path, :split(count)) }
    :join(path) => if path.size == 0 { none } else { recut_at(view, path, :join) }
  }
}

pub spec fn recut_at<T: Owned>(view: Outline<T>, path: [Int], cut: Cut) -> Outline<T>? {
  view.replaced(path, try recut(try view.at(path), cut))
}

// A node once it's been split or joined.
pub spec fn recut<T: Owned>(node: Outline<T>, cut: Cut) -> Outline<T>? {
  label = node.value.items
  match cut {
    :split(count) => {
      if not 0 < count < label.size { return none }
      tail = Shape { value: Values { items: label[count..] }, children: node.children }
      Shape { value: Values { items: label[..count] }, children: [tail] }
    }
    :join => {
      [only] = node.children else return none
      Shape { value: Values { items: label + only.value.items }, children: only.children }
    }
  }
}

pub spec fn are_cuts<T: Owned>(edits: [ViewEdit<T>]) -> Bool {
  every change in edits { change is :split(_, _) | :join(_) }
}
