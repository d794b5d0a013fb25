part of outlines

// The edits that any tree can have do the same to a view as to its outline.
pub proof fn agrees_with_shapes<T: Owned>(view: Shape<Label<T>>, change: ViewEdit<T>) {
  spec outlined = after_edit(view.map(values_of), change)
  claim match change {
    :insert(path, node) => is_outline_of(outlined, view.inserted(path, shape(node)))
    :move(from, to) => if view.removed(from) is some(rest) and view.at(from) is some(node) {
      is_outline_of(outlined, rest.inserted(to, node))
    } else {
      outlined is none
    }
    :update(path, label) => is_outline_of(outlined, view.updated(path, label))
    :delete(path) => is_outline_of(outlined, view.removed(path))
    :split(_, _) | :join(_) => true
  }

  match change {
    :insert(path, node) => shapes.insert_then_map(view, path, shape(node), values_of)
    :move(from, to) => {
      shapes.at_then_map(view, from, values_of)
      shapes.remove_then_map(view, from, values_of)
      if view.removed(from) is some(rest) and view.at(from) is some(node) {
        shapes.insert_then_map(rest, to, node, values_of)
      }
    }
    :update(path, label) => shapes.update_then_map(view, path, label, values_of)
    :delete(path) => shapes.remove_then_map(view, path, values_of)
    :split(_, _) | :join(_) => {}
  }
}

pub spec fn is_outline_of<T: Owned>(outlined: Outline<T>?, view: Shape<Label<T>>?) -> Bool {
  identical(outlined, view.map(found => found.map(values_of)))
}

pub proof fn first_edits_can_be_made<T: Owned>(view: Outline<T>, edits: [ViewEdit<T>], count: Int) {
  require after_edits(view, edits) is not none, 0 <= count <= edits.size
  claim after_edits(view, edits[..count]) is not none

  if count < edits.size {
    first_edits_can_be_made(view, edits[..edits.size - 1], count)
  }
}

pub proof fn edits_in_two_parts<T: Owned>(view: Outline<T>, edits: [ViewEdit<T>], count: Int) {
  require 0 <= count <= edits.size
  claim identical(
    after_edits(view, edits),
    if after_edits(view, edits[..count]) is some(next) {
      after_edits(next, edits[count..])
    } else {
      none
    },
  )

  if count < edits.size { edits_in_two_parts(view, edits[..edits.size - 1], count) }
}
