// A paste is a run of rows that are inserted at consecutive positions under one parent, each
// followed by any inserts under that row. Its rows are put in the view all at once, so that the
// later siblings are shifted just once. A view needs that, since it can have many siblings where
// the source has one in each wrapper.

part proofs/pastes

import ./outlines { after_edits }
import ./shapes { Shape, further, shape }
import ./view_edits { ViewEdit }
import ./views { Outline, View, outline, values_of }

// Makes the paste that a list of edits begins with, and returns how many edits that took. It's 0 if
// the first edit isn't an insert that can be made, and then the view is unchanged.
pub fn make_first<T: Owned + Copy>(edit view: View<T>, edits: [ViewEdit<T>]) -> Int {
  claim 0 <= result <= edits.size
  claim identical(after_edits(outline(old view), edits[..result]), some(outline(view)))

  [:insert(path, _), ..] = edits else return 0
  if path.is_empty() { return 0 }
  (rows, count) = pasted_at(path, edits)
  proof paste_is_a_splice(outline(view), edits[..count], path, rows.map(outline))
  proof shapes.splice_then_map(shape(view), path, rows.map(shape), values_of)
  if view.try_splice(path, rows) { count } else { 0 }
}

// Returns the rows that the first edits paste from a path on, each with what's inserted under it,
// and how many edits that takes. It stops at an insert that can't be made under its row.
fn pasted_at<T: Owned + Copy>(path: [Int], edits: [ViewEdit<T>]) -> (List<View<T>>, Int) {
  require not path.is_empty()
  claim 0 <= result.1 <= edits.size
  claim if edits is [:insert(at, _), ..] and at == path { result.1 > 0 }
  claim is_paste(edits[..result.1], path, result.0.map(outline))

  last = path.size - 1
  var rows = List<View<T>>()
  for count, change in edits {
    // The edits that have been passed are a paste, which leaves these rows.
    invariant is_paste(edits[..count], path, rows.map(outline))

    :insert(at, node) = change else return (rows, count)
    if at.size < path.size or at[..last] != path[..last] { return (rows, count) }

    // No path has been checked yet, so an index can be any Int.
    offset = at[last].checked_sub(path[last])
    proof if rows.last() is some(row) {
      shapes.insert_then_map(shape(row), at[path.size..], shape(node), values_of)
    }

    if at.size == path.size and offset == rows.size {
      rows.push(node)
    } else if rows.is_empty()
        or offset != rows.size - 1
        or not rows[rows.size - 1].try_insert(at[path.size..], node) {
      return (rows, count)
    }
  }

  (rows, edits.size)
}

// Whether some edits are a paste from a path on, which leaves these rows.
spec fn is_paste<T: Owned>(edits: [ViewEdit<T>], path: [Int], rows: [Outline<T>]) -> Bool {
  identical(pasted(edits, path), some(rows))
}

spec fn pasted<T: Owned>(edits: [ViewEdit<T>], path: [Int]) -> [Outline<T>]? {
  change = edits.last() else return []
  rows = try pasted(edits[..edits.size - 1], path)
  :insert(at, node) = change else return none
  if at == further(path, rows.size) { return rows + [outline(node)] }

  last = rows.size - 1
  if last < 0 or not further(path, last).is_prefix_of(at) { return none }
  rows[..last] + [try rows[last].inserted(at[path.size..], outline(node))]
}
