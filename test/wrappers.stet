// Takes each row out of its wrappers, in one list. Dropping those that are left empty should cost
// about as much as keeping them.
import treeview { Policy, Translation }
import ./kit/timing { Timing, check, check_speed, timed }
import ./kit/trees { Item, Node, ViewEdit, comment, div, nested, role_of, row }

const row_count = 20_000
const depth = 10_000

// How many times longer it may take to drop wrappers than to keep them.
const allowance = 10

fn translated(source: Node, edits: [ViewEdit], drops: Bool) -> (Translation<Item>, Duration) {
  timed(() => treeview.translate(source, role_of, edits, Policy { drops_emptied_wrappers: drops }))
}

// Also checks the root's children afterward, and how many source edits drop a wrapper.
fn check_case(name: Str, before: [Node], edits: [ViewEdit], after: [Node], drop_count: Int) {
  (source, wanted) = (row(before), row(after))
  check_speed(name, () => {
    (_, keeping) = translated(source, edits, drops: false)
    (done, time) = translated(source, edits, drops: true)
    check(done.source == wanted and done.edits.size == edits.size + drop_count and done.lost == [])
    Timing { time, limit: keeping * allowance }
  })
}

// A wrapper's deletion shifts the siblings after it, even those that aren't in the view. So this is
// compared with keeping the wrappers, plus making the source edits that come back.
fn shifts_unseen_siblings(name: Str, sibling: Node, edits: [ViewEdit]) {
  source =
    row(List.filled_by(2 * row_count, at => if at % 2 == 0 { div([row()]) } else { sibling }))
  after = row(List.filled(row_count, sibling))
  check_speed("among {name}", () => {
    (done, time) = translated(source, edits, drops: true)
    (edited, editing) = timed(() => (copy source).edited(done.edits))
    (_, keeping) = translated(source, edits, drops: false)
    check(done.source == after and edited == after)
    Timing { time, limit: (keeping + editing) * allowance }
  })
}

fn main() {
  rows = List.filled(row_count, row())
  wrapped = List.filled(row_count, div([row()]))
  empties = List.filled(row_count, div())
  deep_row = nested(depth, :dissolved, row())
  from_last = List.filled_by(row_count, at => ViewEdit.delete([row_count - 1 - at]))

  check_case("a wrapper for each row", wrapped, from_last, [], row_count)
  check_case("one wrapper for all", [div(rows)], from_last, [], 1)
  for source in [row(wrapped), row([div(rows)])] {
    check_speed("in half a second", () => {
      Timing { time: translated(source, from_last, drops: true).1, limit: 500ms }
    })
  }

  check_case("after empty wrappers", [div(empties + wrapped)], from_last, [], row_count)
  check_case("before empty wrappers", [div([div(wrapped)] + empties)], from_last, [], row_count)
  held = [div(empties + [comment()])]
  check_case("beside a hidden node", [div(held + wrapped)], from_last, [div(held)], row_count)
  check_case("beside a deep row", [div([deep_row] + rows[1..])], from_last, [], 1)
  check_case("one deep row", [deep_row], [:delete([0])], [], 1)

  // These shift the view's other rows, so there are fewer.
  few = 5_000
  from_first = List.filled(few, ViewEdit.delete([0]))
  check_case("from the first", wrapped[..few], from_first, [], few)
  check_case(
    "from the first, after empty wrappers",
    [div(empties + rows[..few])],
    from_first,
    [],
    1,
  )

  moves = List.filled_by(row_count, at => ViewEdit.move([row_count - at], [0, at]))
  check_case("moved out", [row(), div(empties + wrapped)], moves, [row(rows)], row_count)

  shifts_unseen_siblings("hidden nodes", comment(), from_last)
  shifts_unseen_siblings("empty wrappers", div(), from_last)
}
