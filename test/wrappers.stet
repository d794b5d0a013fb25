// Takes each row out of its wrappers, in one list. Dropping those that are left empty should cost
// about as much as keeping them.
import treeview { Policy, Translation, Tree }

type Part = row | wrapper | note

type Node = Tree<Part>
type ViewEdit = treeview.ViewEdit<Part>

const row_count = 20_000
const depth = 10_000

// How many times longer it may take to drop wrappers than to keep them.
const allowance = 10

fn role_of(node: Node) -> treeview.Role {
  match node.value {
    :row => :shown
    :wrapper => :dissolved
    :note => :hidden
  }
}

fn row(take children: List<Node> = []) -> Node { Tree { value: :row, children } }

fn div(take children: List<Node> = []) -> Node { Tree { value: :wrapper, children } }

fn note() -> Node { Tree { value: :note } }

fn nested(take node: Node) -> Node {
  for _ in 0..depth { node = div([node]) }
  node
}

fn timed(source: Node, edits: [ViewEdit], drops: Bool) -> (Translation<Part>, Duration) {
  start = Clock.monotonic()
  done = treeview.translate(source, role_of, edits, Policy { drops_emptied_wrappers: drops })
  (done, Clock.monotonic() - start)
}

// Checks the root's children afterward, and how many source edits drop a wrapper.
fn check(name: Str, before: [Node], edits: [ViewEdit], after: [Node], drop_count: Int) {
  (source, wanted) = (row(before), row(after))

  // A busy machine can hold up a run, so there are three tries.
  for _ in 0..3 {
    (_, usual) = timed(source, edits, drops: false)
    (done, time) = timed(source, edits, drops: true)
    Console.print("{name}: {time} to drop wrappers, {usual} to keep them")
    if done.source != wanted or done.edits.size != edits.size + drop_count or done.lost != [] {
      panic("wrong answer")
    }

    if time <= usual * allowance { return }
  }

  panic("too slow")
}

// A wrapper's deletion shifts the siblings after it, even those that aren't in the view. So this is
// compared with keeping the wrappers, plus making the source edits that come back.
fn shifts_unseen_siblings(name: Str, sibling: Node, edits: [ViewEdit]) {
  source =
    row(List.filled_by(2 * row_count, at => if at % 2 == 0 { div([row()]) } else { sibling }))
  after = row(List.filled(row_count, sibling))
  for _ in 0..3 {
    (done, time) = timed(source, edits, drops: true)
    start = Clock.monotonic()
    if done.source != after or (copy source).edited(done.edits) != after { panic("wrong answer") }
    making = Clock.monotonic() - start
    (_, usual) = timed(source, edits, drops: false)
    Console.print("among {name}: {time} to drop wrappers, {usual} to keep them, {making} to edit")
    if time <= (usual + making) * allowance { return }
  }

  panic("too slow")
}

fn main() {
  rows = List.filled(row_count, row())
  wrapped = List.filled(row_count, div([row()]))
  empties = List.filled(row_count, div())
  from_last = List.filled_by(row_count, at => ViewEdit.delete([row_count - 1 - at]))

  check("a wrapper for each row", wrapped, from_last, [], row_count)
  check("one wrapper for all", [div(rows)], from_last, [], 1)
  for source in [row(wrapped), row([div(rows)])] {
    if not any _ in 0..3 { timed(source, from_last, drops: true).1 < 500ms } { panic("too slow") }
  }

  check("after empty wrappers", [div(empties + wrapped)], from_last, [], row_count)
  check("before empty wrappers", [div([div(wrapped)] + empties)], from_last, [], row_count)
  held = [div(empties + [note()])]
  check("beside a hidden node", [div(held + wrapped)], from_last, [div(held)], row_count)
  check("beside a deep row", [div([nested(row())] + rows[1..])], from_last, [], 1)
  check("one deep row", [nested(row())], [:delete([0])], [], 1)

  // These shift the view's other rows, so there are fewer.
  few = 5_000
  from_first = List.filled(few, ViewEdit.delete([0]))
  check("from the first", wrapped[..few], from_first, [], few)
  check("from the first, after empty wrappers", [div(empties + rows[..few])], from_first, [], 1)

  moves = List.filled_by(row_count, at => ViewEdit.move([row_count - at], [0, at]))
  check("moved out", [row(), div(empties + wrapped)], moves, [row(rows)], row_count)

  shifts_unseen_siblings("hidden nodes", note(), from_last)
  shifts_unseen_siblings("empty wrappers", div(), from_last)
}
