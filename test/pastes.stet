// Pastes many rows among wrappers and hidden nodes. That should cost about as much as one pass over
// the source, plus making the source edits that come back.
import treeview { Edit, Label, Policy, Role, Tree }

data Item { role: Role, id: Int = 0 }

type Node = Tree<Item>
type ViewEdit = Edit<Label<Item>>

const row_count = 20_000

// How many times longer translate may take than that pass and those edits.
const allowance = 15

fn role_of(node: Node) -> Role { node.value.role }

fn shown(take children: List<Node> = []) -> Node { Tree { value: Item { role: :shown }, children } }

fn div(take children: List<Node> = []) -> Node {
  Tree { value: Item { role: :dissolved }, children }
}

fn comment() -> Node { Tree { value: Item { role: :hidden } } }

fn many(node: Node) -> List<Node> { List.filled(row_count, node) }

fn new_row(at: Int) -> Item { Item { role: :shown, id: at + 1 } }

fn paste(parent: [Int], start: Int) -> List<ViewEdit> {
  List.filled_by(row_count, at => ViewEdit.insert(parent + [start + at], Tree {
    value: [new_row(at)],
  }))
}

fn is_quick(source: Node, edits: [ViewEdit], policy: Policy) -> Bool {
  start = Clock.monotonic()
  done = treeview.translate(source, role_of, edits, policy)
  translated = Clock.monotonic()
  unedited = treeview.translate(source, role_of, [])
  if unedited.source.edited(done.edits) != done.source { panic("wrong answer") }
  translated - start <= (Clock.monotonic() - translated) * allowance
}

// A busy machine can hold up a run, so there are three tries.
fn passes(name: Str, source: Node, edits: [ViewEdit], policy: Policy) -> Bool {
  for _ in 0..3 {
    if is_quick(source, edits, policy) { return true }
  }

  Console.print("too slow: {name}, {policy.nesting}, {policy.side}")
  false
}

// The page's children before and after some edits.
data Case {
  name: Text,
  before: List<Node>,
  edits: List<ViewEdit>,
  after: List<Node>,
  policy: Policy = Policy {},
}

fn cases() -> List<Case> {
  inserts = paste([], 0)
  replacement = List.filled_by(row_count, at => ViewEdit.delete([row_count - 1 - at])) + inserts
  rows = List.filled_by(row_count, at => Node { value: new_row(at) })
  in_first_div = [div(rows)] + many(div())[1..]
  [
    Case {
      name: "over wrapped rows",
      before: many(div([shown()])),
      edits: replacement,
      after: in_first_div,
    },
    Case { name: "into empty wrappers", before: many(div()), edits: inserts, after: in_first_div },
    Case {
      name: "beside comments",
      before: [div()] + many(comment()),
      edits: inserts,
      after: [div(rows)] + many(comment()),
    },
    Case {
      name: "over wrapped rows",
      before: many(div([shown()])),
      edits: replacement,
      after: rows + many(div()),
      policy: Policy { nesting: :outermost },
    },
  ]
}

fn main() {
  var is_slow = false
  for case in cases() {
    source = shown(case.before)
    done = treeview.translate(source, role_of, case.edits, case.policy)
    if done.source != shown(case.after) or not done.lost.is_empty() { panic("wrong answer") }
    if not passes(case.name, source, case.edits, case.policy) { is_slow = true }
  }

  if is_slow { panic("too slow") }
}
