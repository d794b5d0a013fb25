// Pastes many rows among wrappers and hidden nodes. That should cost about as much as one pass over
// the source, plus making the source edits that come back.
import random
import treeview { Nesting, Policy, Role, Side, Tree }

data Item { role: Role, id: Int = 0 }

type Node = Tree<Item>
type ViewEdit = treeview.ViewEdit<Item>

// How many times longer translate or complete may take than that pass and those edits.
const allowance = 10

// The same for rows with inserts under them, since each of those has to find its own place.
const nested_allowance = 20

fn role_of(node: Node) -> Role { node.value.role }

fn shown(take children: List<Node> = []) -> Node { Tree { value: Item { role: :shown }, children } }

fn div(take children: List<Node> = []) -> Node {
  Tree { value: Item { role: :dissolved }, children }
}

fn comment() -> Node { Tree { value: Item { role: :hidden } } }

fn new_row(at: Int) -> Item { Item { role: :shown, id: at + 1 } }

fn paste(row_count: Size, parent: [Int], start: Int) -> List<ViewEdit> {
  List.filled_by(row_count, at => ViewEdit.insert(parent + [start + at], Tree {
    value: [new_row(at)],
  }))
}

// The same, with an insert of a child after each row.
fn paste_with_children(row_count: Size) -> List<ViewEdit> {
  var edits = List<ViewEdit>()
  for at, row in paste(row_count, [], 0) {
    edits.push(row)
    edits.append(paste(1, [at], 0))
  }

  edits
}

// Follows each row of a paste with up to three inserts, each anywhere under that row.
fn with_drawn_inserts(edit rng: random.Rng, rows: [ViewEdit]) -> List<ViewEdit> {
  var edits = List<ViewEdit>()
  for row in rows {
    :insert(path, _) = row else panic("a paste only inserts")
    edits.push(row)
    var drawn = shown()
    for _ in 0..rng.below(4) {
      place = drawn_place(edit rng, drawn)
      drawn = drawn.edited([:insert(place, shown())])
      edits.push(:insert(path[..] + place, Tree { value: [new_row(0)] }))
    }
  }

  edits
}

fn drawn_place(edit rng: random.Rng, node: Node) -> List<Int> {
  index = rng.between(0, node.children.size)
  if index == node.children.size or rng.chance(0.3) { return [index] }
  [index] + drawn_place(edit rng, node.children[index])
}

fn is_quick(source: Node, edits: [ViewEdit], policy: Policy, times: Int) -> Bool {
  start = Clock.monotonic()
  done = treeview.translate(source, role_of, edits, policy)
  translated = Clock.monotonic()
  completion = treeview.complete(source, role_of, edits, policy)
  completed = Clock.monotonic()
  unedited = treeview.translate(source, role_of, [])
  if unedited.source.edited(done.edits) != done.source { panic("wrong answer") }
  usual = Clock.monotonic() - completed
  if completion.translation != done { panic("wrong answer") }
  max(translated - start, completed - translated) <= usual * times
}

// A busy machine can hold up a run, so there are three tries.
fn passes(
  name: Str,
  source: Node,
  edits: [ViewEdit],
  policy: Policy,
  times: Int = allowance,
) -> Bool {
  for _ in 0..3 {
    if is_quick(source, edits, policy, times) { return true }
  }

  Console.print("too slow: {name}, {policy.nesting}, {policy.side}")
  false
}

// The page's children before and after some edits.
data Case {
  name: Text,
  before: List<Node>,
  edits: List<ViewEdit>,
  after: List<Node>,
  policy: Policy = Policy {},
}

fn cases() -> List<Case> {
  row_count = 20_000
  inserts = paste(row_count, [], 0)
  replacement = List.filled_by(row_count, at => ViewEdit.delete([row_count - 1 - at])) + inserts
  rows = List.filled_by(row_count, at => Node { value: new_row(at) })
  in_first_div = [div(rows)] + List.filled(row_count - 1, div())
  parents = rows.map(row => Node { value: row.value, children: [rows[0]] })
  [
    Case {
      name: "with children",
      before: List.filled(row_count, div()),
      edits: paste_with_children(row_count),
      after: [div(parents)] + List.filled(row_count - 1, div()),
    },
    Case {
      name: "over wrapped rows",
      before: List.filled(row_count, div([shown()])),
      edits: replacement,
      after: in_first_div,
    },
    Case {
      name: "into empty wrappers",
      before: List.filled(row_count, div()),
      edits: inserts,
      after: in_first_div,
    },
    Case {
      name: "beside comments",
      before: [div()] + List.filled(row_count, comment()),
      edits: inserts,
      after: [div(rows)] + List.filled(row_count, comment()),
    },
    Case {
      name: "over wrapped rows",
      before: List.filled(row_count, div([shown()])),
      edits: replacement,
      after: rows + List.filled(row_count, div()),
      policy: Policy { nesting: :outermost },
    },
  ]
}

type Layout =
  | empty_wrappers
  | comments
  | nested_wrappers
  | in_one_wrapper
  | deepest_at_the_ends
  | between_wrapped_rows
  | wrapped_rows

const layout_size = 10_000

fn children_of(layout: Layout) -> List<Node> {
  comments = List.filled(layout_size, comment())
  wrappers = List.filled(layout_size, div())
  match layout {
    :empty_wrappers => wrappers
    :comments => comments
    :nested_wrappers => List.filled(layout_size, div([div([comment()])]))
    :in_one_wrapper => [div([div()] + comments)]
    :deepest_at_the_ends => [div([div()])] + wrappers + [div([div()])]
    :between_wrapped_rows => [div([shown()])] + comments + [div([shown()])]
    :wrapped_rows => List.filled(layout_size, div([shown()]))
  }
}

// Pastes at the start, middle and end of a list, under each policy. The list ends a chain, and the
// way to it passes many hidden nodes too.
fn always_passes(edit rng: random.Rng, layout: Layout) -> Bool {
  comments = children_of(:comments)
  chain = Node { value: Item { role: :merged }, children: comments + [shown(children_of(layout))] }
  source = shown(comments + [chain])
  size = treeview.view(source, role_of).children[0].children.size

  var is_slow = false
  for start in Set.of([0, size / 2, size]) {
    edits = paste(layout_size, [0], start)
    nested = with_drawn_inserts(edit rng, edits)
    for nesting in Nesting.all {
      for side in Side.all {
        policy = Policy { nesting, side }
        if not passes("{layout} at {start}", source, edits, policy)
            or not passes("{layout} at {start}, nested", source, nested, policy, nested_allowance) {
          is_slow = true
        }
      }
    }
  }

  not is_slow
}

fn main() {
  var is_slow = false
  for case in cases() {
    source = shown(case.before)
    done = treeview.translate(source, role_of, case.edits, case.policy)
    if done.source != shown(case.after) or not done.lost.is_empty() { panic("wrong answer") }
    if not passes(case.name, source, case.edits, case.policy) { is_slow = true }
  }

  var rng = random.new(1)
  for layout in Layout.all {
    if not always_passes(edit rng, layout) { is_slow = true }
  }

  if is_slow { panic("too slow") }
}
