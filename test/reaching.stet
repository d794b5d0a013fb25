// Times lists whose edits reach rows that earlier edits have shifted. Translating or completing one
// should cost about as much as a pass over the source, plus making its edits in both trees.
import treeview { Nesting, Policy, Role, Side, Tree }

type Name = root | thread | div | comment | x | y

type Node = Tree<Name>
type ViewEdit = treeview.ViewEdit<Name>

// How many times longer a call may take than that pass and those edits.
const allowance = 10

fn role_of(node: Node) -> Role {
  match node.value {
    :div => :dissolved
    :comment => :hidden
    else => :shown
  }
}

fn node(value: Name, take children: List<Node> = []) -> Node { Tree { value, children } }

fn is_quick(source: Node, edits: [ViewEdit], policy: Policy) -> Bool {
  start = Clock.monotonic()
  done = treeview.translate(source, role_of, edits, policy)
  translated = Clock.monotonic()
  completion = treeview.complete(source, role_of, edits, policy)
  completed = Clock.monotonic()
  unedited = treeview.translate(source, role_of, [])
  view = treeview.edited_view(take unedited.view, edits)
  edited = (take unedited.source).edited(done.edits)
  usual = Clock.monotonic() - completed

  if view != done.view or edited != done.source or completion.translation != done {
    panic("wrong answer")
  }

  max(translated - start, completed - translated) <= usual * allowance
}

// A busy machine can hold up a run, so there are three tries.
fn check_speed(name: Str, source: Node, edits: [ViewEdit], policy: Policy) {
  for _ in 0..3 {
    if is_quick(source, edits, policy) { return }
  }

  panic("too slow: {name}, {policy}")
}

fn policies() -> List<Policy> {
  var all = List<Policy>()
  for nesting in Nesting.all {
    for side in Side.all {
      for drops in [false, true] {
        all.push(Policy { nesting, side, drops_emptied_wrappers: drops })
      }
    }
  }

  all
}

// Checks the root's children after a list that takes a source edit for each of its own, and then
// the list's speed under every policy.
fn check(name: Str, before: [Node], edits: [ViewEdit], after: [Node], policy: Policy = Policy {}) {
  source = node(:root, before)
  done = treeview.translate(source, role_of, edits, policy)
  if done.source != node(:root, after) or done.edits.size != edits.size or done.lost != [] {
    panic("wrong answer: {name}")
  }

  for other in policies() { check_speed(name, source, edits, other) }
}

// Appends each message to the first of five threads, and then moves that to the bottom.
fn chat(row_count: Size, message_count: Size) -> List<ViewEdit> {
  var edits = List<ViewEdit>()
  for at in 0..message_count {
    edits.push(:insert([0, row_count + at / 5], Tree { value: [:y] }))
    edits.push(:move([0], [4]))
  }

  edits
}

fn threads(rows: [Node]) -> List<Node> { List.filled(5, node(:thread, rows)) }

fn edits_in_moved_folders() {
  wrapped = List.filled(20_000, node(:div, [node(:x)]))
  last = node(:div, [node(:x)] + List.filled(4_000, node(:y)))
  check("wrapped threads", threads(wrapped), chat(20_000, 20_000), threads(wrapped[1..] + [last]))
  check("empty threads", threads([]), chat(0, 100_000), threads(List.filled(20_000, node(:y))))
}

fn main() { edits_in_moved_folders() }
