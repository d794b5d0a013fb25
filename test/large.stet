// Runs large trees of each awkward shape through a built program, and checks the answers.
import treeview { Edit, Policy, Role, Translation, Tree, ViewEdit }

// In these trees, a node's value is its own role.
type Node = Tree<Role>

fn leaf(role: Role) -> Node { Tree { value: role } }

// Each node has seven shown children, and one of each other role.
// allow(may-not-terminate): depth counts down from a small constant.
fn bushy(depth: Int, role: Role) -> Node {
  if depth <= 0 { return leaf(role) }
  Tree {
    value: role,
    children: List.filled_by(10, at => bushy(depth - 1, Role.all[max(at - 6, 0)])),
  }
}

// So many nodes of one role, each inside the last, around a shown one.
fn nested(depth: Int, role: Role) -> Node {
  var node = leaf(:shown)
  for _ in 0..depth { node = Tree { value: role, children: [node] } }
  Tree { value: :shown, children: [node] }
}

fn timed(name: Str, source: Node, edits: [ViewEdit<Role>]) -> Translation<Role> {
  start = Clock.monotonic()
  done = treeview.translate(source, node => node.value, edits, Policy { side: :last })
  Console.print("{name}: {Clock.monotonic() - start}")
  check(source.edited(done.edits) == done.source)
  done
}

// A view that holds a NaN is checked by a second pass over the source.
fn timed_with_nan(name: Str, source: Node) {
  readings = with_nan(source)
  start = Clock.monotonic()
  done = treeview.translate(readings, node => node.value.0, [:update([], [(:shown, 1.0)])])
  Console.print("{name}, with NaNs: {Clock.monotonic() - start}")
  check(done.edits == [:update([], (:shown, 1.0))])
}

fn with_nan(node: Node) -> Tree<(Role, F64)> {
  Tree { value: (node.value, F64.nan()), children: node.children.map(with_nan) }
}

// Replaces each row of a long list, where each has a wrapper and a comment.
fn replace_all(count: Int) {
  row = Node { value: :dissolved, children: [leaf(:hidden), leaf(:shown)] }
  source = Node { value: :shown, children: List.filled(count, row) }
  updates = List.filled_by(count, at => ViewEdit<Role>.update([at], [:shown]))
  start = Clock.monotonic()
  done = timed("{count.with_commas()} updates", source, updates)
  if Clock.monotonic() - start > 10s { panic("too slow") }
  check(done.edits == List.filled_by(count, at => Edit<Role>.update([at, 1], :shown)))
}

fn check(is_right: Bool) {
  if not is_right { panic("wrong answer") }
}

fn main() {
  addition: ViewEdit<Role> = :insert([0], Tree { value: [:shown] })

  // Nine in ten nodes aren't hidden, and each of those above the leaves has one hidden child.
  deleted = timed("a million nodes", bushy(6, :shown), [:delete([0])])
  check(deleted.edits == [:delete([0])] and deleted.lost.size == 1 + 9 + 81 + 729 + 6561)

  timed_with_nan("a million nodes", bushy(6, :shown))

  gap = Node { value: :shown, children: List.filled(1_000_000, leaf(:hidden)) }
  check(timed("a million places", gap, [addition]).edits == [:insert([1_000_000], leaf(:shown))])

  appends = List.filled_by(10_000, at => ViewEdit<Role>.insert([at], Tree { value: [:shown] }))
  check(timed("10,000 appends", leaf(:shown), appends).source.children.size == 10_000)

  replace_all(100_000)

  for role in [Role.shown, :dissolved, :merged] {
    done = timed("10,000 levels, {role}", nested(10_000, role), [copy addition])
    timed_with_nan("10,000 levels, {role}", nested(10_000, role))
    place = List.filled(if role == :dissolved { 10_001 } else { 1 }, 0)
    check(done.edits == [:insert(place, leaf(:shown))])
  }
}
