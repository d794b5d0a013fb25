// Runs large trees of each awkward shape through a built program, and checks the answers.
import treeview { Edit, Policy, Role, Translation, Tree }
import ./kit/timing { check, timed }
import ./kit/trees {
  Item, Node, ViewEdit, comment, div, label, nested, new_row, node, role_of, row,
}

// Each node has seven shown children, and one of each other role.
// allow(may-not-terminate): depth counts down from a small constant.
fn bushy(depth: Int, role: Role) -> Node {
  if depth <= 0 { return node(role) }
  node(role, List.filled_by(10, at => bushy(depth - 1, Role.all[max(at - 6, 0)])))
}

fn translated(name: Str, source: Node, edits: [ViewEdit]) -> Translation<Item> {
  (done, time) = timed(() => treeview.translate(source, role_of, edits, Policy { side: :last }))
  Console.print("{name}: {time}")
  check(source.edited(done.edits) == done.source)
  done
}

// A view that holds a NaN is checked by a second pass over the source.
fn translates_with_nan(name: Str, source: Node) {
  readings = with_nan(source)
  (done, time) = timed(() => {
    treeview.translate(readings, reading => reading.value.0, [:update([], [(:shown, 1.0)])])
  })

  Console.print("{name}, with NaNs: {time}")
  check(done.edits == [:update([], (:shown, 1.0))])
}

fn with_nan(source: Node) -> Tree<(Role, F64)> {
  Tree { value: (source.value.role, F64.nan()), children: source.children.map(with_nan) }
}

// Replaces each row of a long list, where each has a wrapper and a comment.
fn replace_all(count: Int) {
  source = row(List.filled(count, div([comment(), row()])))
  updates = List.filled_by(count, at => ViewEdit.update([at], label([:shown])))
  (done, time) = timed(() => translated("{count.with_commas()} updates", source, updates))
  if time > 10s { panic("too slow") }
  check(done.edits == List.filled_by(count, at => Edit<Item>.update([at, 1], row().value)))
}

fn main() {
  addition = ViewEdit.insert([0], new_row())

  // Nine in ten nodes aren't hidden, and each of those above the leaves has one hidden child.
  deleted = translated("a million nodes", bushy(6, :shown), [:delete([0])])
  check(deleted.edits == [:delete([0])] and deleted.lost.size == 1 + 9 + 81 + 729 + 6561)

  translates_with_nan("a million nodes", bushy(6, :shown))

  gap = row(List.filled(1_000_000, comment()))
  check(translated("a million places", gap, [addition]).edits == [:insert([1_000_000], row())])

  appends = List.filled_by(10_000, at => ViewEdit.insert([at], new_row()))
  check(translated("10,000 appends", row(), appends).source.children.size == 10_000)

  replace_all(100_000)

  for role in [Role.shown, :dissolved, :merged] {
    source = row([nested(10_000, role, row())])
    done = translated("10,000 levels, {role}", source, [copy addition])
    translates_with_nan("10,000 levels, {role}", source)
    place = List.filled(if role == :dissolved { 10_001 } else { 1 }, 0)
    check(done.edits == [:insert(place, row())])
  }
}
