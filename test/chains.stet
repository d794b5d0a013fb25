// Completes lists that change many rows, which should cost a few times what translating them does.
// And it splits and joins a chain many times, which shouldn't cost more for what's under it.
import treeview { Completion, Role, Tree, View }

type Entry = shown | folder | wrapper | note

type Node = Tree<Entry>
type ViewEdit = treeview.ViewEdit<Entry>

const row_count = 20_000
const depth = 10_000

// How many times longer the work may take than what it's compared with.
const allowance = 10

fn role_of(node: Node) -> Role {
  match node.value {
    :shown => :shown
    :folder => :merged
    :wrapper => :dissolved
    :note => :hidden
  }
}

fn node(value: Entry, take children: List<Node> = []) -> Node { Tree { value, children } }

fn check(is_right: Bool) {
  if not is_right { panic("wrong answer") }
}

// Returns how long it takes to accept or refuse a list.
fn time_to_translate(source: Node, edits: [ViewEdit]) -> Duration {
  start = Clock.monotonic()
  _ = treeview.translate(source, role_of, edits) catch _ { return Clock.monotonic() - start }
  Clock.monotonic() - start
}

// A busy machine can hold up a run, so there are three tries.
fn completed(name: Str, source: Node, edits: [ViewEdit]) -> Completion<Entry> {
  for _ in 0..3 {
    start = Clock.monotonic()
    done = treeview.complete(source, role_of, edits)
    (time, usual) = (Clock.monotonic() - start, time_to_translate(source, edits))
    Console.print("{name}: {time} to complete, {usual} to refuse")
    if time <= usual * allowance and time < 1s { return done }
  }

  panic("too slow")
}

fn completes_many_rows() {
  leaf = node(:shown)
  folders = node(:shown, List.filled(row_count, node(:folder, [leaf, leaf])))
  deletions = List.filled_by(row_count, at => ViewEdit.delete([at, 1]))
  joined = completed("joins of many rows", folders, deletions)
  check(joined.added == List.filled_by(row_count, at => ViewEdit.join([at])))
  check(joined.translation == treeview.translate(folders, role_of, deletions + joined.added))

  chains = joined.translation.source
  updates = List.filled_by(row_count, at => ViewEdit.update([at], [:shown, :shown]))
  split = completed("splits of many rows", chains, updates)
  check(split.added == List.filled_by(row_count, at => ViewEdit.split([at], 1)))
  check(split.translation == treeview.translate(chains, role_of, updates + split.added))
}

fn completes_one_long_chain() {
  var rows = View<Entry> { value: [:shown] }
  for _ in 0..depth { rows = Tree { value: [:folder], children: [rows] } }
  done = completed("joins of one long chain", node(:shown), [:insert([0], rows)])
  check(done.added == List.filled(depth, ViewEdit.join([0])))
}

fn completes_one_deep_row() {
  var source = node(:folder, [node(:shown), node(:shown)])
  for _ in 0..depth { source = node(:shown, [source]) }
  deletion = ViewEdit.delete(List.filled(depth + 1, 0))
  join = ViewEdit.join(List.filled(depth, 0))
  check(completed("a join of one deep row", source, [deletion]).added == [join])
}

// Compares the splits and joins of a chain with a pass over the source, plus those of a bare one.
fn cuts_above(name: Str, take children: List<Node>) {
  source = node(:shown, [node(:folder, children)])
  bare = node(:shown, [node(:folder, [node(:shown)])])
  cuts =
    List.filled_by(row_count, at => if at % 2 == 0 { ViewEdit.split([0], 1) } else { :join([0]) })
  check(treeview.translate(source, role_of, cuts).source == source)
  for _ in 0..3 {
    time = time_to_translate(source, cuts)
    usual = time_to_translate(source, []) + time_to_translate(bare, cuts)
    Console.print("splits and joins above {name}: {time}, against {usual}")
    if time <= usual * allowance { return }
  }

  panic("too slow")
}

fn main() {
  completes_many_rows()
  completes_one_long_chain()
  completes_one_deep_row()

  many = 100_000
  cuts_above("many rows", [node(:shown, List.filled(many, node(:shown)))])
  cuts_above("many hidden nodes", List.filled(many, node(:note)) + [node(:shown)])
  cuts_above("many wrappers", [node(:wrapper, List.filled(many, node(:wrapper)) + [node(:shown)])])
}
