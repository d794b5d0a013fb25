// Completes lists that change many rows, which should cost a few times what translating them does.
// And it splits and joins a chain many times, which shouldn't cost more for what's under it.
import treeview { Tree }
import ./kit/timing { Timing, check, check_speed, timed }
import ./kit/trees { Node, ViewEdit, comment, div, label, link, nested, new_row, role_of, row }

const row_count = 20_000
const depth = 10_000

// How many times longer the work may take than what it's compared with.
const allowance = 10

// Returns how long it takes to accept or refuse a list.
fn time_to_translate(source: Node, edits: [ViewEdit]) -> Duration {
  timed(() => {
    _ = treeview.translate(source, role_of, edits) catch _ { return }
  }).1
}

// Compares completing a list with refusing it, and never allows it a whole second.
fn check_completing(name: Str, source: Node, edits: [ViewEdit], added: [ViewEdit]) {
  check_speed(name, () => {
    (done, time) = timed(() => treeview.complete(source, role_of, edits))
    check(done.added == added)
    Timing { time, limit: min(time_to_translate(source, edits) * allowance, 1s) }
  })
}

// Returns the new source, once it has checked that translate agrees with complete.
fn completed(source: Node, edits: [ViewEdit]) -> Node {
  done = treeview.complete(source, role_of, edits)
  check(done.translation == treeview.translate(source, role_of, edits + done.added))
  done.translation.source
}

fn completes_many_rows() {
  folders = row(List.filled(row_count, link([row(), row()])))
  deletions = List.filled_by(row_count, at => ViewEdit.delete([at, 1]))
  joins = List.filled_by(row_count, at => ViewEdit.join([at]))
  check_completing("joins of many rows", folders, deletions, joins)

  chains = completed(folders, deletions)
  updates = List.filled_by(row_count, at => ViewEdit.update([at], label([:shown, :shown])))
  splits = List.filled_by(row_count, at => ViewEdit.split([at], 1))
  check_completing("splits of many rows", chains, updates, splits)
  _ = completed(chains, updates)
}

fn completes_one_long_chain() {
  var rows = new_row()
  for _ in 0..depth { rows = Tree { value: label([:merged]), children: [rows] } }
  joins = List.filled(depth, ViewEdit.join([0]))
  check_completing("joins of one long chain", row(), [:insert([0], rows)], joins)
}

fn completes_one_deep_row() {
  source = nested(depth, :shown, link([row(), row()]))
  deletion = ViewEdit.delete(List.filled(depth + 1, 0))
  join = ViewEdit.join(List.filled(depth, 0))
  check_completing("a join of one deep row", source, [deletion], [join])
}

// Compares the splits and joins of a chain with a pass over the source, plus those of a bare one.
fn cuts_above(name: Str, take children: List<Node>) {
  source = row([link(children)])
  bare = row([link([row()])])
  cuts =
    List.filled_by(row_count, at => if at % 2 == 0 { ViewEdit.split([0], 1) } else { :join([0]) })
  check(treeview.translate(source, role_of, cuts).source == source)
  check_speed("splits and joins above {name}", () => {
    time = time_to_translate(source, cuts)
    usual = time_to_translate(source, []) + time_to_translate(bare, cuts)
    Timing { time, limit: usual * allowance }
  })
}

fn main() {
  completes_many_rows()
  completes_one_long_chain()
  completes_one_deep_row()

  many = 100_000
  cuts_above("many rows", [row(List.filled(many, row()))])
  cuts_above("many hidden nodes", List.filled(many, comment()) + [row()])
  cuts_above("many wrappers", [div(List.filled(many, div()) + [row()])])
}
