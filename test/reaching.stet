// Times lists whose edits reach rows that earlier edits have shifted. Translating or completing one
// should cost about as much as a pass over the source, plus making its edits in both trees.
// Looking up many rows should cost about as much as that pass, plus writing out their paths.
import random
import treeview { Nesting, Policy, Side, TreePath }
import ./kit/timing { Timing, check, check_speed, time_list, timed }
import ./kit/trees { Node, ViewEdit, comment, div, link, new_row, role_of, row }

// How many times longer a call may take than that pass and those edits.
const allowance = 15

// The ids that tell some rows from the rest, whose id is 0.
const thread_id = 1
const trash_id = 2
const footer_id = 3
const new_id = 4

fn check_list(name: Str, source: Node, edits: [ViewEdit], policy: Policy) {
  check_speed(
    "{name}, {policy}",
    () => time_list(source, edits, policy, :edits_in_both_trees, allowance),
  )
}

fn policies() -> List<Policy> {
  var all = List<Policy>()
  for nesting in Nesting.all {
    for side in Side.all {
      for drops in [false, true] {
        all.push(Policy { nesting, side, drops_emptied_wrappers: drops })
      }
    }
  }

  all
}

// Checks the root's children after a list that takes a source edit for each of its own, and then
// the list's speed under every policy.
fn check_case(
  name: Str,
  before: [Node],
  edits: [ViewEdit],
  after: [Node],
  policy: Policy = Policy {},
) {
  source = row(before)
  for other in policies() { check_list(name, source, edits, other) }

  done = treeview.translate(source, role_of, edits, policy)
  check(done.source == row(after) and done.edits.size == edits.size and done.lost == [])
}

// Appends each message to the first of five threads, and then moves that to the bottom.
fn chat(row_count: Size, message_count: Size) -> List<ViewEdit> {
  var edits = List<ViewEdit>()
  for at in 0..message_count {
    edits.push(:insert([0, row_count + at / 5], new_row(new_id)))
    edits.push(:move([0], [4]))
  }

  edits
}

fn threads(rows: [Node]) -> List<Node> { List.filled(5, row(rows, thread_id)) }

fn edits_in_moved_folders() {
  wrapped = List.filled(20_000, div([row()]))
  last = div([row()] + List.filled(4_000, row(id: new_id)))
  check_case(
    "wrapped threads",
    threads(wrapped),
    chat(20_000, 20_000),
    threads(wrapped[1..] + [last]),
  )
  check_case(
    "empty threads",
    threads([]),
    chat(0, 100_000),
    threads(List.filled(20_000, row(id: new_id))),
  )
}

fn edits_below_rows_taken_out() {
  count = 40_000
  (wrapped, emptied) = (List.filled(count, div([row()])), List.filled(count, div()))
  drags = List.filled_by(count, at => ViewEdit.move([count - 1 - at], [count - 1 - at, at]))
  trash = row(List.filled(count, row()), trash_id)
  check_case("drags", wrapped + [row(id: trash_id)], drags, emptied + [trash])
  check_case(
    "drags from beside comments",
    List.filled(count, div([comment(), row()])) + [row(id: trash_id)],
    drags,
    List.filled(count, div([comment()])) + [trash],
    Policy { drops_emptied_wrappers: true },
  )

  var deletions = List<ViewEdit>()
  for at in reverse 0..count {
    deletions.push(:delete([at]))
    deletions.push(:update([at], new_row(new_id).value))
  }

  check_case("deletions", wrapped + [row(id: footer_id)], deletions, emptied + [row(id: new_id)])
}

fn check_lookups(name: Str, source: Node, paths: [TreePath], wanted: [List<TreePath>?]) {
  check_speed(name, () => {
    (found, time) = timed(() => treeview.source_paths_of_each(source, role_of, paths))
    (_, passing) = timed(() => treeview.translate(source, role_of, []))
    (written, writing) = timed(() => wanted.map(answer => copy answer))
    check(found == written)
    Timing { time, limit: (passing + writing) * allowance }
  })
}

fn looks_up_every_row() {
  source = row(List.filled(20_000, div([row()])))
  paths = List<TreePath>.filled_by(20_000, at => [at])
  wanted = List<List<TreePath>?>.filled_by(20_000, at => [[at, 0]])
  check_lookups("from the first row", source, paths, wanted)
  check_lookups("from the last row", source, paths.reversed(), wanted.reversed())
}

// A drawn list has a round for each row of a thread. A round disturbs the thread, and then visits
// one of its rows. No position in it could mean more than a few places.
const round_count = 10_000

// How the thread keeps its rows, and what's around the thread.
type Layout = plain | commented | wrapped | wrapped_with_comments | in_one_wrapper | in_pages
type Holder = bare | wrapper | chain | parent

type Disturbance =
  | move_up_and_back
  | move_in_and_out
  | delete_last
  | delete_first
  | delete_any
  | drag_down
  | drag_up

type Visit = update | add_child | add_sibling | lend | recut | skip

fn rows_of(layout: Layout) -> List<Node> {
  wrapped = List.filled(round_count, div([row()]))
  match layout {
    :plain => List.filled(round_count, row())
    :commented => List.filled_by(2 * round_count, at => if at % 2 == 0 { row() } else { comment() })
    :wrapped => wrapped
    :wrapped_with_comments => List.filled(round_count, div([comment(), row()]))
    :in_one_wrapper => [div(wrapped)]
    :in_pages => List.filled(4, div(wrapped[..round_count / 4]))
  }
}

// In the view, the root has a trash folder and then the thread, which ends with a trash folder of
// its own and a footer.
fn source_of(layout: Layout, holder: Holder) -> Node {
  thread = row(rows_of(layout) + [row(id: trash_id), row(id: footer_id)], thread_id)
  held = match holder {
    :bare => thread
    :wrapper => div([thread])
    :chain => link(List.filled(round_count, comment()) + [thread])
    :parent => row([thread], thread_id)
  }

  row([row(id: trash_id), held])
}

fn thread_path(holder: Holder) -> TreePath {
  if holder == :parent { [1, 0] } else { [1] }
}

// The thread has so many of its rows left.
fn disturb(
  edit rng: random.Rng,
  disturbance: Disturbance,
  thread: [Int],
  edit row_count: Int,
) -> List<ViewEdit> {
  (last, gone) = (row_count - 1, round_count - row_count)
  if disturbance is not :move_up_and_back | :move_in_and_out { row_count -= 1 }
  match disturbance {
    :move_up_and_back => [:move([1], [0]), :move([0], [1])]
    :move_in_and_out => [:move([1], [0, 0]), :move([0, 0], [1])]
    :delete_last => [:delete(thread + [last])]
    :delete_first => [:delete(thread + [0])]
    :delete_any => [:delete(thread + [rng.between(0, last)])]
    :drag_down => [:move(thread + [last], thread + [last, gone])]
    :drag_up => [:move(thread + [last], [0, gone])]
  }
}

// Each leaves the view with the rows that it had. The end is the position after the footer.
fn visit_row(visit: Visit, path: [Int], end: [Int]) -> List<ViewEdit> {
  (child, added) = (path + [0], new_row(new_id))
  match visit {
    :update => [:update(path, added.value)]
    :add_child => [:insert(child, added), :delete(child)]
    :add_sibling => [:insert(end, added), :delete(end)]
    :lend => [:insert(end, added), :move(end, child), :delete(child)]
    :recut => [:insert(child, added), :join(path), :split(path, 1), :delete(child)]
    :skip => []
  }
}

fn check_drawn_list(edit rng: random.Rng, disturbance: Disturbance) {
  layout = Layout.all[rng.below(Layout.all.size)]
  holder = Holder.all[rng.below(Holder.all.size)]
  visit = Visit.all[rng.below(Visit.all.size)]
  policy = rng.choice(policies()) else panic("there are policies")

  thread = thread_path(holder)[..]
  var edits = List<ViewEdit>(), row_count = round_count
  for _ in 0..round_count {
    edits.append(disturb(edit rng, disturbance, thread, edit row_count))
    footer = row_count + 1
    at = if row_count == 0 or rng.chance(0.5) { footer } else { rng.below(row_count) }
    edits.append(visit_row(visit, thread + [at], thread + [footer + 1]))
  }

  name = "{layout}, {holder}, {disturbance}, {visit}"
  check_list(name, source_of(layout, holder), edits, policy)
}

// Asks for a few paths many times over. About half of those aren't in the view.
fn check_drawn_lookups(edit rng: random.Rng, layout: Layout, holder: Holder) {
  source = source_of(layout, holder)
  choices = List.filled_by(rng.between(1, 4), _ => {
    path = thread_path(holder) + [rng.below(round_count * 3 / 2)]
    if rng.chance(0.25) { path + [0] } else { path }
  })

  answers = choices.map(path => treeview.source_paths(source, role_of, path))
  picks = List.filled_by(round_count, _ => rng.below(choices.size))
  paths = picks.map(pick => choices[pick])
  check_lookups("{layout}, {holder}", source, paths, picks.map(pick => answers[pick]))
}

fn main() {
  var rng = random.new(1)
  for layout in Layout.all {
    for holder in Holder.all { check_drawn_lookups(edit rng, layout, holder) }
  }

  for _ in 0..20 {
    for disturbance in Disturbance.all { check_drawn_list(edit rng, disturbance) }
  }

  edits_in_moved_folders()
  edits_below_rows_taken_out()
  looks_up_every_row()
}
