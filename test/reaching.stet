// Times lists whose edits reach rows that earlier edits have shifted. Translating or completing one
// should cost about as much as a pass over the source, plus making its edits in both trees.
// Looking up many rows should cost about as much as that pass, plus writing out their paths.
import random
import treeview { Nesting, Policy, Role, Side, Tree, TreePath }

type Name = root | thread | trash | footer | done | link | div | comment | x | y

type Node = Tree<Name>
type ViewEdit = treeview.ViewEdit<Name>

// How many times longer a call may take than that pass and those edits.
const allowance = 15

fn role_of(node: Node) -> Role {
  match node.value {
    :div => :dissolved
    :comment => :hidden
    :link => :merged
    else => :shown
  }
}

fn node(value: Name, take children: List<Node> = []) -> Node { Tree { value, children } }

fn is_quick(source: Node, edits: [ViewEdit], policy: Policy) -> Bool {
  start = Clock.monotonic()
  done = treeview.translate(source, role_of, edits, policy)
  translated = Clock.monotonic()
  completion = treeview.complete(source, role_of, edits, policy)
  completed = Clock.monotonic()
  unedited = treeview.translate(source, role_of, [])
  view = treeview.edited_view(take unedited.view, edits)
  edited = (take unedited.source).edited(done.edits)
  usual = Clock.monotonic() - completed

  if view != done.view or edited != done.source or completion.translation != done {
    panic("wrong answer")
  }

  max(translated - start, completed - translated) <= usual * allowance
}

// A busy machine can hold up a run, so there are three tries.
fn check_speed(name: Str, source: Node, edits: [ViewEdit], policy: Policy) {
  for _ in 0..3 {
    if is_quick(source, edits, policy) { return }
  }

  panic("too slow: {name}, {policy}")
}

fn policies() -> List<Policy> {
  var all = List<Policy>()
  for nesting in Nesting.all {
    for side in Side.all {
      for drops in [false, true] {
        all.push(Policy { nesting, side, drops_emptied_wrappers: drops })
      }
    }
  }

  all
}

// Checks the root's children after a list that takes a source edit for each of its own, and then
// the list's speed under every policy.
fn check(name: Str, before: [Node], edits: [ViewEdit], after: [Node], policy: Policy = Policy {}) {
  source = node(:root, before)
  done = treeview.translate(source, role_of, edits, policy)
  if done.source != node(:root, after) or done.edits.size != edits.size or done.lost != [] {
    panic("wrong answer: {name}")
  }

  for other in policies() { check_speed(name, source, edits, other) }
}

// Appends each message to the first of five threads, and then moves that to the bottom.
fn chat(row_count: Size, message_count: Size) -> List<ViewEdit> {
  var edits = List<ViewEdit>()
  for at in 0..message_count {
    edits.push(:insert([0, row_count + at / 5], Tree { value: [:y] }))
    edits.push(:move([0], [4]))
  }

  edits
}

fn threads(rows: [Node]) -> List<Node> { List.filled(5, node(:thread, rows)) }

fn edits_in_moved_folders() {
  wrapped = List.filled(20_000, node(:div, [node(:x)]))
  last = node(:div, [node(:x)] + List.filled(4_000, node(:y)))
  check("wrapped threads", threads(wrapped), chat(20_000, 20_000), threads(wrapped[1..] + [last]))
  check("empty threads", threads([]), chat(0, 100_000), threads(List.filled(20_000, node(:y))))
}

fn edits_below_rows_taken_out() {
  count = 40_000
  (wrapped, emptied) = (List.filled(count, node(:div, [node(:x)])), List.filled(count, node(:div)))
  drags = List.filled_by(count, at => ViewEdit.move([count - 1 - at], [count - 1 - at, at]))
  trash = node(:trash, List.filled(count, node(:x)))
  check("drags", wrapped + [node(:trash)], drags, emptied + [trash])
  check(
    "drags from beside comments",
    List.filled(count, node(:div, [node(:comment), node(:x)])) + [node(:trash)],
    drags,
    List.filled(count, node(:div, [node(:comment)])) + [trash],
    Policy { drops_emptied_wrappers: true },
  )

  var deletions = List<ViewEdit>()
  for row in reverse 0..count {
    deletions.push(:delete([row]))
    deletions.push(:update([row], [:done]))
  }

  check("deletions", wrapped + [node(:footer)], deletions, emptied + [node(:done)])
}

fn check_lookups(name: Str, source: Node, paths: [TreePath], wanted: [List<TreePath>?]) {
  for _ in 0..3 {
    start = Clock.monotonic()
    found = treeview.source_paths_of_each(source, role_of, paths)
    looked_up = Clock.monotonic()
    _ = treeview.translate(source, role_of, [])
    written = wanted.map(answer => copy answer)
    usual = Clock.monotonic() - looked_up
    if found != written { panic("wrong answer: {name}") }
    if looked_up - start <= usual * allowance { return }
  }

  panic("too slow: {name}")
}

fn looks_up_every_row() {
  source = node(:root, List.filled(20_000, node(:div, [node(:x)])))
  paths = List<TreePath>.filled_by(20_000, row => [row])
  wanted = List<List<TreePath>?>.filled_by(20_000, row => [[row, 0]])
  check_lookups("from the first row", source, paths, wanted)
  check_lookups("from the last row", source, paths.reversed(), wanted.reversed())
}

// A drawn list has a round for each row of a thread. A round disturbs the thread, and then visits
// one of its rows. No position in it could mean more than a few places.
const round_count = 10_000

// How the thread keeps its rows, and what's around the thread.
type Layout = plain | commented | wrapped | wrapped_with_comments | in_one_wrapper | in_pages
type Holder = bare | wrapper | chain | parent

type Disturbance =
  | move_up_and_back
  | move_in_and_out
  | delete_last
  | delete_first
  | delete_any
  | drag_down
  | drag_up

type Visit = update | add_child | add_sibling | lend | recut | skip

fn rows_of(layout: Layout) -> List<Node> {
  rows = List.filled(round_count, node(:x))
  wrapped = rows.map(row => node(:div, [row]))
  match layout {
    :plain => rows
    :commented => rows.flat_map(row => [copy row, node(:comment)])
    :wrapped => wrapped
    :wrapped_with_comments => rows.map(row => node(:div, [node(:comment), row]))
    :in_one_wrapper => [node(:div, wrapped)]
    :in_pages => List.filled(4, node(:div, wrapped[..round_count / 4]))
  }
}

// In the view, the root has a trash folder and then the thread, which ends with a trash folder of
// its own and a footer.
fn source_of(layout: Layout, holder: Holder) -> Node {
  thread = node(:thread, rows_of(layout) + [node(:trash), node(:footer)])
  held = match holder {
    :bare => thread
    :wrapper => node(:div, [thread])
    :chain => node(:link, List.filled(round_count, node(:comment)) + [thread])
    :parent => node(:thread, [thread])
  }

  node(:root, [node(:trash), held])
}

fn thread_path(holder: Holder) -> TreePath {
  if holder == :parent { [1, 0] } else { [1] }
}

// The thread has so many of its rows left.
fn disturb(
  edit rng: random.Rng,
  disturbance: Disturbance,
  thread: [Int],
  edit row_count: Int,
) -> List<ViewEdit> {
  (last, gone) = (row_count - 1, round_count - row_count)
  if disturbance is not :move_up_and_back | :move_in_and_out { row_count -= 1 }
  match disturbance {
    :move_up_and_back => [:move([1], [0]), :move([0], [1])]
    :move_in_and_out => [:move([1], [0, 0]), :move([0, 0], [1])]
    :delete_last => [:delete(thread + [last])]
    :delete_first => [:delete(thread + [0])]
    :delete_any => [:delete(thread + [rng.between(0, last)])]
    :drag_down => [:move(thread + [last], thread + [last, gone])]
    :drag_up => [:move(thread + [last], [0, gone])]
  }
}

// Each leaves the view with the rows that it had. The end is the position after the footer.
fn visit_row(visit: Visit, row: [Int], end: [Int]) -> List<ViewEdit> {
  (child, added) = (row + [0], treeview.View<Name> { value: [:y] })
  match visit {
    :update => [:update(row, [:y])]
    :add_child => [:insert(child, added), :delete(child)]
    :add_sibling => [:insert(end, added), :delete(end)]
    :lend => [:insert(end, added), :move(end, child), :delete(child)]
    :recut => [:insert(child, added), :join(row), :split(row, 1), :delete(child)]
    :skip => []
  }
}

fn check_drawn_list(edit rng: random.Rng, disturbance: Disturbance) {
  layout = Layout.all[rng.below(Layout.all.size)]
  holder = Holder.all[rng.below(Holder.all.size)]
  visit = Visit.all[rng.below(Visit.all.size)]
  policy = rng.choice(policies()) else panic("there are policies")

  thread = thread_path(holder)[..]
  var edits = List<ViewEdit>(), row_count = round_count
  for _ in 0..round_count {
    edits.append(disturb(edit rng, disturbance, thread, edit row_count))
    footer = row_count + 1
    row = if row_count == 0 or rng.chance(0.5) { footer } else { rng.below(row_count) }
    edits.append(visit_row(visit, thread + [row], thread + [footer + 1]))
  }

  name = "{layout}, {holder}, {disturbance}, {visit}"
  check_speed(name, source_of(layout, holder), edits, policy)
}

// Asks for a few paths many times over. About half of those aren't in the view.
fn check_drawn_lookups(edit rng: random.Rng, layout: Layout, holder: Holder) {
  source = source_of(layout, holder)
  choices = List.filled_by(rng.between(1, 4), _ => {
    row = thread_path(holder) + [rng.below(round_count * 3 / 2)]
    if rng.chance(0.25) { row + [0] } else { row }
  })

  answers = choices.map(path => treeview.source_paths(source, role_of, path))
  picks = List.filled_by(round_count, _ => rng.below(choices.size))
  paths = picks.map(pick => choices[pick])
  check_lookups("{layout}, {holder}", source, paths, picks.map(pick => answers[pick]))
}

fn main() {
  var rng = random.new(1)
  for layout in Layout.all {
    for holder in Holder.all { check_drawn_lookups(edit rng, layout, holder) }
  }

  for _ in 0..20 {
    for disturbance in Disturbance.all { check_drawn_list(edit rng, disturbance) }
  }

  edits_in_moved_folders()
  edits_below_rows_taken_out()
  looks_up_every_row()
}
