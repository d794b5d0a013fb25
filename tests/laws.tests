// Compares the package with the plain model, on every small case and on generated larger ones.
import treeview {
  Edit, Label, Lost, Nesting, Policy, Role, Side, Translation, Tree, TreePath, View,
}
import ./plain { Item, Tag }

type ViewEdit = treeview.ViewEdit<Item>

fn role_of(node: Tree<Item>) -> Role { node.value.role }

// Its tag is the one that usually has this role.
fn new_item(id: Int, role: Role) -> Item { Item { id, role, tag: Tag.all[Int(role)] } }

// Checks each rule for a list of edits whose paths and label sizes are valid. Returns none if the
// list is rightly refused.
fn check(source: Tree<Item>, edits: [ViewEdit], policy: Policy) -> Translation<Item>? {
  var wanted = plain.view(source)
  for change in edits { wanted = plain.edited_view(wanted, change) }
  expect treeview.edited_view(plain.view(source), edits) == wanted

  done = treeview.translate(source, role_of, edits, policy) catch refusal {
    expect refusal is :view_differs(_) and not plain.is_possible(wanted)
    return none
  }

  expect plain.view(done.source) == wanted and done.view == wanted

  var replayed = copy source
  for change in done.edits { replayed = plain.edited(replayed, change) }
  expect replayed == done.source

  // Each hidden subtree is either kept or reported, whole and only once.
  accounted = hidden_nodes(done.source) + done.lost.map(lost => lost.node)
  expect accounted.sorted_by(node => node.value.id)
    == hidden_nodes(source).sorted_by(node => node.value.id)

  // One that's kept has the same parent, and one that's lost went in a deletion.
  for path in plain.hidden_paths(done.source) {
    was = plain.path_of(source, plain.at(done.source, path).value)
    expect plain.at(source, was[..was.size - 1]).value.id
      == plain.at(done.source, path[..path.size - 1]).value.id
  }

  expect done.lost.all(lost => edits[lost.step] is :delete(_))
  done
}

fn hidden_nodes(source: Tree<Item>) -> List<Tree<Item>> {
  plain.hidden_paths(source).map(path => plain.at(source, path))
}

// For a single edit, the model also knows exactly what the source becomes.
fn check_one(source: Tree<Item>, change: ViewEdit, policy: Policy) -> Tree<Item>? {
  done = try check(source, [change], policy)
  expect done.source == plain.source_after(source, change, policy)
  expect done.lost.all(lost => plain.at(source, lost.path) == lost.node)
  if policy.drops_emptied_wrappers { check_dropped(source, change, policy, done) }
  done.source
}

// Compares an edit that may drop wrappers with the same one when they're kept.
fn check_dropped(source: Tree<Item>, change: ViewEdit, policy: Policy, done: Translation<Item>) {
  keeping = Policy { ..policy, drops_emptied_wrappers: false }
  kept = treeview.translate(source, role_of, [change], keeping)
  expect done.edits.first_items(kept.edits.size) == kept.edits and done.lost == kept.lost
  if done.edits.size == kept.edits.size { return }

  // All that goes is wrappers, and the row was taken out of the outermost.
  [.., :delete(path)] = done.edits else panic("only a deletion is added")
  gone = plain.at(kept.source, path)
  expect done.edits.size == 2 and change is :delete(_) | :move(_, _)
  expect plain.paths(gone).all(inner => plain.at(gone, inner).value.role == :dissolved)
  expect plain.view(plain.at(source, plain.path_of(source, gone.value))).children.size == 1
}

// Every source with this many nodes under its root, which are numbered in the order they're
// written.
fn all_sources(size: Int) -> List<Tree<Item>> {
  if size == 0 { return [Tree { value: new_item(0, :shown) }] }
  all_sources(size - 1).flat_map(source => {
    last = plain.paths(source).last() else panic("a tree has a root")
    var grown = List<Tree<Item>>()
    for depth in 0..=last.size {
      place = last[..depth] + [plain.at(source, last[..depth]).children.size]
      for role in Role.all {
        grown.push(plain.edited(source, :insert(place, Tree { value: new_item(size, role) })))
      }
    }

    grown
  })
}

fn all_edits(view: View<Item>) -> List<ViewEdit> {
  var edits = List<ViewEdit>()
  for place in plain.places(view) {
    for role in Role.all { edits.push(:insert(place, new_node(100, [role], []))) }
    edits.push(:insert(place, new_node(100, [:merged, :shown], [])))
  }

  for path in plain.paths(view) {
    for role in Role.all { edits.push(:update(path, relabeled(view, path, 0, role))) }
    if path.is_empty() { continue }
    edits.push(:delete(path))
    for place in plain.places(plain.edited(view, :delete(path))) { edits.push(:move(path, place)) }
  }

  edits + plain.cuts(view)
}

fn new_node(first_id: Int, roles: [Role], children: [View<Item>]) -> View<Item> {
  Tree { value: List.filled_by(roles.size, at => new_item(first_id + at, roles[at])), children }
}

// A node's label, with another role for one of its values.
fn relabeled(view: View<Item>, path: [Int], pick: Int, role: Role) -> Label<Item> {
  var label = plain.at(view, path).value
  edit item = label[pick % label.size]
  item = new_item(item.id, role)
  label
}

fn each_policy() -> Policy {
  Policy {
    nesting: each(Nesting.all),
    side: each(Side.all),
    drops_emptied_wrappers: each(false, true),
  }
}

test "every edit of every small source agrees with the model" {
  set_time_limit(120s)
  policy = each_policy()
  sources = all_sources(each(0..=4))
  expect [1, 4, 32, 320, 3584].has(sources.size)
  for source in sources {
    expect treeview.view(source, role_of) == plain.view(source)
    expect check(source, [], policy)?.source == source
    for change in all_edits(plain.view(source)) { _ = check_one(source, change, policy) }
  }
}

test "every edit after every split or join of every small source keeps each rule" {
  set_time_limit(120s)
  policy = each_policy()
  for source in all_sources(each(0..=4)) {
    view = plain.view(source)
    for cut in plain.cuts(view) {
      for change in all_edits(plain.edited_view(view, cut)) {
        done = check(source, [cut, change], policy) else continue
        if change is :split(_, _) | :join(_) { expect done.edits == [] and done.source == source }
      }
    }
  }
}

// Inserts rows at three consecutive positions, from a place in the view on. With children, the
// first row is followed by two children and a grandchild, and the second by one child.
fn paste(place: [Int], with_children: Bool = false) -> List<ViewEdit> {
  ways: List<List<TreePath>> = [[[0], [0, 0], [0]], [[0]], []]
  last = place.size - 1
  var edits = List<ViewEdit>()
  for at, under_row in ways {
    row = place[..last] + [place[last] + at]
    paths = if with_children { [row] + under_row.map(way => row + way) } else { [row] }
    for path in paths {
      edits.push(:insert(path, new_node(200 + edits.size, [:shown], [])))
    }
  }

  edits
}

// Each edit has to lead to a view that's possible.
fn check_each(source: Tree<Item>, edits: [ViewEdit], policy: Policy) {
  var wanted = copy source
  for change in edits { wanted = plain.source_after(wanted, change, policy) }
  expect treeview.translate(source, role_of, edits, policy).source == wanted
}

test "every paste in every small source agrees with the model, with or without children" {
  set_time_limit(120s)
  policy = Policy { nesting: each(Nesting.all), side: each(Side.all) }
  (with_children, max_size) = each((false, 4), (true, 3))
  for source in all_sources(each(0..=max_size)) {
    view = plain.view(source)
    for edits in plain.places(view).map(place => paste(place, with_children)) {
      if plain.is_possible(plain.edited_view(view, edits[0])) { check_each(source, edits, policy) }
    }
  }
}

test "a paste agrees with the model, whatever edit interrupts it" {
  set_time_limit(120s)
  policy = each_policy()
  for source in all_sources(each(0..=3)) {
    for edits in plain.places(plain.view(source)).map(place => paste(place)) {
      begun = plain.edited_view(plain.view(source), edits[0])
      if not plain.is_possible(begun) { continue }
      for change in all_edits(begun) {
        view = plain.edited_view(begun, change)
        if plain.is_possible(view)
            and edits[1] is :insert(next, _)
            and plain.places(view).has(next)
            and plain.is_possible(plain.edited_view(view, edits[1])) {
          check_each(source, [edits[0], change, edits[1]], policy)
        }
      }
    }
  }
}

// Each number picks one of the choices that there are at that point.
type Step =
  | insert(u8, Role)
  | insert_chain(u8, Role)
  | move(u8, u8)
  | update(u8, u8, Role)
  | delete(u8)
  | cut(u8)

// The model takes about cubic time, so its inputs are kept small.
type Nodes = List<(u8, Role)> where it.size <= 30
type Steps = List<Step> where it.size <= 12

fn picked<T: Owned + Copy>(choices: [T], pick: u8) -> T { choices[Int(pick) % choices.size] }

fn source_from(nodes: Nodes) -> Tree<Item> {
  var source = Tree { value: new_item(0, :shown) }
  for index, (pick, role) in nodes {
    node = Tree { value: new_item(index + 1, role) }
    source = plain.edited(source, :insert(picked(plain.places(source), pick), node))
  }

  source
}

// Returns none if the view has no node that the step can be made to.
fn edit_from(step: Step, number: Int, view: View<Item>) -> ViewEdit? {
  id = -10 * (number + 1)
  movable = plain.paths(view)[1..]
  match step {
    :insert(place, role) => :insert(picked(plain.places(view), place), new_node(id, [role], []))
    :insert_chain(place, role) => {
      leaves = [new_node(id + 3, [:shown], []), new_node(id + 4, [:merged, :merged], [])]
      :insert(picked(plain.places(view), place), new_node(id, [:merged, :merged, role], leaves))
    }
    :update(node, pick, role) => {
      path = picked(plain.paths(view), node)
      :update(path, relabeled(view, path, pick, role))
    }
    _ if movable.is_empty() => none
    :move(node, place) => {
      path = picked(movable, node)
      :move(path, picked(plain.places(plain.edited(view, :delete(path))), place))
    }
    :delete(node) => :delete(picked(movable, node))
    :cut(pick) => if plain.cuts(view).is_empty() { none } else { picked(plain.cuts(view), pick) }
  }
}

test "a list of edits keeps each rule, wherever it stops" (
  nodes: Nodes,
  steps: Steps,
  policy: Policy,
) {
  source = source_from(nodes)
  var view = plain.view(source), edits = List<ViewEdit>()
  for number, step in steps {
    change = edit_from(step, number, view) else continue
    view = plain.edited_view(view, change)
    edits.push(change)
    _ = check(source, edits, policy)
  }
}

test "edits give the same source one at a time as all at once" (
  nodes: Nodes,
  steps: Steps,
  policy: Policy,
) {
  start = source_from(nodes)
  var source = copy start, accepted = List<ViewEdit>()
  for number, step in steps {
    change = edit_from(step, number, plain.view(source)) else continue
    source = check_one(source, change, policy) else continue
    accepted.push(change)
  }

  expect check(start, accepted, policy)?.source == source
}

type Picks = List<(u8, u8)> where it.size <= 20

// Each picks a row to take out, and where to move it if it isn't deleted.
type Removals = List<(u8, u8?)> where it.size <= 12

test "a list that takes rows out of many wrappers agrees with the model" (
  nodes: Picks,
  steps: Removals,
  nesting: Nesting,
  side: Side,
) {
  policy = Policy { nesting, side, drops_emptied_wrappers: true }
  roles = List.filled(6, Role.dissolved) + [:shown, :shown, :shown, :hidden]
  start = source_from(nodes.map(((place, role)) => (place, picked(roles, role))))
  var source = copy start, edits = List<ViewEdit>()
  for number, (row, to) in steps {
    step = if to is some(place) { Step.move(row, place) } else { :delete(row) }
    change = edit_from(step, number, plain.view(source)) else break
    source = check_one(source, change, policy) else panic("only a merged node could refuse it")
    edits.push(change)
  }

  expect check(start, edits, policy)?.source == source
}

test "each node of a view leads back to its own values" (nodes: Nodes) {
  source = source_from(nodes)
  view = plain.view(source)
  for path in plain.paths(view) {
    expect treeview.source_paths(source, role_of, path)
      == plain.at(view, path).value.map(item => plain.path_of(source, item))
  }
}

test "looking up many paths gives just what looking up each does" (
  nodes: Nodes,
  picks: [u8],
  others: [TreePath],
) {
  source = source_from(nodes)
  choices = [[]] + plain.places(plain.view(source)) + others
  paths = picks.map(pick => picked(choices, pick))
  expect treeview.source_paths_of_each(source, role_of, paths)
    == paths.map(path => treeview.source_paths(source, role_of, path))
}

test "any edits at all are either refused or give the edited view" (
  nodes: Nodes,
  edits: [ViewEdit],
  policy: Policy,
) {
  source = source_from(nodes)
  done = treeview.translate(source, role_of, edits, policy) catch _ { return }
  var wanted = plain.view(source)
  for change in edits { wanted = plain.edited_view(wanted, change) }
  expect plain.view(done.source) == wanted
}

// Each tag has a role of its own. With by_shape, that changes with the node's number of children,
// so an edit can change the roles above it.
fn role_for(tag: Tag, child_count: Int, by_shape: Bool) -> Role {
  Role.all[(Int(tag) + (if by_shape { child_count / 2 } else { 0 })) % Role.all.size]
}

fn role_by_shape(node: Tree<Item>) -> Role {
  role_for(node.value.tag, node.children.size, by_shape: true)
}

test "the rules hold when a role depends on what's under the node" (
  nodes: Nodes,
  steps: Steps,
  policy: Policy,
) {
  var source = source_from(nodes)
  for number, step in steps {
    view = treeview.view(source, role_by_shape)
    change = edit_from(step, number, view) else continue
    done = treeview.translate(source, role_by_shape, [change], policy) catch refusal {
      expect refusal is :view_differs(_)
      continue
    }

    expect treeview.view(done.source, role_by_shape) == plain.edited_view(view, change)
    expect source.edited(done.edits) == done.source
    expect done.lost.all(lost => {
      plain.at(source, lost.path) == lost.node and role_by_shape(lost.node) == :hidden
    })

    source = done.source
  }
}

// A value with no id, so that most are equal to many others. If level is a NaN, none is.
data Value { tag: Tag, level: F64 }

fn role_of_value(node: Tree<Value>, by_shape: Bool) -> Role {
  role_for(node.value.tag, node.children.size, by_shape)
}

fn value_of(item: Item, has_nan: Bool) -> Value {
  Value { tag: item.tag, level: if has_nan { F64.nan() } else { 0.0 } }
}

fn mapped<A: Owned, B: Owned>(tree: Tree<A>, convert: pure fn(A) -> B) -> Tree<B> {
  Tree { value: convert(tree.value), children: tree.children.map(child => mapped(child, convert)) }
}

fn mapped_edit<A: Owned, B: Owned>(change: Edit<A>, convert: pure fn(A) -> B) -> Edit<B> {
  match change {
    :insert(path, node) => :insert(path, mapped(node, convert))
    :move(from, to) => :move(from, to)
    :update(path, value) => :update(path, convert(value))
    :delete(path) => :delete(path)
  }
}

fn with_labels<A: Owned, B: Owned>(
  change: treeview.ViewEdit<A>,
  convert: pure fn(Label<A>) -> Label<B>,
) -> treeview.ViewEdit<B> {
  match change {
    :insert(path, node) => :insert(path, mapped(node, convert))
    :move(from, to) => :move(from, to)
    :update(path, label) => :update(path, convert(label))
    :delete(path) => :delete(path)
    :split(path, count) => :split(path, count)
    :join(path) => :join(path)
  }
}

// Gives each item the role that its tag plays in the view. The model then keeps to those through
// a list of edits, so it can pass through a view that no source has.
fn classified(source: Tree<Item>, by_shape: Bool) -> Tree<Item> {
  var root = Tree { value: Item { ..source.value, role: :shown } }
  for child in source.children {
    var node = classified(child, by_shape)
    role = role_for(child.value.tag, child.children.size, by_shape)
    if role != :merged or plain.view(node).children.size == 1 { node.value.role = role }
    root.children.push(node)
  }

  root
}

// A new label is a chain to the model, whatever its tags are.
fn as_chain(label: Label<Item>) -> Label<Item> {
  List.filled_by(label.size, at => Item {
    ..new_item(label[at].id, label[at].role),
    role: if at < label.size - 1 { :merged } else { :shown },
  })
}

// All that a list of edits does, as the model has it.
data Outcome { source: Tree<Item>, edits: List<Edit<Item>> = [], lost: List<Lost<Tag>> = [] }

fn Outcome.after(self, step: Int, change: ViewEdit, policy: Policy) -> Outcome {
  var next = Outcome { ..self, source: plain.recast(@source, change) }
  for made in plain.source_edits(@source, change, policy) {
    before = next.source
    next.source = plain.edited(before, made)
    next.edits.push(made)
    :delete(deleted) = made else continue
    for path in plain.hidden_paths(before).filter(path => plain.is_under(path, deleted)) {
      next.lost.push(Lost { step, path, node: mapped(plain.at(before, path), item => item.tag) })
    }
  }

  next
}

test "a list of edits makes exactly the model's edits and losses, among equal values or NaNs" (
  nodes: Nodes,
  steps: Steps,
  policy: Policy,
  by_shape: Bool,
  has_nan: Bool,
  keeps_refused: Bool,
) {
  start = classified(source_from(nodes), by_shape)
  source = mapped(start, item => value_of(item, has_nan))
  var model = Outcome { source: start }, edits = List<treeview.ViewEdit<Value>>()
  for number, step in steps {
    change = with_labels(edit_from(step, number, plain.view(model.source)) else continue, as_chain)
    next = model.after(edits.size, change, policy)
    edits.push(with_labels(change, label => label.map(item => value_of(item, has_nan))))

    wanted = mapped(plain.view(next.source), label => keys(label, has_nan))
    actual = mapped(plain.view(classified(next.source, by_shape)), label => keys(label, has_nan))
    expect (checked_cuts(source, by_shape, edits, policy) is not none)
      == (plain.written_out(wanted) == plain.written_out(actual))

    done = treeview.translate(
      source,
      node => role_of_value(node, by_shape),
      edits,
      policy,
    ) catch refusal {
      expect actual != wanted
        and refusal == :view_differs(first_difference(wanted, actual, has_nan))
      if keeps_refused { model = next } else { _ = edits.pop() }
      continue
    }

    expect actual == wanted
    expect mapped(done.source, value => value.tag) == mapped(next.source, item => item.tag)
    expect done.edits.map(made => mapped_edit(made, value => value.tag))
      == next.edits.map(made => mapped_edit(made, item => item.tag))
    expect done.lost.map(lost => Lost {
      step: lost.step,
      path: lost.path,
      node: mapped(lost.node, value => value.tag),
    }) == next.lost

    model = next
  }
}

// Labels of NaNs can only be told apart by their sizes. If that shows nothing, the root is the
// first node with a NaN.
fn first_difference(wanted: View<Int>, actual: View<Int>, has_nan: Bool) -> TreePath {
  plain.paths(wanted).first_where(path => {
    (a, b) = (plain.at(wanted, path), plain.at(actual, path))
    a.children.size != b.children.size
      or if has_nan { a.value.size != b.value.size } else { a.value != b.value }
  }) else []
}

// Equal values can stand in for each other, but one with a NaN is only the same as its own node's.
fn keys(label: Label<Item>, has_nan: Bool) -> List<Int> {
  label.map(item => if has_nan { item.id } else { Int(item.tag) })
}

// Prints the whole translation, so that two that hold a NaN can be compared.
fn translated(
  source: Tree<Value>,
  by_shape: Bool,
  edits: [treeview.ViewEdit<Value>],
  policy: Policy,
) -> Text {
  "{treeview.translate(source, node => role_of_value(node, by_shape), edits, policy)}"
}

// Returns the splits and joins that complete a list, or none if it's refused. Checks all but that
// no others would do better.
fn checked_cuts(
  source: Tree<Value>,
  by_shape: Bool,
  edits: [treeview.ViewEdit<Value>],
  policy: Policy,
) -> List<treeview.ViewEdit<Value>>? {
  done = treeview.complete(
    source,
    node => role_of_value(node, by_shape),
    edits,
    policy,
  ) catch refusal {
    expect translated(source, by_shape, edits, policy) fails refusal
    return none
  }

  expect translated(source, by_shape, edits + done.added, policy) == "{done.translation}"

  view = treeview.edited_view(treeview.view(source, node => role_of_value(node, by_shape)), edits)
  expect "{plain.written_out(view)}" == "{plain.written_out(done.translation.view)}"

  // Sorted paths are depth first.
  expect done.added
    .map(cut => match cut {
      :join(path) => (copy path, 0)
      :split(path, _) => (copy path, 1)
      else => panic("only splits and joins are added")
    })
    .is_sorted()

  done.added
}

// Tries each way to cut the edited view, the nearest first, and returns how many splits and joins
// the first that's accepted takes.
fn fewest_cuts(source: Tree<Value>, by_shape: Bool, edits: [treeview.ViewEdit<Value>]) -> Int? {
  view = treeview.edited_view(treeview.view(source, node => role_of_value(node, by_shape)), edits)
  var queue: List<(View<Value>, List<treeview.ViewEdit<Value>>)> = [(view, edits)]
  var seen = Set.of(["{view}"])
  while not queue.is_empty() {
    (reached, list) = queue.remove(0)
    if (translated(source, by_shape, list, Policy {}) catch _ { "" }) != "" {
      return list.size - edits.size
    }

    for cut in plain.cuts(reached) {
      next = plain.edited_view(reached, cut)
      if not seen.has("{next}") {
        seen.add("{next}")
        queue.push((next, list + [cut]))
      }
    }
  }

  none
}

fn check_completion(items: Tree<Item>, by_shape: Bool, has_nan: Bool, changes: [ViewEdit]) {
  source = mapped(items, item => value_of(item, has_nan))
  edits = changes.map(change => {
    with_labels(change, label => label.map(item => value_of(item, has_nan)))
  })

  expect checked_cuts(source, by_shape, edits, Policy {})?.size
    == fewest_cuts(source, by_shape, edits)
}

test "every edit of every small source is completed or refused just as a search finds" {
  set_time_limit(120s)
  (by_shape, has_nan) = (each(false, true), each(false, true))
  for source in all_sources(each(0..=4)) {
    for change in all_edits(plain.view(classified(source, by_shape))) {
      check_completion(source, by_shape, has_nan, [change])
    }
  }
}

// The search takes exponential time, so its inputs are kept smaller still.
type FewNodes = List<(u8, u8)> where it.size <= 8
type FewSteps = List<Step> where it.size <= 4

test "a list of edits among many chains is completed or refused just as a search finds" (
  nodes: FewNodes,
  steps: FewSteps,
  by_shape: Bool,
  has_nan: Bool,
) {
  roles: List<Role> = [:merged, :merged, :merged, :merged, :shown, :dissolved, :hidden]
  source = source_from(nodes.map(((place, role)) => (place, picked(roles, role))))
  var view = plain.view(classified(source, by_shape)), edits = List<ViewEdit>()
  for number, step in steps {
    change = edit_from(step, number, view) else continue
    view = plain.edited_view(view, change)
    edits.push(change)
  }

  check_completion(source, by_shape, has_nan, edits)
}
