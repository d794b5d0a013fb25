// A slow, plain model, written from the spec's words. It uses the package's types and none of its
// functions. Each node has an id of its own, so the model finds nodes by searching for them, and
// finds places by trying them all.
import treeview { Edit, Policy, Role, Tree, TreePath, View, ViewEdit }

// The model goes by an item's role, and only carries its tag along. That's for tests in which the
// package has to work out each role from a tag.
pub data Item { id: Int, role: Role, tag: Tag }

// These are usually shown, hidden, dissolved and merged, in the order of Role's cases.
pub type Tag = text | comment | div | link

pub fn view(source: Tree<Item>) -> View<Item> {
  Tree { value: [source.value], children: source.children.flat_map(visible) }
}

fn visible(node: Tree<Item>) -> List<View<Item>> {
  below = node.children.flat_map(visible)
  match node.value.role {
    :hidden => []
    :dissolved => below
    :merged if below.size == 1 => [
      Tree { value: [node.value] + below[0].value, children: below[0].children },
    ]
    else => [Tree { value: [node.value], children: below }]
  }
}

// Whether any source has this view.
pub fn is_possible(view: View<Item>) -> Bool {
  view.value.size == 1 and paths(view)[1..].all(path => {
    node = at(view, path)
    last = node.value.last() else return false
    node.value[..node.value.size - 1].all(item => item.role == :merged)
      and (last.role == :shown or (last.role == :merged and node.children.size != 1))
  })
}

// Every node's path, in the order that the tree is written.
pub fn paths<T: Owned>(tree: Tree<T>) -> List<TreePath> {
  var all: List<TreePath> = [[]]
  for index, child in tree.children { all.append(paths(child).map(rest => [index] + rest)) }
  all
}

// Every path that a new node could have, in the same order.
pub fn places<T: Owned + Copy>(tree: Tree<T>) -> List<TreePath> {
  var all = List<TreePath>()
  for path in paths(tree) {
    for index in 0..=at(tree, path).children.size { all.push(path + [index]) }
  }

  all.sorted()
}

// Every split and join that can be made.
pub fn cuts<T: Owned + Copy>(view: View<T>) -> List<ViewEdit<T>> {
  var all = List<ViewEdit<T>>()
  for path in paths(view)[1..] {
    node = at(view, path)
    for count in 1..node.value.size { all.push(:split(path, count)) }
    if node.children.size == 1 { all.push(:join(path)) }
  }

  all
}

pub fn at<T: Owned + Copy>(tree: Tree<T>, path: [Int]) -> Tree<T> {
  if path.is_empty() { tree } else { at(tree.children[path[0]], path[1..]) }
}

// Replaces so many siblings, from a path on, with others.
fn spliced<T: Owned + Copy>(tree: Tree<T>, path: [Int], count: Int, nodes: [Tree<T>]) -> Tree<T> {
  index = path[0]
  var children = copy tree.children
  if path.size == 1 {
    children = tree.children[..index] + nodes + tree.children[index + count..]
  } else {
    children[index] = spliced(tree.children[index], path[1..], count, nodes)
  }

  Tree { value: tree.value, children }
}

pub fn edited<T: Owned + Copy>(tree: Tree<T>, change: Edit<T>) -> Tree<T> {
  match change {
    :insert(path, node) => spliced(tree, path, 0, [node])
    :move(from, to) => spliced(spliced(tree, from, 1, []), to, 0, [at(tree, from)])
    :update(path, value) => {
      node = Tree { value, children: at(tree, path).children }
      if path.is_empty() { node } else { spliced(tree, path, 1, [node]) }
    }
    :delete(path) => spliced(tree, path, 1, [])
  }
}

pub fn edited_view<T: Owned + Copy>(view: View<T>, change: ViewEdit<T>) -> View<T> {
  match change {
    :insert(path, node) => edited(view, :insert(path, node))
    :move(from, to) => edited(view, :move(from, to))
    :update(path, label) => edited(view, :update(path, label))
    :delete(path) => edited(view, :delete(path))
    :split(path, count) => {
      node = at(view, path)
      tail = View<T> { value: node.value[count..], children: node.children }
      spliced(view, path, 1, [View<T> { value: node.value[..count], children: [tail] }])
    }
    :join(path) => {
      node = at(view, path)
      [only] = node.children else panic("only a node with one child is joined")
      spliced(view, path, 1, [Tree { value: node.value + only.value, children: only.children }])
    }
  }
}

// The paths of the hidden nodes that aren't under another.
pub fn hidden_paths(source: Tree<Item>) -> List<TreePath> {
  hidden = paths(source)[1..].filter(path => at(source, path).value.role == :hidden)
  hidden.filter(path => not hidden.any(above => above != path and is_under(path, above)))
}

pub fn is_under(path: [Int], above: [Int]) -> Bool { path.first_items(above.size) == above }

pub fn path_of(source: Tree<Item>, item: Item) -> TreePath {
  paths(source).first_where(path => at(source, path).value == item) else panic("no such item")
}

// The source after one edit of its view, which has to lead to a view that's possible.
pub fn source_after(source: Tree<Item>, change: ViewEdit<Item>, policy: Policy) -> Tree<Item> {
  var after = copy source
  for made in source_edits(source, change, policy) { after = edited(after, made) }
  after
}

// Gives an item the role that has the source show a split or a join. Other edits change nothing.
pub fn recast(source: Tree<Item>, change: ViewEdit<Item>) -> Tree<Item> {
  (item, role) = match change {
    :split(path, count) => (at(view(source), path).value[count - 1], Role.shown)
    :join(path) => (at(view(source), path).value.reversed()[0], Role.merged)
    else => return source
  }

  edited(source, :update(path_of(source, item), Item { ..item, role }))
}

pub fn source_edits(
  source: Tree<Item>,
  change: ViewEdit<Item>,
  policy: Policy,
) -> List<Edit<Item>> {
  own = own_edits(source, change, policy)
  if not policy.drops_emptied_wrappers { return own }
  origin = match own {
    [:delete(path)] | [:move(path, _)] => path
    else => return own
  }

  // Goes outward from the row, for as long as the nodes that were around it are left empty.
  after = edited(source, own[0])
  var outermost: TreePath? = none
  for depth in reverse 1..origin.size {
    path = path_of(after, at(source, origin[..depth]).value)
    node = at(after, path)
    if paths(node).any(inner => at(node, inner).value.role != :dissolved) { break }
    outermost = path
  }

  if outermost is some(path) { own + [:delete(path)] } else { own }
}

fn own_edits(source: Tree<Item>, change: ViewEdit<Item>, policy: Policy) -> List<Edit<Item>> {
  before = view(source)
  wanted = edited_view(before, change)
  match change {
    :insert(_, node) => {
      added = written_out(node)
      [:insert(place_for(source, added, wanted, policy), added)]
    }
    :move(from, to) => {
      if from == to { return [] }
      origin = path_of(source, at(before, from).value[0])
      [
        :move(
          origin,
          place_for(edited(source, :delete(origin)), at(source, origin), wanted, policy),
        ),
      ]
    }
    :update(path, label) => {
      items = at(before, path).value
      List.filled_by(
        items.size,
        index => Edit<Item>.update(path_of(source, items[index]), label[index]),
      )
    }
    :delete(path) => [:delete(path_of(source, at(before, path).value[0]))]
    :split(_, _) | :join(_) => []
  }
}

// A node for each value, which is all that a view shows apart from where its chains are cut.
pub fn written_out<T: Owned + Copy>(node: View<T>) -> Tree<T> {
  if node.value.size == 1 {
    return Tree { value: node.value[0], children: node.children.map(written_out) }
  }

  rest = View<T> { value: node.value[1..], children: node.children }
  Tree { value: node.value[0], children: [written_out(rest)] }
}

// Tries the node everywhere, and has the policy choose among the places that give the wanted view.
fn place_for(source: Tree<Item>, node: Tree<Item>, wanted: View<Item>, policy: Policy) -> TreePath {
  fitting = places(source).filter(place => view(edited(source, :insert(place, node))) == wanted)
  narrowed = fitting.filter(place => match policy.nesting {
    :innermost => fitting.all(other => other.size <= place.size)
    :outermost => fitting.all(other => other.size >= place.size)
    :any_depth => true
  })

  narrowed[if policy.side == :first { 0 } else { narrowed.size - 1 }]
}
