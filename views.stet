// Derives the view of a source.

part proofs/views

import ./shapes { Shape, shape }
import ./tree { Tree, TreePath }

pub type Role =
  // The node is in the view.
  | shown
  // Neither the node nor anything under it is in the view.
  | hidden
  // The node's children take its place.
  | dissolved
  // If the node has exactly one child in the view, the two are one node there. If not, it's shown.
  | merged

// The values of the source nodes that one node of a view stands for, outermost first. There's only
// one, unless a chain was collapsed.
pub type Label<T: Owned> = List<T>

pub type View<T: Owned> = Tree<Label<T>>

// The root is always shown on its own, so role_of is never asked about it.
pub fn view_of<T: Owned + Copy>(source: Tree<T>, role_of: pure fn(Tree<T>) -> Role) -> View<T> {
  claim identical(result.value, [source.value])
  claim identical(
    result.children.map(outline),
    source.children.flat_map(node => seen(node, role_of)),
  )

  var children = List<View<T>>()
  add_children(source, role_of, edit children)
  Tree { value: [source.value], children }
}

// Adds what the view shows of a node's children to the end of a list.
fn add_children<T: Owned + Copy>(
  parent: Tree<T>,
  role_of: pure fn(Tree<T>) -> Role,
  edit visible: List<View<T>>,
) {
  claim identical(
    visible.map(outline),
    (old visible).map(outline) + parent.children.flat_map(node => seen(node, role_of)),
  )

  for node in parent.children {
    match role_of(node) {
      :shown => visible.push(view_of(node, role_of))
      :hidden => {}
      :dissolved => add_children(node, role_of, edit visible)
      :merged => visible.push(collapsed(view_of(node, role_of)))
    }
  }
}

fn collapsed<T: Owned + Copy>(take node: View<T>) -> View<T> {
  if node.children.size != 1 { return node }
  Tree { value, children } = take node
  var rest = take children
  only = rest.remove(0)
  Tree { value: value + only.value, children: take only.children }
}

// Returns the path of the first node whose label isn't equal in both views, or whose number of
// children differs. A value that holds a NaN isn't equal even to itself.
pub fn first_unequal<T: Owned + Equal>(a: View<T>, b: View<T>) -> TreePath? {
  claim (result is none) == (a == b)

  var path = try way_up_from_difference(a, b, skips_nan: false)
  path.reverse()
  path
}

// The same, but it passes over a pair of values that both hold a NaN, since they may be the same.
pub fn first_sure_difference<T: Owned + Equal>(a: View<T>, b: View<T>) -> TreePath? {
  claim if a == a { (result is none) == (a == b) }
  claim if identical(a, b) { result is none }

  var path = try way_up_from_difference(a, b, skips_nan: true)
  path.reverse()
  path
}

// Returns either of those paths backward, so that each level only adds to its end.
fn way_up_from_difference<T: Owned + Equal>(a: View<T>, b: View<T>, skips_nan: Bool) -> TreePath? {
  claim if not skips_nan or a == a { (result is none) == (a == b) }
  claim if skips_nan and identical(a, b) { result is none }

  is_same = a.value == b.value or (skips_nan and may_be_same(a.value, b.value))
  if not is_same or a.children.size != b.children.size { return [] }
  for index, child in a.children {
    var way = way_up_from_difference(child, b.children[index], skips_nan) else continue
    way.push(index)
    return way
  }

  none
}

fn may_be_same<T: Equal>(a: [T], b: [T]) -> Bool {
  a.size == b.size
    and every at in 0..a.size { a[at] == b[at] or (a[at] != a[at] and b[at] != b[at]) }
}

// A label and a view as proofs see them, with no limit on the size of their lists.
pub spec data Values<T: Owned> { items: List<T> }
pub type Outline<T: Owned> = Shape<Values<T>>

pub spec fn values_of<T: Owned>(label: Label<T>) -> Values<T> { Values { items: label } }

pub spec fn outline<T: Owned>(view: View<T>) -> Outline<T> { shape(view).map(values_of) }

// What `==` says of two views. The prover can't see that in `==` of outlines that may hold a NaN.
pub spec fn are_equal<T: Owned + Equal>(a: Outline<T>, b: Outline<T>) -> Bool {
  a.value.items.size == b.value.items.size
    and (every link, value in a.value.items { value == b.value.items[link] })
    and a.children.size == b.children.size
    and every index, child in a.children { are_equal(child, b.children[index]) }
}

// What the view shows in a node's place, as Role describes it.
pub spec fn seen<T: Owned + Copy>(
  node: Tree<T>,
  role_of: pure fn(Tree<T>) -> Role,
) -> [Outline<T>] {
  below = node.children.flat_map(child => seen(child, role_of))
  match role_of(node) {
    :hidden => []
    :dissolved => below
    :merged if below.size == 1 => [
      Shape {
        value: Values { items: [node.value] + below[0].value.items },
        children: below[0].children,
      },
    ]
    :shown | :merged => [Shape { value: Values { items: [node.value] }, children: below }]
  }
}

// Whether a node's role depends on its value alone.
pub spec fn goes_by_value<T: Owned>(role_of: pure fn(Tree<T>) -> Role) -> Bool {
  every node: Tree<T> { role_of(node) == role_of(Tree { value: node.value }) }
}
