// Says what a source's marks are and what view they stand for, in the words that claims use. None
// of this runs.

part proofs/markings

import ./marks { Mark }
import ./shapes { Shape, shape }
import ./tree { Tree }
import ./views { Outline, Role, Values }

pub type Marking<T: Owned> = Shape<Mark<T>>

// The marks of a source, whose root is shown whatever its role.
pub spec fn marking<T: Owned>(source: Tree<T>, role_of: pure fn(Tree<T>) -> Role) -> Marking<T> {
  Shape {
    value: Mark { role: :shown, value: source.value },
    children: source.children.map(child => match role_of(child) {
      :hidden => shape(child).map(as_hidden)
      role => in_role(marking(child, role_of), role)
    }),
  }
}

pub spec fn as_hidden<T: Owned>(value: T) -> Mark<T> { Mark { role: :hidden, value } }

// A node that has no only child to merge with is shown.
pub spec fn in_role<T: Owned>(node: Marking<T>, role: Role) -> Marking<T> {
  played = if role == :merged and below(node).size != 1 { Role.shown } else { role }
  Shape { value: Mark { role: played, value: node.value.value }, children: node.children }
}

// The source that was marked.
pub spec fn bare<T: Owned>(node: Marking<T>) -> Shape<T> { node.map(value_of) }

pub spec fn value_of<T: Owned>(mark: Mark<T>) -> T { mark.value }

// The view of a marked tree, if its root is taken to be shown.
pub spec fn viewed<T: Owned>(root: Marking<T>) -> Outline<T> {
  Shape { value: Values { items: [root.value.value] }, children: below(root) }
}

// What the view shows of a node's children.
pub spec fn below<T: Owned>(node: Marking<T>) -> [Outline<T>] { node.children.flat_map(shows) }

// What the view shows in a node's place.
pub spec fn shows<T: Owned>(node: Marking<T>) -> [Outline<T>] {
  inner = node.children.flat_map(child => shows(child))
  match node.value.role {
    :hidden => []
    :dissolved => inner
    :merged if inner.size == 1 => [
      Shape {
        value: Values { items: [node.value.value] + inner[0].value.items },
        children: inner[0].children,
      },
    ]
    :shown | :merged => [Shape { value: Values { items: [node.value.value] }, children: inner }]
  }
}

// Whether each node that's marked as merged has an only child in the view.
pub spec fn is_sound<T: Owned>(node: Marking<T>) -> Bool {
  node.value.role == :hidden
    or ((node.value.role != :merged or below(node).size == 1)
      and every child in node.children { is_sound(child) })
}

// Whether these could be the marks of a whole source.
pub spec fn is_root<T: Owned>(node: Marking<T>) -> Bool {
  node.value.role == :shown and is_sound(node)
}

pub spec fn has_sound_children<T: Owned>(node: Marking<T>) -> Bool {
  every child in node.children { is_sound(child) }
}

// Whether two markings of one source put the very same nodes in the view, in the same way.
pub spec fn same_nodes<T: Owned>(a: Marking<T>, b: Marking<T>) -> Bool {
  if a.value.role != b.value.role { return shows(a).size == 0 and shows(b).size == 0 }
  a.children.size == b.children.size
    and every index, child in a.children { same_nodes(child, b.children[index]) }
}

// Whether the view of one marking is as good as that of another, of the same source.
pub spec fn looks_like<T: Owned + Equal>(a: Marking<T>, b: Marking<T>) -> Bool {
  views.are_equal(viewed(a), viewed(b)) or same_nodes(a, b)
}

// Like same_nodes, except that a node may be merged in one and shown in the other.
pub spec fn same_but_for_cuts<T: Owned>(a: Marking<T>, b: Marking<T>) -> Bool {
  if uncut(a.value.role) != uncut(b.value.role) { return shows(a).size == 0 and shows(b).size == 0 }
  a.children.size == b.children.size
    and every index, child in a.children { same_but_for_cuts(child, b.children[index]) }
}

pub spec fn uncut(role: Role) -> Role {
  if role == :merged { :shown } else { role }
}
