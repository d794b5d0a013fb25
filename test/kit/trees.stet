// Builds the trees that the scripts time.
import treeview { Role, Tree, View }

// An item carries its own role. Its id is for a script that has to tell rows apart.
pub data Item { role: Role, id: Int = 0 }

pub type Node = Tree<Item>
pub type ViewEdit = treeview.ViewEdit<Item>

pub fn role_of(node: Node) -> Role { node.value.role }

pub fn node(role: Role, take children: List<Node> = []) -> Node {
  Tree { value: Item { role }, children }
}

pub fn row(take children: List<Node> = [], id: Int = 0) -> Node {
  Tree { value: Item { role: :shown, id }, children }
}

pub fn div(take children: List<Node> = []) -> Node { node(:dissolved, children) }

pub fn link(take children: List<Node> = []) -> Node { node(:merged, children) }

pub fn comment() -> Node { node(:hidden) }

// Puts a node inside so many others of one role, each inside the next.
pub fn nested(depth: Int, role: Role, take inner: Node) -> Node {
  for _ in 0..depth { inner = node(role, [inner]) }
  inner
}

// What the view shows of a row that has no children.
pub fn new_row(id: Int = 0) -> View<Item> { Tree { value: [Item { role: :shown, id }] } }

pub fn label(roles: [Role]) -> List<Item> { roles.map(role => Item { role }) }
