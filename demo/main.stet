// A page editor's outline. It hides comments, dissolves layout wrappers, and shows a link and what
// it wraps as one line.
import treeview { Edit, Policy, Role, Tree, View, ViewEdit }

fn role_of(node: Tree<Text>) -> Role {
  if node.value.starts_with("#") { return :hidden }
  match node.value {
    "div" => :dissolved
    "link" => :merged
    else => :shown
  }
}

fn node(value: Str, take children: List<Tree<Text>> = []) -> Tree<Text> { Tree { value, children } }

fn main() {
  var page = node("page", [
    node("# generated by the wizard"),
    node("div", [node("title"), node("link", [node("logo")])]),
    node("offers", [node("# approved by legal"), node("sale")]),
  ])

  print_both(page)

  intro = View<Text> { value: ["intro"] }
  try_edits(edit page, "Insert an intro after the logo", [:insert([2], intro)])
  try_edits(edit page, "Move the logo to the end, outside any div", [:move([1], [3])], Policy {
    nesting: :outermost,
  })

  try_edits(edit page, "Turn the title into a comment", [:update([0], ["# title"])])
  try_edits(edit page, "Move the sale out, and delete the offers", [
    :move([2, 0], [2]),
    :delete([3]),
  ])

  Console.print("")
  print_both(page)
}

fn try_edits(
  edit page: Tree<Text>,
  what: Str,
  edits: [ViewEdit<Text>],
  policy: Policy = Policy {},
) {
  Console.print("\n{what}")
  done = treeview.translate(page, role_of, edits, policy) catch refusal {
    Console.print("  {refusal}")
    return
  }

  for change in done.edits { Console.print("  {describe(change)}") }
  for lost in done.lost {
    Console.print("  lost \"{lost.node.value}\", which was at {lost.path}")
  }

  page = done.source
}

fn describe(change: Edit<Text>) -> Text {
  match change {
    :insert(path, added) => "insert {added.value} at {path}"
    :move(from, to) => "move {from} to {to}"
    :update(path, value) => "set {path} to {value}"
    :delete(path) => "delete {path}"
  }
}

fn print_both(page: Tree<Text>) {
  Console.print("Source")
  print_tree(page, "  ", value => value)
  Console.print("View")
  print_tree(treeview.view(page, role_of), "  ", label => label.join(" > "))
}

fn print_tree<T: Owned>(tree: Tree<T>, indent: Str, text_of: fn(T) -> Text) {
  Console.print("{indent}{text_of(tree.value)}")
  for child in tree.children { print_tree(child, "{indent}  ", text_of) }
}
