// Edits trees whose values hold a NaN, so that `==` can't say whether a view is as edited.
import treeview { Role, Tree, View, ViewEdit, complete, translate }
import ../notation { by_prefix, parse, show, show_view }

test "a NaN in the tree doesn't stop it from being edited" {
  source = Tree { value: 0.0 / 0.0, children: [Tree { value: 1.0 }] }
  expect translate(source, _ => :shown, []).edits == []
  expect translate(source, _ => :shown, [:delete([0])]).edits == [:delete([0])]
}

// No Reading is equal to any other, or to itself.
data Reading { name: Text, level: F64 = F64.nan() }

fn readings(node: Tree<Text>) -> Tree<Reading> {
  Tree { value: Reading { name: node.value }, children: node.children.map(readings) }
}

fn names(node: Tree<Reading>) -> Tree<Text> {
  Tree { value: node.value.name, children: node.children.map(names) }
}

// A wrapper is shown while it has a hidden child, and is hidden while it's empty.
fn wrappers_by_children(node: Tree<Text>) -> Role {
  if by_prefix(node) != :dissolved { return by_prefix(node) }
  if node.children.is_empty() { return :hidden }
  if node.children.any(child => wrappers_by_children(child) == :hidden) { return :shown }
  :dissolved
}

fn after_readings(source: Str, change: ViewEdit<Reading>) -> Text {
  done = translate(readings(parse(source)), node => wrappers_by_children(names(node)), [change])
  show(names(done.source))
}

test "a NaN doesn't let a chain break in one place and collapse in another" {
  // The view would be r(a(+b/c)), and not r(a/+b(c)).
  label = [Reading { name: "a" }, Reading { name: "+b" }]
  added = View<Reading> { value: label, children: [Tree { value: [Reading { name: "c" }] }] }
  expect after_readings("r", :insert([0], added)) fails :view_differs([0])
}

test "a node with a NaN can't stand in for another" {
  // The view would be r(~w), and not r(#a).
  expect after_readings("r(~w(a))", :update([0], [Reading { name: "#a" }])) fails :view_differs(_)
}

test "a NaN doesn't refuse an edit that only changes the role of what isn't seen" {
  expect after_readings("r(~w(a) b)", :delete([0])) == "r(~w b)"
}

test "a refusal names the node that differs, and not one before it that holds a NaN" {
  expect after_readings("r(a +b(c d))", :delete([1, 0])) fails :view_differs([1])
}

test "an equal value can stand in for another, since the view is as edited" {
  // The new ~w is empty, so it's hidden, and that has the old one shown.
  done = translate(parse("r(~w(a))"), wrappers_by_children, [:update([0], ["~w"])])
  expect show(done.source) == "r(~w(~w))" and show_view(done.view) == "r(~w)"
}

fn completed_readings(source: Str, change: ViewEdit<Reading>) -> List<ViewEdit<Reading>> {
  complete(readings(parse(source)), node => wrappers_by_children(names(node)), [change]).added
}

test "a NaN doesn't stop a list from being completed, or let one node stand in for another" {
  expect completed_readings("r(a +b(c d))", :delete([1, 0])) == [:join([1])]
  expect completed_readings("r(+a(~w(b) c))", :delete([0, 0])) == [:join([0])]
  hiding = ViewEdit<Reading>.update([0], [Reading { name: "#a" }])
  expect completed_readings("r(~w(a))", hiding) fails :view_differs(_)
}
