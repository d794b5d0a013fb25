import ./notation { parse_view, show_view }

fn after(edits: [ViewEdit<Text>]) -> Text {
  var view = parse_view("r(a/b/c(d e/f(g/h(i j))))")
  for change in edits { apply(edit view, change) }
  show_view(view)
}

test "a split gives the rest of the label and the children to a new child" {
  expect after([:split([0], 1)]) == "r(a(b/c(d e/f(g/h(i j)))))"
  expect after([:split([0], 2)]) == "r(a/b(c(d e/f(g/h(i j)))))"
  expect after([:split([0], 1), :split([0, 0], 1)]) == "r(a(b(c(d e/f(g/h(i j))))))"
}

test "a join has both labels and the child's children" {
  expect after([:join([0, 1])]) == "r(a/b/c(d e/f/g/h(i j)))"
  expect after([:delete([0, 0]), :join([0]), :join([0])]) == "r(a/b/c/e/f/g/h(i j))"
}

test "a split or a join that can't be made says why" {
  count = each(Int.min_value(), -1, 0, 3, Int.max_value())
  expect after([:split([0], count)]) fails :bad_count([0], count)
  expect after([:split([0, 0], 1)]) fails :bad_count([0, 0], 1)
  expect after([:join([0, 0])]) fails :no_child([0, 0])
  expect after([:join([0])]) fails :several_children([0])
  expect after([:join([])]) fails :root_chain
  expect after([:update([], ["r", "s"]), :split([], 1)]) fails :root_chain
}

test "a split or a join of a node that isn't there names the whole path" {
  path = each<TreePath>([-1], [1], [0, 2], [0, 0, 0], [1, 0], [Int.max_value()])
  expect after([:split(path, 1)]) fails :no_node(path)
  expect after([:join(path)]) fails :no_node(path)
}

test "each reason says what's wrong" {
  expect "{Reason.root_chain}" == "the root can't be split or joined"
  expect "{Reason.bad_count([0], 3)}" == "the label at [0] can't be split after 3 of its values"
  expect "{Reason.no_child([0])}" == "the node at [0] has no child to be joined with"
  expect "{Reason.several_children([0])}"
    == "the node at [0] has several children, so it can't be joined"
}
