import ./notation { parse, show }

fn after(edits: [Edit<Text>]) -> Text { show(parse("r(a b(c d) e)").edited(edits)) }

test "an inserted subtree has the path that the edit names" {
  expect after([:insert([0], parse("x(y)"))]) == "r(x(y) a b(c d) e)"
  expect after([:insert([1, 2], parse("x"))]) == "r(a b(c d x) e)"
  expect after([:insert([2, 0], parse("x"))]) == "r(a b(c d) e(x))"
}

test "a move's target is read after its subtree is taken out" {
  expect after([:move([0], [2])]) == "r(b(c d) e a)"
  expect after([:move([0], [0, 1])]) == "r(b(c a d) e)"
  expect after([:move([1], [1, 0])]) == "r(a e(b(c d)))"
  expect after([:move([1], [1])]) == "r(a b(c d) e)"
}

test "an update keeps the children, and a deletion doesn't" {
  expect after([:update([1], "x"), :update([], "y")]) == "y(a x(c d) e)"
  expect after([:delete([1])]) == "r(a e)"
}

test "each edit sees the tree that the earlier ones left" {
  expect after([:delete([0]), :delete([0, 0])]) == "r(b(d) e)"
  expect after([:delete([0]), :delete([2])]) fails BadEdit { step: 1, reason: :no_node([2]) }
}

test "a path that leads nowhere is refused" {
  path = each<TreePath>([-1], [4], [0, 1], [3, 0], [-1, 0], [Int.max_value()], [Int.min_value()])
  expect parse("r(a b(c d) e)").get(path) is none
  expect refusal(:delete(path)) == :no_node(path)
  expect refusal(:update(path, "x")) == :no_node(path)
  expect refusal(:move(path, [0])) == :no_node(path)
  expect refusal(:insert(path, parse("x"))) == :no_place(path)
  expect refusal(:move([1, 0], path)) == :no_place(path)
}

test "the root stays the root" {
  expect refusal(:delete([])) == :root
  expect refusal(:move([], [0])) == :root
  expect refusal(:move([0], [])) == :no_place([])
  expect refusal(:insert([], parse("x"))) == :no_place([])
}

fn refusal(change: Edit<Text>) -> Reason? {
  _ = after([change]) catch e { return e.reason }
  none
}
