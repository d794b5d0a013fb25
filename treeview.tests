// Looks up rows, and translates or refuses lists of edits. Pastes are tested in pastes.tests, and
// chains, dropping wrappers and NaNs each have a file in tests/.
import ./notation { by_prefix, parse, parse_view, show, show_view, translated }

test "a node of the view leads back to the source nodes that it stands for" {
  source = parse("r(#h ~w(a ~x(b)) +c(#i ~y(+d(e(#j f)))) +g)")
  expect show_view(view(source, by_prefix)) == "r(a b +c/+d/e(f) +g)"
  expect source_paths(source, by_prefix, []) == [[]]
  expect source_paths(source, by_prefix, [0]) == [[1, 0]]
  expect source_paths(source, by_prefix, [1]) == [[1, 1, 0]]
  expect source_paths(source, by_prefix, [2]) == [[2], [2, 1, 0], [2, 1, 0, 0]]
  expect source_paths(source, by_prefix, [2, 0]) == [[2, 1, 0, 0, 1]]
  expect source_paths(source, by_prefix, [3]) == [[3]]
}

test "a path that isn't in the view leads nowhere" {
  path = each<TreePath>([2], [-1], [0, 0], [1, 0], [Int.min_value()], [Int.max_value()])
  expect source_paths(parse("r(#h a(#i) +b(c))"), by_prefix, path) is none
}

test "many paths are looked up in turn, with repeats and those that aren't in the view" {
  source = parse("r(#h ~w(a +l(#h b)) c)")
  expect source_paths_of_each(source, by_prefix, [[2], [1], [3], [], [1]])
    == [[[2]], [[1, 1], [1, 1, 1]], none, [[]], [[1, 1], [1, 1, 1]]]
  expect source_paths_of_each(source, by_prefix, []) == []
}

test "an empty edit leaves the source identical" {
  source = parse("r(#h ~w +a(~x(b)) +c)")
  expect translate(source, by_prefix, [])
    == Translation { edits: [], source, view: view(source, by_prefix), lost: [] }
}

test "a translation has the source's edits, the new trees and what was lost" {
  source = "r(#h ~w(a b(#i)) c)"
  edits: List<ViewEdit<Text>> = [:move([0], [2]), :delete([0]), :update([], ["s"])]
  done = translated(source, edits, Policy { nesting: :outermost })
  expect done.edits == [:move([1, 0], [3]), :delete([1, 0]), :update([], "s")]
  expect show(done.source) == "s(#h ~w c a)" and show_view(done.view) == "s(c a)"
  expect done.lost == [Lost { step: 1, path: [1, 0, 0], node: parse("#i") }]
}

test "a hidden node that's moved out first isn't lost" {
  done = translated("r(a(#h b(#i)))", [:move([0, 0], [1]), :delete([0])])
  expect show(done.source) == "r(b(#i))" and done.lost.map(lost => lost.node.value) == ["#h"]
}

test "each loss has its own step, and the path that it had just then, even among equal values" {
  source = "r(#h a(#h) ~w(a(#h #h(#h))) a(#h))"
  edits: List<ViewEdit<Text>> = [
    :delete([0]),
    :move([1], [0, 0]),
    :insert([0], parse_view("a")),
    :delete([1]),
  ]
  done = translated(source, edits, Policy { nesting: :outermost })
  expect show(done.source) == "r(a #h ~w)"
  expect done.lost.map(lost => "{lost.step}: {show(lost.node)} at {lost.path}")
    == ["0: #h at [1, 0]", "3: #h at [2, 0, 0, 0]", "3: #h at [2, 0, 1]", "3: #h(#h) at [2, 0, 2]"]
}

test "an edit in a folder goes to the right place, however often the folder has moved" {
  edits: List<ViewEdit<Text>> = [
    :move([0], [1]),
    :insert([1, 2], parse_view("x")),
    :delete([1, 0]),
    :move([1], [0]),
    :insert([0, 1], parse_view("y")),
  ]
  done = translated("r(a(~w(b c) #h d) e)", edits)
  expect show(done.source) == "r(a(~w(c y x) #h d) e)" and done.lost == []
}

test "an update sets each value of its label, even one that's equal to the old value" {
  expect translated("r(+l(#h b))", [:update([0], ["+l", "b"])]).edits
    == [:update([0], "+l"), :update([0, 1], "b")]

  zero = Tree { value: 1.0, children: [Tree { value: 0.0 }] }
  done = translate(zero, _ => :shown, [:update([0], [-0.0])])
  expect done.edits.size == 1 and done.source.children[0].value.bits() == (-0.0).bits()
  expect done.source.children[0].value.bits() != (0.0).bits() and done.lost == []
}

fn refuses_to_classify(node: Tree<Text>) -> Role {
  if node.value is "r" | "secret" { panic("{node.value} was classified") }
  by_prefix(node)
}

test "no role is asked for the root, or for what's under a hidden node" {
  source = parse("r(#h(secret) a(#h(secret)))")
  done = translate(source, refuses_to_classify, [:delete([0])])
  expect show(done.source) == "r(#h(secret))"
  expect done.lost == [Lost { step: 0, path: [1, 0], node: parse("#h(secret)") }]
  expect source_paths_of_each(source, refuses_to_classify, [[0], [0, 0]]) == [[[1]], none]
}

test "a path that's only in the source is refused" {
  expect translated("r(a #h)", [:update([0], ["b"]), :delete([1])]) fails :bad_edit(BadEdit {
    step: 1,
    reason: :no_node([1]),
  })
}

test "a label can't be empty, or change its size" {
  empty = View<Text> { value: [] }
  expect translated("r", [:insert([0], empty)]) fails :bad_label(0)
  above_empty = View<Text> { value: ["a"], children: [empty] }
  expect translated("r", [:insert([0], above_empty)]) fails :bad_label(0)
  expect translated("r(a)", [:update([0], ["b"]), :update([0], [])]) fails :bad_label(1)
  expect translated("r(+a(b))", [:update([0], ["b"])]) fails :bad_label(0)
  expect translated("r(a)", [:update([0], ["+b", "a"])]) fails :bad_label(0)
  expect translated("r(a)", [:update([], ["+b", "r"])]) fails :bad_label(0)
}

test "editing the view alone doesn't check labels" {
  label = each<Label<Text>>([], ["b", "c"])
  expect edited_view(parse_view("r(a)"), [:update([0], label)]).children[0].value == label
  expect translated("r(a)", [:update([0], label)]) fails :bad_label(0)
}

test "a value that wouldn't be seen is refused" {
  value: Text = each("#x", "~x")
  expect translated("r(a(b))", [:insert([0, 1], parse_view(value))]) fails :view_differs([0])
  expect translated("r(a(b))", [:update([0, 0], [value])]) fails :view_differs([0])
}

test "a chain that wouldn't collapse is refused" {
  expect translated("r", [:insert([0], parse_view("a/b"))]) fails :view_differs([0])
  expect translated("r(+a(b))", [:update([0], ["a", "b"])]) fails :view_differs([0])
}

test "an edit that would collapse another chain is refused" {
  expect translated("r(x +a(b c))", [:delete([1, 0])]) fails :view_differs([1])
  expect translated("r(x +a(b c))", [:move([1, 0], [0])]) fails :view_differs([2])
  expect translated("r(+a)", [:insert([0, 0], parse_view("b"))]) fails :view_differs([0])
  expect translated("r(a(b))", [:update([0], ["+a"])]) fails :view_differs([0])
}

test "only the last view has to be one that a source can have" {
  expect show(translated("r(+a(#h b c))", [:delete([0, 0]), :delete([0, 0])]).source) == "r(+a(#h))"
  done = translated("r(+a)", [:insert([0, 0], parse_view("b")), :insert([0, 1], parse_view("c"))])
  expect show(done.source) == "r(+a(b c))"
}

fn hide_empty_groups(node: Tree<Text>) -> Role {
  if node.value == "group" and node.children.is_empty() { :hidden } else { :shown }
}

test "an edit that changes an ancestor's role is refused" {
  source = parse("r(group(a b))")
  expect show(translate(source, hide_empty_groups, [:delete([0, 0])]).source) == "r(group(b))"
  expect translate(source, hide_empty_groups, [
    :delete([0, 0]),
    :delete([0, 0]),
  ]) fails :view_differs([])
}

fn dissolve_lone_groups(node: Tree<Text>) -> Role {
  if node.value == "one" and node.children.size == 1 { :dissolved } else { :shown }
}

test "no other place is tried when the policy's gives the wrong view" {
  source = parse("r(one(a))")
  edits: List<ViewEdit<Text>> = [:insert([1], parse_view("x"))]
  expect translate(source, dissolve_lone_groups, edits) fails :view_differs([])
  done = translate(source, dissolve_lone_groups, edits, Policy { nesting: :outermost })
  expect show(done.source) == "r(one(a) x)" and done.lost == []
}

test "a refusal says what's wrong" {
  expect "{Refusal.bad_edit(BadEdit { step: 2, reason: :no_place([0, 5]) })}"
    == "edit 2 was refused: a node can't be put at [0, 5]"
  expect "{Refusal.view_differs([1])}"
    == "the edits were refused: the source's view would differ at [1]"
}
