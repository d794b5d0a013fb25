import ./notation { by_prefix, parse, parse_view, show, show_view }

test "a node of the view leads back to the source nodes that it stands for" {
  source = parse("r(#h ~w(a ~x(b)) +c(#i ~y(+d(e(#j f)))) +g)")
  expect show_view(view(source, by_prefix)) == "r(a b +c/+d/e(f) +g)"
  expect source_paths(source, by_prefix, []) == [[]]
  expect source_paths(source, by_prefix, [0]) == [[1, 0]]
  expect source_paths(source, by_prefix, [1]) == [[1, 1, 0]]
  expect source_paths(source, by_prefix, [2]) == [[2], [2, 1, 0], [2, 1, 0, 0]]
  expect source_paths(source, by_prefix, [2, 0]) == [[2, 1, 0, 0, 1]]
  expect source_paths(source, by_prefix, [3]) == [[3]]
}

test "a path that isn't in the view leads nowhere" {
  path = each<TreePath>([2], [-1], [0, 0], [1, 0], [Int.min_value()], [Int.max_value()])
  expect source_paths(parse("r(#h a(#i) +b(c))"), by_prefix, path) is none
}

test "many paths are looked up in turn, with repeats and those that aren't in the view" {
  source = parse("r(#h ~w(a +l(#h b)) c)")
  expect source_paths_of_each(source, by_prefix, [[2], [1], [3], [], [1]])
    == [[[2]], [[1, 1], [1, 1, 1]], none, [[]], [[1, 1], [1, 1, 1]]]
  expect source_paths_of_each(source, by_prefix, []) == []
}

fn translated(
  source: Str,
  edits: [ViewEdit<Text>],
  policy: Policy = Policy {},
) -> Translation<Text> {
  translate(parse(source), by_prefix, edits, policy)
}

test "an empty edit leaves the source identical" {
  source = parse("r(#h ~w +a(~x(b)) +c)")
  expect translate(source, by_prefix, [])
    == Translation { edits: [], source, view: view(source, by_prefix), lost: [] }
}

test "a translation has the source's edits, the new trees and what was lost" {
  source = "r(#h ~w(a b(#i)) c)"
  edits: List<ViewEdit<Text>> = [:move([0], [2]), :delete([0]), :update([], ["s"])]
  done = translated(source, edits, Policy { nesting: :outermost })
  expect done.edits == [:move([1, 0], [3]), :delete([1, 0]), :update([], "s")]
  expect show(done.source) == "s(#h ~w c a)" and show_view(done.view) == "s(c a)"
  expect done.lost == [Lost { step: 1, path: [1, 0, 0], node: parse("#i") }]
}

test "a hidden node that's moved out first isn't lost" {
  done = translated("r(a(#h b(#i)))", [:move([0, 0], [1]), :delete([0])])
  expect show(done.source) == "r(b(#i))" and done.lost.map(lost => lost.node.value) == ["#h"]
}

test "each loss has its own step, and the path that it had just then, even among equal values" {
  source = "r(#h a(#h) ~w(a(#h #h(#h))) a(#h))"
  edits: List<ViewEdit<Text>> = [
    :delete([0]),
    :move([1], [0, 0]),
    :insert([0], parse_view("a")),
    :delete([1]),
  ]
  done = translated(source, edits, Policy { nesting: :outermost })
  expect show(done.source) == "r(a #h ~w)"
  expect done.lost.map(lost => "{lost.step}: {show(lost.node)} at {lost.path}")
    == ["0: #h at [1, 0]", "3: #h at [2, 0, 0, 0]", "3: #h at [2, 0, 1]", "3: #h(#h) at [2, 0, 2]"]
}

test "a path that's only in the source is refused" {
  expect translated("r(a #h)", [:update([0], ["b"]), :delete([1])]) fails :bad_edit(BadEdit {
    step: 1,
    reason: :no_node([1]),
  })
}

test "a label can't be empty, or change its size" {
  empty = View<Text> { value: [] }
  expect translated("r", [:insert([0], empty)]) fails :bad_label(0)
  above_empty = View<Text> { value: ["a"], children: [empty] }
  expect translated("r", [:insert([0], above_empty)]) fails :bad_label(0)
  expect translated("r(a)", [:update([0], ["b"]), :update([0], [])]) fails :bad_label(1)
  expect translated("r(+a(b))", [:update([0], ["b"])]) fails :bad_label(0)
  expect translated("r(a)", [:update([0], ["+b", "a"])]) fails :bad_label(0)
  expect translated("r(a)", [:update([], ["+b", "r"])]) fails :bad_label(0)
}

test "a value that wouldn't be seen is refused" {
  value: Text = each("#x", "~x")
  expect translated("r(a(b))", [:insert([0, 1], parse_view(value))]) fails :view_differs([0])
  expect translated("r(a(b))", [:update([0, 0], [value])]) fails :view_differs([0])
}

test "a chain that wouldn't collapse is refused" {
  expect translated("r", [:insert([0], parse_view("a/b"))]) fails :view_differs([0])
  expect translated("r(+a(b))", [:update([0], ["a", "b"])]) fails :view_differs([0])
}

test "an edit that would collapse another chain is refused" {
  expect translated("r(x +a(b c))", [:delete([1, 0])]) fails :view_differs([1])
  expect translated("r(x +a(b c))", [:move([1, 0], [0])]) fails :view_differs([2])
  expect translated("r(+a)", [:insert([0, 0], parse_view("b"))]) fails :view_differs([0])
  expect translated("r(a(b))", [:update([0], ["+a"])]) fails :view_differs([0])
}

test "only the last view has to be one that a source can have" {
  expect show(translated("r(+a(#h b c))", [:delete([0, 0]), :delete([0, 0])]).source) == "r(+a(#h))"
  done = translated("r(+a)", [:insert([0, 0], parse_view("b")), :insert([0, 1], parse_view("c"))])
  expect show(done.source) == "r(+a(b c))"
}

fn hide_empty_groups(node: Tree<Text>) -> Role {
  if node.value == "group" and node.children.is_empty() { :hidden } else { :shown }
}

test "an edit that changes an ancestor's role is refused" {
  source = parse("r(group(a b))")
  expect show(translate(source, hide_empty_groups, [:delete([0, 0])]).source) == "r(group(b))"
  expect translate(source, hide_empty_groups, [
    :delete([0, 0]),
    :delete([0, 0]),
  ]) fails :view_differs([])
}

test "a NaN in the tree doesn't stop it from being edited" {
  source = Tree { value: 0.0 / 0.0, children: [Tree { value: 1.0 }] }
  expect translate(source, _ => :shown, []).edits == []
  expect translate(source, _ => :shown, [:delete([0])]).edits == [:delete([0])]
}

// No Reading is equal to any other, or to itself.
data Reading { name: Text, level: F64 = F64.nan() }

fn readings(node: Tree<Text>) -> Tree<Reading> {
  Tree { value: Reading { name: node.value }, children: node.children.map(readings) }
}

fn names(node: Tree<Reading>) -> Tree<Text> {
  Tree { value: node.value.name, children: node.children.map(names) }
}

// A wrapper is shown while it has a hidden child, and is hidden while it's empty.
fn wrappers_by_children(node: Tree<Text>) -> Role {
  if by_prefix(node) != :dissolved { return by_prefix(node) }
  if node.children.is_empty() { return :hidden }
  if node.children.any(child => wrappers_by_children(child) == :hidden) { return :shown }
  :dissolved
}

fn after_readings(source: Str, change: ViewEdit<Reading>) -> Text {
  done = translate(readings(parse(source)), node => wrappers_by_children(names(node)), [change])
  show(names(done.source))
}

test "a NaN doesn't let a chain break in one place and collapse in another" {
  // The view would be r(a(+b/c)), and not r(a/+b(c)).
  label = [Reading { name: "a" }, Reading { name: "+b" }]
  added = View<Reading> { value: label, children: [Tree { value: [Reading { name: "c" }] }] }
  expect after_readings("r", :insert([0], added)) fails :view_differs([0])
}

test "a node with a NaN can't stand in for another" {
  // The view would be r(~w), and not r(#a).
  expect after_readings("r(~w(a))", :update([0], [Reading { name: "#a" }])) fails :view_differs(_)
}

test "a NaN doesn't refuse an edit that only changes the role of what isn't seen" {
  expect after_readings("r(~w(a) b)", :delete([0])) == "r(~w b)"
}

test "a refusal names the node that differs, and not one before it that holds a NaN" {
  expect after_readings("r(a +b(c d))", :delete([1, 0])) fails :view_differs([1])
}

test "an equal value can stand in for another, since the view is as edited" {
  // The new ~w is empty, so it's hidden, and that has the old one shown.
  done = translate(parse("r(~w(a))"), wrappers_by_children, [:update([0], ["~w"])])
  expect show(done.source) == "r(~w(~w))" and show_view(done.view) == "r(~w)"
}

test "a refusal says what's wrong" {
  expect "{Refusal.bad_edit(BadEdit { step: 2, reason: :no_place([0, 5]) })}"
    == "edit 2 was refused: a node can't be put at [0, 5]"
  expect "{Refusal.view_differs([1])}"
    == "the edits were refused: the source's view would differ at [1]"
}

test "a paste over deleted rows goes where each policy says" {
  source = "r(~w(a) #h ~w(~w(b)) ~w(~w(c) #h))"
  emptied = "~w #h ~w(~w) ~w(~w #h)"
  (nesting, side, wanted) = each<(Nesting, Side, Text)>(
    (:innermost, :first, "r(~w #h ~w(~w(x y)) ~w(~w #h))"),
    (:innermost, :last, "r(~w #h ~w(~w) ~w(~w(x y) #h))"),
    (:outermost, :first, "r(x y {emptied})"),
    (:any_depth, :first, "r(x y {emptied})"),
    (:outermost, :last, "r({emptied} x y)"),
    (:any_depth, :last, "r({emptied} x y)"),
  )

  edits: List<ViewEdit<Text>> = [
    :delete([2]),
    :delete([1]),
    :delete([0]),
    :insert([0], parse_view("x")),
    :insert([1], parse_view("y")),
  ]
  done = translated(source, edits, Policy { nesting, side })
  expect show(done.source) == wanted and done.lost == []
}

test "a deletion between two inserts can give the second a deeper place" {
  edits: List<ViewEdit<Text>> = [
    :insert([1], parse_view("x")),
    :delete([2]),
    :insert([2], parse_view("y")),
  ]
  done = translated("r(~w(a) b ~w(~w))", edits)
  expect show(done.source) == "r(~w(a x) ~w(~w(y)))" and done.lost == []
}

test "a refusal in or after a paste names its own edit" {
  edits: List<ViewEdit<Text>> = [
    :insert([0], parse_view("x")),
    :insert([1], parse_view("y")),
    :insert([2], View<Text> { value: [] }),
    :delete([4]),
  ]
  expect translated("r(~w(a))", edits[..3]) fails :bad_label(2)
  expect translated("r(~w(a))", edits) fails :bad_edit(BadEdit { step: 3, reason: :no_node([4]) })
}

test "an edit in a folder goes to the right place, however often the folder has moved" {
  edits: List<ViewEdit<Text>> = [
    :move([0], [1]),
    :insert([1, 2], parse_view("x")),
    :delete([1, 0]),
    :move([1], [0]),
    :insert([0, 1], parse_view("y")),
  ]
  done = translated("r(a(~w(b c) #h d) e)", edits)
  expect show(done.source) == "r(a(~w(c y x) #h d) e)" and done.lost == []
}

test "a pasted row goes beside the last, after an insert under that one" {
  edits: List<ViewEdit<Text>> = [
    :insert([0], parse_view("y")),
    :insert([0, 0], parse_view("z")),
    :insert([1], parse_view("w")),
  ]
  (policy, wanted) = each<(Policy, Text)>(
    (Policy {}, "r(~w #h ~w(~w(y(z) w)))"),
    (Policy { nesting: :outermost }, "r(y(z) w ~w #h ~w(~w))"),
  )

  done = translated("r(~w #h ~w(~w))", edits, policy)
  expect show(done.source) == wanted and done.lost == []
}

test "a join lets a deletion leave a folder with one child" {
  expect translated("r(+a(x y))", [:delete([0, 1])]) fails :view_differs([0])
  done = translated("r(+a(x y))", [:delete([0, 1]), :join([0])])
  expect done.edits == [:delete([0, 1])] and show_view(done.view) == "r(+a/x)" and done.lost == []
}

test "a split lets a node go in the middle of a chain, where the policy says" {
  source = "r(+a(~w(+b(x)) #h))"
  expect show_view(view(parse(source), by_prefix)) == "r(+a/+b/x)"
  edits: List<ViewEdit<Text>> = [:split([0], 1), :insert([0, 1], parse_view("y"))]
  done = translated(source, edits)
  expect show_view(done.view) == "r(+a(+b/x y))" and done.lost == []
  expect show(done.source) == "r(+a(~w(+b(x) y) #h))"
  expect show(translated(source, edits, Policy { nesting: :outermost, side: :last }).source)
    == "r(+a(~w(+b(x)) #h y))"
}

test "a chain's tail goes with only what's under its own first value" {
  done = translated("r(+a(#h +b(#i x)))", [:split([0], 1), :delete([0, 0])])
  expect done.edits == [:delete([0, 1])] and show(done.source) == "r(+a(#h))"
  expect done.lost == [Lost { step: 1, path: [0, 1, 0], node: parse("#i") }]
  expect show(translated("r(+a(~w(#h x)))", [:split([0], 1), :move([0, 0], [1])]).source)
    == "r(+a(~w(#h)) x)"
}

test "each part of a chain can be updated, with a label of its own size" {
  edits: List<ViewEdit<Text>> = [:split([0], 2), :update([0], ["+c", "d"]), :update([0, 0], ["y"])]
  expect show(translated("r(+a(+b(x)))", edits).source) == "r(+c(d(y)))"
  expect translated("r(+a(x))", [:split([0], 1), :update([0], ["+a", "x"])]) fails :bad_label(1)
  expect show(translated("r(a(x))", [:join([0]), :update([0], ["+a", "y"])]).source) == "r(+a(y))"
}

test "a split or a join that the roles don't bear out is refused" {
  expect translated("r(+a(+b(x)))", [:split([0], 1)]) fails :view_differs([0])
  expect translated("r(a(x))", [:join([0])]) fails :view_differs([0])
}

test "a split or a join that can't be made is a bad edit, which is reported before a bad label" {
  (change, reason) = each<(ViewEdit<Text>, Reason)>(
    (:split([0], 0), :bad_count([0], 0)),
    (:split([0], 3), :bad_count([0], 3)),
    (:join([0]), :no_child([0])),
    (:join([]), :root_chain),
  )

  expect translated("r(+a(+b(x)))", [change]) fails :bad_edit(BadEdit { step: 0, reason })
  expect completed("r(+a(+b(x)))", [change]) fails :bad_edit(BadEdit { step: 0, reason })
  expect translated("r(+a(+b(x)))", [:update([], []), change]) fails :bad_edit(BadEdit {
    step: 1,
    reason,
  })
}

test "a split between two inserts doesn't leave the second in the first's place" {
  edits: List<ViewEdit<Text>> = [
    :insert([0, 0], parse_view("y")),
    :split([0], 1),
    :insert([0, 1], parse_view("z")),
  ]
  expect show(translated("r(+a(x))", edits).source) == "r(+a(x(y) z))"
}

// Checks that the completed list translates in just the same way.
fn completed(source: Str, edits: [ViewEdit<Text>]) -> Completion<Text> {
  done = complete(parse(source), by_prefix, edits)
  again = translated(source, edits + done.added) catch refusal { panic("{refusal}") }
  expect again == done.translation
  done
}

test "completing a deletion joins the folder that it leaves with one child" {
  done = completed("r(+a(x y))", [:delete([0, 1])])
  expect done.added == [:join([0])] and done.translation.edits == [:delete([0, 1])]
  expect show_view(done.translation.view) == "r(+a/x)" and done.translation.lost == []
  expect completed("r(+a(x y))", [:delete([0, 1]), :join([0])]) == Completion { ..done, added: [] }
}

test "completing a move of a chain's tail joins it with its new folder" {
  done = completed("r(+a(#h +b(#i x)) +c)", [:split([0], 1), :move([0, 0], [1, 0])])
  expect done.added == [:join([1])] and done.translation.edits == [:move([0, 1], [1, 0])]
  expect show(done.translation.source) == "r(+a(#h) +c(+b(#i x)))"
  expect show_view(done.translation.view) == "r(+a +c/+b/x)" and done.translation.lost == []
}

test "a row's joins come before its split" {
  source = "r(+a(b(+c(x))))"
  expect show_view(view(parse(source), by_prefix)) == "r(+a/b(+c/x))"
  done = completed(source, [:update([0], ["+a", "+b"]), :update([0, 0], ["c", "x"])])
  expect done.added == [:join([0]), :split([0], 3)]
  expect done.translation.edits.size == 4
    and done.translation.edits.all(made => made is :update(_, _))
  expect show_view(done.translation.view) == "r(+a/+b/c(x))" and done.translation.lost == []
}

test "joins come depth first, from the top row down" {
  source = "r(+a(+b(x y) z) +c(+d(u) v))"
  expect show_view(view(parse(source), by_prefix)) == "r(+a(+b(x y) z) +c(+d/u v))"
  done = completed(source, [:delete([0, 0, 1]), :delete([0, 1]), :delete([1, 1])])
  expect done.added == [:join([0]), :join([0]), :join([1])]
  expect show_view(done.translation.view) == "r(+a/+b/x +c/+d/u)" and done.translation.lost == []
}

test "completing undoes a split that the roles don't bear out" {
  done = completed("r(+a(+b(x)))", [:split([0], 1)])
  expect done.added == [:join([0])] and done.translation.edits == []
  expect done.translation.source == parse("r(+a(+b(x)))") and done.translation.lost == []
}

test "what no splits and joins would mend gets the refusal of the list as it was given" {
  source = "r(+a(+b(x)))"
  unseen = ViewEdit<Text>.insert([1], parse_view("#h"))
  expect translated(source, [unseen]) fails :view_differs([])
  expect completed(source, [unseen]) fails :view_differs([])
  expect completed(source, [:update([0], ["x"])]) fails :bad_label(0)

  // A join would mend the first difference, but not the second.
  edits: List<ViewEdit<Text>> = [:delete([0, 1]), :insert([1, 0], parse_view("#h"))]
  expect completed("r(+a(x y) b)", edits) fails :view_differs([0])
}

fn shown_above_hidden(node: Tree<Text>) -> Role {
  if node.children.any(child => by_prefix(child) == :hidden) { :shown } else { by_prefix(node) }
}

test "completing goes by the roles that nodes have after the edits" {
  source = parse("r(+a(#h x y) +b(x y))")
  done = complete(source, shown_above_hidden, [:delete([0, 1]), :delete([1, 1])])
  expect done.added == [:join([1])] and show_view(done.translation.view) == "r(+a(x) +b/x)"
}

fn completed_readings(source: Str, change: ViewEdit<Reading>) -> List<ViewEdit<Reading>> {
  complete(readings(parse(source)), node => wrappers_by_children(names(node)), [change]).added
}

test "a NaN doesn't stop a list from being completed, or let one node stand in for another" {
  expect completed_readings("r(a +b(c d))", :delete([1, 0])) == [:join([1])]
  expect completed_readings("r(+a(~w(b) c))", :delete([0, 0])) == [:join([0])]
  expect completed_readings("r(~w(a))", :update([0], [Reading { name: "#a" }])) fails :view_differs(
    _
  )
}

const dropping = Policy { drops_emptied_wrappers: true }

// Checks the source edits and the source that a list gives when emptied wrappers are dropped.
fn check_dropping(source: Str, edits: [ViewEdit<Text>], made: [Edit<Text>], left: Str) {
  done = translated(source, edits, dropping)
  expect done.edits == made and show(done.source) == left and done.lost == []
}

test "a wrapper goes with its last row, if the policy says so" {
  check_dropping("r(~w(a) b)", [:delete([0])], [:delete([0, 0]), :delete([0])], "r(b)")
  expect show(translated("r(~w(a) b)", [:delete([0])]).source) == "r(~w b)"
}

test "one edit drops all the wrappers that are left empty" {
  check_dropping(
    "r(~w(~w(a)) ~w(~w(b) c))",
    [:delete([0]), :delete([0])],
    [:delete([0, 0, 0]), :delete([0]), :delete([0, 0, 0]), :delete([0, 0])],
    "r(~w(c))",
  )
}

test "a move drops a wrapper by the path that it has afterward" {
  check_dropping(
    "r(~w(a) ~w(b c))",
    [:move([0], [1])],
    [:move([0, 0], [1, 1]), :delete([0])],
    "r(~w(b a c))",
  )
  check_dropping("r(b ~w(a))", [:move([1], [0])], [:move([1, 0], [0]), :delete([2])], "r(a b)")
}

test "a moved row chooses its place before the wrapper goes" {
  check_dropping(
    "r(~w(a) b(~w(c)))",
    [:move([0], [0, 1])],
    [:move([0, 0], [1, 0, 1]), :delete([0])],
    "r(b(~w(c a)))",
  )
}

test "a wrapper that was empty already stays, unless one around it goes" {
  check_dropping("r(~w a ~w(b))", [:delete([0])], [:delete([1])], "r(~w ~w(b))")
  check_dropping("r(~w a ~w(b))", [:move([1], [1])], [], "r(~w a ~w(b))")
  check_dropping("r(~w(~w a))", [:delete([0])], [:delete([0, 1]), :delete([0])], "r")
}

test "a later edit finds the wrapper gone" {
  edits: List<ViewEdit<Text>> = [:delete([1]), :insert([1], parse_view("x"))]
  check_dropping(
    "r(a ~w(b) c)",
    edits,
    [:delete([1, 0]), :delete([1]), :insert([1], parse("x"))],
    "r(a x c)",
  )
  expect show(translated("r(a ~w(b) c)", edits).source) == "r(a ~w(x) c)"
}

test "completing drops wrappers too, and a merged node never goes" {
  done = complete(parse("r(+a(x ~w(y)))"), by_prefix, [:delete([0, 1])], dropping)
  expect done.added == [:join([0])] and done.translation.lost == []
  expect done.translation.edits == [:delete([0, 1, 0]), :delete([0, 1])]
  expect show(done.translation.source) == "r(+a(x))"
  check_dropping(
    "r(+a(~w(x)))",
    [:split([0], 1), :delete([0, 0])],
    [:delete([0, 0, 0]), :delete([0, 0])],
    "r(+a)",
  )
}

fn groups_show_when_empty(node: Tree<Text>) -> Role {
  if node.value == "group" and not node.children.is_empty() { :dissolved } else { :shown }
}

test "a wrapper that would be shown once it's empty is dropped, and not refused" {
  source = parse("r(group(a) b)")
  done = translate(source, groups_show_when_empty, [:delete([0])], dropping)
  expect show(done.source) == "r(b)" and done.lost == []
  expect translate(source, groups_show_when_empty, [:delete([0])]) fails :view_differs([])
}

test "a wrapper that holds a hidden node stays, since that node mustn't be lost" {
  check_dropping("r(~w(#h a))", [:delete([0])], [:delete([0, 1])], "r(~w(#h))")
  check_dropping("r(~w(a ~w(#h)) b)", [:move([0], [1])], [:move([0, 0], [2])], "r(~w(~w(#h)) b a)")
  check_dropping(
    "r(~w(~w(a) #h))",
    [:delete([0])],
    [:delete([0, 0, 0]), :delete([0, 0])],
    "r(~w(#h))",
  )
}

test "a hidden node that goes with the row doesn't keep the wrapper" {
  done = translated("r(~w(a(#h)))", [:delete([0])], dropping)
  expect done.edits == [:delete([0, 0]), :delete([0])]
  expect done.lost == [Lost { step: 0, path: [0, 0, 0], node: parse("#h") }]
}

test "the root never goes, whatever its role" {
  check_dropping("~w(~w(a))", [:delete([0])], [:delete([0, 0]), :delete([0])], "~w")
}
