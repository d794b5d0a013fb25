// Splits and joins chains, by hand and then by completing a list.
import treeview { BadEdit, Completion, Lost, Policy, Reason, Role, Tree, ViewEdit, complete, view }
import ../notation { by_prefix, parse, parse_view, show, show_view, translated }

test "a join lets a deletion leave a folder with one child" {
  expect translated("r(+a(x y))", [:delete([0, 1])]) fails :view_differs([0])
  done = translated("r(+a(x y))", [:delete([0, 1]), :join([0])])
  expect done.edits == [:delete([0, 1])] and show_view(done.view) == "r(+a/x)" and done.lost == []
}

test "a split lets a node go in the middle of a chain, where the policy says" {
  source = "r(+a(~w(+b(x)) #h))"
  expect show_view(view(parse(source), by_prefix)) == "r(+a/+b/x)"
  edits: List<ViewEdit<Text>> = [:split([0], 1), :insert([0, 1], parse_view("y"))]
  done = translated(source, edits)
  expect show_view(done.view) == "r(+a(+b/x y))" and done.lost == []
  expect show(done.source) == "r(+a(~w(+b(x) y) #h))"
  expect show(translated(source, edits, Policy { nesting: :outermost, side: :last }).source)
    == "r(+a(~w(+b(x)) #h y))"
}

test "a chain's tail goes with only what's under its own first value" {
  done = translated("r(+a(#h +b(#i x)))", [:split([0], 1), :delete([0, 0])])
  expect done.edits == [:delete([0, 1])] and show(done.source) == "r(+a(#h))"
  expect done.lost == [Lost { step: 1, path: [0, 1, 0], node: parse("#i") }]
  expect show(translated("r(+a(~w(#h x)))", [:split([0], 1), :move([0, 0], [1])]).source)
    == "r(+a(~w(#h)) x)"
}

test "each part of a chain can be updated, with a label of its own size" {
  edits: List<ViewEdit<Text>> = [:split([0], 2), :update([0], ["+c", "d"]), :update([0, 0], ["y"])]
  expect show(translated("r(+a(+b(x)))", edits).source) == "r(+c(d(y)))"
  expect translated("r(+a(x))", [:split([0], 1), :update([0], ["+a", "x"])]) fails :bad_label(1)
  expect show(translated("r(a(x))", [:join([0]), :update([0], ["+a", "y"])]).source) == "r(+a(y))"
}

test "a split or a join that the roles don't bear out is refused" {
  expect translated("r(+a(+b(x)))", [:split([0], 1)]) fails :view_differs([0])
  expect translated("r(a(x))", [:join([0])]) fails :view_differs([0])
}

test "a split or a join that can't be made is a bad edit, which is reported before a bad label" {
  (change, reason) = each<(ViewEdit<Text>, Reason)>(
    (:split([0], 0), :bad_count([0], 0)),
    (:split([0], 3), :bad_count([0], 3)),
    (:join([0]), :no_child([0])),
    (:join([]), :root_chain),
  )

  expect translated("r(+a(+b(x)))", [change]) fails :bad_edit(BadEdit { step: 0, reason })
  expect completed("r(+a(+b(x)))", [change]) fails :bad_edit(BadEdit { step: 0, reason })
  expect translated("r(+a(+b(x)))", [:update([], []), change]) fails :bad_edit(BadEdit {
    step: 1,
    reason,
  })
}

// Checks that the completed list translates in just the same way.
fn completed(source: Str, edits: [ViewEdit<Text>]) -> Completion<Text> {
  done = complete(parse(source), by_prefix, edits)
  again = translated(source, edits + done.added) catch refusal { panic("{refusal}") }
  expect again == done.translation
  done
}

test "completing a deletion joins the folder that it leaves with one child" {
  done = completed("r(+a(x y))", [:delete([0, 1])])
  expect done.added == [:join([0])] and done.translation.edits == [:delete([0, 1])]
  expect show_view(done.translation.view) == "r(+a/x)" and done.translation.lost == []
  expect completed("r(+a(x y))", [:delete([0, 1]), :join([0])]) == Completion { ..done, added: [] }
}

test "completing a move of a chain's tail joins it with its new folder" {
  done = completed("r(+a(#h +b(#i x)) +c)", [:split([0], 1), :move([0, 0], [1, 0])])
  expect done.added == [:join([1])] and done.translation.edits == [:move([0, 1], [1, 0])]
  expect show(done.translation.source) == "r(+a(#h) +c(+b(#i x)))"
  expect show_view(done.translation.view) == "r(+a +c/+b/x)" and done.translation.lost == []
}

test "a row's joins come before its split" {
  source = "r(+a(b(+c(x))))"
  expect show_view(view(parse(source), by_prefix)) == "r(+a/b(+c/x))"
  done = completed(source, [:update([0], ["+a", "+b"]), :update([0, 0], ["c", "x"])])
  expect done.added == [:join([0]), :split([0], 3)]
  expect done.translation.edits.size == 4
    and done.translation.edits.all(made => made is :update(_, _))
  expect show_view(done.translation.view) == "r(+a/+b/c(x))" and done.translation.lost == []
}

test "joins come depth first, from the top row down" {
  source = "r(+a(+b(x y) z) +c(+d(u) v))"
  expect show_view(view(parse(source), by_prefix)) == "r(+a(+b(x y) z) +c(+d/u v))"
  done = completed(source, [:delete([0, 0, 1]), :delete([0, 1]), :delete([1, 1])])
  expect done.added == [:join([0]), :join([0]), :join([1])]
  expect show_view(done.translation.view) == "r(+a/+b/x +c/+d/u)" and done.translation.lost == []
}

test "completing undoes a split that the roles don't bear out" {
  done = completed("r(+a(+b(x)))", [:split([0], 1)])
  expect done.added == [:join([0])] and done.translation.edits == []
  expect done.translation.source == parse("r(+a(+b(x)))") and done.translation.lost == []
}

test "what no splits and joins would mend gets the refusal of the list as it was given" {
  source = "r(+a(+b(x)))"
  unseen = ViewEdit<Text>.insert([1], parse_view("#h"))
  expect translated(source, [unseen]) fails :view_differs([])
  expect completed(source, [unseen]) fails :view_differs([])
  expect completed(source, [:update([0], ["x"])]) fails :bad_label(0)

  // A join would mend the first difference, but not the second.
  edits: List<ViewEdit<Text>> = [:delete([0, 1]), :insert([1, 0], parse_view("#h"))]
  expect completed("r(+a(x y) b)", edits) fails :view_differs([0])
}

test "completing doesn't mend a bad edit, even one that an earlier split would have" {
  expect completed("r(+l(x))", [:delete([0, 0])]) fails :bad_edit(BadEdit {
    step: 0,
    reason: :no_node([0, 0]),
  })

  done = completed("r(+l(x))", [:split([0], 1), :delete([0, 0])])
  expect done.added == [] and show(done.translation.source) == "r(+l)"
  expect done.translation.lost == []
}

fn shown_above_hidden(node: Tree<Text>) -> Role {
  if node.children.any(child => by_prefix(child) == :hidden) { :shown } else { by_prefix(node) }
}

test "completing goes by the roles that nodes have after the edits" {
  source = parse("r(+a(#h x y) +b(x y))")
  done = complete(source, shown_above_hidden, [:delete([0, 1]), :delete([1, 1])])
  expect done.added == [:join([1])] and show_view(done.translation.view) == "r(+a(x) +b/x)"
}
