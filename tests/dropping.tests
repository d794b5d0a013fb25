// Takes rows out of wrappers, under a policy that drops the ones that are left empty.
import treeview { Edit, Lost, Policy, Role, Tree, ViewEdit, complete, translate }
import ../notation { by_prefix, parse, parse_view, show, translated }

const dropping = Policy { drops_emptied_wrappers: true }

// Checks the source edits and the source that a list gives when emptied wrappers are dropped.
fn check_dropping(source: Str, edits: [ViewEdit<Text>], made: [Edit<Text>], left: Str) {
  done = translated(source, edits, dropping)
  expect done.edits == made and show(done.source) == left and done.lost == []
}

test "a wrapper goes with its last row, if the policy says so" {
  check_dropping("r(~w(a) b)", [:delete([0])], [:delete([0, 0]), :delete([0])], "r(b)")
  expect show(translated("r(~w(a) b)", [:delete([0])]).source) == "r(~w b)"
}

test "one edit drops all the wrappers that are left empty" {
  check_dropping(
    "r(~w(~w(a)) ~w(~w(b) c))",
    [:delete([0]), :delete([0])],
    [:delete([0, 0, 0]), :delete([0]), :delete([0, 0, 0]), :delete([0, 0])],
    "r(~w(c))",
  )
}

test "a move drops a wrapper by the path that it has afterward" {
  check_dropping(
    "r(~w(a) ~w(b c))",
    [:move([0], [1])],
    [:move([0, 0], [1, 1]), :delete([0])],
    "r(~w(b a c))",
  )
  check_dropping("r(b ~w(a))", [:move([1], [0])], [:move([1, 0], [0]), :delete([2])], "r(a b)")
}

test "a moved row chooses its place before the wrapper goes" {
  check_dropping(
    "r(~w(a) b(~w(c)))",
    [:move([0], [0, 1])],
    [:move([0, 0], [1, 0, 1]), :delete([0])],
    "r(b(~w(c a)))",
  )
}

test "a wrapper that was empty already stays, unless one around it goes" {
  check_dropping("r(~w a ~w(b))", [:delete([0])], [:delete([1])], "r(~w ~w(b))")
  check_dropping("r(~w a ~w(b))", [:move([1], [1])], [], "r(~w a ~w(b))")
  check_dropping("r(~w(~w a))", [:delete([0])], [:delete([0, 1]), :delete([0])], "r")
}

test "a later edit finds the wrapper gone" {
  edits: List<ViewEdit<Text>> = [:delete([1]), :insert([1], parse_view("x"))]
  check_dropping(
    "r(a ~w(b) c)",
    edits,
    [:delete([1, 0]), :delete([1]), :insert([1], parse("x"))],
    "r(a x c)",
  )
  expect show(translated("r(a ~w(b) c)", edits).source) == "r(a ~w(x) c)"
}

test "completing drops wrappers too, and a merged node never goes" {
  done = complete(parse("r(+a(x ~w(y)))"), by_prefix, [:delete([0, 1])], dropping)
  expect done.added == [:join([0])] and done.translation.lost == []
  expect done.translation.edits == [:delete([0, 1, 0]), :delete([0, 1])]
  expect show(done.translation.source) == "r(+a(x))"
  check_dropping(
    "r(+a(~w(x)))",
    [:split([0], 1), :delete([0, 0])],
    [:delete([0, 0, 0]), :delete([0, 0])],
    "r(+a)",
  )
}

fn groups_show_when_empty(node: Tree<Text>) -> Role {
  if node.value == "group" and not node.children.is_empty() { :dissolved } else { :shown }
}

test "a wrapper that would be shown once it's empty is dropped, and not refused" {
  source = parse("r(group(a) b)")
  done = translate(source, groups_show_when_empty, [:delete([0])], dropping)
  expect show(done.source) == "r(b)" and done.lost == []
  expect translate(source, groups_show_when_empty, [:delete([0])]) fails :view_differs([])
}

fn dissolve_pairs(node: Tree<Text>) -> Role {
  if node.value == "pair" and node.children.size == 2 { :dissolved } else { :shown }
}

test "a wrapper is dropped by the role that it had in the source that was passed in" {
  source = parse("r(pair(a b))")
  done = translate(source, dissolve_pairs, [:delete([0]), :delete([0])], dropping)
  expect done.edits == [:delete([0, 0]), :delete([0, 0]), :delete([0])]
  expect show(done.source) == "r" and done.lost == []
  expect translate(source, dissolve_pairs, [:delete([0])], dropping) fails :view_differs([0])
}

test "a wrapper that holds a hidden node stays, since that node mustn't be lost" {
  check_dropping("r(~w(#h a))", [:delete([0])], [:delete([0, 1])], "r(~w(#h))")
  check_dropping("r(~w(a ~w(#h)) b)", [:move([0], [1])], [:move([0, 0], [2])], "r(~w(~w(#h)) b a)")
  check_dropping(
    "r(~w(~w(a) #h))",
    [:delete([0])],
    [:delete([0, 0, 0]), :delete([0, 0])],
    "r(~w(#h))",
  )
}

test "a new row can land in a wrapper that stayed for its hidden node" {
  check_dropping(
    "r(a ~w(#h b) c)",
    [:delete([1]), :insert([1], parse_view("x"))],
    [:delete([1, 1]), :insert([1, 0], parse("x"))],
    "r(a ~w(x #h) c)",
  )
}

test "a hidden node that goes with the row doesn't keep the wrapper" {
  done = translated("r(~w(a(#h)))", [:delete([0])], dropping)
  expect done.edits == [:delete([0, 0]), :delete([0])]
  expect done.lost == [Lost { step: 0, path: [0, 0, 0], node: parse("#h") }]
}

test "the root never goes, whatever its role" {
  check_dropping("~w(~w(a))", [:delete([0])], [:delete([0, 0]), :delete([0])], "~w")
}
