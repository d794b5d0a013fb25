import ./notation { parse, parse_view, show, show_view, translated }
import ./placement { Nesting, Policy, Side }
import ./tree { BadEdit, Edit, TreePath }
import ./view_edits { edited }

fn inserts(paths: [TreePath]) -> List<ViewEdit<Text>> {
  List.filled_by(paths.size, step => ViewEdit<Text>.insert(paths[step], parse_view("{step}")))
}

// The same as edits of a plain tree, which are made one at a time.
fn plain_inserts(paths: [TreePath]) -> List<Edit<List<Text>>> {
  List.filled_by(paths.size, step => Edit<List<Text>>.insert(paths[step], parse_view("{step}")))
}

test "a paste ends at an insert that isn't at the next position, or under the last row" {
  edits = inserts([[0], [1], [2], [2, 0], [2, 1], [3], [3], [4], [7]])
  expect show_view(edited(parse_view("r(a)"), edits)) == "r(0 1 2(3 4) 6 7 5 a 8)"

  nested = inserts([[0], [0, 0], [0, 0, 0], [0, 0], [1], [0, 2], [2], [3, 0]])
  expect show_view(edited(parse_view("r(a)"), nested)) == "r(0(3 1(2) 5) 4 6 a(7))"
}

test "inserts give the tree or the refusal that they do one at a time" {
  root = parse_view("r(a(b))")
  paths: List<TreePath> = [
    [],
    [-1],
    [0],
    [1],
    [2],
    [3],
    [0, 0],
    [0, 1],
    [0, 2],
    [1, 0],
    [1, 1],
    [1, 0, 0],
    [Int.max_value()],
    [Int.min_value()],
    [Int.max_value(), 0],
  ]
  for first in paths {
    for second in paths {
      for third in paths {
        places = [first, second, third]
        wanted = show_view(root.edited(plain_inserts(places))) catch problem { "{problem}" }
        actual = show_view(edited(root, inserts(places))) catch problem { "{problem}" }
        expect actual == wanted
      }
    }
  }
}

test "a paste over deleted rows goes where each policy says" {
  source = "r(~w(a) #h ~w(~w(b)) ~w(~w(c) #h))"
  emptied = "~w #h ~w(~w) ~w(~w #h)"
  (nesting, side, wanted) = each<(Nesting, Side, Text)>(
    (:innermost, :first, "r(~w #h ~w(~w(x y)) ~w(~w #h))"),
    (:innermost, :last, "r(~w #h ~w(~w) ~w(~w(x y) #h))"),
    (:outermost, :first, "r(x y {emptied})"),
    (:any_depth, :first, "r(x y {emptied})"),
    (:outermost, :last, "r({emptied} x y)"),
    (:any_depth, :last, "r({emptied} x y)"),
  )

  edits: List<ViewEdit<Text>> = [
    :delete([2]),
    :delete([1]),
    :delete([0]),
    :insert([0], parse_view("x")),
    :insert([1], parse_view("y")),
  ]
  done = translated(source, edits, Policy { nesting, side })
  expect show(done.source) == wanted and done.lost == []
}

test "a pasted row goes beside the last, after an insert under that one" {
  edits: List<ViewEdit<Text>> = [
    :insert([0], parse_view("y")),
    :insert([0, 0], parse_view("z")),
    :insert([1], parse_view("w")),
  ]
  (policy, wanted) = each<(Policy, Text)>(
    (Policy {}, "r(~w #h ~w(~w(y(z) w)))"),
    (Policy { nesting: :outermost }, "r(y(z) w ~w #h ~w(~w))"),
  )

  done = translated("r(~w #h ~w(~w))", edits, policy)
  expect show(done.source) == wanted and done.lost == []
}

test "a pasted row can be a chain, whose children go under its last node" {
  edits: List<ViewEdit<Text>> = [
    :insert([0], parse_view("+l/y")),
    :insert([0, 0], parse_view("z")),
    :insert([1], parse_view("w")),
  ]
  done = translated("r(~w #h)", edits)
  expect done.edits == [
    :insert([0, 0], parse("+l(y)")),
    :insert([0, 0, 0, 0], parse("z")),
    :insert([0, 1], parse("w")),
  ]
  expect show(done.source) == "r(~w(+l(y(z)) w) #h)" and done.lost == []
}

test "a deletion between two inserts can give the second a deeper place" {
  edits: List<ViewEdit<Text>> = [
    :insert([1], parse_view("x")),
    :delete([2]),
    :insert([2], parse_view("y")),
  ]
  done = translated("r(~w(a) b ~w(~w))", edits)
  expect show(done.source) == "r(~w(a x) ~w(~w(y)))" and done.lost == []
}

test "a split between two inserts doesn't leave the second in the first's place" {
  edits: List<ViewEdit<Text>> = [
    :insert([0, 0], parse_view("y")),
    :split([0], 1),
    :insert([0, 1], parse_view("z")),
  ]
  expect show(translated("r(+a(x))", edits).source) == "r(+a(x(y) z))"
}

test "a refusal in or after a paste names its own edit" {
  edits: List<ViewEdit<Text>> = [
    :insert([0], parse_view("x")),
    :insert([1], parse_view("y")),
    :insert([2], View<Text> { value: [] }),
    :delete([4]),
  ]
  expect translated("r(~w(a))", edits[..3]) fails :bad_label(2)
  expect translated("r(~w(a))", edits) fails :bad_edit(BadEdit { step: 3, reason: :no_node([4]) })
}
