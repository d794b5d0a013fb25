import ./notation { by_prefix, parse, show_view }

test "a node of the view leads back to the source nodes that it stands for" {
  source = parse("r(#h ~w(a ~x(b)) +c(#i ~y(+d(e(#j f)))) +g)")
  expect show_view(view(source, by_prefix)) == "r(a b +c/+d/e(f) +g)"
  expect source_paths(source, by_prefix, []) == [[]]
  expect source_paths(source, by_prefix, [0]) == [[1, 0]]
  expect source_paths(source, by_prefix, [1]) == [[1, 1, 0]]
  expect source_paths(source, by_prefix, [2]) == [[2], [2, 1, 0], [2, 1, 0, 0]]
  expect source_paths(source, by_prefix, [2, 0]) == [[2, 1, 0, 0, 1]]
  expect source_paths(source, by_prefix, [3]) == [[3]]
}

test "a path that isn't in the view leads nowhere" {
  path = each<TreePath>([2], [-1], [0, 0], [1, 0], [Int.min_value()], [Int.max_value()])
  expect source_paths(parse("r(#h a(#i) +b(c))"), by_prefix, path) is none
}
