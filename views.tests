import ./notation { by_prefix, parse, show_view }

fn seen(source: Str) -> Text { show_view(view_of(parse(source), by_prefix)) }

test "a hidden node is left out, with all that's under it" {
  expect seen("r(a #h(b ~w(c)) d(#i))") == "r(a d)"
}

test "a dissolved node's children take its place" {
  expect seen("r(a ~w(b ~x(c(~y(d))) #h) ~z e)") == "r(a b c(d) e)"
}

test "a chain of merged nodes is one node, with the children of its last" {
  expect seen("r(+a(+b(c(d e))))") == "r(+a/+b/c(d e))"
  expect seen("r(+a(b(+c(d))))") == "r(+a/b(+c/d))"
}

test "an only child is counted in the view" {
  expect seen("r(+a(#h ~w(~x b) #i))") == "r(+a/b)"
  expect seen("r(+a(~w(b c)))") == "r(+a(b c))"
}

test "a node that has no only child to merge with is shown" {
  expect seen("r(+a +b(#h) +c(d e) +f(+g))") == "r(+a +b +c(d e) +f/+g)"
}

test "the root is shown on its own, whatever its value" {
  root = each("#r", "~r", "+r")
  expect seen("{root}(a)") == "{root}(a)"
}

test "a role can depend on what's under the node" {
  source = parse("r(a(b) c)")
  without_leaves = view_of(source, node => if node.children.is_empty() { :hidden } else { :shown })
  expect show_view(without_leaves) == "r(a)"
}
