import ./notation { by_prefix, parse, parse_view, show }

fn drafted(source: Str, change: ViewEdit<Text>) -> Draft<Text> {
  var draft = Draft { tallied: Tallied(marks.mark(parse(source), by_prefix)) }
  expect draft.apply(0, change, Policy {})
  expect parse(source).edited(draft.edits) == marks.unmark(draft.tallied.root)
  draft
}

fn after(source: Str, change: ViewEdit<Text>) -> Text {
  show(marks.unmark(drafted(source, change).tallied.root))
}

test "an inserted label of several values becomes a chain" {
  expect after("r(~w(a))", :insert([1], parse_view("+b/+c/d(e +f/g)")))
    == "r(~w(a +b(+c(d(e +f(g))))))"
}

test "a node that's inserted in a chain goes under its last node" {
  expect after("r(+a(#h ~w(b)))", :insert([0, 0], parse_view("x"))) == "r(+a(#h ~w(b(x))))"
}

test "a move takes a whole chain and its hidden nodes, and leaves what's around it" {
  source = "r(~w(#h +a(#i b(#j))) c)"
  expect after(source, :move([0], [0, 0])) == "r(~w(#h) c(+a(#i b(#j))))"
  expect drafted(source, :move([0], [0, 0])).edits == [:move([0, 1], [1, 0])]
}

test "a move to where the node already is makes no edit" {
  expect drafted("r(~w #h a)", :move([0], [0])).edits == []
}

test "an update changes each node of a chain, and nothing between them" {
  expect after("r(+a(#h ~w(b(c))))", :update([0], ["+x", "y"])) == "r(+x(#h ~w(y(c))))"
}

test "deleting a wrapper's last child leaves the wrapper and its hidden nodes" {
  expect after("r(~w(#h a))", :delete([0])) == "r(~w(#h))"
  expect drafted("r(~w(#h a))", :delete([0])).lost == []
}

test "a deletion reports each hidden subtree that goes with it" {
  draft = drafted("r(#kept +a(#h(x #y) b(~w(#i) c(#j))))", :delete([0]))
  expect show(marks.unmark(draft.tallied.root)) == "r(#kept)"
  expect draft.lost.map(lost => "{show(lost.node)} at {lost.path}")
    == ["#h(x #y) at [1, 0]", "#i at [1, 1, 0, 0]", "#j at [1, 1, 1, 0]"]
}
