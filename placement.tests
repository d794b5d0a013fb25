import ./marks
import ./notation { by_prefix, parse, show }
import ./tally { Tallied }

// Inserts x in the source, as the root's visible child at index.
fn placed(source: Str, index: Int, policy: Policy) -> Text {
  tallied = Tallied(marks.mark(parse(source), by_prefix))
  place = policy.place(tallied.cursor(), index) else return "nowhere"
  show(parse(source).edited([:insert(place, parse("x"))]))
}

fn all_places(parent: Cursor<Text>, index: Int) -> List<TreePath> {
  List.filled_by(
    survey(parent, index, none).depths.size,
    at => survey(parent, index, at).found else panic("each depth has its place"),
  )
}

test "a position means each place between its two neighbors" {
  tallied = Tallied(marks.mark(parse("r(~v(a #h) #i(c) ~e ~w(b))"), by_prefix))
  root = tallied.cursor()
  expect all_places(root, 0) == [[0], [0, 0]]
  expect all_places(root, 1) == [[0, 1], [0, 2], [1], [2], [2, 0], [3], [3, 0]]
  expect all_places(root, 2) == [[3, 1], [4]]
}

test "a position that's out of range means no place" {
  expect placed("r(a ~w(b))", each(-1, 3), Policy {}) == "nowhere"
}

test "each policy chooses its own place" {
  source = "r(~u(a) #h ~v(~w(#i)) ~z(b))"
  (nesting, side, wanted) = each<(Nesting, Side, Str)>(
    (:innermost, :first, "r(~u(a) #h ~v(~w(x #i)) ~z(b))"),
    (:innermost, :last, "r(~u(a) #h ~v(~w(#i x)) ~z(b))"),
    (:outermost, :first, "r(~u(a) x #h ~v(~w(#i)) ~z(b))"),
    (:outermost, :last, "r(~u(a) #h ~v(~w(#i)) x ~z(b))"),
    (:any_depth, :first, "r(~u(a x) #h ~v(~w(#i)) ~z(b))"),
    (:any_depth, :last, "r(~u(a) #h ~v(~w(#i)) ~z(x b))"),
  )

  expect placed(source, 1, Policy { nesting, side }) == wanted
}

test "by default, a new row goes in the table's body, even if that's empty" {
  expect placed("table(~tbody(row))", 0, Policy {}) == "table(~tbody(x row))"
  expect placed("table(~tbody(row))", 1, Policy {}) == "table(~tbody(row x))"
  expect placed("table(~tbody)", 0, Policy {}) == "table(~tbody(x))"
}
