import ./notation { parse_view, show_view }
import ./tree { Edit }

fn inserts(paths: [TreePath]) -> List<ViewEdit<Text>> {
  List.filled_by(paths.size, step => ViewEdit<Text>.insert(paths[step], parse_view("{step}")))
}

// The same as edits of a plain tree, which are made one at a time.
fn plain_inserts(paths: [TreePath]) -> List<Edit<List<Text>>> {
  List.filled_by(paths.size, step => Edit<List<Text>>.insert(paths[step], parse_view("{step}")))
}

test "a paste ends at an insert that isn't at the next position, or under the last row" {
  edits = inserts([[0], [1], [2], [2, 0], [2, 1], [3], [3], [4], [7]])
  expect show_view(edited(parse_view("r(a)"), edits)) == "r(0 1 2(3 4) 6 7 5 a 8)"

  nested = inserts([[0], [0, 0], [0, 0, 0], [0, 0], [1], [0, 2], [2], [3, 0]])
  expect show_view(edited(parse_view("r(a)"), nested)) == "r(0(3 1(2) 5) 4 6 a(7))"
}

test "inserts give the tree or the refusal that they do one at a time" {
  root = parse_view("r(a(b))")
  paths: List<TreePath> = [
    [],
    [-1],
    [0],
    [1],
    [2],
    [3],
    [0, 0],
    [0, 1],
    [0, 2],
    [1, 0],
    [1, 1],
    [1, 0, 0],
    [Int.max_value()],
    [Int.min_value()],
    [Int.max_value(), 0],
  ]
  for first in paths {
    for second in paths {
      for third in paths {
        places = [first, second, third]
        wanted = show_view(root.edited(plain_inserts(places))) catch problem { "{problem}" }
        actual = show_view(edited(root, inserts(places))) catch problem { "{problem}" }
        expect actual == wanted
      }
    }
  }
}
