import ./notation { parse, show }

fn inserts(paths: [TreePath]) -> List<Edit<Text>> {
  List.filled_by(paths.size, step => Edit<Text>.insert(paths[step], parse("{step}")))
}

test "a paste ends at an insert that isn't at the next position" {
  edits = inserts([[0], [1], [2], [2, 0], [2, 1], [3], [3], [4], [7]])
  expect show(edited(parse("r(a)"), edits)) == "r(0 1 2(3 4) 6 7 5 a 8)"
}

test "inserts give the tree or the refusal that they do one at a time" {
  root = parse("r(a(b))")
  paths: List<TreePath> = [
    [],
    [-1],
    [0],
    [1],
    [2],
    [3],
    [0, 0],
    [0, 1],
    [0, 2],
    [1, 1],
    [Int.max_value()],
  ]
  for first in paths {
    for second in paths {
      for third in paths {
        edits = inserts([first, second, third])
        wanted = show(root.edited(edits)) catch problem { "{problem}" }
        actual = show(edited(root, edits)) catch problem { "{problem}" }
        expect actual == wanted
      }
    }
  }
}
