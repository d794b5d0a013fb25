// Pastes many rows among wrappers and hidden nodes. That should cost about as much as one pass over
// the source, plus making the source edits that come back.
import random
import treeview { Nesting, Policy, Side }
import ./kit/timing { check, check_speed, time_list }
import ./kit/trees { Node, ViewEdit, comment, div, link, new_row, role_of, row }

// How many times longer translate or complete may take than that pass and those edits.
const allowance = 10

// The same for rows with inserts under them, since each of those has to find its own place.
const nested_allowance = 20

// Each row has an id of its own, from 1 on.
fn paste(row_count: Size, parent: [Int], start: Int) -> List<ViewEdit> {
  List.filled_by(row_count, at => ViewEdit.insert(parent + [start + at], new_row(at + 1)))
}

// The same, with an insert of a child after each row.
fn paste_with_children(row_count: Size) -> List<ViewEdit> {
  var edits = List<ViewEdit>()
  for at, change in paste(row_count, [], 0) {
    edits.push(change)
    edits.append(paste(1, [at], 0))
  }

  edits
}

// Follows each row of a paste with up to three inserts, each anywhere under that row.
fn with_drawn_inserts(edit rng: random.Rng, rows: [ViewEdit]) -> List<ViewEdit> {
  var edits = List<ViewEdit>()
  for change in rows {
    :insert(path, _) = change else panic("a paste only inserts")
    edits.push(change)
    var drawn = row()
    for _ in 0..rng.below(4) {
      place = drawn_place(edit rng, drawn)
      drawn = drawn.edited([:insert(place, row())])
      edits.push(:insert(path[..] + place, new_row(1)))
    }
  }

  edits
}

fn drawn_place(edit rng: random.Rng, node: Node) -> List<Int> {
  index = rng.between(0, node.children.size)
  if index == node.children.size or rng.chance(0.3) { return [index] }
  [index] + drawn_place(edit rng, node.children[index])
}

fn check_paste(name: Str, source: Node, edits: [ViewEdit], policy: Policy, times: Int) {
  check_speed(
    "{name}, {policy.nesting}, {policy.side}",
    () => time_list(source, edits, policy, :source_edits, times),
  )
}

// The page's children before and after some edits.
data Case {
  name: Text,
  before: List<Node>,
  edits: List<ViewEdit>,
  after: List<Node>,
  policy: Policy = Policy {},
}

fn cases() -> List<Case> {
  row_count = 20_000
  inserts = paste(row_count, [], 0)
  replacement = List.filled_by(row_count, at => ViewEdit.delete([row_count - 1 - at])) + inserts
  rows = List.filled_by(row_count, at => row(id: at + 1))
  in_first_div = [div(rows)] + List.filled(row_count - 1, div())
  parents = List.filled_by(row_count, at => row([row(id: 1)], id: at + 1))
  [
    Case {
      name: "with children",
      before: List.filled(row_count, div()),
      edits: paste_with_children(row_count),
      after: [div(parents)] + List.filled(row_count - 1, div()),
    },
    Case {
      name: "over wrapped rows",
      before: List.filled(row_count, div([row()])),
      edits: replacement,
      after: in_first_div,
    },
    Case {
      name: "into empty wrappers",
      before: List.filled(row_count, div()),
      edits: inserts,
      after: in_first_div,
    },
    Case {
      name: "beside comments",
      before: [div()] + List.filled(row_count, comment()),
      edits: inserts,
      after: [div(rows)] + List.filled(row_count, comment()),
    },
    Case {
      name: "over wrapped rows",
      before: List.filled(row_count, div([row()])),
      edits: replacement,
      after: rows + List.filled(row_count, div()),
      policy: Policy { nesting: :outermost },
    },
  ]
}

type Layout =
  | empty_wrappers
  | comments
  | nested_wrappers
  | in_one_wrapper
  | deepest_at_the_ends
  | between_wrapped_rows
  | wrapped_rows

const layout_size = 10_000

fn children_of(layout: Layout) -> List<Node> {
  comments = List.filled(layout_size, comment())
  wrappers = List.filled(layout_size, div())
  match layout {
    :empty_wrappers => wrappers
    :comments => comments
    :nested_wrappers => List.filled(layout_size, div([div([comment()])]))
    :in_one_wrapper => [div([div()] + comments)]
    :deepest_at_the_ends => [div([div()])] + wrappers + [div([div()])]
    :between_wrapped_rows => [div([row()])] + comments + [div([row()])]
    :wrapped_rows => List.filled(layout_size, div([row()]))
  }
}

// Pastes at the start, middle and end of a list, under each policy. The list ends a chain, and the
// way to it passes many hidden nodes too.
fn pastes_everywhere(edit rng: random.Rng, layout: Layout) {
  comments = children_of(:comments)
  chain = link(comments + [row(children_of(layout))])
  source = row(comments + [chain])
  size = treeview.view(source, role_of).children[0].children.size

  for start in Set.of([0, size / 2, size]) {
    edits = paste(layout_size, [0], start)
    nested = with_drawn_inserts(edit rng, edits)
    for nesting in Nesting.all {
      for side in Side.all {
        policy = Policy { nesting, side }
        check_paste("{layout} at {start}", source, edits, policy, allowance)
        check_paste("{layout} at {start}, nested", source, nested, policy, nested_allowance)
      }
    }
  }
}

fn main() {
  for case in cases() {
    source = row(case.before)
    check_paste(case.name, source, case.edits, case.policy, allowance)
    done = treeview.translate(source, role_of, case.edits, case.policy)
    check(done.source == row(case.after) and done.lost == [])
  }

  var rng = random.new(1)
  for layout in Layout.all { pastes_everywhere(edit rng, layout) }
}
