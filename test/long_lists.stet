// Edits every row of a long list, in each way that shifts few siblings, and however the rows are
// kept. Finding where those edits go should cost about as much as making them.
import treeview { Role, Tree }

// In these trees, a node's value is its own role.
type Node = Tree<Role>
type ViewEdit = treeview.ViewEdit<Role>

const row_count = 30_000

// How many times longer translate may take than a pass over the source, and the edits themselves.
const allowance = 15

type Layout = plain | commented | wrapped | chained | in_one_wrapper | in_pages
type Job = update | fill | empty | pass_on | append | cut_short | move_out
type Order = forward | backward | scattered

fn node(role: Role, take children: List<Node> = []) -> Node { Tree { value: role, children } }

// In the view, the root's only child is the list, and each of its rows has one cell.
fn source_of(layout: Layout) -> Node {
  row = node(:shown, [node(:shown)])
  rows = match layout {
    :plain => List.filled(row_count, row)
    :commented => List.filled(row_count, row).flat_map(each_row => [node(:hidden), copy each_row])
    :wrapped => List.filled(row_count, node(:dissolved, [node(:hidden), row]))
    :chained => List.filled(row_count, node(:merged, [row]))
    :in_one_wrapper => [node(:dissolved, List.filled(row_count, row))]
    :in_pages =>
      List.filled(3, node(:dissolved, List.filled(row_count / 3, node(:dissolved, [row]))))
  }

  node(:shown, [node(:shown, rows)])
}

fn edit_at(step: Int, layout: Layout, job: Job, order: Order) -> ViewEdit {
  last = row_count - 1 - step
  row = match order {
    :forward => step
    :backward => last
    :scattered => step * 7919 % row_count
  }

  match job {
    :update => :update([0, row], if layout == :chained { [:merged, :shown] } else { [:shown] })
    :fill => :insert([0, row, 0], Tree { value: [:shown] })
    :empty => :delete([0, row, 0])
    :pass_on => :move([0, row, 0], [0, row_count - 1 - row, 0])
    :append => :insert([0, row_count + step], Tree { value: [:shown] })
    :cut_short => :delete([0, last])
    :move_out => :move([step, last], [step])
  }
}

fn is_quick(source: Node, edits: [ViewEdit]) -> Bool {
  start = Clock.monotonic()
  done = treeview.translate(source, each_node => each_node.value, edits)
  translated = Clock.monotonic()
  unedited = treeview.translate(source, each_node => each_node.value, [])
  if treeview.edited_view(unedited.view, edits) != done.view
      or source.edited(done.edits) != done.source {
    panic("wrong answer")
  }

  translated - start <= (Clock.monotonic() - translated) * allowance
}

fn main() {
  var is_slow = false
  for layout in Layout.all {
    source = source_of(layout)
    for job in Job.all {
      orders = if job is :append | :cut_short | :move_out { Order.all[..1] } else { Order.all[..] }
      for order in orders {
        edits = List.filled_by(row_count, step => edit_at(step, layout, job, order))

        // A busy machine can hold up one run, so there's a second.
        if not is_quick(source, edits) and not is_quick(source, edits) {
          Console.print("too slow: {layout}, {job}, {order}")
          is_slow = true
        }
      }
    }
  }

  if is_slow { panic("too slow") }
}
