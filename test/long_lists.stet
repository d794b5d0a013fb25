// Edits every row of a long list, in each way that shifts few siblings, and however the rows are
// kept. Finding where those edits go should cost about as much as making them.
import treeview { Policy }
import ./kit/timing { check_speed, time_list }
import ./kit/trees { Node, ViewEdit, comment, div, label, link, new_row, row }

const row_count = 30_000

// How many times longer a list may take than a pass over the source, and the edits themselves.
const allowance = 15

type Layout = plain | commented | wrapped | chained | in_one_wrapper | in_pages
type Job = update | fill | empty | pass_on | append | cut_short | move_out
type Order = forward | backward | scattered

// In the view, the root's only child is the list, and each of its rows has one cell.
fn source_of(layout: Layout) -> Node {
  entry = row([row()])
  entries = match layout {
    :plain => List.filled(row_count, entry)
    :commented => List.filled(row_count, entry).flat_map(each_row => [comment(), copy each_row])
    :wrapped => List.filled(row_count, div([comment(), entry]))
    :chained => List.filled(row_count, link([entry]))
    :in_one_wrapper => [div(List.filled(row_count, entry))]
    :in_pages => List.filled(3, div(List.filled(row_count / 3, div([entry]))))
  }

  row([row(entries)])
}

fn edit_at(step: Int, layout: Layout, job: Job, order: Order) -> ViewEdit {
  last = row_count - 1 - step
  at = match order {
    :forward => step
    :backward => last
    :scattered => step * 7919 % row_count
  }

  match job {
    :update =>
      :update([0, at], label(if layout == :chained { [:merged, :shown] } else { [:shown] }))
    :fill => :insert([0, at, 0], new_row())
    :empty => :delete([0, at, 0])
    :pass_on => :move([0, at, 0], [0, row_count - 1 - at, 0])
    :append => :insert([0, row_count + step], new_row())
    :cut_short => :delete([0, last])
    :move_out => :move([step, last], [step])
  }
}

fn main() {
  for layout in Layout.all {
    source = source_of(layout)
    for job in Job.all {
      orders = if job is :append | :cut_short | :move_out { Order.all[..1] } else { Order.all[..] }
      for order in orders {
        edits = List.filled_by(row_count, step => edit_at(step, layout, job, order))

        // These are far under their limits, so they need fewer tries than other lists.
        check_speed(
          "{layout}, {job}, {order}",
          () => time_list(source, edits, Policy {}, :edits_in_both_trees, allowance),
          tries: 2,
        )
      }
    }
  }
}
