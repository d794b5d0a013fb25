// The edits that can be made to a view.
import ./outlines { after_edit, after_edits, recut_at }
import ./pastes
import ./shapes { shape }
import ./tree { BadEdit, Reason, Tree, TreePath }
import ./views { Label, View, outline }

// The first four mean what they do in an Edit.
pub type ViewEdit<T: Owned> =
  | insert(TreePath, View<T>)
  | move(TreePath, TreePath)
  | update(TreePath, Label<T>)
  | delete(TreePath)
  // The node keeps this many values of its label, and gets one child, which has the rest of the
  // label and the old children.
  | split(TreePath, Int)
  // The node and its only child become one, with both labels and the child's children.
  | join(TreePath)

// What a split or a join does to its own node.
pub type Cut = split(Int) | join

// Makes each edit in turn, and each paste all at once. treeview.edited_view has its claims.
pub fn edited<T: Owned + Copy>(take view: View<T>, edits: [ViewEdit<T>]) -> View<T> fails BadEdit {
  spec start = outline(view)
  tree.make_in_turn(edits.size, step => {
    invariant step <= edits.size
      and identical(some(outline(view)), after_edits(start, edits[..step]))

    proof if after_edits(start, edits) is not none {
      outlines.first_edits_can_be_made(start, edits, step + 1)
    }

    change = edits[step]
    if change is :insert(_, _) {
      count = pastes.make_first(edit view, edits[step..])
      proof outlines.edits_in_two_parts(start, edits[..step + count], step)
      if count > 0 { return count }
    }

    apply(edit view, change)
    1
  })

  view
}

// A move that fails may already have taken its subtree out, so the caller has to drop the view.
fn apply<T: Owned + Copy>(edit view: View<T>, change: ViewEdit<T>) fails Reason {
  claim identical(
    after_edit(outline(old view), change),
    if succeeds { some(outline(view)) } else { none },
  )

  proof outlines.agrees_with_shapes(shape(view), change)
  match change {
    :insert(path, node) => view.insert(path, node)
    :move(from, to) => view.insert(to, view.remove(from))
    :update(path, label) => _ = view.update(path, label)
    :delete(path) => _ = view.remove(path)
    :split([], _) | :join([]) => fail Reason.root_chain
    :split(path, count) => recut(edit view, path, 0, :split(count))
    :join(path) => recut(edit view, path, 0, :join)
  }
}

// Splits or joins the node at a path, whose first so many indexes have led to this node. The
// children are moved and not copied, so it doesn't matter how much is under them.
fn recut<T: Owned>(edit node: View<T>, path: [Int], depth: Size, cut: Cut) fails Reason {
  require depth <= path.size
  claim identical(
    recut_at(outline(old node), path[depth..], cut),
    if succeeds { some(outline(node)) } else { none },
  )

  if path.get(depth) is some(index) {
    if not 0 <= index < node.children.size { fail :no_node(copy path) }
    recut(edit node.children[index], path, depth + 1, cut)
    return
  }

  match cut {
    :split(count) => {
      if not 0 < count < node.value.size { fail :bad_count(copy path, count) }
      tail = Tree { value: node.value.split_off(count), children: replace(edit node.children, []) }
      node.children.push(tail)
    }
    :join => {
      if node.children.size > 1 { fail :several_children(copy path) }
      only = node.children.pop() else fail :no_child(copy path)
      node.value.append(take only.value)
      node.children = take only.children
    }
  }
}
