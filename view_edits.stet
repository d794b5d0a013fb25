// The edits that can be made to a view.
import ./outlines { after_edit }
import ./shapes { shape }
import ./tree { Reason, TreePath }
import ./views { Label, View, outline, values_of }

// These mean what they do in an Edit.
pub type ViewEdit<T: Owned> =
  | insert(TreePath, View<T>)
  | move(TreePath, TreePath)
  | update(TreePath, Label<T>)
  | delete(TreePath)

// A move that fails may already have taken its subtree out, so the caller has to drop the view.
pub fn apply<T: Owned + Copy>(edit view: View<T>, change: ViewEdit<T>) fails Reason {
  claim identical(
    after_edit(outline(old view), change),
    if succeeds { some(outline(view)) } else { none },
  )

  proof outlines.agrees_with_shapes(shape(view), change)
  match change {
    :insert(path, node) => view.insert(path, node)
    :move(from, to) => view.insert(to, view.remove(from))
    :update(path, label) => _ = view.update(path, label)
    :delete(path) => _ = view.remove(path)
  }
}
