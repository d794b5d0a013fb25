# treeview

A Stet package for editors that show a simpler tree than the one they keep. You give each node a role, and it derives the view. It then translates inserts, moves, updates and deletions in that view into edits of the source, or refuses them if the source wouldn't look as edited. You can also split and join its chains, or have it work out where.

Add it to your project with `stet add PATH_TO_THIS_FOLDER you/treeview`.

```stet
import you/treeview { Role, Tree }

fn role_of(node: Tree<Text>) -> Role {
  match node.value {
    "comment" => :hidden
    "div" => :dissolved
    "link" => :merged
    else => :shown
  }
}

fn node(value: Str, take children: List<Tree<Text>> = []) -> Tree<Text> { Tree { value, children } }

fn main() {
  page = node("page", [node("div", [node("title"), node("link", [node("comment"), node("logo")])])])

  view = treeview.view(page, role_of)
  Console.print("{view.children.map(child => child.value.join("/"))}")  // prints ["title", "link/logo"]

  done = treeview.translate(page, role_of, [:delete([1])]) catch refusal {
    Console.print("{refusal}")
    return
  }

  for lost in done.lost { Console.print("lost {lost.node.value}") }  // prints lost comment
  Console.print("{done.edits == [:delete([0, 1])]}")  // prints true
  Console.print("{done.source == node("page", [node("div", [node("title")])])}")  // prints true
}
```

demo/main.stet is a longer example, with an insert, moves, a deletion and a refusal.

**If you used an earlier version,** rename `Edit<Label<T>>` to `ViewEdit<T>`, and apply a list of those to a view by `edited_view(view, edits)` in place of `view.edited(edits)`. A source's edits are still `Edit<T>`, with the same four kinds. `Reason` has four new cases, which only a split or a join gives.

## Roles
A `Tree<T>` has a `value` of your own type, and `children`. Your function sees a node and all that's under it. The root is always shown on its own.

| Role | In the view |
|-|-|
| `:shown` | The node is there. |
| `:hidden` | Neither it nor anything under it is there. |
| `:dissolved` | Its children take its place. |
| `:merged` | If it has exactly one child in the view, the two are one node. If not, it's shown. |

A view is a Tree too. Each of its values is a *label*: a list of the source values that the node stands for, outermost first. Only a collapsed chain has more than one.

## Calls
| Call | What it returns |
|-|-|
| `view(source, role_of)` | The view. |
| `translate(source, role_of, edits, policy)` | The `edits` to make to the source, the new `source` and `view`, and the hidden nodes that were `lost`. Or it fails with a `Refusal`. It never changes its arguments, and the policy is optional. |
| `complete(source, role_of, edits, policy)` | The splits and joins to add at the end of the list so that it's accepted (`added`), and the `translation` of the list with those. Or it fails with a `Refusal`. |
| `edited_view(view, edits)` | A view after some edits, splits and joins included, with no regard to any source. Or it fails with a `BadEdit`. |
| `source_paths(source, role_of, path)` | Where a node of the view is in the source: a path for each value of its label. |
| `source_paths_of_each(source, role_of, paths)` | A list of what `source_paths` returns for each path, in turn, with none for one that isn't in the view. The paths can be in any order, with repeats. It's far quicker than a call for each. |
| `tree.edited(edits)`, `tree.get(path)` | A tree after a list of `Edit`s, and the node at a path. These work on sources and on views. |

## Edits
A path lists the index of each child on the way down, so the root's is `[]`. In a list of edits, each one's paths refer to the tree as the earlier ones left it. A `ViewEdit` is any of these six, and a source's `Edit` is one of the first four.

| Edit | In the view | In the source |
|-|-|-|
| `:insert(path, subtree)` | The subtree then has that path. | Each value of a label becomes a node. A chain's children go under its last node. |
| `:move(from, to)` | The node is taken out, and then inserted at `to`. | Its whole chain moves, with the hidden nodes under it. Hidden siblings stay, and so do wrappers around it, unless the policy drops them. |
| `:update(path, label)` | The node gets a new label of the same size. | Each node of its chain gets its new value. |
| `:delete(path)` | The node goes, with all that's under it. | Its whole chain goes, and the hidden nodes under it are `lost`. Wrappers around it stay, even if they're empty, unless the policy drops them. |
| `:split(path, count)` | The node keeps that many values of its label. It gets one child, with the rest of the label and the old children. | Nothing changes. |
| `:join(path)` | The node and its only child become one, with both labels, outermost first, and the child's children. | Nothing changes. |

After a split, each part is an ordinary node. A position under the head can mean any place under its last value, and the policy chooses as usual. The tail moves or goes with only what's under its own first value, so wrappers around it and hidden nodes beside it stay with the head.

Each entry of `lost` has a hidden `node` with all that's under it, the index of the edit that lost it (`step`), and its `path` in the source just before that edit.

## Completing
Deleting or moving a node can leave a `:merged` one with an only child, or give it a second. `translate` refuses that unless the list also joins or splits the chain, and it never adds to a list by itself. `complete` does, so an editor needn't know the rules for merging.

```stet
import you/treeview { Role, Tree, ViewEdit }

// A folder is merged with its only child.
fn role_of(node: Tree<Text>) -> Role {
  if node.value.contains(".") { :shown } else { :merged }
}

fn node(value: Str, take children: List<Tree<Text>> = []) -> Tree<Text> { Tree { value, children } }

fn describe(cut: ViewEdit<Text>) -> Text {
  match cut {
    :split(path, count) => "split {path} after {count}"
    :join(path) => "join {path}"
    else => panic("only splits and joins are added")
  }
}

fn carry_out(edit project: Tree<Text>, edits: [ViewEdit<Text>]) {
  done = treeview.complete(project, role_of, edits)
  rows = done.translation.view.children.map(row => row.value.join("/"))
  Console.print("{done.added.map(describe)} {rows}")
  project = done.translation.source
}

fn main() {
  var project = node("project", [node("src", [node("a.txt"), node("b.txt")]), node("docs")])

  // Delete b.txt, which leaves src with one child.
  carry_out(edit project, [:delete([0, 1])])  // prints ["join [0]"] ["src/a.txt", "docs"]

  // Drag a.txt into docs. It's the tail of its row, so that's split first.
  drag: List<ViewEdit<Text>> = [:split([0], 1), :move([0, 0], [1, 0])]
  carry_out(edit project, drag)  // prints ["join [1]"] ["src", "docs/a.txt"]
}
```

It adds as few as will do, so none to a list that's accepted already. They come depth first, from the top row down, with a row's joins before its split. If no splits and joins at the end would do, it gives the refusal that `translate` gives for your list.

## Policies
A position between two siblings in the view can mean several places in the source: on either side of a hidden node, and inside or outside of a dissolved wrapper. In `Policy { nesting, side }`, `nesting` keeps the places that are inside the most wrappers (`:innermost`), the fewest (`:outermost`) or all of them (`:any_depth`). Then `side` takes the `:first` or the `:last` of those.

Here x goes between a and b in `div(a) comment div(b)`:

| | `:first` | `:last` |
|-|-|-|
| `:innermost` | `div(a x) comment div(b)`, the default | `div(a) comment div(x b)` |
| `:outermost` | `div(a) x comment div(b)` | `div(a) comment x div(b)` |

With `:any_depth`, x comes right after the sibling before it (`:first`), or right before the one after it (`:last`), however deep the other places are.

### Dropping emptied wrappers
With `Policy { drops_emptied_wrappers: true }`, a deletion or a move that takes the last row out of a dissolved wrapper deletes the wrapper too, and each one around it that's left empty in turn. It's off by default, and both `translate` and `complete` follow it.

```stet
import you/treeview { Policy, Role, Tree }

fn role_of(node: Tree<Text>) -> Role {
  if node.value == "div" { :dissolved } else { :shown }
}

fn node(value: Str, take children: List<Tree<Text>> = []) -> Tree<Text> { Tree { value, children } }

fn main() {
  page = node("page", [node("div", [node("title")]), node("logo")])
  done = treeview.translate(page, role_of, [:delete([0])], Policy { drops_emptied_wrappers: true })
  Console.print("{done.edits == [:delete([0, 0]), :delete([0])]}")  // prints true
  Console.print("{done.source.children.map(child => child.value)}")  // prints ["logo"]
}
```

- It takes one more source edit, right after the edit's own. That deletes the outermost of those wrappers, by the path that it has then, and the empty wrappers inside it go with it.
- **A wrapper that still holds a hidden node stays,** however deep that is, so dropping never loses anything. Deleting a from `div(comment div(a))` leaves `div(comment)`.
- A shown or a merged node never goes this way, and other wrappers that were empty already stay.
- A moved row goes to the same place as it would with the choice off, and a move to where it already is drops nothing. Later edits in the list find the wrapper gone.

## Refusals
A list of edits is accepted or refused as a whole.
- `:bad_edit`: a path isn't in the view (`:no_node`, `:no_place`), the edit moves or deletes the root (`:root`) or splits or joins it (`:root_chain`), a split would leave a part with no value (`:bad_count`), or a join's node hasn't exactly one child (`:no_child`, `:several_children`).
- `:bad_label`: a label is empty, or an update changes its size.
- `:view_differs`: the edited source wouldn't have the edited view. A new value may be one that you hide or dissolve, or a `:merged` node may be left with exactly one child, which it would then merge with. A split or a join may be one that the roles don't bear out. Only the view after the last edit counts, so one list can delete both children of such a node.

If roles depend on values alone, `:view_differs` means that no source at all has that view. If they depend on children too, an edit is also refused when it changes how a node above it is shown. A view that holds a NaN can't be compared by `==`, so there each node has to be the very one that the edits left in that place.

## What's proved, and what's tested
The proofs hold for any `role_of` and any policy, and for two types of value: Int, and a record that may hold a NaN (proved.stet). Your own type runs the same code, but has no such proof. No proof rules out a panic, so each rule below is about calls that don't panic.

Here "hidden" means hidden in the source that you pass in. Two views or values are "the same" if they're `==`, or, since a NaN isn't `==` to itself, if they're identical.

Proved:
- No call runs forever, unless `role_of` does.
- A view is exactly what the table of roles says.
- `edited` and `edited_view` make each edit in turn, or else name the first one that can't be made. `edited_view` doesn't check labels, so it accepts an empty or resized one that `translate` refuses.
- `get` finds the node at a path. `source_paths` finds the nodes that a label stands for, and returns none only if the view has no such node.
- `source_paths_of_each` gives, for each path in turn, just what `source_paths` does.
- Making the source edits that are returned, in order, gives the source that's returned.
- Those edits are just the ones that the table of edits calls for, plus the deletion of each wrapper that the policy drops.
- A hidden node is never changed. It only moves or is deleted along with a node that holds it.
- Each hidden subtree is either still there, whole, or is in `lost` once, whole, with its step and its path. Nothing else is in `lost`.
- A wrapper is only dropped if the policy asks for that, and only if the edit took its row out of it or out of a wrapper around it. Nothing but wrappers goes with it. (This is proved for one edit at a time, with Int values.)
- A node that's inserted or moved goes to the place that the policy chooses, whatever came earlier in the list. A move to where the node already is makes no edit.
- A list is only refused if it has the kind of fault that the refusal names: a bad edit, a bad label or a view that differs. If roles depend on values alone, `:view_differs` means that no source has the edited view.
- An empty list of edits is never refused, makes no source edits and leaves the source identical.
- If a list of only splits and joins is accepted, it makes no source edits, loses nothing and leaves the source identical.
- `complete` adds only splits and joins, and as few as will do. `translate` accepts your list with those added, and gives the very same translation.
- `complete` refuses a list only if no splits and joins at its end would get it accepted. It then gives the refusal that `translate` does.
- Completing changes only where chains are cut. The new view has the same values that your edits left, in the same order and nesting.

Checked on every call, with a proof that no translation is returned without it:
- The view of the new source is the same as `edited_view(view, edits)`. For `complete`, `edits` is your list followed by `added`.

Only tested:
- No call panics, unless the tree is too deep or `role_of` does. This is tested on each kind of edit at every position of every source with up to five nodes, and on generated lists of edits, which are also compared with a plain model. `complete` is also compared with a search of every way to cut the view.
- How long a list of edits or of paths takes. test/long_lists.stet, test/reaching.stet and test/pastes.stet compare that with a pass over the source and just making the edits, test/chains.stet times splits, joins and completing, and test/wrappers.stet compares dropping wrappers with keeping them.
- The depth that each build allows (test/depth.sh).
- That the examples here print what they say, in a project that imports the package (test/readme.sh).
- The order of the splits and joins that `complete` returns.
- The details of a refusal: the path in `:view_differs`, the `reason` in `:bad_edit`, and that `:bad_label` names the first such edit.

The claims are in treeview.stet, tree.stet, carrying.stet and proved.stet, and the lemmas are in proofs/. The claims' words are defined in shapes.stet and outlines.stet (edits), markings.stet and views.stet (roles), spots.stet (paths), placement.stet and wrappers.stet (policies), carrying.stet (the table of edits) and cuts.stet (the same values), so a proof is only as right as those. The plain model in tests/ shares none of them.

## Size
Each call looks at the whole source, which takes `translate` about 0.1 s for a million nodes with small values, or twice that if the view holds a NaN, so pass many edits in one list. Updating each of 100,000 rows then takes about 0.1 s. Likewise, pass many paths to `source_paths_of_each`, which finds 20,000 wrapped rows in about 0.01 s, and a million in about 1 s.

Reaching a row is no slower because an earlier edit moved its folder, or took out a row above it. Dragging 40,000 wrapped rows, from the last, into a folder below them takes about 0.05 s. So does appending 20,000 messages to five threads of 20,000 wrapped rows, and moving a thread after each.

A *paste* is a run of rows that are inserted at consecutive positions under one parent, such as 5, 6 and 7. Each may be followed by any inserts under that row, at any depth, but by no other edit. Under every policy, it takes a few times as long as one pass over the source plus making the source edits that come back. Pasting 20,000 rows with a child each among 20,000 empty wrappers takes about 0.02 s, and so does deleting 20,000 wrapped rows from the end and pasting as many.

**Those source edits may shift siblings that you can't see,** and a paste then costs what they do. If the policy puts the 20,000 rows before the emptied wrappers, it takes about 1 s. Pasting 100,000 rows before 100,000 comments takes about 30 s, and just making its source edits takes nearly as long.

`complete` takes up to about three times as long as `translate`, plus the time to write out the paths that it returns. Joining 20,000 rows takes about 0.02 s, and a million about 0.6 s.

A split or a join costs time for the way down to its row and for the length of its chain, and none for what's under it. So translating 10,000 joins that build one chain takes 2 s, though `complete` works them out in 0.01 s.

Dropping emptied wrappers usually adds little: deleting 20,000 wrapped rows from the end takes about 0.02 s either way, and a million about 0.5 s. The exception is where many siblings follow each wrapper, as below.

Two things are slow if a list does them thousands of times:
- **Shifting many siblings.** An insert, a move or a deletion costs time for the siblings after it, so append, and delete from the end. Reversing 20,000 rows by moves takes about 0.5 s. Dropping a wrapper is a deletion too, and shifts even the siblings that you can't see. If a comment or an empty wrapper follows each of 20,000 wrapped rows, deleting the rows from the end takes 0.4 s, against 0.01 s if the wrappers are kept, and 100,000 take 17 s.
- **Choosing among many places.** A move, or an insert that doesn't continue a paste, looks at each place that its position could mean, and by default emptied wrappers stay. Replacing 20,000 wrapped rows one at a time, by a deletion and an insert for each, takes about 8 s, and twice the rows take four times as long. Pasting beside 20,000 empty wrappers is as slow if each row is followed by an edit that isn't an insert under it. To avoid that, drop emptied wrappers, which brings the replacing down to 0.7 s, or update the rows, or delete them all and then paste the new ones, each with its children.

### Depth
The code recurses, so a tree that's too deep for the stack is a panic. The limit depends on how your program is built. Each call is tested with this many levels below the source's root, counting wrappers and hidden nodes:

| Build | Levels |
|-|-|
| Native | 10,000 |
| JavaScript (`--js`) | 1,500 |
| Wasm (`--wasm`) | 1,000 |

Under Node 22, some calls panic from about 2,100 levels as JavaScript, and from about 1,700 as Wasm. Natively, a million do. A browser, or a native library that's called from another language, may have a smaller stack, and neither is tested.
