# treeview

This is a Stet package for editors that show a simpler tree than the one that they keep. A page editor's outline, for example, may leave out comments and layout elements.

The real tree is the *source*, and the simpler one is the *view*. You give each node of the source a role, and the package derives the view. When your user inserts, moves, updates or deletes something in the view, the package translates that into edits of the source. If the source wouldn't then look as the user edited it, it refuses the edit.

## A first example
Create a project, and add the package to it:

```sh
stet new outline tool empty
cd outline
stet add PATH_TO_THIS_FOLDER you/treeview
```

Put this program in src/main.stet. It derives a page's view, and then deletes the logo there.

```stet
import you/treeview { Role, Tree }

fn role_of(node: Tree<Text>) -> Role {
  match node.value {
    "comment" => :hidden
    "div" => :dissolved
    "link" => :merged
    else => :shown
  }
}

fn node(value: Str, take children: List<Tree<Text>> = []) -> Tree<Text> { Tree { value, children } }

fn main() {
  page = node("page", [node("div", [node("title"), node("link", [node("comment"), node("logo")])])])

  view = treeview.view(page, role_of)
  Console.print("{view.children.map(child => child.value.join("/"))}")  // prints ["title", "link/logo"]

  done = treeview.translate(page, role_of, [:delete([1])]) catch refusal {
    Console.print("{refusal}")
    return
  }

  for lost in done.lost { Console.print("lost {lost.node.value}") }  // prints lost comment
  Console.print("{done.edits == [:delete([0, 1])]}")  // prints true
  Console.print("{done.source == node("page", [node("div", [node("title")])])}")  // prints true
}
```

Run it with `stet run src/main.stet`, and it prints what its comments say. The other examples here run in the same way. For a longer one, with an insert, moves, a deletion and a refusal, run `stet run demo/main.stet` in this package's folder.

## Roles, rows and chains
A `Tree<T>` has a `value` of your own type, and `children`. Your `role_of` function sees a node and all that's under it, and returns one of four roles. The root is always shown on its own.

| Role | In the view |
|-|-|
| `:shown` | The node is there. |
| `:hidden` | Neither it nor anything under it is there. |
| `:dissolved` | Its children take its place. |
| `:merged` | If it has exactly one child in the view, the two are one node. If not, it's shown. |

A *wrapper* is a dissolved node, such as the `div` above. A *row* is a node of the view, at any depth, since an editor's outline shows each on a line.

A view is a Tree too. A row's value is its *label*, which is a list of the source values that it stands for, outermost first. Most rows stand for one node. A *chain* is a row that stands for several, because each but the last was merged with its only child. Above, `link` and `logo` are a chain, whose label is `["link", "logo"]`.

This page writes a tree with each node's children in parentheses, so the example's source is `page(div(title link(comment logo)))`.

## Calls
| Call | What it does |
|-|-|
| `view(source, role_of)` | It returns the view. |
| `translate(source, role_of, edits, policy)` | It returns the `edits` to make to the source, the new `source` and `view`, and the hidden nodes that were `lost`, or it fails with a `Refusal`. It never changes its arguments. The policy, which is optional, says where new nodes go. |
| `complete(source, role_of, edits, policy)` | It works out which chains have to be split or joined for the list to be accepted. It returns the splits and joins to add at the end of the list (`added`) and the `translation` of the list with those, or it fails with a `Refusal`. |
| `edited_view(view, edits)` | It returns a view after some edits, with no regard to any source, or it fails with a `BadEdit`. |
| `source_paths(source, role_of, path)` | It returns where a row is in the source, as a path for each value of its label, or none if the view has no such row. |
| `source_paths_of_each(source, role_of, paths)` | It returns a list of what `source_paths` does for each path, in turn. The paths can be in any order, with repeats. It's far quicker than a call for each. |
| `tree.edited(edits)`, `tree.get(path)` | These return a tree after a list of `Edit`s, and the node at a path. They work on sources and on views. |

## Edits
A path lists the index of each child on the way down, so the root's is `[]`. In a list of edits, each one's paths refer to the tree as the earlier ones left it. A `ViewEdit` is any of these six, and a source's `Edit` is one of the first four.

| Edit | In the view | In the source |
|-|-|-|
| `:insert(path, subtree)` | The subtree then has that path. | Each value of a label becomes a node. A chain's children go under its last node. |
| `:move(from, to)` | The node is taken out, and then inserted at `to`. | Its whole chain moves, with the hidden nodes under it. Hidden siblings stay, and so do wrappers around it, unless the policy drops them. |
| `:update(path, label)` | The node gets a new label of the same size. | Each node of its chain gets its new value. |
| `:delete(path)` | The node goes, with all that's under it. | Its whole chain goes, and the hidden nodes under it are `lost`. Wrappers around it stay, even if they're empty, unless the policy drops them. |
| `:split(path, count)` | The node keeps that many values of its label. It gets one child, with the rest of the label and the old children. | Nothing changes. |
| `:join(path)` | The node and its only child become one, with both labels, outermost first, and the child's children. | Nothing changes. |

After a split, the upper part (the head) and the lower one (the tail) are both ordinary rows. A position under the head can mean any place under its last value, and the policy chooses as usual. The tail moves or goes with only what's under its own first value, so wrappers around it and hidden nodes beside it stay with the head.

Each entry of `lost` has a hidden `node` with all that's under it, the index of the edit that lost it (`step`), and its `path` in the source just before that edit.

## Completing
Deleting or moving a node can leave a `:merged` one with an only child, or give it a second. `translate` refuses that unless the list also joins or splits the chain, and it never adds to a list by itself. `complete` does, so an editor needn't know the rules for merging.

```stet
import you/treeview { Role, Tree, ViewEdit }

// A folder is merged with its only child.
fn role_of(node: Tree<Text>) -> Role {
  if node.value.contains(".") { :shown } else { :merged }
}

fn node(value: Str, take children: List<Tree<Text>> = []) -> Tree<Text> { Tree { value, children } }

fn describe(cut: ViewEdit<Text>) -> Text {
  match cut {
    :split(path, count) => "split {path} after {count}"
    :join(path) => "join {path}"
    else => panic("only splits and joins are added")
  }
}

fn carry_out(edit project: Tree<Text>, edits: [ViewEdit<Text>]) {
  done = treeview.complete(project, role_of, edits)
  rows = done.translation.view.children.map(row => row.value.join("/"))
  Console.print("{done.added.map(describe)} {rows}")
  project = done.translation.source
}

fn main() {
  var project = node("project", [node("src", [node("a.txt"), node("b.txt")]), node("docs")])

  // Delete b.txt, which leaves src with one child.
  carry_out(edit project, [:delete([0, 1])])  // prints ["join [0]"] ["src/a.txt", "docs"]

  // Drag a.txt into docs. It's the tail of its row, so that's split first.
  drag: List<ViewEdit<Text>> = [:split([0], 1), :move([0, 0], [1, 0])]
  carry_out(edit project, drag)  // prints ["join [1]"] ["src", "docs/a.txt"]
}
```

It adds as few as will do, so none to a list that's accepted already. They come depth first, from the top row down, with a row's joins before its split. If no splits and joins at the end would do, it gives the refusal that `translate` gives for your list.

## Policies
A position between two siblings in the view can mean several places in the source: on either side of a hidden node, and inside or outside of a dissolved wrapper. In `Policy { nesting, side }`, `nesting` keeps the places that are inside the most wrappers (`:innermost`), the fewest (`:outermost`) or all of them (`:any_depth`). Then `side` takes the `:first` or the `:last` of those.

Here x goes between a and b in `div(a) comment div(b)`:

| | `:first` | `:last` |
|-|-|-|
| `:innermost` | `div(a x) comment div(b)`, the default | `div(a) comment div(x b)` |
| `:outermost` | `div(a) x comment div(b)` | `div(a) comment x div(b)` |

With `:any_depth`, x comes right after the sibling before it (`:first`), or right before the one after it (`:last`), however deep the other places are.

### Dropping emptied wrappers
With `Policy { drops_emptied_wrappers: true }`, a deletion or a move that takes the last row out of a dissolved wrapper deletes the wrapper too, and each one around it that's left empty in turn. It's off by default, and both `translate` and `complete` follow it.

```stet
import you/treeview { Policy, Role, Tree }

fn role_of(node: Tree<Text>) -> Role {
  if node.value == "div" { :dissolved } else { :shown }
}

fn node(value: Str, take children: List<Tree<Text>> = []) -> Tree<Text> { Tree { value, children } }

fn main() {
  page = node("page", [node("div", [node("title")]), node("logo")])
  done = treeview.translate(page, role_of, [:delete([0])], Policy { drops_emptied_wrappers: true })
  Console.print("{done.edits == [:delete([0, 0]), :delete([0])]}")  // prints true
  Console.print("{done.source.children.map(child => child.value)}")  // prints ["logo"]
}
```

- It takes one more source edit, right after the edit's own. That deletes the outermost of those wrappers, by the path that it has then, and the empty wrappers inside it go with it.
- **A wrapper that still holds a hidden node stays,** however deep that is, so dropping never loses anything. Deleting a from `div(comment div(a))` leaves `div(comment)`.
- A shown or a merged node never goes this way, and other wrappers that were empty already stay.
- A moved row goes to the same place as it would with the choice off, and a move to where it already is drops nothing. Later edits in the list find the wrapper gone.

## Refusals
A list of edits is accepted or refused as a whole.
- `:bad_edit`: a path isn't in the view (`:no_node`, `:no_place`), the edit moves or deletes the root (`:root`) or splits or joins it (`:root_chain`), a split would leave a part with no value (`:bad_count`), or a join's node hasn't exactly one child (`:no_child`, `:several_children`).
- `:bad_label`: a label is empty, or an update changes its size.
- `:view_differs`: the edited source wouldn't have the edited view. A new value may be one that you hide or dissolve, or a `:merged` node may be left with exactly one child, which it would then merge with. A split or a join may be one that the roles don't bear out. Only the view after the last edit counts, so one list can delete both children of such a node.

If roles depend on values alone, `:view_differs` means that no source at all has that view. If they depend on children too, an edit is also refused when it changes how a node above it is shown. A view that holds a NaN can't be compared by `==`, so there each node has to be the very one that the edits left in that place.

## What's proved, and what's tested
The proofs hold for any `role_of` and any policy, and for two types of value: Int, and a record that may hold a NaN (proved.stet). Your own type runs the same code, but has no such proof. No proof rules out a panic, so each rule below is about calls that don't panic.

Here "hidden" means hidden in the source that you pass in. Two views or values are "the same" if they're `==`, or, since a NaN isn't `==` to itself, if they're identical.

These rules are proved:
- No call runs forever, unless `role_of` does.
- A view is exactly what the table of roles says.
- `edited` and `edited_view` make each edit in turn, or else name the first one that can't be made. `edited_view` doesn't check labels, so it accepts an empty or resized one that `translate` refuses.
- `get` finds the node at a path. `source_paths` finds the nodes that a label stands for, and returns none only if the view has no such node.
- `source_paths_of_each` gives, for each path in turn, just what `source_paths` does.
- Making the source edits that are returned, in order, gives the source that's returned.
- Those edits are just the ones that the table of edits calls for, plus the deletion of each wrapper that the policy drops.
- A hidden node is never changed. It only moves or is deleted along with a node that holds it.
- Each hidden subtree is either still there, whole, or is in `lost` once, whole, with its step and its path. Nothing else is in `lost`.
- A wrapper is only dropped if the policy asks for that, and only if the edit took its row out of it or out of a wrapper around it. Nothing but wrappers goes with it. (This is proved for one edit at a time, with Int values.)
- A node that's inserted or moved goes to the place that the policy chooses, whatever came earlier in the list. A move to where the node already is makes no edit.
- A list is only refused if it has the kind of fault that the refusal names: a bad edit, a bad label or a view that differs. If roles depend on values alone, `:view_differs` means that no source has the edited view.
- An empty list of edits is never refused, makes no source edits and leaves the source identical.
- If a list of only splits and joins is accepted, it makes no source edits, loses nothing and leaves the source identical.
- `complete` adds only splits and joins, and as few as will do. `translate` accepts your list with those added, and gives the very same translation.
- `complete` refuses a list only if no splits and joins at its end would get it accepted. It then gives the refusal that `translate` does.
- Completing changes only where chains are cut. The new view has the same values that your edits left, in the same order and nesting.

This rule is checked on every call, with a proof that no translation is returned without it:
- The view of the new source is the same as `edited_view(view, edits)`. For `complete`, `edits` is your list followed by `added`.

The rest is only tested:
- No call panics, unless the tree is too deep or `role_of` does. This is tested on each kind of edit at every position of every source with up to five nodes, and on generated lists of edits, which are also compared with a plain model. `complete` is also compared with a search of every way to cut the view.
- Calls are as quick as "Speed" says, below. The scripts in test/ compare long lists with other work, such as a pass over the source and just making the edits, and don't check the times that are given here.
- Each build allows the depth that's given below (test/depth.sh).
- The examples here print what they say, in a project that imports the package (test/readme.sh).
- `complete` returns its splits and joins in the order that's given above.
- A refusal has the right details: the path in `:view_differs`, the `reason` in `:bad_edit`, and the first such edit in `:bad_label`.

To check all of this, run `stet prove --thorough` and then `stet test --thorough --scripts` in this folder.

The claims are in treeview.stet, tree.stet, carrying.stet and proved.stet, and the lemmas are in proofs/. The claims' words are defined in shapes.stet and outlines.stet (edits), markings.stet and views.stet (roles), spots.stet (paths), placement.stet and wrappers.stet (policies), carrying.stet and translations.stet (the table of edits) and cuts.stet (the same values), so a proof is only as right as those. The plain model in tests/ shares none of them.

## Speed
Each call looks at the whole source. That takes `translate` about 0.1 s for a million nodes with small values, or twice that if the view holds a NaN. So pass many edits in one list, and many paths to `source_paths_of_each`.

Most edits in a list are then quick, so that updating 100,000 rows takes about 0.1 s. Reaching a row is no slower because an earlier edit moved its parent, or took out a row above it. `complete` takes up to about three times as long as `translate`, plus the time to write out the paths that it returns.

A *paste* is a run of rows that are inserted at consecutive positions under one parent, such as 5, 6 and 7. Each may be followed by any inserts under that row, at any depth, but by no other edit. Under every policy, a paste takes a few times as long as one pass over the source plus making its source edits.

Three things are slow if a list does them thousands of times, and twice as many take about four times as long:
- **Shifting many siblings.** An insert, a move or a deletion costs time for the siblings after it, even the hidden nodes and wrappers that you can't see. That includes each row of a paste, and each wrapper that's dropped. Pasting 100,000 rows before 100,000 comments takes about 30 s. To avoid it, append, delete from the end, choose a policy that puts new rows after the hidden nodes, and keep emptied wrappers if many unseen siblings follow them.
- **Choosing among many places.** A move, or an insert that doesn't continue a paste, looks at each place that its position could mean, and each emptied wrapper adds some. Replacing 20,000 wrapped rows by a deletion and an insert for each takes about 8 s. To avoid it, drop emptied wrappers, or update the rows, or delete them all and then paste the new ones.
- **Splitting or joining a very long chain.** Each split or join costs time for the way down to its row and for the length of its chain, though none for what's under it. Translating 10,000 joins that build one chain takes about 2 s. To avoid it, leave the joins to `complete`.

## Depth
The code recurses, so a tree that's too deep for the stack is a panic. The limit depends on how your program is built. Each call is tested with this many levels below the source's root, counting wrappers and hidden nodes:

| Build | Levels |
|-|-|
| Native | 10,000 |
| JavaScript (`--js`) | 1,500 |
| Wasm (`--wasm`) | 1,000 |

Under Node 22, some calls panic from about 2,100 levels as JavaScript, and from about 1,700 as Wasm. Natively, a million do. A browser, or a native library that's called from another language, may have a smaller stack, and neither is tested.
