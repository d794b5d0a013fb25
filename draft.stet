// Turns each edit of a view into edits of its source.
//
// Nodes aren't classified again from one edit to the next, and only a split or a join changes the
// role in a mark. So a list of edits may pass through a view that no source has, such as a merged
// node beside its only child, as long as it doesn't end there. That's for the caller to check.
import ./carets { Caret }
import ./carrying { Loss, carried, hidden_before, hidden_in, labels_fit, losses, relabeled }
import ./markings { Marking, bare, is_root, value_of, viewed }
import ./marks { Chain, Mark, Marked }
import ./placement { Policy }
import ./shapes { Shape, shape }
import ./spots
import ./tally { Cursor, Tallied }
import ./tree { Edit, Tree, TreePath }
import ./view_edits { Cut, ViewEdit }
import ./views { Role, View }
import ./wrappers

// A hidden node, with all that's under it, which was lost to the view's edit at index step. Its
// path is the one that it had in the source just before that edit.
pub data Lost<T: Owned> { step: Int, path: TreePath, node: Tree<T> }

// A source that's being edited, with the edits so far and what they've lost.
pub data Draft<T: Owned> {
  tallied: Tallied<T>,
  edits: List<Edit<T>> = [],
  lost: List<Lost<T>> = [],
  // If the last edit was an insert, this is where the next row of its paste would go.
  caret: Caret? = none,
}

// Returns false if a label doesn't fit: it's empty, or an update would change its size. The edit
// has to be one that can be made to the draft's view, and each edit has to have the same policy.
pub fn Draft.apply<T: Owned + Copy>(
  edit self,
  step: Int,
  change: ViewEdit<T>,
  policy: Policy,
) -> Bool {
  claim change is :delete(_) or identical(@lost, old @lost)
  claim every source: Tree<T> {
    if (old self).comes_from(source) { @comes_from(source) }
  }

  claim if is_root((old self).marking()) and (old self).caret_fits(policy) {
    result == labels_fit(viewed((old self).marking()), change)
      and if result {
        @has_settled(old self, change, policy)
          and @caret_fits(policy)
          and @has_reported(old self, step)
      }
  }

  count = @edits.size
  if not @carry(step, change, policy) { return false }
  if policy.drops_emptied_wrappers and @edits.size > count { @drop_emptied() }
  true
}

// The same, but it only makes the edit's own source edits.
fn Draft.carry<T: Owned + Copy>(edit self, step: Int, change: ViewEdit<T>, policy: Policy) -> Bool {
  if change is not :insert(_, _) { @caret = none }
  match change {
    :insert(path, node) => return @insert(path, node, policy)
    :move(from, to) => @move(from, to, policy)
    :update(path, label) => return @update(path, label)
    :delete(path) => @delete(step, path)
    :split(path, count) => @recut(path, :split(count))
    :join(path) => @recut(path, :join)
  }

  true
}

fn Draft.insert<T: Owned + Copy>(edit self, path: [Int], view: View<T>, policy: Policy) -> Bool {
  claim every source: Tree<T> {
    if (old self).comes_from(source) { @comes_from(source) }
  }

  claim result == carrying.has_labels(views.outline(view))
  claim if result and is_root((old self).marking()) and (old self).caret_fits(policy) {
    @has_carried(old self, :insert(path, view), policy) and @caret_fits(policy)
  }

  node = marks.expand(view) else return false
  place = if @caret is some(caret) and caret.view_path == path {
    caret.place
  } else {
    place_for(@tallied.cursor(), path, policy)
  }

  proof if is_root(@marking()) and @caret_fits(policy) {
    carets.policy_goes_on(policy, @marking(), path, place, shape(node))
    if @caret is some(caret) and caret.view_path.size < path.size {
      carets.policy_stays(
        policy,
        @marking(),
        caret.view_path,
        caret.place,
        path,
        place,
        shape(node),
      )
    }
  }

  proof shapes.insert_then_map(@marking(), place, shape(node), value_of)
  @edits.push(:insert(place, marks.unmark(node)))
  @tallied.insert(place, Tallied(node))

  // A pasted row has no wrappers or hidden nodes, so the inserts under it need no caret.
  if not (@caret is some(caret) and caret.last_row_holds(path)) {
    @caret = Caret.after(path, place)
  }

  true
}

fn Draft.move<T: Owned + Copy>(edit self, from: [Int], to: [Int], policy: Policy) {
  claim every source: Tree<T> {
    if (old self).comes_from(source) { @comes_from(source) }
  }

  claim if is_root((old self).marking()) { @has_carried(old self, :move(from, to), policy) }

  // The policy might choose another place for the same position.
  if from == to { return }

  origin = reach(edit @tallied, from).first()
  proof if is_root(@marking()) and origin.size > 0 { spots.remove_shows(@marking(), origin, from) }

  proof shapes.at_then_map(@marking(), origin, value_of)
  proof shapes.remove_then_map(@marking(), origin, value_of)
  moved = @tallied.remove(origin)
  place = place_for(@tallied.cursor(), to, policy)
  proof shapes.insert_then_map(@marking(), place, shape(moved.root), value_of)
  @tallied.insert(place, moved)
  @edits.push(:move(origin, place))
}

fn Draft.update<T: Owned + Copy>(edit self, path: [Int], label: [T]) -> Bool {
  claim every source: Tree<T> {
    if (old self).comes_from(source) { @comes_from(source) }
  }

  claim if is_root((old self).marking()) {
    result == labels_fit(viewed((old self).marking()), :update(path, label))
      and if result {
        (old @edits).is_prefix_of(@edits)
          and @edits.size == old @edits.size + label.size
          and identical(
            relabeled((old self).marking(), path, label, @edits[old @edits.size..]),
            some(@marking()),
          )
      }
  }

  claim every step: Int { @has_reported(old self, step) }

  chain = chain_at(@tallied.cursor(), path)
  proof if is_root(@marking()) { marks.chain_is_in_view(@marking(), chain, path) }
  targets = chain.paths()

  // There's no telling which node of the chain to drop, or where to add one.
  if label.size != targets.size { return false }

  for index, target in targets {
    invariant if is_root((old self).marking()) {
      chain.is_at(@marking(), path)
        and identical(
          relabeled((old self).marking(), path, label, @edits[old @edits.size..]),
          some(@marking()),
        )
    }

    spec (before, made) = (@marking(), @edits[old @edits.size..])
    role = if index < targets.size - 1 { Role.merged } else { :shown }
    proof shapes.update_then_map(@marking(), target, Mark { role, value: label[index] }, value_of)
    @tallied.update(target, Mark { role, value: label[index] })
    @edits.push(:update(target, label[index]))
    proof if is_root((old self).marking()) {
      marks.update_keeps_chain(
        before,
        chain,
        path,
        index,
        Mark { role, value: label[index] },
        @marking(),
      )
    }
  }

  true
}

fn Draft.delete<T: Owned + Copy>(edit self, step: Int, path: [Int]) {
  claim every source: Tree<T> {
    if (old self).comes_from(source) { @comes_from(source) }
  }

  claim if is_root((old self).marking()) {
    every policy: Policy { @has_carried(old self, :delete(path), policy) }
  }

  claim @has_reported(old self, step)

  var origin = chain_at(@tallied.cursor(), path).first()
  proof shapes.remove_then_map(@marking(), origin, value_of)
  deleted = @tallied.remove(origin)
  @edits.push(:delete(origin))
  add_lost(deleted.root, step, edit origin, edit @lost)
}

// Deletes the outermost wrapper that the last source edit has left empty, if there is one.
fn Draft.drop_emptied<T: Owned + Copy>(edit self) {
  claim every source: Tree<T> {
    if (old self).comes_from(source) { @comes_from(source) }
  }

  claim if wrappers.emptied((old self).marking(), (old @edits)[old @edits.size - 1])
      is some(wrapper) {
    (old @edits).is_prefix_of(@edits)
      and @edits[old @edits.size..] is [:delete(path)]
      and path == wrapper
      and identical((old self).marking().removed(path), some(@marking()))
  } else {
    identical(self, old self)
  }

  path = wrappers.emptied_by(@edits[@edits.size - 1], @tallied.cursor()) else return
  proof shapes.remove_then_map(@marking(), path, value_of)
  _ = @tallied.remove(path)
  @edits.push(:delete(path))
}

// A chain goes on for as long as its nodes are marked as merged, so this only changes one mark.
fn Draft.recut<T: Owned + Copy>(edit self, path: [Int], cut: Cut) {
  require not path.is_empty()
  claim every source: Tree<T> {
    if (old self).comes_from(source) { @comes_from(source) }
  }

  claim if is_root((old self).marking()) {
    every policy: Policy {
      match cut {
        :split(count) => @has_carried(old self, :split(path, count), policy)
        :join => @has_carried(old self, :join(path), policy)
      }
    }
  }

  chain = reach(edit @tallied, path)
  (link, role) = match cut {
    :split(count) => (count - 1, Role.shown)
    :join => (chain.depths.size - 1, Role.merged)
  }

  target = chain.last[..chain.depths[link]]
  mark = Mark { role, value: @tallied.cursor().at(target).node.value.value }
  proof {
    markings.recast_keeps_the_source(@marking(), target, role)
    if is_root(@marking()) {
      marks.chain_is_in_view(@marking(), chain, path)
      spots.link_is_found(@marking(), target, path, link)
    }
  }

  @tallied.update(target, mark)
}

// Adds the outermost hidden nodes of a deleted subtree, which was at path.
fn add_lost<T: Owned + Copy>(
  node: Marked<T>,
  step: Int,
  edit path: TreePath,
  edit lost: List<Lost<T>>,
) {
  claim path == old path
  claim identical(lost.map(loss), (old lost).map(loss) + hidden_in(shape(node), step, path))

  if node.value.role == :hidden {
    lost.push(Lost { step, path, node: marks.unmark(node) })
    return
  }

  for index, child in node.children {
    // The hidden nodes under the earlier children have been added.
    invariant identical(
      lost.map(loss),
      (old lost).map(loss) + hidden_before(shape(node), index, step, path),
    )

    path.push(index)
    add_lost(child, step, edit path, edit lost)
    _ = path.pop()
  }
}

fn chain_at<T: Owned>(root: Cursor<T>, view_path: [Int]) -> Chain {
  marks.find_chain(root, view_path) else panic("the path was checked against the view")
}

// The same, for an edit of just one link. The chain may go on below that, past many hidden nodes,
// which the next edit of it shouldn't have to pass again.
fn reach<T: Owned>(edit tallied: Tallied<T>, view_path: [Int]) -> Chain {
  chain = chain_at(tallied.cursor(), view_path)
  tallied.count_along(chain.last)
  chain
}

// Returns the source path for a node that's to have this path in the view. A chain's children are
// those of its last node.
fn place_for<T: Owned>(root: Cursor<T>, view_path: [Int], policy: Policy) -> TreePath {
  claim if is_root(shape(root.node)) { policy.chooses(shape(root.node), view_path, result) }

  index = view_path.last() else panic("the path was checked against the view")
  chain = chain_at(root, view_path[..view_path.size - 1])
  parent = root.at(chain.last)
  way = policy.place(parent, index) else panic("the path was checked against the view")
  proof if is_root(shape(root.node)) {
    above = view_path[..view_path.size - 1]
    placement.chooses_in_source(
      policy,
      shape(root.node),
      chain,
      above,
      shape(parent.node),
      way,
      index,
    )
  }

  chain.last + way
}

pub spec fn Draft.marking(self) -> Marking<T> { shape(@tallied.root) }

// Whether the caret has the place that a search would find.
pub spec fn Draft.caret_fits(self, policy: Policy) -> Bool {
  if @caret is some(caret) {
    policy.chooses(@marking(), caret.view_path, caret.place)
  } else {
    true
  }
}

// Whether the edits so far turn a source into the one that's marked.
pub spec fn Draft.comes_from(self, source: Tree<T>) -> Bool {
  identical(shape(source).after_all(@edits), some(bare(@marking())))
}

pub spec fn loss<T: Owned>(entry: Lost<T>) -> Loss<T> {
  Loss { step: entry.step, path: entry.path, node: shape(entry.node) }
}

// Whether the edits since an earlier draft are the right ones for an edit of its view.
pub spec fn Draft.has_settled(self, before: Draft<T>, change: ViewEdit<T>, policy: Policy) -> Bool {
  before.edits.is_prefix_of(@edits)
    and identical(
      carrying.settled(before.marking(), change, @edits[before.edits.size..], policy),
      some(@marking()),
    )
}

// The same, before any wrapper is dropped.
pub spec fn Draft.has_carried(self, before: Draft<T>, change: ViewEdit<T>, policy: Policy) -> Bool {
  before.edits.is_prefix_of(@edits)
    and identical(
      carried(before.marking(), change, @edits[before.edits.size..], policy),
      some(@marking()),
    )
}

// Whether the losses since an earlier draft are just those of the source edits since then.
pub spec fn Draft.has_reported(self, before: Draft<T>, step: Int) -> Bool {
  before.edits.size <= @edits.size
    and identical(
      @lost.map(loss),
      before.lost.map(loss) + losses(before.marking(), step, @edits[before.edits.size..]),
    )
}

// Whether this draft has just what a list of edits calls for, given the marks that it began with.
pub spec fn Draft.follows(self, start: Marking<T>, edits: [ViewEdit<T>], policy: Policy) -> Bool {
  carrying.outcome(start, edits, @edits, policy) is some(called_for)
    and identical(called_for.marks, @marking())
    and identical(called_for.lost, @lost.map(loss))
}
