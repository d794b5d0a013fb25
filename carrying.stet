// Says which source edits and losses a list of view edits calls for, in the words that claims use.
// None of this runs. It judges the source edits that it's given, and doesn't work them out.
//
// Each path in those edits has to be a link, a place or an empty wrapper's, so none is of a hidden
// node or under one.

part proofs/carrying, proofs/by_value, proofs/hidden, proofs/unique

import ./markings {
  Marking, as_hidden, bare, below, has_sound_children, is_root, is_sound, marking, shows, viewed,
}
import ./marks { Mark }
import ./outlines
import ./placement { Policy }
import ./shapes { Shape, shape }
import ./spots { is_link }
import ./tree { Edit, Tree }
import ./view_edits { ViewEdit }
import ./views { Outline, Role, Values, outline, values_of }
import ./wrappers { is_empty_wrapper }

pub spec data Outcome<T: Owned> { marks: Marking<T>, lost: List<Loss<T>> }

// The marked source after a list of edits of its view, with all that they've lost. It's none unless
// made are the right source edits for each in turn.
pub spec fn outcome<T: Owned>(
  start: Marking<T>,
  edits: [ViewEdit<T>],
  made: [Edit<T>],
  policy: Policy,
) -> Outcome<T>? {
  decreases (edits.size, 1)

  if edits.size == 0 {
    return if made.size == 0 { Outcome { marks: start, lost: [] } } else { none }
  }

  step = edits.size - 1
  split = earlier_count(start, edits, made, policy)
  if split < 0 { return none }
  before = try outcome(start, edits[..step], made[..split], policy)
  Outcome {
    marks: try settled(before.marks, edits[step], made[split..], policy),
    lost: before.lost + losses(before.marks, step, made[split..]),
  }
}

// How many of the source edits are for all but the last edit of the view. That one has its own, and
// may have one more, which drops a wrapper.
pub spec fn earlier_count<T: Owned>(
  start: Marking<T>,
  edits: [ViewEdit<T>],
  made: [Edit<T>],
  policy: Policy,
) -> Int {
  require edits.size > 0
  decreases (edits.size, 0)
  claim result <= made.size

  step = edits.size - 1
  count = made.size - edit_count(edits[step])
  if not policy.drops_emptied_wrappers or count <= 0 or count == made.size { return count }
  if outcome(start, edits[..step], made[..count], policy) is none { count - 1 } else { count }
}

// The marked source after one edit of its view, or none unless made are the right source edits: its
// own, and then the deletion of any wrapper that's dropped.
pub spec fn settled<T: Owned>(
  root: Marking<T>,
  change: ViewEdit<T>,
  made: [Edit<T>],
  policy: Policy,
) -> Marking<T>? {
  count = edit_count(change)
  if made.size < count { return none }
  after = try carried(root, change, made[..count], policy)
  if dropped(after, made[..count], policy) is some(wrapper) {
    if made[count..] is [:delete(path)] and path == wrapper { after.removed(path) } else { none }
  } else if made.size == count {
    after
  } else {
    none
  }
}

// The wrapper that goes, if any, given an edit's own source edits and the source after them.
pub spec fn dropped<T: Owned>(after: Marking<T>, own: [Edit<T>], policy: Policy) -> [Int]? {
  if policy.drops_emptied_wrappers { wrappers.emptied(after, try own.last()) } else { none }
}

// An edit only takes more than its own source edits if the policy asks for that. All that then goes
// is wrappers, and the outermost is one that the row was taken out of.
pub proof fn only_drops_around_the_row<T: Owned>(
  root: Marking<T>,
  change: ViewEdit<T>,
  made: [Edit<T>],
  policy: Policy,
) {
  require settled(root, change, made, policy) is not none, made.size != edit_count(change)
  claim policy.drops_emptied_wrappers
    and change is :delete(row) | :move(row, _)
    and made is [:delete(origin) | :move(origin, _), :delete(path)]
    and is_link(root, origin, row, 0)
    and 0 < path.size < origin.size
    and root.removed(origin) is some(rest)
    and rest.at(origin[..path.size]) is some(wrapper)
    and is_empty_wrapper(wrapper)
    and carried(root, change, made[..1], policy) is some(after)
    and identical(after.at(path), some(wrapper))

  if change is :update(view_path, label) { prove dropped(root, made[..label.size], policy) is none }

  if made[0] is :delete(origin) and root.removed(origin) is some(rest) {
    wrappers.first_empty_is_found(rest, wrappers.parent_of(origin))
  }

  if made[0] is :move(origin, place)
      and root.removed(origin) is some(rest)
      and root.at(origin) is some(node) {
    wrappers.insert_empties_nothing(rest, wrappers.parent_of(origin), place, node)
  }
}

// The marked source after an edit's own source edits, or none unless made are the right ones.
pub spec fn carried<T: Owned>(
  root: Marking<T>,
  change: ViewEdit<T>,
  made: [Edit<T>],
  policy: Policy,
) -> Marking<T>? {
  if made.size != edit_count(change) or not labels_fit(viewed(root), change) { return none }
  match change {
    :insert(view_path, view) => {
      :insert(path, node) = made[0] else return none
      added = written_out(outline(view))
      if not identical(shape(node), bare(added)) or not policy.chooses(root, view_path, path) {
        return none
      }

      root.inserted(path, added)
    }
    :move(from, to) => {
      if from == to { return root }
      :move(origin, path) = made[0] else return none
      rest = try root.removed(origin)
      if not is_link(root, origin, from, 0) or not policy.chooses(rest, to, path) { return none }
      rest.inserted(path, try root.at(origin))
    }
    :update(view_path, label) => relabeled(root, view_path, label, made)
    :delete(view_path) => {
      :delete(path) = made[0] else return none
      if is_link(root, path, view_path, 0) { root.removed(path) } else { none }
    }
    :split(view_path, count) => recast(root, view_path, count - 1, :shown)
    :join(view_path) => {
      seen = try viewed(root).at(view_path)
      recast(root, view_path, seen.value.items.size - 1, :merged)
    }
  }
}

// The marked source once a link of a chain has another role. The source itself is the same.
pub spec fn recast<T: Owned>(
  root: Marking<T>,
  view_path: [Int],
  link: Int,
  role: Role,
) -> Marking<T>? {
  path = try spots.link_path(root, view_path, link)
  if path.size == 0 or not is_link(root, path, view_path, link) { return none }
  root.updated(path, Mark { role, value: (try root.at(path)).value.value })
}

// How many source edits an edit of the view takes, apart from dropping a wrapper.
pub spec fn edit_count<T: Owned>(change: ViewEdit<T>) -> Int {
  match change {
    :insert(_, _) | :delete(_) => 1
    :move(from, to) => if from == to { 0 } else { 1 }
    :update(_, label) => label.size
    :split(_, _) | :join(_) => 0
  }
}

// Whether no new label is empty, and an update keeps its label's size.
pub spec fn labels_fit<T: Owned>(view: Outline<T>, change: ViewEdit<T>) -> Bool {
  match change {
    :insert(_, added) => has_labels(outline(added))
    :update(path, label) => view.at(path) is some(node) and node.value.items.size == label.size
    :move(_, _) | :delete(_) | :split(_, _) | :join(_) => true
  }
}

pub spec fn has_labels<T: Owned>(view: Outline<T>) -> Bool {
  view.value.items.size > 0 and every child in view.children { has_labels(child) }
}

// A new part of the view, with a node for each value of each label.
pub spec fn written_out<T: Owned>(view: Outline<T>) -> Marking<T> {
  require has_labels(view)

  chained(view.value.items, view.children.map(child => written_out(child)))
}

pub spec fn chained<T: Owned>(label: [T], children: [Marking<T>]) -> Marking<T> {
  require label.size > 0

  if label.size == 1 {
    return Shape { value: Mark { role: :shown, value: label[0] }, children }
  }

  Shape {
    value: Mark { role: :merged, value: label[0] },
    children: [chained(label[1..], children)],
  }
}

// The marked source once the first links of a chain have their new values, one edit for each.
pub spec fn relabeled<T: Owned>(
  root: Marking<T>,
  view_path: [Int],
  label: [T],
  made: [Edit<T>],
) -> Marking<T>? {
  if made.size == 0 { return root }
  link = made.size - 1
  before = try relabeled(root, view_path, label, made[..link])
  :update(path, value) = made[link] else return none
  if not is_link(before, path, view_path, link) or not identical(value, try label.get(link)) {
    return none
  }

  before.updated(path, Mark { role: (try before.at(path)).value.role, value })
}

// A Lost as proofs see it.
pub spec data Loss<T: Owned> { step: Int, path: List<Int>, node: Shape<T> }

// What a step's source edits lose, which is nothing unless they start with a deletion.
pub spec fn losses<T: Owned>(root: Marking<T>, step: Int, made: [Edit<T>]) -> [Loss<T>] {
  if made is [:delete(path), ..] and root.at(path) is some(node) {
    hidden_in(node, step, path)
  } else {
    []
  }
}

// The outermost hidden nodes of the subtree at a path, in the order that they're written.
pub spec fn hidden_in<T: Owned>(node: Marking<T>, step: Int, path: [Int]) -> [Loss<T>] {
  if node.value.role == :hidden { return [Loss { step, path, node: bare(node) }] }
  hidden_before(node, node.children.size, step, path)
}

// The same for a node's children before an index.
pub spec fn hidden_before<T: Owned>(
  node: Marking<T>,
  index: Int,
  step: Int,
  path: [Int],
) -> [Loss<T>] {
  if not 0 < index <= node.children.size { return [] }
  last = index - 1
  hidden_before(node, last, step, path) + hidden_in(node.children[last], step, path + [last])
}

// How many of the outermost hidden nodes are this very subtree.
pub spec fn copies<T: Owned>(node: Marking<T>, hidden: Shape<T>) -> Int {
  if node.value.role != :hidden { return node.children.sum(child => copies(child, hidden)) }
  if identical(bare(node), hidden) { 1 } else { 0 }
}

// How many of the losses are this very subtree.
pub spec fn reports<T: Owned>(lost: [Loss<T>], hidden: Shape<T>) -> Int {
  lost.count(loss => identical(loss.node, hidden))
}
