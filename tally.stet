// Remembers the width of each child in a marked source, which is how many nodes it gives to its
// parent in the view. Their running total leads to a position, so that a long list of edits doesn't
// count the same siblings again for each one.
//
// Children are only counted as far as an edit has reached, so a tally can be blank or partial, but
// it's never wrong. An edit corrects the counts that it changes, and doesn't drop any, since a list
// could then have the same siblings counted again after each of its edits.

part proofs/tally

import ./markings { Marking, below, shows }
import ./marks { Mark, Marked }
import ./shapes { shape }
import ./spots { shown_before }
import ./sums { Sums }
import ./views { Role }

// A marked source, or a part that was taken out of one. It can only be edited along with its tally.
pub type Tallied<T: Owned> { pub readonly root: Marked<T>, tally: Tally = blank }
  claim @tally.fits(shape(@root))

pub fn Tallied.new(take root: Marked<T>) -> Tallied<T> { Tallied { root } }

pub fn Tallied.cursor(self) -> Cursor<T> { Cursor { node: @root, tally: @tally } }

pub fn Tallied.insert(edit self, path: [Int], take part: Tallied<T>) {
  Tallied { root, tally } = take part
  own: Box<Tally>? = if tally == blank { none } else { Box.of(tally) }
  @tally.count_along(@root, path)

  // The root is in no wrapper, so there's nothing to pass its growth on to.
  _ = @tally.count_in(@root, path, marks.width(root), own)
  @root.insert(path, root) catch _ { panic("a place that was found is in the source") }
}

// The node takes its tally with it, so what's under it isn't counted again if it's put back.
pub fn Tallied.remove(edit self, path: [Int]) -> Tallied<T> {
  @tally.count_along(@root, path)
  (own, _) = @tally.count_out(@root, path)
  root = @root.remove(path) catch _ { panic("a node that was found is in the source") }
  boxed = take own else return Tallied { root }
  Tallied { root, tally: take boxed.value }
}

// The node and its new mark each have to be shown or merged, so that no count changes.
pub fn Tallied.update(edit self, path: [Int], take mark: Mark<T>) {
  require mark.role is :shown | :merged

  @tally.count_along(@root, path)
  proof update_keeps_counts(@tally, shape(@root), path, mark)
  replaced = @root.update(path, mark) catch _ { panic("a node that was found is in the source") }
  if replaced.role is :hidden | :dissolved { panic("a node that was found is in the view") }
}

// Counts the siblings on the way to a node, so that finding it again won't pass each of them.
pub fn Tallied.count_along(edit self, path: [Int]) { @tally.count_along(@root, path) }

// Counts the children of every node that isn't hidden, so that no search has to pass each sibling,
// even one that finds nothing.
pub fn Tallied.count_all(edit self) { @tally.count_all(@root) }

// A node of a marked source, with what's been counted of its children.
pub type Cursor<T: Owned> { pub readonly node: read Marked<T>, tally: read Tally }
  claim @tally.fits(shape(@node))

pub fn Cursor.child(self, index: Int) -> Cursor<T> {
  Cursor { node: @node.children[index], tally: @tally.of_child(index) }
}

pub fn Cursor.at(self, path: [Int]) -> Cursor<T> {
  claim identical(shape(@node).at(path), some(shape(result.node)))
  claim result.node.node_count() <= @node.node_count() - path.size

  var here = self
  for done, index in path {
    invariant identical(shape(here.node).at(path[done..]), shape(@node).at(path))

    here = here.child(index)
  }

  here
}

// Passes the first children, as far as they're known to show no more than limit nodes in all.
// Returns how many it passed, and how many nodes they show.
pub fn Cursor.leap(self, limit: Int) -> (Int, Int) {
  claim 0 <= result.0 <= @node.children.size and result.1 == shown_before(shape(@node), result.0)
  claim result.0 == 0 or result.1 <= limit

  (count, shown) = @tally.widths.leap(limit)
  proof widths_add_up(@tally, shape(@node), count)
  (count, shown)
}

type Tally {
  // How many visible nodes each of the first so many children has.
  widths: Sums = Sums(),
  // The tallies of the first so many children. They're boxed so that they're quick to shift.
  inner: List<Box<Tally>?> = [],
}

const blank = Tally {}

// Whether all that a tally remembers is true of a node.
spec fn Tally.fits<T: Owned>(self, node: Marking<T>) -> Bool {
  @widths.counts.size <= node.children.size
    and @inner.size <= node.children.size
    and (every index, width in @widths.counts { width == shows(node.children[index]).size })
    and every index, slot in @inner { slot_fits(slot, node.children[index]) }
}

spec fn slot_fits<T: Owned>(slot: Box<Tally>?, node: Marking<T>) -> Bool {
  if slot is some(tally) { tally.fits(node) } else { true }
}

fn Tally.of_child(self, index: Int) -> read Tally {
  if @inner.get(index) is some(some(child)) { child.value } else { blank }
}

// The same, to be edited.
fn Tally.open_child(edit self, index: Size) -> edit Tally {
  @inner.grow_to(index + 1, none)
  if @inner[index] is none { @inner[index] = Box.of(blank) }
  edit child = @inner[index] else panic("it was just made")
  child.value
}

// Counts the children that come before each step of a path.
fn Tally.count_along<T: Owned>(edit self, node: Marked<T>, path: [Int]) {
  claim if (old self).fits(shape(node)) { @fits(shape(node)) }

  [index, ..] = path else return
  @count_children(node, index)
  if path.size > 1 {
    @open_child(index).count_along(node.children[index], path[1..])
  }
}

fn Tally.count_all<T: Owned>(edit self, node: Marked<T>) {
  claim if (old self).fits(shape(node)) { @fits(shape(node)) }

  for index, child in node.children {
    if child.value.role != :hidden and not child.children.is_empty() {
      @open_child(index).count_all(child)
    }
  }

  @count_children(node, node.children.size)
}

// Makes sure that a node's first so many children have been counted.
fn Tally.count_children<T: Owned>(edit self, node: Marked<T>, count: Int) {
  claim if (old self).fits(shape(node)) { @fits(shape(node)) }
  claim @widths.counts.size >= count

  for index in @widths.counts.size..count {
    invariant @widths.counts.size == max(index, old @widths.counts.size)
      and if (old self).fits(shape(node)) { @fits(shape(node)) }

    child = node.children[index]
    width = match child.value.role {
      :shown | :merged => 1
      :hidden => 0
      :dissolved => {
        edit inside = @open_child(index)
        inside.count_children(child, child.children.size)
        proof if inside.fits(shape(child)) {
          widths_add_up(inside, shape(child), child.children.size)
        }

        inside.widths.counts.sum()
      }
    }

    @widths.push(width)
  }
}

// Counts in a node that's about to be inserted at a path, given its width and its own tally.
// Returns how many visible children that adds to this node, which a wrapper has to pass on to its
// parent.
fn Tally.count_in<T: Owned>(
  edit self,
  node: Marked<T>,
  path: [Int],
  width: Int,
  take own: Box<Tally>?,
) -> Int {
  claim every added: Marking<T> {
    if (old self).fits(shape(node))
        and width == shows(added).size
        and slot_fits(old own, added)
        and shape(node).inserted(path, added) is some(after) {
      @fits(after) and has_grown(shape(node), after, result)
    }
  }

  index = path[0]
  if path.size > 1 {
    child = node.children[index]
    growth = @open_child(index).count_in(child, path[1..], width, own)
    return @pass_on(index, child.value.role, growth)
  }

  if index < @widths.counts.size { @widths.insert(index, width) }
  if index < @inner.size or own is not none {
    @inner.grow_to(index, none)
    @inner.insert(index, own)
  }

  width
}

// Counts out the node that's about to be removed from a path. Returns its own tally, and this
// node's growth, as count_in does.
fn Tally.count_out<T: Owned>(edit self, node: Marked<T>, path: [Int]) -> (Box<Tally>?, Int) {
  claim if (old self).fits(shape(node))
      and shape(node).at(path) is some(removed)
      and shape(node).removed(path) is some(after) {
    @fits(after) and slot_fits(result.0, removed) and has_grown(shape(node), after, result.1)
  }

  index = path[0]
  child = node.children[index]
  if path.size > 1 {
    (own, growth) = @open_child(index).count_out(child, path[1..])
    return (own, @pass_on(index, child.value.role, growth))
  }

  if index < @widths.counts.size { @widths.remove(index) }
  own = if index < @inner.size { @inner.remove(index) } else { none }
  (own, -marks.width(child))
}

// Corrects a child's width, once it has so many more visible children. Returns how many more this
// node then has, which is none unless the child is a wrapper.
fn Tally.pass_on(edit self, index: Size, role: Role, growth: Int) -> Int {
  if growth == 0 or role != :dissolved { return 0 }
  if index < @widths.counts.size { @widths.add(index, growth) }
  growth
}

// Whether an edit under a node has kept its role, and given it so many more visible children.
spec fn has_grown<T: Owned>(before: Marking<T>, after: Marking<T>, growth: Int) -> Bool {
  after.value.role == before.value.role and below(after).size == below(before).size + growth
}
