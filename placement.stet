// Chooses the place in the source for a node that's put between two siblings in the view. There can
// be several: on either side of a hidden node, and inside or outside of a dissolved wrapper.

part proofs/placement

import ./markings { Marking, below, is_root }
import ./marks { Chain }
import ./shapes { shape }
import ./spots { is_place, shown_before }
import ./tally { Cursor }
import ./tree { TreePath }

pub data Policy {
  // Nesting narrows the places down, and side settles what's left.
  nesting: Nesting = :innermost,
  side: Side = :first,
  // Whether a wrapper is deleted when its last row is taken out. One that holds a hidden node
  // stays.
  drops_emptied_wrappers: Bool = false,
}

pub type Nesting =
  // Only the places that are inside the most dissolved wrappers.
  | innermost
  // Only those that are inside the fewest.
  | outermost
  // All of them.
  | any_depth

// The first or the last in the order that the source is written.
pub type Side = first | last

// Returns the way from a node to the place where a new node would be its visible child at index, or
// none if it has too few children for that.
internal fn Policy.place<T: Owned>(self, parent: Cursor<T>, index: Int) -> TreePath? {
  claim if result is some(path) {
    @chooses(shape(parent.node), [index], path)
  } else {
    not 0 <= index <= below(shape(parent.node)).size
  }

  proof finds_every_place(shape(parent.node), index)

  // Keeping each place's whole path would take quadratic memory where wrappers are nested deeply,
  // so one walk finds the depths, and another finds the path that's chosen.
  chosen = try @choose(survey(parent, index, none).depths)
  survey(parent, index, chosen).found
}

// Whether a path is a place for a node that's to be at view_path, and is preferred to every other.
internal spec fn Policy.chooses<T: Owned>(
  self,
  root: Marking<T>,
  view_path: [Int],
  path: [Int],
) -> Bool {
  is_place(root, path, view_path) and every other: TreePath {
    if is_place(root, other, view_path) and other != path { @prefers(path, other) }
  }
}

internal spec fn Policy.prefers(self, a: [Int], b: [Int]) -> Bool {
  match @nesting {
    :innermost if a.size != b.size => a.size > b.size
    :outermost if a.size != b.size => a.size < b.size
    else => if @side == :first { is_before(a, b) } else { is_before(b, a) }
  }
}

// Whether one place comes before another, in the order that the source is written.
pub spec fn is_before(a: [Int], b: [Int]) -> Bool {
  if a.size == 0 or b.size == 0 { return b.size > 0 }
  a[0] < b[0] or (a[0] == b[0] and is_before(a[1..], b[1..]))
}

// Returns the index of the place to use, given each one's depth, or none if there are no places.
fn Policy.choose(self, depths: [Size]) -> Int? {
  claim (result is none) == depths.is_empty()
  claim if result is some(chosen) {
    0 <= chosen < depths.size and every other, depth in depths {
      (if @nesting == :innermost { depth <= depths[chosen] })
        and (if @nesting == :outermost { depth >= depths[chosen] })
        and if @nesting == :any_depth or depth == depths[chosen] {
          if @side == :first { chosen <= other } else { chosen >= other }
        }
    }
  }

  best = try depths.map(depth => @nesting.rank(depth)).min()
  match @side {
    :first => depths.find_where(depth => @nesting.rank(depth) == best)
    :last => depths.find_last_where(depth => @nesting.rank(depth) == best)
  }
}

// A place with a lower rank is better.
fn Nesting.rank(self, depth: Size) -> Int {
  match self {
    :innermost => -depth
    :outermost => depth
    :any_depth => 0
  }
}

// The depth of each place that a walk has passed, and the way to the one at index wanted.
type Survey {
  wanted: Int?,
  depths: List<Size> = [],
  found: TreePath? = none,
  passed: ProofOnly<List<TreePath>> = proof_only([]),
}
  claim @depths.size == @passed.size and every at, depth in @depths { depth == @passed[at].size }
  claim @found == if @wanted is some(at) { @passed.get(at) } else { none }

fn Survey.pass(edit self, path: [Int]) {
  claim @passed == old @passed + [path] and @wanted == old @wanted

  if @wanted == @depths.size { @found = copy path }
  @depths.push(path.size)
  @passed = proof_only(@passed + [path])
}

// Passes each place that the position could mean, in the order that the source is written.
fn survey<T: Owned>(parent: Cursor<T>, index: Int, wanted: Int?) -> Survey {
  claim result.passed == places(shape(parent.node), parent.node.children.size + 1, index)
    and result.wanted == wanted

  var skip = index, path = TreePath(), notes = Survey { wanted }
  walk(parent, edit skip, edit path, edit notes)
  notes
}

// skip is how many visible nodes still come before the position.
// allow(deep-input): it goes no deeper than the source does.
fn walk<T: Owned>(here: Cursor<T>, edit skip: Int, edit path: TreePath, edit notes: Survey) {
  spec marked = shape(here.node)

  decreases here.node.node_count()
  claim terminates
  claim path == old path and notes.wanted == old notes.wanted
  claim max(skip, -1) == max(old skip - below(marked).size, -1)
  claim notes.passed
    == old notes.passed + under(path, places(marked, here.node.children.size + 1, old skip))

  // No place lies in or before a child that ends short of the position.
  (start, passed) = here.leap(skip - 1)
  proof none_are_earlier(marked, start, skip)
  skip -= passed
  for at in start..=here.node.children.size {
    invariant max(skip, -1) == max(old skip - shown_before(marked, at), -1)
    invariant notes.passed == old notes.passed + under(path, places(marked, at, old skip))

    proof {
      none_are_later(marked, at, here.node.children.size + 1, old skip)
      next_places(marked, at, old skip, path)
      if at < here.node.children.size { spots.split_at(marked, at) }
    }

    if skip < 0 { return }
    path.push(at)
    if skip == 0 { notes.pass(path) }
    if here.node.children.get(at) is some(child) {
      match child.value.role {
        :shown | :merged => skip -= 1
        :hidden => {}
        :dissolved => walk(here.child(at), edit skip, edit path, edit notes)
      }
    }

    _ = path.pop()
  }
}
