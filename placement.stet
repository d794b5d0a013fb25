// Chooses the place in the source for a node that's put between two siblings in the view. There can
// be several: on either side of a hidden node, and inside or outside of a dissolved wrapper.
import ./marks { Marked }
import ./tree { TreePath }

// Nesting narrows the places down, and side settles what's left.
pub data Policy { nesting: Nesting = :innermost, side: Side = :first }

pub type Nesting =
  // Only the places that are inside the most dissolved wrappers.
  | innermost
  // Only those that are inside the fewest.
  | outermost
  // All of them.
  | any_depth

// The first or the last in the order that the source is written.
pub type Side = first | last

// Returns the way from a node to the place where a new node would be its visible child at index, or
// none if it has too few children for that.
internal fn Policy.place<T: Owned>(self, parent: Marked<T>, index: Int) -> TreePath? {
  // Keeping each place's whole path would take quadratic memory where wrappers are nested deeply,
  // so one walk finds the depths, and another finds the path that's chosen.
  var depths = List<Size>()
  each_place(parent, index, path => depths.push(path.size))
  chosen = try @choose(depths)

  var found: TreePath? = none, count = 0
  each_place(parent, index, path => {
    if count == chosen { found = copy path }
    count += 1
  })

  found
}

// Returns the index of the place to use, given each one's depth, or none if there are no places.
fn Policy.choose(self, depths: [Size]) -> Int? {
  claim (result is none) == depths.is_empty()
  claim if result is some(chosen) {
    0 <= chosen < depths.size and every other, depth in depths {
      (if @nesting == :innermost { depth <= depths[chosen] })
        and (if @nesting == :outermost { depth >= depths[chosen] })
        and if @nesting == :any_depth or depth == depths[chosen] {
          if @side == :first { chosen <= other } else { chosen >= other }
        }
    }
  }

  best = try depths.map(depth => @nesting.rank(depth)).min()
  match @side {
    :first => depths.find_where(depth => @nesting.rank(depth) == best)
    :last => depths.find_last_where(depth => @nesting.rank(depth) == best)
  }
}

// A place with a lower rank is better.
fn Nesting.rank(self, depth: Size) -> Int {
  match self {
    :innermost => -depth
    :outermost => depth
    :any_depth => 0
  }
}

// Visits the way to each place that the position could mean, in the order that the source is
// written.
fn each_place<T: Owned>(parent: Marked<T>, index: Int, visit: fn([Int])) {
  var skip = index, path = TreePath()
  walk(parent, edit skip, edit path, visit)
}

// skip is how many visible nodes still come before the position.
fn walk<T: Owned>(node: Marked<T>, edit skip: Int, edit path: TreePath, visit: fn([Int])) {
  for at in 0..=node.children.size {
    if skip < 0 { return }
    path.push(at)
    if skip == 0 { visit(path) }
    if node.children.get(at) is some(child) {
      match child.value.role {
        :shown | :merged => skip -= 1
        :hidden => {}
        :dissolved => walk(child, edit skip, edit path, visit)
      }
    }

    _ = path.pop()
  }
}
