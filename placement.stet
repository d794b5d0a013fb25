// Chooses the place in the source for a node that's put between two siblings in the view. There can
// be several: on either side of a hidden node, and inside or outside of a dissolved wrapper.
import ./marks { Marked }
import ./tree { TreePath }

// Nesting narrows the places down, and side settles what's left.
pub data Policy { nesting: Nesting = :innermost, side: Side = :first }

pub type Nesting =
  // Only the places that are inside the most dissolved wrappers.
  | innermost
  // Only those that are inside the fewest.
  | outermost
  // All of them.
  | any_depth

// The first or the last in the order that the source is written.
pub type Side = first | last

// Returns the way from a node to each place where a new node would be its visible child at index,
// in the order that the source is written.
pub fn places<T: Owned>(parent: Marked<T>, index: Int) -> List<TreePath> {
  var search = Search { index }
  search.visit(parent)
  search.found
}

// passed counts the visible children so far, and path leads to the wrapper that's being visited.
type Search { index: Int, passed: Int = 0, path: TreePath = [], found: List<TreePath> = [] }

fn Search.visit<T: Owned>(edit self, node: Marked<T>) {
  for at in 0..=node.children.size {
    if @passed > @index { return }
    @path.push(at)
    if @passed == @index { @found.push(@path) }
    if node.children.get(at) is some(child) {
      match child.value.role {
        :shown | :merged => @passed += 1
        :hidden => {}
        :dissolved => @visit(child)
      }
    }

    _ = @path.pop()
  }
}

// Returns the index of the place to use, or none if there are no places.
pub fn Policy.choose(self, options: [TreePath]) -> Int? {
  claim (result is none) == options.is_empty()
  claim if result is some(chosen) {
    0 <= chosen < options.size and every other, option in options {
      (if @nesting == :innermost { option.size <= options[chosen].size })
        and (if @nesting == :outermost { option.size >= options[chosen].size })
        and if @nesting == :any_depth or option.size == options[chosen].size {
          if @side == :first { chosen <= other } else { chosen >= other }
        }
    }
  }

  best = try options.map(option => @nesting.rank(option)).min()
  match @side {
    :first => options.find_where(option => @nesting.rank(option) == best)
    :last => options.find_last_where(option => @nesting.rank(option) == best)
  }
}

// A place with a lower rank is better.
fn Nesting.rank(self, place: TreePath) -> Int {
  match self {
    :innermost => -place.size
    :outermost => place.size
    :any_depth => 0
  }
}
