// Says what each edit does to a tree, in the words that claims use. None of this runs.

part proofs/shapes

import ./tree { Edit, Tree }

// A tree as proofs see it, with no limit on the size of its lists.
pub spec data Shape<T: Owned> { value: T, children: List<Shape<T>> }

pub spec fn shape<T: Owned>(tree: Tree<T>) -> Shape<T> {
  Shape { value: tree.value, children: tree.children.map(child => shape(child)) }
}

// The tree after each edit in turn, or none if one can't be made.
pub spec fn Shape.after_all(self, edits: [Edit<T>]) -> Shape<T>? {
  last = edits.last() else return self
  (try @after_all(edits[..edits.size - 1])).after(last)
}

pub spec fn Shape.after(self, change: Edit<T>) -> Shape<T>? {
  match change {
    :insert(path, node) => @inserted(path, shape(node))
    :move(from, to) => (try @removed(from)).inserted(to, try @at(from))
    :update(path, value) => @updated(path, value)
    :delete(path) => @removed(path)
  }
}

pub spec fn Shape.at(self, path: [Int]) -> Shape<T>? {
  if path.size == 0 { return self }
  (try @children.get(path[0])).at(path[1..])
}

pub spec fn Shape.inserted(self, path: [Int], node: Shape<T>) -> Shape<T>? {
  index = try path.first()
  if path.size > 1 {
    return @with_child(index, try (try @children.get(index)).inserted(path[1..], node))
  }

  if not 0 <= index <= @children.size { return none }
  Shape { value: @value, children: @children[..index] + [node] + @children[index..] }
}

// The same for several nodes, side by side.
pub spec fn Shape.spliced(self, path: [Int], nodes: [Shape<T>]) -> Shape<T>? {
  index = try path.first()
  if path.size > 1 {
    return @with_child(index, try (try @children.get(index)).spliced(path[1..], nodes))
  }

  if not 0 <= index <= @children.size { return none }
  Shape { value: @value, children: @children[..index] + nodes + @children[index..] }
}

pub spec fn Shape.removed(self, path: [Int]) -> Shape<T>? {
  index = try path.first()
  child = try @children.get(index)
  if path.size > 1 { return @with_child(index, try child.removed(path[1..])) }
  Shape { value: @value, children: @children.without(index) }
}

pub spec fn Shape.updated(self, path: [Int], value: T) -> Shape<T>? {
  index = path.first() else return Shape { value, children: @children }
  @with_child(index, try (try @children.get(index)).updated(path[1..], value))
}

pub spec fn Shape.replaced(self, path: [Int], node: Shape<T>) -> Shape<T>? {
  index = path.first() else return node
  @with_child(index, try (try @children.get(index)).replaced(path[1..], node))
}

pub spec fn Shape.with_child(self, index: Int, child: Shape<T>) -> Shape<T> {
  require 0 <= index < @children.size

  Shape { value: @value, children: @children.with_item_at(index, child) }
}

// The same tree with other values.
pub spec fn Shape.map<T: Owned, U: Owned>(self, convert: pure fn(T) -> U) -> Shape<U> {
  Shape { value: convert(@value), children: @children.map(child => child.map(convert)) }
}

// The path that's so many siblings further on.
pub spec fn further(path: [Int], count: Int) -> [Int] {
  last = path.last() else return path
  path.with_item_at(path.size - 1, last + count)
}
