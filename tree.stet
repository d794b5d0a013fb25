// Ordered trees, and the edits that can be made to one. A source and its view are both Trees, so an
// edit means the same in either.
import ./shapes { shape }

pub data Tree<T: Owned> { value: T, children: List<Tree<T>> = [] }

// The index of each child on the way down from the root, whose own path is empty.
pub type TreePath = List<Int>

pub type Edit<T: Owned> =
  // Adds a subtree, which then has this path.
  | insert(TreePath, Tree<T>)
  // Takes the subtree at the first path out, and then inserts it at the second.
  | move(TreePath, TreePath)
  // Replaces a node's value, and keeps its children.
  | update(TreePath, T)
  // Removes a node and all that's under it.
  | delete(TreePath)

// Says which edit was refused, by its index in the list, and why.
pub data BadEdit { step: Int, reason: Reason }

pub type Reason =
  // There's no node at this path.
  | no_node(TreePath)
  // A node can't be put at this path, since it has no parent or is past the end of its siblings.
  | no_place(TreePath)
  // The root can't be moved or deleted.
  | root
  // The root can't be split or joined.
  | root_chain
  // Splitting the node at this path after so many values would leave a part with none.
  | bad_count(TreePath, Int)
  // The node at this path has no child to be joined with.
  | no_child(TreePath)
  // It has several.
  | several_children(TreePath)

BadEdit is Shown {
  fn text(self) -> Text { "edit {@step} was refused: {@reason}" }
}

Reason is Shown {
  fn text(self) -> Text {
    match self {
      :no_node(path) => "there's no node at {path}"
      :no_place(path) => "a node can't be put at {path}"
      :root => "the root can't be moved or deleted"
      :root_chain => "the root can't be split or joined"
      :bad_count(path, count) => "the label at {path} can't be split after {count} of its values"
      :no_child(path) => "the node at {path} has no child to be joined with"
      :several_children(path) => "the node at {path} has several children, so it can't be joined"
    }
  }
}

// Returns the tree that results from making the edits in order. Each edit's paths refer to the tree
// as the earlier ones left it.
pub fn Tree.edited<T: Owned + Copy>(take self, edits: [Edit<T>]) -> Tree<T> fails BadEdit {
  spec start = shape(old self)

  claim succeeds == (start.after_all(edits) is not none)
  claim if succeeds { identical(some(shape(result)), start.after_all(edits)) }

  claim if succeeds and edits.is_empty() { identical(result, old self) }

  // A refusal names the first edit that can't be made.
  claim if fails problem {
    0 <= problem.step < edits.size
      and start.after_all(edits[..problem.step]) is some(before)
      and before.after(edits[problem.step]) is none
  }

  var tree = take self
  make_in_turn(edits.size, step => {
    invariant step <= edits.size and identical(some(shape(tree)), start.after_all(edits[..step]))

    tree.apply(edits[step])
    1
  })

  tree
}

// Makes so many edits in order, and fails with the step of the first that's refused. make_from
// makes the edit at a step, and perhaps some after it, and returns how many it made.
pub fn make_in_turn(count: Size, make_from: fn(Int) -> Int fails Reason) fails BadEdit {
  var step = 0
  while step < count {
    decreases count - step

    step += make_from(step) catch reason { fail BadEdit { step, reason } }
  }
}

// Returns the node at a path, if there is one.
pub fn Tree.get(self, path: [Int]) -> read Tree<T>? {
  claim if result is some(node) {
    identical(some(shape(node)), shape(self).at(path))
  } else {
    shape(self).at(path) is none
  }

  [index, ..] = path else return self
  (try @children.get(index)).get(path[1..])
}

// A move that fails may already have taken its subtree out, so the caller has to drop the tree.
internal fn Tree.apply<T: Owned + Copy>(edit self, change: Edit<T>) fails Reason {
  claim identical(shape(old self).after(change), if succeeds { some(shape(self)) } else { none })

  match change {
    :insert(path, node) => @insert(path, node)
    :move(from, to) => @insert(to, @remove(from))
    :update(path, value) => _ = @update(path, value)
    :delete(path) => _ = @remove(path)
  }
}

internal fn Tree.insert(edit self, path: [Int], take node: Tree<T>) fails Reason {
  if not @try_insert(path, node) { fail :no_place(path) }
}

internal fn Tree.remove(edit self, path: [Int]) -> Tree<T> fails Reason {
  if path.is_empty() { fail :root }
  @try_remove(path) else fail :no_node(path)
}

// Returns the value that was there.
internal fn Tree.update(edit self, path: [Int], take value: T) -> T fails Reason {
  @try_update(path, value) else fail :no_node(path)
}

// Returns false if no node can be put at that path.
internal fn Tree.try_insert(edit self, path: [Int], take node: Tree<T>) -> Bool {
  claim identical(
    shape(old self).inserted(path, shape(node)),
    if result { some(shape(self)) } else { none },
  )
  claim result or identical(self, old self)

  [index, ..] = path else return false
  if path.size > 1 {
    return 0 <= index < @children.size and @children[index].try_insert(path[1..], node)
  }

  if not 0 <= index <= @children.size { return false }
  @children.insert(index, node)
  true
}

// The same for nodes side by side. It can't stand in for try_insert, since making a list for each
// node would have a list of inserts take up to 70% longer.
internal fn Tree.try_splice(edit self, path: [Int], take nodes: List<Tree<T>>) -> Bool {
  claim identical(
    shape(old self).spliced(path, (old nodes).map(shape)),
    if result { some(shape(self)) } else { none },
  )
  claim result or identical(self, old self)

  [index, ..] = path else return false
  if path.size > 1 {
    return 0 <= index < @children.size and @children[index].try_splice(path[1..], nodes)
  }

  if not 0 <= index <= @children.size { return false }
  @children.replace_range(index, index, nodes)
  true
}

fn Tree.try_remove(edit self, path: [Int]) -> Tree<T>? {
  claim identical(
    shape(old self).removed(path),
    if result is none { none } else { some(shape(self)) },
  )
  claim if result is some(node) { identical(shape(old self).at(path), some(shape(node))) }

  [index, ..] = path else return none
  if not 0 <= index < @children.size { return none }
  if path.size == 1 { @children.remove(index) } else { @children[index].try_remove(path[1..]) }
}

fn Tree.try_update(edit self, path: [Int], take value: T) -> T? {
  claim identical(
    shape(old self).updated(path, value),
    if result is none { none } else { some(shape(self)) },
  )
  claim if result is some(replaced) {
    shape(old self).at(path) is some(node) and identical(node.value, replaced)
  }

  [index, ..] = path else return replace(edit @value, value)
  if not 0 <= index < @children.size { return none }
  @children[index].try_update(path[1..], value)
}

// How many of a tree's nodes have this value. No claim here uses it, but an importer's may.
pub spec fn Tree.count_of(self, value: T) -> Int {
  claim result >= 0

  (if identical(@value, value) { 1 } else { 0 }) + @children.sum(child => child.count_of(value))
}

// A child has fewer nodes than its parent, which is why each walk down a tree ends.
internal spec fn Tree.node_count(self) -> Int {
  claim result > 0

  1 + @children.sum(child => child.node_count())
}
