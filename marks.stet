// Marks each node of a source with the part that it plays in the view, and follows a view's paths
// through those marks.

part proofs/marks

import ./carrying { chained, has_labels, written_out }
import ./markings { Marking, as_hidden, bare, below, is_root, is_sound, marking, shows, viewed }
import ./shapes { shape }
import ./spots { is_link }
import ./tally { Cursor }
import ./tree { Tree, TreePath }
import ./views { Role, View, outline }

// Here :merged means that the node really has an only child in the view, and :hidden also covers
// all that's under a hidden node.
pub data Mark<T: Owned> { role: Role, value: T }

pub type Marked<T: Owned> = Tree<Mark<T>>

pub fn mark<T: Owned + Copy>(source: Tree<T>, role_of: pure fn(Tree<T>) -> Role) -> Marked<T> {
  claim identical(shape(result), marking(source, role_of))

  var children = List<Marked<T>>()
  for index, node in source.children {
    invariant identical(children.map(shape), marking(source, role_of).children[..index])

    role = role_of(node)
    var marked = if role == :hidden { hide(node) } else { mark(node, role_of) }
    proof markings.widths_add_up(marked.children)
    if role == :dissolved or (role == :merged and marked.children.sum(width) == 1) {
      marked.value.role = role
    }

    children.push(marked)
  }

  Tree { value: Mark { role: :shown, value: source.value }, children }
}

fn hide<T: Owned + Copy>(node: Tree<T>) -> Marked<T> {
  claim identical(shape(result), shape(node).map(as_hidden))

  var children = List<Marked<T>>()
  for child in node.children { children.push(hide(child)) }
  Tree { value: Mark { role: :hidden, value: node.value }, children }
}

// How many children a node gives to its parent in the view.
pub fn width<T: Owned>(node: Marked<T>) -> Int {
  claim result == shows(shape(node)).size

  // A wrapper shows what its children do.
  proof markings.widths_add_up(node.children)
  match node.value.role {
    :shown | :merged => 1
    :hidden => 0
    :dissolved => node.children.sum(width)
  }
}

// Whether two markings of one source put the very same nodes in the view, in the same way. With
// ignores_cuts, it doesn't matter which of those are merged.
pub fn show_same_nodes<T: Owned>(a: Marked<T>, b: Marked<T>, ignores_cuts: Bool) -> Bool {
  claim if identical(bare(shape(a)), bare(shape(b))) {
    result
      == if ignores_cuts {
        markings.same_but_for_cuts(shape(a), shape(b))
      } else {
        markings.same_nodes(shape(a), shape(b))
      }
  }

  proof if identical(bare(shape(a)), bare(shape(b))) { prove a.children.size == b.children.size }

  are_both_seen = a.value.role is :shown | :merged and b.value.role is :shown | :merged
  if a.value.role != b.value.role and not (ignores_cuts and are_both_seen) {
    return width(a) == 0 and width(b) == 0
  }

  every index, child in a.children { show_same_nodes(child, b.children[index], ignores_cuts) }
}

// The source nodes that one node of the view stands for. They all lie on the way to the last one,
// so each of their paths is the first so many indexes of its path.
pub data Chain { last: TreePath, depths: List<Int> }

pub fn Chain.first(self) -> TreePath { @last[..@depths[0]] }

pub fn Chain.paths(self) -> List<TreePath> { @depths.map(depth => copy @last[..depth]) }

// Returns the source nodes that are at a path of the view, if it has a node there.
pub fn find_chain<T: Owned>(root: Cursor<T>, view_path: [Int]) -> Chain? {
  spec marked = shape(root.node)

  claim if is_root(marked) {
    if result is some(chain) {
      chain.is_at(marked, view_path)
    } else {
      viewed(marked).at(view_path) is none
    }
  }

  var chain = Chain { last: [], depths: [0] }, here = root
  for at, index in view_path {
    // The chain is the one at the part of the path that's been followed.
    invariant if is_root(marked) { chain.is_at(marked, view_path[..at]) }
    invariant identical(marked.at(chain.last), some(shape(here.node)))

    spec parent = chain
    proof if is_root(marked) { ends_or_goes_on(marked, parent, view_path, at) }
    chain.depths.clear()
    var wanted = index
    loop {
      decreases here.node.node_count()
      invariant identical(marked.at(chain.last), some(shape(here.node)))
      invariant if chain.depths.is_empty() {
        chain.last == parent.last and wanted == index
      } else {
        wanted == 0
          and if is_root(marked) {
            chain.leads_to(marked, view_path[..at + 1], :merged)
              and below(shape(here.node)).size == 1
          }
      }

      start = chain.last.size
      spec (before, above, sought) = (chain, shape(here.node), wanted)
      if not find_child(here, edit wanted, edit chain.last) { return none }
      here = here.at(chain.last[start..])
      chain.depths.push(chain.last.size)
      proof {
        shapes.at_joined(marked, before.last, chain.last[start..])
        if is_root(marked) {
          if before.depths.is_empty() {
            starts_a_chain(marked, parent, chain, view_path[..at], index, above, shape(here.node))
          } else {
            extends_a_chain(marked, before, chain, view_path[..at + 1], above, shape(here.node))
          }
        }
      }

      if here.node.value.role != :merged { break }
      wanted = 0
    }
  }

  chain
}

// The same, as a path for each of those nodes.
pub fn find_paths<T: Owned>(root: Cursor<T>, view_path: [Int]) -> List<TreePath>? {
  claim if is_root(shape(root.node)) { spots.are_links(shape(root.node), result, view_path) }

  chain = try find_chain(root, view_path)
  proof if is_root(shape(root.node)) { chain_is_in_view(shape(root.node), chain, view_path) }
  chain.paths()
}

// Whether this is the whole chain at a path of the view.
pub spec fn Chain.is_at<T: Owned>(self, root: Marking<T>, view_path: [Int]) -> Bool {
  @leads_to(root, view_path, :shown)
}

// Whether this is the chain at a path of the view, as far as a node with the given role.
pub spec fn Chain.leads_to<T: Owned>(self, root: Marking<T>, view_path: [Int], role: Role) -> Bool {
  @depths.last() == @last.size and every link, depth in @depths {
    0 <= depth <= @last.size
      and is_link(root, @last[..depth], view_path, link)
      and root.at(@last[..depth]) is some(node)
      and node.value.role == if link < @depths.size - 1 { Role.merged } else { role }
  }
}

// Skips so many of a node's visible children, and adds the way to the next one to path. If there's
// none, it returns false, with skip counted down by those that it passed.
// allow(deep-input): it goes no deeper than the source does.
fn find_child<T: Owned>(parent: Cursor<T>, edit skip: Int, edit path: TreePath) -> Bool {
  decreases parent.node.node_count()
  claim terminates
  claim result == (0 <= old skip < below(shape(parent.node)).size)
  claim if result {
    (old path).is_prefix_of(path)
      and is_link(shape(parent.node), path[old path.size..], [old skip], 0)
  } else {
    path == old path and (old skip < 0 or skip == old skip - below(shape(parent.node)).size)
  }

  if skip < 0 { return false }
  (start, passed) = parent.leap(skip)
  skip -= passed
  for index in start..parent.node.children.size {
    invariant path == old path
      and 0 <= skip == old skip - spots.shown_before(shape(parent.node), index)

    proof spots.split_at(shape(parent.node), index)
    match parent.node.children[index].value.role {
      :shown | :merged => {
        if skip == 0 {
          path.push(index)
          return true
        }

        skip -= 1
      }
      :hidden => {}
      :dissolved => {
        path.push(index)
        if find_child(parent.child(index), edit skip, edit path) { return true }
        _ = path.pop()
      }
    }
  }

  false
}

// Returns the source that was marked.
pub fn unmark<T: Owned + Copy>(node: Marked<T>) -> Tree<T> {
  claim identical(shape(result), bare(shape(node)))

  var children = List<Tree<T>>()
  for child in node.children { children.push(unmark(child)) }
  Tree { value: node.value.value, children }
}

// Returns the plainest source that has this view: a node for each value of each label. Returns none
// if a label is empty.
pub fn expand<T: Owned + Copy>(view: View<T>) -> Marked<T>? {
  claim (result is none) == not has_labels(outline(view))
  claim if result is some(node) { identical(shape(node), written_out(outline(view))) }

  last = try view.value.last()
  var node = Tree { value: Mark { role: :shown, value: last } }
  for index, child in view.children {
    invariant identical(node.value, Mark { role: :shown, value: last })
      and node.children.size == index
    invariant every done in 0..index {
      has_labels(outline(view.children[done]))
        and identical(shape(node.children[done]), written_out(outline(view.children[done])))
    }

    node.children.push(try expand(child))
  }

  spec children = shape(node).children
  prove identical(written_out(outline(view)), chained(view.value, children))
  for link, value in reverse view.value[..view.value.size - 1] {
    invariant identical(shape(node), chained(view.value[link..], children))

    node = Tree { value: Mark { role: :merged, value }, children: [node] }
  }

  node
}
