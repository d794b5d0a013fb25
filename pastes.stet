// A paste is a run of inserts at consecutive positions under one parent. Under every policy, its
// nodes end up side by side in the source too, so only the first needs a search. That's because the
// places after a new node are the one beside it, and some of those that its own was preferred to.

part proofs/pastes

import ./markings { Marking, below, has_sound_children, is_root, shows }
import ./outlines { after_edit, after_edits }
import ./placement { Policy, is_before }
import ./shapes { Shape }
import ./spots { is_place, shown_before, spot }
import ./tree { BadEdit, TreePath }
import ./view_edits { ViewEdit }
import ./views { Outline, View, outline }

// Returns the path just after this one, under the same parent. It can't be the root's.
pub fn next_sibling(take path: TreePath) -> TreePath {
  claim result == beside(old path)

  path[path.size - 1] += 1
  path
}

// The same, as proofs see it.
pub spec fn beside(path: [Int]) -> [Int] { further(path, 1) }

// The path that's so many siblings further on.
spec fn further(path: [Int], count: Int) -> [Int] {
  last = path.last() else return path
  path.with_item_at(path.size - 1, last + count)
}

// Makes each edit of a view in turn, but doesn't shift the later siblings for each node of a paste.
// A view needs that, since it can have many siblings where the source has one in each wrapper.
pub fn edited<T: Owned + Copy>(take root: View<T>, edits: [ViewEdit<T>]) -> View<T> fails BadEdit {
  spec start = outline(old root)

  claim succeeds == (after_edits(start, edits) is not none)
  claim if succeeds { identical(some(outline(result)), after_edits(start, edits)) }

  claim if fails problem {
    0 <= problem.step < edits.size
      and after_edits(start, edits[..problem.step]) is some(before)
      and after_edit(before, edits[problem.step]) is none
  }

  var step = 0
  while step < edits.size {
    decreases edits.size - step
    invariant identical(some(outline(root)), after_edits(start, edits[..step]))

    proof if after_edits(start, edits) is not none {
      outlines.first_edits_can_be_made(start, edits, step + 1)
    }

    change = edits[step]
    view_edits.apply(edit root, change) catch reason { fail BadEdit { step, reason } }
    step += 1
    if change is :insert(path, _) {
      nodes = pasted_after(path, edits[step..])
      count = nodes.size
      spec (before, added) = (outline(root), nodes)
      if count > 0 and insert_all(edit root, next_sibling(path), nodes) {
        proof inserts_are_a_splice(start, edits, step, before, beside(path), added)
        step += count
      }
    }
  }

  root
}

// Returns the nodes that the first edits insert at each position after a path in turn.
fn pasted_after<T: Owned + Copy>(path: [Int], edits: [ViewEdit<T>]) -> List<View<T>> {
  claim is_paste(edits, beside(path), result)

  last = path.size - 1
  var nodes = List<View<T>>()
  for index, change in edits {
    :insert(at, node) = change else break
    is_sibling = at.size == path.size and at[..last] == path[..last]
    if not is_sibling or at[last] != path[last] + 1 + index { break }
    nodes.push(node)
  }

  nodes
}

// Whether the first edits insert these nodes side by side, from a path on.
spec fn is_paste<T: Owned>(edits: [ViewEdit<T>], path: [Int], nodes: [View<T>]) -> Bool {
  nodes.size <= edits.size and every index, node in nodes {
    edits[index] is :insert(at, added) and at == further(path, index) and identical(added, node)
  }
}

// Inserts nodes side by side, from a path on. Returns false if no node can be put there.
fn insert_all<T: Owned>(edit root: View<T>, path: [Int], take nodes: List<View<T>>) -> Bool {
  claim identical(
    spliced(outline(old root), path, (old nodes).map(outline)),
    if result { some(outline(root)) } else { none },
  )
  claim result or identical(root, old root)

  [index, ..] = path else return false
  if path.size > 1 {
    return 0 <= index < root.children.size
      and insert_all(edit root.children[index], path[1..], nodes)
  }

  if not 0 <= index <= root.children.size { return false }
  root.children.replace_range(index, index, nodes)
  true
}

spec fn spliced<T: Owned>(root: Shape<T>, path: [Int], nodes: [Shape<T>]) -> Shape<T>? {
  index = try path.first()
  if path.size > 1 {
    return root.with_child(index, try spliced(try root.children.get(index), path[1..], nodes))
  }

  if not 0 <= index <= root.children.size { return none }
  Shape { value: root.value, children: root.children[..index] + nodes + root.children[index..] }
}
