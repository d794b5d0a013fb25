part of tally

// A count only depends on the children that it covers, and on how many nodes each of them shows.
proof fn same_counts<T: Owned>(a: Marking<T>, b: Marking<T>, count: Int) {
  require 0 <= count <= min(a.children.size, b.children.size)
  require every index in 0..count {
    shows(a.children[index]).size == shows(b.children[index]).size
  }

  claim every index in 0..=count { shown_before(a, index) == shown_before(b, index) }

  if count > 0 { same_counts(a, b, count - 1) }
}

proof fn widths_add_up<T: Owned>(tally: Tally, node: Marking<T>, count: Int) {
  require tally.fits(node), 0 <= count <= tally.widths.counts.size
  claim tally.widths.counts[..count].sum() == shown_before(node, count)

  if count > 0 { widths_add_up(tally, node, count - 1) }
}

proof fn update_keeps_counts<T: Owned>(tally: Tally, node: Marking<T>, path: [Int], mark: Mark<T>) {
  claim if node.at(path) is some(before)
      and before.value.role is :shown | :merged
      and mark.role is :shown | :merged
      and node.updated(path, mark) is some(after) {
    shows(after).size == shows(node).size and if tally.fits(node) { tally.fits(after) }
  }

  if node.at(path) is some(before)
      and before.value.role is :shown | :merged
      and mark.role is :shown | :merged
      and node.updated(path, mark) is some(after) {
    if path.size > 0 {
      inside = if tally.inner.get(path[0]) is some(some(child)) { child.value } else { blank }
      update_keeps_counts(inside, node.children[path[0]], path[1..], mark)
    }

    same_counts(node, after, node.children.size)
  }
}
