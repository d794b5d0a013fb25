part of marks

// A chain has a link for each value of its label, and its children are those of its last.
pub proof fn chain_is_in_view<T: Owned>(root: Marking<T>, chain: Chain, view_path: [Int]) {
  require is_root(root), chain.is_at(root, view_path)
  claim is_link(root, chain.last, view_path, chain.depths.size - 1)
  claim root.at(chain.last) is some(node)
    and node.value.role == :shown
    and viewed(root).at(view_path) is some(seen)
    and seen.value.items.size == chain.depths.size
    and identical(seen.children, below(node))

  spots.link_is_in_view(root, chain.last, view_path, chain.depths.size - 1)
}

proof fn ends_or_goes_on<T: Owned>(root: Marking<T>, chain: Chain, view_path: [Int], at: Int) {
  require 0 <= at < view_path.size, is_root(root), chain.is_at(root, view_path[..at])
  claim view_path[..at] + [view_path[at]] == view_path[..at + 1]
  claim viewed(root).at(view_path) is none
    or (root.at(chain.last) is some(node) and 0 <= view_path[at] < below(node).size)

  chain_is_in_view(root, chain, view_path[..at])
  shapes.at_joined(viewed(root), view_path[..at], view_path[at..])
}

proof fn starts_a_chain<T: Owned>(
  root: Marking<T>,
  parent: Chain,
  chain: Chain,
  view_path: [Int],
  index: Int,
  above: Marking<T>,
  node: Marking<T>,
) {
  require is_root(root), parent.is_at(root, view_path), identical(root.at(parent.last), some(above))
  require parent.last.is_prefix_of(chain.last), chain.depths == [chain.last.size]
  require is_link(above, chain.last[parent.last.size..], [index], 0)
  require identical(root.at(chain.last), some(node))
  claim chain.leads_to(root, view_path + [index], node.value.role) and is_sound(node)

  way = chain.last[parent.last.size..]
  spots.link_after(root, parent.last, view_path, parent.depths.size - 1, above, way, index)
  spots.link_is_in_view(root, chain.last, view_path + [index], 0)
}

proof fn extends_a_chain<T: Owned>(
  root: Marking<T>,
  before: Chain,
  chain: Chain,
  view_path: [Int],
  above: Marking<T>,
  node: Marking<T>,
) {
  require is_root(root),
    before.leads_to(root, view_path, :merged),
    identical(root.at(before.last), some(above))
  require before.last.is_prefix_of(chain.last), chain.depths == before.depths + [chain.last.size]
  require is_link(above, chain.last[before.last.size..], [0], 0)
  require identical(root.at(chain.last), some(node))
  claim chain.leads_to(root, view_path, node.value.role) and is_sound(node)

  way = chain.last[before.last.size..]
  spots.link_after(root, before.last, view_path, before.depths.size - 1, above, way, 0)
  spots.link_is_in_view(root, chain.last, view_path, before.depths.size)
}

pub proof fn update_keeps_chain<T: Owned>(
  root: Marking<T>,
  chain: Chain,
  view_path: [Int],
  link: Int,
  mark: Mark<T>,
  after: Marking<T>,
) {
  require chain.is_at(root, view_path), 0 <= link < chain.depths.size

  spec path = chain.last[..chain.depths[link]]

  require root.at(path) is some(node) and node.value.role == mark.role
  require identical(root.updated(path, mark), some(after))

  claim chain.is_at(after, view_path)

  prove every other, depth in chain.depths {
    is_link(after, chain.last[..depth], view_path, other)
      and after.at(chain.last[..depth]).map(node => node.value.role)
        == root.at(chain.last[..depth]).map(node => node.value.role)
  } by {
    spots.update_keeps_spots(root, path, mark, after, chain.last[..depth])
  }
}
