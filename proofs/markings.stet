part of markings

pub proof fn marks_show_the_view<T: Owned + Copy>(
  source: Tree<T>,
  role_of: pure fn(Tree<T>) -> Role,
) {
  claim is_sound(marking(source, role_of))
  claim identical(
    below(marking(source, role_of)),
    source.children.flat_map(node => views.seen(node, role_of)),
  )

  marked = marking(source, role_of)
  prove every index, child in source.children {
    is_sound(marked.children[index])
      and identical(shows(marked.children[index]), views.seen(child, role_of))
  } by {
    marks_show_the_view(child, role_of)
  }

  flat_map_same(marked.children, shows, source.children, node => views.seen(node, role_of))
}

pub proof fn marks_keep_the_source<T: Owned>(source: Tree<T>, role_of: pure fn(Tree<T>) -> Role) {
  claim identical(bare(marking(source, role_of)), shape(source))

  prove every index, child in source.children {
    identical(bare(marking(source, role_of).children[index]), shape(child))
  } by {
    marks_keep_the_source(child, role_of)
    hiding_keeps_the_source(shape(child))
  }
}

pub proof fn hiding_keeps_the_source<T: Owned>(node: Shape<T>) {
  claim identical(bare(node.map(as_hidden)), node)

  prove every child in node.children { identical(bare(child.map(as_hidden)), child) } by {
    hiding_keeps_the_source(child)
  }
}

pub proof fn widths_add_up<T: Owned>(nodes: [Tree<Mark<T>>]) {
  claim nodes.sum(node => shows(shape(node)).size) == nodes.map(shape).flat_map(shows).size
}

pub proof fn same_nodes_show_the_same<T: Owned>(a: Marking<T>, b: Marking<T>) {
  require identical(bare(a), bare(b)), same_nodes(a, b)
  claim identical(shows(a), shows(b))

  if a.value.role == b.value.role {
    prove every index, child in a.children {
      identical(shows(child), shows(b.children[index]))
    } by {
      same_nodes_show_the_same(child, b.children[index])
    }

    flat_map_same(a.children, shows, b.children, shows)
  }
}

pub proof fn has_its_own_nodes<T: Owned>(node: Marking<T>) {
  claim same_nodes(node, node)

  prove every child in node.children { same_nodes(child, child) } by { has_its_own_nodes(child) }
}

pub proof fn recast_keeps_the_source<T: Owned>(root: Marking<T>, path: [Int], role: Role) {
  claim if root.at(path) is some(node) {
    root.updated(path, Mark { role, value: node.value.value }) is some(after)
      and identical(bare(after), bare(root))
  }

  if path.size > 0 and root.children.get(path[0]) is some(child) {
    recast_keeps_the_source(child, path[1..], role)
  }
}
