part of views

proof fn outline_has_parts<T: Owned>(view: View<T>) {
  about outline(view)
  claim identical(outline(view), Shape {
    value: Values { items: view.value },
    children: view.children.map(outline),
  })
}

pub proof fn has_one_view<T: Owned>(a: View<T>, b: View<T>) {
  require identical(outline(a), outline(b))
  claim identical(a, b)

  prove every index, child in a.children { identical(child, b.children[index]) } by {
    has_one_view(child, b.children[index])
  }
}

pub proof fn outlines_are_as_equal<T: Owned + Equal>(a: View<T>, b: View<T>) {
  claim are_equal(outline(a), outline(b)) == (a == b)

  if a.children.size == b.children.size {
    prove every index, child in a.children {
      are_equal(outline(a).children[index], outline(b).children[index])
        == (child == b.children[index])
    } by {
      outlines_are_as_equal(child, b.children[index])
    }
  }
}
