part of views

proof fn outline_has_parts<T: Owned>(view: View<T>) {
  about outline(view)
  claim identical(outline(view), Shape {
    value: Values { items: view.value },
    children: view.children.map(outline),
  })
}

pub proof fn has_one_view<T: Owned>(a: View<T>, b: View<T>) {
  require identical(outline(a), outline(b))
  claim identical(a, b)

  prove every index, child in a.children { identical(child, b.children[index]) } by {
    has_one_view(child, b.children[index])
  }
}
