// The nodes are an int, a text, and a list of the item at `item`.
fn list_of(item: Size) -> TypeGraph {
  TypeGraph {
    nodes: [
      Node { head: :primitive(:int, []), parts: [] },
      Node { head: :primitive(:text, []), parts: [] },
      Node { head: :list([]), parts: [item] },
    ],
  }
}

test "an image has to cover every node, and keep its head and its parts" {
  expect check_image(list_of(0), [0, 1, 2], list_of(0))
  expect not check_image(list_of(0), [0, 1], list_of(0))
  expect not check_image(list_of(0), [0, 1, 3], list_of(0))
  expect not check_image(list_of(0), [0, 0, 2], list_of(0))
  expect not check_image(list_of(0), [0, 1, 2], list_of(1))
}
