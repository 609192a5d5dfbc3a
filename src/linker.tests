import ./parser { parse_definitions }

fn linked(text: Str) -> Linked { link(parse_definitions(text)) }

fn complaint(text: Str) -> Text {
  _ = linked(text) catch e { return "{e}" }
  "none"
}

test "a reference becomes an edge, and fields are sorted" {
  Linked { graph, roots } = linked("Alias = A  A = \{ z?: B, a: Alias }  distinct B = int")
  labels: List<Label> = [
    Label { name: "a", is_optional: false },
    Label { name: "z", is_optional: true },
  ]

  expect graph.nodes.size == 3 and roots["Alias"] == roots["A"]
  expect graph.nodes[roots["A"]] == Node { head: :record(labels), parts: [roots["A"], roots["B"]] }
  expect graph.nodes[roots["B"]].head == :distinct("B")
}

test "a name has to be defined exactly once" {
  expect complaint("") == "none"
  expect complaint("A = int  A = int") == "A is defined twice"
  expect complaint(each("A = B", "A = ?B", "A = [(int, B)]"))
    == "A refers to B, which isn't defined"
}

test "a member can't be listed twice" {
  expect complaint(
    each(
      `A = [{ x: int, y: int, x?: int }]`,
      `A = variant { x: int, y: int, x: text }`,
      `A = enum { x, y, "x" }`,
    )
  ) == "A lists x twice"
}

test "recursion has to go through a container" {
  expect complaint(each("A = A", "A = ??A", "distinct A = A"))
    == "nothing but a circle of names defines A"
  expect complaint("C = A  A = ?B  B = A") == "nothing but a circle of names defines A, B"
  expect complaint(each("A = [A]", "A = ?B  distinct B = (A)")) == "none"
}
