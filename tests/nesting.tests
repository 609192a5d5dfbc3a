// Definitions that are built as data have the same limit on nesting as those that are read.

import dupetypes { Definition, Schema, Type }

fn nullables(count: Int) -> List<Definition> {
  var body: Type = :primitive(:int)
  for _ in 0..count { body = :nullable(body) }
  [Definition { name: "A", body }]
}

test "a schema whose text couldn't be read back is refused" {
  expect Schema.new(nullables(1000)) fails _
}

test "a definition that would overflow the stack is refused" {
  expect Schema.new(nullables(1_000_000)) fails _
}
