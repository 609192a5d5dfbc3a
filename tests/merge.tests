// Merging with no list of preferred names.

import dupetypes { Merged, Schema }
import random
import ./helpers { merged_text }
import ./model
import ./samples { random_value, sample }

test "the first of each shape is kept as it was written, with its references rewritten" {
  Merged { schema, renames } = dupetypes.parse(
    `Tree = { z: int, kids: [Node] }  Node = { kids: [Tree], z: int }  Pair = (Node, ?Node)`
  ).merge()

  expect schema.text() == "Tree = \{ z: int, kids: [Tree] }\nPair = (Tree, ?Tree)\n"
  expect renames.into_list() == [("Tree", "Tree"), ("Node", "Tree"), ("Pair", "Pair")]
}

test "an alias gives way to the type that it names" {
  expect merged_text("A = B  B = C  C = [A]") == "C = [C]\n"
  expect merged_text("Uid = UserId  distinct UserId = int  Ids = [Uid]")
    == "distinct UserId = int\nIds = [UserId]\n"
}

test "distinct types stay, and only their references change" {
  expect merged_text("A = [int]  B = [int]  distinct C = B  distinct D = B")
    == "A = [int]\ndistinct C = A\ndistinct D = A\n"
}

test "merging an empty schema leaves it empty" { expect merged_text("") == "" }

// This wouldn't compile if `merge` could fail.
fn parse_and_merge(text: Str) -> Merged fails dupetypes.ParseError | dupetypes.SchemaError {
  dupetypes.parse(text).merge()
}

test "a merge with no list has no failure for its caller to handle" {
  expect parse_and_merge("A = int  B = A").schema.text() == "A = int\n"
}

test "merging never changes which values a type accepts" (seed: u64) {
  var rng = random.new(seed)
  before = sample(seed)
  Merged { schema, renames } = Schema.new(before).merge()
  for definition in before {
    for _ in 0..3 {
      value = random_value(edit rng, before, definition.body, 4)
      expect model.accepts(schema.definitions, :named(renames[definition.name]), value)
        == model.accepts(before, definition.body, value)
    }
  }
}

test "two names are merged exactly when they have one shape" (seed: u64) {
  before = sample(seed)
  Merged { schema, renames } = Schema.new(before).merge()
  expect renames.keys() == before.map(definition => definition.name)
  expect Set.of(renames.values()) == Set.of(schema.definitions.map(definition => definition.name))
  for left, new_left in renames {
    for right, new_right in renames {
      expect (new_left == new_right) == model.is_same_shape(before, left, right)
    }
  }

  expect schema.duplicates().is_empty() and schema.merge().schema.text() == schema.text()
}

test "the first of each group is kept in its place, and only its references change" (seed: u64) {
  before = sample(seed)
  spelled_out = before.filter(it => it.is_distinct or it.body is not :named(_))
  table = Map<Text, Text>.of(before, definition => {
    first = spelled_out.first_where(it => model.is_same_shape(before, it.name, definition.name))
      else panic("an alias leads to a type that's spelled out")
    (definition.name, first.name)
  })

  Merged { schema, renames } = Schema.new(before).merge()
  expect renames == table
  expect schema.definitions
    == before.filter(it => table[it.name] == it.name).map(it => model.renamed(it, table))
}

test "a distinct type keeps its name and its mark" (seed: u64) {
  before = sample(seed)
  after = Schema.new(before).merge().schema.definitions
  expect after.filter(it => it.is_distinct).map(it => it.name)
    == before.filter(it => it.is_distinct).map(it => it.name)
}

test "the deepest definitions that can be read are merged" {
  opening = "\{ a: ".repeat(999)
  closing = " }".repeat(999)
  expect merged_text("A = {opening}B{closing}  B = {opening}A{closing}")
    == "A = {opening}A{closing}\n"
}
