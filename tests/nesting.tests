// Definitions that are built as data have the same limit on nesting as those that are read.

import dupetypes { Case, Definition, Field, Limit, ParseError, Schema, SchemaError, Type }
import random { Rng }

fn nullables(count: Int) -> List<Definition> {
  var body: Type = :primitive(:int)
  for _ in 0..count { body = :nullable(body) }
  [Definition { name: "A", body }]
}

test "a schema whose text couldn't be read back is refused" {
  expect Schema.new(nullables(1000)) fails :too_deep("A")
  expect SchemaError.too_deep("A").text() == "A is nested more than 1000 levels deep"
}

test "a definition that would overflow the stack is refused" {
  expect Schema.new(nullables(1_000_000)) fails :too_deep("A")
}

// Returns a type that has exactly this many levels, of any kinds. Its deepest part may be anywhere.
fn nested(edit rng: Rng, levels: Int) -> Type {
  limits: List<Limit> = [Limit { name: "a", value: :bool(true) }]
  leaves: List<Type> = [
    :primitive(:int),
    :limited(:int, limits),
    :named("B"),
    :enum(["a"]),
    :tuple([]),
    :record([]),
  ]
  var written = copy leaves[rng.below(leaves.size)]
  for _ in 1..levels {
    var parts = List<Type>.filled(rng.below(3), :primitive(:text))
    written = match rng.below(6) {
      0 => :nullable(written)
      1 if rng.chance(0.3) => :limited_list(written, limits)
      1 => :list(written)
      2 => :map(written)
      else => {
        parts.insert(rng.below(parts.size + 1), written)
        container(edit rng, parts)
      }
    }
  }

  written
}

fn container(edit rng: Rng, take parts: List<Type>) -> Type {
  if rng.chance(0.3) { return :tuple(parts) }

  var fields = List<Field>(), cases = List<Case>()
  is_record = rng.chance(0.5)
  for at, holds in take parts {
    name = "m{at}"
    if is_record { fields.push(Field { name, holds }) } else { cases.push(Case { name, holds }) }
  }

  if not is_record { return :variant(cases) }
  if rng.chance(0.5) { return :record(fields) }

  last = fields.pop() else panic("a container has a part")
  :open_record(fields, last.holds)
}

test "data is accepted exactly when its text is, and then the schema reads back" (seed: u64) {
  var rng = random.new(seed)
  levels = each(1000, 1001)
  var definitions: List<Definition> = [
    Definition { name: "A", body: nested(edit rng, levels), is_distinct: rng.chance(0.5) },
    Definition { name: "B", body: :list(:named("A")) },
  ]

  rng.shuffle(edit definitions)
  if levels > 1000 {
    expect dupetypes.parse(definitions.map(it => it.text()).join("\n")) fails ParseError { .. }
    expect Schema.new(definitions) fails :too_deep("A")
  } else {
    schema = Schema.new(definitions)
    expect dupetypes.parse(schema.text()).definitions == definitions
    merged = schema.merge().schema
    expect dupetypes.parse(merged.text()).definitions == merged.definitions
  }
}
