// Random schemas and values. They draw on few names and kinds, so that types are often alike.

import dupetypes { Case, Definition, Field, Primitive, Type }
import json { Tree }
import random { Rng }
import ./model

pub fn tree(text: Str) -> Tree {
  json.parse(text).tree() catch e { panic("{e}") }
}

pub fn random_definitions(edit rng: Rng) -> List<Definition> {
  count = rng.between(1, 7)
  var definitions = List<Definition>()
  for at in 0..count {
    body = random_type(edit rng, rng.below(3) + 1, count, at)
    definitions.push(Definition { name: "T{at}", body, is_distinct: rng.chance(0.1) })
  }

  rng.shuffle(edit definitions)
  definitions
}

// Outside a container, a type refers only to the first `earlier` names, which rules out circles.
pub fn random_type(edit rng: Rng, depth: Int, count: Int, earlier: Int) -> Type {
  if depth == 0 or rng.chance(0.1) {
    if earlier > 0 and rng.chance(0.7) { return :named("T{rng.below(earlier)}") }
    if rng.chance(0.2) { return :enum(random_labels(edit rng)) }
    return :primitive(if rng.chance(0.6) { :int } else { Primitive.all[rng.below(6)] })
  }

  match rng.below(8) {
    0 => :nullable(random_type(edit rng, depth - 1, count, earlier))
    1 => :list(random_type(edit rng, depth - 1, count, count))
    2 => :map(random_type(edit rng, depth - 1, count, count))
    3 => :tuple(random_labels(edit rng).map(_ => random_type(edit rng, depth - 1, count, count)))
    4 => :variant(random_labels(edit rng).map(name => {
      Case { name, holds: random_type(edit rng, depth - 1, count, count) }
    }))
    else => :record(random_labels(edit rng).map(name => {
      holds = random_type(edit rng, depth - 1, count, count)
      Field { name, holds, is_optional: rng.chance(0.2) }
    }))
  }
}

fn random_labels(edit rng: Rng) -> List<Text> {
  var labels = List<Text>()
  for label, odds in Map.of_pairs([("a", 0.9), ("b", 0.6), ("c d", 0.1)]) {
    if rng.chance(odds) { labels.push(label) }
  }

  rng.shuffle(edit labels)
  labels
}

const odd_values: List<Text> = [
  "null",
  "true",
  "-7",
  "1.5",
  `"a"`,
  `"z"`,
  "[]",
  "[1]",
  "\{}",
  `{"a":1}`,
  `{"a":1,"z":1}`,
]

// Returns a value that's mostly of the given type, with a mistake here and there.
pub fn random_value(edit rng: Rng, definitions: [Definition], written: Type, depth: Int) -> Tree {
  odd = tree(odd_values[rng.below(odd_values.size)])
  if depth == 0 or rng.chance(0.05) { return odd }

  var object = tree("\{}")
  match written {
    :primitive(:int) => return tree("3")
    :primitive(_) | :enum(_) => return odd
    :named(name) => {
      body = model.definition_of(definitions, name).body
      return random_value(edit rng, definitions, body, depth)
    }
    :nullable(inner) => return if rng.chance(0.4) {
      :null
    } else {
      random_value(edit rng, definitions, inner, depth)
    }
    :list(inner) => return :list(List.filled_by(rng.below(3), _ => {
      random_value(edit rng, definitions, inner, depth - 1)
    }))
    :tuple(items) =>
      return :list(items.map(item => random_value(edit rng, definitions, item, depth - 1)))
    :map(inner) => for key in 0..rng.below(3) {
      _ = object.put("k{key}", random_value(edit rng, definitions, inner, depth - 1))
    }
    :record(fields) => for field in fields {
      if rng.chance(if field.is_optional { 0.5 } else { 0.05 }) { continue }
      _ = object.put(field.name, random_value(edit rng, definitions, field.holds, depth - 1))
    }
    :variant(cases) => if rng.choice(cases) is some(case) {
      _ = object.put(case.name, random_value(edit rng, definitions, case.holds, depth - 1))
    }
  }

  object
}
