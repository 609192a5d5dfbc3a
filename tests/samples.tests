// Random schemas and values. Most draw on few names and kinds, so that types are often alike.

import dupetypes { Case, Definition, Field, Limit, LimitValue, Limitable, Primitive, Type }
import json { Tree }
import random { Rng }
import ./model

pub fn tree(text: Str) -> Tree {
  json.parse(text).tree() catch e { panic("{e}") }
}

// A careless comparison would confuse some of these, and a careless printer would garble some.
pub const odd_labels: List<Text> = [
  "a",
  "A",
  "a ",
  " a",
  "a?",
  "a\u{0}",
  "ab",
  "aB",
  "a_b",
  "a.b",
  "a, b",
  "",
  "\"a\"",
  "\\",
  "#\n",
  "1",
  "01",
  "10",
  "9",
  "int",
  "é",
  "É",
  "e\u{301}",
  "a_name_that_is_longer_than_thirty_two_bytes_1",
  "a_name_that_is_longer_than_thirty_two_bytes_2",
]

// Canonical text makes up names like the first two, and the last three need quotes.
const type_names: List<Text> = ["T0", "T1", "t0", "T3", "int", "T0 ", ""]

pub fn random_definitions(edit rng: Rng) -> List<Definition> {
  count = rng.between(1, 7)
  var definitions = List<Definition>()
  for at in 0..count {
    body = random_type(edit rng, rng.below(3) + 1, count, at)
    definitions.push(Definition { name: type_names[at], body, is_distinct: rng.chance(0.1) })
  }

  rng.shuffle(edit definitions)
  definitions
}

// Outside a container, a type refers only to the first `earlier` names, which rules out circles.
pub fn random_type(edit rng: Rng, depth: Int, count: Int, earlier: Int) -> Type {
  if depth == 0 or rng.chance(0.1) {
    if earlier > 0 and rng.chance(0.7) { return :named(type_names[rng.below(earlier)]) }
    if rng.chance(0.2) { return :enum(random_labels(edit rng)) }
    if rng.chance(0.2) {
      return :limited(limitables[rng.below(3)], random_limits(edit rng))
    }

    return :primitive(if rng.chance(0.6) { :int } else { Primitive.all[rng.below(6)] })
  }

  labels = random_labels(edit rng)
  inner = if labels.size > 3 { 0 } else { depth - 1 }  // This keeps the slow models quick.
  match rng.below(8) {
    0 => :nullable(random_type(edit rng, depth - 1, count, earlier))
    1 if rng.chance(0.4) =>
      :limited_list(random_type(edit rng, depth - 1, count, count), random_limits(edit rng))
    1 => :list(random_type(edit rng, depth - 1, count, count))
    2 => :map(random_type(edit rng, depth - 1, count, count))
    3 => :tuple(labels.map(_ => random_type(edit rng, inner, count, count)))
    4 => :variant(labels.map(name => {
      Case { name, holds: random_type(edit rng, inner, count, count) }
    }))
    else => {
      fields = labels.map(name => {
        holds = random_type(edit rng, inner, count, count)
        Field { name, holds, is_optional: rng.chance(0.2) }
      })

      if rng.chance(0.7) { return :record(fields) }
      :open_record(fields, random_type(edit rng, inner, count, count))
    }
  }
}

fn random_labels(edit rng: Rng) -> List<Text> {
  if rng.chance(0.2) { return rng.sample(odd_labels, rng.between(1, 10)) }

  var labels = List<Text>()
  for label, odds in Map.of_pairs([("a", 0.9), ("b", 0.6), ("c d", 0.1)]) {
    if rng.chance(odds) { labels.push(label) }
  }

  rng.shuffle(edit labels)
  labels
}

const limitables: List<Limitable> = [:int, :number, :text]

// Each is JSON, and no two are the same limit.
pub const odd_limit_values: List<Text> = [
  "1",
  "1.0",
  "1e0",
  "1E+0",
  "0",
  "-0",
  "9007199254740992",
  "9007199254740993",
  "1e999",
  "true",
  "false",
  `"1"`,
  `"true"`,
  `""`,
  `"a>, b: \"#\\"`,
]

pub fn limit_value(text: Str) -> LimitValue {
  match tree(text) {
    :text(string) => :text(string)
    :number(number) => :number(number)
    :bool(is_true) => :bool(is_true)
    else => panic("{text} can't be a limit")
  }
}

fn random_limit_value(edit rng: Rng) -> LimitValue {
  limit_value(
    if rng.chance(0.6) { "1" } else { odd_limit_values[rng.below(odd_limit_values.size)] }
  )
}

fn random_limits(edit rng: Rng) -> List<Limit> {
  random_labels(edit rng).map(name => Limit { name, value: random_limit_value(edit rng) })
}

const odd_values: List<Text> = [
  "null",
  "true",
  "-7",
  "1.5",
  "1.0",
  "1E3",
  "123456789012345678901234567890",
  `"a"`,
  `"A"`,
  `""`,
  `"z"`,
  "[]",
  "[1]",
  "[1,2,3]",
  "\{}",
  `{"a":1}`,
  `{"a":1,"b":1}`,
  `{"a":1,"z":1}`,
]

// Returns a value that's mostly of the given type, with a mistake here and there.
pub fn random_value(edit rng: Rng, definitions: [Definition], written: Type, depth: Int) -> Tree {
  if depth == 0 or rng.chance(0.03) { return odd_value(edit rng) }

  var value = fitting_value(edit rng, definitions, written, depth)
  if rng.chance(0.15) { damage(edit rng, edit value) }
  value
}

fn odd_value(edit rng: Rng) -> Tree { tree(odd_values[rng.below(odd_values.size)]) }

// Adds, drops or renames one item or member.
fn damage(edit rng: Rng, edit value: Tree) {
  label = odd_labels[rng.below(odd_labels.size)]
  if edit value is :list(items) {
    if rng.chance(0.6) { items.push(rng.choice(items) else :null) } else { _ = items.pop() }
  } else if value is :object(members) {
    var member = tree("3")
    if rng.choice(members.names) is some(name) and rng.chance(0.6) {
      member = value.remove(name) else panic("the member is there")
      if rng.chance(0.5) { return }
    }

    _ = value.put(label, member)
  }
}

// Returns a value whose outermost level suits the type.
fn fitting_value(edit rng: Rng, definitions: [Definition], written: Type, depth: Int) -> Tree {
  var object = tree("\{}")
  match written {
    :primitive(:int) => return tree("3")
    :enum(choices) if rng.choice(choices) is some(choice) and rng.chance(0.7) =>
      return :text(choice)
    :primitive(_) | :enum(_) => return odd_value(edit rng)
    :limited(primitive, _) =>
      return fitting_value(edit rng, definitions, :primitive(primitive), depth)
    :named(name) => {
      body = model.definition_of(definitions, name).body
      return random_value(edit rng, definitions, body, depth)
    }
    :nullable(inner) => return if rng.chance(0.4) {
      :null
    } else {
      random_value(edit rng, definitions, inner, depth)
    }
    :list(inner) | :limited_list(inner, _) => return :list(List.filled_by(rng.below(3), _ => {
      random_value(edit rng, definitions, inner, depth - 1)
    }))
    :tuple(items) =>
      return :list(items.map(item => random_value(edit rng, definitions, item, depth - 1)))
    :map(inner) => for key in 0..rng.below(3) {
      _ = object.put("k{key}", random_value(edit rng, definitions, inner, depth - 1))
    }
    :record(fields) => for field in fields {
      if rng.chance(if field.is_optional { 0.5 } else { 0.05 }) { continue }
      _ = object.put(field.name, random_value(edit rng, definitions, field.holds, depth - 1))
    }
    :open_record(fields, rest) => {
      object = fitting_value(edit rng, definitions, :record(fields), depth)
      for key in 0..rng.below(3) {
        _ = object.put("k{key}", random_value(edit rng, definitions, rest, depth - 1))
      }
    }
    :variant(cases) => if rng.choice(cases) is some(case) {
      _ = object.put(case.name, random_value(edit rng, definitions, case.holds, depth - 1))
    }
  }

  object
}

// Returns random definitions, and a disguised copy of each, such as CopyT0. A copy has its members
// shuffled and some references unrolled. In half of the samples, some have slips too.
pub fn look_alikes(edit rng: Rng) -> List<Definition> {
  originals = random_definitions(edit rng)
  var definitions =
    originals + copies(edit rng, originals, if rng.chance(0.5) { 0.05 } else { 0.0 })
  rng.shuffle(edit definitions)
  definitions
}

// A distinct type's copy is an alias of it.
pub fn copies(edit rng: Rng, originals: [Definition], slip_odds: F64) -> List<Definition> {
  originals.map(original => {
    body = if original.is_distinct {
      :named(original.name)
    } else {
      disguised(edit rng, originals, original.body, slip_odds, 2)
    }

    Definition { name: "Copy{original.name}", body }
  })
}

fn disguised(
  edit rng: Rng,
  originals: [Definition],
  written: Type,
  slip_odds: F64,
  unrolls: Int,
) -> Type {
  if rng.chance(slip_odds) { return random_type(edit rng, 1, originals.size, 0) }

  var result = copy written
  match edit result {
    :named(name) => {
      target = model.definition_of(originals, name)
      if unrolls > 0 and not target.is_distinct and rng.chance(0.3) {
        return disguised(edit rng, originals, target.body, slip_odds, unrolls - 1)
      }

      if rng.chance(0.8) { name = "Copy{name}" }
    }
    :primitive(_) => {}
    :limited(_, limits) => rng.shuffle(edit limits)
    :limited_list(inner, limits) => {
      rng.shuffle(edit limits)
      inner = disguised(edit rng, originals, inner, slip_odds, unrolls)
    }
    :enum(choices) => rng.shuffle(edit choices)
    :nullable(inner) | :list(inner) | :map(inner) =>
      inner = disguised(edit rng, originals, inner, slip_odds, unrolls)
    :tuple(items) =>
      items = items.map(item => disguised(edit rng, originals, item, slip_odds, unrolls))
    :record(fields) | :open_record(fields, _) => {
      rng.shuffle(edit fields)
      for edit field in fields {
        field.holds = disguised(edit rng, originals, field.holds, slip_odds, unrolls)
        if rng.chance(slip_odds) { field.is_optional = not field.is_optional }
      }
    }
    :variant(cases) => {
      rng.shuffle(edit cases)
      for edit case in cases {
        case.holds = disguised(edit rng, originals, case.holds, slip_odds, unrolls)
      }
    }
  }

  if edit result is :open_record(_, rest) {
    rest = disguised(edit rng, originals, rest, slip_odds, unrolls)
  }

  if result is :map(inner) and rng.chance(0.3) { result = :open_record([], inner) }
  if rng.chance(2.0 * slip_odds) { slip_one_member(edit rng, edit result) }
  result
}

// Renames the first member, changes a limit, or has two of a tuple's items change places.
fn slip_one_member(edit rng: Rng, edit written: Type) {
  label = odd_labels[rng.below(odd_labels.size)]
  match edit written {
    :enum(choices) => if choices.size > 0 and not choices.has(label) { choices[0] = label }
    :record(fields) | :open_record(fields, _) => if fields.size > 0
        and fields.all(field => field.name != label) {
      fields[0].name = label
    }
    :variant(cases) => if cases.size > 0 and cases.all(case => case.name != label) {
      cases[0].name = label
    }
    :limited(_, limits) | :limited_list(_, limits) => if limits.size > 0 {
      limits[0].value = random_limit_value(edit rng)
    }
    :tuple(items) => if items.size > 0 { items.swap(rng.below(items.size), items.size - 1) }
    else => {}
  }
}

// Returns records that differ only in where their two fields lead, apart from a few that have a
// third. Telling them apart takes many rounds of refinement.
pub fn tangle(edit rng: Rng) -> List<Definition> {
  count = rng.between(2, 14)
  List.filled_by(count, at => {
    var fields: List<Field> = [
      Field { name: "a", holds: :named("T{rng.below(count)}") },
      Field { name: "b", holds: :named("T{if rng.chance(0.7) { at } else { rng.below(count) }}") },
    ]

    if rng.chance(0.2) { fields.push(Field { name: "c", holds: :primitive(:int) }) }
    Definition { name: "T{at}", body: :record(fields) }
  })
}

pub fn sample(seed: u64) -> List<Definition> {
  var rng = random.new(seed)
  if rng.chance(0.7) { look_alikes(edit rng) } else { tangle(edit rng) }
}
