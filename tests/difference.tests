import dupetypes { Case, Definition, Field, Schema, Step, Type, UnknownType }
import json
import random { Rng }
import ./helpers { between, difference }
import ./model
import ./samples { odd_labels, sample }

test "a path goes through every kind of type" {
  expect between(
    `{ "a.b": [map<?variant { some: (int, int) }>] }`,
    `{ "a.b": [map<?variant { some: (int, text) }>] }`,
  ) == `at $."a.b"[]{}!:some[1]: int, against text`
}

test "each side of a difference is described by what sets it apart" {
  expect between("[int]", "map<int>") == "at $: a list, against a map"
  expect between("?int", "\{}") == "at $: a nullable type, against a record"
  expect between("enum \{}", "variant \{}") == "at $: an enum, against a variant"
  expect between("(int)", "()") == "at $: a tuple of 1 item, against a tuple of 0 items"
  expect between(`{ a: int, c: int }`, `{ a: int, b: int, c: int }`)
    == "at $: a record without the field b, against a record with the field b"
  expect between(`{ a: int, b?: int }`, `{ a: int, b: int }`)
    == "at $: a record whose field b is optional, against a record whose field b is required"
  expect between(`variant { a: int, b: int }`, `variant { a: int }`)
    == "at $: a variant with the case b, against a variant without the case b"
  expect between(`enum { a }`, `enum { B }`)
    == "at $: an enum without the choice B, against an enum with the choice B"
  expect between(`enum { y }`, `enum { x }`)
    == "at $: an enum without the choice x, against an enum with the choice x"
  expect difference("distinct A = int  distinct B = int")
    == "at $: the distinct type A, against the distinct type B"
}

test "a path goes around a cycle as often as it has to" {
  expect between("(A, int)", "((B, int), int)") == "none"
  expect between("(A, int)", "(((B, text), int), int)") == "at $[0][0][1]: int, against text"
}

test "asking for a difference from an unknown type fails" {
  expect difference("A = int") fails UnknownType { name: "B" }
  expect difference("B = int") fails UnknownType { name: "A" }
}

fn facts_at(definitions: [Definition], name: Str, path: [Step]) -> Set<Text> {
  var surface = model.surface(model.resolved(definitions, :named(name)))
  for step in path {
    key = if step is :field(label) {
      ".{label}"
    } else if step is :case(label) {
      ":{label}"
    } else {
      step.text()
    }

    surface = model.surface(model.resolved(definitions, surface.inside[key]))
  }

  surface.facts
}

test "any two different types come with a shortest path to where they differ" (seed: u64) {
  definitions = sample(seed)
  schema = Schema.new(definitions)
  for Definition { name: left, .. } in definitions {
    for Definition { name: right, .. } in definitions {
      found = schema.difference(left, right)
      expect found.map(it => it.path.size) == model.depth_of_difference(definitions, left, right)
      if found is some(it) {
        expect facts_at(definitions, left, it.path) != facts_at(definitions, right, it.path)
        expect it.left != it.right
      }
    }
  }
}

// Returns most of the labels, and whether each is optional.
fn random_members(edit rng: Rng, pool: [Text]) -> Map<Text, Bool> {
  Map<Text, Bool>.of(pool.filter(_ => rng.chance(0.85)), label => (label, rng.chance(0.1)))
}

fn with_members(kind: Str, members: Map<Text, Bool>) -> Type {
  holds: Type = :primitive(:int)
  match kind {
    "an enum" => :enum(members.keys())
    "a variant" => :variant(members.map((name, _) => Case { name, holds }))
    else => :record(members.map((name, is_optional) => Field { name, holds, is_optional }))
  }
}

// Says what sets `ours` apart, or returns none if nothing does.
fn dispute(noun: Str, ours: Map<Text, Bool>, theirs: Map<Text, Bool>) -> Text? {
  labels = (ours.keys() + theirs.keys()).sorted()
  if labels.first_where(it => ours.has(it) != theirs.has(it)) is some(label) {
    return "{if ours.has(label) { "with" } else { "without" }} the {noun} {printed(label)}"
  }

  label = try labels.first_where(it => noun == "field" and ours[it] != theirs[it])
  "whose field {printed(label)} is {if ours[label] { "optional" } else { "required" }}"
}

fn printed(label: Str) -> Text {
  is_word = label.bytes.all(c => c is 'a'..='z' | 'A'..='Z' | '0'..='9' | '_' | '.')
  if is_word and label != "" { label } else { json.encode(label) }
}

test "a difference names the first member that's really in dispute" (seed: u64) {
  var rng = random.new(seed)
  pool = rng.sample(odd_labels, rng.between(1, 12))
  ours = random_members(edit rng, pool)
  theirs = random_members(edit rng, pool)
  for (kind, noun) in [("an enum", "choice"), ("a variant", "case"), ("a record", "field")] {
    found = Schema.new([
      Definition { name: "A", body: with_members(kind, ours) },
      Definition { name: "B", body: with_members(kind, theirs) },
    ]).difference("A", "B")

    expect found.map(it => it.left) == dispute(noun, ours, theirs).map(words => "{kind} {words}")
    expect found.map(it => it.right) == dispute(noun, theirs, ours).map(words => "{kind} {words}")
  }
}

// A search that tried every pair of shapes would visit over a billion, and run out of steps.
test "a difference is found quickly between types whose parts pair up in every way" {
  size = 50_000
  var text = "A = A0  B = B0  A{size} = int  B{size} = text"
  for at in 0..size {
    text.add(" A{at} = (A{at + 1}, A{at})  B{at} = (B{at}, B{at + 1})")
  }

  expect dupetypes.parse(text).difference("A", "B").map(found => found.path.size) == size
}
