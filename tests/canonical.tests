import dupetypes { Definition, Schema, UnknownType }
import random
import ./model
import ./samples { copies, random_definitions, random_value, sample }

fn canonical(text: Str) -> Text { dupetypes.parse(text).canonical_text("A") }

test "names, order, unrolling and other definitions leave no trace in canonical text" {
  expect canonical(
    each(
      `A = { value: int, next: ?A }`,
      `Other = [text]  A = { next: ?{ value: Id, next: Rest }, value: Id }  Id = int  Rest = ?A`,
      `B = { next: ?A, value: int }  A = { value: int, next: ?B }`,
    )
  ) == "T0 = \{ next: ?T0, value: int }\n"
}

test "a shape that's mentioned twice is written once" {
  expect canonical("A = variant \{ z: [text], y: (enum \{ b, a }, map<[text]>) }")
    == "T0 = variant \{ y: (enum \{ a, b }, map<T1>), z: T1 }\nT1 = [text]\n"
}

test "a distinct type keeps its name, which no other shape is given" {
  expect canonical("distinct A = [A]") == "distinct A = [A]\n"
  expect canonical("A = (T0, T2, A)  distinct T0 = int  distinct T2 = int")
    == "T1 = (T0, T2, T1)\ndistinct T0 = int\ndistinct T2 = int\n"
}

test "in two schemas, distinct types of one name differ if their bodies do" {
  expect canonical("A = [Id]  distinct Id = int") == "T0 = [Id]\ndistinct Id = int\n"
  expect canonical("A = [Id]  distinct Id = text") == "T0 = [Id]\ndistinct Id = text\n"
}

// Users store the text, so these are fixed, though any other rule would serve as well.
test "members are in order of their bytes, and names in order of first mention" {
  expect canonical(`A = enum { b, "é", a9, a10, "", B, _, "a b" }`)
    == `T0 = enum { "", B, _, "a b", a10, a9, b, "é" }` + "\n"
  expect canonical("A = (P, Q, P, Q)  R = enum \{}  Q = map<A>  P = (R, R)")
    == "T0 = (T1, T2, T1, T2)\nT1 = (T3, T3)\nT2 = map<T0>\nT3 = enum \{}\n"
}

// JSON has several ways to write each of these, so a new encoder could change what users stored.
test "a quoted name has one spelling, however it was written" {
  expect canonical(`A = enum { "\u0022\u005C\/", "\u0008\u0009\u000A\u000C\u000D\u0000\u001F" }`)
    == `T0 = enum { "\b\t\n\f\r\u0000\u001f", "\"\\/" }` + "\n"
  expect canonical(`A = enum { "\u0061", "\u003C\u0026\u0027\u007F\u2028\uD83D\uDE00" }`)
    == "T0 = enum \{ \"<&'\u{7f}\u{2028}\u{1f600}\", a }\n"
}

test "deep nesting is cut into definitions" {
  expect canonical("A = [[[[[[[[[[[int]]]]]]]]]]]") == "T0 = [[[[[[[[[T1]]]]]]]]]\nT1 = [[int]]\n"
}

test "a type that doubles at each level has short text" {
  var text = "A = D100  D0 = int"
  for level in 1..=100 { text.add(" D{level} = (D{level - 1}, D{level - 1})") }
  expect canonical(text).lines().size == 100
}

test "asking for the canonical text of an unknown type fails" {
  expect canonical("B = int") fails UnknownType { name: "A" }
}

test "two types have the same text exactly when they have one shape" (seed: u64) {
  definitions = sample(seed)
  schema = Schema.new(definitions)
  texts = definitions.map(definition => (definition.name, schema.canonical_text(definition.name)))
  for (left, left_text) in texts {
    for (right, right_text) in texts {
      expect (left_text == right_text) == model.is_same_shape(definitions, left, right)
    }
  }
}

test "a disguised copy in another schema has the same text, and so has a merged type" (seed: u64) {
  var rng = random.new(seed)
  originals = random_definitions(edit rng)
  var mixed = originals + copies(edit rng, originals, 0.0)
  rng.shuffle(edit mixed)

  first = Schema.new(originals)
  second = Schema.new(mixed)
  merged = second.merge()
  for original in originals {
    text = first.canonical_text(original.name)
    expect second.canonical_text("Copy{original.name}") == text
    expect merged.schema.canonical_text(merged.renames[original.name]) == text
  }
}

test "what canonical text reads back as has the same shape, by the model" (seed: u64) {
  definitions = sample(seed)
  schema = Schema.new(definitions)
  for definition in definitions {
    // The model takes one schema, so the made-up names get a prefix. It compares distinct types by
    // their names alone, so their bodies are compared as types of their own.
    reread = dupetypes.parse_definitions(schema.canonical_text(definition.name))
    made_up = reread.filter(it => not it.is_distinct)
    table = Map<Text, Text>.of(made_up, it => (it.name, "reread {it.name}"))
    both = definitions + made_up.map(it => model.renamed(it, table))
    root = model.renamed(reread[0], table).name
    expect model.is_same_shape(both, definition.name, root)

    for marked in reread.filter(it => it.is_distinct) {
      original = model.definition_of(definitions, marked.name)
      expect original.is_distinct
      bodies = [
        Definition { name: "one body", body: original.body },
        Definition { name: "other body", body: model.renamed(marked, table).body },
      ]

      expect model.is_same_shape(both + bodies, "one body", "other body")
    }
  }
}

test "canonical text reads back as the same type" (seed: u64) {
  var rng = random.new(seed)
  definitions = sample(seed)
  schema = Schema.new(definitions)
  for definition in definitions {
    text = schema.canonical_text(definition.name)
    reread = dupetypes.parse(text)
    root = reread.definitions[0]
    expect reread.canonical_text(root.name) == text

    value = random_value(edit rng, definitions, definition.body, 4)
    expect model.accepts(reread.definitions, root.body, value)
      == model.accepts(definitions, definition.body, value)
  }
}
