// The two rules that reading must keep, on random documents, against a plain validator.

import dupetypes { Definition, Imported, Schema, Type, read_json_schema }
import json { Tree }
import ./model
import ./sample_documents { sample_document }
import ./samples { tree }
import ./validator { is_valid, member }

// Returns a document that may say which version of OpenAPI it's in.
fn versioned_document(seed: u64, oddness: F64) -> Tree {
  var root = tree(sample_document(seed, oddness))
  if seed % 3 > 0 {
    _ = root.put("openapi", :text(if seed % 3 == 1 { "3.1.0" } else { "3.0.3" }))
  }

  root
}

// An author who writes `nullable` in OpenAPI 3.1 may mean what it did before, or nothing. The rules
// have to hold either way.
fn as_meant(take root: Tree, means_nullable: Bool) -> Tree {
  if means_nullable { _ = root.remove("openapi") }
  root
}

// Returns small values of every kind, alone and in each place that a schema may speak of.
fn small_values() -> List<Tree> {
  atoms = [
    "null",
    "true",
    "0",
    "1",
    "2",
    "1.0",
    `"a"`,
    `"bb"`,
    `"ccc"`,
    "[]",
    "[1]",
    `{}`,
    `{"a":"a"}`,
  ]
  places = [
    "@",
    "[@]",
    "[@,@]",
    `{"a":@}`,
    `{"title":@}`,
    `{"z":@}`,
    `{"a":@,"title":@}`,
    `{"a":"a","z":@}`,
  ]
  places.flat_map(place => atoms.map(atom => tree(place.replace("@", atom))))
}

// Whether a type reaches no limit and no unread entry.
fn is_exact(definitions: [Definition], name: Str) -> Bool {
  var seen = Set<Type>(), pending: List<Type> = [:named(name)]
  while pending.pop() is some(written) {
    if not seen.add(written) { continue }
    surface = model.surface(model.resolved(definitions, written))
    if surface.facts.any(fact => fact.starts_with("limit ") or fact.starts_with("distinct ")) {
      return false
    }

    pending.extend(surface.inside.values())
  }

  true
}

test "a type accepts its entry's values, and no others if all of it was read" (seed: u64) {
  written = versioned_document(seed, each(0.0, 0.2))
  root = as_meant(written, each(false, true))
  values = small_values()
  schema = Schema.new(read_json_schema(written.json()).definitions)
  for Definition { name, .. } in schema.definitions {
    entry = member(member(root, "$defs"), name)
    must_be_exact = is_exact(schema.definitions, name)
    for value in values {
      is_wanted = is_valid(root, entry, value)
      if is_wanted or must_be_exact { expect schema.accepts(name, value) == is_wanted }
    }
  }
}

test "entries that accept different values are never merged" (seed: u64) {
  documents = [versioned_document(seed, 0.2), versioned_document(seed +% 1, each(0.0, 0.2))]
  means_nullable = each(false, true)
  values = small_values()
  var gathered = List<Definition>(), answers = Map<Text, List<Bool>>()
  for at, written in documents {
    root = as_meant(written, means_nullable)
    definitions = read_json_schema(written.json()).definitions
    gathered.extend(dupetypes.with_prefix("{at}.", definitions))
    for Definition { name, .. } in definitions {
      entry = member(member(root, "$defs"), name)
      answers["{at}.{name}"] = values.map(value => is_valid(root, entry, value))
    }
  }

  for old_name, new_name in Schema.new(gathered).merge().renames {
    expect answers[old_name] == answers[new_name]
  }
}

test "a document that keeps to the listed forms has nothing unread" (seed: u64) {
  expect read_json_schema(sample_document(seed, 0.0)).unread.is_empty()
}

test "any document gives a valid schema, and each unread entry a place in itself" (seed: u64) {
  text = sample_document(seed, each(0.0, 0.4), has_circles: true)
  Imported { definitions, unread } = read_json_schema(text)
  expect dupetypes.parse(Schema.new(definitions).text()).definitions == definitions
  expect tree(text).get("$defs") is some(:object(entries))
    and definitions.map(it => it.name) == entries.names
  expect definitions.filter(it => it.is_distinct)
    == unread.map(it => Definition { name: it.name, body: :primitive(:any), is_distinct: true })

  for it in unread {
    expect "{it.pointer}/".starts_with("/$defs/{it.name}/")
    var place = tree(text)
    for step in it.pointer[1..].split('/') {
      place = if place is :list(items) {
        items[step.to_int() else panic("no index")]
      } else {
        member(place, step)
      }
    }
  }
}
