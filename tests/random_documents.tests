// The two rules that reading must keep, on random documents, against a plain validator.

import dupetypes { Definition, Imported, Schema, Type, read_json_schema }
import json { Tree }
import random { Rng }
import ./model
import ./samples { tree }
import ./validator { is_valid, member }

const entry_count = 8

// `oddness` is the chance that a schema gains a keyword that may not belong there.
type Author { rng: Rng, oddness: F64 }

fn Author.pick(edit self, choices: [Str]) -> Text { choices[@rng.below(choices.size)] }

// Outside a container, a schema refers only to the first `earlier` entries, which rules out
// circles.
fn Author.schema(edit self, depth: Int, earlier: Int) -> Text {
  if @rng.chance(0.05) {
    return if @rng.chance(@oddness) { "false" } else { "true" }
  }

  var keywords = @form(depth, earlier)
  if @rng.chance(0.2) { keywords["title"] = `"t"` }
  while @rng.chance(@oddness) {
    for keyword, given in @form(depth, earlier) {
      if @rng.chance(0.5) { keywords[keyword] = given } else { _ = keywords.swap_remove(keyword) }
    }

    if depth > 0 and @rng.chance(0.2) { keywords["not"] = @schema(0, earlier) }
    if depth > 0 and @rng.chance(0.2) {
      keywords[@pick(["oneOf", "anyOf", "allOf"])] = "[{@schema(0, earlier)},{@schema(0, earlier)}]"
    }
  }

  @object(keywords)
}

fn Author.object(edit self, members: Map<Text, Text>) -> Text {
  var written = members.map((name, value) => "\"{name}\":{value}")
  @rng.shuffle(edit written)
  "\{{written.join(",")}}"
}

// Returns keywords that can be read together.
fn Author.form(edit self, depth: Int, earlier: Int) -> Map<Text, Text> {
  var keywords = Map<Text, Text>()
  match @rng.below(if depth > 0 { 10 } else { 5 }) {
    0 | 1 if earlier > 0 => keywords["$ref"] = "\"#/$defs/E{@rng.below(earlier)}\""
    2 => {
      if @rng.chance(0.6) { keywords = @typed(["string", "string", "integer", "null"]) }
      if @rng.chance(0.3) { keywords["const"] = @pick([`"a"`, "null"]) }
      if not keywords.has("const") or @rng.chance(0.3) {
        keywords["enum"] = @pick([`["a"]`, `["bb","a"]`, `["a",null,"a"]`, "[null]", "[]"])
      }
    }
    5 => keywords["allOf"] = "[{@schema(depth - 1, earlier)}]"
    6 => {
      other = @schema(depth - 1, earlier)
      keywords["anyOf"] = @pick([`[{"type":"null"},@]`, `[@,{"type":"null"}]`]).replace("@", other)
    }
    7 => {
      keywords = @typed(["array"])
      if @rng.chance(0.8) { keywords["items"] = @schema(depth - 1, entry_count) }
      if @rng.chance(0.2) { keywords["minItems"] = @pick(["1", "2"]) }
    }
    8 | 9 => keywords = @object_form(depth)
    else => {
      kind = @pick(["null", "boolean", "string", "string", "number", "integer"])
      keywords = @typed([kind])
      if kind is not "null" | "boolean" and @rng.chance(0.3) {
        keywords[if kind == "string" { "maxLength" } else { "minimum" }] = @pick(["1", "2"])
      }
    }
  }

  keywords
}

fn Author.object_form(edit self, depth: Int) -> Map<Text, Text> {
  var keywords = @typed(["object"]), properties = Map<Text, Text>()
  for name in ["a", "title"] {
    if @rng.chance(0.5) { properties[name] = @schema(depth - 1, entry_count) }
  }

  if not properties.is_empty() {
    keywords["properties"] = @object(properties)
    keywords["required"] = json.encode(properties.keys().filter(_ => @rng.chance(0.4)))
  }

  if @rng.chance(0.6) {
    keywords["additionalProperties"] = if @rng.chance(0.5) {
      "false"
    } else {
      @schema(depth - 1, entry_count)
    }
  }

  keywords
}

fn Author.typed(edit self, kinds: [Str]) -> Map<Text, Text> {
  kind = @pick(kinds)
  form = if kind != "null" and @rng.chance(0.2) {
    @pick([`["@","null"]`, `["null","@"]`])
  } else {
    `"@"`
  }

  var keywords = Map<Text, Text>()
  keywords["type"] = form.replace("@", kind)
  is_nullable = @pick(["true", "false"])
  for spelling in ["nullable", "x-nullable"] {
    if @rng.chance(0.2) { keywords[spelling] = is_nullable }
  }

  keywords
}

pub fn document(seed: u64, oddness: F64, has_circles: Bool = false) -> Text {
  var author = Author { rng: random.new(seed), oddness }, entries = Map<Text, Text>()
  for at in 0..entry_count {
    depth = author.rng.below(3)
    entries["E{at}"] = author.schema(depth, if has_circles { entry_count } else { at })
  }

  `{"$defs":` + author.object(entries) + "}"
}

// Returns a document that may say which version of OpenAPI it's in.
fn versioned_document(seed: u64, oddness: F64) -> Tree {
  var root = tree(document(seed, oddness))
  if seed % 3 > 0 {
    _ = root.put("openapi", :text(if seed % 3 == 1 { "3.1.0" } else { "3.0.3" }))
  }

  root
}

// An author who writes `nullable` in OpenAPI 3.1 may mean what it did before, or nothing. The rules
// have to hold either way.
fn as_meant(take root: Tree, means_nullable: Bool) -> Tree {
  if means_nullable { _ = root.remove("openapi") }
  root
}

// Returns small values of every kind, alone and in each place that a schema may speak of.
fn small_values() -> List<Tree> {
  atoms = [
    "null",
    "true",
    "0",
    "1",
    "2",
    "1.0",
    `"a"`,
    `"bb"`,
    `"ccc"`,
    "[]",
    "[1]",
    `{}`,
    `{"a":"a"}`,
  ]
  places = [
    "@",
    "[@]",
    "[@,@]",
    `{"a":@}`,
    `{"title":@}`,
    `{"z":@}`,
    `{"a":@,"title":@}`,
    `{"a":"a","z":@}`,
  ]
  places.flat_map(place => atoms.map(atom => tree(place.replace("@", atom))))
}

// Whether a type reaches no limit and no unread entry.
fn is_exact(definitions: [Definition], name: Str) -> Bool {
  var seen = Set<Type>(), pending: List<Type> = [:named(name)]
  while pending.pop() is some(written) {
    if not seen.add(written) { continue }
    surface = model.surface(model.resolved(definitions, written))
    if surface.facts.any(fact => fact.starts_with("limit ") or fact.starts_with("distinct ")) {
      return false
    }

    pending.extend(surface.inside.values())
  }

  true
}

test "a type accepts its entry's values, and no others if all of it was read" (seed: u64) {
  written = versioned_document(seed, each(0.0, 0.2))
  root = as_meant(written, each(false, true))
  values = small_values()
  schema = Schema.new(read_json_schema(written.json()).definitions)
  for Definition { name, .. } in schema.definitions {
    entry = member(member(root, "$defs"), name)
    must_be_exact = is_exact(schema.definitions, name)
    for value in values {
      is_wanted = is_valid(root, entry, value)
      if is_wanted or must_be_exact { expect schema.accepts(name, value) == is_wanted }
    }
  }
}

test "entries that accept different values are never merged" (seed: u64) {
  documents = [versioned_document(seed, 0.2), versioned_document(seed +% 1, each(0.0, 0.2))]
  means_nullable = each(false, true)
  values = small_values()
  var gathered = List<Definition>(), answers = Map<Text, List<Bool>>()
  for at, written in documents {
    root = as_meant(written, means_nullable)
    definitions = read_json_schema(written.json()).definitions
    gathered.extend(dupetypes.with_prefix("{at}.", definitions))
    for Definition { name, .. } in definitions {
      entry = member(member(root, "$defs"), name)
      answers["{at}.{name}"] = values.map(value => is_valid(root, entry, value))
    }
  }

  for old_name, new_name in Schema.new(gathered).merge().renames {
    expect answers[old_name] == answers[new_name]
  }
}

test "a document that keeps to the listed forms has nothing unread" (seed: u64) {
  expect read_json_schema(document(seed, 0.0)).unread.is_empty()
}

test "any document gives a valid schema, and each unread entry a place in itself" (seed: u64) {
  text = document(seed, each(0.0, 0.4), has_circles: true)
  Imported { definitions, unread } = read_json_schema(text)
  expect dupetypes.parse(Schema.new(definitions).text()).definitions == definitions
  expect tree(text).get("$defs") is some(:object(entries))
    and definitions.map(it => it.name) == entries.names
  expect definitions.filter(it => it.is_distinct)
    == unread.map(it => Definition { name: it.name, body: :primitive(:any), is_distinct: true })

  for it in unread {
    expect "{it.pointer}/".starts_with("/$defs/{it.name}/")
    var place = tree(text)
    for step in it.pointer[1..].split('/') {
      place = if place is :list(items) {
        items[step.to_int() else panic("no index")]
      } else {
        member(place, step)
      }
    }
  }
}
