// Random JSON Schema documents.

import json
import random { Rng }

const entry_count = 8

// `oddness` is the chance that a schema gains a keyword that may not belong there.
type Author { rng: Rng, oddness: F64 }

fn Author.pick(edit self, choices: [Str]) -> Text { choices[@rng.below(choices.size)] }

// Outside a container, a schema refers only to the first `earlier` entries, which rules out
// circles.
fn Author.schema(edit self, depth: Int, earlier: Int) -> Text {
  if @rng.chance(0.05) {
    return if @rng.chance(@oddness) { "false" } else { "true" }
  }

  var keywords = @form(depth, earlier)
  if @rng.chance(0.2) { keywords["title"] = `"t"` }
  while @rng.chance(@oddness) {
    for keyword, given in @form(depth, earlier) {
      if @rng.chance(0.5) { keywords[keyword] = given } else { _ = keywords.swap_remove(keyword) }
    }

    if depth > 0 and @rng.chance(0.2) { keywords["not"] = @schema(0, earlier) }
    if depth > 0 and @rng.chance(0.2) {
      keywords[@pick(["oneOf", "anyOf", "allOf"])] = "[{@schema(0, earlier)},{@schema(0, earlier)}]"
    }
  }

  @object(keywords)
}

fn Author.object(edit self, members: Map<Text, Text>) -> Text {
  var written = members.map((name, value) => "\"{name}\":{value}")
  @rng.shuffle(edit written)
  "\{{written.join(",")}}"
}

// Returns keywords that can be read together.
fn Author.form(edit self, depth: Int, earlier: Int) -> Map<Text, Text> {
  var keywords = Map<Text, Text>()
  match @rng.below(if depth > 0 { 10 } else { 5 }) {
    0 | 1 if earlier > 0 => keywords["$ref"] = "\"#/$defs/E{@rng.below(earlier)}\""
    2 => {
      if @rng.chance(0.6) { keywords = @typed(["string", "string", "integer", "null"]) }
      if @rng.chance(0.3) { keywords["const"] = @pick([`"a"`, "null"]) }
      if not keywords.has("const") or @rng.chance(0.3) {
        keywords["enum"] = @pick([`["a"]`, `["bb","a"]`, `["a",null,"a"]`, "[null]", "[]"])
      }
    }
    5 => keywords["allOf"] = "[{@schema(depth - 1, earlier)}]"
    6 => {
      other = @schema(depth - 1, earlier)
      keywords["anyOf"] = @pick([`[{"type":"null"},@]`, `[@,{"type":"null"}]`]).replace("@", other)
    }
    7 => {
      keywords = @typed(["array"])
      if @rng.chance(0.8) { keywords["items"] = @schema(depth - 1, entry_count) }
      if @rng.chance(0.2) { keywords["minItems"] = @pick(["1", "2"]) }
    }
    8 | 9 => keywords = @object_form(depth)
    else => {
      kind = @pick(["null", "boolean", "string", "string", "number", "integer"])
      keywords = @typed([kind])
      if kind is not "null" | "boolean" and @rng.chance(0.3) {
        keywords[if kind == "string" { "maxLength" } else { "minimum" }] = @pick(["1", "2"])
      }
    }
  }

  keywords
}

fn Author.object_form(edit self, depth: Int) -> Map<Text, Text> {
  var keywords = @typed(["object"]), properties = Map<Text, Text>()
  for name in ["a", "title"] {
    if @rng.chance(0.5) { properties[name] = @schema(depth - 1, entry_count) }
  }

  if not properties.is_empty() {
    keywords["properties"] = @object(properties)
    keywords["required"] = json.encode(properties.keys().filter(_ => @rng.chance(0.4)))
  }

  if @rng.chance(0.6) {
    keywords["additionalProperties"] = if @rng.chance(0.5) {
      "false"
    } else {
      @schema(depth - 1, entry_count)
    }
  }

  keywords
}

fn Author.typed(edit self, kinds: [Str]) -> Map<Text, Text> {
  kind = @pick(kinds)
  form = if kind != "null" and @rng.chance(0.2) {
    @pick([`["@","null"]`, `["null","@"]`])
  } else {
    `"@"`
  }

  var keywords = Map<Text, Text>()
  keywords["type"] = form.replace("@", kind)
  is_nullable = @pick(["true", "false"])
  for spelling in ["nullable", "x-nullable"] {
    if @rng.chance(0.2) { keywords[spelling] = is_nullable }
  }

  keywords
}

pub fn sample_document(seed: u64, oddness: F64, has_circles: Bool = false) -> Text {
  var author = Author { rng: random.new(seed), oddness }, entries = Map<Text, Text>()
  for at in 0..entry_count {
    depth = author.rng.below(3)
    entries["E{at}"] = author.schema(depth, if has_circles { entry_count } else { at })
  }

  `{"$defs":` + author.object(entries) + "}"
}
