// What a document's entries are, and when the whole call fails.

import dupetypes { DocumentError, ParseError, Schema, Unread, read_json_schema }
import json { Sample }
import ./helpers { failure_of, lines_of, schema_of }
import ./samples { tree }

test "an entry becomes a definition, and a property may be named like an ignored keyword" {
  document = `{"$defs":{"Pet":{"type":"object","description":"A pet","required":["id"],`
    + `"properties":{"id":{"type":"integer"},"title":{"type":"array","items":{"type":"string"}}}}}}`
  expect lines_of(document) == [`Pet = { id: int, title?: [text], *: any }`]

  schema = schema_of(document)
  expect schema.accepts("Pet", tree(`{"id":1,"x":[]}`))
  expect not schema.accepts("Pet", tree(each(`{}`, `{"id":1,"title":3}`)))
}

test "entries come in the document's order, after the root if it has a name" {
  document = `{"definitions":{"Z":true,"x-a":{}},"components":{"schemas":{"text":true},"links":{}},`
    + `"$id":"a","type":"null","$defs":{"title":true}}`
  entries = `Z = any; "x-a" = any; "text" = any; title = any`
  expect lines_of(document).join("; ") == entries
  expect lines_of(document, "Root").join("; ") == "Root = null; {entries}"
}

test "a document may have no entries" {
  document = each(
    `{"openapi":"3.1.0"}`,
    `{"$defs":[],"components":{}}`,
    `{"definitions":null}`,
    `{"openapi":"3.0.3","components":{"schemas":[]}}`,
    "true",
    "false",
  )

  expect lines_of(document).is_empty()
}

test "the wrong kind of file fails the call, which says where" {
  expect failure_of(each("[]", "3", "null", `"a"`)).text()
    == "the document is neither an object nor a boolean"
  expect failure_of(`{"$defs":[{"type":"string"}]}`).text() == "the value at /$defs isn't an object"
  expect failure_of(`{"components":{"schemas":"a.json"},"$ref":"#/components/schemas/A"}`).text()
    == "the value at /components/schemas isn't an object"
}

test "the wrong kind of file leaves a named root unread" {
  expect lines_of("[]", "R") == ["distinct R = any", "R is unread, because of "]
  expect lines_of(`{"$defs":[{"type":"string"}]}`, "R")
    == ["distinct R = any", "R is unread, because of /$defs"]
}

test "a named root is unread if no copy of a member gives it an object of entries" {
  expect lines_of(
    each(`{"type":"string","$defs":{}}`, `{"type":"string","$defs":{},"$defs":null}`),
    "R",
  ) == ["R = text"]
  expect lines_of(`{"type":"string","$defs":null}`, "R")
    == ["distinct R = any", "R is unread, because of /$defs"]
  expect lines_of(`{"type":"string","components":{}}`, "R")
    == ["distinct R = any", "R is unread, because of /components"]
}

test "of several faults, the error is for a wrong kind, then a reference, and then a name" {
  document = `{"$defs":{"A":true,"A":{"$ref":"#/no"}},"definitions":3}`
  expect failure_of(document).text() == "the value at /definitions isn't an object"
  expect failure_of(document, "R").text()
    == "the reference at /$defs/A/$ref points at nothing in the document"
}

test "only the root may have an id, or hold entries" {
  expect lines_of(
    `{"$defs":{"A":{"$id":"a"},"B":{"$defs":{}}},"type":"array","items":{"$id":"c"}}`,
    "R",
  )
    == [
      "distinct R = any",
      "distinct A = any",
      "distinct B = any",
      "R is unread, because of /items/$id",
      "A is unread, because of /$defs/A/$id",
      "B is unread, because of /$defs/B/$defs",
    ]
}

test "an odd entry doesn't cost the others" {
  imported =
    read_json_schema(`{"$defs":{"A":{"type":"null"},"a/~":{"not":{}},"C":{"type":"null"}}}`)
  expect imported.unread == [Unread { name: "a/~", pointer: "/$defs/a~1~0/not" }]
  expect Schema.new(imported.definitions).duplicates() == [["A", "C"]]
}

test "two entries can't have one name" {
  expect read_json_schema(
    `{"$defs":{"A":true},"definitions":{"A":{"type":"null"}}}`
  ) fails :name_taken("/definitions/A")
  expect read_json_schema(`{"$defs":{"A":true,"A":{}}}`) fails :name_taken("/$defs/A")
  expect read_json_schema(`{"$defs":{"A":true}}`, "A") fails :name_taken("/$defs/A")
  expect DocumentError.name_taken("/$defs/A").text()
    == "the entry at /$defs/A has the name of an earlier one"
}

test "text that isn't JSON is refused, with its place" {
  expect read_json_schema(`{"$defs":`) fails :not_json(ParseError { line: 1, column: 10, .. })
  expect read_json_schema(["\{", `"a":1,`, "  b}"].join(each("\n", "\r\n", "\r"))) fails :not_json(
    ParseError { line: 3, column: 3, .. }
  )
  expect read_json_schema(each("", "\{} \{}", "a: 1")) fails :not_json(_)
}

test "the error for text that isn't JSON gives the place once, by line and column" {
  expect failure_of(`{"$defs":oops}`).text()
    == "the text must be JSON, but has a syntax error, on line 1, column 10"
  expect failure_of(["\{", `"$defs":`, "oops}"].join("\n")).text()
    == "the text must be JSON, but has a syntax error, on line 3, column 1"
}

test "however the text is damaged, the error has no number but its line and column" {
  lines = [each("", "\u{feff}") + "\{", `"a":[1,"b"],`, `"c":null}`]
  whole = lines.join(each("", "\n", "\r\n", "\r"))
  at = each(0..=whole.size)
  start = whole.slice(0, at) else return
  damage = each("oops", "NaN", "-Infinity", "//", "'", ",", "}", `"`, "\u{0}", " at line 7")
  for text in [start, start + damage + whole[at..]] {
    _ = read_json_schema(text) catch DocumentError(error) {
      :not_json(ParseError { message, line, column, .. }) = error else panic("{error}")
      expect not message.bytes.any(byte => byte.is_digit())
      expect error.text() == "{message}, on line {line}, column {column}"
      continue
    }
  }
}

test "text that's too deep for the json module is refused" {
  expect read_json_schema("[".repeat(10_001) + "]".repeat(10_001)) fails :too_large(
    "is nested too deeply: the limit is 10000 levels"
  )
}

test "a document may start with a byte-order mark" {
  expect lines_of("\u{feff}true", "A") == ["A = any"]
}

// Each has what goes before and after a schema, its levels as a type, and its first keyword.
const wrappers: List<(Text, Text, Int, Text)> = [
  (`{"items":`, `,"type":"array"}`, 1, "items"),
  (`{"type":"object","properties":{"a":`, "}}", 1, "type"),
  (`{"type":"object","nullable":true,"additionalProperties":`, "}", 2, "type"),
  (`{"anyOf":[{"type":"null"},`, "]}", 1, "anyOf"),
]

test "an entry is unread if its type would be nested more than 1000 levels deep" {
  (opening, closing, levels, keyword) = each(wrappers)
  count = 998 / levels
  deepest = opening.repeat(count) + `{"type":"array"}` + closing.repeat(count)
  expect lines_of(deepest, "A").size == 1

  too_deep = opening.repeat(count) + `{"type":["array","null"]}` + closing.repeat(count)
  expect lines_of(too_deep, "A") == ["distinct A = any", "A is unread, because of /{keyword}"]
}

test "the deepest text that can be read doesn't overflow the stack" {
  (opening, closing, _, keyword) = each(wrappers)
  count = 9_999 / (opening.count("\{") + opening.count("[") - opening.count("}"))
  expect lines_of(opening.repeat(count) + "\{}" + closing.repeat(count), "A")
    == ["distinct A = any", "A is unread, because of /{keyword}"]
  expect lines_of(`{"allOf":[`.repeat(4_999) + "\{}" + "]}".repeat(4_999), "A") == ["A = any"]
}

test "whatever stands where entries belong, it's never passed over in silence" (sample: Sample) {
  (place, pointer, keyword) = each(
    (`"$defs":@`, "/$defs", "/$defs"),
    (`"definitions":@`, "/definitions", "/definitions"),
    (`"components":@`, "/components", "/components"),
    (`"components":{"schemas":@}`, "/components/schemas", "/components"),
    (`"components":{"schemas":{},"schemas":@}`, "/components/schemas", "/components"),
    (`"components":{"schemas":@,"schemas":{}}`, "/components/schemas", "/components"),
  )

  value = sample.tree()
  if value is :object(_) { return }

  // A good copy of the same member mustn't hide it.
  good = `"$defs":{"A":true},"definitions":{},"components":{"schemas":{}}`
  odd = place.replace("@", value.json())
  document = each("\{{good},{odd}}", "\{{odd},{good}}")
  if value.json() is "null" | "[]" {
    expect lines_of(document) == ["A = any"]
    expect lines_of(document, "R") == ["R = any", "A = any"]
  } else {
    expect lines_of(document, "R")
      == ["distinct R = any", "A = any", "R is unread, because of {keyword}"]
    expect failure_of(document).text() == "the value at {pointer} isn't an object"
  }
}

test "a document of any other kind than a schema's is refused, or else unread" (sample: Sample) {
  value = sample.tree()
  if value is :object(_) | :bool(_) { return }

  expect failure_of(value.json()).text() == "the document is neither an object nor a boolean"
  expect read_json_schema(value.json(), "R").unread == [Unread { name: "R", pointer: "" }]
}
