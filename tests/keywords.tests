// What each keyword of JSON Schema is read as.

import dupetypes { Imported, read_json_schema }

// Reads a schema as the entry A. Returns its type, or else where in it the reading stopped.
fn reading(schema: Str) -> Text {
  Imported { definitions, unread } = read_json_schema(`{"$defs":{"A":` + schema + `,"B":true}}`)
  if unread.is_empty() { return definitions[0].body.text() }

  expect unread.size == 1 and definitions[0].text() == "distinct A = any"
  "stops at {unread[0].pointer.strip_prefix("/$defs/A") else panic("it's outside A")}"
}

test "each type is read" {
  expect reading(each("true", `{}`)) == "any"
  expect reading(`{"type":"null"}`) == "null"
  expect reading(`{"type":"boolean"}`) == "bool"
  expect reading(`{"type":"string"}`) == "text"
  expect reading(`{"type":"number"}`) == "number"
  expect reading(`{"type":"integer"}`) == "int"
  expect reading(`{"type":"array"}`) == "[any]"
  expect reading(`{"items":{"type":"integer"},"type":"array"}`) == "[int]"
}

test "an object is open unless it says otherwise, and its fields keep their order" {
  expect reading(each(`{"type":"object"}`, `{"type":"object","properties":{},"required":[]}`))
    == "map<any>"
  expect reading(`{"type":"object","additionalProperties":false}`) == `{}`
  object = `{"type":"object","required":["a","a"],"properties":{"z":true,"a":{},"*":{}},`
  expect reading(object + `"additionalProperties":false}`) == `{ z?: any, a: any, "*"?: any }`
  expect reading(object + `"additionalProperties":{"type":"null"}}`)
    == `{ z?: any, a: any, "*"?: any, *: null }`
}

test "annotations are ignored anywhere, whatever they hold" {
  keyword = each(
    "title",
    "description",
    "default",
    "example",
    "examples",
    "deprecated",
    "readOnly",
    "writeOnly",
    "$comment",
    "$schema",
    "x-",
    "x-db",
  )

  note = `"` + keyword + `":{"oneOf":[]},"nullable":false`
  expect reading("\{{note}}") == "any"
  expect reading("\{{note}," + `"type":"array","items":{"type":"null",` + note + "}}") == "[null]"
}

test "any other keyword stops the reading" {
  keyword =
    each("oneOf", "not", "if", "prefixItems", "patternProperties", "minProperties", "X-a", "x", "")
  expect reading("\{\"{keyword}\":\{}}") == "stops at /{keyword}"
  expect reading(`{"type":"` + each("object", "array", "string") + "\",\"{keyword}\":\{}}")
    == "stops at /{keyword}"
}

test "so does a keyword without the type that it's for" {
  expect reading(`{"properties":{}}`) == "stops at /properties"
  expect reading(each(`{"items":true}`, `{"type":"object","items":true}`)) == "stops at /items"
  expect reading(`{"type":"array","required":[]}`) == "stops at /required"
}

test "so does a keyword that holds the wrong thing" {
  expect reading(each("false", "3", "null", "[]")) == "stops at "
  expect reading(each(`{"type":"file"}`, `{"type":null}`)) == "stops at /type"
  expect reading(`{"type":"array","items":` + each("false", "[true]") + "}") == "stops at /items"
  expect reading(`{"type":"object","properties":[]}`) == "stops at /properties"
  expect reading(`{"type":"object","properties":{"a":true,"b/c":false}}`)
    == "stops at /properties/b~1c"
  expect reading(`{"type":"object","additionalProperties":0}`) == "stops at /additionalProperties"
  expect reading(
    `{"type":"object","properties":{"a":true},"required":` + each("true", "[1]", `["a","b"]`) + "}"
  ) == "stops at /required"
}
