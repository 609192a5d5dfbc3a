// What each keyword of JSON Schema is read as.

import dupetypes { Unread, read_json_schema }
import ./helpers { lines_of, reading, schema_of }

test "each type of JSON Schema is read" {
  expect reading(each("true", `{}`)) == "any"
  expect reading(`{"type":"null"}`) == "null"
  expect reading(`{"type":"boolean"}`) == "bool"
  expect reading(`{"type":"string"}`) == "text"
  expect reading(`{"type":"number"}`) == "number"
  expect reading(`{"type":"integer"}`) == "int"
  expect reading(`{"type":"array"}`) == "[any]"
  expect reading(`{"items":{"type":"integer"},"type":"array"}`) == "[int]"
}

test "an object is open unless it says otherwise, and its fields keep their order" {
  expect reading(each(`{"type":"object"}`, `{"type":"object","properties":{},"required":[]}`))
    == "map<any>"
  expect reading(`{"type":"object","additionalProperties":false}`) == `{}`
  object = `{"type":"object","required":["a","a"],"properties":{"z":true,"a":{},"*":{}},`
  expect reading(object + `"additionalProperties":false}`) == `{ z?: any, a: any, "*"?: any }`
  expect reading(object + `"additionalProperties":{"type":"null"}}`)
    == `{ z?: any, a: any, "*"?: any, *: null }`
}

test "annotations are ignored anywhere, whatever they hold" {
  keyword = each(
    "title",
    "description",
    "default",
    "example",
    "examples",
    "deprecated",
    "readOnly",
    "writeOnly",
    "$comment",
    "$schema",
    "x-",
    "x-db",
  )

  note = `"` + keyword + `":{"oneOf":[]},"nullable":false`
  expect reading("\{{note}}") == "any"
  expect reading("\{{note}," + `"type":"array","items":{"type":"null",` + note + "}}") == "[null]"
}

test "a keyword that's neither read nor ignored stops the reading" {
  keyword =
    each("oneOf", "not", "if", "prefixItems", "patternProperties", "minProperties", "X-a", "x", "")
  expect reading("\{\"{keyword}\":\{}}") == "stops at /{keyword}"
  expect reading(`{"type":"` + each("object", "array", "string") + "\",\"{keyword}\":\{}}")
    == "stops at /{keyword}"
}

test "an object with a keyword that can't be read is no duplicate of a plain one" {
  document = `{"$defs":{"A":{"type":"object","maxProperties":1},"B":{"type":"object"},`
    + `"C":{"type":"object","required":["id"]}}}`
  expect lines_of(document) == [
    "distinct A = any",
    "B = map<any>",
    "distinct C = any",
    "A is unread, because of /$defs/A/maxProperties",
    "C is unread, because of /$defs/C/required",
  ]

  expect schema_of(document).duplicates().is_empty()
}

test "a keyword without the type that it's for stops the reading" {
  expect reading(`{"properties":{}}`) == "stops at /properties"
  expect reading(each(`{"items":true}`, `{"type":"object","items":true}`)) == "stops at /items"
  expect reading(`{"type":"array","required":[]}`) == "stops at /required"
}

test "a keyword that holds the wrong thing stops the reading" {
  expect reading(each("false", "3", "null", "[]")) == "stops at "
  expect reading(each(`{"type":"file"}`, `{"type":null}`)) == "stops at /type"
  expect reading(`{"type":"array","items":` + each("false", "[true]") + "}") == "stops at /items"
  expect reading(`{"type":"object","properties":[]}`) == "stops at /properties"
  expect reading(`{"type":"object","properties":{"a":true,"b/c":false}}`)
    == "stops at /properties/b~1c"
  expect reading(`{"type":"object","additionalProperties":0}`) == "stops at /additionalProperties"
  expect reading(
    `{"type":"object","properties":{"a":true},"required":` + each("true", "[1]", `["a","b"]`) + "}"
  ) == "stops at /required"
}

test "there are three ways to make a type nullable" {
  expect reading(
    each(
      `{"type":["string","null"]}`,
      `{"type":["null","string"],"nullable":true}`,
      `{"type":"string","nullable":true}`,
      `{"anyOf":[{"type":"null"},{"type":"string"}]}`,
      `{"anyOf":[{"type":"string"},{"type":"null","title":"None"}],"default":null}`,
    )
  ) == "?text"
  expect reading(`{"type":["null","array"],"items":{"type":["integer"]}}`) == "?[int]"
  expect reading(`{"anyOf":[{"type":["string","null"]},{"type":"null"}]}`) == "??text"
  expect reading(`{"anyOf":[{"type":"null"},{"type":"null","enum":["a"]}]}`) == `?enum {}`
  expect reading(each(`{"type":"null","nullable":true}`, `{"type":["null"]}`)) == "null"
}

test "a union is read only if it's of one type and null" {
  types =
    each("", `"string","integer"`, `"string","null","array"`, `"null","null"`, `"string",null`)
  expect reading(`{"type":[` + types + "]}") == "stops at /type"

  members = each("", `{"type":"null"}`, `true,{"type":"string"}`, `true,true,{"type":"null"}`)
  expect reading(`{"anyOf":[` + members + "]}") == "stops at /anyOf"
}

test "anyOf stands alone, and so does its null" {
  expect reading(`{"anyOf":[true,{"type":"null"}],"type":"string"}`) == "stops at /anyOf"
  expect reading(`{"anyOf":[true,{"type":"null"}],"not":{}}`) == "stops at /not"
  expect reading(`{"anyOf":[true,{"type":"null","not":{}}]}`) == "stops at /anyOf/1/not"
  expect reading(`{"anyOf":[true,{"type":"null","enum":[]}]}`) == "stops at /anyOf"
  expect reading(`{"anyOf":[{"type":"null"},false]}`) == "stops at /anyOf/1"
}

test "an enum has the values that all of its keywords allow" {
  expect reading(each(`{"type":["string","null"],"enum":["a",null]}`, `{"enum":[null,"a"]}`))
    == `?enum { a }`
  expect reading(
    each(
      `{"type":"string","nullable":true,"enum":["a"]}`,
      `{"const":"a"}`,
      `{"type":"string","enum":["a",null,"a"]}`,
      `{"enum":["b",null,"a"],"const":"a"}`,
    )
  ) == `enum { a }`
  expect reading(`{"enum":["z","null","a"]}`) == `enum { z, null, a }`
  expect reading(each(`{"const":null}`, `{"type":["integer","null"],"enum":["a",null]}`)) == "null"
  expect reading(
    each(`{"enum":[]}`, `{"type":"integer","const":"a"}`, `{"enum":["a"],"const":"b"}`)
  ) == `enum {}`
}

test "an enum holds only strings and null" {
  expect reading(each(`{"enum":["a",1]}`, `{"type":"boolean","enum":[true]}`, `{"enum":"a"}`))
    == "stops at /enum"
  expect reading(each(`{"const":1}`, `{"enum":["a"],"const":["a"]}`)) == "stops at /const"
}

test "a limit is read on the types that it's for, and stops any other" {
  (keyword, value, kinds) = each(
    ("format", `"a"`, "string number integer"),
    ("pattern", `"^\\d\""`, "string"),
    ("minLength", "1", "string"),
    ("maxLength", "1.0", "string"),
    ("minimum", "-0.50", "number integer"),
    ("maximum", "1E+400", "number integer"),
    ("exclusiveMinimum", "9007199254740993", "number integer"),
    ("exclusiveMaximum", "0", "number integer"),
    ("exclusiveMaximum", "true", "number integer"),
    ("multipleOf", "2", "number integer"),
    ("minItems", "0", "array"),
    ("maxItems", "3", "array"),
    ("uniqueItems", "false", "array"),
  )

  limit = "\"{keyword}\":{value}"
  expect reading("\{{limit}}") == "stops at /{keyword}"
  for kind in ["null", "boolean", "string", "number", "integer", "array", "object"] {
    plain = reading("\{\"type\":\"{kind}\"}")
    expect reading("\{{limit},\"type\":\"{kind}\"}")
      == if kinds.contains(kind) { "{plain}<{keyword}: {value}>" } else { "stops at /{keyword}" }
    expect reading("\{\"{keyword}\":null,\"type\":\"{kind}\"}") == "stops at /{keyword}"
  }
}

test "a nullable type has its limits inside, in the document's order" {
  expect reading(`{"type":["string","null"],"maxLength":3,"format":"a"}`)
    == `?text<maxLength: 3, format: "a">`
}

test "a limit of the wrong kind stops the reading" {
  expect reading(`{"type":"string","maxLength":"3"}`) == "stops at /maxLength"
  expect reading(`{"type":"string","pattern":3}`) == "stops at /pattern"
}

test "a limit on an enum stops the reading, or it would be merged with one that lacks it" {
  expect reading(`{"type":"string","enum":["a","bb"],"maxLength":1}`) == "stops at /maxLength"
}

test "half of a surrogate pair stops the reading, since all of them would read alike" {
  expect reading(`{"enum":["a","\ud800"]}`) == "stops at /enum"
  expect reading(`{"const":"a\udc00"}`) == "stops at /const"
  expect reading(`{"type":"string","pattern":"[\ud800-\udbff]"}`) == "stops at /pattern"
  expect reading(`{"type":"object","properties":{"\ud800":true}}`) == "stops at /properties"
  expect read_json_schema(`{"$defs":{"\ud800":true,"A":{"$ref":"#/$defs/%EF%BF%BD"}}}`).unread
    is [Unread { pointer: "/$defs/A/$ref", .. }]
}

test "a whole surrogate pair is read, and half of one does no harm in what's ignored" {
  expect reading(`{"enum":["\ud83d\ude00","\ufffd"]}`) == "enum \{ \"\u{1f600}\", \"\u{fffd}\" }"
  expect reading(`{"const":"a","description":"cut off \ud83d"}`) == `enum { a }`
}
