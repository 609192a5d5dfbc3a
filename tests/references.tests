// Where a `$ref` may lead, and what happens when it leads elsewhere.

import dupetypes { DocumentError, Schema, read_json_schema, with_prefix }
import json
import ./helpers { lines_of, reading, schema_of }

test "a JSON Schema's root merges with an OpenAPI schema of its shape" {
  tree = `{"type":"object","additionalProperties":false,"required":["id"],"properties":`
    + `{"id":{"type":"string","format":"uuid"},"kids":{"type":"array","minItems":1,"items":{"$ref":"#"}}}}`
  api =
    `{"openapi":"3.0.3","paths":{},"components":{"schemas":{"Node":{"type":"object","properties":`
      + `{"kids":{"type":"array","items":{"$ref":"#/components/schemas/Node"},"minItems":1},`
      + `"id":{"format":"uuid","type":"string","x-db":1}},"required":["id"],"additionalProperties":false}}}}`
  expect lines_of(tree, "Tree")
    == [`Tree = { id: text<format: "uuid">, kids?: [Tree]<minItems: 1> }`]

  gathered = with_prefix("a.", read_json_schema(tree, "Tree").definitions)
    + with_prefix("b.", read_json_schema(api).definitions)
  expect Schema.new(gathered).merge().renames["b.Node"] == "a.Tree"
}

test "an entry that refers to an unread one is still read" {
  document = `{"$defs":{"U":{"oneOf":[{"type":"string"},{"type":"integer"}]},`
    + `"V":{"type":"array","items":{"$ref":"other.json#/X"}},`
    + `"P":{"type":"array","items":{"$ref":"#/$defs/U"}},`
    + `"Q":{"type":"array","items":{"allOf":[{"$ref":"#/$defs/U"}],"title":"t"}},`
    + `"R":{"type":"array","items":{"$ref":"#/$defs/V"}}}}`
  expect lines_of(document) == [
    "distinct U = any",
    "distinct V = any",
    "P = [U]",
    "Q = [U]",
    "R = [V]",
    "U is unread, because of /$defs/U/oneOf",
    "V is unread, because of /$defs/V/items/$ref",
  ]

  expect schema_of(document).duplicates() == [["P", "Q"]]
}

test "the root is read beside its id and its entries" {
  document =
    `{"$id":"https://example.com/shop","type":"array","items":{"$ref":"#/$defs/Stock"},"$defs":`
      + `{"Stock":{"type":"object","additionalProperties":{"type":"integer","minimum":0}},`
      + `"Bad":{"type":"object","properties":{"shop":{"$ref":"#"},"n":{"type":"integer","maxLength":3}}}}}`
  expect lines_of(document, "Shop") == [
    "Shop = [Stock]",
    "Stock = map<int<minimum: 0>>",
    "distinct Bad = any",
    "Bad is unread, because of /$defs/Bad/properties/n/maxLength",
  ]

  expect lines_of(`{"$ref":"#/$defs/A","$id":"a","$defs":{"A":true}}`, "R") == ["R = A", "A = any"]
}

test "a reference is unescaped as a URI, and then as a pointer" {
  expect lines_of(
    `{"definitions":{"a/b c":{"type":"boolean"},"L":{"$ref":"#/definitions/a~1b%20c"}}}`
  ) == [`"a/b c" = bool`, `L = "a/b c"`]

  (name, fragment) = each(
    ("~1", "/$defs/~01"),
    ("/", "%2F%24defs%2f%7E1"),
    ("%20", "/$defs/%2520"),
    ("a+é", "/$defs/a+%C3%A9"),
    ("100%", "/$defs/100%"),
    ("", "/$defs/"),
  )

  document = `{"$defs":{"L":{"$ref":"#` + fragment + `"},"` + name + `":true}}`
  expect read_json_schema(document).definitions[0].body == :named(name)
}

test "a reference to anything but an entry stops the reading" {
  target = each(
    `"#"`,
    `"#/$defs"`,
    `"#/$defs/B/items"`,
    `"#/other/B"`,
    `"a.json#/$defs/B"`,
    `"B"`,
    `""`,
    "3",
  )
  expect reading(`{"$ref":` + target + "}") == "stops at /$ref"
}

test "$ref and allOf stand alone, and allOf has one member" {
  expect reading(`{"allOf":[{"allOf":[{"$ref":"#/$defs/B","description":""}]}],"nullable":false}`)
    == "B"
  expect reading(`{"$ref":"#/$defs/B","type":"array"}`) == "stops at /$ref"
  expect reading(`{"$ref":"#/$defs/B","minItems":1}`) == "stops at /minItems"
  expect reading(`{"nullable":true,"allOf":[{"$ref":"#/$defs/B"}]}`) == "stops at /nullable"
  expect reading(`{"allOf":[true],"$ref":"#/$defs/B"}`) == "stops at /allOf"
  expect reading(each(`{"allOf":[]}`, `{"allOf":[true,true]}`, `{"allOf":{}}`)) == "stops at /allOf"
  expect reading(`{"allOf":[{"not":{}}]}`) == "stops at /allOf/0/not"
}

test "each entry of a circle is unread, and one that only leads to it isn't" {
  document = `{"$defs":{"In":{"$ref":"#/$defs/A"},"A":{"allOf":[{"$ref":"#/$defs/B"}]},`
    + `"B":{"anyOf":[{"type":"null"},{"$ref":"#/$defs/A"}]}},"$ref":"#"}`
  expect lines_of(document, "R") == [
    "distinct R = any",
    "In = A",
    "distinct A = any",
    "distinct B = any",
    "R is unread, because of /$ref",
    "A is unread, because of /$defs/A/allOf/0/$ref",
    "B is unread, because of /$defs/B/anyOf/1/$ref",
  ]
}

test "an unread entry breaks a circle" {
  expect lines_of(`{"$defs":{"A":{"$ref":"#/$defs/B"},"B":{"$ref":"#/$defs/A","not":{}}}}`)
    == ["A = B", "distinct B = any", "B is unread, because of /$defs/B/not"]
}

test "a reference to nothing fails the call, which says where it is" {
  expect read_json_schema(`{"$defs":{"A":{"$ref":"#/$defs/B"}}}`) fails :dangling_ref(
    "/$defs/A/$ref"
  )
  expect DocumentError.dangling_ref("/$defs/A/$ref").text()
    == "the reference at /$defs/A/$ref points at nothing in the document"
}

test "a pointer has to lead somewhere at every step" {
  document = `{"list":[null,{"":0}],"$defs":{"a/b":true},"$ref":"#`
  for target in ["", "/list/0", "/list/1/", "/$defs/a~1b", "/$ref"] {
    expect read_json_schema(document + target + `"}`).unread.is_empty()
  }

  for target in [
    "/", "/list/2", "/list/01", "/list/-0", "/list/-", "/list/0/a", "/$defs/a/b", "/$defs/a%2Fb",
    "list",
  ] {
    expect read_json_schema(document + target + `"}`) fails :dangling_ref("/$ref")
  }
}

test "a reference to nothing fails the call even in what isn't read, and under any name" {
  (document, pointer) = each(
    (`{"$defs":{"A":{"oneOf":[true,@]}}}`, "/$defs/A/oneOf/1"),
    (`{"$defs":{"A":{"not":{},"items":@}}}`, "/$defs/A/items"),
    (`{"$defs":{"title":{"properties":{"x-a":@}}}}`, "/$defs/title/properties/x-a"),
    (`{"properties":{"properties":@}}`, "/properties/properties"),
    (`{"components":{"schemas":{"enum":@}}}`, "/components/schemas/enum"),
    (`{"paths":{"/a":{"get":{"responses":{"default":@}}}}}`, "/paths/~1a/get/responses/default"),
    (`{"paths":{"/a":{"parameters":[@]}}}`, "/paths/~1a/parameters/0"),
  )

  expect read_json_schema(document.replace("@", `{"$ref":"#/no"}`)) fails :dangling_ref(
    "{pointer}/$ref"
  )
}

test "data that looks like a reference, or a reference to another file, doesn't fail the call" {
  keyword = each("default", "example", "examples", "x-a")
  data = `"` + keyword + `":[{"$ref":"#/no"}]`
  expect reading(`{"type":"object","properties":{"$ref":true,"properties":{` + data + "}}}")
    == `{ "$ref"?: any, properties?: any, *: any }`
  expect reading(`{"const":{"$ref":"#/no"}}`) == "stops at /const"
  expect reading(`{"enum":[{"$ref":"#/no"}]}`) == "stops at /enum"
  expect reading(`{"$ref":"other.json#/no"}`) == "stops at /$ref"
}

test "a reference may point into an example, but not past its end" {
  document = `{"$defs":{"A":{"type":"string","example":{"a":[{"$ref":"#/no"}]}},`
    + `"B":{"$ref":"#/$defs/A/example/a/0"}}}`
  expect lines_of(document)
    == ["A = text", "distinct B = any", "B is unread, because of /$defs/B/$ref"]
  expect read_json_schema(document.replace("a/0", "a/1")) fails :dangling_ref("/$defs/B/$ref")
}

test "a reference may point at an anchor, or into a part that has its own id" {
  anchor = each(`"$anchor":"a"`, `"$dynamicAnchor":"a"`, `"$id":"#a"`)
  expect reading(`{"allOf":[{"$ref":"#a","items":{` + anchor + "}}]}") == "stops at /allOf/0/items"

  own = `"$defs":{"C":true},"items":{"$ref":"#/$defs/C"}}`
  expect reading(`{"$id":"a.json",` + own) == "stops at /$id"
  expect reading(`{"$id":"#a",` + own) fails :dangling_ref("/$defs/A/items/$ref")

  // This B is A's own, if it's anything, so A mustn't be read as a list of the document's.
  expect reading(`{"type":"array","items":{"$ref":"#/$defs/B"},"$id":"a.json"}`) == "stops at /$id"
}

test "a stray % stands for itself, and the escapes beside it are still read" {
  expect lines_of(`{"$defs":{"Top 10%":{"type":"string"},"L":{"$ref":"#/$defs/Top%2010%"}}}`)
    == [`"Top 10%" = text`, `L = "Top 10%"`]
  expect lines_of(
    `{"$defs":{"Top 10%":{"type":"string"},"Top%2010%":{"type":"integer"},`
      + `"L":{"$ref":"#/$defs/Top%2010%"},"M":{"$ref":"#/$defs/Top%252010%"}}}`
  ) == [`"Top 10%" = text`, `"Top%2010%" = int`, `L = "Top 10%"`, `M = "Top%2010%"`]
}

// Ways to write a part of a name in a reference. None begins with a hex digit or continues a
// character, so each means the same beside any other.
table Piece      | written: Str   | meant: Str {
  letter         | "z"            | "z"
  plus           | "+"            | "+"
  accent         | "é"            | "é"
  space          | "%20"          | " "
  percent        | "%25"          | "%"
  escaped_escape | "%2520"        | "%20"
  slash          | "%7e1"         | "/"
  two_bytes      | "%C3%a9"       | "é"
  three_bytes    | "%EF%BF%BD"    | "\u{fffd}"
  four_bytes     | "%F0%9F%98%80" | "\u{1f600}"
  stray          | "%"            | "%"
  one_digit      | "%2"           | "%2"
  no_character   | "%FF"          | "%FF"
  half_character | "%de"          | "%de"
}

test "a reference leads to the entry that it names, and to none that looks like it" (
  pieces: List<Piece>,
) {
  written = pieces.map(piece => piece.written).join("")
  meant = pieces.map(piece => piece.meant).join("")
  lookalikes = [written, meant.percent_decode_lenient().utf8_lossy()]
  names = Set<Text>.of([meant] + lookalikes).keys()
  entries = names.map(name => "{json.quote(name)}:true").join(",")
  document = `{"$defs":{"L":{"$ref":"#/$defs/` + written + `"},` + entries + "}}"
  expect read_json_schema(document).definitions[0].body == :named(meant)
}
