// What `nullable` and `x-nullable` mean, in each kind of document.

import dupetypes { Schema, read_json_schema, with_prefix }
import ./helpers { lines_of, reading, schema_of }

test "nullable stops the reading if it has no type beside it, or isn't a boolean" {
  expect reading(
    each(`{"nullable":true}`, `{"enum":["a"],"nullable":true}`, `{"type":"string","nullable":1}`)
  ) == "stops at /nullable"
}

test "x-nullable is another spelling of nullable" {
  document = `{"swagger":"2.0","definitions":{"Nick":{"type":"string","x-nullable":true},`
    + `"Name":{"type":"string"},"Code":{"type":"string","x-nullable":false,"x-db":true},`
    + `"Alias":{"$ref":"#/definitions/Name","x-nullable":true}}}`
  expect lines_of(document) == [
    "Nick = ?text",
    "Name = text",
    "Code = text",
    "distinct Alias = any",
    "Alias is unread, because of /definitions/Alias/x-nullable",
  ]

  schema = schema_of(document)
  expect schema.duplicates() == [["Name", "Code"]]
  expect schema.accepts("Nick", :null) and not schema.accepts("Name", :null)
}

const components = `"components":{"schemas":{"A":{"type":"string","nullable":true},`
  + `"B":{"type":["string","null"]},"C":{"type":["string","null"],"nullable":true},`
  + `"D":{"type":"array","items":{"type":"string","x-nullable":true}},`
  + `"E":{"type":"string","nullable":false}}}`

test "from OpenAPI 3.1 on, nullable stops the reading unless the type allows null" {
  version =
    each(`"3.1.0"`, `"3.1"`, "3.1", `"3.1-rc0"`, `"3.2.0"`, `"3.10.0"`, `"4.0.0"`, "4", `"10.0"`)
  openapi = `"openapi":` + version
  older = `"openapi":"3.0.3"`
  document = each(
    "\{{openapi},{components}}",
    "\{{components},{openapi}}",
    "\{{openapi},{components},{older}}",
    "\{{older},{components},{openapi}}",
  )

  expect lines_of(document) == [
    "distinct A = any",
    "B = ?text",
    "C = ?text",
    "distinct D = any",
    "E = text",
    "A is unread, because of /components/schemas/A/nullable",
    "D is unread, because of /components/schemas/D/items/x-nullable",
  ]

  expect schema_of(document).duplicates() == [["B", "C"]]
}

test "nullable adds null in any document that isn't in OpenAPI 3.1 or later" {
  header = each(
    `"openapi":"3.0.3"`,
    `"openapi":"3.0.10"`,
    `"openapi":3.0`,
    `"openapi":"3"`,
    `"openapi":"2.9"`,
    `"openapi":null`,
    `"info":{"openapi":"3.1.0","version":"3.1.0"}`,
  )

  document = "\{{header},{components}}"
  expect lines_of(document) == ["A = ?text", "B = ?text", "C = ?text", "D = [?text]", "E = text"]
  expect schema_of(document).duplicates() == [["A", "B", "C"]]
}

test "a schema that says both that it's nullable and that it isn't is unread" {
  expect lines_of(
    `{"$defs":{"A":{"type":"string","nullable":true,"x-nullable":true},`
      + `"B":{"type":"string","nullable":false,"x-nullable":true},`
      + `"C":{"type":"string","nullable":false,"nullable":true},`
      + `"D":{"type":"string","nullable":true,"nullable":false},`
      + `"E":{"type":"string","nullable":false,"nullable":false}}}`
  )
    == [
      "A = ?text",
      "distinct B = any",
      "distinct C = any",
      "distinct D = any",
      "E = text",
      "B is unread, because of /$defs/B/x-nullable",
      "C is unread, because of /$defs/C/nullable",
      "D is unread, because of /$defs/D/nullable",
    ]
}

test "x-nullable lets an enum keep its null, and has to be one boolean" {
  expect lines_of(
    `{"$defs":{"A":{"type":"string","enum":["a",null],"x-nullable":true},`
      + `"B":{"type":"string","enum":["a"],"x-nullable":true},`
      + `"C":{"type":"string","x-nullable":"false"},`
      + `"D":{"type":"string","x-nullable":true,"x-nullable":true}}}`
  )
    == [
      `A = ?enum { a }`,
      `B = enum { a }`,
      "distinct C = any",
      "distinct D = any",
      "C is unread, because of /$defs/C/x-nullable",
      "D is unread, because of /$defs/D/x-nullable",
    ]
}

test "in OpenAPI 3.1, a bad type is blamed before nullable, and nullable before x-nullable" {
  expect lines_of(
    `{"openapi":"3.1.0","$defs":{"A":{"x-nullable":true,"nullable":true,"type":"string"},`
      + `"B":{"type":"file","nullable":true},`
      + `"C":{"anyOf":[{"type":"null","nullable":true},{"type":"integer"}]}}}`
  )
    == [
      "distinct A = any",
      "distinct B = any",
      "C = ?int",
      "A is unread, because of /$defs/A/nullable",
      "B is unread, because of /$defs/B/type",
    ]
}

test "a nullable that isn't a boolean is blamed after a bad enum, and before a bad type" {
  expect reading(`{"nullable":1,"type":"file","enum":[1]}`) == "stops at /enum"
  expect reading(`{"type":"file","x-nullable":1,"nullable":1}`) == "stops at /nullable"
  expect reading(`{"type":"null","x-nullable":1,"nullable":true}`) == "stops at /x-nullable"
}

test "nullable is blamed like any other keyword if it's the first of an entry that's too deep" {
  items = `{"type":"array","items":`.repeat(1000) + "true" + "}".repeat(1000)
  expect reading(`{"nullable":true,"type":"array","items":` + items + "}") == "stops at /nullable"
}

test "two services' types merge if they allow null alike, however each one says so" {
  swagger = `{"swagger":"2.0","definitions":{"User":{"type":"object","properties":`
    + `{"nick":{"type":"string","x-nullable":@},"boss":{"$ref":"#/definitions/User"}}}}}`
  openapi = `{"openapi":"3.1.0","components":{"schemas":{"Person":{"type":"object","properties":`
    + `{"boss":{"$ref":"#/components/schemas/Person"},"nick":{"type":["string","null"]}}}}}}`
  is_nullable = each(true, false)
  schema = Schema.new(
    with_prefix("a.", read_json_schema(swagger.replace("@", "{is_nullable}")).definitions)
      + with_prefix("b.", read_json_schema(openapi).definitions)
  )

  if is_nullable {
    expect schema.canonical_text(each("a.User", "b.Person"))
      == `T0 = { boss?: T0, nick?: ?text, *: any }` + "\n"
    expect schema.merge_preferring(["b.Person"]).schema.text()
      == `b.Person = { boss?: b.Person, nick?: ?text, *: any }` + "\n"
  } else {
    expect schema.duplicates().is_empty()
    expect schema.difference("a.User", "b.Person").map(found => found.text())
      == "at $.nick: text, against a nullable type"
  }
}

data Mark { is_extension: Bool, value: Bool }
type Marks = List<Mark> where it.size <= 4

fn Mark.member(self) -> Text {
  "\"{if @is_extension { "x-nullable" } else { "nullable" }}\":{@value}"
}

test "an entry is only read if it's right about null, whichever mark is believed" (marks: Marks) {
  (kinds, lists_null) = each((`"string"`, false), (`["array","null"]`, true), (`"null"`, true))
  version = each("3.0.3", "3.1.0")
  entry = ["\"type\":{kinds}"] + marks.map(mark => mark.member())
  imported =
    read_json_schema(`{"openapi":"` + version + `","$defs":{"A":{` + entry.join(",") + "}}}")
  if not imported.unread.is_empty() {
    expect marks.any(mark => mark.value)
    return
  }

  accepts_null = Schema.new(imported.definitions).accepts("A", :null)
  for mark in marks { expect accepts_null == (lists_null or mark.value) }
  if marks.is_empty() or version == "3.1.0" { expect accepts_null == lists_null }
}
