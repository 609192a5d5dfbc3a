import dupetypes { ParseError, parse, parse_definitions }
import ./helpers { difference }
import ./samples { tree }

const records = `A = { id: int }  B = { id: int, *: any }  C = { id: int, *: text }`
  + `  D = { *: text }  E = map<text>  F = { "*": text }`

test "an open record with no fields has the shape of a map" {
  schema = parse(records)
  expect schema.duplicates() == [["D", "E"]]
  expect schema.canonical_text(each("D", "E")) == "T0 = map<text>\n"
  expect schema.canonical_text("F") == `T0 = { "*": text }` + "\n"
  expect schema.canonical_text("C") == "T0 = \{ id: int, *: text }\n"
}

test "a difference may be in whether a record is open, or in its unlisted members" {
  expect difference(records, "A", "B") == "at $: a closed record, against an open record"
  expect difference(records, "B", "C") == "at $\{}: any, against text"
  expect difference(records, "C", "D") == "at $: an open record, against a map"
  expect difference(`A = { a: int, *: any }  B = { a?: int, *: any }`, "A", "B")
    == "at $: an open record whose field a is required, "
      + "against an open record whose field a is optional"
}

test "an unlisted member has to be of the last type, and a listed one of its own" {
  schema = parse(records)
  expect schema.accepts("C", tree(each(`{"id":1,"a":"x"}`, `{"id":1}`, `{"*":"x","id":1}`)))
  expect not schema.accepts("C", tree(each(`{"id":1,"a":2}`, `{"id":"x"}`, `{"a":"x"}`, "[]")))
}

test "the star may be written anywhere, once, and is printed last" {
  expect parse(`A = { a: int, *: A, "*"?: int, }`).text()
    == `A = { a: int, "*"?: int, *: A }` + "\n"
  expect parse_definitions(`A = { *: int, *: int }`) fails ParseError {
    message: "* is listed twice",
    column: 15,
    ..,
  }

  expect parse_definitions(
    each(`A = { *?: int }`, `A = { *: int a: int }`, `A = variant { *: int }`)
  ) fails ParseError { .. }
}
