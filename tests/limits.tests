import dupetypes { Mention, ParseError, parse, parse_definitions }
import ./helpers { between, difference }
import ./samples { tree }

const texts = `A = text<format: "uuid", maxLength: 36>  B = text<maxLength: 36, format: "uuid">`
  + `  C = text<format: "uuid", maxLength: 40>  D = text`

test "limits are part of a shape, but their order isn't" {
  schema = parse(texts)
  expect schema.duplicates() == [["A", "B"]]
  expect schema.canonical_text(each("A", "B")) == `T0 = text<format: "uuid", maxLength: 36>` + "\n"
  expect schema.definitions[1].text() == `B = text<maxLength: 36, format: "uuid">`
}

test "a difference names a limit that differs" {
  expect difference(texts, "A", "C")
    == "at $: text with the limit maxLength: 36, against text with the limit maxLength: 40"
  expect between(`[int]<a: 1, c: 1>`, `[int]<a: 1, b: true, c: 1>`)
    == "at $: a list without the limit b, against a list with the limit b"
  expect between(`[int<a: 1>]<b: 1>`, `[int]<b: 1>`)
    == "at $[]: int with the limit a, against int without the limit a"
  expect between(`int<a: 1>`, `number<a: 1>`) == "at $: int, against number"
}

test "numbers are compared as written, and strings by what they say" {
  expect between(`int<a: 1>`, `int<a: 1.0>`)
    == "at $: int with the limit a: 1, against int with the limit a: 1.0"
  expect between(`text<a: "\u0061">`, `text<"a": "a">`) == "none"
}

test "an empty list of limits changes nothing" { expect between("[text<>]<>", "[text]") == "none" }

test "checking a value ignores limits" {
  expect parse(texts).accepts("A", tree(`"x"`)) and not parse(texts).accepts("A", tree("1"))
  expect parse(`A = [int<minimum: 5>]<maxItems: 1>`).accepts("A", tree("[1,2]"))
}

test "a limit binds more tightly than a question mark" {
  expect parse_definitions(`A = ?text<maxLength: 3>`)[0].body is :nullable(:limited(:text, _))
  expect parse_definitions(`A = ?[A]<maxItems: 3>`)[0].body is :nullable(:limited_list(_, _))
}

test "canonical text writes a limited type once, however often it's mentioned" {
  expect parse(`A = (int<a: 1>, map<int<a: 1>>, int, int)`).canonical_text("A")
    == "T0 = (T1, map<T1>, int, int)\nT1 = int<a: 1>\n"
}

test "a limit can't be listed twice" {
  expect parse(`X = text<maxLength: 1, maxLength: 1>`) fails :listed_twice(Mention {
    name: "maxLength",
    definition: "X",
  })
}

test "only text, int, number and a list have limits" {
  written = each("any", "null", "bool", "A", "map<int>", "(int)", "\{}", "enum \{}", "int<a: 1>")
  expect parse_definitions("A = {written}<b: 1>") fails ParseError { .. }
}

test "a limit's value is a JSON string, number or boolean" {
  expect parse_definitions(
    "A = int<a: {each("null", "uuid", "01", "+1", "1.", "[1]", "truer", "")}>"
  ) fails ParseError { message: "expected a JSON string, number or boolean", column: 12, .. }
  expect parse_definitions(`A = text<a: "\ud800">`) fails ParseError {
    message: "a limit can't have half of a surrogate pair",
    ..,
  }
}
