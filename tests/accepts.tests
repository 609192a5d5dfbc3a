import dupetypes { Schema, UnknownType }
import json
import random
import ./model
import ./samples { random_definitions, random_value, tree }

fn accepts(written: Str, value: Str) -> Bool {
  dupetypes.parse("A = {written}").accepts("A", tree(value))
}

test "an int is a number of any size with no fraction or exponent" {
  expect accepts("int", each("0", "-12", "123456789012345678901234567890"))
  expect not accepts("int", each("1.0", "1e3", "1E-3", `"1"`, `"9007199254740993"`, "null"))
}

test "a record has its required fields, and no unknown ones" {
  record = `{ b: int, a?: text }`
  expect accepts(record, each(`{"b":1}`, `{"b":1,"a":""}`))
  expect not accepts(record, each(`{"a":""}`, `{"b":1,"a":null}`, `{"b":1,"c":1}`, "[]"))
}

test "a variant's value has exactly one member" {
  variant = `variant { left: int, right: null }`
  expect accepts(variant, each(`{"left":1}`, `{"right":null}`))
  expect not accepts(variant, each(`{}`, `{"left":1,"right":null}`, `{"right":1}`, `{"up":1}`))
}

test "a tuple has exactly its items" {
  expect accepts("(int, text)", `[1,""]`) and accepts("()", "[]")
  expect not accepts("(int, text)", each("[1]", `[1,"",2]`, `["",1]`, `{}`))
}

test "each primitive, an enum and each container accept only their own kind of value" {
  values = ["null", "true", "-3", "0.5", `"a"`, `"A"`, "[]", "[3]", `["a"]`, `{"":3}`, `{"":"a"}`]
  (written, expected) = each(
    ("any", values.join(" ")),
    ("null", "null"),
    ("bool", "true"),
    ("int", "-3"),
    ("number", "-3 0.5"),
    ("text", `"a" "A"`),
    (`enum { b, a }`, `"a"`),
    ("?bool", "null true"),
    ("[int]", "[] [3]"),
    ("map<int>", `{"":3}`),
  )

  expect values.filter(value => accepts(written, value)).join(" ") == expected
}

test "recursion is followed to the end of the value" {
  expect accepts("?(int, A)", "[1,[2,[3,null]]]")
  expect not accepts("?(int, A)", "[1,[2,[3]]]")
}

test "the deepest value that JSON can be read to is checked" {
  (innermost, expected) = each(("[]", true), ("[1]", false))
  text = "[".repeat(9_999) + innermost + "]".repeat(9_999)
  value = json.parse_with(text, json.Options { max_depth: 10_000 }).tree()
  expect dupetypes.parse("A = [A]").accepts("A", value) == expected
}

test "checking a value against an unknown type fails" {
  schema = dupetypes.parse("A = any")
  expect schema.has("A") and not schema.has(each("B", "a", ""))
  expect schema.accepts("B", :null) fails UnknownType { name: "B" }
  expect UnknownType { name: "int" }.text() == `the schema has no type named "int"`
}

test "accepts agrees with the plain model" (seed: u64) {
  var rng = random.new(seed)
  definitions = random_definitions(edit rng)
  schema = Schema.new(definitions)
  for definition in definitions {
    for _ in 0..5 {
      value = random_value(edit rng, definitions, definition.body, 4)
      expect schema.accepts(definition.name, value)
        == model.accepts(definitions, definition.body, value)
    }
  }
}
