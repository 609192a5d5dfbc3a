// A slow, plain validator for JSON Schema 2020-12, in which 1.0 isn't an integer. `nullable` and
// `x-nullable` add null to a type, except in OpenAPI 3.1. It knows the keywords that random
// documents have, and calls none of the package's code.

import json { Tree }

pub fn is_valid(root: Tree, schema: Tree, value: Tree) -> Bool {
  :object(keywords) = schema else return schema == :bool(true)
  keywords.names.all(keyword => passes(root, schema, keyword, value))
}

fn passes(root: Tree, schema: Tree, keyword: Str, value: Tree) -> Bool {
  given = member(schema, keyword)
  listed = schema.list_at(keyword) else []
  match keyword {
    "type" => (value is :null and adds_null(root, schema))
      or has_type(value, given)
      or listed.any(name => has_type(value, name))
    "enum" => listed.has(value)
    "const" => given == value
    "allOf" => listed.all(it => is_valid(root, it, value))
    "anyOf" => listed.any(it => is_valid(root, it, value))
    "oneOf" => listed.count(it => is_valid(root, it, value)) == 1
    "not" => not is_valid(root, given, value)
    "$ref" => {
      name = (given.as_text() else "").trim_prefix("#/$defs/")
      is_valid(root, member(member(root, "$defs"), name), value)
    }
    "items" => if value is :list(items) { items.all(it => is_valid(root, given, it)) } else { true }
    "required" =>
      value is not :object(_) or listed.all(it => value.get(it.as_text() else "") is not none)
    "properties" => names_of(value).all(name => {
      given.get(name) is none or is_valid(root, member(given, name), member(value, name))
    })
    "additionalProperties" => names_of(value).all(name => {
      (schema.get("properties") is some(known) and known.get(name) is not none)
        or is_valid(root, given, member(value, name))
    })
    "maxLength" => if value is :text(text) { text.size <= number(given) } else { true }
    "minItems" => if value is :list(items) { items.size >= number(given) } else { true }
    "minimum" => if value.as_float() is some(it) { it >= F64(number(given)) } else { true }
    "title" | "nullable" | "x-nullable" => true
    else => panic("{keyword} isn't known")
  }
}

fn adds_null(root: Tree, schema: Tree) -> Bool {
  root.at("openapi").as_text() != "3.1.0"
    and (schema.at("nullable").as_bool() == true or schema.at("x-nullable").as_bool() == true)
}

fn has_type(value: Tree, name: Tree) -> Bool {
  word = name.as_text() else return false
  match value {
    :null => word == "null"
    :bool(_) => word == "boolean"
    :text(_) => word == "string"
    :number(it) => word == "number" or (word == "integer" and not it.source.contains("."))
    :list(_) => word == "array"
    :object(_) => word == "object"
  }
}

pub fn member(object: Tree, name: Str) -> Tree { object.get(name) else panic("{name} is missing") }

fn names_of(value: Tree) -> List<Text> {
  if value is :object(members) { members.names } else { [] }
}

fn number(value: Tree) -> Int { value.as_int() else panic("a limit is an integer") }
