// How a text is laid out never changes what it says. These tests write their own text, a token at a
// time, so they don't depend on the package's printer.

import dupetypes { Definition, Field, Limit, ParseError, Type, parse_definitions }
import json
import random { Rng }
import ./model
import ./samples { sample }

const file_starts: List<Text> = ["", "\u{feff}"]
const line_ends: List<Text> = ["\n", "\r\n", "\r"]
const comments: List<Text> = ["#", "# why", "# A = int", "# \"", "## \\", "# é }"]

fn tokens_of(definition: Definition) -> List<Text> {
  mark: List<Text> = if definition.is_distinct { ["distinct"] } else { [] }
  mark + [json.encode(definition.name), "="] + type_tokens(definition.body)
}

fn type_tokens(written: Type) -> List<Text> {
  match written {
    :primitive(primitive) => [primitive.name]
    :named(name) => [json.encode(name)]
    :nullable(inner) => enclosed(["?"], type_tokens(inner), "")
    :list(inner) => enclosed(["["], type_tokens(inner), "]")
    :limited(primitive, limits) => type_tokens(:primitive(primitive)) + limit_tokens(limits)
    :limited_list(inner, limits) => type_tokens(:list(inner)) + limit_tokens(limits)
    :map(inner) => enclosed(["map", "<"], type_tokens(inner), ">")
    :tuple(items) => enclosed(["("], items.flat_map(item => type_tokens(item) + [","]), ")")
    :enum(choices) =>
      enclosed(["enum", "\{"], choices.flat_map(it => enclosed([json.encode(it)], [], ",")), "}")
    :variant(cases) =>
      enclosed(["variant", "\{"], cases.flat_map(it => member(it.name, "", it.holds)), "}")
    :record(fields) => enclosed(["\{"], field_tokens(fields), "}")
    :open_record(fields, rest) =>
      enclosed(["\{"], enclosed(["*", ":"], type_tokens(rest), ",") + field_tokens(fields), "}")
  }
}

fn field_tokens(fields: [Field]) -> List<Text> {
  fields.flat_map(it => member(it.name, if it.is_optional { "?" } else { "" }, it.holds))
}

fn limit_tokens(limits: [Limit]) -> List<Text> {
  members = limits.flat_map(it => enclosed([json.encode(it.name), ":"], [model.json_of(it)], ","))
  enclosed(["<"], members, ">")
}

fn member(name: Str, mark: Str, holds: Type) -> List<Text> {
  enclosed([json.encode(name), mark, ":"], type_tokens(holds), ",")
}

fn enclosed(opening: List<Text>, inside: List<Text>, closing: Text) -> List<Text> {
  opening + inside + [closing]
}

// Returns the lines of a text that has these definitions, with spaces and comments here and there.
fn random_lines(edit rng: Rng, definitions: [Definition]) -> List<Text> {
  var lines = List<Text>(), line = ""
  for token in definitions.flat_map(tokens_of) {
    while rng.chance(0.3) {
      if rng.chance(0.5) { line.add(comments[rng.below(comments.size)]) }
      lines.push(replace(edit line, ""))
    }

    line.add(token + if rng.chance(0.8) { " " } else { "\t" })
  }

  lines + [line]
}

test "spaces, comments and any mix of line ends leave the definitions as they are" (seed: u64) {
  var rng = random.new(seed), text = each(file_starts)
  definitions = sample(seed)
  for line in random_lines(edit rng, definitions) {
    text.add(line + line_ends[rng.below(line_ends.size)])
  }

  expect parse_definitions(text) == definitions
}

test "a mistake is reported at its place, however the lines end" (seed: u64) {
  var rng = random.new(seed)
  lines = random_lines(edit rng, sample(seed))
  text = each(file_starts) + (lines + ["  = int"]).join(each(line_ends))
  expect parse_definitions(text) fails ParseError { line, column, offset, .. }
    and (line, column, offset) == (lines.size + 1, 3, text.size - 5)
}
