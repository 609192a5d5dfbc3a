// Checking a value takes about as much work as the value is large, however large the schema is. A
// test may only take so many steps, so these fail on any machine if that work grows with the
// schema.

import dupetypes
import ./samples { tree }

const size = 150_000

fn listed(separator: Str, item: fn(Int) -> Text) -> Text {
  List.filled_by(size, at => item(at)).join(separator)
}

fn accepts_many(schema: Str, item: Str) -> Bool {
  dupetypes.parse(schema).accepts("A", tree("[{listed(",", _ => item)}]"))
}

test "a long list of a large enum's choices is accepted" {
  expect accepts_many("A = [enum \{ {listed(",", at => "c{at}")} }]", `"c9999"`)
}

test "a long list of records that have many optional fields is accepted" {
  expect accepts_many("A = [\{ {listed(",", at => "f{at}?: int")} }]", "\{}")
}

test "a long list is accepted though its items' type is a long chain of nullables" {
  expect accepts_many("A = [N0] N{size} = int {listed(" ", at => "N{at} = ?N{at + 1}")}", "1")
}

// Defines A by a chain of definitions, each of which is written around the next one's name.
fn chain(link: fn(Str, Str) -> Text) -> Text {
  "A = N0  N{size} = int  {listed(" ", at => link("N{at}", "N{at + 1}"))}"
}

type Bulk =
  | choices
  | cases
  | optional_fields
  | required_fields
  | open_fields
  | tuple_items
  | aliases
  | nullables
  | distinct_types
  | lists
  | maps

// Returns a schema whose type A is large, and a small value that A accepts, if it has one.
fn large_type(bulk: Bulk) -> (Text, Text?) {
  match bulk {
    :choices => ("A = enum \{ {listed(",", at => "m{at}")} }", `"m9999"`)
    :cases => ("A = variant \{ {listed(",", at => "m{at}: int")} }", `{"m9999":1}`)
    :optional_fields => ("A = \{ {listed(",", at => "m{at}?: int")}, z: int }", `{"m9999":1,"z":1}`)
    :required_fields => ("A = \{ {listed(",", at => "m{at}: int")} }", none)
    :open_fields => ("A = \{ {listed(",", at => "m{at}?: int")}, *: text }", `{"m9999":1,"z":""}`)
    :tuple_items => ("A = ({listed(",", _ => "int")})", none)
    :aliases => (chain((name, next) => "{name} = {next}"), "1")
    :nullables => (chain((name, next) => "{name} = ?{next}"), "1")
    :distinct_types => (chain((name, next) => "distinct {name} = {next}"), "1")
    :lists => (chain((name, next) => "{name} = [{next}]"), "[[]]")
    :maps => (chain((name, next) => "{name} = map<{next}>"), `{"m":{}}`)
  }
}

test "a small value is accepted or refused quickly, in whatever way its type is large" {
  (text, fitting) = large_type(each(Bulk.all))
  schema = dupetypes.parse(text)
  misfits = [`"z"`, "[true]", `{"m0":true}`].map(written => tree(written))
  fit = fitting.map(written => tree(written))
  for _ in 0..size {
    for misfit in misfits { expect not schema.accepts("A", misfit) }
    if fit is some(value) { expect schema.accepts("A", value) }
  }
}
