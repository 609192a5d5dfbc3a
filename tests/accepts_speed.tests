// Checking a value takes about as much work as the value is large, however large the schema is. A
// test may only take so many steps, so these fail on any machine if that work grows with the
// schema.

import dupetypes
import ./samples { tree }

const size = 150_000

fn listed(separator: Str, item: fn(Int) -> Text) -> Text {
  List.filled_by(size, at => item(at)).join(separator)
}

fn accepts_many(schema: Str, item: Str) -> Bool {
  dupetypes.parse(schema).accepts("A", tree("[{listed(",", _ => item)}]"))
}

test "a long list of a large enum's choices is accepted" {
  expect accepts_many("A = [enum \{ {listed(",", at => "c{at}")} }]", `"c9999"`)
}

test "a long list of records that have many optional fields is accepted" {
  expect accepts_many("A = [\{ {listed(",", at => "f{at}?: int")} }]", "\{}")
}

test "a long list is accepted though its items' type is a long chain of nullables" {
  expect accepts_many("A = [N0] N{size} = int {listed(" ", at => "N{at} = ?N{at + 1}")}", "1")
}
