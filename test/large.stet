// Runs each call on schemas of 200,000 definitions, in the forms that would make a careless
// algorithm quadratic, or overflow its stack.
import dupetypes
import json
import random

const size = 100_000

fn main() {
  // Only the ends tell the links apart, so each round of refinement splits off one of them.
  check("chain", size + 1, size + 1, (side, at) => {
    if at < size { "\{ next: {side}{at + 1} }" } else { "int" }
  })

  // Both rings collapse into one record.
  check("ring", size, 1, (side, at) => "\{ next: ?{side}{(at + 1) % size}, id: int }")

  check("aliases", size + 1, 1, (side, at) => if at < size { "{side}{at + 1}" } else { "[int]" })
  check("nullables", size + 1, size + 1, (side, at) => if at < size {
    "?{side}{at + 1}"
  } else {
    "int"
  })

  check("wide", size + 1, size + 1, (side, at) => {
    if at > 0 { return "enum \{ e{at} }" }
    "\{ {List.filled_by(size, field => "f{field}?: {side}{field + 1}").join(", ")} }"
  })

  // The ring through `next` has one mark, so no two of its records are alike.
  check("tangle", size, size, (side, at) => {
    var rng = random.new(at)
    links = List.filled_by(4, field => "f{field}: [{side}{rng.below(size)}]").join(", ")
    "\{ next: {side}{(at + 1) % size}, {links}, mark: {if at == 0 { "text" } else { "int" }} }"
  })
}

// Defines a0, a1, … and b0, b1, … alike, and expects `kept` definitions to survive a merge.
fn check(title: Str, count: Size, kept: Size, body: fn(Str, Int) -> Text) {
  var text = ""
  for at in 0..count {
    text.add("a{at} = {body("a", at)}\nb{at} = {body("b", at)}\n")
  }

  start = Clock.monotonic()
  schema = dupetypes.parse(text)
  merged = schema.merge()
  merging = Clock.monotonic() - start
  verify(merged.schema.definitions.size == kept, "{title}: the wrong number was kept")

  canonical = schema.canonical_text("b0")
  verify(canonical == merged.schema.canonical_text(merged.renames["a0"]), "{title}: texts differ")
  verify(dupetypes.parse(canonical).canonical_text("T0") == canonical, "{title}: it was misread")

  verify(schema.difference("a0", "b0") is none, "{title}: twins differ")
  verify((schema.difference("a0", "b1") is none) == (kept == 1), "{title}: a wrong difference")
  verify(not schema.accepts("a0", json.Tree.bool(true)), "{title}: a bool was accepted")
  Console.print("{title}: read and merged in {merging}, and done in {Clock.monotonic() - start}")

  check_preferring(title, schema, kept)
}

// Lists b0, which may be an alias, and then every name from last to first, so no a is kept.
fn check_preferring(title: Str, schema: dupetypes.Schema, kept: Size) {
  preferred: List<Text> = ["b0"] + schema.definitions.map(it => it.name).reversed()
  start = Clock.monotonic()
  merged = schema.merge_preferring(preferred)
  merging = Clock.monotonic() - start

  verify(merged.schema.definitions.size == kept, "{title}: the list changed how many were kept")
  verify(merged.renames["a0"] == "b0", "{title}: the first in the list wasn't kept")
  verify(merged.renames.all((_, name) => name.starts_with("b")), "{title}: a later name was kept")
  Console.print("{title}: merged with a list of every name in {merging}")
}

fn verify(holds: Bool, complaint: Str) {
  if not holds { panic("{complaint}") }
}
