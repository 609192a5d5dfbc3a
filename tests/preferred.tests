// Merging with a list of the names to keep.

import dupetypes {
  Definition, Merged, Schema, UnknownType, parse_definitions, read_json_schema, with_prefix,
}
import random
import ./helpers { merged_text }
import ./model
import ./samples { random_value, sample, tree }

fn merged(text: Str, preferred: [Text]) -> Merged {
  dupetypes.parse(text).merge_preferring(preferred)
}

test "a preferred name is kept in its own place, with its own order of fields" {
  Merged { schema, renames } = merged(
    `orders.Billing = { city: text, zip: int }  orders.Order = { to: orders.Billing }  `
      + `common.Address = { zip: int, city: text }`,
    ["common.Address"],
  )

  expect schema.text()
    == "orders.Order = \{ to: common.Address }\ncommon.Address = \{ zip: int, city: text }\n"
  expect renames.into_list() == [
    ("orders.Billing", "common.Address"),
    ("orders.Order", "orders.Order"),
    ("common.Address", "common.Address"),
  ]
}

test "the earliest name in the list wins, and a repeat counts where it first appears" {
  text = "A = [int]  B = [int]  C = [int]  D = text  E = text"
  Merged { schema, renames } = merged(text, ["C", "B", "C"])
  expect schema.text() == "C = [int]\nD = text\n"
  expect renames.into_list() == [("A", "C"), ("B", "C"), ("C", "C"), ("D", "D"), ("E", "D")]
  expect merged_text(text, ["E", "B", "C"]) == "B = [int]\nE = text\n"
}

test "a preferred definition keeps its own unrolling" {
  text = `Tree = { kids: [Tree] }  Node = { kids: [{ kids: [Node] }] }  Forest = [Tree]`
  expect merged_text(text, ["Node"]) == "Node = \{ kids: [\{ kids: [Node] }] }\nForest = [Node]\n"
}

test "a preferred alias takes the body that a plain merge would keep" {
  Merged { schema, renames } = merged(
    `Page = { next: ?Page, n: int }  Count = int  Feed = Link  Link = Copy  `
      + `Copy = { n: int, next: ?Copy }`,
    ["Feed"],
  )

  expect schema.text() == "Count = int\nFeed = \{ next: ?Feed, n: int }\n"
  expect renames.into_list()
    == [("Page", "Feed"), ("Count", "Count"), ("Feed", "Feed"), ("Link", "Feed"), ("Copy", "Feed")]
  expect schema.accepts("Feed", tree(`{"n":1,"next":{"n":2,"next":null}}`))
  expect not schema.accepts("Feed", tree(`{"n":1}`))
}

test "a later name in the list doesn't lend an alias its body" {
  expect merged_text(`A = { x: int, y: int }  B = C  C = { y: int, x: int }`, ["B", "C"])
    == "B = \{ x: int, y: int }\n"
}

test "a preferred alias can take the deepest body" {
  opening = "\{ a: ".repeat(999)
  closing = " }".repeat(999)
  schema = dupetypes.parse("A = {opening}A{closing}  B = A")
  expect schema.merge_preferring(["B"]).schema.text() == "B = {opening}B{closing}\n"
}

test "an empty list, or a name with no duplicate, changes nothing" {
  schema = dupetypes.parse("A = int  B = int  C = text")
  plain = schema.merge()
  expect plain.schema.text() == "A = int\nC = text\n"

  preferred: List<Text> = if each(true, false) { [] } else { ["C"] }
  other = schema.merge_preferring(preferred)
  expect other.schema.definitions == plain.schema.definitions
  expect other.renames.into_list() == plain.renames.into_list()
}

test "the first name that the schema lacks fails the call" {
  expect merged("A = int  B = int  C = text", ["B", "Z", "Y"]) fails UnknownType { name: "Z" }
  expect merged("", [""]) fails UnknownType { name: "" }
}

test "a name in the list includes its prefix" {
  shop = read_json_schema(
    `{"$defs":{"Sku":{"type":"string","format":"uuid"},`
      + `"Cart":{"type":"array","items":{"$ref":"#/$defs/Sku"}}}}`
  )

  common = parse_definitions(`Uuid = text<format: "uuid">`)
  schema = Schema.new(with_prefix("shop.", shop.definitions) + with_prefix("common.", common))
  expect schema.merge_preferring(["common.Uuid"]).schema.text()
    == "shop.Cart = [common.Uuid]\ncommon.Uuid = text<format: \"uuid\">\n"
  expect schema.merge_preferring(["Uuid"]) fails UnknownType { name: "Uuid" }
}

test "a distinct type keeps its name, even if an alias of it is preferred" {
  text = "Uid = UserId  distinct UserId = int  Ids = [Uid]"
  preferred: List<Text> = if each(true, false) { ["Uid"] } else { ["Uid", "UserId"] }
  Merged { schema, renames } = merged(text, preferred)
  expect schema.text() == "distinct UserId = int\nIds = [UserId]\n"
  expect renames["Uid"] == "UserId"
}

test "an unread entry keeps its name, even if a reference to it is preferred" {
  imported = read_json_schema(`{"$defs":{"Ref":{"$ref":"#/$defs/Key"},"Key":{"not":{}}}}`)
  expect Schema.new(imported.definitions).merge_preferring(["Ref"]).schema.text()
    == "distinct Key = any\n"
}

test "a distinct type's references lead to the preferred name" {
  expect merged_text("A = [int]  B = A  distinct C = A", ["C", "B"])
    == "B = [int]\ndistinct C = B\n"
}

// The list may be empty, and may repeat a name.
fn random_list(edit rng: random.Rng, definitions: [Definition]) -> List<Text> {
  List.filled_by(
    rng.below(definitions.size + 1),
    _ => definitions[rng.below(definitions.size)].name,
  )
}

// Adds aliases, of each other too, since the samples have few.
fn sample_with_aliases(edit rng: random.Rng, seed: u64) -> List<Definition> {
  var definitions = sample(seed)
  for at in 0..rng.below(4) {
    target = definitions[rng.below(definitions.size)].name
    definitions.push(Definition { name: "Alias{at}", body: :named(target) })
  }

  rng.shuffle(edit definitions)
  definitions
}

test "a merge with a list keeps what the plain model does" (seed: u64) {
  var rng = random.new(seed)
  before = sample_with_aliases(edit rng, seed)
  preferred = random_list(edit rng, before)
  (definitions, table) = model.merged(before, preferred)

  Merged { schema, renames } = Schema.new(before).merge_preferring(preferred)
  expect renames.into_list() == table.into_list()
  expect schema.definitions == definitions
}

test "no list changes which values a type accepts" (seed: u64) {
  var rng = random.new(seed)
  before = sample_with_aliases(edit rng, seed)
  Merged { schema, renames } = Schema.new(before).merge_preferring(random_list(edit rng, before))
  for definition in before {
    for _ in 0..3 {
      value = random_value(edit rng, before, definition.body, 4)
      expect model.accepts(schema.definitions, :named(renames[definition.name]), value)
        == model.accepts(before, definition.body, value)
    }
  }
}

test "no list changes what's merged, leaves a duplicate or renames a distinct type" (seed: u64) {
  var rng = random.new(seed)
  before = Schema.new(sample_with_aliases(edit rng, seed))
  plain = before.merge().renames
  Merged { schema, renames } = before.merge_preferring(random_list(edit rng, before.definitions))
  for left, new_left in renames {
    for right, new_right in renames {
      expect (new_left == new_right) == (plain[left] == plain[right])
    }
  }

  expect schema.duplicates().is_empty()
  expect schema.definitions.filter(it => it.is_distinct).map(it => it.name)
    == before.definitions.filter(it => it.is_distinct).map(it => it.name)
}

test "an unknown name fails the call, wherever it is in the list" (seed: u64) {
  var rng = random.new(seed)
  before = sample(seed)
  preferred = random_list(edit rng, before) + ["Z"] + random_list(edit rng, before) + ["Y"]
  expect Schema.new(before).merge_preferring(preferred) fails UnknownType { name: "Z" }
}
