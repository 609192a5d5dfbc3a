// Merging with a list of the names to keep.

import dupetypes { Merged, Schema, UnknownType, parse_definitions, read_json_schema, with_prefix }
import ./helpers { merged_text }
import ./samples { tree }

fn merged(text: Str, preferred: [Text]) -> Merged {
  dupetypes.parse(text).merge_preferring(preferred)
}

test "a preferred name is kept in its own place, with its own order of fields" {
  Merged { schema, renames } = merged(
    `orders.Billing = { city: text, zip: int }  orders.Order = { to: orders.Billing }  `
      + `common.Address = { zip: int, city: text }`,
    ["common.Address"],
  )

  expect schema.text()
    == "orders.Order = \{ to: common.Address }\ncommon.Address = \{ zip: int, city: text }\n"
  expect renames.into_list() == [
    ("orders.Billing", "common.Address"),
    ("orders.Order", "orders.Order"),
    ("common.Address", "common.Address"),
  ]
}

test "the earliest name in the list wins, and a repeat counts where it first appears" {
  text = "A = [int]  B = [int]  C = [int]  D = text  E = text"
  Merged { schema, renames } = merged(text, ["C", "B", "C"])
  expect schema.text() == "C = [int]\nD = text\n"
  expect renames.into_list() == [("A", "C"), ("B", "C"), ("C", "C"), ("D", "D"), ("E", "D")]
  expect merged_text(text, ["E", "B", "C"]) == "B = [int]\nE = text\n"
}

test "a preferred definition keeps its own unrolling" {
  text = `Tree = { kids: [Tree] }  Node = { kids: [{ kids: [Node] }] }  Forest = [Tree]`
  expect merged_text(text, ["Node"]) == "Node = \{ kids: [\{ kids: [Node] }] }\nForest = [Node]\n"
}

test "a preferred alias takes the body that a plain merge would keep" {
  Merged { schema, renames } = merged(
    `Page = { next: ?Page, n: int }  Count = int  Feed = Link  Link = Copy  `
      + `Copy = { n: int, next: ?Copy }`,
    ["Feed"],
  )

  expect schema.text() == "Count = int\nFeed = \{ next: ?Feed, n: int }\n"
  expect renames.into_list()
    == [("Page", "Feed"), ("Count", "Count"), ("Feed", "Feed"), ("Link", "Feed"), ("Copy", "Feed")]
  expect schema.accepts("Feed", tree(`{"n":1,"next":{"n":2,"next":null}}`))
  expect not schema.accepts("Feed", tree(`{"n":1}`))
}

test "a later name in the list doesn't lend an alias its body" {
  expect merged_text(`A = { x: int, y: int }  B = C  C = { y: int, x: int }`, ["B", "C"])
    == "B = \{ x: int, y: int }\n"
}

test "an empty list, or a name with no duplicate, changes nothing" {
  schema = dupetypes.parse("A = int  B = int  C = text")
  plain = schema.merge()
  expect plain.schema.text() == "A = int\nC = text\n"

  preferred: List<Text> = if each(true, false) { [] } else { ["C"] }
  other = schema.merge_preferring(preferred)
  expect other.schema.definitions == plain.schema.definitions
  expect other.renames.into_list() == plain.renames.into_list()
}

test "the first name that the schema lacks fails the call" {
  expect merged("A = int  B = int  C = text", ["B", "Z", "Y"]) fails UnknownType { name: "Z" }
  expect merged("", [""]) fails UnknownType { name: "" }
}

test "a name in the list includes its prefix" {
  shop = read_json_schema(
    `{"$defs":{"Sku":{"type":"string","format":"uuid"},`
      + `"Cart":{"type":"array","items":{"$ref":"#/$defs/Sku"}}}}`
  )

  common = parse_definitions(`Uuid = text<format: "uuid">`)
  schema = Schema.new(with_prefix("shop.", shop.definitions) + with_prefix("common.", common))
  expect schema.merge_preferring(["common.Uuid"]).schema.text()
    == "shop.Cart = [common.Uuid]\ncommon.Uuid = text<format: \"uuid\">\n"
  expect schema.merge_preferring(["Uuid"]) fails UnknownType { name: "Uuid" }
}

test "a distinct type keeps its name, even if an alias of it is preferred" {
  text = "Uid = UserId  distinct UserId = int  Ids = [Uid]"
  preferred: List<Text> = if each(true, false) { ["Uid"] } else { ["Uid", "UserId"] }
  Merged { schema, renames } = merged(text, preferred)
  expect schema.text() == "distinct UserId = int\nIds = [UserId]\n"
  expect renames["Uid"] == "UserId"
}

test "so does an unread entry" {
  imported = read_json_schema(`{"$defs":{"Ref":{"$ref":"#/$defs/Key"},"Key":{"not":{}}}}`)
  expect Schema.new(imported.definitions).merge_preferring(["Ref"]).schema.text()
    == "distinct Key = any\n"
}

test "a distinct type's references lead to the preferred name" {
  expect merged_text("A = [int]  B = A  distinct C = A", ["C", "B"])
    == "B = [int]\ndistinct C = B\n"
}

// This wouldn't compile if `merge` could fail.
fn parse_and_merge(text: Str) -> Merged fails dupetypes.ParseError | dupetypes.SchemaError {
  dupetypes.parse(text).merge()
}

test "a caller that gives no list has no new failure to handle" {
  expect parse_and_merge("A = int  B = A").schema.text() == "A = int\n"
}
