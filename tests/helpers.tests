// Short ways to call the package, for the tests to share.

import dupetypes { DocumentError, Imported, Schema, read_json_schema }

// Returns the difference between two of a schema's types, in words.
pub fn difference(text: Str, left: Str = "A", right: Str = "B") -> Text {
  dupetypes.parse(text).difference(left, right).map(found => found.text()) else "none"
}

// Returns the difference between two types that are written out, and that may refer to A and B.
pub fn between(left: Str, right: Str) -> Text { difference("A = {left}  B = {right}") }

// Calls `merge` if there's no list, and `merge_preferring` if there is one.
pub fn merged_text(text: Str, preferred: [Text]? = none) -> Text {
  schema = dupetypes.parse(text)
  merged = if preferred is some(names) { schema.merge_preferring(names) } else { schema.merge() }
  merged.schema.text()
}

pub fn schema_of(document: Str) -> Schema { Schema.new(read_json_schema(document).definitions) }

// Returns a document's definitions and then its unread entries, a line for each.
pub fn lines_of(document: Str, root_name: Str? = none) -> List<Text> {
  Imported { definitions, unread } = read_json_schema(document, root_name)
  Schema.new(definitions).definitions.map(it => it.text()) + unread.map(it => it.text())
}

pub fn failure_of(document: Str, root_name: Str? = none) -> DocumentError {
  _ = read_json_schema(document, root_name) catch e { return e }
  panic("the document was read")
}

// Reads a schema as the entry A, in a document that has other places to refer to. Returns its type,
// or else where in it the reading stopped. The entries before and after it have to be read.
pub fn reading(schema: Str) -> Text {
  before = `{"other":{"B":true},"$defs":{"B":{"type":"array","items":true},"A":`
  Imported { definitions, unread } = read_json_schema(before + schema + `,"Z":true}}`)
  if unread.is_empty() { return definitions[1].body.text() }

  expect unread.size == 1 and definitions[1].text() == "distinct A = any"
  "stops at {unread[0].pointer.strip_prefix("/$defs/A") else panic("it's outside A")}"
}
