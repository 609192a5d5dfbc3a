// Turns the entries of a JSON Schema or OpenAPI document into definitions.

import graph
import json { Doc, Member, Node }
import scan { ParseError }
import ./dangling { find_dangling }
import ./entry_reader { Facts, Reader, Stop }
import ./holders { Holder, find_wrong_kind, holders_in, members_to_skip }
import ./json_parts { members_of }
import ./linker { wrapped_name }
import ./nullable
import ./parser
import ./pointer { step }
import ./syntax { Definition, Type, type_name_text }

// There's a definition for every entry. One that's listed in `unread` is a distinct `any`.
pub data Imported { definitions: List<Definition>, unread: List<Unread> }

// `pointer` is the JSON pointer of a keyword that stopped the entry from being read.
pub data Unread { name: Text, pointer: Text }

pub Unread is Shown {
  fn text(self) -> Text { "{type_name_text(@name)} is unread, because of {@pointer}" }
}

pub type DocumentError =
  | not_json(ParseError)
  // This says which of the json module's limits the text is over.
  | too_large(Text)
  // This has the JSON pointer of a `$ref` that points at nothing.
  | dangling_ref(Text)
  // This has the JSON pointer of the second entry that has some name.
  | name_taken(Text)
  // This has the JSON pointer of what should hold entries, which is empty for the whole document.
  | not_an_object(Text)

pub DocumentError is Shown {
  fn text(self) -> Text {
    match self {
      :not_json(error) => "{error}"
      :too_large(reason) => "the text {reason}"
      :dangling_ref(at) => "the reference at {at} points at nothing in the document"
      :name_taken(at) => "the entry at {at} has the name of an earlier one"
      :not_an_object("") => "the document is neither an object nor a boolean"
      :not_an_object(at) => "the value at {at} isn't an object"
    }
  }
}

// This is as deep as the json module can read.
const max_json_depth = 10_000

data Entry { name: Str, pointer: Text, schema: Node }

// `stopped` has the pointer of what stopped it.
type Reading = body(Type) | stopped(Text)

pub fn read_document(text: Str, root_name: Str?) -> Imported fails DocumentError {
  parsed = parse_json(text)
  root = parsed.root()
  holders = holders_in(root)
  check_document(root, root_name, holders)

  entries = entries_of(root, root_name, holders)
  imported_from(entries, read_entries(entries, facts_about(text, root, holders)))
}

// A repeated name is allowed here, so that it only costs the entry that it's in.
fn parse_json(text: Str) -> Doc fails DocumentError {
  json.parse_with(text, json.Options {
    max_depth: max_json_depth,
    allow_duplicates: true,
  }) catch e {
    offset = e.offset else fail DocumentError.too_large("{e}")
    input = scan.new(parser.with_lf_line_ends(text))
    fail DocumentError.not_json(input.error_at(offset, "the text {without_place("{e}")}"))
  }
}

// The json module ends some of its messages with a place, and a ParseError gives its own.
fn without_place(message: Str) -> Str { message.cut_text(" at byte ").0.cut_text(" at line ").0 }

fn check_document(root: Node, root_name: Str?, holders: [Holder]) fails DocumentError {
  // If the root has a name, it's listed as unread instead.
  if root_name is none and find_wrong_kind(root, holders) is some(at) {
    fail DocumentError.not_an_object(at)
  }

  if find_dangling(root) is some(at) { fail DocumentError.dangling_ref(at) }
}

fn entries_of(root: Node, root_name: Str?, holders: [Holder]) -> List<Entry> fails DocumentError {
  var entries = List<Entry>()
  if root_name is some(name) { entries.push(Entry { name, pointer: "", schema: root }) }
  for holder in holders {
    for Member { name, value } in members_of(holder.value) {
      entries.push(Entry { name, pointer: holder.pointer + step(name), schema: value })
    }
  }

  // A reference to a name that two entries had could mean either.
  var names = Set<Str>()
  for entry in entries {
    if not names.add(entry.name) { fail DocumentError.name_taken(entry.pointer) }
  }

  entries
}

fn facts_about(text: Str, root: Node, holders: [Holder]) -> Facts {
  Facts {
    members_to_skip: members_to_skip(holders),
    has_half_pair: json.has_lone_surrogate(text),
    dialect: nullable.dialect_of(root),
  }
}

fn read_entries(entries: [Entry], facts: Facts) -> List<Reading> {
  var reader = Reader.new(facts, Map<Text, Text>.of(entries, entry => (entry.pointer, entry.name)))
  var readings = entries.map(entry => reading_of(edit reader, entry))
  stop_circles(entries, edit readings, facts)
  readings
}

fn reading_of(edit reader: Reader, entry: Entry) -> Reading {
  :body(reader.read_entry(entry.pointer, entry.schema) catch Stop(stop) {
    return :stopped(stop.pointer)
  })
}

// Leaves each entry of a circle unread, since `Schema.new` would refuse it. To find the `$ref` to
// blame, it's read again by a reader that knows no names, and so stops there.
fn stop_circles(entries: [Entry], edit readings: List<Reading>, facts: Facts) {
  var nameless = Reader.new(facts, Map())
  for at, circle in circles_in(entries, readings) {
    if circle is not none { readings[at] = reading_of(edit nameless, entries[at]) }
  }
}

// Returns a number for each entry that's in a circle such as `A = ?A`, and none for the others.
fn circles_in(entries: [Entry], readings: [Reading]) -> List<Int?> {
  names = Set<Str>.of(entries.map(entry => entry.name))
  wraps = graph.Graph.of(readings, (edit edges, reading) => {
    if reading is :body(body) and wrapped_name(body) is some(name) {
      edges.add(names.position(name) else panic("a reference that's read is to an entry"))
    }
  })

  wraps.cycles()
}

fn imported_from(entries: [Entry], take readings: List<Reading>) -> Imported {
  var definitions = List<Definition>(), unread = List<Unread>()
  for at, reading in take readings {
    name = entries[at].name
    match take reading {
      :body(body) => definitions.push(Definition { name, body })
      :stopped(pointer) => {
        definitions.push(Definition { name, body: :primitive(:any), is_distinct: true })
        unread.push(Unread { name, pointer })
      }
    }
  }

  Imported { definitions, unread }
}
