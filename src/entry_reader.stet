// Reads one entry of a document as a type, or stops at what the notation can't say.
//
// It must stop at any keyword that it neither reads nor is meant to ignore. Otherwise two entries
// that differ only there would be merged.

import json { Member, Node }
import ./json_parts { items_of }
import ./nullable { Dialect, Marks, is_mark }
import ./pointer { fragment_of, step }
import ./syntax { Field, Limit, LimitValue, Limitable, Type, max_nesting }

pub data Stop { pointer: Text }

// The members of a schema that aren't ignored, in order.
type Keywords = Map<Str, Node>

// What the keyword `type` can name.
type Kind = null | boolean | string | number | integer | array | object

const annotations: List<Text> = [
  "title", "description", "default", "example", "examples", "deprecated", "readOnly", "writeOnly",
  "$comment", "$schema",
]

pub fn is_annotation(keyword: Str) -> Bool {
  annotations.has(keyword) or (keyword.starts_with("x-") and not is_mark(keyword))
}

// What has to be known of a whole document to read any entry of it.
pub data Facts {
  // The members of the root that hold entries, and so aren't among its keywords.
  members_to_skip: Set<Text>,
  // Whether the document has half of a surrogate pair anywhere.
  has_half_pair: Bool,
  dialect: Dialect,
}

pub type Reader {
  facts: Facts,
  // The name of the entry at each pointer that a `$ref` may have.
  names: Map<Text, Text>,
  // Where the schema that's being read is.
  pointer: Text = "",
}

pub fn Reader.new(take facts: Facts, take names: Map<Text, Text>) -> Reader {
  Reader { facts, names }
}

pub fn Reader.read_entry(edit self, pointer: Str, schema: Node) -> Type fails Stop {
  @pointer = pointer
  body = @read_schema(schema)
  if body.is_deeper_than(max_nesting) { fail @stop_at(@keywords_of(schema).0.key_at(0)) }
  body
}

fn Reader.stop_at(self, keyword: Str) -> Stop { Stop { pointer: @pointer + step(keyword) } }

// Every half of a surrogate pair is read as U+FFFD, so two strings that differ could look alike.
fn Reader.may_be_garbled(self, text: Str) -> Bool {
  @facts.has_half_pair and text.contains("\u{fffd}")
}

// Reads a schema that's some steps below the current one.
fn Reader.read_below(edit self, steps: Str, schema: Node) -> Type fails Stop {
  size = @pointer.size
  @pointer.add(steps)

  // allow(may-not-terminate): each call goes deeper into the text, which has at most 10,000 levels.
  found = @read_schema(schema)
  @pointer.truncate(size)
  found
}

fn Reader.read_schema(edit self, schema: Node) -> Type fails Stop {
  var (keywords, marks) = @keywords_of(schema)
  marks.remove_if_read(edit keywords)
  if keywords.is_empty() { return :primitive(:any) }
  if keywords.has("enum") or keywords.has("const") { return @read_enum(keywords, marks) }
  if keywords.has("type") { return @read_typed(keywords, marks) }

  // Any other form has to stand alone.
  form = ["$ref", "allOf", "anyOf"].first_where(keyword => keywords.has(keyword))
    else fail @stop_at(keywords.key_at(0))
  for keyword, _ in keywords {
    if keyword != form { fail @stop_at(keyword) }
  }

  match form {
    "$ref" => :named(@entry_named_by(keywords[form]) else fail @stop_at(form))
    "allOf" => {
      [member] = items_of(keywords[form]) else fail @stop_at(form)
      @read_below("/allOf/0", member)
    }
    else => @read_any_of(keywords[form])
  }
}

fn Reader.entry_named_by(self, reference: Node) -> Text? {
  fragment = try fragment_of(try reference.as_text())
  if @may_be_garbled(fragment) { none } else { @names.get(fragment) }
}

fn Reader.read_any_of(edit self, members: Node) -> Type fails Stop {
  [first, second] = items_of(members) else fail @stop_at("anyOf")
  one = @read_below("/anyOf/0", first)
  other = @read_below("/anyOf/1", second)
  if is_type_null(second, other) { return :nullable(one) }
  if is_type_null(first, one) { return :nullable(other) }
  fail @stop_at("anyOf")
}

fn is_type_null(schema: Node, read_as: Type) -> Bool {
  schema.at("type").as_text() == "null" and read_as is :primitive(:null)
}

fn Reader.keywords_of(self, schema: Node) -> (Keywords, Marks) fails Stop {
  from schema

  var keywords = Keywords(), marks = Marks.new(@facts.dialect)
  if schema.as_bool() == true { return (keywords, marks) }

  members = schema.as_object() else fail Stop { pointer: @pointer }
  for Member { name, value } in members {
    if @pointer.is_empty() and (name == "$id" or @facts.members_to_skip.has(name)) { continue }
    if is_annotation(name) { continue }
    if keywords.has(name) { fail @stop_at(name) }
    match marks.note(name, value) {
      :keep => keywords[name] = value
      :ignore => {}
      :stop => fail @stop_at(name)
    }
  }

  (keywords, marks)
}

// Returns what `type` names, and whether null is added to that.
fn Reader.declared_type(self, keywords: Keywords, marks: Marks) -> (Kind, Bool) fails Stop {
  written = written_type(keywords["type"])
  effect = marks.effect(type_refuses_null: written is some((named, false)) and named is not :null)
  if effect is :stop(keyword) { fail @stop_at(keyword) }

  (kind, lists_null) = written else fail @stop_at("type")
  (kind, lists_null or effect is :add_null)
}

// Returns what `type` names, and whether it lists null beside that. Returns none if it
// says anything else.
fn written_type(written: Node) -> (Kind, Bool)? {
  names: List<Node> = if written.as_list() is none { [written] } else { items_of(written) }
  kinds = names.map(name => kind_named(name))
  match kinds {
    [some(kind)] => (kind, false)
    [some(kind), some(:null)] if kind is not :null => (kind, true)
    [some(:null), some(kind)] if kind is not :null => (kind, true)
    else => none
  }
}

// A value has to be allowed by each of `enum`, `const` and `type`.
fn Reader.read_enum(self, keywords: Keywords, marks: Marks) -> Type fails Stop {
  form = if keywords.has("enum") { "enum" } else { "const" }
  var values = @values_of(keywords, form)
  if keywords.has("const") { values = values.intersection(@values_of(keywords, "const")) }
  if keywords.has("type") {
    (kind, is_nullable) = @declared_type(keywords, marks)
    values.retain(value => if value is none {
      is_nullable or kind is :null
    } else {
      kind is :string
    })
  }

  for keyword, _ in keywords {
    if keyword is not "enum" | "const" | "type" { fail @stop_at(keyword) }
  }

  choices = values.filter_map(value => value)
  if not values.has(none) { return :enum(choices) }
  if choices.is_empty() { :primitive(:null) } else { :nullable(:enum(choices)) }
}

// Returns the strings of `enum` or `const`, with none for null.
fn Reader.values_of(self, keywords: Keywords, keyword: Str) -> Set<Text?> fails Stop {
  written = keywords[keyword]
  if keyword == "enum" and written.as_list() is none { fail @stop_at(keyword) }

  var values = Set<Text?>()
  items: List<Node> = if keyword == "enum" { items_of(written) } else { [written] }
  for item in items {
    match item.value() {
      :text(text) if not @may_be_garbled(text) => values.add(some(text))
      :null => values.add(none)
      else => fail @stop_at(keyword)
    }
  }

  values
}

fn Reader.read_typed(edit self, keywords: Keywords, marks: Marks) -> Type fails Stop {
  (kind, is_nullable) = @declared_type(keywords, marks)
  var limits = List<Limit>()
  for keyword, written in keywords {
    if is_structural(keyword, kind) { continue }
    value = limit_value(keyword, kind, written) else fail @stop_at(keyword)
    if value is :text(text) and @may_be_garbled(text) { fail @stop_at(keyword) }
    limits.push(Limit { name: keyword, value })
  }

  found: Type = match kind {
    :null => :primitive(:null)
    :boolean => :primitive(:bool)
    :string => limited(:text, limits)
    :number => limited(:number, limits)
    :integer => limited(:int, limits)
    :array => {
      item = @read_or_any(keywords, "items")
      if limits.is_empty() { :list(item) } else { :limited_list(item, limits) }
    }
    :object => @read_object(keywords)
  }

  if is_nullable { :nullable(found) } else { found }
}

fn kind_named(name: Node) -> Kind? { Kind.from_name(try name.as_text()) }

fn is_structural(keyword: Str, kind: Kind) -> Bool {
  match keyword {
    "type" => true
    "items" => kind is :array
    "properties" | "required" | "additionalProperties" => kind is :object
    else => false
  }
}

// Returns none unless the keyword is a limit on this kind, and holds what such a limit does.
fn limit_value(keyword: Str, kind: Kind, written: Node) -> LimitValue? {
  value: LimitValue = match written.value() {
    :text(text) => :text(text)
    :number(source) => :number(json.Number.of(source) else panic("it was parsed as a number"))
    :bool(is_true) => :bool(is_true)
    else => return none
  }

  is_numeric = kind is :number | :integer
  is_limit = match (keyword, value) {
    ("format", :text(_)) => kind is :string or is_numeric
    ("pattern", :text(_)) | ("minLength" | "maxLength", :number(_)) => kind is :string
    ("minimum" | "maximum" | "multipleOf", :number(_)) => is_numeric
    // OpenAPI 3.0 writes a boolean here.
    ("exclusiveMinimum" | "exclusiveMaximum", :number(_) | :bool(_)) => is_numeric
    ("minItems" | "maxItems", :number(_)) | ("uniqueItems", :bool(_)) => kind is :array
    else => false
  }

  if is_limit { value } else { none }
}

fn limited(primitive: Limitable, take limits: List<Limit>) -> Type {
  if limits.is_empty() { :primitive(primitive) } else { :limited(primitive, limits) }
}

fn Reader.read_or_any(edit self, keywords: Keywords, keyword: Str) -> Type fails Stop {
  schema = keywords.get(keyword) else return :primitive(:any)
  @read_below(step(keyword), schema)
}

fn Reader.read_object(edit self, keywords: Keywords) -> Type fails Stop {
  var fields = List<Field>(), names = Set<Str>()
  required = required_names(keywords) else fail @stop_at("required")
  if keywords.get("properties") is some(properties) {
    members = properties.as_object() else fail @stop_at("properties")
    for Member { name, value } in members {
      if not names.add(name) or @may_be_garbled(name) { fail @stop_at("properties") }
      holds = @read_below("/properties{step(name)}", value)
      fields.push(Field { name, holds, is_optional: not required.has(name) })
    }
  }

  if not required.all(name => names.has(name)) { fail @stop_at("required") }
  if keywords.get("additionalProperties") is some(others) and others.as_bool() == false {
    return :record(fields)
  }

  rest = @read_or_any(keywords, "additionalProperties")
  if fields.is_empty() { :map(rest) } else { :open_record(fields, rest) }
}

// Returns none if `required` isn't a list of strings.
fn required_names(keywords: Keywords) -> Set<Text>? {
  var names = Set<Text>()
  listed = keywords.get("required") else return names
  for item in try listed.as_list() { names.add(try item.as_text()) }
  names
}
