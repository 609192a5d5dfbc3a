// Definitions as their authors write them, and how they're printed.

import json

pub type Primitive = any | null | bool | int | number | text

pub type Type =
  | primitive(Primitive)
  | named(Text)
  | nullable(Type)
  | list(Type)
  | map(Type)
  | tuple(List<Type>)
  | record(List<Field>)
  // It also has any members that it doesn't list, each of which holds the second type.
  | open_record(List<Field>, Type)
  | variant(List<Case>)
  | enum(List<Text>)
  | limited(Limitable, List<Limit>)
  | limited_list(Type, List<Limit>)

pub type Limitable = Primitive where it is :int | :number | :text

// A limit is part of a type's shape, but no value is checked against it.
pub data Limit { name: Text, value: LimitValue }

// A number is kept as it was written, so 1 isn't 1.0.
pub type LimitValue = text(Text) | number(json.Number) | bool(Bool)

pub data Field { name: Text, holds: Type, is_optional: Bool = false }
pub data Case { name: Text, holds: Type }

// A distinct type accepts what its body does, but has a shape of its own.
pub data Definition { name: Text, body: Type, is_distinct: Bool = false }

pub fn Definition.is_alias(self) -> Bool { not @is_distinct and @body is :named(_) }

// This protects the stack. It counts the levels inside one definition, and not those behind a name.
pub const max_nesting = 1000

pub fn Type.is_deeper_than(self, levels: Int) -> Bool {
  if levels <= 0 { return true }

  match self {
    :primitive(_) | :named(_) | :enum(_) | :limited(_, _) => false
    // allow(deep-input): it goes no deeper than `levels`.
    :nullable(inner) | :list(inner) | :limited_list(inner, _) | :map(inner) =>
      inner.is_deeper_than(levels - 1)
    :tuple(items) => items.any(item => item.is_deeper_than(levels - 1))
    :record(fields) => fields.any(field => field.holds.is_deeper_than(levels - 1))
    :open_record(fields, rest) =>
      rest.is_deeper_than(levels - 1) or fields.any(field => field.holds.is_deeper_than(levels - 1))
    :variant(cases) => cases.any(case => case.holds.is_deeper_than(levels - 1))
  }
}

// A name that has other characters is written as a JSON string.
pub const word_characters = ascii_set_where(c => c.is_letter() or c.is_digit() or c is '_' | '.')

const keywords: List<Text> = ["distinct", "enum", "map", "variant"]

pub fn is_keyword(word: Str) -> Bool { keywords.has(word) or Primitive.from_name(word) is not none }

pub Type is Shown {
  fn text(self) -> Text {
    match self {
      :primitive(primitive) => primitive.name
      :named(name) => type_name_text(name)
      :nullable(inner) => "?{inner}"
      :list(item) => "[{item}]"
      :map(value) => "map<{value}>"
      :tuple(items) => "({items.map(item => item.text()).join(", ")})"
      :record(fields) => braced(fields.map(field_text))
      :open_record(fields, rest) => braced(fields.map(field_text) + ["*: {rest}"])
      :variant(cases) => "variant {braced(cases.map(case_text))}"
      :enum(choices) => "enum {braced(choices.map(choice => label_text(choice)))}"
      :limited(primitive, limits) => "{primitive.name}{limits_text(limits)}"
      :limited_list(item, limits) => "[{item}]{limits_text(limits)}"
    }
  }
}

pub Limit is Shown {
  fn text(self) -> Text {
    value: Text = match @value {
      :text(text) => quoted(text)
      :number(number) => number.source
      :bool(is_true) => "{is_true}"
    }

    "{label_text(@name)}: {value}"
  }
}

pub Definition is Shown {
  fn text(self) -> Text {
    "{if @is_distinct { "distinct " } else { "" }}{type_name_text(@name)} = {@body}"
  }
}

// Returns a line for each definition.
pub fn definitions_text(definitions: [Definition]) -> Text {
  var text = ""
  for definition in definitions { text.add("{definition}\n") }
  text
}

// Returns the name of a field, a case or an enum's choice, in quotes if it needs them.
pub fn label_text(name: Str) -> Text {
  is_word = not name.is_empty() and name.bytes.all(byte => word_characters.has(byte))
  if is_word { name } else { quoted(name) }
}

pub fn type_name_text(name: Str) -> Text {
  if is_keyword(name) { quoted(name) } else { label_text(name) }
}

pub fn quoted(name: Str) -> Text { json.encode(name) }

fn field_text(field: Field) -> Text {
  "{label_text(field.name)}{if field.is_optional { "?" } else { "" }}: {field.holds}"
}

fn case_text(case: Case) -> Text { "{label_text(case.name)}: {case.holds}" }

fn limits_text(limits: [Limit]) -> Text { "<{limits.map(limit => limit.text()).join(", ")}>" }

fn braced(members: [Text]) -> Text {
  if members.is_empty() { "\{}" } else { "\{ {members.join(", ")} }" }
}
