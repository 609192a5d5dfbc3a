// Reads the notation that syntax.stet prints.

import json
import scan { ParseError, Scanner }
import ./syntax {
  Case, Definition, Field, Limit, LimitValue, Limitable, Primitive, Type, is_keyword, max_nesting,
  word_characters,
}

const byte_order_mark = "\u{feff}"
const number_characters = ascii_set("+-.0123456789Ee")
const quote_or_backslash = ascii_set("\"\\")

pub fn parse_definitions(text: Str) -> List<Definition> fails ParseError {
  source = with_lf_line_ends(text)
  var input = scan.new(source, scan.Comments { line: "#" }), definitions = List<Definition>()
  _ = input.eat(byte_order_mark)
  while input.skip_to_token() is not none {
    is_distinct = input.eat_keyword("distinct", word_characters)
    name = parse_type_name(edit input, "a type's name")
    input.expect_token("=")
    body = parse_type(edit input) catch TooDeep(_) {
      fail input.error("a definition is nested more than {max_nesting} levels deep")
    }

    definitions.push(Definition { name, body, is_distinct })
  }

  definitions
}

// The scanner only ends a line, and so a comment, at LF. This leaves every offset as it was.
pub fn with_lf_line_ends(text: Str) -> Text { text.replace("\r\n", " \n").replace("\r", "\n") }

fn parse_type(edit input: Scanner) -> Type {
  max_depth max_nesting

  if input.eat_token("?") { return :nullable(parse_type(edit input)) }

  if input.eat_token("[") {
    item = parse_type(edit input)
    input.expect_token("]")
    return if input.eat_token("<") {
      :limited_list(item, parse_limits(edit input))
    } else {
      :list(item)
    }
  }

  if input.eat_token("(") {
    var items = List<Type>()
    while has_member(edit input, items.size, ")") { items.push(parse_type(edit input)) }
    return :tuple(items)
  }

  if input.eat_token("\{") {
    var fields = List<Field>(), rest: Type? = none
    while has_member(edit input, fields.size + Int(rest is not none), "}") {
      if input.eat_token("*") {
        if rest is not none { fail input.error_at(input.offset() - 1, "* is listed twice") }
        input.expect_token(":")
        rest = parse_type(edit input)
        continue
      }

      name = parse_name(edit input, "a field's name")
      is_optional = input.eat_token("?")
      input.expect_token(":")
      fields.push(Field { name, holds: parse_type(edit input), is_optional })
    }

    return match take rest {
      some(unlisted) => :open_record(fields, unlisted)
      none => :record(fields)
    }
  }

  if input.eat_keyword("map", word_characters) {
    input.expect_token("<")
    value = parse_type(edit input)
    input.expect_token(">")
    return :map(value)
  }

  if input.eat_keyword("variant", word_characters) {
    input.expect_token("\{")
    var cases = List<Case>()
    while has_member(edit input, cases.size, "}") {
      name = parse_name(edit input, "a case's name")
      input.expect_token(":")
      cases.push(Case { name, holds: parse_type(edit input) })
    }

    return :variant(cases)
  }

  parse_leaf(edit input)
}

fn parse_leaf(edit input: Scanner) -> Type {
  if input.eat_keyword("enum", word_characters) {
    input.expect_token("\{")
    var choices = List<Text>()
    while has_member(edit input, choices.size, "}") {
      choices.push(parse_name(edit input, "a choice"))
    }

    return :enum(choices)
  }

  for primitive in Primitive.all {
    if not input.eat_keyword(primitive.name, word_characters) { continue }
    if Limitable.of(primitive) is some(limitable) and input.eat_token("<") {
      return :limited(limitable, parse_limits(edit input))
    }

    return :primitive(primitive)
  }

  :named(parse_type_name(edit input, "a type"))
}

// Reads what follows a `<`.
fn parse_limits(edit input: Scanner) -> List<Limit> {
  var limits = List<Limit>()
  while has_member(edit input, limits.size, ">") {
    name = parse_name(edit input, "a limit's name")
    input.expect_token(":")
    limits.push(Limit { name, value: parse_limit_value(edit input) })
  }

  limits
}

fn parse_limit_value(edit input: Scanner) -> LimitValue {
  if input.skip_to_token() == '"' { return :text(parse_quoted(edit input, "a limit")) }
  if input.eat_keyword("true", word_characters) { return :bool(true) }
  if input.eat_keyword("false", word_characters) { return :bool(false) }

  start = input.offset()
  number = json.Number.of(input.eat_word(number_characters))
    else fail input.error_at(start, "expected a JSON string, number or boolean")
  :number(number)
}

// Consumes the comma before a list's next member, or else the end of the list.
fn has_member(edit input: Scanner, count_so_far: Size, closer: Str) -> Bool {
  if input.eat_token(closer) { return false }
  if count_so_far == 0 { return true }
  if not input.eat_token(",") { fail input.error("expected , or {closer}") }
  not input.eat_token(closer)
}

fn parse_type_name(edit input: Scanner, wanted: Str) -> Text {
  is_quoted = input.skip_to_token() == '"'
  start = input.offset()
  name = parse_name(edit input, wanted)
  if not is_quoted and is_keyword(name) {
    fail input.error_at(start, "{name} is a keyword, so as a type's name it needs quotes")
  }

  name
}

fn parse_name(edit input: Scanner, wanted: Str) -> Text {
  if input.skip_to_token() == '"' { return parse_quoted(edit input, "a name") }
  word = input.eat_word(word_characters)
  if word.is_empty() { fail input.error("expected {wanted}") }
  word
}

fn parse_quoted(edit input: Scanner, what: Str) -> Text {
  start = input.offset()
  input.expect_token("\"")
  _ = input.eat_until_one_of(quote_or_backslash)
  while input.eat("\\") {
    _ = input.next()
    _ = input.eat_until_one_of(quote_or_backslash)
  }

  if not input.eat("\"") { fail input.error_at(start, "this quote is never closed") }

  // Every such half would be read as U+FFFD, so that two different names would become one.
  written = input.text_since(start)
  if json.has_lone_surrogate(written) {
    fail input.error_at(start, "{what} can't have half of a surrogate pair")
  }

  json.try_decode<Text>(written)
    else fail input.error_at(start, "{what} in quotes has to be a valid JSON string")
}
