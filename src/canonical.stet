// Writes a shape out as definitions that depend on nothing but that shape.
//
// It sees only what numbering.stet gives it, which is the same in every schema. Users store the
// text, so any change to these rules breaks their comparisons.

part proofs/canonical

import ./numbering { Numbered, is_copy, is_numbering, met_after }
import ./sameness { Depth, agree_down_to, same_shape }
import ./syntax { Case, Definition, Field, Limitable, Type }
import ./type_graph { Label, TypeGraph }

// Deeper types get a definition of their own, so that a long chain stays readable, and parses.
const max_inline_depth = 8

// Returns the definition of the first shape, and then those that it needs, in order of first
// mention.
pub fn canonical_definitions(shapes: [Numbered]) -> List<Definition> {
  proved require is_writable(shapes)
  claim can_be_read_from(shapes, result)

  var writer = Writer.new(shapes), definitions = List<Definition>()
  _ = writer.name_of(0)
  while definitions.size < writer.names.size {
    invariant writer.is_sound(), writer.shapes == shapes
    invariant definitions.size <= writer.names.size, writer.names.keys().first() == 0
    invariant every names: Map<Size, Text> {
      if includes(names, writer.names) {
        every index, definition in definitions {
          is_defined(shapes, names, writer.names.keys()[index], definition)
        }
      }
    }

    at = writer.names.key_at(definitions.size)
    name = writer.name_of(at)
    body = writer.spelled_out(at, 0)
    definitions.push(Definition { name, body, is_distinct: shapes[at].head is :distinct(_) })
  }

  prove are_defined(shapes, writer.names, definitions)
  definitions
}

type Writer {
  shapes: [Numbered],
  // How often each shape is mentioned, counting the root once for being the root.
  mentions: List<Int>,
  distinct_names: Set<Text>,
  names: Map<Size, Text> = Map(),
  next_number: Int = 0,
}

fn Writer.new(shapes: [Numbered]) -> Writer {
  claim if is_writable(shapes) { result.is_sound() }
  claim result.shapes == shapes and result.names.is_empty() and shapes.size > 0

  var mentions = List.filled(shapes.size, 0), distinct_names = Set<Text>()
  mentions[0] = 1
  for shape in shapes {
    if shape.head is :distinct(name) { distinct_names.add(name) }
    for part in shape.parts { mentions[part] += 1 }
  }

  Writer { shapes, mentions, distinct_names }
}

fn Writer.spelled_out(edit self, at: Size, depth: Int) -> Type {
  proved require @is_sound()
  claim @is_sound() and @follows(old self)
  claim every names: Map<Size, Text> {
    if includes(names, @names) { is_body(@shapes, names, at, result) }
  }

  node = @shapes[at]
  var parts = List<Type>()
  for done, part in node.parts {
    invariant @is_sound(), @follows(old self), parts.size == done
    invariant every names: Map<Size, Text> {
      if includes(names, @names) {
        every position, written in parts {
          is_written(@shapes, names, node.parts[position], written)
        }
      }
    }

    parts.push(
      if @needs_name(part, depth + 1) {
        :named(@name_of(part))
      } else {
        // allow(may-not-terminate): a part that's deeper than max_inline_depth needs a name.
        @spelled_out(part, depth + 1)
      }
    )
  }

  match node.head {
    :primitive(primitive, []) => :primitive(primitive)
    :primitive(primitive, limits) =>
      :limited(Limitable.of(primitive) else panic("{primitive.name} has limits"), limits)
    :enum(choices) => :enum(choices)
    :distinct(_) => parts[0]
    :nullable => :nullable(parts[0])
    :list([]) => :list(parts[0])
    :list(limits) => :limited_list(parts[0], limits)
    :map => :map(parts[0])
    :tuple(_) => :tuple(parts)
    :record(labels) => :record(fields_of(labels, parts))
    :open_record(labels) => :open_record(fields_of(labels, parts), parts[labels.size])
    :variant(names) =>
      :variant(List.filled_by(names.size, i => Case { name: names[i], holds: parts[i] }))
  }
}

fn fields_of(labels: [Label], parts: [Type]) -> List<Field> {
  List.filled_by(labels.size, i => {
    Field { name: labels[i].name, holds: parts[i], is_optional: labels[i].is_optional }
  })
}

// Naming what's mentioned twice cuts every cycle, and writes each shape only once.
fn Writer.needs_name(self, at: Size, depth: Int) -> Bool {
  head = @shapes[at].head
  if head is :primitive(_, []) { return false }
  head is :distinct(_) or @mentions[at] > 1 or depth > max_inline_depth
}

fn Writer.name_of(edit self, at: Size) -> Text {
  proved require @is_sound()
  claim @is_sound() and @follows(old self) and @names.get(at) == result
  claim if (old @names).is_empty() { @names.keys() == [at] }

  if not @names.has(at) {
    name = if @shapes[at].head is :distinct(own_name) { own_name } else { @fresh_name() }
    @names[at] = name
  }

  @names[at]
}

fn Writer.fresh_name(edit self) -> Text {
  proved require @next_number >= 0
  claim identical(self, Writer { ..old self, next_number: @next_number })
  claim @next_number > old @next_number and not @distinct_names.has(result)
  claim is_made_up(result, @next_number) and not is_made_up(result, old @next_number)

  loop {
    name = "T{@next_number}"
    @next_number += 1
    if not @distinct_names.has(name) { return name }
  }
}
