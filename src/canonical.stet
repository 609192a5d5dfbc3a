// Writes a shape out as definitions that depend on nothing but that shape.
//
// In a graph with one node for each shape, what a node reaches is the same in every schema, apart
// from how it's numbered. So nothing here may depend on a node's number, only on the order of
// parts. Users store the text, so any change to these rules breaks their comparisons.

import ./syntax { Case, Definition, Field, Type }
import ./type_graph { TypeGraph }

// Deeper types get a definition of their own, so that a long chain stays readable, and parses.
const max_inline_depth = 8

// Returns the definition of `root`, and then those that it needs, in order of first mention.
pub fn canonical_definitions(shapes: TypeGraph, root: Size) -> List<Definition> {
  var writer = Writer.new(shapes, root), definitions = List<Definition>()
  _ = writer.name_of(root)
  while definitions.size < writer.names.size {
    at = writer.names.key_at(definitions.size)
    name = writer.name_of(at)
    body = writer.spelled_out(at, 0)
    definitions.push(Definition { name, body, is_distinct: shapes.nodes[at].head is :distinct(_) })
  }

  definitions
}

type Writer {
  shapes: read TypeGraph,
  // How often each shape is mentioned, counting the root once for being the root.
  mentions: Map<Size, Int>,
  distinct_names: Set<Text>,
  names: Map<Size, Text> = Map(),
  next_number: Int = 0,
}

fn Writer.new(shapes: read TypeGraph, root: Size) -> Writer {
  var mentions = Map<Size, Int>(), distinct_names = Set<Text>(), visited = 0
  mentions.increment(root)
  while visited < mentions.size {
    node = shapes.nodes[mentions.key_at(visited)]
    if node.head is :distinct(name) { distinct_names.add(name) }
    for part in node.parts { mentions.increment(part) }
    visited += 1
  }

  Writer { shapes, mentions, distinct_names }
}

fn Writer.spelled_out(edit self, at: Size, depth: Int) -> Type {
  node = @shapes.nodes[at]
  var parts = List<Type>()
  for part in node.parts {
    parts.push(
      if @needs_name(part, depth + 1) {
        :named(@name_of(part))
      } else {
        // allow(may-not-terminate): a part that's deeper than max_inline_depth needs a name.
        @spelled_out(part, depth + 1)
      }
    )
  }

  match node.head {
    :primitive(primitive) => :primitive(primitive)
    :enum(choices) => :enum(choices)
    :distinct(_) => parts[0]
    :nullable => :nullable(parts[0])
    :list => :list(parts[0])
    :map => :map(parts[0])
    :tuple(_) => :tuple(parts)
    :record(labels) => :record(List.filled_by(labels.size, i => {
      Field { name: labels[i].name, holds: parts[i], is_optional: labels[i].is_optional }
    }))
    :variant(names) =>
      :variant(List.filled_by(names.size, i => Case { name: names[i], holds: parts[i] }))
  }
}

// Naming what's mentioned twice cuts every cycle, and writes each shape only once.
fn Writer.needs_name(self, at: Size, depth: Int) -> Bool {
  head = @shapes.nodes[at].head
  if head is :primitive(_) { return false }
  head is :distinct(_) or @mentions[at] > 1 or depth > max_inline_depth
}

fn Writer.name_of(edit self, at: Size) -> Text {
  if not @names.has(at) {
    name = if @shapes.nodes[at].head is :distinct(own_name) { own_name } else { @fresh_name() }
    @names[at] = name
  }

  @names[at]
}

fn Writer.fresh_name(edit self) -> Text {
  loop {
    name = "T{@next_number}"
    @next_number += 1
    if not @distinct_names.has(name) { return name }
  }
}
