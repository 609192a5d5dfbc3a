// Checks a collection of definitions, and turns it into a graph.

import graph
import ./syntax { Definition, Type, label_text, type_name_text }
import ./type_graph { Head, Label, Node, TypeGraph }

pub type SchemaError =
  | defined_twice(Text)
  | undefined(Mention)
  | listed_twice(Mention)
  | circular(List<Text>)

// A name that appears in a definition.
pub data Mention { name: Text, definition: Text }

pub SchemaError is Shown {
  fn text(self) -> Text {
    match self {
      :defined_twice(name) => "{type_name_text(name)} is defined twice"
      :undefined(Mention { name, definition }) =>
        "{type_name_text(definition)} refers to {type_name_text(name)}, which isn't defined"
      :listed_twice(Mention { name, definition }) =>
        "{type_name_text(definition)} lists {label_text(name)} twice"
      :circular(names) =>
        "nothing but a circle of names defines {names.map(name => type_name_text(name)).join(", ")}"
    }
  }
}

// `roots` has the node of each definition, which for an alias is that of the type that it names.
pub data Linked { graph: TypeGraph, roots: Map<Text, Size> }
  where every _, root in roots { root < graph.nodes.size }

pub fn link(definitions: [Definition]) -> Linked fails SchemaError {
  var linker = Linker {}
  for at in wrapping_order(definitions) { linker.add_definition(definitions[at]) }
  while linker.unfinished.pop() is some(container) { linker.finish(container) }
  Linked { graph: TypeGraph { nodes: linker.nodes }, roots: linker.roots }
}

// Orders the definitions so that `A = B` or `A = ?B` comes after B. A circle of those is refused,
// since it never says what a value looks like.
fn wrapping_order(definitions: [Definition]) -> List<u32> {
  var names = Set<Str>()
  for definition in definitions {
    if not names.add(definition.name) { fail SchemaError.defined_twice(definition.name) }
  }

  wraps = graph.Graph.of(definitions, (edit edges, definition) => {
    if wrapped_name(definition.body) is some(name) and names.position(name) is some(at) {
      edges.add(at)
    }
  })

  wraps.reverse_toposort() catch cycle {
    fail SchemaError.circular(cycle.nodes.map(at => definitions[at].name))
  }
}

fn wrapped_name(body: Type) -> Str? {
  match body {
    :named(name) => name
    :nullable(inner) => wrapped_name(inner)
    else => none
  }
}

// A container's parts may refer to any definition, so they wait until each of those has a node.
type Container { node: Size, parts: List<read Type>, definition: Str }

type Linker {
  nodes: List<Node> = [],
  roots: Map<Text, Size> = Map(),
  unfinished: List<Container> = [],
}

fn Linker.add_definition(edit self, definition: read Definition) {
  from definition

  body = @add(definition.body, definition.name)
  root = if definition.is_distinct { @push(:distinct(definition.name), [body]) } else { body }
  @roots[definition.name] = root
}

fn Linker.add(edit self, written: read Type, definition: Str) -> Size {
  from written, definition

  match written {
    :named(name) => @roots.get(name) else fail SchemaError.undefined(Mention { name, definition })
    :primitive(primitive) => @push(:primitive(primitive), [])
    :enum(choices) => @push(:enum(by_name(choices, it => it, definition).map(it => it)), [])
    :nullable(inner) => {
      part = @add(inner, definition)
      @push(:nullable, [part])
    }
    :list(item) => @start(:list, [item], definition)
    :map(value) => @start(:map, [value], definition)
    :tuple(items) => @start(:tuple(items.size), items.map(item => item), definition)
    :record(fields) => {
      sorted = by_name(fields, field => field.name, definition)
      labels = sorted.map(field => Label { name: field.name, is_optional: field.is_optional })
      @start(:record(labels), sorted.map(field => field.holds), definition)
    }
    :variant(cases) => {
      sorted = by_name(cases, case => case.name, definition)
      @start(:variant(sorted.map(case => case.name)), sorted.map(case => case.holds), definition)
    }
  }
}

fn Linker.start(edit self, take head: Head, take parts: List<read Type>, definition: Str) -> Size {
  from definition

  node = @push(head, List.filled(parts.size, 0))
  @unfinished.push(Container { node, parts, definition })
  node
}

fn Linker.finish(edit self, take container: Container) {
  for position, written in container.parts {
    part = @add(written, container.definition)
    @nodes[container.node].parts[position] = part
  }
}

fn Linker.push(edit self, take head: Head, take parts: List<Size>) -> Size {
  @nodes.push(Node { head, parts })
  @nodes.size - 1
}

// Sorts the members of a record, a variant or an enum, and refuses two with one name.
fn by_name<T>(members: [T], name_of: fn(T) -> Str, definition: Str) -> List<read T> {
  var sorted = List<read T>()
  for member in members { sorted.push(member) }
  sorted.sort_by(member => name_of(member))
  for at in 1..sorted.size {
    name = name_of(sorted[at])
    if name == name_of(sorted[at - 1]) {
      fail SchemaError.listed_twice(Mention { name, definition })
    }
  }

  sorted
}
