// Checks a collection of definitions, and turns it into a graph.

part proofs/linker

import graph
import ./spelling { spells, spells_all, spells_definition }
import ./syntax { Definition, Limit, Type, label_text, max_nesting, type_name_text }
import ./type_graph { Head, Label, Node, TypeGraph }

pub type SchemaError =
  | defined_twice(Text)
  | undefined(Mention)
  | listed_twice(Mention)
  | circular(List<Text>)
  | too_deep(Text)

// A name that appears in a definition.
pub data Mention { name: Text, definition: Text }

pub SchemaError is Shown {
  fn text(self) -> Text {
    match self {
      :defined_twice(name) => "{type_name_text(name)} is defined twice"
      :undefined(Mention { name, definition }) =>
        "{type_name_text(definition)} refers to {type_name_text(name)}, which isn't defined"
      :listed_twice(Mention { name, definition }) =>
        "{type_name_text(definition)} lists {label_text(name)} twice"
      :circular(names) =>
        "nothing but a circle of names defines {names.map(name => type_name_text(name)).join(", ")}"
      :too_deep(name) => "{type_name_text(name)} is nested more than {max_nesting} levels deep"
    }
  }
}

// `roots` has the node of each definition, which for an alias is that of the type that it names.
pub data Linked { graph: TypeGraph, roots: Map<Text, Size> }
  where every _, root in roots { root < graph.nodes.size }

pub fn link(definitions: [Definition]) -> Linked fails SchemaError {
  claim if succeeds { spells_all(result.graph, result.roots, definitions) }

  // A deeper one couldn't be read back from its text, and might overflow the stack.
  if definitions.first_where(it => it.body.is_deeper_than(max_nesting)) is some(deep) {
    fail SchemaError.too_deep(deep.name)
  }

  var linker = Linker {}
  order = wrapping_order(definitions)
  for done, at in order {
    invariant every i in 0..done { linker.defines(definitions[order[i]]) }
    invariant every name, _ in linker.roots {
      any i in 0..done { definitions[order[i]].name == name }
    }

    linker.add_definition(definitions[at])
  }

  prove every definition in definitions { linker.defines(definition) }
  spec defined = linker
  while not linker.unfinished.is_empty() {
    invariant linker.is_sound(), linker.forgets_no_node()
    invariant linker.keeps(defined), identical(linker.roots, defined.roots)

    linker.finish_last()
  }

  spec finished = linker
  linked = Linked { graph: TypeGraph { nodes: linker.nodes }, roots: linker.roots }
  prove every definition in definitions {
    spells_definition(linked.graph, linked.roots, definition)
  } by {
    root = finished.roots[definition.name]
    body = if definition.is_distinct { finished.nodes[root].parts[0] } else { root }
    finished_nodes_spell(finished, linked.graph, body, definition.body)
  }

  linked
}

// Orders the definitions so that `A = B` or `A = ?B` comes after B. A circle of those is refused,
// since it never says what a value looks like.
fn wrapping_order(definitions: [Definition]) -> List<u32> {
  claim if succeeds { definitions.all_distinct(definition => definition.name) }
  claim if succeeds {
    every at in result { at < definitions.size }
  }

  claim if succeeds { result.all_distinct(at => at) }
  claim if succeeds {
    every at in 0..definitions.size {
      any other in result { other == at }
    }
  }

  var names = Set<Str>()
  for definition in definitions {
    if not names.add(definition.name) { fail SchemaError.defined_twice(definition.name) }
  }

  wraps = graph.Graph.of(definitions, (edit edges, definition) => {
    if wrapped_name(definition.body) is some(name) and names.position(name) is some(at) {
      edges.add(at)
    }
  })

  order = wraps.reverse_toposort() catch cycle {
    fail SchemaError.circular(cycle.nodes.map(at => definitions[at].name))
  }

  proof pigeonhole(range_list(0, definitions.size), at => at, order.map(at => Int(at)))
  order
}

// Returns the name that a body is, apart from any `?` before it.
pub fn wrapped_name(body: Type) -> Str? {
  match body {
    :named(name) => name
    :nullable(inner) => wrapped_name(inner)
    else => none
  }
}

// A container's parts may refer to any definition, so they wait until each of those has a node.
type Container { node: Size, parts: List<read Type>, definition: Str }

type Linker {
  nodes: List<Node> = [],
  roots: Map<Text, Size> = Map(),
  unfinished: List<Container> = [],
  // The types that each node's parts stand for.
  written_parts: ProofOnly<List<List<Type>>> = proof_only([]),
}

fn Linker.add_definition(edit self, definition: read Definition) {
  from definition
  proved require @is_sound(), @forgets_no_node(), not @roots.has(definition.name)
  claim if succeeds { @is_sound() and @forgets_no_node() }
  claim if succeeds { @keeps(old self) and @defines(definition) }
  claim if succeeds {
    every name, _ in @roots { name == definition.name or (old @roots).has(name) }
  }

  var root = @add(definition.body, definition.name)
  if definition.is_distinct {
    root = @push(:distinct(definition.name), [root], proof_only([definition.body]))
  }

  @roots[definition.name] = root
}

fn Linker.add(edit self, written: read Type, definition: Str) -> Size {
  from written, definition
  proved require @is_sound()
  claim if succeeds { @is_sound() and @has_grown_from(old self) }
  claim if succeeds {
    identical(@roots, old @roots) and @stands_for(result, written)
  }

  match written {
    :named(name) => @roots.get(name) else fail SchemaError.undefined(Mention { name, definition })
    :primitive(primitive) => @push(:primitive(primitive, []), [], proof_only([]))
    :limited(primitive, limits) =>
      @push(:primitive(primitive, sorted_limits(limits, definition)), [], proof_only([]))
    :enum(choices) => {
      sorted = by_name(choices, choice => choice, definition)
      @push(:enum(sorted.map(choice => choice)), [], proof_only([]))
    }
    :nullable(inner) => {
      part = @add(inner, definition)
      @push(:nullable, [part], proof_only([inner]))
    }
    :list(item) => @start(:list([]), [item], definition)
    :limited_list(item, limits) =>
      @start(:list(sorted_limits(limits, definition)), [item], definition)
    :map(value) => @start(:map, [value], definition)
    :tuple(items) => @start(:tuple(items.size), items.map(item => item), definition)
    :record(fields) => {
      sorted = by_name(fields, field => field.name, definition)
      labels = sorted.map(field => Label { name: field.name, is_optional: field.is_optional })
      @start(:record(labels), sorted.map(field => field.holds), definition)
    }
    :open_record(fields, rest) => {
      sorted = by_name(fields, field => field.name, definition)
      labels = sorted.map(field => Label { name: field.name, is_optional: field.is_optional })
      var parts: List<read Type> = sorted.map(field => field.holds)
      parts.push(rest)
      @start(if fields.is_empty() { :map } else { :open_record(labels) }, parts, definition)
    }
    :variant(cases) => {
      sorted = by_name(cases, case => case.name, definition)
      @start(:variant(sorted.map(case => case.name)), sorted.map(case => case.holds), definition)
    }
  }
}

fn Linker.start(edit self, take head: Head, take parts: List<read Type>, definition: Str) -> Size {
  from definition

  node = @push(head, List.filled(parts.size, 0), proof_only(parts))
  @unfinished.push(Container { node, parts, definition })
  node
}

fn Linker.finish_last(edit self) {
  proved require @is_sound(), @forgets_no_node()
  claim if succeeds { @is_sound() and @forgets_no_node() }
  claim if succeeds { @keeps(old self) and identical(@roots, old @roots) }

  container = @unfinished.pop() else return
  for position, written in container.parts {
    invariant every at in 0..@nodes.size {
      at == container.node or @is_finished(at) or @is_waiting(at)
    }

    invariant every done in 0..position {
      @stands_for(@nodes[container.node].parts[done], container.parts[done])
    }

    part = @add(written, container.definition)
    @nodes[container.node].parts[position] = part
  }
}

fn Linker.push(
  edit self,
  take head: Head,
  take parts: List<Size>,
  written_parts: ProofOnly<List<Type>>,
) -> Size {
  @nodes.push(Node { head, parts })
  @written_parts = proof_only(@written_parts + [written_parts])
  @nodes.size - 1
}

fn sorted_limits(limits: [Limit], definition: Str) -> List<Limit> {
  by_name(limits, limit => limit.name, definition).map(limit => limit)
}

// Sorts limits, or the members of a record, a variant or an enum, and refuses two with one name.
fn by_name<T: Equal>(members: [T], name_of: fn(T) -> Str, definition: Str) -> List<read T> {
  claim if succeeds { result.size == members.size }
  claim if succeeds {
    every member in members {
      any found in result { found == member }
    }
  }

  claim if succeeds {
    every found in result {
      any member in members { found == member }
    }
  }

  claim if succeeds {
    every j in 0..result.size {
      every i in 0..j { name_of(result[i]) < name_of(result[j]) }
    }
  }

  var sorted = List<read T>()
  for member in members { sorted.push(member) }
  sorted.sort_by(member => name_of(member))
  for at in 1..sorted.size {
    name = name_of(sorted[at])
    if name == name_of(sorted[at - 1]) {
      fail SchemaError.listed_twice(Mention { name, definition })
    }
  }

  sorted
}
