// Why the linker's graph spells its definitions.
//
// Each node gets its head at once, and remembers the written types that its parts should be. Until
// they are, it's listed as unfinished.

part of linker

// Whether a head and some written parts are the outermost level of a written type.
spec fn is_outline(written: Type, head: Head, parts: [Type]) -> Bool {
  opaque

  parts.size == head.part_count() and match written {
    :named(_) => false
    :primitive(primitive) => head == :primitive(primitive, [])
    :limited(primitive, limits) => head is :primitive(kind, kept)
      and kind == primitive
      and spelling.are_same_limits(limits, kept)
    :enum(choices) => head is :enum(names)
      and every choice in choices { names.has(choice) }
      and every name in names { choices.has(name) }
    :nullable(inner) => head is :nullable and parts[0] == inner
    :list(inner) => head == :list([]) and parts[0] == inner
    :limited_list(inner, limits) =>
      head is :list(kept) and spelling.are_same_limits(limits, kept) and parts[0] == inner
    :map(inner) => head is :map and parts[0] == inner
    :tuple(items) => head is :tuple(_) and parts == items
    :record(fields) => head is :record(labels)
      and every label in labels {
        any field in fields { field.name == label.name }
      }
      and every field in fields {
        any position, label in labels {
          label.name == field.name
            and label.is_optional == field.is_optional
            and parts[position] == field.holds
        }
      }
    :open_record(fields, rest) if fields.is_empty() => head is :map and parts[0] == rest
    :open_record(fields, rest) => head is :open_record(labels)
      and parts[labels.size] == rest
      and every label in labels {
        any field in fields { field.name == label.name }
      }
      and every field in fields {
        any position, label in labels {
          label.name == field.name
            and label.is_optional == field.is_optional
            and parts[position] == field.holds
        }
      }
    :variant(cases) => head is :variant(names)
      and every name in names {
        any case in cases { case.name == name }
      }
      and every case in cases {
        any position, name in names { name == case.name and parts[position] == case.holds }
      }
  }
}

spec fn Linker.stands_for(self, at: Int, written: Type) -> Bool {
  0 <= at < @nodes.size and at < @written_parts.size and match written {
    :named(name) => @roots.get(name) is some(root) and root == at
    else => is_outline(written, @nodes[at].head, @written_parts[at])
  }
}

spec fn Linker.is_finished(self, at: Int) -> Bool {
  0 <= at < @nodes.size
    and at < @written_parts.size
    and @written_parts[at].size == @nodes[at].parts.size
    and every position, part in @nodes[at].parts { @stands_for(part, @written_parts[at][position]) }
}

spec fn Linker.is_waiting(self, at: Int) -> Bool {
  any container in @unfinished { container.node == at }
}

spec fn Linker.is_sound(self) -> Bool {
  @written_parts.size == @nodes.size
    and every _, root in @roots { root < @nodes.size }
    and every at, node in @nodes {
      node.head.is_sorted() and @written_parts[at].size == node.parts.size
    }
    and every at, node in @nodes {
      if node.head is :distinct(name) { @roots.get(name) == at }
    }
    and every container in @unfinished { @knows(container) }
}

spec fn Linker.knows(self, container: Container) -> Bool {
  container.node < @written_parts.size and @written_parts[container.node] == container.parts
}

// Whether nodes were only added since `before`, and each of them is finished or waits to be.
spec fn Linker.has_grown_from(self, before: Linker) -> Bool {
  before.nodes.size <= @nodes.size
    and before.written_parts.size <= @written_parts.size
    and every at, node in before.nodes { @nodes[at] == node }
    and every at, parts in before.written_parts { @written_parts[at] == parts }
    and before.unfinished.size <= @unfinished.size
    and every at, container in before.unfinished { @unfinished[at].node == container.node }
    and every at in before.nodes.size..@nodes.size { @is_finished(at) or @is_waiting(at) }
}

spec fn Linker.defines(self, definition: Definition) -> Bool {
  root = @roots.get(definition.name) else return false
  if not definition.is_distinct { return @stands_for(root, definition.body) }

  root < @nodes.size
    and root < @written_parts.size
    and @nodes[root].head == :distinct(definition.name)
    and @written_parts[root] == [definition.body]
}

// Whether the nodes and names of `before` still mean what they did.
spec fn Linker.keeps(self, before: Linker) -> Bool {
  before.nodes.size <= @nodes.size
    and before.written_parts.size <= @written_parts.size
    and every at, node in before.nodes { @nodes[at].head == node.head }
    and every at, parts in before.written_parts { @written_parts[at] == parts }
    and every name, root in before.roots { @roots.get(name) == root }
}

spec fn Linker.forgets_no_node(self) -> Bool {
  every at in 0..@nodes.size { @is_finished(at) or @is_waiting(at) }
}

proof fn finished_nodes_spell(linker: Linker, types: TypeGraph, at: Size, written: Type) {
  require types.nodes == linker.nodes, linker.stands_for(at, written)
  require every other in 0..linker.nodes.size { linker.is_finished(other) }

  claim spells(types, linker.roots, written, at)

  parts = types.nodes[at].parts
  match written {
    :named(_) | :primitive(_) | :limited(_, _) | :enum(_) => {}
    :nullable(inner) | :list(inner) | :limited_list(inner, _) | :map(inner) =>
      finished_nodes_spell(linker, types, parts[0], inner)
    :tuple(items) => {
      prove every position, item in items {
        spells(types, linker.roots, item, parts[position])
      } by {
        finished_nodes_spell(linker, types, parts[position], item)
      }
    }
    :record(fields) | :open_record(fields, _) => {
      if written is :open_record(_, rest) {
        finished_nodes_spell(linker, types, parts[parts.size - 1], rest)
      }

      prove every field in fields {
        every part in parts {
          if linker.stands_for(part, field.holds) { spells(types, linker.roots, field.holds, part) }
        }
      } by {
        finished_nodes_spell(linker, types, part, field.holds)
      }
    }
    :variant(cases) => {
      prove every case in cases {
        every part in parts {
          if linker.stands_for(part, case.holds) { spells(types, linker.roots, case.holds, part) }
        }
      } by {
        finished_nodes_spell(linker, types, part, case.holds)
      }
    }
  }
}
