// What it means for a graph to say just what some definitions do. Only claims use this.

import ./syntax { Definition, Limit, Type }
import ./type_graph { TypeGraph }

// Whether each name has one definition and one root, and the root is the type that was written.
pub spec fn spells_all(
  graph: TypeGraph,
  roots: Map<Text, Size>,
  definitions: [Definition],
) -> Bool {
  definitions.all_distinct(definition => definition.name)
    and every name, _ in roots {
      any definition in definitions { definition.name == name }
    }
    and every definition in definitions { spells_definition(graph, roots, definition) }
    and graph.is_sorted()
    and graph.has_each_distinct_type_once()
}

pub spec fn spells_definition(
  graph: TypeGraph,
  roots: Map<Text, Size>,
  definition: Definition,
) -> Bool {
  root = roots.get(definition.name) else return false
  node = graph.nodes.get(root) else return false
  if definition.is_distinct {
    node.head is :distinct(name)
      and name == definition.name
      and spells(graph, roots, definition.body, node.parts[0])
  } else {
    spells(graph, roots, definition.body, root)
  }
}

// Whether a node is the written type, with nothing lost or added but the order of its members.
pub spec fn spells(graph: TypeGraph, roots: Map<Text, Size>, written: Type, at: Size) -> Bool {
  node = graph.nodes.get(at) else return false
  match written {
    :named(name) => roots.get(name) == at
    :primitive(primitive) => node.head == :primitive(primitive, [])
    :limited(primitive, limits) =>
      node.head is :primitive(kind, kept) and kind == primitive and are_same_limits(limits, kept)
    :enum(choices) => node.head is :enum(names)
      and every choice in choices { names.has(choice) }
      and every name in names { choices.has(name) }
    :nullable(inner) => node.head is :nullable and spells(graph, roots, inner, node.parts[0])
    :list(inner) => node.head == :list([]) and spells(graph, roots, inner, node.parts[0])
    :limited_list(inner, limits) => node.head is :list(kept)
      and are_same_limits(limits, kept)
      and spells(graph, roots, inner, node.parts[0])
    :map(inner) => node.head is :map and spells(graph, roots, inner, node.parts[0])
    :tuple(items) => node.head is :tuple(size)
      and size == items.size
      and every position, item in items { spells(graph, roots, item, node.parts[position]) }
    :record(fields) => node.head is :record(labels)
      and every label in labels {
        any field in fields { field.name == label.name }
      }
      and every field in fields {
        any position, label in labels {
          label.name == field.name
            and label.is_optional == field.is_optional
            and spells(graph, roots, field.holds, node.parts[position])
        }
      }
    :open_record(fields, rest) if fields.is_empty() =>
      node.head is :map and spells(graph, roots, rest, node.parts[0])
    :open_record(fields, rest) => node.head is :open_record(labels)
      and spells(graph, roots, rest, node.parts[labels.size])
      and every label in labels {
        any field in fields { field.name == label.name }
      }
      and every field in fields {
        any position, label in labels {
          label.name == field.name
            and label.is_optional == field.is_optional
            and spells(graph, roots, field.holds, node.parts[position])
        }
      }
    :variant(cases) => node.head is :variant(names)
      and every name in names {
        any case in cases { case.name == name }
      }
      and every case in cases {
        any position, name in names {
          name == case.name and spells(graph, roots, case.holds, node.parts[position])
        }
      }
  }
}

pub spec fn are_same_limits(written: [Limit], kept: [Limit]) -> Bool {
  every limit in written { kept.has(limit) } and every limit in kept { written.has(limit) }
}
