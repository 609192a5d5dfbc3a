// The README's table of which values each type accepts, in terms of types as they're written. Only
// claims use this.

import json { Tree }
import ./linker { Linked }
import ./spelling { spells, spells_all }
import ./syntax { Definition, Type }
import ./values { admits, primitive_admits }

// Only a name is looked up in the graph. It means whatever that definition's body does, as
// `definition_admits_its_body` shows.
pub spec fn allows(linked: Linked, written: Type, value: Tree) -> Bool {
  match written {
    :named(name) => linked.roots.get(name) is some(root) and admits(linked.graph, root, value)
    :primitive(primitive) => primitive_admits(primitive, value)
    :limited(primitive, _) => primitive_admits(primitive, value)
    :enum(choices) => value is :text(text) and choices.has(text)
    :nullable(inner) => value is :null or allows(linked, inner, value)
    :list(inner) | :limited_list(inner, _) => value is :list(items)
      and every item in items { allows(linked, inner, item) }
    :map(inner) => value is :object(members)
      and every member in members.values { allows(linked, inner, member) }
    :tuple(types) => value is :list(items)
      and items.size == types.size
      and every index, inner in types { allows(linked, inner, items[index]) }
    :record(fields) => value is :object(members)
      and every field in fields { field.is_optional or members.names.has(field.name) }
      and every index, member in members.values {
        any field in fields {
          field.name == members.names[index] and allows(linked, field.holds, member)
        }
      }
    :open_record(fields, rest) => value is :object(members)
      and every field in fields { field.is_optional or members.names.has(field.name) }
      and every index, member in members.values {
        if any field in fields { field.name == members.names[index] } {
          any field in fields {
            field.name == members.names[index] and allows(linked, field.holds, member)
          }
        } else {
          allows(linked, rest, member)
        }
      }
    :variant(cases) => value is :object(members) and members.names.size == 1 and any case in cases {
      case.name == members.names[0] and allows(linked, case.holds, members.values[0])
    }
  }
}

pub proof fn definition_admits_its_body(
  linked: Linked,
  definitions: [Definition],
  definition: Definition,
  value: Tree,
) {
  require spells_all(linked.graph, linked.roots, definitions), definitions.has(definition)

  claim allows(linked, :named(definition.name), value) == allows(linked, definition.body, value)

  root = linked.roots[definition.name]
  body = if definition.is_distinct { linked.graph.nodes[root].parts[0] } else { root }
  node_admits_its_type(linked, definition.body, body, value)
}

proof fn node_admits_its_type(linked: Linked, written: Type, at: Size, value: Tree) {
  require linked.graph.is_sorted(), spells(linked.graph, linked.roots, written, at)

  claim admits(linked.graph, at, value) == allows(linked, written, value)

  Linked { graph, roots } = linked
  parts = graph.nodes[at].parts
  match written {
    :named(_) | :primitive(_) | :limited(_, _) | :enum(_) => {}
    :nullable(inner) => node_admits_its_type(linked, inner, parts[0], value)
    :list(inner) | :limited_list(inner, _) | :map(inner) => {
      prove every item: Tree { admits(graph, parts[0], item) == allows(linked, inner, item) } by {
        node_admits_its_type(linked, inner, parts[0], item)
      }
    }
    :tuple(types) => {
      prove every index, inner in types {
        every item: Tree {
          admits(graph, parts[index], item) == allows(linked, inner, item)
        }
      } by {
        node_admits_its_type(linked, inner, parts[index], item)
      }
    }
    :record(fields) | :open_record(fields, _) => if value is :object(members) {
      if written is :open_record(_, rest) {
        last = parts[parts.size - 1]
        prove every member in members.values {
          admits(graph, last, member) == allows(linked, rest, member)
        } by {
          node_admits_its_type(linked, rest, last, member)
        }
      }

      prove every field in fields {
        every part in parts {
          every member in members.values {
            if spells(graph, roots, field.holds, part) {
              admits(graph, part, member) == allows(linked, field.holds, member)
            }
          }
        }
      } by {
        node_admits_its_type(linked, field.holds, part, member)
      }
    }
    :variant(cases) => if value is :object(members) and members.values is [member] {
      prove every case in cases {
        every part in parts {
          if spells(graph, roots, case.holds, part) {
            admits(graph, part, member) == allows(linked, case.holds, member)
          }
        }
      } by {
        node_admits_its_type(linked, case.holds, part, member)
      }
    }
  }
}
