// Which JSON values a type accepts.

import json { Fields, Tree }
import ./syntax { Primitive }
import ./type_graph { Head, Label, TypeGraph }

pub fn accepts(graph: TypeGraph, start: Size, value: Tree) -> Bool {
  var at = start
  while graph.nodes[at].head.is_wrapper() {
    if graph.nodes[at].head is :nullable and value is :null { return true }
    at = graph.nodes[at].parts[0]
  }

  node = graph.nodes[at]
  if not fits(node.head, value) { return false }

  match value {
    :list(items) => for index, item in items {
      if item_part(node.head, index) is some(part) and not accepts(graph, node.parts[part], item) {
        return false
      }
    }
    :object(members) => for index, name in members.names {
      if member_part(node.head, name) is some(part)
          and not accepts(graph, node.parts[part], members.values[index]) {
        return false
      }
    }
    :null | :bool(_) | :number(_) | :text(_) => {}
  }

  true
}

// Whether a value has the form that a head asks for, whatever the values inside it are.
fn fits(head: Head, value: Tree) -> Bool {
  match head {
    :primitive(primitive) => is_primitive(primitive, value)
    :enum(choices) => value is :text(text) and choices.has(text)
    :list => value is :list(_)
    :tuple(size) => value is :list(items) and items.size == size
    :map => value is :object(_)
    :variant(names) => value is :object(members) and members.names is [name] and names.has(name)
    :record(labels) => value is :object(members)
      and labels.all(label => label.is_optional or value.get(label.name) is not none)
      and labels.count(label => value.get(label.name) is not none) == members.names.size
    :distinct(_) | :nullable => true
  }
}

fn is_primitive(primitive: Primitive, value: Tree) -> Bool {
  match primitive {
    :any => true
    :null => value is :null
    :bool => value is :bool(_)
    :int => value is :number(number) and number.source.bytes.all(c => c == '-' or c.is_digit())
    :number => value is :number(_)
    :text => value is :text(_)
  }
}

// Returns the position of the part that an array's item has to match, if there is one.
fn item_part(head: Head, index: Size) -> Size? {
  match head {
    :list => 0
    :tuple(size) if index < size => index
    else => none
  }
}

// Returns the position of the part that an object's member has to match, if there is one.
fn member_part(head: Head, name: Str) -> Size? {
  if head is :map { 0 } else { head.position_of(name) }
}
