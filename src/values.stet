// Which JSON values a type accepts.

import json { Fields, Tree }
import ./shortcuts { Shortcut, are_those_of }
import ./syntax { Primitive }
import ./type_graph { Head, TypeGraph, keeps_shape, keeps_shapes }

// The meaning of a type, for claims. It must call nothing that `accepts` does, or one slip would
// change both.
pub spec fn admits(graph: TypeGraph, at: Int, value: Tree) -> Bool {
  decreases (value.weight(), at)

  node = graph.nodes.get(at) else return false
  match node.head {
    :primitive(primitive, _) => primitive_admits(primitive, value)
    :enum(choices) => value is :text(text) and choices.has(text)
    :distinct(_) => admits(graph, node.parts[0], value)
    :nullable => value is :null or admits(graph, node.parts[0], value)
    :list(_) => value is :list(items) and every item in items { admits(graph, node.parts[0], item) }
    :map => value is :object(members)
      and every member in members.values { admits(graph, node.parts[0], member) }
    :tuple(size) => value is :list(items)
      and items.size == size
      and every index, item in items { admits(graph, node.parts[index], item) }
    :record(labels) => value is :object(members)
      and every label in labels { label.is_optional or members.names.has(label.name) }
      and every index, member in members.values {
        any position, label in labels {
          label.name == members.names[index] and admits(graph, node.parts[position], member)
        }
      }
    :open_record(labels) => value is :object(members)
      and every label in labels { label.is_optional or members.names.has(label.name) }
      and every index, member in members.values {
        position = labels.find_where(label => label.name == members.names[index]) else labels.size
        admits(graph, node.parts[position], member)
      }
    :variant(names) => value is :object(members)
      and members.names.size == 1
      and any position, name in names {
        name == members.names[0] and admits(graph, node.parts[position], members.values[0])
      }
  }
}

pub spec fn primitive_admits(primitive: Primitive, value: Tree) -> Bool {
  primitive is :any or match value {
    :null => primitive is :null
    :bool(_) => primitive is :bool
    :text(_) => primitive is :text
    :number(number) => primitive is :number
      or (primitive is :int and every byte in number.source.bytes { byte is '-' | '0'..='9' })
    :list(_) | :object(_) => false
  }
}

// A type and its image accept the same values.
pub proof fn image_admits_the_same(
  source: TypeGraph,
  image: [Size],
  target: TypeGraph,
  at: Size,
  value: Tree,
) {
  require keeps_shapes(source, image, target), at < source.nodes.size
  decreases (value.weight(), at)

  claim admits(source, at, value) == admits(target, image[at], value)

  node = source.nodes[at]
  if node.head.is_wrapper() {
    image_admits_the_same(source, image, target, node.parts[0], value)
  } else if value is :list(items) {
    prove every item in items {
      every part in node.parts {
        admits(source, part, item) == admits(target, image[part], item)
      }
    } by {
      image_admits_the_same(source, image, target, part, item)
    }
  } else if value is :object(members) {
    prove every item in members.values {
      every part in node.parts {
        admits(source, part, item) == admits(target, image[part], item)
      }
    } by {
      image_admits_the_same(source, image, target, part, item)
    }
  }
}

pub fn accepts(graph: TypeGraph, known: [Shortcut], start: Size, value: Tree) -> Bool {
  proved require graph.is_sorted(), are_those_of(graph, known)
  claim result == admits(graph, start, value)

  if known[start].is_nullable and value is :null { return true }

  at = known[start].core
  node = graph.nodes[at]
  if node.head is :primitive(primitive, _) { return is_primitive(primitive, value) }
  if not fits(node.head, known[at].required, value) { return false }

  match value {
    :list(items) => for index, item in items {
      invariant every done in 0..index {
        item_part(node.head, done) is some(part) and admits(graph, node.parts[part], items[done])
      }

      part = item_part(node.head, index) else return false
      if not accepts(graph, known, node.parts[part], item) { return false }
    }
    :object(members) => for index, member in members.values {
      invariant every done in 0..index {
        member_part(node.head, members.names[done]) is some(part)
          and admits(graph, node.parts[part], members.values[done])
      }

      part = member_part(node.head, members.names[index]) else return false
      if not accepts(graph, known, node.parts[part], member) { return false }
    }
    :null | :bool(_) | :number(_) | :text(_) => {}
  }

  true
}

// Whether a value has the form that a head asks for, whatever its items or members are.
fn fits(head: Head, required: [Size], value: Tree) -> Bool {
  match head {
    :enum(choices) => value is :text(text) and has_choice(choices, text)
    :list(_) => value is :list(_)
    :tuple(size) => value is :list(items) and items.size == size
    :map => value is :object(_)
    :variant(_) => value is :object(members) and members.names.size == 1
    :record(labels) | :open_record(labels) =>
      value is :object(_) and required.all(position => value.get(labels[position].name) is not none)
    :primitive(_, _) | :distinct(_) | :nullable => true
  }
}

fn has_choice(sorted: [Text], text: Str) -> Bool {
  sorted.get(sorted.partition_point(choice => choice < text)) == text
}

fn is_primitive(primitive: Primitive, value: Tree) -> Bool {
  claim result == primitive_admits(primitive, value)

  match primitive {
    :any => true
    :null => value is :null
    :bool => value is :bool(_)
    :int => value is :number(number) and number.source.bytes.all(c => c == '-' or c.is_digit())
    :number => value is :number(_)
    :text => value is :text(_)
  }
}

// Returns the position of the part that an array's item has to match, if there is one.
fn item_part(head: Head, index: Size) -> Size? {
  match head {
    :list(_) => 0
    :tuple(size) if index < size => index
    else => none
  }
}

// Returns the position of the part that an object's member has to match, if there is one.
fn member_part(head: Head, name: Str) -> Size? {
  match head {
    :map => 0
    :open_record(labels) => head.position_of(name) else labels.size
    else => head.position_of(name)
  }
}
