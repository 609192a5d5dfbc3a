// What `accepts` needs to know about each node, worked out once, so that the time it takes to check
// a value doesn't grow with the schema.

import json { Tree }
import ./type_graph { Head, TypeGraph }
import ./values { admits }

pub data Shortcut {
  // The first node that isn't a wrapper, and whether a nullable one comes before it.
  core: Size,
  is_nullable: Bool = false,
  // The positions of a record's required fields.
  required: List<Size> = [],
}

pub spec fn are_those_of(graph: TypeGraph, shortcuts: [Shortcut]) -> Bool {
  shortcuts.size == graph.nodes.size
    and every at, shortcut in shortcuts { is_that_of(graph, at, shortcut) }
}

spec fn is_that_of(graph: TypeGraph, at: Int, shortcut: Shortcut) -> Bool {
  graph.nodes.get(at) is some(node)
    and graph.nodes.get(shortcut.core) is some(core)
    and not core.head.is_wrapper()
    and lists_required(node.head, shortcut.required)
    and every value: Tree {
      admits(graph, at, value)
        == ((shortcut.is_nullable and value is :null) or admits(graph, shortcut.core, value))
    }
}

pub spec fn lists_required(head: Head, positions: [Size]) -> Bool {
  :record(labels) | :open_record(labels) = head else return true
  every at in positions { at < labels.size and not labels[at].is_optional }
    and every at, label in labels { label.is_optional or positions.has(at) }
}

pub fn shortcuts_of(graph: TypeGraph) -> List<Shortcut> {
  claim are_those_of(graph, result)

  var shortcuts = List<Shortcut>()
  for at, node in graph.nodes {
    invariant shortcuts.size == at

    if node.head.is_wrapper() {
      inner = shortcuts[node.parts[0]]
      is_nullable = inner.is_nullable or node.head is :nullable
      shortcuts.push(Shortcut { core: inner.core, is_nullable })
    } else {
      shortcuts.push(Shortcut { core: at, required: required_positions(node.head) })
    }
  }

  shortcuts
}

fn required_positions(head: Head) -> List<Size> {
  claim lists_required(head, result)

  :record(labels) | :open_record(labels) = head else return []
  var positions = List<Size>()
  for at, label in labels {
    if not label.is_optional { positions.push(at) }
  }

  positions
}
