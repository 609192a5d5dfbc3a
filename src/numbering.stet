// Numbers the shapes that a type reaches, in a way that depends on nothing but its own shape.

import ./sameness { has_no_twins, same_shape, same_shape_unrolls, twins_compare_the_same }
import ./type_graph { Head, TypeGraph }

// A part is a position in the list that `numbered_from` returns.
pub data Numbered { head: read Head, parts: List<Size> }

// Returns the root and all that it reaches, breadth first.
pub fn numbered_from(shapes: read TypeGraph, root: Size) -> List<Numbered> {
  claim is_numbering(shapes, root, result)

  var met = Map<Size, Size>(), numbered = List<Numbered>()
  _ = met.position_or_insert(root, 0)
  while numbered.size < met.size {
    invariant numbered.size <= met.size and met.keys() == met_after(shapes, root, numbered.size)
    invariant every at, shape in numbered { is_copy(shapes, met.keys(), at, shape) }

    node = shapes.nodes[met.key_at(numbered.size)]
    spec before = met.keys()
    var parts = List<Size>()
    for done, part in node.parts {
      invariant met.keys() == with_new(before, node.parts[..done]) and parts.size == done
      invariant every position, number in parts { met.keys().get(number) == node.parts[position] }

      parts.push(met.position_or_insert(part, 0))
    }

    numbered.push(Numbered { head: node.head, parts })
  }

  numbered
}

pub spec fn is_numbering(shapes: TypeGraph, root: Size, numbered: [Numbered]) -> Bool {
  met = met_after(shapes, root, numbered.size)
  met.size == numbered.size
    and met.all_distinct(at => at)
    and every at, shape in numbered { is_copy(shapes, met, at, shape) }
}

pub spec fn is_copy(shapes: TypeGraph, met: [Size], at: Int, shape: Numbered) -> Bool {
  met.get(at) is some(original)
    and shapes.nodes.get(original) is some(node)
    and shape.head == node.head
    and shape.parts.size == node.parts.size
    and every position, number in shape.parts { met.get(number) == node.parts[position] }
}

// The nodes that a breadth-first search has met, once it has visited some of them.
pub spec fn met_after(shapes: TypeGraph, root: Size, visits: Int) -> [Size] {
  claim result.size > 0 and result[0] == root

  if visits <= 0 { return [root] }
  met = met_after(shapes, root, visits - 1)
  at = met.get(visits - 1) else return met
  node = shapes.nodes.get(at) else return met
  with_new(met, node.parts)
}

pub spec fn with_new(met: [Size], parts: [Size]) -> [Size] {
  claim met.is_prefix_of(result)

  last = parts.last() else return met
  before = with_new(met, parts[..parts.size - 1])
  if before.has(last) { before } else { before + [last] }
}

pub proof fn one_shape_has_one_numbering(
  left: TypeGraph,
  one: Size,
  ours: [Numbered],
  right: TypeGraph,
  other: Size,
  theirs: [Numbered],
) {
  require has_no_twins(left), has_no_twins(right), same_shape(left, one, right, other)
  require is_numbering(left, one, ours), is_numbering(right, other, theirs)

  claim ours == theirs

  visits = max(ours.size, theirs.size)
  search_stays_ended(left, one, ours.size, visits)
  search_stays_ended(right, other, theirs.size, visits)
  searches_keep_step(left, one, right, other, visits)
  met = met_after(left, one, visits)
  twins = met_after(right, other, visits)
  prove every at, shape in ours { shape == theirs[at] } by {
    same_shape_unrolls(left, met[at], right, twins[at])
    prove every position, number in shape.parts { number == theirs[at].parts[position] } by {
      their_number = theirs[at].parts[position]
      one_twin_each(
        left,
        met[number],
        met[their_number],
        right,
        twins[their_number],
        twins[their_number],
      )
    }
  }
}

proof fn search_stays_ended(shapes: TypeGraph, root: Size, end: Int, visits: Int) {
  require 0 <= end <= visits, met_after(shapes, root, end).size == end

  claim met_after(shapes, root, visits) == met_after(shapes, root, end)

  if visits > end { search_stays_ended(shapes, root, end, visits - 1) }
}

spec fn in_step(left: TypeGraph, ours: [Size], right: TypeGraph, theirs: [Size]) -> Bool {
  ours.size == theirs.size and every at, node in ours { same_shape(left, node, right, theirs[at]) }
}

proof fn searches_keep_step(
  left: TypeGraph,
  one: Size,
  right: TypeGraph,
  other: Size,
  visits: Int,
) {
  require has_no_twins(left), has_no_twins(right), same_shape(left, one, right, other)

  claim in_step(left, met_after(left, one, visits), right, met_after(right, other, visits))

  if visits > 0 {
    searches_keep_step(left, one, right, other, visits - 1)
    ours = met_after(left, one, visits - 1)
    theirs = met_after(right, other, visits - 1)
    if ours.get(visits - 1) is some(at) {
      twin = theirs[visits - 1]
      same_shape_unrolls(left, at, right, twin)
      additions_keep_step(left, ours, left.nodes[at].parts, right, theirs, right.nodes[twin].parts)
    }
  }
}

proof fn additions_keep_step(
  left: TypeGraph,
  ours: [Size],
  our_parts: [Size],
  right: TypeGraph,
  theirs: [Size],
  their_parts: [Size],
) {
  require has_no_twins(left), has_no_twins(right)
  require in_step(left, ours, right, theirs), in_step(left, our_parts, right, their_parts)

  claim in_step(left, with_new(ours, our_parts), right, with_new(theirs, their_parts))

  if our_parts.size > 0 {
    last = our_parts.size - 1
    additions_keep_step(left, ours, our_parts[..last], right, theirs, their_parts[..last])
    met = with_new(ours, our_parts[..last])
    twins = with_new(theirs, their_parts[..last])
    prove every at, node in met {
      (node == our_parts[last]) == (twins[at] == their_parts[last])
    } by {
      one_twin_each(left, node, our_parts[last], right, twins[at], their_parts[last])
    }
  }
}

proof fn one_twin_each(
  left: TypeGraph,
  one: Size,
  other: Size,
  right: TypeGraph,
  one_twin: Size,
  other_twin: Size,
) {
  require has_no_twins(left), has_no_twins(right)
  require same_shape(left, one, right, one_twin), same_shape(left, other, right, other_twin)

  claim (one == other) == (one_twin == other_twin)

  twins_compare_the_same(left, one, other, right, one_twin, other_twin)
}
