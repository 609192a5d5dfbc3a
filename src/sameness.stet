// What it means for two types to have the same shape, however that's worked out. Only claims use
// this.

import ./linker { Linked }
import ./type_graph { TypeGraph, keeps_shape, keeps_shapes }

pub spec data Depth { levels: Int }

// Whether two nodes, which may be in different graphs, unroll into the same endless tree.
pub spec fn same_shape(left: TypeGraph, one: Int, right: TypeGraph, other: Int) -> Bool {
  opaque

  every depth: Depth { agree_down_to(depth.levels, left, one, right, other) }
}

pub spec fn agree_down_to(
  levels: Int,
  left: TypeGraph,
  one: Int,
  right: TypeGraph,
  other: Int,
) -> Bool {
  decreases levels

  first = left.nodes.get(one) else return false
  second = right.nodes.get(other) else return false
  first.head == second.head
    and (levels <= 0 or every position, part in first.parts {
      agree_down_to(levels - 1, left, part, right, second.parts[position])
    })
}

// Whether a type in one schema has the shape of a type in another, or in the same one.
pub spec fn are_alike(left: Linked, one: Str, right: Linked, other: Str) -> Bool {
  left.roots.get(one) is some(root)
    and right.roots.get(other) is some(twin)
    and same_shape(left.graph, root, right.graph, twin)
}

// Whether each node has its own shape, and no other node has it.
pub spec fn has_no_twins(graph: TypeGraph) -> Bool {
  every one in 0..graph.nodes.size {
    every other in 0..graph.nodes.size { same_shape(graph, one, graph, other) == (one == other) }
  }
}

// Whether nodes of one shape always get one number.
pub spec fn joins_all_alike(graph: TypeGraph, number_of: [Size]) -> Bool {
  number_of.size == graph.nodes.size and every one in 0..number_of.size {
    every other in 0..number_of.size {
      if same_shape(graph, one, graph, other) { number_of[one] == number_of[other] }
    }
  }
}

pub proof fn same_shape_unrolls(left: TypeGraph, one: Int, right: TypeGraph, other: Int) {
  require same_shape(left, one, right, other)

  claim 0 <= one < left.nodes.size and 0 <= other < right.nodes.size
  claim left.nodes[one].head == right.nodes[other].head
  claim every position, part in left.nodes[one].parts {
    same_shape(left, part, right, right.nodes[other].parts[position])
  }

  agree_at(Depth { levels: 0 }, left, one, right, other)
  prove every position, part in left.nodes[one].parts {
    every depth: Depth {
      agree_down_to(depth.levels, left, part, right, right.nodes[other].parts[position])
    }
  } by {
    agree_at(Depth { levels: max(depth.levels, 0) + 1 }, left, one, right, other)
  }
}

proof fn agree_at(depth: Depth, left: TypeGraph, one: Int, right: TypeGraph, other: Int) {
  require same_shape(left, one, right, other)

  claim agree_down_to(depth.levels, left, one, right, other)
}

pub proof fn image_has_the_same_shape(
  source: TypeGraph,
  image: [Size],
  target: TypeGraph,
  at: Int,
) {
  require keeps_shapes(source, image, target), 0 <= at < source.nodes.size

  claim same_shape(source, at, target, image[at])

  prove every depth: Depth { agree_down_to(depth.levels, source, at, target, image[at]) } by {
    image_agrees(depth.levels, source, image, target, at)
  }
}

proof fn image_agrees(levels: Int, source: TypeGraph, image: [Size], target: TypeGraph, at: Int) {
  require keeps_shapes(source, image, target), 0 <= at < source.nodes.size
  decreases levels

  claim agree_down_to(levels, source, at, target, image[at])

  if levels > 0 {
    prove every part in source.nodes[at].parts {
      agree_down_to(levels - 1, source, part, target, image[part])
    } by {
      image_agrees(levels - 1, source, image, target, part)
    }
  }
}

// If two nodes have one shape, any third node has the shape of both or of neither.
pub proof fn same_shape_carries_over(
  left: TypeGraph,
  one: Int,
  right: TypeGraph,
  other: Int,
  third: TypeGraph,
  at: Int,
) {
  require same_shape(left, one, right, other)

  claim same_shape(left, one, third, at) == same_shape(right, other, third, at)
  claim same_shape(third, at, left, one) == same_shape(third, at, right, other)

  prove every depth: Depth {
    levels = depth.levels
    agree_down_to(levels, left, one, third, at) == agree_down_to(levels, right, other, third, at)
      and agree_down_to(levels, third, at, left, one)
        == agree_down_to(levels, third, at, right, other)
  } by {
    agreement_carries_over(depth.levels, left, one, right, other, third, at)
  }
}

proof fn agreement_carries_over(
  levels: Int,
  left: TypeGraph,
  one: Int,
  right: TypeGraph,
  other: Int,
  third: TypeGraph,
  at: Int,
) {
  require agree_down_to(levels, left, one, right, other)
  decreases levels

  claim agree_down_to(levels, left, one, third, at)
    == agree_down_to(levels, right, other, third, at)
  claim agree_down_to(levels, third, at, left, one)
    == agree_down_to(levels, third, at, right, other)

  if levels > 0 and third.nodes.get(at) is some(node) and node.head == left.nodes[one].head {
    twins = right.nodes[other].parts
    prove every position, part in left.nodes[one].parts {
      inner = node.parts[position]
      agree_down_to(levels - 1, left, part, third, inner)
          == agree_down_to(levels - 1, right, twins[position], third, inner)
        and agree_down_to(levels - 1, third, inner, left, part)
          == agree_down_to(levels - 1, third, inner, right, twins[position])
    } by {
      agreement_carries_over(
        levels - 1,
        left,
        part,
        right,
        twins[position],
        third,
        node.parts[position],
      )
    }
  }
}

// Two nodes compare as any two others of their shapes do.
pub proof fn twins_compare_the_same(
  left: TypeGraph,
  one: Int,
  other: Int,
  right: TypeGraph,
  one_twin: Int,
  other_twin: Int,
) {
  require same_shape(left, one, right, one_twin), same_shape(left, other, right, other_twin)

  claim same_shape(left, one, left, other) == same_shape(right, one_twin, right, other_twin)

  same_shape_carries_over(left, one, right, one_twin, left, other)
  same_shape_carries_over(left, other, right, other_twin, right, one_twin)
}

// Nodes with one image have one shape.
pub proof fn one_image_is_one_shape(
  left: TypeGraph,
  left_image: [Size],
  one: Int,
  right: TypeGraph,
  right_image: [Size],
  other: Int,
  target: TypeGraph,
) {
  require keeps_shapes(left, left_image, target), 0 <= one < left.nodes.size
  require keeps_shapes(right, right_image, target), 0 <= other < right.nodes.size
  require left_image[one] == right_image[other]

  claim same_shape(left, one, right, other)

  image_has_the_same_shape(left, left_image, target, one)
  image_has_the_same_shape(right, right_image, target, other)  // Both have the image's shape.
  same_shape_carries_over(right, other, target, right_image[other], left, one)
}
