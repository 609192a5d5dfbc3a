// Checks the outcome of a merge, so that no mistake in it can change what a type accepts.

import json { Tree }
import ./linker { Linked }
import ./refinement { Shapes }
import ./sameness { are_alike, one_image_is_one_shape }
import ./type_graph { TypeGraph, check_image, keeps_shapes }
import ./values { admits, image_admits_the_same }

// Whether every old name leads to a new type that accepts the same values.
pub spec fn keeps_values(before: Linked, renames: Map<Text, Text>, after: Linked) -> Bool {
  every name, root in before.roots {
    renames.get(name) is some(new_name)
      and after.roots.get(new_name) is some(new_root)
      and every value: Tree {
        admits(before.graph, root, value) == admits(after.graph, new_root, value)
      }
  }
}

// Returns true if every old name leads to a new type of the same shape.
pub fn check_merge(
  before: Linked,
  renames: Map<Text, Text>,
  after: Linked,
  shapes: Shapes,
) -> Bool {
  proved require keeps_shapes(after.graph, shapes.shape_of, shapes.graph)
  claim if result { keeps_values(before, renames, after) }
  claim if result {
    every name, _ in before.roots {
      renames.get(name) is some(new_name) and are_alike(before, name, after, new_name)
    }
  }

  var seeds = List<(Size, Size)>()
  for name, root in before.roots {
    seeds.push((root, new_shape(name, renames, after, shapes) else return false))
  }

  image = spread(before.graph, seeds, shapes.graph) else return false
  if not check_image(before.graph, image, shapes.graph) { return false }
  if not before.roots.all((name, root) => new_shape(name, renames, after, shapes) == image[root]) {
    return false
  }

  // Each old type accepts what its shape in the new schema does.
  prove every _, root in before.roots {
    every value: Tree {
      admits(before.graph, root, value) == admits(shapes.graph, image[root], value)
    }
  } by {
    image_admits_the_same(before.graph, image, shapes.graph, root, value)
  }

  // So does each new type.
  prove every _, root in after.roots {
    every value: Tree {
      admits(after.graph, root, value) == admits(shapes.graph, shapes.shape_of[root], value)
    }
  } by {
    image_admits_the_same(after.graph, shapes.shape_of, shapes.graph, root, value)
  }

  prove every name, _ in before.roots { are_alike(before, name, after, renames[name]) } by {
    root = before.roots[name]
    twin = after.roots[renames[name]]
    one_image_is_one_shape(
      before.graph, image, root, after.graph, shapes.shape_of, twin, shapes.graph,
    )
  }

  true
}

fn new_shape(name: Str, renames: Map<Text, Text>, after: Linked, shapes: Shapes) -> Size? {
  shapes.shape_of[try after.roots.get(try renames.get(name))]
}

// Proposes an image for every node, from pairs of a node and its image, by following the parts of
// both. Returns none if they don't line up.
fn spread(source: TypeGraph, take pending: List<(Size, Size)>, target: TypeGraph) -> List<Size>? {
  var image = List<Size?>.filled(source.nodes.size, none)
  while pending.pop() is some((at, twin)) {
    if image[at] is not none { continue }
    image[at] = twin
    parts = source.nodes[at].parts
    for position, part in parts {
      pending.push((part, try target.nodes[twin].parts.get(position)))
    }
  }

  // A node that wasn't reached leaves the image too short to pass a check.
  image.filter_map(twin => twin)
}
