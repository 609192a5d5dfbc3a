// The laws of canonical text, whose proofs need to see inside a schema.

part of dupetypes

pub proof fn one_shape_has_one_text(left: Schema, one: Text, right: Schema, other: Text) {
  require left.is_like(one, right, other)

  claim if left.canonical_text(one) returns ours {
    if right.canonical_text(other) returns theirs { ours == theirs }
  }

  shapes_compare_as_names_do(left, one, right, other)
  shape = left.shape_named(one)
  twin = right.shape_named(other)
  if numbering.numbered_from(left.shapes.graph, shape) returns ours {
    if numbering.numbered_from(right.shapes.graph, twin) returns theirs {
      numbering.one_shape_has_one_numbering(
        left.shapes.graph, shape, ours, right.shapes.graph, twin, theirs,
      )
    }
  }
}

// That different definitions are printed differently is only tested.
pub proof fn other_shapes_have_other_definitions(
  left: Schema,
  one: Text,
  right: Schema,
  other: Text,
) {
  require left.has(one), right.has(other), not left.is_like(one, right, other)

  claim if left.canonical_definitions(one) returns ours {
    if right.canonical_definitions(other) returns theirs { ours != theirs }
  }

  shapes_compare_as_names_do(left, one, right, other)
  shape = left.shape_named(one)
  twin = right.shape_named(other)
  if numbering.numbered_from(left.shapes.graph, shape) returns ours {
    if numbering.numbered_from(right.shapes.graph, twin) returns theirs {
      prove every definitions: List<Definition> {
        not (canonical.can_be_read_from(ours, definitions)
          and canonical.can_be_read_from(theirs, definitions))
      } by {
        if canonical.can_be_read_from(ours, definitions)
            and canonical.can_be_read_from(theirs, definitions) {
          canonical.definitions_have_one_shape(
            definitions, left.shapes.graph, shape, ours, right.shapes.graph, twin, theirs,
          )
        }
      }
    }
  }
}

proof fn shapes_compare_as_names_do(left: Schema, one: Text, right: Schema, other: Text) {
  require left.linked.roots.has(one), right.linked.roots.has(other)

  claim left.is_like(one, right, other) == sameness.same_shape(
    left.shapes.graph,
    left.shape_named(one),
    right.shapes.graph,
    right.shape_named(other),
  )

  root = left.linked.roots[one]
  twin = right.linked.roots[other]
  sameness.image_has_the_same_shape(
    left.linked.graph, left.shapes.shape_of, left.shapes.graph, root,
  )
  sameness.image_has_the_same_shape(
    right.linked.graph, right.shapes.shape_of, right.shapes.graph, twin,
  )
  sameness.same_shape_carries_over(
    left.linked.graph,
    root,
    left.shapes.graph,
    left.shape_named(one),
    right.linked.graph,
    twin,
  )
  sameness.same_shape_carries_over(
    right.linked.graph,
    twin,
    right.shapes.graph,
    right.shape_named(other),
    left.shapes.graph,
    left.shape_named(one),
  )
}
