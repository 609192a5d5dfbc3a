// Why two shapes never get the same definitions: each can be read back from them.

part of canonical

// Whether a written type is the shape at `at`, given the names that some shapes have.
spec fn is_written(shapes: [Numbered], names: Map<Size, Text>, at: Size, written: Type) -> Bool {
  Numbered { head, parts } = shapes.get(at) else return false
  parts.size == head.part_count() and match written {
    :named(name) => names.get(at) == name
    :primitive(primitive) => head == :primitive(primitive, [])
    :limited(primitive, limits) => head == :primitive(primitive, limits)
    :enum(choices) => head == :enum(choices)
    :nullable(inner) => head is :nullable and is_written(shapes, names, parts[0], inner)
    :list(inner) => head == :list([]) and is_written(shapes, names, parts[0], inner)
    :limited_list(inner, limits) =>
      head == :list(limits) and is_written(shapes, names, parts[0], inner)
    :map(inner) => head is :map and is_written(shapes, names, parts[0], inner)
    :tuple(items) => head is :tuple(size)
      and size == items.size
      and every position, item in items { is_written(shapes, names, parts[position], item) }
    :record(fields) => head is :record(labels)
      and labels.size == fields.size
      and every position, field in fields {
        labels[position].name == field.name
          and labels[position].is_optional == field.is_optional
          and is_written(shapes, names, parts[position], field.holds)
      }
    :open_record(fields, rest) => head is :open_record(labels)
      and labels.size == fields.size
      and is_written(shapes, names, parts[labels.size], rest)
      and every position, field in fields {
        labels[position].name == field.name
          and labels[position].is_optional == field.is_optional
          and is_written(shapes, names, parts[position], field.holds)
      }
    :variant(cases) => head is :variant(labels)
      and labels.size == cases.size
      and every position, case in cases {
        labels[position] == case.name and is_written(shapes, names, parts[position], case.holds)
      }
  }
}

spec fn is_body(shapes: [Numbered], names: Map<Size, Text>, at: Size, body: Type) -> Bool {
  shape = shapes.get(at) else return false
  if shape.head is :distinct(_) {
    shape.parts is [part] and is_written(shapes, names, part, body)
  } else {
    body is not :named(_) and is_written(shapes, names, at, body)
  }
}

spec fn is_defined(
  shapes: [Numbered],
  names: Map<Size, Text>,
  at: Size,
  definition: Definition,
) -> Bool {
  shape = shapes.get(at) else return false
  names.get(at) == definition.name
    and definition.is_distinct == (shape.head is :distinct(_))
    and (if shape.head is :distinct(name) { name == definition.name })
    and is_body(shapes, names, at, definition.body)
}

// Whether each shape that has a name has one definition, and the first is the root's.
spec fn are_defined(shapes: [Numbered], names: Map<Size, Text>, definitions: [Definition]) -> Bool {
  definitions.size == names.size
    and definitions.size > 0
    and names.keys()[0] == 0
    and definitions.all_distinct(definition => definition.name)
    and every index, at in names.keys() { is_defined(shapes, names, at, definitions[index]) }
}

pub spec fn can_be_read_from(shapes: [Numbered], definitions: [Definition]) -> Bool {
  any names: Map<Size, Text> { are_defined(shapes, names, definitions) }
}

spec fn includes(names: Map<Size, Text>, earlier: Map<Size, Text>) -> Bool {
  every at, name in earlier { names.get(at) == name }
}

pub spec fn is_writable(shapes: [Numbered]) -> Bool {
  every at, shape in shapes {
    shape.parts.size == shape.head.part_count() and every other, twin in shapes {
      if shape.head is :distinct(_) and shape.head == twin.head { at == other }
    }
  }
}

// Whether no two shapes have one name, and no name that's yet to be given is in use.
spec fn Writer.is_sound(self) -> Bool {
  is_writable(@shapes)
    and @next_number >= 0
    and every shape in @shapes {
      if shape.head is :distinct(name) { @distinct_names.has(name) }
    }
    and every at, name in @names {
      at < @shapes.size and match @shapes[at].head {
        :distinct(own_name) => name == own_name
        else => not @distinct_names.has(name) and is_made_up(name, @next_number)
      }
    }
    and every at, name in @names {
      every other, other_name in @names { name != other_name or at == other }
    }
}

spec fn is_made_up(name: Str, limit: Int) -> Bool {
  name.size > 0 and parsed_int(name.bytes[1..]) is some(number) and number < limit
}

// Whether it has only given more names since `before`.
spec fn Writer.follows(self, before: Writer) -> Bool {
  @shapes == before.shapes
    and before.names.keys().is_prefix_of(@names.keys())
    and includes(@names, before.names)
}

// A graph, its numbering from some root, and the names that went into some definitions.
spec data Reading {
  graph: TypeGraph,
  met: List<Size>,
  shapes: List<Numbered>,
  names: Map<Size, Text>,
}

spec fn Reading.gives(self, definitions: [Definition]) -> Bool {
  are_defined(@shapes, @names, definitions)
    and @met.size == @shapes.size
    and every at, shape in @shapes { is_copy(@graph, @met, at, shape) }
}

spec fn inner_type(written: Type, position: Int) -> Type {
  match written {
    :nullable(inner) | :list(inner) | :limited_list(inner, _) | :map(inner) => inner
    :tuple(items) if items.get(position) is some(item) => item
    :record(fields) | :open_record(fields, _) if fields.get(position) is some(field) => field.holds
    :open_record(_, rest) => rest
    :variant(cases) if cases.get(position) is some(case) => case.holds
    else => written
  }
}

proof fn readings_agree(
  levels: Int,
  definitions: [Definition],
  written: Type,
  left: Reading,
  one: Size,
  right: Reading,
  other: Size,
) {
  require levels >= 0, left.gives(definitions), right.gives(definitions)
  require is_written(left.shapes, left.names, one, written)
  require is_written(right.shapes, right.names, other, written)
  decreases (levels, Int(written is :named(_)))

  claim agree_down_to(levels, left.graph, left.met[one], right.graph, right.met[other])

  ours = left.shapes[one]
  theirs = right.shapes[other]
  if written is :named(name) {
    index = left.names.keys().find(one) else 0
    prove right.names.keys().find(other) == index  // One name has one definition.
    definition = definitions[index]
    prove is_defined(left.shapes, left.names, one, definition)
    prove is_defined(right.shapes, right.names, other, definition)  // It defines both shapes.
    if not definition.is_distinct {
      readings_agree(levels, definitions, definition.body, left, one, right, other)
    } else if levels > 0 {
      readings_agree(
        levels - 1,
        definitions,
        definition.body,
        left,
        ours.parts[0],
        right,
        theirs.parts[0],
      )
    }
  } else {
    prove ours.head == theirs.head  // The written type gives the whole head.
    if levels > 0 {
      prove every position, part in ours.parts {
        agree_down_to(
          levels - 1,
          left.graph,
          left.met[part],
          right.graph,
          right.met[theirs.parts[position]],
        )
      } by {
        inner = inner_type(written, position)
        readings_agree(levels - 1, definitions, inner, left, part, right, theirs.parts[position])
      }
    }
  }
}

pub proof fn definitions_have_one_shape(
  definitions: [Definition],
  left: TypeGraph,
  one: Size,
  ours: [Numbered],
  right: TypeGraph,
  other: Size,
  theirs: [Numbered],
) {
  require is_numbering(left, one, ours), can_be_read_from(ours, definitions)
  require is_numbering(right, other, theirs), can_be_read_from(theirs, definitions)

  claim same_shape(left, one, right, other)

  prove every our_names: Map<Size, Text> {
    every their_names: Map<Size, Text> {
      every depth: Depth {
        if are_defined(ours, our_names, definitions)
            and are_defined(theirs, their_names, definitions) {
          agree_down_to(depth.levels, left, one, right, other)
        }
      }
    }
  } by {
    first = Reading {
      graph: left,
      met: met_after(left, one, ours.size),
      shapes: ours,
      names: our_names,
    }

    second = Reading {
      graph: right,
      met: met_after(right, other, theirs.size),
      shapes: theirs,
      names: their_names,
    }

    readings_agree(
      max(depth.levels, 0),
      definitions,
      :named(definitions[0].name),
      first,
      0,
      second,
      0,
    )
  }
}
