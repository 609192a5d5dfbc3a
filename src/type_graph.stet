// Types as a graph, in which names have become edges and the order of fields is gone.

import ./syntax { Limit, Primitive }

pub data Label { name: Text, is_optional: Bool }

// All that a type says apart from the types inside it. Each list is sorted by name, so two types
// have the same shape if they have equal heads, and their parts have the same shapes in turn.
pub type Head =
  | primitive(Primitive, List<Limit>)
  | enum(List<Text>)
  | distinct(Text)
  | nullable
  | list(List<Limit>)
  | map
  | tuple(Size)
  | record(List<Label>)
  // Its last part is for the members that it doesn't list. One that lists none is a map instead.
  | open_record(List<Label>)
  | variant(List<Text>)

pub fn Head.part_count(self) -> Size {
  match self {
    :primitive(_, _) | :enum(_) => 0
    :distinct(_) | :nullable | :list(_) | :map => 1
    :tuple(size) => size
    :record(labels) => labels.size
    :open_record(labels) => labels.size + 1
    :variant(names) => names.size
  }
}

// Whether the members or limits are in order of their names, with none listed twice.
pub spec fn Head.is_sorted(self) -> Bool {
  match self {
    :record(labels) | :open_record(labels) => every j in 0..labels.size {
      every i in 0..j { labels[i].name < labels[j].name }
    }
    :enum(names) | :variant(names) => every j in 0..names.size {
      every i in 0..j { names[i] < names[j] }
    }
    :primitive(_, limits) | :list(limits) => every j in 0..limits.size {
      every i in 0..j { limits[i].name < limits[j].name }
    }
    else => true
  }
}

// Returns the position among the parts of a record's field or a variant's case.
pub fn Head.position_of(self, name: Str) -> Size? {
  claim if @is_sorted() and self is :record(labels) | :open_record(labels) {
    result == labels.find_where(label => label.name == name)
  }

  claim if @is_sorted() and self is :variant(names) { result == names.find_where(it => it == name) }

  match self {
    :record(labels) | :open_record(labels) => {
      at = labels.partition_point(label => label.name < name)
      if at < labels.size and labels[at].name == name { at } else { none }
    }
    :variant(names) => {
      at = names.partition_point(other => other < name)
      if at < names.size and names[at] == name { at } else { none }
    }
    else => none
  }
}

// A wrapper's part describes the same value as it does, and not a value inside that one.
pub fn Head.is_wrapper(self) -> Bool { self is :distinct(_) | :nullable }

// A part is the index of another node.
pub data Node { head: Head, parts: List<Size> } where parts.size == head.part_count()

// A wrapper comes after its part, so that unwrapping always ends.
pub data TypeGraph { nodes: List<Node> }
  where every at, node in nodes {
    every part in node.parts {
      part < if node.head.is_wrapper() { at } else { nodes.size }
    }
  }

pub spec fn TypeGraph.is_sorted(self) -> Bool {
  every node in @nodes { node.head.is_sorted() }
}

pub spec fn TypeGraph.has_each_distinct_type_once(self) -> Bool {
  every at, node in @nodes {
    every other, twin in @nodes {
      if node.head is :distinct(_) and node.head == twin.head { at == other }
    }
  }
}

// Whether `image` takes each node to one in `target` that has the same head, and whose parts are
// the images of its parts. If so, the two unroll into the same tree, so they have the same shape.
pub spec fn keeps_shapes(source: TypeGraph, image: [Size], target: TypeGraph) -> Bool {
  image.size == source.nodes.size
    and every at in 0..image.size { keeps_shape(source, image, target, at) }
}

pub spec fn keeps_shape(source: TypeGraph, image: [Size], target: TypeGraph, at: Int) -> Bool {
  0 <= at < source.nodes.size
    and image.size == source.nodes.size
    and image[at] < target.nodes.size
    and target.nodes[image[at]].head == source.nodes[at].head
    and every position, part in source.nodes[at].parts {
      target.nodes[image[at]].parts[position] == image[part]
    }
}

// Tests `keeps_shapes` in linear time, so that the code which proposes an image needn't be trusted.
pub fn check_image(source: TypeGraph, image: [Size], target: TypeGraph) -> Bool {
  claim result == keeps_shapes(source, image, target)

  if image.size != source.nodes.size { return false }
  for at, node in source.nodes {
    if image[at] >= target.nodes.size { return false }
    twin = target.nodes[image[at]]
    if twin.head != node.head { return false }
    for position, part in node.parts {
      if twin.parts[position] != image[part] { return false }
    }
  }

  true
}
