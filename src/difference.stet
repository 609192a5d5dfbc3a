// Finds where two types differ.

import graph { UnionFind }
import json { Tree }
import ./refinement { Shapes }
import ./syntax { Limit, label_text, type_name_text }
import ./type_graph { Head, Label, TypeGraph, keeps_shape, keeps_shapes }
import ./values { admits, image_admits_the_same }

// Leads from a type to one that's inside it. `map_value` also leads to an open record's `*`.
pub type Step = field(Text) | case(Text) | tuple_item(Size) | list_item | map_value | non_null

// `path` can be followed in both types. `left` and `right` say in words what each has at its end.
pub data Difference { path: List<Step>, left: Text, right: Text }

pub Step is Shown {
  fn text(self) -> Text {
    match self {
      :field(name) => ".{step_label(name)}"
      :case(name) => ":{step_label(name)}"
      :tuple_item(index) => "[{index}]"
      :list_item => "[]"
      :map_value => "\{}"
      :non_null => "!"
    }
  }
}

// A field named a.b mustn't look like two steps.
fn step_label(name: Str) -> Text {
  if name.contains(".") { syntax.quoted(name) } else { label_text(name) }
}

pub Difference is Shown {
  fn text(self) -> Text {
    "at ${@path.map(step => step.text()).join("")}: {@left}, against {@right}"
  }
}

// Returns the node that a path leads to, or none if it can't be followed.
pub spec fn end_of(types: TypeGraph, start: Size, path: [Step]) -> Size? {
  step = path.last() else return start
  node = try types.nodes.get(try end_of(types, start, path[..path.size - 1]))
  node.parts.get(try position_named_by(step, node.head))
}

// This must stay apart from `part_for`, or one slip would change both.
pub spec fn position_named_by(step: Step, head: Head) -> Int? {
  match step {
    :field(name) => if head is :record(labels) | :open_record(labels) {
      labels.find_where(label => label.name == name)
    } else {
      none
    }
    :case(name) => if head is :variant(names) {
      names.find_where(other => other == name)
    } else {
      none
    }
    :tuple_item(index) => if head is :tuple(size) and index < size { index } else { none }
    :list_item => if head is :list(_) { 0 } else { none }
    :map_value => match head {
      :map => 0
      :open_record(labels) => labels.size
      else => none
    }
    :non_null => if head is :nullable { 0 } else { none }
  }
}

// Whether a path can be followed in both types, and leads to different heads.
pub spec fn differ_at(types: TypeGraph, left: Size, right: Size, path: [Step]) -> Bool {
  end_of(types, left, path) is some(one)
    and end_of(types, right, path) is some(other)
    and one < types.nodes.size
    and other < types.nodes.size
    and types.nodes[one].head != types.nodes[other].head
}

proof fn paths_keep_shapes(types: TypeGraph, shapes: Shapes, start: Size, path: [Step]) {
  require keeps_shapes(types, shapes.shape_of, shapes.graph), start < types.nodes.size

  claim if end_of(types, start, path) is some(end) {
    end < types.nodes.size
      and end_of(shapes.graph, shapes.shape_of[start], path) == shapes.shape_of[end]
  }

  if path.size > 0 {
    paths_keep_shapes(types, shapes, start, path[..path.size - 1])
  }
}

pub proof fn one_shape_never_differs(
  types: TypeGraph,
  shapes: Shapes,
  left: Size,
  right: Size,
  path: [Step],
) {
  require keeps_shapes(types, shapes.shape_of, shapes.graph)
  require left < types.nodes.size, right < types.nodes.size
  require shapes.shape_of[left] == shapes.shape_of[right]

  claim not differ_at(types, left, right, path)

  paths_keep_shapes(types, shapes, left, path)
  paths_keep_shapes(types, shapes, right, path)  // Both follow one path from one shape.
}

pub fn between(types: TypeGraph, shapes: Shapes, left: Size, right: Size) -> Difference? {
  proved require keeps_shapes(types, shapes.shape_of, shapes.graph), types.is_sorted()
  claim (result is none) == (shapes.shape_of[left] == shapes.shape_of[right])
  claim match result {
    some(found) => differ_at(types, left, right, found.path)
    none => every path: List<Step> { not differ_at(types, left, right, path) }
  }

  claim if result is none {
    every value: Tree { admits(types, left, value) == admits(types, right, value) }
  }

  if shapes.shape_of[left] == shapes.shape_of[right] {
    prove every value: Tree { admits(types, left, value) == admits(types, right, value) } by {
      image_admits_the_same(types, shapes.shape_of, shapes.graph, left, value)

      // Both have one image.
      image_admits_the_same(types, shapes.shape_of, shapes.graph, right, value)
    }

    prove every path: List<Step> { not differ_at(types, left, right, path) } by {
      one_shape_never_differs(types, shapes, left, right, path)
    }

    return none
  }

  path = shortest_path(shapes.graph, shapes.shape_of[left], shapes.shape_of[right])
  one = types.nodes[follow(types, left, path)].head
  other = types.nodes[follow(types, right, path)].head
  if one == other { panic("the path ends where the types agree") }
  Difference { path, left: describe(one, other), right: describe(other, one) }
}

// A pair of shapes that one path reaches, and the visit and the part that it came from.
data Visit { left: Size, right: Size, previous: Size, position: Size }

// Returns a shortest path to where two different shapes have different heads.
//
// This is Hopcroft and Karp's search. It skips a pair if earlier pairs already chain its shapes
// together, since a difference between them shows up no later in one of those. So it visits fewer
// pairs than there are shapes, where trying them all could take the square of that.
fn shortest_path(shapes: TypeGraph, left: Size, right: Size) -> List<Step> {
  var visits: List<Visit> = [Visit { left, right, previous: 0, position: 0 }]
  var chains = Chains {}, at: Size = 0
  while at < visits.size {
    visit = visits[at]
    if chains.join(visit.left, visit.right) {
      one = shapes.nodes[visit.left]
      other = shapes.nodes[visit.right]
      if one.head != other.head { return path_to(shapes, visits, at) }
      for position, part in one.parts {
        visits.push(Visit { left: part, right: other.parts[position], previous: at, position })
      }
    }

    at += 1
  }

  panic("refinement separated two shapes that don't differ")
}

// Shapes are renumbered as they're met, so that a small search in a large schema stays small.
type Chains { numbers: Set<Size> = Set(), sets: UnionFind = UnionFind.new() }

// Returns false if the two were already joined.
fn Chains.join(edit self, left: Size, right: Size) -> Bool {
  left_number = @number_of(left)
  right_number = @number_of(right)
  @sets.union(left_number, right_number)
}

fn Chains.number_of(edit self, shape: Size) -> Size {
  if @numbers.position(shape) is some(number) { return number }
  @numbers.add(shape)
  @numbers.size - 1
}

fn path_to(shapes: TypeGraph, visits: [Visit], end: Size) -> List<Step> {
  var path = List<Step>(), at = end
  while at > 0 {
    Visit { previous, position, .. } = visits[at]
    path.push(step_to(shapes.nodes[visits[previous].left].head, position))
    at = previous
  }

  path.reverse()
  path
}

fn step_to(head: Head, position: Size) -> Step {
  match head {
    :open_record(labels) if position == labels.size => :map_value
    :record(labels) | :open_record(labels) => :field(labels[position].name)
    :variant(names) => :case(names[position])
    :tuple(_) => :tuple_item(position)
    :list(_) => :list_item
    :map => :map_value
    :nullable => :non_null
    :distinct(_) => panic("two shapes have one distinct name")
    :primitive(_, _) | :enum(_) => panic("a leaf has no parts")
  }
}

fn follow(types: TypeGraph, start: Size, path: [Step]) -> Size {
  proved require types.is_sorted()
  claim end_of(types, start, path) == result

  var at = start
  for step in path {
    node = types.nodes[at]
    at = node.parts[part_for(node.head, step) else panic("the path can't be followed")]
  }

  at
}

fn part_for(head: Head, step: Step) -> Size? {
  claim if head.is_sorted() { result == position_named_by(step, head) }

  match (head, step) {
    (:record(_) | :open_record(_), :field(name)) | (:variant(_), :case(name)) =>
      head.position_of(name)
    (:open_record(labels), :map_value) => labels.size
    (:tuple(size), :tuple_item(index)) if index < size => index
    (:list(_), :list_item) | (:map, :map_value) | (:nullable, :non_null) => 0
    else => none
  }
}

// Describes a head, in enough detail to tell it from the other one.
fn describe(head: Head, other: Head) -> Text {
  match head {
    :primitive(primitive, ours) if other is :primitive(kind, theirs) and kind == primitive =>
      "{primitive.name} {limit_in_dispute(ours, theirs)}"
    :primitive(primitive, _) => primitive.name
    :distinct(name) => "the distinct type {type_name_text(name)}"
    :nullable => "a nullable type"
    :list(ours) if other is :list(theirs) => "a list {limit_in_dispute(ours, theirs)}"
    :list(_) => "a list"
    :map => "a map"
    :tuple(size) => "a tuple of {size.with_noun("item", "items")}"
    :enum(ours) if other is :enum(theirs) => "an enum {member_in_dispute("choice", ours, theirs)}"
    :enum(_) => "an enum"
    :variant(ours) if other is :variant(theirs) =>
      "a variant {member_in_dispute("case", ours, theirs)}"
    :variant(_) => "a variant"
    :record(ours) if other is :record(theirs) => "a record {field_in_dispute(ours, theirs)}"
    :record(_) if other is :open_record(_) => "a closed record"
    :record(_) => "a record"
    :open_record(ours) if other is :open_record(theirs) =>
      "an open record {field_in_dispute(ours, theirs)}"
    :open_record(_) => "an open record"
  }
}

fn field_in_dispute(ours: [Label], theirs: [Label]) -> Text {
  our_names = ours.map(label => label.name)
  their_names = theirs.map(label => label.name)
  if our_names != their_names { return member_in_dispute("field", our_names, their_names) }

  label = ours[common_prefix_size(ours, theirs)]
  "whose field {label_text(label.name)} is {if label.is_optional { "optional" } else { "required" }}"
}

fn limit_in_dispute(ours: [Limit], theirs: [Limit]) -> Text {
  our_names = ours.map(limit => limit.name)
  their_names = theirs.map(limit => limit.name)
  if our_names != their_names { return member_in_dispute("limit", our_names, their_names) }

  "with the limit {ours[common_prefix_size(ours, theirs)]}"
}

// Names the first member that's in only one of two sorted lists.
fn member_in_dispute(noun: Str, ours: [Text], theirs: [Text]) -> Text {
  at = common_prefix_size(ours, theirs)
  if at == theirs.size or (at < ours.size and ours[at] < theirs[at]) {
    "with the {noun} {label_text(ours[at])}"
  } else {
    "without the {noun} {label_text(theirs[at])}"
  }
}

fn common_prefix_size<T: Equal>(one: [T], other: [T]) -> Size {
  var size: Size = 0
  while size < one.size and size < other.size and one[size] == other[size] { size += 1 }
  size
}
