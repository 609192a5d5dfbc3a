// Slow, plain versions of the package's rules. They work on definitions as they're written, and
// call none of the package's code.

import dupetypes { Case, Definition, Field, Limit, Type }
import json { Tree }

pub fn definition_of(definitions: [Definition], name: Str) -> Definition {
  definitions.first_where(definition => definition.name == name) else panic("{name} is undefined")
}

pub fn accepts(definitions: [Definition], written: Type, value: Tree) -> Bool {
  match written {
    :primitive(:any) => true
    :primitive(:null) => value is :null
    :primitive(:bool) => value is :bool(_)
    :primitive(:int) =>
      value is :number(number) and not number.source.bytes.any(c => c is '.' | 'e' | 'E')
    :primitive(:number) => value is :number(_)
    :primitive(:text) => value is :text(_)
    :limited(primitive, _) => accepts(definitions, :primitive(primitive), value)
    :limited_list(inner, _) => accepts(definitions, :list(inner), value)
    :named(name) => accepts(definitions, definition_of(definitions, name).body, value)
    :nullable(inner) => value is :null or accepts(definitions, inner, value)
    :enum(choices) => choices.any(choice => value == :text(choice))
    :list(inner) => value is :list(items) and items.all(item => accepts(definitions, inner, item))
    :map(inner) =>
      value is :object(members) and members.values.all(item => accepts(definitions, inner, item))
    :tuple(types) => {
      :list(items) = value else return false
      if items.size != types.size { return false }
      for at, item in items {
        if not accepts(definitions, types[at], item) { return false }
      }

      true
    }
    :record(fields) => value is :object(members)
      and members.names.all(name => fields.any(field => field.name == name))
      and fields.all(field => match value.get(field.name) {
        some(member) => accepts(definitions, field.holds, member)
        none => field.is_optional
      })
    :open_record(fields, rest) => {
      :object(members) = value else return false
      unlisted = members.names.filter(name => fields.all(field => field.name != name))
      closed = fields + unlisted.map(name => Field { name, holds: rest })
      accepts(definitions, :record(closed), value)
    }
    :variant(cases) => value is :object(members) and members.names.size == 1 and cases.any(case => {
      value.get(case.name) is some(member) and accepts(definitions, case.holds, member)
    })
  }
}

// Replaces the names of types that are in the table, and changes nothing else.
pub fn renamed(definition: Definition, table: Map<Text, Text>) -> Definition {
  name = table.get(definition.name) else definition.name
  Definition { ..definition, name, body: with_names(definition.body, table) }
}

fn with_names(written: Type, table: Map<Text, Text>) -> Type {
  match written {
    :named(name) => :named(table.get(name) else name)
    :primitive(_) | :limited(_, _) | :enum(_) => written
    :limited_list(inner, limits) => :limited_list(with_names(inner, table), limits)
    :nullable(inner) => :nullable(with_names(inner, table))
    :list(inner) => :list(with_names(inner, table))
    :map(inner) => :map(with_names(inner, table))
    :tuple(items) => :tuple(items.map(item => with_names(item, table)))
    :record(fields) => :record(fields.map(it => Field { ..it, holds: with_names(it.holds, table) }))
    :open_record(fields, rest) => :open_record(
      fields.map(it => Field { ..it, holds: with_names(it.holds, table) }),
      with_names(rest, table),
    )
    :variant(cases) => :variant(cases.map(it => Case { ..it, holds: with_names(it.holds, table) }))
  }
}

// Follows names, up to a distinct type or to one that's spelled out.
pub fn resolved(definitions: [Definition], written: Type) -> Type {
  :named(name) = written else return written
  definition = definition_of(definitions, name)
  if definition.is_distinct { written } else { resolved(definitions, definition.body) }
}

// What a resolved type says of itself, and the types inside it, by the step that leads to each.
pub data Surface { facts: Set<Text>, inside: Map<Text, Type> = Map() }

pub fn surface(written: Type) -> Surface {
  match written {
    :named(name) => of_kind("distinct {name}", [])
    :primitive(primitive) => of_kind(primitive.name, [])
    :limited(primitive, limits) => with_limits(surface(:primitive(primitive)), limits)
    :limited_list(inner, limits) => with_limits(surface(:list(inner)), limits)
    :nullable(inner) => of_kind("nullable", [("!", inner)])
    :list(inner) => of_kind("list", [("[]", inner)])
    :map(inner) => of_kind("map", [("\{}", inner)])
    :tuple(items) => of_kind("tuple", List.filled_by(items.size, at => ("[{at}]", items[at])))
    :variant(cases) => of_kind("variant", cases.map(case => (":{case.name}", case.holds)))
    :enum(choices) => Surface { facts: Set.of(choices.map(choice => "={choice}") + ["enum"]) }
    :record(fields) => {
      var found = of_kind("record", fields.map(field => (".{field.name}", field.holds)))
      for field in fields {
        if field.is_optional { found.facts.add("optional {field.name}") }
      }

      found
    }
    :open_record(fields, rest) => {
      if fields.is_empty() { return surface(:map(rest)) }

      var found = surface(:record(fields))
      found.facts.add("open")
      found.inside["\{}"] = rest
      found
    }
  }
}

fn with_limits(take found: Surface, limits: [Limit]) -> Surface {
  for limit in limits {
    found.facts.add("limit {json.encode(limit.name)} {json_of(limit)}")
  }

  found
}

pub fn json_of(limit: Limit) -> Text {
  match limit.value {
    :text(text) => json.encode(text)
    :number(number) => number.source
    :bool(is_true) => json.encode(is_true)
  }
}

fn of_kind(kind: Str, take inside: List<(Text, Type)>) -> Surface {
  Surface { facts: Set.of(inside.map(((step, _)) => step) + [kind]), inside: Map.of_pairs(inside) }
}

// Unrolls two types side by side. Returns how many steps down they first differ, if they ever do.
pub fn depth_of_difference(definitions: [Definition], left: Str, right: Str) -> Int? {
  var seen = Set<(Type, Type)>(), queue = Deque<(Type, Type, Int)>()
  queue.push_back((:named(left), :named(right), 0))
  while queue.pop_front() is some((one, other, depth)) {
    if not seen.add((one, other)) { continue }
    first = surface(resolved(definitions, one))
    second = surface(resolved(definitions, other))
    if first.facts != second.facts { return depth }
    for step, inner in first.inside { queue.push_back((inner, second.inside[step], depth + 1)) }
  }

  none
}

pub fn is_same_shape(definitions: [Definition], left: Str, right: Str) -> Bool {
  depth_of_difference(definitions, left, right) is none
}

// Returns the definitions that a merge leaves, and its renaming table.
pub fn merged(definitions: [Definition], preferred: [Text]) -> (List<Definition>, Map<Text, Text>) {
  var table = Map<Text, Text>(), kept = List<Definition>()
  for definition in definitions {
    group = definitions.filter(it => is_same_shape(definitions, it.name, definition.name))
    first = group.first_where(it => it.is_distinct or it.body is not :named(_))
      else panic("an alias leads to a type that's spelled out")

    listed = preferred.filter(name => group.any(it => it.name == name))
    marked = group.filter(it => it.is_distinct).map(it => it.name)
    name = (marked + listed + [first.name])[0]
    table[definition.name] = name
    if name == definition.name {
      is_alias = definition.body is :named(_) and not definition.is_distinct
      kept.push(if is_alias { Definition { name, body: first.body } } else { definition })
    }
  }

  (kept.map(it => renamed(it, table)), table)
}
