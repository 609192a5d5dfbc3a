// Types that differ in just one small way, which random schemas seldom put side by side.

import dupetypes { Case, Definition, Field, Limit, Schema, Type }
import ./samples { limit_value, odd_labels, odd_limit_values }

// Defines each type twice, and expects every call to pair it with its twin and with nothing else.
fn expect_all_apart(types: [Type], take others: List<Definition> = []) {
  var definitions = others, twins = List<List<Text>>()
  for at, body in types {
    definitions.extend([Definition { name: "a{at}", body }, Definition { name: "b{at}", body }])
    twins.push(["a{at}", "b{at}"])
  }

  schema = Schema.new(definitions)
  expect schema.duplicates() == twins

  renames = schema.merge().renames
  var texts = Set<Text>()
  for at in 0..types.size {
    expect renames["a{at}"] == "a{at}" and renames["b{at}"] == "a{at}"
    expect (schema.difference("a0", "b{at}") is none) == (at == 0)
    expect texts.add(schema.canonical_text("a{at}"))
  }
}

test "every byte of a member's name counts" {
  int: Type = :primitive(:int)
  var types = List<Type>()
  for name in odd_labels {
    types.push(:enum([name]))
    types.push(:variant([Case { name, holds: int }]))
    types.push(:record([Field { name, holds: int }]))
    types.push(:record([Field { name, holds: int, is_optional: true }]))
  }

  expect_all_apart(types)
}

test "every byte of a distinct type's name counts" {
  expect_all_apart(
    odd_labels.map(name => Type.list(:named(name))),
    odd_labels.map(name => Definition { name, body: :primitive(:int), is_distinct: true }),
  )
}

test "a limit's name counts, and so do its value and what it limits" {
  limits = odd_labels.map(name => Limit { name, value: :bool(true) })
    + odd_limit_values.map(text => Limit { name: "max", value: limit_value(text) })
  var types: List<Type> = [:primitive(:int), :list(:primitive(:int))]
  for limit in limits {
    types.extend([:limited(:int, [limit]), :limited(:number, [limit]), :limited(:text, [limit])])
    types.push(:limited_list(:primitive(:int), [limit]))
  }

  expect_all_apart(types)
}

type Slip = no_slip | renamed | retyped | made_optional | dropped

// Returns fields that all hold an int, apart from a slip in the one at `position`.
fn fields_with(size: Size, slip: Slip, position: Size) -> List<Field> {
  var fields = List.filled_by(size, at => Field { name: "f{at}", holds: :primitive(:int) })
  match slip {
    :no_slip => {}
    :renamed => fields[position].name += "_"
    :retyped => fields[position].holds = :primitive(:text)
    :made_optional => fields[position].is_optional = true
    :dropped => _ = fields.remove(position)
  }

  fields
}

// Returns the fields with no slip, and then with each slip at each position. Of many positions, it
// takes the first few, the last, and those around a power of two.
fn near_misses(size: Size, slips: [Slip]) -> List<List<Field>> {
  var found: List<List<Field>> = [fields_with(size, :no_slip, 0)]
  for at in 0..size {
    if at < 10 or at == size - 1 or at is 15 | 16 | 31 | 32 | 63 | 64 | 255 | 256 {
      for slip in slips { found.push(fields_with(size, slip, at)) }
    }
  }

  found
}

const sizes: List<Size> = [1, 2, 3, 4, 5, 6, 9, 17, 70, 260]

test "every field of a record counts, however many it has" {
  misses = near_misses(each(sizes), [:renamed, :retyped, :made_optional, :dropped])
  expect_all_apart(misses.map(fields => Type.record(fields)))
}

test "every field of an open record counts, however many it has" {
  misses = near_misses(each(sizes), [:renamed, :retyped, :made_optional, :dropped])
  expect_all_apart(misses.map(fields => Type.open_record(fields, :primitive(:int))))
}

test "every case of a variant counts, however many it has" {
  expect_all_apart(near_misses(each(sizes), [:renamed, :retyped, :dropped]).map(fields => {
    Type.variant(fields.map(field => Case { name: field.name, holds: field.holds }))
  }))
}

test "every choice of an enum counts, however many it has" {
  misses = near_misses(each(sizes), [:renamed, :dropped])
  expect_all_apart(misses.map(fields => Type.enum(fields.map(field => field.name))))
}

test "every item of a tuple counts, however many it has" {
  misses = near_misses(each(sizes), [:retyped])
  expect_all_apart(misses.map(fields => Type.tuple(fields.map(field => field.holds))))
}
