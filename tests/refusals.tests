// The other tests show that valid schemas are accepted. These spoil one, in one place.

import dupetypes { Case, Definition, Field, Limit, Mention, Schema, Type }
import random { Rng }
import ./samples { odd_labels, sample }

// Puts a type somewhere inside another, in place of what was there.
fn bury(edit rng: Rng, edit written: Type, buried: Type) {
  match edit written {
    :nullable(inner) | :list(inner) | :limited_list(inner, _) | :map(inner) =>
      bury(edit rng, edit inner, buried)
    :tuple(items) if items.size > 0 => {
      at = rng.below(items.size)
      bury(edit rng, edit items[at], buried)
    }
    :open_record(_, rest) if rng.chance(0.5) => bury(edit rng, edit rest, buried)
    :record(fields) | :open_record(fields, _) if fields.size > 0 => {
      at = rng.below(fields.size)
      bury(edit rng, edit fields[at].holds, buried)
    }
    :variant(cases) if cases.size > 0 => {
      at = rng.below(cases.size)
      bury(edit rng, edit cases[at].holds, buried)
    }
    else => written = buried
  }
}

test "a second definition of a name is refused, even if it's the same" (seed: u64) {
  var rng = random.new(seed), definitions = sample(seed)
  repeated = definitions[rng.below(definitions.size)]
  definitions.insert(rng.below(definitions.size + 1), repeated)
  expect Schema.new(definitions) fails :defined_twice(repeated.name)
}

test "an undefined name is refused wherever it is" (seed: u64) {
  var rng = random.new(seed), definitions = sample(seed)
  at = rng.below(definitions.size)
  bury(edit rng, edit definitions[at].body, :named("T2 "))
  mention = Mention { name: "T2 ", definition: definitions[at].name }
  expect Schema.new(definitions) fails :undefined(mention)
}

test "a member that's listed twice is refused wherever it is" (seed: u64) {
  var rng = random.new(seed), definitions = sample(seed)
  var names = rng.sample(odd_labels, rng.between(1, odd_labels.size))
  repeated = copy names[0]
  names.push(repeated)
  rng.shuffle(edit names)

  holds: Type = :primitive(:int)
  faulty: Type = match rng.below(6) {
    0 => :enum(names)
    1 => :variant(names.map(name => Case { name, holds }))
    2 => :open_record(names.map(name => Field { name, holds }), holds)
    3 => :limited(:text, names.map(name => Limit { name, value: :bool(rng.chance(0.5)) }))
    4 => :limited_list(holds, names.map(name => Limit { name, value: :bool(true) }))
    else => :record(names.map(name => Field { name, holds, is_optional: rng.chance(0.5) }))
  }

  at = rng.below(definitions.size)
  bury(edit rng, edit definitions[at].body, faulty)
  mention = Mention { name: repeated, definition: definitions[at].name }
  expect Schema.new(definitions) fails :listed_twice(mention)
}

test "a circle of any length is refused, and its names are given" (seed: u64) {
  var rng = random.new(seed), definitions = sample(seed)
  names = List.filled_by(rng.between(1, 9), at => "Link{at}")
  for at, name in names {
    var body: Type = :named(names[(at + 1) % names.size])
    while rng.chance(0.4) { body = :nullable(body) }
    definitions.push(Definition { name, body, is_distinct: rng.chance(0.3) })
  }

  rng.shuffle(edit definitions)
  expect Schema.new(definitions) fails :circular(found) and found.sorted() == names
}
