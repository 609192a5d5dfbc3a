import dupetypes { Schema, parse_definitions, with_prefix }
import random
import ./model
import ./samples { random_value, sample }

test "a prefix goes on a service's own types, and not on shared ones" {
  shared_types = parse_definitions("distinct Id = int")
  service = parse_definitions("User = \{ User: ?User, id: Id }")
  schema = Schema.new(shared_types + with_prefix("a.", service) + with_prefix("b.", service))
  expect schema.definitions[2].text() == "b.User = \{ User: ?b.User, id: Id }"
  expect schema.duplicates() == [["a.User", "b.User"]]
}

test "two services' distinct types stay apart, though they had one name" {
  service = parse_definitions("distinct Id = int  User = \{ id: Id }")
  expect Schema.new(with_prefix("a.", service) + with_prefix("b.", service)).duplicates().is_empty()
}

test "a name gets the prefix once, even if that makes it another of the service's names" {
  service = parse_definitions("A = [a.A]  a.A = map<A>")
  expect Schema.new(with_prefix("a.", service)).text() == "a.A = [a.a.A]\na.a.A = map<a.A>\n"
}

test "only the service's own names change, wherever they appear" (seed: u64, prefix: Text) {
  var rng = random.new(seed)
  service = sample(seed).filter(_ => rng.chance(0.7))  // The rest are defined elsewhere.
  table = Map<Text, Text>.of(service, definition => (definition.name, prefix + definition.name))
  expect with_prefix(prefix, service) == service.map(it => model.renamed(it, table))
}

test "a prefix changes neither a type's values nor its duplicates" (seed: u64, prefix: Text) {
  var rng = random.new(seed)
  definitions = sample(seed)
  prefixed = Schema.new(with_prefix(prefix, definitions))
  expect prefixed.duplicates()
    == Schema.new(definitions).duplicates().map(names => names.map(name => prefix + name))

  for definition in definitions {
    value = random_value(edit rng, definitions, definition.body, 4)
    expect prefixed.accepts(prefix + definition.name, value)
      == model.accepts(definitions, definition.body, value)
  }
}

test "two copies of a service merge, apart from what involves a distinct type" (seed: u64) {
  service = sample(seed)
  gathered = with_prefix("a.", service) + with_prefix("b.", service)
  renames = Schema.new(gathered).merge().renames
  for definition in service {
    one = "a.{definition.name}"
    other = "b.{definition.name}"
    expect (renames[one] == renames[other]) == model.is_same_shape(gathered, one, other)
    if definition.is_distinct { expect renames[one] == one and renames[other] == other }
    if service.all(it => not it.is_distinct) { expect renames[other] == renames[one] }
  }
}
