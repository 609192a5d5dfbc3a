import dupetypes { Schema, parse_definitions, with_prefix }

test "a prefix goes on a service's own types, and not on shared ones" {
  shared_types = parse_definitions("distinct Id = int")
  service = parse_definitions("User = \{ User: ?User, id: Id }")
  schema = Schema.new(shared_types + with_prefix("a.", service) + with_prefix("b.", service))
  expect schema.definitions[2].text() == "b.User = \{ User: ?b.User, id: Id }"
  expect schema.duplicates() == [["a.User", "b.User"]]
}

test "two services' distinct types stay apart, though they had one name" {
  service = parse_definitions("distinct Id = int  User = \{ id: Id }")
  expect Schema.new(with_prefix("a.", service) + with_prefix("b.", service)).duplicates().is_empty()
}
