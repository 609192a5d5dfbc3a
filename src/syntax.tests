test "each kind of type is printed" {
  int: Type = :primitive(:int)
  body: Type = :record([
    Field { name: "next", holds: :nullable(:named("shop.Order")) },
    Field { name: "grid", holds: :list(:map(:tuple([int, :record([])]))), is_optional: true },
    Field {
      name: "paid",
      holds: :variant([Case { name: "card", holds: :enum(["visa", "amex"]) }]),
    },
  ])

  expect Definition { name: "Order", body }.text()
    == "Order = \{ next: ?shop.Order, "
      + "grid?: [map<(int, \{})>], paid: variant \{ card: enum \{ visa, amex } } }"
}

test "a name is quoted only if it could be misread" {
  body: Type = :record([
    Field { name: "int", holds: :named("int") },
    Field { name: "a \"b\"", holds: :enum(["", "map"]) },
  ])

  expect definitions_text([Definition { name: "map", body, is_distinct: true }])
    == `distinct "map" = { int: "int", "a \"b\"": enum { "", map } }` + "\n"
}
