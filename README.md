# dupetypes
Schemas gathered from many services often define one shape under several names. This Stet package
finds those definitions, even through mutual recursion, and merges them. You get a smaller schema, and a
renaming table that leads from every old name to the one that was kept.

This program gathers two services' schemas, merges them, and uses the renaming table.

```stet
import local/dupetypes { Schema, parse_definitions, with_prefix }

fn main() {
  billing = parse_definitions("""
    Address = \{ city: text, zip: int }
    Customer = \{ home: Address, referrer: ?Customer }
    """)
  shipping = parse_definitions("""
    Place = \{ zip: int, city: text }
    Account = \{ referrer: ?Account, home: Place }
    Parcel = \{ to: Account, grams: int }
    """)

  // A prefix keeps one service's names from clashing with the other's.
  schema = Schema.new(with_prefix("billing.", billing) + with_prefix("shipping.", shipping))
  merged = schema.merge()
  Console.print("{merged.schema}")

  for old_name, new_name in merged.renames {
    if old_name != new_name { Console.print("{old_name} is now {new_name}") }
  }
}
```

It prints the merged schema, and then the names that changed.

```text
billing.Address = { city: text, zip: int }
billing.Customer = { home: billing.Address, referrer: ?billing.Customer }
shipping.Parcel = { to: billing.Customer, grams: int }

shipping.Place is now billing.Address
shipping.Account is now billing.Customer
```

To run it, make a project and add this package to it, where DIR is this folder.

```sh
stet new app tool empty
cd app
stet add DIR local/dupetypes
```

Then save the program as src/main.stet, and run `stet run src/main.stet`. If your services publish JSON
Schema or OpenAPI, `read_json_schema` takes the place of `parse_definitions`. A longer example takes its
schemas from files, and you can run it in this folder with `stet run demo/main.stet`.

## Terms
- A **definition** gives a name to a type, and a **schema** is a list of definitions that refer only to
  each other.
- Two types have one **shape** if they unroll into the same tree, whatever their names and the order of
  their fields, cases and choices. Definitions of one shape are **duplicates**.
- A **distinct** type, such as `distinct UserId = int`, is one that you want kept apart. It accepts what
  its body does, but its name is part of its shape. So it's never merged away, and `[UserId]` is never
  merged with `[OrderId]`.
- A **bare alias**, such as `A = B`, is a definition that isn't distinct, and whose body is just a name.
  It has the shape of the type that it names.
- A type's **canonical text** describes its shape, and leaves out the names of all but distinct types.
- An **entry** is one of the named schemas in a JSON Schema or OpenAPI document. It's **unread** if it
  says something that this package can't express, and it then becomes a distinct type that accepts anything.

## Calls
| Call | What it does |
|-|-|
| `parse(text)` | It reads a whole schema. Printing a schema gives such text. |
| `parse_definitions(text)` | It reads definitions that may refer to others. You can also build a `Definition` as data (src/syntax.stet). |
| `read_json_schema(text, root_name)` | It reads a JSON Schema or OpenAPI document into `definitions`, and lists the `unread` entries. `root_name` is optional. |
| `with_prefix(prefix, definitions)` | It renames one service's types, so that they don't clash with another's. |
| `Schema.new(definitions)` | It checks the definitions, and works out their shapes. |
| `schema.definitions`, `schema.has(name)` | They say what the schema defines. |
| `schema.duplicates()` | It lists the groups of names that have one shape. |
| `schema.merge()` | It returns a `schema` with one definition of each shape, and `renames`, which has every old name. It can't fail. |
| `schema.merge_preferring(names)` | It merges too, but keeps the earliest of `names` in each group. |
| `schema.canonical_text(name)` | It returns text that's equal for equal shapes, even in different schemas. The text parses as a schema whose first definition is that type. |
| `schema.difference(left, right)` | It returns a shortest `path` to where two of the schema's types differ, and what each has there. It returns none if they have one shape. |
| `schema.accepts(name, value)` | It says whether a `json.Tree` is a value of the type. |

Bad text fails with a `ParseError`, which has a line and a column. A `SchemaError` means a name that's
undefined or defined twice, a member or a limit that's listed twice, a circle such as `A = ?A`, or a
definition that's nested more than 1000 levels deep. Asking about a name that the schema lacks fails
with `UnknownType`.

This program compares types without merging them.

```stet
import local/dupetypes

fn main() {
  schema = dupetypes.parse("""
    Tree = \{ label: text, children: [Tree] }
    Node = \{ children: [\{ label: text, children: [Node] }], label: text }
    Menu = \{ label: text, children: [\{ label: int, children: [Menu] }] }
    """)

  Console.print("{schema.duplicates()}")  // [["Tree", "Node"]]
  Console.print(schema.canonical_text("Node"))  // T0 = { children: [T0], label: text }

  if schema.difference("Tree", "Menu") is some(difference) {
    Console.print("{difference}")  // at $.children[].label: text, against int
  }
}
```

## Types
A definition is `Name = type`, or `distinct Name = type`. A comment starts with `#`. A name is made of
ASCII letters, digits, `_` and `.`, or else is a JSON string. The table's last column shows how
`difference` writes a step into such a type.

| Type | The JSON values that it accepts | Its step in a path |
|-|-|-|
| `any`, `null`, `bool`, `number`, `text` | Any value, or any of that kind | |
| `int` | A number that's written with no fraction or exponent | |
| `enum { red, green }` | One of those strings | |
| `?T` | null, or a T | `!` |
| `[T]` | An array of Ts | `[]` |
| `(A, B)` | An array of an A and a B | `[0]`, `[1]` |
| `map<T>` | An object whose values are Ts | `{}` |
| `{ a: A, b?: B }` | An object with `a`, perhaps `b`, and nothing else | `.a`, `.b` |
| `{ a: A, *: T }` | An object with `a`, and any other members that are Ts | `.a`, `{}` |
| `variant { a: A, b: B }` | An object with just one of those members | `:a`, `:b` |
| `text<format: "uuid">`, `[T]<minItems: 1>` | What it accepts without its limits | `[]`, for a list |
| `Name` | What that definition accepts | |

`{ *: T }` has the shape of `map<T>`.

Limits may follow `text`, `int`, `number` or a list. Each has a name, listed once, and a JSON string,
number or boolean. They're part of a type's shape, in any order, and numbers are compared as written, so
`1` isn't `1.0`. **Checking a value ignores limits:** `text<maxLength: 1>` accepts `"abc"`.

## Choosing which names are kept
`merge` keeps the first of each group of duplicates that isn't a bare alias. To choose for yourself, give
`merge_preferring` a list of names, most wanted first.

```stet
import local/dupetypes

fn main() {
  schema = dupetypes.parse("""
    orders.Billing = \{ city: text, zip: int }
    orders.Order = \{ to: orders.Billing }
    common.Address = \{ zip: int, city: text }
    """)

  merged = schema.merge_preferring(["common.Address"])
  Console.print("{merged.schema.definitions[0]}")  // orders.Order = { to: common.Address }
  Console.print("{merged.schema.definitions[1]}")  // common.Address = { zip: int, city: text }
  Console.print(merged.renames["orders.Billing"])  // common.Address
}
```

- Each group keeps the name that comes earliest in the list. A group with no listed name is merged as
  `merge` does it. The list never changes which definitions are merged with each other.
- The kept definition stays at its own place, with its own body and order of fields. A bare alias such as
  `A = B` takes the body of the definition that `merge` would keep. References are rewritten in both.
- **A distinct type keeps its name even if you prefer an alias of it.** So does an unread entry. The
  call still succeeds.
- Names include any prefix. If the schema lacks one, the call fails with an `UnknownType` that gives the
  first such name.

## Reading JSON Schema and OpenAPI
`read_json_schema` turns such a document, in JSON, into definitions that you can prefix, gather and merge.

```stet
import local/dupetypes { Schema, read_json_schema, with_prefix }

fn main() {
  shop = read_json_schema(`{"type":"array","items":{"type":"string","format":"uuid"}}`, "Cart")
  api = read_json_schema(
    `{"openapi":"3.1.0","components":{"schemas":{`
      + `"Ids":{"type":"array","items":{"$ref":"#/components/schemas/Id"}},`
      + `"Id":{"type":"string","format":"uuid"},`
      + `"Key":{"oneOf":[{"type":"string"},{"type":"integer"}]}}}}`
  )

  for entry in shop.unread + api.unread {
    Console.print("{entry}")  // Key is unread, because of /components/schemas/Key/oneOf
  }

  schema = Schema.new(with_prefix("shop.", shop.definitions) + with_prefix("api.", api.definitions))
  Console.print("{schema.definitions[0]}")  // shop.Cart = [text<format: "uuid">]
  Console.print(schema.merge().renames["api.Ids"])  // shop.Cart
}
```

Each entry of `$defs`, `definitions` or `components.schemas` becomes a definition named by its key, in
the document's order. If you name the root, it's the first entry, and `#` refers to it. Keywords mean
what they do in JSON Schema 2020-12, except that `1.0` and `1e3` aren't integers. If a document repeats
`$defs`, `definitions`, `components` or its `schemas`, the entries of every copy are read.

| In the document | It's read as |
|-|-|
| `true`, `{}` | `any` |
| `type` null, boolean, string, number or integer | `null`, `bool`, `text`, `number` or `int` |
| `enum` or `const` of strings, and perhaps null | `enum { a }` or `?enum { a }`, less what any `type` rules out |
| `type` array, with `items` | `[T]`, or `[any]` by default |
| `type` object, with `properties`, `required` names among those, and `additionalProperties` | A record. It's closed if `additionalProperties` is false, and has `*: any` by default |
| `type` listing one type and null, `nullable: true` beside `type`, or `anyOf` one schema and `{"type":"null"}` | `?T` |
| `$ref` to an entry, or `allOf` with one member, each standing alone | That entry's name, or that member |
| `format`, `pattern`, `minLength`, `maxLength` | Limits on a string |
| `format`, `minimum`, `maximum`, `exclusiveMinimum`, `exclusiveMaximum`, `multipleOf` | Limits on a number or an integer |
| `minItems`, `maxItems`, `uniqueItems` | Limits on an array |

These are ignored: `title`, `description`, `default`, `example`, `examples`, `deprecated`, `readOnly`,
`writeOnly`, `$comment`, `$schema`, `nullable: false`, any keyword that begins `x-` other than
`x-nullable`, and the root's `$id` and the members that hold its entries.

- **`x-nullable` is another spelling of `nullable`,** in any document. Where a schema has both, they count
  as one if they agree, and otherwise the entry is unread.
- **OpenAPI 3.1 dropped `nullable`,** so nobody can tell what its author meant. In a document whose
  `openapi` is 3.1 or later, either spelling, when true, leaves the entry unread, unless the `type` beside
  it already allows null.

An entry that holds anything else, such as `oneOf`, a reference to another file or `properties` without
`type`, is unread. It becomes `distinct Name = any`, so it accepts every value, and only a bare
alias of it is ever merged with it. Entries that refer to it are still read. `unread` lists each
one's `name`, with the JSON `pointer` of a keyword that stopped it. NOTES.md has the odd cases.

The call fails with a `DocumentError`, which says where, if the text isn't JSON, if a `$ref` that begins
with `#` points at nothing in the document, or if two entries have one name. It also fails on text
that's over 1 GiB, or over 10,000 levels deep.

With no name for the root, it also fails if the document is neither an object nor a boolean, or if
`$defs`, `definitions`, `components` or its `schemas` isn't an object. Null or `[]` there holds no
entries, and passes. If the root has a name, those faults leave the root unread, and don't fail the call.

## What's proved
The proofs start from a list of `Definition`s, so they don't cover reading or printing text, or reading
a document. They're about calls that return, and don't rule out a panic. What they say of merging holds
for `merge`, and for `merge_preferring` with any list.

They know an unread entry only as `distinct Name = any`. So if two documents each have an unread `Pay`,
and you give them no prefixes, **the two get the same canonical text, whatever the documents say of them.**

- **Shapes are compared on all that you wrote:** each field, case, choice, limit, optional mark, `*` and
  distinct type. The order of fields, cases, choices and limits is left out.
- **`accepts` follows the table of types,** for every definition and JSON value.
- **No duplicate is missed.** Types of one shape are in one group of `duplicates`, get one name from
  `merge`, and have no `difference`. `duplicates` lists no name twice.

The rules below also rest on checks that run on every call, in linear time: that no group holds two
shapes, that a merge keeps each type's shape, and that a path ends at a difference. It isn't proved that
those checks always pass. If one failed, the call would panic, and not return a wrong answer.

- **Merging never changes which values a type accepts.** Every old name leads to a type in the merged
  schema that has its shape, and for which `accepts` gives the same answer on every JSON value.
- **Only types of one shape are grouped or merged,** and after a merge no two definitions have one shape.
- **A distinct type keeps its name, and stays distinct.** Only a bare alias is ever merged with it. Two
  types aren't merged if one uses it where the other doesn't.
- **A group keeps the name that comes earliest in your list,** unless one of the group is a distinct type
  or an unread entry. No list changes which names are merged with each other.
- **A list with an unknown name fails the call,** and the error gives the first such name. That no other
  list fails is only tested.
- **Types of one shape get the same canonical text,** even in different schemas.
- **Types of different shapes get different canonical text,** even in different schemas. It's proved that
  the definitions to be printed differ. That printing keeps them apart is only tested.
- **`difference` returns a path for any two types of different shapes.** It can be followed in both
  types, and they differ at its end. If it returns none, the two accept the same values.

The claims are in dupetypes.stet, src/merging.stet, proved.stet and src/proofs/dupetypes.stet. Their
terms are defined beside them, and in src/spelling.stet, src/sameness.stet and src/meaning.stet.
`stet prove` checks them.

## What's only tested
The rest is tested by examples, and on random schemas, mostly against the slow, plain models in tests/.
`stet test --scripts` runs the tests.
- Reading text, printing it and `with_prefix` are only tested.
- So is all of `read_json_schema`, including its rules. Entries that accept different values in their
  documents are never merged, even if they differ only on null. A type that reaches no limit and no unread
  entry accepts exactly the values that its entry does, and any other accepts at least those. When the
  call succeeds, every entry has become a definition, and every reference that was read leads to the entry
  that it names.
- Tests check that valid definitions are accepted, invalid ones get the right error, and no call panics.
  The exception is data that's built in code, far deeper than text or JSON can be read. At a million
  levels, a value overflows the stack in `accepts`, and a bare `Definition` can when it's printed or
  given a prefix.
- They check that other type names, another order of members or unrolled recursion leave a type's shape
  the same.
- They check which name a merge keeps of a group with no listed name, how the kept body is written, and
  the order of definitions, fields and groups.
- They check the layout of canonical text, and that it reads back as the same type.
- They check that a path is a shortest one, how it's printed, and the words that describe its end.

The speed below isn't proved either. Some tests are large enough to fail if finding shapes, `difference`
or `accepts` turns quadratic. The scripts in test/ print their times without judging them.

## Speed
Finding the shapes takes O(m log m) time for m fields and other parts, by Hopcroft's algorithm.
test/large.stet reads and merges 200,000 definitions in 0.2 to 0.7 s, or in about 3.5 s if they have 1.2
million tangled fields. Merging one again, with a list of all its names, takes 0.1 to 0.9 s.
A canonical text includes every shape that its type reaches, so it's only made when you ask. To compare
types within one schema, `duplicates` is much cheaper. `accepts` does only a few lookups for each part
of the value, however large the schema is.

test/large_documents.stet reads documents of 200,000 entries in about 0.4 s for 7 MB, or 1.1 s for 32 MB.
