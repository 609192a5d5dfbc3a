# dupetypes
Schemas gathered from many services often define one shape under several names. This Stet package
finds those definitions, even through mutual recursion, and merges them. You get a smaller schema, a
renaming table, a canonical text for each type, and a path to where any two types differ.

Add it with `stet add DIR local/dupetypes`, where DIR is this folder.

```stet
import local/dupetypes

fn main() {
  schema = dupetypes.parse("""
    Tree = \{ label: text, children: [Tree] }
    Node = \{ children: [\{ label: text, children: [Node] }], label: text }
    Menu = \{ label: text, children: [\{ label: int, children: [Menu] }] }
    distinct Outline = Node
    """)

  merged = schema.merge()
  Console.print("{merged.schema}")  // Tree, Menu, and distinct Outline = Tree
  Console.print(merged.renames["Node"])  // Tree
  Console.print(schema.canonical_text("Node"))  // T0 = { children: [T0], label: text }

  if schema.difference("Tree", "Menu") is some(difference) {
    Console.print("{difference}")  // at $.children[].label: text, against int
  }
}
```

demo/main.stet gathers two services' schemas from files. To build it, run
`stet build demo/main.stet -o tmp/demo`.

## Calls
| Call | What it does |
|-|-|
| `parse(text)` | Reads a whole schema. Printing a schema gives such text. |
| `parse_definitions(text)` | Reads definitions that may refer to others. You can also build a `Definition` as data (src/syntax.stet). |
| `with_prefix(prefix, definitions)` | Renames one service's types, so that they don't clash with another's. |
| `Schema.new(definitions)` | Checks the definitions, and works out their shapes. |
| `schema.definitions`, `schema.has(name)` | Say what it defines. |
| `schema.duplicates()` | Lists the groups of names that have one shape. |
| `schema.merge()` | Returns a `schema` with one definition of each shape, and `renames`, which has every old name. |
| `schema.canonical_text(name)` | Returns text that's equal for equal shapes, even in different schemas. It parses as a schema whose first definition is that type. |
| `schema.difference(left, right)` | Returns a shortest `path` to where two types differ, and what each has there. It's none if they have one shape. |
| `schema.accepts(name, value)` | Says whether a `json.Tree` is a value of the type. |

Bad text fails with a `ParseError`, which has a line and a column. A `SchemaError` means a name that's
undefined or defined twice, a member or a limit that's listed twice, a circle such as `A = ?A`, or a definition
that's nested more than 1000 levels deep. Asking about a name that the schema lacks fails with
`UnknownType`.

## Types
A definition is `Name = type`, or `distinct Name = type`. A comment starts with `#`. A name is made of
ASCII letters, digits, `_` and `.`, or else is a JSON string.

| Type | The JSON values that it accepts | Its step in a path |
|-|-|-|
| `any`, `null`, `bool`, `number`, `text` | Any value, or any of that kind | |
| `int` | A number that's written with no fraction or exponent | |
| `enum { red, green }` | One of those strings | |
| `?T` | null, or a T | `!` |
| `[T]` | An array of Ts | `[]` |
| `(A, B)` | An array of an A and a B | `[0]`, `[1]` |
| `map<T>` | An object whose values are Ts | `{}` |
| `{ a: A, b?: B }` | An object with `a`, perhaps `b`, and nothing else | `.a`, `.b` |
| `{ a: A, *: T }` | An object with `a`, and any other members that are Ts | `.a`, `{}` |
| `variant { a: A, b: B }` | An object with just one of those members | `:a`, `:b` |
| `text<format: "uuid">`, `[T]<minItems: 1>` | What it accepts without its limits | `[]`, for a list |
| `Name` | What that definition accepts | |

Two types have one shape if they unroll into the same tree, whatever their names and the order of their
fields, cases and choices. A distinct type accepts what its body does, but its name is part of its
shape. So it's never merged away, and `[UserId]` is never merged with `[OrderId]`.
`{ *: T }` has the shape of `map<T>`.

Limits may follow `text`, `int`, `number` or a list. Each has a name, listed once, and a JSON string,
number or boolean. They're part of a type's shape, in any order, and numbers are compared as written, so
`1` isn't `1.0`. **Checking a value ignores limits:** `text<maxLength: 1>` accepts `"abc"`.

## What's proved
The proofs start from a list of `Definition`s, so they don't cover reading or printing text. They're
about calls that return, and don't rule out a panic. The claims are in dupetypes.stet, proved.stet and
src/proofs/dupetypes.stet.

- **A schema means what was written.** Its graph keeps each name, optional mark, distinct mark and
  reference of its definitions, with the members sorted by name (src/spelling.stet). Below, two types
  have one shape if they unroll from there into the same tree (src/sameness.stet).
- **`accepts` follows the table above,** for every definition and JSON value (src/meaning.stet).
- **No duplicate is missed.** Types of one shape are in one group of `duplicates`, get one name from
  `merge`, and have no `difference`. No name is listed twice.

The next ones also rest on checks that run on every call, in linear time: that no group holds two
shapes, that a merge's new types have the old ones' shapes, and that a path ends at a difference. The
code that proposes those answers isn't proved to pass. A wrong answer would panic, and not be returned.

- **Merging never changes which values a type accepts.** Every old name leads to a type in the merged
  schema that has its shape, and for which `accepts` gives the same answer on every JSON value.
- **Only types of one shape are grouped or merged,** and after a merge no two definitions have one shape.
- **A distinct type keeps its name and its mark.** Only a bare alias is ever merged with it. Two types
  aren't merged if a path leads to it in one, and to something else in the other.
- **Types of one shape get the same canonical text,** even in different schemas.
- **Types of different shapes get different canonical definitions,** even in different schemas. That
  those are then printed as different texts is only tested.
- **`difference` returns a path for any two types of different shapes.** It can be followed in both
  types, and they differ at its end. If it returns none, the two accept the same values.

## What's only tested
These are tested by examples, and on random schemas, mostly against slow, plain models (tests/):
- Reading and printing text, and `with_prefix`.
- That valid definitions are accepted, that invalid ones get the right error, and that no call panics.
  The exception is data that's built in code, far deeper than text or JSON can be read. At a million
  levels, a value overflows the stack in `accepts`, and a bare `Definition` can when it's printed or
  given a prefix.
- That other type names, another order of members or unrolled recursion lead to the same tree.
- Which of a group's names a merge keeps, and the order of definitions, fields and groups.
- The layout of canonical text, and that it reads back as the same type.
- That a path is a shortest one, how it's printed, and the words that describe its end.

The speed below isn't proved either. Some tests are large enough to fail if finding shapes, `difference`
or `accepts` turns quadratic. test/large.stet prints its times without judging them.

## Speed
Finding the shapes takes O(m log m) time for m fields and other parts, by Hopcroft's algorithm.
test/large.stet reads and merges 200,000 definitions in 0.2 to 0.7 s, or in about 3.5 s if they have 1.2
million tangled fields. A canonical text includes every shape that its type reaches, so it's only made
when you ask. To compare types within one schema, `duplicates` is much cheaper. `accepts` does only
a few lookups for each part of the value, however large the schema is.
