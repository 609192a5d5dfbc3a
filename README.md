# dupetypes
Schemas gathered from many services often define one shape under several names. This Stet package
finds those definitions, even through mutual recursion, and merges them. You get a smaller schema, a
renaming table, a canonical text for each type, and a path to where any two types differ.

Add it with `stet add DIR local/dupetypes`, where DIR is this folder.

```stet
import local/dupetypes

fn main() {
  schema = dupetypes.parse("""
    Tree = \{ label: text, children: [Tree] }
    Node = \{ children: [\{ label: text, children: [Node] }], label: text }
    Menu = \{ label: text, children: [\{ label: int, children: [Menu] }] }
    distinct Outline = Node
    """)

  merged = schema.merge()
  Console.print("{merged.schema}")  // Tree, Menu, and distinct Outline = Tree
  Console.print(merged.renames["Node"])  // Tree
  Console.print(schema.canonical_text("Node"))  // T0 = { children: [T0], label: text }

  if schema.difference("Tree", "Menu") is some(difference) {
    Console.print("{difference}")  // at $.children[].label: text, against int
  }
}
```

demo/main.stet gathers two services' schemas from files. To build it, run
`stet build demo/main.stet -o tmp/demo`.

## Calls
| Call | What it does |
|-|-|
| `parse(text)` | Reads a whole schema. Printing a schema gives such text. |
| `parse_definitions(text)` | Reads definitions that may refer to others. You can also build a `Definition` as data (src/syntax.stet). |
| `with_prefix(prefix, definitions)` | Renames one service's types, so that they don't clash with another's. |
| `Schema.new(definitions)` | Checks the definitions, and works out their shapes. |
| `schema.definitions`, `schema.has(name)` | Say what it defines. |
| `schema.duplicates()` | Lists the groups of names that have one shape. |
| `schema.merge()` | Returns a `schema` with one definition of each shape, and `renames`, which has every old name. |
| `schema.canonical_text(name)` | Returns text that's equal for equal shapes, even in different schemas. It parses as a schema whose first definition is that type. |
| `schema.difference(left, right)` | Returns a shortest `path` to where two types differ, and what each has there. It's none if they have one shape. |
| `schema.accepts(name, value)` | Says whether a `json.Tree` is a value of the type. |

Bad text fails with a `ParseError`, which has a line and a column. A `SchemaError` means a name that's
undefined or defined twice, a member that's listed twice, or a circle such as `A = ?A`. Asking about a
name that the schema lacks fails with `UnknownType`.

## Types
A definition is `Name = type`, or `distinct Name = type`. A comment starts with `#`. A name is made of
ASCII letters, digits, `_` and `.`, or else is a JSON string.

| Type | The JSON values that it accepts | Its step in a path |
|-|-|-|
| `any`, `null`, `bool`, `number`, `text` | Any value, or any of that kind | |
| `int` | A number that's written with no fraction or exponent | |
| `enum { red, green }` | One of those strings | |
| `?T` | null, or a T | `!` |
| `[T]` | An array of Ts | `[]` |
| `(A, B)` | An array of an A and a B | `[0]`, `[1]` |
| `map<T>` | An object whose values are Ts | `{}` |
| `{ a: A, b?: B }` | An object with `a`, perhaps `b`, and nothing else | `.a`, `.b` |
| `variant { a: A, b: B }` | An object with just one of those members | `:a`, `:b` |
| `Name` | What that definition accepts | |

Two types have one shape if they unroll into the same tree, whatever their names and the order of their
fields, cases and choices. A distinct type accepts what its body does, but its name is part of its
shape. So it's never merged away, and `[UserId]` is never merged with `[OrderId]`.

## What's proved
- **Merging never changes which values a type accepts.** Every old name leads to a type in the merged
  schema for which `accepts` gives the same answer, on every JSON value (proved.stet).
- **A path from `difference` is real.** It can be followed in both types, and they differ at its end.
- **If `difference` returns none,** no path leads to a difference, and the two types accept the same
  values.

The refinement, the merge and the search for a path aren't proved themselves. Their answers are checked
on every call, in linear time, and a wrong one would panic. What's proved is that an answer which passes
its check has these properties. The proofs start from the graph that definitions are turned into.

## What's only tested
These are tested by examples, and on random schemas against slow, plain models (tests/):
- Reading and printing text, turning definitions into a graph, and that `accepts` follows the table above.
- That no duplicate is missed, that distinct types keep their names, and that those checks never panic.
- That canonical texts are equal exactly when shapes are, and that they read back as the same type.
- That a path is a shortest one, that its steps name the right fields, and the words that describe its end.

## Speed
Finding the shapes takes O(m log m) time for m fields and other parts, by Hopcroft's algorithm.
test/large.stet reads and merges 200,000 definitions in about 0.3 s, or in about 2 s if they have 1.2
million tangled fields. A canonical text includes every shape that its type reaches, so it's only made
when you ask. To compare types within one schema, `duplicates` is much cheaper.
