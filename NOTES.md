# Notes

## Rules that must always hold
1. Merging never changes which values a type accepts. Whatever names I prefer, every old name leads to
   a type that accepts the same values as before.
2. A type that I marked as distinct keeps its name, and is never merged with another definition's
   shape. Nor are two types merged if one uses it where the other doesn't.
3. After a merge, no two definitions have the same shape, and every old name leads to one that's left.
   That holds whatever names I prefer, and they never change which definitions are merged with each other.
4. Definitions that differ only in type names (other than a distinct type's), field order or unrolled
   recursion get identical canonical text, even in different schemas. Types of different shapes never do.
5. Any two structurally different types come with a path, and they really differ where it ends.
6. Two entries that accept different values in their documents are never merged, even if they differ
   only in that one allows null and the other refuses it.
7. A type that's read from a document, and reaches no limit and no unread entry, accepts exactly the
   values that its entry does. Any other accepts at least those.
8. When reading a document succeeds, every entry of it has become a definition, and every reference
   that was read leads to the entry that it names.

## Other rules

### Shapes and merging
- Shapes are compared, and not sets of values. `?null` and `null` accept the same values, and so do
  `??int` and `?int`, but they aren't merged.
- `text<>` has the shape of `text`. A limit's string is compared by what it says, whatever its escapes.
- A distinct type's name includes its prefix, so two services' `distinct Id` stay apart. The name is
  part of canonical text too, so a prefix changes the text of every type that uses a distinct one.
- An alias of a distinct type is merged into that type. A distinct type's own references are rewritten.
- A merge never puts a name in place of a type that's written inline, even if a definition has its shape.

### Text
- Names are compared and sorted by their bytes. A type that's named like a keyword needs quotes.
- A name may be of any length, and so may a chain of names that each refer to the next.
- A line ends at LF, CR LF or a lone CR, and so does a comment. A byte-order mark at the start is
  skipped, though it counts in an error's offset and column.
- A quoted name or limit that has half of a surrogate pair, such as `"\ud800"`, is refused.
- An open record's `*` may be written anywhere among its fields, once. It's printed last.
- Canonical text sorts members and limits by name. It gives a definition to the type itself, to each
  distinct type, and to each other shape that's mentioned twice or is more than 8 levels deep, unless
  that's a primitive with no limits. Those without a distinct name are T0, T1 and so on, in order of
  first mention, skipping any name that a distinct type in the text has.

### What an entry is read as
- An enum keeps the choices that its `type` and `const` allow, each once. If only null is left it's
  `null`, and if nothing is, `enum {}`. An enum can't have limits, so one that does is unread.
- An open object with no properties is read as a map. A `type` that lists just one type is that type.
- OpenAPI 3.0's `exclusiveMinimum: true` is kept as a limit, as written, and so is `exclusiveMaximum: true`.
- These are unread: `false` (but for `additionalProperties`), `anyOf` beside another keyword, a keyword
  whose value is of the wrong kind, and a `$ref` to an anchor or to a place that isn't an entry.
- What `Schema.new` would refuse is unread: each entry in a circle such as `A = ?A`, and one that's
  nested too deeply.
- An entry that repeats a keyword or a property is unread. A repeat in what's ignored does no harm, so
  `nullable: false` may come twice, but not beside `nullable: true`.
- Half of a surrogate pair would be read as U+FFFD. So in a document that has one, an entry is unread if
  a field's name, a choice, a limit or a `$ref` has either. In a description, it does no harm.
- A named root is unread if its `$defs`, `definitions` or `components` gives no object of entries, as
  with `"$defs":null` or `"components":{}`, unless another copy of that member gives one.
- `openapi` may be a string or a number, and only its major and minor numbers count. If it's repeated,
  the document is 3.1 or later if any copy says so.

### References, and documents that are refused
- References count in every copy of any repeated member, such as `paths`. A `$ref` may point into any
  copy, and one that points at nothing fails the call, even if a later copy would hide it.
- A `$ref` to nothing fails the call even in an unread entry, or in OpenAPI's `paths`.
- A `$ref` inside `const`, `enum` or an ignored keyword is data, and may point at nothing. One below an
  `$id` may point into that part of the document.
- In a `$ref`, a `%` that isn't an escape stands for itself, and so does one whose escapes spell no
  character, as in `50%de`. The escapes beside it are still read.
- Two entries have one name if `$defs` and `definitions` both have an `A`, or the root is given an
  entry's name. The call then fails, and points at the second.
- A `$defs`, `definitions`, `components` or `schemas` of the wrong kind counts even beside a good copy. If
  a document has several faults, the error is for that, then for a `$ref`, and then for a name.
