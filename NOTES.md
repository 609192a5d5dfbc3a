# Notes

## Open questions
- **Is a distinct type's name part of its canonical text?** SPEC.md wants text that is independent
  of names, and also wants distinct types left alone. Here the name is part of the text. Otherwise
  `UserId` and `OrderId` would get one text, and anyone who keys a registry by it would merge them.
  The price is that `with_prefix` changes the text of every type that uses a distinct one, and that
  two services' `distinct Id = int` get one text if they're read separately, with no prefix.
- **Which schema language?** SPEC.md names none, so the package has a small one of its own, whose
  values are JSON. It has tagged variants and nullable types, but no untagged unions.
- **Should a nullable type that's made nullable again be merged with it?** With `B = ?int`, `?B` has
  the shape `??int`, so it stays apart from `?int`, though they accept the same values. Collapsing
  them would find more duplicates, and would change canonical text that users have stored.
- **Should `difference` compare types of two schemas?** Canonical text does, but for a path both
  have to be gathered into one. If that takes a prefix, the path may end at a renamed distinct type.
- **Should names have a length limit, for schemas from strangers?** They have none. A merge writes
  the kept name at every reference, so 60 KB with one very long name can merge into 400 MB.

## Rules that must always hold
1. Merging never changes which values a type accepts.
2. A type that I marked as distinct keeps its name, and is never merged with another definition's
   shape. Nor are two types merged if one uses it where the other doesn't.
3. After a merge, no two definitions have the same shape, and every old name leads to one that's left.
4. Definitions that differ only in type names (other than a distinct type's), field order or unrolled
   recursion get identical canonical text, even in different schemas. Types of different shapes never do.
5. Any two structurally different types come with a path, and they really differ where it ends.

## Other rules
- Of a group, the merge keeps the first definition that isn't a bare alias such as `A = B`. It keeps
  the order of definitions and of fields, and changes only the references.
- An alias of a distinct type is merged into that type. A distinct type's own references are rewritten.
- A type that's written inline stays inline, even if some definition has its shape.
- Shapes are compared, and not sets of values. `?null` and `null` accept the same values, and so do
  `??int` and `?int`, but they aren't merged.
- A distinct type's name includes its prefix, so two services' `distinct Id` stay apart.
- Names are compared and sorted by their bytes. A type that's named like a keyword needs quotes.
- In text, a line ends at LF, CR LF or a lone CR, and so does a comment. A byte-order mark at the
  start is skipped, though it counts in an error's offset and column.
- In text, a quoted name that has half of a surrogate pair, such as `"\ud800"`, is refused.
- One definition can be nested 1000 levels deep, in text or as data. Chains of names have no limit.
- Canonical text sorts members by name. It gives a definition to the type itself, to each distinct
  type, and to each other shape that's mentioned twice or is more than 8 levels deep, unless that's a
  primitive. Those without a distinct name are T0, T1 and so on, in order of first mention, skipping
  any name that a distinct type in the text has.
