# Notes

## Open questions
- **Is a distinct type's name part of its canonical text?** SPEC.md wants text that is independent
  of names, and also wants distinct types left alone. Here the name is part of the text. Otherwise
  `UserId` and `OrderId` would get one text, and anyone who keys a registry by it would merge them.
- **Which schema language?** SPEC.md names none, so the package has a small one of its own, whose
  values are JSON. It has tagged variants and nullable types, but no untagged unions.

## Rules that must always hold
1. Merging never changes which values a type accepts.
2. A type that I marked as distinct keeps its name, and is never merged with another definition's
   shape. Nor are two types merged if one uses it where the other doesn't.
3. After a merge, no two definitions have the same shape, and every old name leads to one that's left.
4. Definitions that differ only in type names, field order or unrolled recursion get identical
   canonical text, even in different schemas. Types of different shapes never do.
5. Any two structurally different types come with a path, and they really differ where it ends.
