# Reviews

## 2027-01-07, of b94cb35
I found no bug in merging, preferred names, canonical text, paths or `accepts`. There are three small
ones in `read_json_schema`, all on unusual documents.

### What I tried
- 32,000 random schemas with planted duplicates, aliases, distinct types, odd names and lists of
  preferred names, against a model of my own. It checked the table, the merged text, which canonical
  texts are equal, that each text reads back, and that each path is a shortest one.
- 1,500 random documents against Python's jsonschema, and 100,000 damaged texts and documents for panics.
  I had no real service's document.
- About 50 cases by hand: repeated keys, escapes, anchors, text that looks like a `$ref`, and prefixes.
- About 30 large inputs, of up to 400,000 definitions or 10,000 levels. No call took over 2 s.

### Bugs
1. **If a document repeats `components`, `schemas` or `$defs`, entries are lost, or references are
   misjudged.** This can happen when two files are pasted together. README.md says that each entry
   becomes a definition, and that a `$ref` fails the call if it points at nothing.
   - `{"components":{"schemas":{"A":{"type":"string"}},"schemas":{"B":true}}}` should give A and B, as
     it does when `components` is what's repeated, or else fail. It gave only `B = any`, with nothing in
     `unread`. If both are named A, the first is dropped, though two entries with one name should fail.
   - `{"$defs":{"A":{"type":"string"}},"$defs":{"B":{"$ref":"#/$defs/A"}}}` should give `A = text` and
     `B = A`, as it does with the two `$defs` swapped. It failed with "the reference at /$defs/B/$ref
     points at nothing in the document". An OpenAPI document fails in that way if `paths` refers to a
     schema, and a second `components` holds only `securitySchemes`.
   - `{"$defs":{"A":{"$ref":"#/no"}},"$defs":{}}` should fail, as it does without the empty `$defs`. It
     succeeded, with A unread.
2. **One stray `%` in a `$ref` stops its real escapes from being read.** In
   `{"$defs":{"Top 10%":{"type":"string"},"L":{"$ref":"#/$defs/Top%2010%"}}}`, L should be `"Top 10%"`,
   since `%20` is a space, and NOTES.md says that a `%` that isn't an escape stands for itself. The call
   failed with "points at nothing". With another entry, `"Top%2010%":{"type":"integer"}`, L was silently
   read as that one, and merged with it.
3. **A repeated `nullable` is read if `false` comes first.** In
   `{"$defs":{"A":{"type":"string","nullable":false,"nullable":true}}}`, A should be unread, as it is in
   the other order, since NOTES.md says so of an entry that repeats a keyword. It was read as `?text`.

### For the owner to decide
These follow README.md or NOTES.md, but could hurt a user. I saw each one.
- **Should entries that accept different values share a canonical text?** Read
  `{"$defs":{"Pay":{"oneOf":[{"type":"string"},{"type":"integer"}]}}}`, and then separately the same with
  boolean and null. Both texts are `distinct Pay = any`, and types that use Pay match too. Someone who
  compares two versions of an API by canonical text sees no change in any unread entry.
- **Should `x-nullable`, `readOnly` and `writeOnly` be ignored?** Swagger 2.0 documents allow null by
  `{"type":"string","x-nullable":true}`. That's read as `text`, and merged with a plain string. A record
  with a read-only `p` is merged with one whose `p` is write-only. Neither is listed in `unread`.
- **Should a preferred name lose without a word?** With `Uid = UserId` and `distinct UserId = int`,
  preferring Uid keeps UserId (the open question in NOTES.md). That also happens to a `$ref` to any `oneOf`
  entry, where the user never marked anything as distinct.
- **Should these valid documents fail as a whole, with "points at nothing"?** One is draft 4's
  `{"definitions":{"A":{"id":"#a"},"B":{"$ref":"#a"}}}`, which with `$id` only leaves A and B unread.
  Another is OpenAPI with data such as `{"$ref":"#/no"}` in a link's `requestBody`, or in an `x-` member of
  `responses`.
- **`accepts` is no validator for a document.** For `{"type":"integer","maximum":5}`, it accepts `9` and
  refuses `1.0`. JSON Schema does the opposite.
- **Hostile input can be costly.** A 60 KB schema with one long name merges into 400 MB. A value that's
  built in code stops the program in `accepts` at a million levels, though not at 100,000.

### What's called proved
README.md said that `merge_preferring` is proved to fail "just when" a name is unknown. Only its helper has
that claim. In a scratch copy, I made the call also refuse a list that begins with one name twice, and
every claim was still proved. README.md now lists that half as tested. It also says that the proofs see an
unread entry only by its name.

## 2027-01-07, of 9d24cdb
I found no new bug. The code hasn't changed since the review above, so its three bugs are still open.

### What I tried
I called the package from a separate program, which added it by `stet add`.
- 1,964 real documents, mostly AWS's CloudFormation and SAM schemas, with the JSON Schema and OpenAPI
  metaschemas. I read each with and without a root name, and compared every entry with a reader of my own.
  Four fail the call (below). In the rest, the readers differed only on an entry that refers to itself,
  which NOTES.md rightly has as unread. None was a service's own OpenAPI document.
- 25,361 of those entries in one schema. They merged into 10,208, in just the groups that I got by unfolding
  their JSON. The schema read back from its text, a second merge changed nothing, and preferring every
  name in reverse order changed no canonical text.
- 584 strings of surrogate halves, backslashes and U+FFFD, and about 70 odd documents and texts by hand,
  with their errors' lines and columns. I also ran README.md's three examples and the demo.
- Eleven kinds of nesting, at and over the limit of 1000 levels, both in `main` and in two tasks at once.
- 35 large inputs, such as 200,000 types that differ only in a limit, or 200,000 fields that are 990 levels
  down. Reading, printing and merging one several times took under 5 s in all.

I didn't try a JavaScript or browser build, whose stack is much smaller.

### For the owner to decide
These follow README.md or NOTES.md, but could hurt a user. I saw each one.
- **Should a slightly misspelled `$ref` cost the whole document?** Three of AWS SAM's schemas write
  `#definitions/B`, with no first slash, and cfn-lint's schema for state machines writes `#/` for the root.
  Strictly, those point at nothing, so the call fails and gives no entry. To see it, read
  `{"definitions":{"A":{"$ref":"#definitions/B"},"B":true}}`.
- **Should `nullable: true` count in OpenAPI 3.1?** That version dropped the keyword, so there
  `{"type":"string","nullable":true}` refuses null. It's still read as `?text`, and merged with
  `{"type":["string","null"]}`, which accepts null. That's the table in README.md against rule 6 of NOTES.md.
- **Should the wrong kind of file be read without a word?** With no root name, `[]`, `3` and
  `{"$defs":[{"type":"string"}]}` each succeed, with no definitions and nothing in `unread`. So a service
  can drop out of a gathered schema unnoticed.
- **Should a `$ref` to a missing OpenAPI example fail the call?** In `paths`,
  `"examples":{"e":{"$ref":"#/components/examples/No"}}` is a real reference, but it's taken for data, and
  passes. No type is affected.

One blemish: a syntax error in a document of several lines gives its place twice, as in "has a syntax
error at line 3, column 1, on line 3, column 1".
