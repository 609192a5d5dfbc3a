// The inside of `merge` and `merge_preferring`, and what's proved of them.

part of dupetypes

fn Schema.check_known(self, names: [Text]) fails UnknownType {
  claim succeeds == every name in names { @has(name) }

  // The error gives the first name that the schema lacks.
  claim every at, name in names {
    if not @has(name) and every earlier in names[..at] { @has(earlier) } {
      fails UnknownType { name: unknown } and unknown == name
    }
  }

  for name in names {
    if not @has(name) { fail UnknownType { name } }
  }
}

// A caller's proof sees these claims through `merge` and `merge_preferring`, so long as those two
// have none of their own.
fn Schema.merge_with(self, preferred: [Text]) -> Merged {
  proved require every name in preferred { @has(name) }
  claim merge_check.keeps_values(@linked, result.renames, result.schema.linked)

  // Every old name leads to a type of its own shape.
  claim every definition in @definitions {
    result.renames.get(definition.name) is some(new_name)
      and @is_like(definition.name, result.schema, new_name)
  }

  // The table has no other names.
  claim every name, _ in result.renames { @has(name) }

  // Two names are merged exactly when they have one shape.
  claim every one in @definitions {
    every other in @definitions {
      (result.renames.get(one.name) == result.renames.get(other.name))
        == @is_like(one.name, self, other.name)
    }
  }

  // No two types are merged if a path leads to a difference, such as a distinct type in just one.
  claim every one in @definitions {
    every other in @definitions {
      every path: List<Step> {
        if @differ_at(one.name, other.name, path) {
          result.renames.get(one.name) != result.renames.get(other.name)
        }
      }
    }
  } by {
    if result.renames.get(one.name) == result.renames.get(other.name) {
      difference.one_shape_never_differs(
        @linked.graph,
        @shapes,
        @linked.roots[one.name],
        @linked.roots[other.name],
        path,
      )
    }
  }

  // No duplicate is left.
  claim every one in result.schema.definitions {
    every other in result.schema.definitions {
      if result.schema.is_like(one.name, result.schema, other.name) { one.name == other.name }
    }
  } by {
    after = result.schema.linked
    sameness.twins_compare_the_same(
      @linked.graph,
      @linked.roots[one.name],
      @linked.roots[other.name],
      after.graph,
      after.roots[one.name],
      after.roots[other.name],
    )
  }

  // What's left was there before, under the same name and with the same mark.
  claim every left in result.schema.definitions {
    result.renames.get(left.name) == left.name and any definition in @definitions {
      definition.name == left.name and definition.is_distinct == left.is_distinct
    }
  }

  // Only a bare alias of a distinct type is merged with it, and the distinct type keeps its name.
  claim every marked in @definitions {
    if marked.is_distinct {
      every other in @definitions {
        if result.renames.get(other.name) == result.renames.get(marked.name) {
          result.renames.get(other.name) == marked.name
            and (other == marked or (other.body is :named(_) and not other.is_distinct))
        }
      }
    }
  }

  claim @keeps_earliest(preferred, result.renames)

  originals = @originals()
  renames = @kept_names(preferred, originals)
  var kept = List<Definition>()
  for definition in @definitions {
    invariant every left in kept {
      renames.get(left.name) == left.name and any original in @definitions {
        original.name == left.name and original.is_distinct == left.is_distinct
      }
    }

    if renames[definition.name] == definition.name {
      // An alias can't keep its own body, since it would come to refer to itself.
      source = if definition.is_alias() {
        originals[@shape_of(definition.name)]
      } else {
        definition
      }

      kept.push(renaming.renamed(Definition { ..definition, body: source.body }, renames))
    }
  }

  schema = Schema.new(kept) catch e { panic("merging broke the schema: {e}") }
  if not merge_check.check_merge(@linked, renames, schema.linked, schema.shapes) {
    panic("merging changed a type's shape")
  }

  Merged { schema, renames }
}

// Whether each listed name stays, unless it has the shape of an earlier one or of a distinct type.
spec fn Schema.keeps_earliest(self, preferred: [Text], renames: Map<Text, Text>) -> Bool {
  every at, name in preferred {
    renames.get(name) == name
      or any earlier in preferred[..at] { @is_like(earlier, self, name) }
      or any marked in @definitions { marked.is_distinct and @is_like(marked.name, self, name) }
  }
}

// Returns the first definition that spells each shape out, as an alias doesn't.
fn Schema.originals(self) -> Map<Size, read Definition> {
  claim @are_originals(result)

  var originals = Map<Size, read Definition>()
  for definition in @definitions {
    if not definition.is_alias() {
      _ = originals.get_or_insert(@shape_of(definition.name), definition)
    }
  }

  originals
}

spec fn Schema.are_originals(self, originals: Map<Size, read Definition>) -> Bool {
  every shape, original in originals {
    not original.is_alias()
      and @linked.roots.get(original.name) is some(root)
      and @shapes.shape_of.get(root) == shape
      and any definition in @definitions { definition == original }
  }
}

// Each shape keeps the first of its names that's preferred, or else the name of its original.
fn Schema.kept_names(
  self,
  preferred: [Text],
  originals: Map<Size, read Definition>,
) -> Map<Text, Text> {
  proved require @are_originals(originals)
  claim every definition in @definitions {
    result.get(definition.name) is some(name) and any keeper in @definitions {
      keeper.name == name
        and (not keeper.is_alias() or (preferred.has(name) and not definition.is_distinct))
        and @is_like(definition.name, self, name)
    }
  }

  claim every one in @definitions {
    every other in @definitions {
      if @is_like(one.name, self, other.name) { result.get(one.name) == result.get(other.name) }
    }
  }

  claim every name, _ in result { @has(name) }
  claim @keeps_earliest(preferred, result)

  preferred_for = @preferred_by_shape(preferred)
  var renames = Map<Text, Text>()
  for done, definition in @definitions {
    invariant every earlier in @definitions[..done] {
      originals.get(@shape_named(earlier.name)) is some(original)
        and renames.get(earlier.name)
          == kept_name(original, preferred_for.get(@shape_named(earlier.name)))
    }

    shape = @shape_of(definition.name)
    renames[definition.name] = kept_name(originals[shape], preferred_for.get(shape))
  }

  prove every name in preferred {
    originals.get(@shape_named(name)) is some(original)
      and renames.get(name) == kept_name(original, preferred_for.get(@shape_named(name)))
      and @is_like(original.name, self, name)
  }

  renames
}

// A distinct type's name is part of its shape, so no alias can take its place.
fn kept_name(original: Definition, preferred: Str?) -> Str {
  if original.is_distinct { original.name } else { preferred else original.name }
}

// Returns the name that's listed first for each shape, if any is.
fn Schema.preferred_by_shape(self, preferred: [Text]) -> Map<Size, Str> {
  claim every shape, first in result {
    preferred.has(first) and @has(first) and @shape_named(first) == shape
  }

  claim every at, name in preferred {
    @has(name)
      and (result.get(@shape_named(name)) == name
        or any earlier in preferred[..at] { @is_like(earlier, self, name) })
  }

  var by_shape = Map<Size, Str>()
  for done, name in preferred {
    invariant every shape, first in by_shape {
      any at in 0..done { preferred[at] == first } and @has(first) and @shape_named(first) == shape
    }

    invariant every at, listed in preferred[..done] {
      @has(listed)
        and (by_shape.get(@shape_named(listed)) == listed
          or any earlier in preferred[..at] { @is_like(earlier, self, listed) })
    }

    _ = by_shape.get_or_insert(@shape_of(name), name)
  }

  by_shape
}
