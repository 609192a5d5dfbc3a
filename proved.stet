// The package's laws, in terms of the calls that its users make. They can't import this file.

import json { Tree }
import ./dupetypes { Definition, Schema, Step, UnknownType }

pub proof fn merging_keeps_values(schema: Schema, name: Text, value: Tree) {
  require schema.has(name)

  claim if schema.merge() returns merged {
    merged.renames.get(name) is some(new_name)
      and merged.schema.has(new_name)
      and if schema.accepts(name, value) returns before {
        if merged.schema.accepts(new_name, value) returns after { after == before }
      }
  }
}

pub proof fn no_duplicate_is_left(schema: Schema, one: Text, other: Text) {
  require one != other

  claim if schema.merge() returns merged { not merged.schema.is_like(one, merged.schema, other) }
}

pub proof fn a_distinct_type_stays(schema: Schema, definition: Definition) {
  require schema.definitions.has(definition), definition.is_distinct

  claim if schema.merge() returns merged {
    merged.renames.get(definition.name) == definition.name
      and any left in merged.schema.definitions {
        left.name == definition.name and left.is_distinct
      }
  }
}

// For instance, one may use a distinct type at the end of the path, where the other doesn't.
pub proof fn types_that_differ_stay_apart(
  schema: Schema,
  one: Text,
  other: Text,
  path: List<Step>,
) {
  require schema.differ_at(one, other, path)

  claim if schema.merge() returns merged { merged.renames.get(one) != merged.renames.get(other) }
}

pub proof fn no_list_changes_values(
  schema: Schema,
  preferred: List<Text>,
  name: Text,
  value: Tree,
) {
  require schema.has(name)

  claim if schema.merge_preferring(preferred) returns merged {
    merged.renames.get(name) is some(new_name)
      and merged.schema.has(new_name)
      and if schema.accepts(name, value) returns before {
        if merged.schema.accepts(new_name, value) returns after { after == before }
      }
  }
}

pub proof fn no_list_changes_what_is_merged(
  schema: Schema,
  preferred: List<Text>,
  one: Text,
  other: Text,
) {
  require schema.has(one), schema.has(other)

  claim if schema.merge() returns plain {
    if schema.merge_preferring(preferred) returns merged {
      (merged.renames.get(one) == merged.renames.get(other))
        == (plain.renames.get(one) == plain.renames.get(other))
    }
  }
}

pub proof fn no_list_leaves_a_duplicate(
  schema: Schema,
  preferred: List<Text>,
  one: Text,
  other: Text,
) {
  require one != other

  claim if schema.merge_preferring(preferred) returns merged {
    not merged.schema.is_like(one, merged.schema, other)
  }
}

pub proof fn no_list_renames_a_distinct_type(
  schema: Schema,
  preferred: List<Text>,
  definition: Definition,
) {
  require schema.definitions.has(definition), definition.is_distinct

  claim if schema.merge_preferring(preferred) returns merged {
    merged.renames.get(definition.name) == definition.name
      and any left in merged.schema.definitions {
        left.name == definition.name and left.is_distinct
      }
  }
}

// The name at `at` is the first of its group in the list, and the group has no distinct type.
pub proof fn the_earliest_name_is_kept(
  schema: Schema,
  preferred: List<Text>,
  at: Size,
  other: Text,
) {
  require at < preferred.size, schema.is_like(other, schema, preferred[at])
  require every earlier in preferred[..at] { not schema.is_like(earlier, schema, preferred[at]) }
  require every marked in schema.definitions {
    if marked.is_distinct { not schema.is_like(marked.name, schema, preferred[at]) }
  }

  claim if schema.merge_preferring(preferred) returns merged {
    merged.renames.get(other) == preferred[at]
  }
}

pub proof fn the_first_unknown_name_fails(schema: Schema, preferred: List<Text>, at: Size) {
  require at < preferred.size, not schema.has(preferred[at])
  require every earlier in preferred[..at] { schema.has(earlier) }

  claim schema.merge_preferring(preferred) fails UnknownType { name } and name == preferred[at]
}
