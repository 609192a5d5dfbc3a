// The package's laws, in terms of the calls that its users make. They can't import this file.

import json { Tree }
import ./dupetypes { Definition, Schema, Step }

pub proof fn merging_keeps_values(schema: Schema, name: Text, value: Tree) {
  require schema.has(name)

  claim if schema.merge() returns merged {
    merged.renames.get(name) is some(new_name)
      and merged.schema.has(new_name)
      and if schema.accepts(name, value) returns before {
        if merged.schema.accepts(new_name, value) returns after { after == before }
      }
  }
}

pub proof fn no_duplicate_is_left(schema: Schema, one: Text, other: Text) {
  require one != other

  claim if schema.merge() returns merged { not merged.schema.is_like(one, merged.schema, other) }
}

pub proof fn a_distinct_type_stays(schema: Schema, definition: Definition) {
  require schema.definitions.has(definition), definition.is_distinct

  claim if schema.merge() returns merged {
    merged.renames.get(definition.name) == definition.name
      and any left in merged.schema.definitions {
        left.name == definition.name and left.is_distinct
      }
  }
}

// For instance, one may use a distinct type at the end of the path, where the other doesn't.
pub proof fn types_that_differ_stay_apart(
  schema: Schema,
  one: Text,
  other: Text,
  path: List<Step>,
) {
  require schema.differ_at(one, other, path)

  claim if schema.merge() returns merged { merged.renames.get(one) != merged.renames.get(other) }
}
