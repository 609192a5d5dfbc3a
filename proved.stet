// The package's laws, in terms of the calls that its users make. They can't import this file.

import json { Tree }
import ./dupetypes { Schema }

pub proof fn merging_keeps_values(schema: Schema, name: Text, value: Tree) {
  require schema.has(name)

  claim if schema.merge() returns merged {
    merged.renames.get(name) is some(new_name)
      and merged.schema.has(new_name)
      and if schema.accepts(name, value) returns before {
        if merged.schema.accepts(new_name, value) returns after { after == before }
      }
  }
}
