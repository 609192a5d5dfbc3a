// Rewrites the names of types.

import ./syntax { Definition, Type }

// Replaces a definition's name and its references. A name that isn't in the table stays.
pub fn renamed(take definition: Definition, renames: Map<Text, Text>) -> Definition {
  rename(edit definition.name, renames)
  rename_references(edit definition.body, renames)
  definition
}

fn rename_references(edit written: Type, renames: Map<Text, Text>) {
  claim terminates

  match edit written {
    :named(name) => rename(edit name, renames)
    :primitive(_) | :enum(_) | :limited(_, _) => {}
    // allow(deep-input): it's only as deep as the one definition that it walks.
    :nullable(inner) | :list(inner) | :limited_list(inner, _) | :map(inner) =>
      rename_references(edit inner, renames)
    :tuple(items) => for edit item in items { rename_references(edit item, renames) }
    :record(fields) => for edit field in fields { rename_references(edit field.holds, renames) }
    :open_record(fields, rest) => {
      for edit field in fields { rename_references(edit field.holds, renames) }
      rename_references(edit rest, renames)
    }
    :variant(cases) => for edit case in cases { rename_references(edit case.holds, renames) }
  }
}

fn rename(edit name: Text, renames: Map<Text, Text>) {
  if renames.get(name) is some(new_name) { name = new_name }
}
