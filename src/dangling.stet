// Finds a `$ref` that begins with #, and points at nothing in its document.

import json { Tree }
import ./entry_reader { is_annotation }
import ./pointer { fragment_of, leads_anywhere, step }

// These hold schemas or other parts of an API under names of the author's choice. There, `default`
// or `$ref` is just a name.
const name_tables: List<Text> = [
  "$defs", "definitions", "properties", "patternProperties", "dependentSchemas", "dependencies",
  "schemas", "responses", "parameters", "requestBodies", "headers", "securitySchemes", "links",
  "callbacks", "pathItems", "webhooks", "encoding",
]

// Returns the pointer of the first such `$ref`.
pub fn find_dangling(root: Tree) -> Text? {
  var anchors = Set<Text>()
  _ = find_object(root, root, (object, _) => {
    for keyword in ["$anchor", "$dynamicAnchor"] {
      if text_at(object, keyword) is some(anchor) { anchors.add(anchor) }
    }

    // Before 2019, this was how an anchor was written.
    if text_at(object, "$id") is some(id) and fragment_of(id) is some(anchor) {
      anchors.add(anchor)
    }

    false
  })

  steps = try find_object(root, root, (object, resource) => {
    reference = text_at(object, "$ref") else return false
    fragment = fragment_of(reference) else return false
    not (anchors.has(fragment)
      or leads_anywhere(fragment, root)
      or leads_anywhere(fragment, resource))
  })

  steps.reversed().join("") + "/$ref"
}

fn text_at(object: read Tree, name: Str) -> Str? { (try object.get(name)).as_text() }

// Returns the steps to the first object that passes a test, last step first. The test is also given
// the nearest part of the document that has an `$id` of its own, which a # there stands for.
fn find_object(
  value: Tree,
  resource: Tree,
  passes: fn(Tree, Tree) -> Bool,
  has_names: Bool = false,
) -> List<Text>? {
  match value {
    :list(items) => for index, item in items {
      if find_object(item, resource, passes) is some(steps) { return then_step(steps, "{index}") }
    }
    :object(members) => {
      has_id = text_at(value, "$id") is some(id) and not id.starts_with("#")
      base = if has_id { value } else { resource }
      if not has_names and passes(value, base) { return [] }

      for at, name in members.names {
        is_data = is_annotation(name) or name is "const" | "enum"
        if is_data and not has_names { continue }
        if find_object(members.values[at], base, passes, not has_names and name_tables.has(name))
            is some(steps) {
          return then_step(steps, name)
        }
      }
    }
    :null | :bool(_) | :number(_) | :text(_) => {}
  }

  none
}

fn then_step(take steps: List<Text>, name: Str) -> List<Text> {
  steps.push(step(name))
  steps
}
