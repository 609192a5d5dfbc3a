// Finds a `$ref` that begins with #, and points at nothing in its document.

import json { Member, Members, Node }
import ./entry_reader { is_annotation }
import ./places { Place, Places }
import ./pointer { fragment_of }

// These hold schemas or other parts of an API under names of the author's choice. There, `default`
// or `$ref` is just a name.
const name_tables: List<Text> = [
  "$defs", "definitions", "properties", "patternProperties", "dependentSchemas", "dependencies",
  "schemas", "responses", "parameters", "requestBodies", "headers", "securitySchemes", "links",
  "callbacks", "pathItems", "webhooks", "encoding",
]

// Returns the pointer of the first such `$ref`.
pub fn find_dangling(root: Node) -> Text? {
  var survey = Survey { places: Places.new() }
  survey.visit(root, :root, :root)
  for Reference { fragment, object, resource } in survey.references {
    has_target = survey.anchors.has(fragment)
      or survey.places.leads_anywhere(fragment, :root)
      or survey.places.leads_anywhere(fragment, resource)
    if not has_target { return survey.places.pointer_to(object) + "/$ref" }
  }

  none
}

// `resource` is the nearest part of the document that has an `$id` of its own, which a # there
// stands for.
data Reference { fragment: Text, object: Place, resource: Place }

// A document's references, and all that they may point at. It's made from Nodes, because a
// json.Tree has only the last copy of a repeated member.
type Survey { places: Places, anchors: Set<Text> = Set(), references: List<Reference> = [] }

fn Survey.visit(edit self, node: Node, place: Place, resource: Place, has_names: Bool = false) {
  from node

  match node.value() {
    :list(items) => for index, item in items.list() {
      // allow(may-not-terminate): each call goes deeper into the text, which has at most 10,000 levels.
      @visit(item, @places.add(place, "{index}"), resource)
    }
    :object(members) => {
      base = if members.any(member => is_own_id(member)) { place } else { resource }
      if not has_names { @note_keywords(members, place, base) }
      for Member { name, value } in members {
        inner = @places.add(place, name)
        is_data = is_annotation(name) or name is "const" | "enum"
        if is_data and not has_names {
          @places.add_parts_later(inner, value)
        } else {
          @visit(value, inner, base, not has_names and name_tables.has(name))
        }
      }
    }
    else => {}
  }
}

fn is_own_id(member: Member) -> Bool {
  member.name == "$id" and member.value.as_text() is some(id) and not id.starts_with("#")
}

fn Survey.note_keywords(edit self, members: Members, object: Place, resource: Place) {
  for Member { name, value } in copy members {
    text = value.as_text() else continue
    match name {
      "$anchor" | "$dynamicAnchor" => @anchors.add(text)
      // Before 2019, this was how an anchor was written.
      "$id" => if fragment_of(text) is some(anchor) { @anchors.add(anchor) }
      "$ref" => if fragment_of(text) is some(fragment) {
        @references.push(Reference { fragment, object, resource })
      }
      else => {}
    }
  }
}
