// Finds where a document keeps its entries: `$defs`, `definitions` and `components.schemas`.

import json { Member, Node }
import ./json_parts { members_of }

// A value that stands where entries belong, and the member of the root that it is or is in.
pub data Holder { member: Str, pointer: Text, value: Node }

// Null and `[]` are how some programs write an empty object.
fn Holder.is_wrong_kind(self) -> Bool {
  match @value.value() {
    :object(_) | :null => false
    :list(items) => items.count() > 0
    else => true
  }
}

pub fn holders_in(root: Node) -> List<Holder> {
  var holders = List<Holder>()
  for Member { name, value } in members_of(root) {
    if name == "components" and value.as_object() is some(parts) {
      for part in parts {
        if part.name != "schemas" { continue }
        holders.push(Holder { member: name, pointer: "/components/schemas", value: part.value })
      }
    } else if name is "$defs" | "definitions" | "components" {
      holders.push(Holder { member: name, pointer: "/{name}", value })
    }
  }

  holders
}

// Returns the pointer of the first value that ought to hold entries, and can't.
pub fn find_wrong_kind(root: Node, holders: [Holder]) -> Text? {
  if root.value() is not :object(_) | :bool(_) { return "" }
  holders.first_where(holder => holder.is_wrong_kind())?.pointer
}

// Returns the members that a named root is read without. Such a member has an object of entries in
// some copy, and nothing of the wrong kind in any. Every other one is taken for a keyword, and
// leaves the root unread. That includes a lone `"$defs":null` or `"components":{}`, which isn't of
// the wrong kind, but has no object of entries either.
pub fn members_to_skip(holders: [Holder]) -> Set<Text> {
  var members = Set<Text>(), spoiled = Set<Text>()
  for holder in holders {
    if holder.value.as_object() is not none { members.add(holder.member) }
    if holder.is_wrong_kind() { spoiled.add(holder.member) }
  }

  members.difference(spoiled)
}
