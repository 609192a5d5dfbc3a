// JSON pointers, as in RFC 6901.

import json { Tree }

// Returns what a pointer gains by going into the member of this name.
pub fn step(name: Str) -> Text { "/" + name.replace("~", "~0").replace("/", "~1") }

// Returns the pointer or the anchor that follows a reference's #, or none if it names another file.
// A % that isn't an escape can only mean itself.
pub fn fragment_of(reference: Str) -> Text? {
  fragment = try reference.strip_prefix("#")
  fragment.percent_decode() else fragment
}

pub fn leads_anywhere(pointer: Str, root: Tree) -> Bool {
  if pointer.is_empty() { return true }

  steps = pointer.strip_prefix("/") else return false
  var value: read Tree = root
  for escaped in steps.split('/') {
    value = part_of(value, escaped.replace("~1", "/").replace("~0", "~")) else return false
  }

  true
}

fn part_of(value: read Tree, name: Str) -> read Tree? {
  from value

  :list(items) = value else return value.get(name)
  index = try name.to_int()
  if name == "{index}" { items.get(index) } else { none }
}
