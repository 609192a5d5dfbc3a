// An index of the places in a document that a JSON pointer can lead to.

import json { Node }
import ./json_parts { items_of, members_of }
import ./pointer { step, unescaped }

// Where some pointer leads. All the copies of a repeated member are at one place.
pub type Place = root | below(Int)

// The places of one document.
pub type Places {
  // The parent and the name of each place below the root, which is known by its position here.
  steps: Set<(Place, Text)> = Set(),
  // The values whose parts have no places yet.
  put_off: Map<Place, List<Node>> = Map(),
}

pub fn Places.new() -> Places { Places {} }

// Returns the place of a member, or of an item that's named by its index.
pub fn Places.add(edit self, parent: Place, name: Str) -> Place {
  if @steps.put((parent, name)) { return :below(@steps.size - 1) }
  :below(@steps.position((parent, name)) else panic("it was already there"))
}

// Gives places to a value's parts, but only once a pointer leads into it. An example can be large,
// and is seldom pointed into.
pub fn Places.add_parts_later(edit self, place: Place, value: Node) {
  from value

  if value.value() is :list(_) | :object(_) { @put_off.get_or_insert(place, []).push(value) }
}

fn Places.add_parts_now(edit self, place: Place) {
  values = @put_off.swap_remove(place) else return
  for value in values {
    for index, item in items_of(value) { @add_parts_later(@add(place, "{index}"), item) }

    for member in members_of(value) { @add_parts_later(@add(place, member.name), member.value) }
  }
}

pub fn Places.leads_anywhere(edit self, pointer: Str, start: Place) -> Bool {
  if pointer.is_empty() { return true }

  steps = pointer.strip_prefix("/") else return false
  var place = start
  for escaped in steps.split('/') {
    @add_parts_now(place)
    name = unescaped(escaped)
    place = :below(@steps.position((place, name)) else return false)
  }

  true
}

pub fn Places.pointer_to(self, end: Place) -> Text {
  var steps = List<Text>(), place = end
  while place is :below(at) {
    (parent, name) = @steps.key_at(at)
    steps.push(step(name))
    place = parent
  }

  steps.reversed().join("")
}
