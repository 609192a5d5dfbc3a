// Documents that repeat a member, as when two files are pasted together.

import dupetypes { read_json_schema }
import json { Tree }
import random { Rng }
import ./helpers { failure_of, lines_of }
import ./sample_documents { sample_document }
import ./samples { tree }
import ./validator { member }

test "every copy of a member that holds entries counts" {
  expect lines_of(`{"components":{"schemas":{"A":{"type":"string"}},"schemas":{"B":true}}}`)
    == ["A = text", "B = any"]
}

test "a reference may point into any copy of a repeated member" {
  expect lines_of(`{"$defs":{"A":{"type":"string"}},"$defs":{"B":{"$ref":"#/$defs/A"}}}`)
    == ["A = text", "B = A"]
  expect lines_of(
    `{"components":{"schemas":{"A":{"type":"string"}},`
      + `"schemas":{"B":{"type":"array","items":{"$ref":"#/components/schemas/A"}}}}}`
  ) == ["A = text", "B = [A]"]
  expect lines_of(
    `{"openapi":"3.0.3","paths":{"/a":{"get":{"parameters":[{"name":"q","in":"query",`
      + `"schema":{"$ref":"#/components/schemas/A"}}]}}},`
      + `"components":{"schemas":{"A":{"type":"string"}}},"components":{"securitySchemes":{}}}`
  ) == ["A = text"]
}

test "a reference to nothing fails the call in any copy of a repeated member" {
  expect read_json_schema(`{"$defs":{"A":{"$ref":"#/no"}},"$defs":{}}`) fails :dangling_ref(
    "/$defs/A/$ref"
  )
}

test "two entries with one name fail the call, even in different copies" {
  expect read_json_schema(
    `{"components":{"schemas":{"A":{"type":"string"}},"schemas":{"A":true}}}`
  ) fails :name_taken("/components/schemas/A")
}

test "a repeated name only costs the entry that it leaves in doubt" {
  expect lines_of(
    `{"paths":{"/":1,"/":2},"$defs":{"A":{"type":"null","type":"string"},"B":{"title":"","title":""},`
      + `"C":{"type":"object","properties":{"a":true,"a":{"type":"null"}}}}}`
  )
    == [
      "distinct A = any",
      "B = any",
      "distinct C = any",
      "A is unread, because of /$defs/A/type",
      "C is unread, because of /$defs/C/properties",
    ]
}

// Writes a value, cutting each object within `levels` of the top into copies at random. Returns the
// copies, which together have each of its members once, in order.
fn copies_of(value: Tree, levels: Int, edit rng: Rng) -> List<Text> {
  :object(members) = value else return [value.json()]
  if levels == 0 { return [value.json()] }

  var copies: List<List<Text>> = [[]]
  for at, name in members.names {
    for part in copies_of(members.values[at], levels - 1, edit rng) {
      while rng.chance(0.3) { copies.push([]) }
      copies[copies.size - 1].push("{json.quote(name)}:{part}")
    }
  }

  while rng.chance(0.3) { copies.push([]) }
  copies.map(written => "\{{written.join(",")}}")
}

// Returns a document with its objects cut into copies, down to `levels` below the root.
fn pasted(whole: Str, levels: Int, seed: u64) -> Text {
  var rng = random.new(seed)
  inner = copies_of(tree(whole), levels + 1, edit rng).map(part => part[1..part.size - 1])
  "\{{inner.filter(members => not members.is_empty()).join(",")}}"
}

test "entries are read alike, however they're spread over copies" (seed: u64) {
  (opening, closing, levels) =
    each((`{"$defs":`, "}", 1), (`{"definitions":`, "}", 1), (`{"components":{"schemas":`, "}}", 2))

  holder = opening.replace(`{"`, "/").replace(`":`, "")
  entries = member(tree(sample_document(seed, 0.2)), "$defs").json().replace("#/$defs", "#{holder}")
  whole = opening + entries + closing
  root_name: Str? = each(none, "Root")
  expect read_json_schema(pasted(whole, levels, seed), root_name)
    == read_json_schema(whole, root_name)
}

// An @ is a place for a reference.
const api = `{"paths":{"/a":{"get":{"parameters":[@],"responses":{"default":@}}},"/b":@},`
  + `"x-notes":{"n":[0,{"m":1}],"o":2},"components":{"responses":{"R":@,"S":{"$anchor":"s"}},`
  + `"parameters":{"P":{"schema":{"not":{},"items":@,"oneOf":[true,@]}}}}}`

test "a reference is judged alike, whichever objects are cut into copies" (seed: u64) {
  (target, exists) = each(
    ("/paths/~1a/get/parameters/0", true),
    ("/x-notes/n/1/m", true),
    ("/components/responses/R", true),
    ("/components/parameters/P/schema/not", true),
    ("s", true),
    ("/components/responses/P", false),
    ("/x-notes/n/2", false),
  )

  parts = api.split('@').list()
  at = each(1..parts.size)
  whole = parts[..at].join("true") + `{"$ref":"#` + target + `"}` + parts[at..].join("true")
  in_copies = pasted(whole, 9, seed)
  if exists {
    expect read_json_schema(in_copies) succeeds
  } else {
    expect failure_of(whole) is :dangling_ref(_)
    expect failure_of(in_copies) == failure_of(whole)
  }
}
