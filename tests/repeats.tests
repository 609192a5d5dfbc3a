// Documents that repeat a member, as when two files are pasted together.

import dupetypes { read_json_schema }
import ./documents { lines_of }

test "every copy of a member that holds entries counts" {
  expect lines_of(`{"components":{"schemas":{"A":{"type":"string"}},"schemas":{"B":true}}}`)
    == ["A = text", "B = any"]
}

test "a reference may point into any copy" {
  expect lines_of(`{"$defs":{"A":{"type":"string"}},"$defs":{"B":{"$ref":"#/$defs/A"}}}`)
    == ["A = text", "B = A"]
  expect lines_of(
    `{"components":{"schemas":{"A":{"type":"string"}},`
      + `"schemas":{"B":{"type":"array","items":{"$ref":"#/components/schemas/A"}}}}}`
  ) == ["A = text", "B = [A]"]
  expect lines_of(
    `{"openapi":"3.0.3","paths":{"/a":{"get":{"parameters":[{"name":"q","in":"query",`
      + `"schema":{"$ref":"#/components/schemas/A"}}]}}},`
      + `"components":{"schemas":{"A":{"type":"string"}}},"components":{"securitySchemes":{}}}`
  ) == ["A = text"]
}

test "a reference to nothing fails the call in any copy" {
  expect read_json_schema(`{"$defs":{"A":{"$ref":"#/no"}},"$defs":{}}`) fails :dangling_ref(
    "/$defs/A/$ref"
  )
}

test "so do two entries with one name" {
  expect read_json_schema(
    `{"components":{"schemas":{"A":{"type":"string"}},"schemas":{"A":true}}}`
  ) fails :name_taken("/components/schemas/A")
}
