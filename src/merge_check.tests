import ./linker { link }
import ./parser { parse_definitions }
import ./refinement { find_shapes }

// Checks a merge of A and B that leaves A as it is, and renames B.
fn passes(before: Str, new_b: Str, after: Str) -> Bool {
  merged = link(parse_definitions(after))
  renames = Map<Text, Text>.of_pairs([("A", "A"), ("B", new_b)])
  check_merge(link(parse_definitions(before)), renames, merged, find_shapes(merged.graph))
}

test "a right merge passes the check" { expect passes("A = [A]  B = [[B]]", "A", "A = [A]") }

test "a wrong merge fails the check" {
  expect not passes("A = [int]  B = [text]", "A", "A = [int]")
  expect not passes("A = (int)  B = (int, int)", "A", "A = (int)")
  expect not passes("distinct A = int  distinct B = int", "A", "distinct A = int")
  expect not passes("A = [B]  B = int", "B", "A = [A]  B = int")
  expect not passes("A = int  B = A", "B", "A = int  B = text")
  expect not passes("A = int  B = int", "B", "A = int")
  expect not passes("A = int  B = int  C = int", "A", "A = int")
}
