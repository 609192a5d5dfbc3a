import dupetypes { Schema }
import ./model
import ./samples { sample }

fn duplicates(text: Str) -> Text {
  dupetypes.parse(text).duplicates().map(names => names.join("=")).join(" ")
}

test "types are duplicates whatever their names, order and unrolling" {
  expect duplicates(
    each(
      `A = { x: int, y: text }  B = { y: text, x: int }`,
      `A = enum { x, y }  B = enum { y, x }`,
      `A = variant { x: A, y: null }  B = variant { y: null, x: A }`,
      `A = { next: ?A }  B = { next: ?{ next: ?B } }`,
      `A = B  B = [int]`,
    )
  ) == "A=B"
}

test "types that differ in a member, a mark or a kind aren't duplicates" {
  expect duplicates(
    each(
      `A = { x: int }  B = { y: int }`,
      `A = { x: int }  B = { x?: int }`,
      `A = { x: int }  B = { x: ?int }`,
      `A = { x: int }  B = variant { x: int }`,
      `A = { x: int, y: text }  B = { x: text, y: int }`,
      `A = (int, text)  B = (text, int)`,
      `A = [A]  B = map<B>`,
      "",
    )
  ) == ""
}

test "shapes are compared through mutual recursion" {
  teams = `Team = { lead: Person }  Person = { team: Team, age: int }  Crew = { lead: Sailor } `
  expect duplicates(teams + `Sailor = { team: Crew, age: int }`) == "Team=Crew Person=Sailor"
  expect duplicates(teams + `Sailor = { team: Crew, age: number }`) == ""
}

test "a distinct type differs from all others, and so do the types that use it" {
  expect duplicates("distinct A = int  distinct B = int  C = int  D = [A]  E = [B]  F = [A]")
    == "D=F"
}

test "the groups of duplicates agree with the plain model" (seed: u64) {
  definitions = sample(seed)
  names = definitions.map(definition => definition.name)
  var expected = List<List<Text>>()
  for name in names {
    group = names.filter(other => model.is_same_shape(definitions, name, other))
    if group.size > 1 { expected.push_unique(group) }
  }

  expect Schema.new(definitions).duplicates() == expected
}
