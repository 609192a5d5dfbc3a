// Reads documents in the forms that would make a careless reader quadratic, or overflow its stack.
import dupetypes { Schema }

const size = 200_000

fn main() {
  check("ring", 0, 1, entries(at => {
    `{"type":"object","required":["id"],"properties":{"id":{"type":"string","format":"uuid"},`
      + `"next":{"anyOf":[{"type":"null"},`
      + reference("E{(at + 1) % size}")
      + "]}}}"
  }))

  check("aliases", 0, 1, entries(at => if at + 1 < size { reference("E{at + 1}") } else { "true" }))
  check("circles", size, size, entries(at => reference("E{at}")))
  check("one circle", size, size, entries(at => reference("E{(at + 1) % size}")))
  check("inner references", size, size, entries(at => reference("E{size - 1 - at}/$ref")))

  // The first and last copies of `$defs` are left empty.
  copies = listed(at => `"$defs":{"E` + "{at}\":{reference("E{(at + 1) % size}")}}")
  check("copies of $defs", size, size, "}," + copies + `,"$defs":{`)

  pasted = listed(at => {
    `"components":{"schemas":{"E` + "{at}" + `":{"$ref":"#/components/schemas/E0"}}}`
  })

  check("copies of components", 1, 1, "}," + pasted + `,"$defs":{`)

  names = listed(at => "\"m{at}\"")
  check("choices", 0, 1, `"E":{"enum":[` + names + "]}")

  properties = listed(at => "\"m{at}\":{reference("E")}")
  wide = `{"type":"object","required":[` + names + `],"properties":{` + properties + "}}"
  check("fields", 0, 1, `"E":` + wide)
  check("long name", 0, 2, `"E":true,"` + "n".repeat(1_000_000) + `":` + wide)

  deep = `{"type":"array","items":`.repeat(9_997) + reference("E0") + "}".repeat(9_997)
  check("deep", 20, 21, entries(at => if at < 20 { deep } else { "true" }))
}

fn listed(item: fn(Int) -> Text) -> Text { List.filled_by(size, at => item(at)).join(",") }
fn entries(schema: fn(Int) -> Text) -> Text { listed(at => "\"E{at}\":{schema(at)}") }
fn reference(path: Str) -> Text { `{"$ref":"#/$defs/` + path + `"}` }

// Expects `unread` entries to be unread, and `kept` definitions to survive a merge.
fn check(title: Str, unread: Size, kept: Size, members: Str) {
  text = `{"$defs":{` + members + "}}"
  start = Clock.monotonic()
  imported = dupetypes.read_json_schema(text)
  reading = Clock.monotonic() - start
  if imported.unread.size != unread { panic("{title}: {imported.unread.size} entries are unread") }

  merged = Schema.new(imported.definitions).merge().schema
  if merged.definitions.size != kept { panic("{title}: {merged.definitions.size} were kept") }
  Console.print("{title}: read {text.size / 1_000_000} MB in {reading}")
}
