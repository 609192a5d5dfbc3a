// The whole rule for `nullable` and its other spelling, `x-nullable`. Either is called a mark.
//
// A false mark is ignored. A true one adds null to the `type` beside it. The entry is unread if a
// schema's marks disagree, if one isn't a boolean, if a true one has no `type` beside it, or if one
// would add null in a version of OpenAPI that has dropped the keyword.

import json { Node }
import ./json_parts { members_of }

// Swagger 2.0 has only the second. Where either could be blamed, the first one is.
const spellings: List<Text> = ["nullable", "x-nullable"]

pub fn is_mark(keyword: Str) -> Bool { spellings.has(keyword) }

// OpenAPI dropped `nullable` in version 3.1.
pub type Dialect = with_nullable | without_nullable

// What one schema's marks say, in the order of `spellings`.
pub type Marks { dialect: Dialect, sayings: [Saying; 2] = [:absent, :absent] }

type Saying = absent | yes | no | unclear

pub fn Marks.new(dialect: Dialect) -> Marks { Marks { dialect } }

// What to do with a member of a schema.
pub type Treatment = keep | ignore | stop

// Takes each of a schema's members in turn. One that isn't a mark is always kept.
pub fn Marks.note(edit self, keyword: Str, value: Node) -> Treatment {
  at = spellings.find(keyword) else return :keep
  saying: Saying = match value.as_bool() {
    some(true) => :yes
    some(false) => :no
    none => :unclear
  }

  if @sayings.any(earlier => earlier is :yes | :no and earlier != saying) { return :stop }
  @sayings[at] = saying
  if saying is :no { :ignore } else { :keep }
}

// Beside `type`, the marks are read by `effect`, so this takes them out of the keywords that were
// kept. Anywhere else they stay, and stop the reading as any unknown keyword does.
pub fn Marks.remove_if_read(self, edit keywords: Map<Str, Node>) {
  if @sayings.any(saying => saying is :yes | :unclear) and keywords.has("type") {
    keywords.retain((keyword, _) => not is_mark(keyword))
  }
}

// `stop` has the keyword to blame.
pub type Effect = nothing | add_null | stop(Text)

// Returns what the marks do to the `type` beside them.
pub fn Marks.effect(self, type_refuses_null: Bool) -> Effect {
  if @sayings.find(:unclear) is some(at) { return :stop(spellings[at]) }
  if not type_refuses_null { return :nothing }

  at = @sayings.find(:yes) else return :nothing
  match @dialect {
    :with_nullable => :add_null
    // The author may have meant what it used to mean, but a validator would ignore it.
    :without_nullable => :stop(spellings[at])
  }
}

// If two files were pasted together, either's version could be the one that an entry is in.
pub fn dialect_of(root: Node) -> Dialect {
  is_dropped = members_of(root).any(member => {
    member.name == "openapi" and version_of(member.value) >= (3, 1)
  })

  if is_dropped { :without_nullable } else { :with_nullable }
}

// Returns the major and minor numbers, with 0 for one that's missing. A file that was converted
// from YAML may have its version as a number.
fn version_of(written: Node) -> (Int, Int) {
  (:text(version) | :number(version)) = written.value() else return (0, 0)
  (major, rest) = version.cut('.')
  (leading_number(major), leading_number(rest else ""))
}

const digits = ascii_set("0123456789")

fn leading_number(text: Str) -> Int { text[..text.bytes.skip(0, digits)].to_int() else 0 }
