import ./syntax { definitions_text }

fn reprinted(text: Str) -> Text { definitions_text(parse_definitions(text)) }

fn complaint(text: Str) -> Text {
  _ = parse_definitions(text) catch e { return "{e.line}:{e.column} {e.message}" }
  "none"
}

test "what's printed reads back the same" (definitions: List<Definition>) {
  expect parse_definitions(definitions_text(definitions)) == definitions
}

test "spaces, comments and trailing commas mean nothing" {
  expect reprinted("# nothing\n") == ""
  expect reprinted("A=\{a?:?A,# why\n b :( int, ),}distinct\tB=map < A >")
    == "A = \{ a?: ?A, b: (int) }\ndistinct B = map<A>\n"
}

test "a comment ends at a carriage return" {
  expect reprinted("# ids\rA = int\r") == "A = int\n"
  expect reprinted("A = \{ a: int, # why\r b: int,\n c: int }")
    == "A = \{ a: int, b: int, c: int }\n"
}

test "a byte-order mark is skipped at the start, and only there" {
  expect reprinted(each("\u{feff}A = int", "\u{feff}# ids\r\nA = int\r\n")) == "A = int\n"
  expect complaint("A = int\n\u{feff}B = int") == "2:1 expected a type's name"
}

test "a name may start with a keyword, or be one in quotes" {
  expect parse_definitions(`distinction = integer "int" = "a\"\u00e9\\"`) == [
    Definition { name: "distinction", body: :named("integer") },
    Definition { name: "int", body: :named("a\"é\\") },
  ]
}

test "a mistake is reported with its place" {
  expect complaint("A = int\nB =") == "2:4 expected a type"
  expect complaint("A = \{ a: int b: int }") == "1:14 expected , or }"
  expect complaint("A = \{ , }") == "1:7 expected a field's name"
  expect complaint("A = int?") == "1:8 expected a type's name"
  expect complaint("text = int") == "1:1 text is a keyword, so as a type's name it needs quotes"
  expect complaint(`A = "B\"`) == "1:5 this quote is never closed"
  expect complaint(each(`A = "\x"`, `A = "\é"`))
    == "1:5 a name in quotes has to be a valid JSON string"
}

test "half of a surrogate pair is refused, since all of them would read alike" {
  expect complaint(each(`A = "\ud800"`, `A = "a\udc00b"`, `A = "\ude00\ud83d"`))
    == "1:5 a name can't have half of a surrogate pair"
  expect reprinted(`A = enum { "\ud83d\ude00", "\\ud800", "\ufffd" }`)
    == `A = enum { "😀", "\\ud800", "�" }` + "\n"
}

test "nesting is limited to 1000 levels" {
  deepest = "A = {"[".repeat(999)}int{"]".repeat(999)}\n"
  expect reprinted(deepest) == deepest
  expect complaint("A = {"?".repeat(1000)}int")
    == "1:1005 a definition is nested more than 1000 levels deep"
}

const tokens: List<Text> = [
  "A",
  "=",
  "?",
  ":",
  ",",
  "[",
  "]",
  "(",
  ")",
  "\{",
  "}",
  "map<",
  "<",
  "*",
  "-1.5",
  "true",
  ">",
  "variant",
  "enum",
  "int",
  "distinct",
  "\"",
  "\\",
  "#",
  "\n",
  "é",
]

test "any text is either refused or understood" (picks: List<u8>) {
  text = "A = " + picks.map(pick => tokens[Int(pick) % tokens.size]).join(each(" ", ""))
  definitions = parse_definitions(text) catch e {
    expect e.offset <= text.size
    return
  }

  expect parse_definitions(definitions_text(definitions)) == definitions
}
