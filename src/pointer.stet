// JSON pointers, as in RFC 6901.

// Returns what a pointer gains by going into the member of this name.
pub fn step(name: Str) -> Text { "/" + name.replace("~", "~0").replace("/", "~1") }

// Returns the name in a step, given what follows its slash. This undoes `step`.
pub fn unescaped(escaped: Str) -> Text { escaped.replace("~1", "/").replace("~0", "~") }

// Returns the pointer or the anchor that follows a reference's #, or none if it names another file.
// A % that doesn't begin the escapes of a whole character can only mean itself.
pub fn fragment_of(reference: Str) -> Text? {
  var rest: Str = try reference.strip_prefix("#"), fragment = ""
  while rest.find('%') is some(at) {
    (meant, size) = escaped_character(rest[at..]) else ("%", 1)
    fragment.add(rest[..at])
    fragment.add(meant)
    rest = rest[at + size..]
  }

  fragment + rest
}

// Returns the character that a text begins with, and the size of its one to four escapes.
fn escaped_character(text: Str) -> (Text, Size)? {
  for size in [3, 6, 9, 12] {
    if (try text.slice(0, size)).percent_decode() is some(character) { return (character, size) }
  }

  none
}
