// JSON pointers, as in RFC 6901.

// Returns what a pointer gains by going into the member of this name.
pub fn step(name: Str) -> Text { "/" + name.replace("~", "~0").replace("/", "~1") }

// Returns the pointer or the anchor that follows a reference's #, or none if it names another file.
// A % that isn't an escape can only mean itself.
pub fn fragment_of(reference: Str) -> Text? {
  fragment = try reference.strip_prefix("#")
  fragment.percent_decode() else fragment
}
