// JSON pointers, as in RFC 6901.

// Returns what a pointer gains by going into the member of this name.
pub fn step(name: Str) -> Text { "/" + name.replace("~", "~0").replace("/", "~1") }
