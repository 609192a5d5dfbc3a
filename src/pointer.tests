test "a step gives its name back when it's unescaped" (other: Text) {
  name = each("", "~", "/", "~0", "~1", "~01", "/~") + other
  escaped = step(name).trim_prefix("/")
  expect not escaped.has('/') and unescaped(escaped) == name
}
