// Paths as text. They're about the traced machine, so nothing here looks at a disk.

// It's a guess if it depends on supposing that a folder is a symbolic link, and not a file in it.
internal data Resolved { path: Text, is_guess: Bool = false }

internal fn Resolved.join(self, name: Str) -> Resolved {
  Resolved { path: join(@path, name), is_guess: @is_guess and not name.starts_with("/") }
}

// Returns the path in its shortest form. A relative one is relative to where the trace began.
internal fn join(folder: Str, name: Str) -> Text {
  path: Text = if name.starts_with("/") { name } else { "{folder}/{name}" }
  is_absolute = path.starts_with("/")
  var parts = List<Str>()
  for part in path.split('/') {
    match part {
      "" | "." => {}
      ".." if is_absolute or (parts.last() is some(last) and last != "..") => _ = parts.pop()
      else => parts.push(part)
    }
  }

  if is_absolute { "/{parts.join("/")}" } else if parts.is_empty() { "." } else { parts.join("/") }
}

test "a path has one form" {
  expect join("/a/b", "../c//./d/") == "/a/c/d"
  expect join("/a", "/../b") == "/b"
  expect join(".", "./a") == "a"
  expect join("a", "..") == "."
  expect join("..", "../a") == "../../a"
}
