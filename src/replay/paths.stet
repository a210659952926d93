// Paths as text. They're about the traced machine, so nothing here looks at a disk.

// It's a guess if it depends on supposing that a folder is a symbolic link, and not a file in it.
internal data Resolved { path: Text, is_guess: Bool = false }

internal fn Resolved.join(self, name: Str) -> Resolved {
  Resolved { path: join(@path, name), is_guess: @is_guess and not name.starts_with("/") }
}

// Where a name starts from. It's real if its path is known to have no symbolic link.
internal data Folder { place: Resolved, is_real: Bool }

internal fn Folder.real(path: Str) -> Folder { Folder { place: Resolved { path }, is_real: true } }

// Returns the path in its shortest form. A relative one is relative to where the trace began.
internal fn join(folder: Str, name: Str) -> Text {
  path: Text = if name.starts_with("/") { name } else { "{folder}/{name}" }
  is_absolute = path.starts_with("/")
  var parts = List<Str>()
  for part in path.split('/') {
    match part {
      "" | "." => {}
      ".." if is_absolute or (parts.last() is some(last) and last != "..") => _ = parts.pop()
      else => parts.push(part)
    }
  }

  if is_absolute { "/{parts.join("/")}" } else if parts.is_empty() { "." } else { parts.join("/") }
}

internal fn last_part(path: Str) -> Str { path.cut_last('/').1 else path }

// Whether the path is the other one, or is below it.
internal fn is_within(path: Str, other: Str) -> Bool {
  path.strip_prefix(other) is some(rest) and (rest.is_empty() or rest.starts_with("/"))
}

// Whether a `..` in the name may step back from a symbolic link, so that `join` gets it wrong.
internal fn may_back_out_of_link(name: Str, starts_in_real_folder: Bool) -> Bool {
  var is_real = starts_in_real_folder
  for part in name.split('/') {
    if part == ".." and not is_real { return true }
    if part is not "" | "." | ".." { is_real = false }
  }

  false
}

test "a path has one form" {
  expect join("/a/b", "../c//./d/") == "/a/c/d"
  expect join("/a", "/../b") == "/b"
  expect join(".", "./a") == "a"
  expect join("a", "..") == "."
  expect join("..", "../a") == "../../a"
}
