// The names that -y has shown. Each is trusted until it's unlinked or renamed away, or a folder
// above it is.
import ./directory { Directory }

// On this line, -y showed a name to be a file's own, or else to lead to the real one.
data Showing { line: Int, real: Text? = none }

internal type ShownNames { showings: Map<Text, Showing> = Map() }

internal fn ShownNames.new() -> ShownNames { ShownNames {} }

internal fn ShownNames.add(edit self, name: Str, line: Int) { @showings[name] = Showing { line } }

// Call this after adding the real name, which an open of the given one has returned.
internal fn ShownNames.add_alias(edit self, given: Str, real: Str, start_line: Int) {
  if given != real and given.starts_with("/") {
    @showings[given] = Showing { line: start_line, real }
  }
}

// Call this before a rename passes the name straight to another file. The name is never free, so
// it's still as -y showed it.
internal fn ShownNames.keep_past(edit self, name: Str, end_line: Int, directory: Directory) {
  if @is_real(name, directory) { @add(name, end_line + 1) }
}

// Returns the real name that -y has shown this one to stand for, unless either has changed since.
internal fn ShownNames.real_name_of(self, name: Str, directory: Directory) -> Text? {
  showing = try @showings.get(name)
  if directory.has_changed_since(name, showing.line) { return none }
  real = showing.real else return name
  if @is_real(real, directory) { real } else { none }
}

fn ShownNames.is_real(self, name: Str, directory: Directory) -> Bool {
  @showings.get(name) is some(Showing { line, real: none })
    and not directory.has_changed_since(name, line)
}
