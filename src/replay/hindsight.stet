// What a trace shows only after the lines that depend on it. One replay finds it for the next.
//
// Each kind belongs to one module, which keeps what the replay was `given` apart from what it has
// `found`.
import ./doubts { SettledDoubts }
import ./folders { FoldersOfCalls }
import ./positions { DisturbedCalls }

internal data Hindsight {
  folders: FoldersOfCalls = Map(),
  files: SettledDoubts = Map(),
  disturbed: DisturbedCalls = Set(),
}

// Adds the first kind that's new, and returns false if there's none. Each kind is learned once, and
// depends on those before it, so the later ones have to be found again.
internal fn Hindsight.learn(edit self, take found: Hindsight) -> Bool {
  if @folders.is_empty() and not found.folders.is_empty() {
    self = Hindsight { folders: found.folders }
  } else if @files.is_empty() and not found.files.is_empty() {
    self = Hindsight { folders: @folders, files: found.files }
  } else if @disturbed.is_empty() and not found.disturbed.is_empty() {
    @disturbed = found.disturbed
  } else {
    return false
  }

  true
}
