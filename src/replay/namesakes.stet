// An unlink or a rename may reach a locked file by a way that the trace doesn't show. Its name then
// has the same last part as the file's.
import ./directory { Directory, FileId }
import ./resolver { ChangedName }
import ./paths

// Every locked file is in here. One that has lost its locks or its name goes when it's next met.
internal type Namesakes {
  unsorted: Set<FileId> = Set(),
  by_last_part: Map<Text, Set<FileId>> = Map(),
}

internal fn Namesakes.new() -> Namesakes { Namesakes {} }

// Call this when a file gets a lock or a name.
internal fn Namesakes.note(edit self, file: FileId) { _ = @unsorted.add(file) }

// Whether a call that's about to take these names may mean a locked file that they don't lead to.
internal fn Namesakes.may_be_missed(
  edit self,
  names: [ChangedName],
  directory: Directory,
  is_locked: fn(FileId) -> Bool,
) -> Bool {
  for file in replace(edit @unsorted, Set()) {
    if not is_locked(file) { continue }
    for name in directory.names_of(file) {
      _ = @by_last_part.get_or_insert(paths.last_part(name), Set()).add(file)
    }
  }

  names.any(name => {
    last_part = paths.last_part(name.path)

    // If -y has shown whose name it is, it can be no other's.
    if name.shown_as is some(real) {
      file = directory.file_at(real) else return false
      own = directory.names_of(file)
      return is_locked(file) and any_ends_in(own, last_part) and is_left_alone(own, names)
    }

    edit files = @by_last_part.get(last_part) else return false
    for at in reverse 0..files.size {
      file = files.key_at(at)
      own = directory.names_of(file)
      if not (is_locked(file) and any_ends_in(own, last_part)) {
        _ = files.swap_remove(file)
      } else if is_left_alone(own, names) {
        return true
      }
    }

    false
  })
}

fn any_ends_in(own: [Text], last_part: Str) -> Bool {
  own.any(each => paths.last_part(each) == last_part)
}

fn is_left_alone(own: [Text], changed: [ChangedName]) -> Bool {
  if changed is [from, to] and from.path == to.path { return true }
  not own.any(each => changed.any(name => paths.is_within(each, name.path)))
}
