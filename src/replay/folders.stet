// A process's working folder. -y may show it only after a call has used it, so a replay can find
// the folders of earlier calls, for the next replay to start from.
import strace/events { Event }
import ./directory { Directory }
import ./paths { Resolved }

// By the line where each call starts.
internal type FoldersOfCalls = Map<Int, Text>

// Stands for a folder that isn't known. Names in it are matched only with others like them.
const unknown = "."

data Call { start_line: Int, end_line: Int }

internal type WorkingFolder {
  place: Resolved = Resolved { path: unknown },
  since: Int = 0,  // The line on which it had that path.
  internal readonly is_shown: Bool = false,  // By -y, since the process came to it.
  changing_until: Int = 0,  // The line on which the latest chdir returns.
  unplaced: List<Int> = [],  // The calls that used it before it was shown.
  under_way: List<Call> = [],  // The latest ones that used it, which may not have returned.
}

internal fn WorkingFolder.new() -> WorkingFolder { WorkingFolder {} }

internal fn WorkingFolder.for_child(self) -> WorkingFolder {
  WorkingFolder { place: @place, since: @since }
}

// With -y, a path that has been renamed is given up, since a later line will show the new one.
internal fn WorkingFolder.current(self, directory: Directory) -> Resolved {
  is_stale = directory.shows_names and directory.has_changed_since(@place.path, @since)
  if is_stale { Resolved { path: unknown } } else { @place }
}

// Returns where the relative names start from in a call that changes names, as it begins.
internal fn WorkingFolder.use_for(edit self, call: Event, directory: Directory) -> Resolved {
  if not directory.shows_names { return @place }
  if call.start_line < @changing_until { return Resolved { path: unknown } }

  place = @current(directory)
  if place != @place {
    @place = place
    @is_shown = false
  }

  if not @is_shown { @unplaced.push(call.start_line) }
  @under_way.retain(other => other.end_line > call.start_line)
  @under_way.push(Call { start_line: call.start_line, end_line: call.end_line })
  place
}

internal fn WorkingFolder.show(
  edit self,
  path: Text,
  now: Int,
  directory: Directory,
  edit found: FoldersOfCalls,
) {
  // It could be the old folder or the new one.
  if now < @changing_until { return }

  place = Resolved { path }
  for line in replace(edit @unplaced, []) {
    if place != @place and not directory.has_changed_since(path, line) { found[line] = path }
  }

  @place = place
  @since = now
  @is_shown = true
}

// Another thread's call that's under way may use either folder.
internal fn WorkingFolder.begin_change(edit self, change: Event, edit found: FoldersOfCalls) {
  for call in replace(edit @under_way, []) {
    if call.end_line > change.start_line { found[call.start_line] = unknown }
  }

  @unplaced.clear()
  @changing_until = max(@changing_until, change.end_line)
}

internal fn WorkingFolder.finish_change(edit self, take place: Resolved, line: Int) {
  self = WorkingFolder { place, since: line, changing_until: @changing_until }
}
