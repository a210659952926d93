// Each process's working folder. -y may show it only after a call has used it, so a replay can find
// the folders of earlier calls, for the next replay to start from.
import locks/requests { Pid }
import strace/events { Event }
import ./directory { Directory }
import ./paths { Folder, Resolved }

// By the line where each call starts.
internal type FoldersOfCalls = Map<Int, Text>

// Stands for a folder that isn't known. Names in it are matched only with others like them.
const unknown = "."

data Call { start_line: Int, end_line: Int }

data WorkingFolder {
  place: Resolved = Resolved { path: unknown },
  since: Int = 0,              // The line on which it had that path.
  is_shown: Bool = false,      // By -y, since the process came to it.
  changing_until: Int = 0,     // The line on which the latest chdir returns.
  unplaced: List<Int> = [],    // The calls that used it before it was shown.
  under_way: List<Call> = [],  // The latest ones that used it, which may not have returned.
}

internal type WorkingFolders {
  shows_names: Bool,  // Whether the trace was recorded with -y.
  by_pid: Map<Pid, WorkingFolder> = Map(),
  given: FoldersOfCalls,
  internal readonly found: FoldersOfCalls = Map(),
}

internal fn WorkingFolders.new(shows_names: Bool, take given: FoldersOfCalls) -> WorkingFolders {
  WorkingFolders { shows_names, given }
}

internal fn WorkingFolders.fork(edit self, parent: Pid, child: Pid) {
  folder = @by_pid.get_or_insert_by(parent, WorkingFolder.new)
  inherited = WorkingFolder { place: folder.place, since: folder.since }
  @by_pid[child] = inherited
}

internal fn WorkingFolders.forget(edit self, pid: Pid) { _ = @by_pid.swap_remove(pid) }

// Returns the folder that the call's relative names start from, which its own line may show.
internal fn WorkingFolders.use_for(
  edit self,
  pid: Pid,
  call: Event,
  on_its_line: Text?,
  directory: Directory,
) -> Folder {
  // Only the calls that change names are kept for a later line to place.
  changes_names = call.action is :unlink(_) | :link(_, _) | :rename(_, _) | :exchange(_, _)
  if on_its_line is some(path) {
    if not changes_names { return Folder.real(path) }
    @show(pid, path, call.start_line, directory)
  }

  edit folder = @by_pid.get_or_insert_by(pid, WorkingFolder.new)
  place = if not @shows_names {
    folder.place
  } else if changes_names {
    folder.begin_use(call, directory)
  } else {
    folder.current(directory)
  }

  // This replay has only found the call's folder by now if its second name has just shown it.
  shown_later = @found.get(call.start_line) else @given.get(call.start_line)
  if shown_later is some(path) { return Folder.real(path) }
  Folder { place, is_real: folder.is_shown }
}

internal fn WorkingFolders.show(edit self, pid: Pid, path: Text, now: Int, directory: Directory) {
  edit folder = @by_pid.get_or_insert_by(pid, WorkingFolder.new)

  // It could be the old folder or the new one.
  if now < folder.changing_until { return }

  place = Resolved { path }
  for line in replace(edit folder.unplaced, []) {
    if place != folder.place and not directory.has_changed_since(path, line) { @found[line] = path }
  }

  folder.place = place
  folder.since = now
  folder.is_shown = true
}

// Another thread's call that's under way may use either folder.
internal fn WorkingFolders.begin_change(edit self, pid: Pid, change: Event) {
  edit folder = @by_pid.get_or_insert_by(pid, WorkingFolder.new)
  for call in replace(edit folder.under_way, []) {
    if call.end_line > change.start_line { @found[call.start_line] = unknown }
  }

  folder.unplaced.clear()
  folder.changing_until = max(folder.changing_until, change.end_line)
}

internal fn WorkingFolders.finish_change(edit self, pid: Pid, take place: Resolved, now: Int) {
  edit folder = @by_pid.get_or_insert_by(pid, WorkingFolder.new)
  folder = WorkingFolder { place, since: now, changing_until: folder.changing_until }
}

fn WorkingFolder.new() -> WorkingFolder { WorkingFolder {} }

// A path that has been renamed is given up, since -y will show the new one on a later line.
fn WorkingFolder.current(self, directory: Directory) -> Resolved {
  is_stale = directory.has_changed_since(@place.path, @since)
  if is_stale { Resolved { path: unknown } } else { @place }
}

// Notes a call that's beginning to change names, and returns its folder as far as that's known.
fn WorkingFolder.begin_use(edit self, call: Event, directory: Directory) -> Resolved {
  if call.start_line < @changing_until { return Resolved { path: unknown } }

  place = @current(directory)
  if place != @place {
    @place = place
    @is_shown = false
  }

  if not @is_shown { @unplaced.push(call.start_line) }
  @under_way.retain(other => other.end_line > call.start_line)
  @under_way.push(Call { start_line: call.start_line, end_line: call.end_line })
  place
}
