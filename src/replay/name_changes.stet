// Unlinks, links and renames. Each is replayed as it begins, and is listed too if the replay may
// have got a locked file's name wrong by it.
part of replay

fn Replay.unlink(edit self, event: Event, place: Place) {
  some([name]) = @begin_name_change(event, [place]) else return
  @list_if_namesake([name], event.start_line)
  file = @machine.directory.unlink(name.path, event.end_line)
  if name.is_guess and @is_locked(file) { @findings.list(event.start_line, :guessed_link) }
}

fn Replay.link(edit self, event: Event, source: Place, target: Place) {
  some([from, to]) = @begin_name_change(event, [source, target]) else return
  @note_namesake(@machine.directory.link(from.path, to.path))
}

fn Replay.rename(edit self, event: Event, source: Place, target: Place, exchanges: Bool) {
  some([from, to]) = @begin_name_change(event, [source, target]) else return
  @list_if_namesake([from, to], event.start_line)
  if from.path == to.path { return }

  @resolver.shown.keep_past(to.path, event.end_line, @machine.directory)
  if exchanges {
    @resolver.shown.keep_past(from.path, event.end_line, @machine.directory)
  }

  (moved, displaced) = @machine.directory.rename(from.path, to.path, event.end_line, exchanges)

  for file in moved + displaced { @note_namesake(file) }
  if (from.is_guess and moved.any(file => @is_locked(file)))
      or (to.is_guess and displaced.any(file => @is_locked(file))) {
    @findings.list(event.start_line, :guessed_link)
  }
}

// Returns the paths of a call that changes names, or else lists it. It's listed too if it races
// with another such call.
fn Replay.begin_name_change(edit self, event: Event, places: [Place]) -> List<ChangedName>? {
  var names = List<ChangedName>()
  for place in places {
    name = @resolver.resolve_change(event, place, @machine) else {
      @findings.list(event.start_line, :unknown_folder)
      return none
    }

    names.push(name)
  }

  if not @machine.directory.begin_change(
    names.map(name => name.path),
    event.start_line,
    event.end_line,
  ) {
    @findings.list(event.start_line, :racing_names)
  }

  names
}

fn Replay.list_if_namesake(edit self, names: [ChangedName], line: Int) {
  if @namesakes.may_be_missed(names, @machine.directory, id => is_locked(@files, id)) {
    @findings.list(line, :namesake)
  }
}

// Without -y, no file is noted, so no call is listed for its last part.
fn Replay.note_namesake(edit self, id: FileId) {
  if @shows_names and @is_locked(id) { @namesakes.note(id) }
}

fn Replay.is_locked(self, id: FileId) -> Bool { is_locked(@files, id) }

fn is_locked(files: Map<FileId, LockedFile>, id: FileId) -> Bool {
  files.get(id) is some(file) and not file.contention.table.locks.is_empty()
}
