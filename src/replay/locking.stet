// Lock calls, and the other calls that release locks. Each is handed to its file as it begins, and
// changes that file's table as it returns.
part of replay

// The name is the one that the latest request knew the file by.
data LockedFile { name: Text = "", contention: Contention = Contention() }

// What's left to do when a call returns.
type Pending =
  | request(FileId, Request)
  | failed_wait(Int, OpenFile, Request)  // With the descriptor's number.
  | release(FileId, Release)

fn Replay.begin_lock(edit self, pid: Pid, event: Event, call: LockCall) {
  (open_file, range) = @locate(event, call.span, call.can_wait) else return
  request = @begin_request(pid, call, event, open_file, range)
  @defer(event.start_line, :request(open_file.file, request))
}

fn Replay.begin_failed_wait(edit self, pid: Pid, event: Event, call: LockCall) {
  // If its file or its bytes can't be found, that's probably why it failed.
  (open_file, range) = @find_target(event, call.span, call.can_wait) catch _ { return }
  request = @begin_request(pid, call, event, open_file, range)
  @defer(event.start_line, :failed_wait(call.span.descriptor.number, open_file, request))
}

fn Replay.begin_unlock(edit self, pid: Pid, event: Event, span: Span) {
  (open_file, range) = @locate(event, span, can_wait: false) else return
  @begin_release(open_file.file, Release { pid, range, line: event.start_line })
}

fn Replay.begin_close(edit self, pid: Pid, descriptor: Descriptor, line: Int) {
  @follow_outside_change(pid, descriptor, line)
  file = @machine.close(pid, descriptor, line) else return
  @begin_release(file, Release { pid, range: whole_file, line })
}

fn Replay.begin_close_range(edit self, pid: Pid, first: Int, last: Int, line: Int) {
  for file in @machine.close_where(pid, (number, _) => first <= number <= last) {
    @begin_release(file, Release { pid, range: whole_file, line })
  }
}

// Locks survive an exec, except on the files that it closes.
fn Replay.begin_exec(edit self, pid: Pid, line: Int) {
  closed = @machine.close_where(pid, (_, slot) => slot.closes_on_exec == true)
  for file in closed {
    @begin_release(file, Release { pid, range: whole_file, line, ends_threads: true })
  }

  // If one of these is still open, the next call that uses it gives its name again.
  uncertain = @machine.close_where(pid, (_, slot) => slot.closes_on_exec is none)
  if uncertain.any(file => not closed.has(file) and @has_locks(pid, file)) {
    @findings.list(line, :uncertain_exec)
  }
}

// Returns the file and the bytes that a lock call names, or else lists the call.
fn Replay.locate(edit self, event: Event, span: Span, can_wait: Bool) -> (OpenFile, Range)? {
  claim result is not none or any listing in @findings.listings { listing.line == event.start_line }

  @find_target(event, span, can_wait) catch reason {
    @findings.list(event.start_line, reason)
    none
  }
}

fn Replay.find_target(edit self, event: Event, span: Span, can_wait: Bool) -> (OpenFile, Range) {
  pid = @machine.pid_of(event.thread)
  @follow_outside_change(pid, span.descriptor, event.start_line)
  open_file =
    @machine.look_up(pid, span.descriptor, event.start_line) else fail Reason.unknown_descriptor
  if @machine.directory.doubts.candidates(open_file.file) is not none { fail Reason.uncertain_file }
  origin = if span.is_from_position {
    if not @shows_reads_and_writes { fail Reason.unknown_position }
    @machine.positions.origin(open_file.position, event, can_wait) else fail Reason.unknown_position
  } else {
    0
  }

  range = range_from(origin, span) else fail Reason.impossible_range
  (open_file, range)
}

fn range_from(origin: Int, span: Span) -> Range? {
  from_length(try origin.checked_add(span.start), span.length)
}

fn Replay.begin_request(
  edit self,
  pid: Pid,
  call: LockCall,
  event: Event,
  open_file: OpenFile,
  range: Range,
) -> Request {
  request = Request {
    pid,
    mode: call.mode,
    range,
    can_wait: call.can_wait,
    outcome: call.outcome,
    start_line: event.start_line,
    end_line: event.end_line,
    duration: call.duration,
  }

  // An exec would end this call, so the command can't change before the grant.
  if edit @findings.history is some(kept) { kept.note_command(request, @machine.command_of(pid)) }

  edit file = @files.get_or_insert(open_file.file, LockedFile {})
  descriptor = call.span.descriptor
  file.name = descriptor.name else open_file.name
  if descriptor.is_deleted { file.name.add(" (deleted)") }
  file.contention.begin_request(request)
  _ = @files_asked_for.get_or_insert(pid, Set()).add(open_file.file)
  request
}

fn Replay.begin_release(edit self, id: FileId, release: Release) {
  if @machine.directory.doubts.candidates(id) is some(files)
      and files.any(each => @has_locks(release.pid, each)) {
    @findings.list(release.line, :uncertain_file)
  }

  // If nobody has ever asked to lock the file, this only matters to another thread that's about to.
  if not (@files.has(id) or @machine.has_several_threads(release.pid)) { return }
  edit file = @files.get_or_insert(id, LockedFile {})
  file.contention.begin_release(release)
  @note_loss(id, release.pid, release.range)
  @defer(release.line, :release(id, release))
}

fn Replay.defer(edit self, start_line: Int, take step: Pending) {
  @pending.get_or_insert(start_line, []).push(step)
}

fn Replay.finish_pending(edit self, start_line: Int) {
  steps = @pending.swap_remove(start_line) else return
  for step in steps {
    match step {
      :request(id, request) => @finish_request(id, request)
      :failed_wait(number, open_file, request) => @finish_failed_wait(number, open_file, request)
      :release(id, release) => @finish_release(id, release)
    }
  }
}

fn Replay.finish_release(edit self, id: FileId, release: Release) {
  if @files[id].contention.is_racing(release.pid, release.range, none, release.line) {
    @findings.list(release.line, :racing_threads)
  }

  @note_loss(id, release.pid, release.range)
  @files[id].contention.finish_release(release)
}

fn Replay.finish_request(edit self, id: FileId, request: Request) {
  if request.outcome is :granted
      and @files[id].contention.is_racing(
        request.pid, request.range, request.mode, request.start_line,
      ) {
    @findings.list(request.start_line, :racing_threads)
  }

  edit file = @files[id]
  for conflict in file.contention.contradictions(request) {
    @findings.contradictions.push(Contradiction { file: file.name, request, conflict })
  }

  // One thread's call can return after another thread has exited for them both.
  has_ended = not @files_asked_for.has(request.pid)
  if request.outcome is :granted and edit @findings.history is some(kept) {
    kept.grant(file.contention, request, has_ended)
  }

  if file.contention.finish_request(request) is some(explanation) {
    @findings.add_blocked(Blocked { file: file.name, explanation })
  }

  if has_ended { file.contention.forget(request.pid) }
  if request.outcome is :granted { @note_namesake(id) }
}

// Most errors come at once. But a wait can end in one, as when its descriptor is closed meanwhile.
fn Replay.finish_failed_wait(edit self, number: Int, open_file: OpenFile, request: Request) {
  edit file = @files[open_file.file]
  explanation = file.contention.finish_request(request) else panic("a failure is always explained")
  was_closed = not @machine.still_has(request.pid, number, open_file)
  if request.was_slow() or (was_closed and not explanation.blockers.is_empty()) {
    @findings.add_blocked(Blocked { file: file.name, explanation })
  }
}

fn Replay.has_locks(self, pid: Pid, id: FileId) -> Bool {
  @files.get(id) is some(file) and file.contention.table.locks.any(lock => lock.request.pid == pid)
}

fn Replay.drop_locks(edit self, id: FileId, pid: Pid) {
  @note_loss(id, pid, whole_file)
  @files[id].contention.forget(pid)
}

// Tells the summary's history, if that's kept. Call this before the file's table changes.
fn Replay.note_loss(edit self, id: FileId, pid: Pid, range: Range) {
  edit kept = @findings.history else return
  kept.release(@files[id].contention, pid, range, @now)
}
