// Replays a trace's calls in order. Each begins on its first line and is finished on its last.
pub module

part name_changes, outside_changes, process_ends

import locks/contention { Contention, Release }
import locks/instants { Instant, end_of, start_of }
import locks/ranges { Range, from_length, whole_file }
import locks/requests { Pid, Request }
import strace/events { Event, LockCall, Place, Sighting, Span, Trace }
import strace/names { Descriptor, working_folder }
import ./directory { Directory, FileId }
import ./doubts { Doubts }
import ./findings { Blocked, Contradiction, Failure, Findings, Listing, Held, Reason }
import ./folders { WorkingFolders }
import ./hindsight { Hindsight }
import ./history { History }
import ./resolver { ChangedName, Resolver }
import ./machine { Machine, OpenFile }
import ./namesakes { Namesakes }
import ./positions { Positions }

// The name is the one that the latest request knew the file by.
data LockedFile { name: Text = "", contention: Contention = Contention() }

// What's left to do when a call returns.
type Pending =
  | request(FileId, Request)
  | failed_wait(Int, OpenFile, Request)  // With the descriptor's number.
  | release(FileId, Release)

type Replay {
  shows_names: Bool,             // Whether the trace was recorded with -y.
  shows_reads_and_writes: Bool,  // If strace was told to leave them out, no position is known.
  threads_with_lines: Set<Int>,
  machine: Machine,
  resolver: Resolver,
  files: Map<FileId, LockedFile> = Map(),
  namesakes: Namesakes = Namesakes(),
  strays: Map<FileId, Text> = Map(),  // The new name of each file that was renamed from outside.
  files_asked_for: Map<Pid, Set<FileId>> = Map(),  // Where each living process may hold locks.
  lingering_in: Map<Pid, Set<FileId>> = Map(),  // Where each one that has exited left some.
  pending: Map<Int, List<Pending>> = Map(),  // By the line where the call starts.
  now: Instant = 0,
  findings: Findings,
}

pub fn run(trace: Trace, keeps_history: Bool = false) -> Findings {
  claim every unread in trace.unread {
    result.listings.has(Listing { line: unread.line, reason: :unread(unread.problem) })
  }

  var replay = play_with_hindsight(trace, keeps_history)
  for at, unread in trace.unread {
    invariant every done in trace.unread[..at] {
      replay.findings.listings.has(Listing { line: done.line, reason: :unread(done.problem) })
    }

    replay.findings.list(unread.line, :unread(unread.problem))
  }

  replay.into_findings()
}

fn play_with_hindsight(trace: Trace, keeps_history: Bool) -> Replay {
  var given = Hindsight {}
  loop {
    replay = play(trace, given, keeps_history)
    found = Hindsight {
      folders: replay.resolver.folders.found,
      files: replay.machine.directory.doubts.found,
      disturbed: replay.machine.positions.found,
    }

    if not given.learn(found) { return replay }
  }
}

fn play(trace: Trace, given: Hindsight, keeps_history: Bool) -> Replay {
  var replay = Replay {
    shows_names: trace.shows_names(),
    shows_reads_and_writes: trace.events.any(
      event => event.action is :move(_, :read(_) | :write(_))
    ),
    threads_with_lines: trace.threads,
    machine: Machine(Directory(Doubts(given.files)), Positions(given.disturbed), trace.running),
    resolver: Resolver(WorkingFolders(trace.shows_names(), given.folders)),
    findings: Findings { history: if keeps_history { History() } else { none } },
  }

  var unseen = trace.sightings[..]
  for edge in edges(trace.events) {
    event = trace.events[edge.event]
    instant = edge.instant(event)
    while unseen.first() is some(sighting) and start_of(sighting.line) <= instant {
      replay.see(sighting)
      unseen = unseen[1..]
    }

    replay.now = instant
    if edge.is_end { replay.finish(event) } else { replay.begin(event) }
  }

  for sighting in unseen { replay.see(sighting) }
  replay
}

// The start or the end of the event at this index.
data Edge { event: Int, is_end: Bool }

fn Edge.instant(self, event: Event) -> Instant {
  if @is_end { end_of(event.end_line) } else { start_of(event.start_line) }
}

fn edges(events: [Event]) -> List<Edge> {
  var edges = List<Edge>()
  for event in 0..events.size {
    edges.push(Edge { event, is_end: false })
    edges.push(Edge { event, is_end: true })
  }

  edges.sort_by_int(edge => edge.instant(events[edge.event]))
  edges
}

fn Replay.see(edit self, sighting: Sighting) {
  @now = start_of(sighting.line)
  pid = @machine.pid_of(sighting.thread)
  descriptor = sighting.descriptor
  name = descriptor.name else return
  if descriptor.number == working_folder {
    return @resolver.folders.show(pid, name, sighting.line, @machine.directory)
  }

  if descriptor.is_deleted { return }
  @resolver.shown.add(name, sighting.line)
  if @machine.saw_open(pid, descriptor.number) {
    @follow_outside_change(pid, descriptor, sighting.line)
  }
}

fn Replay.begin(edit self, event: Event) {
  pid = @machine.pid_of(event.thread)
  line = event.start_line
  match event.action {
    :lock(call) => if @locate(event, call.span, call.can_wait) is some((open_file, range)) {
      request = @begin_request(pid, call, event, open_file, range)
      @defer(line, :request(open_file.file, request))
    }
    :unlock(span) => if @locate(event, span, can_wait: false) is some((open_file, range)) {
      @begin_release(open_file.file, Release { pid, range, line })
    }
    :failed_lock(error) => @findings.failures.push(Failure { line, error })
    :failed_wait(error, call) => {
      @findings.failures.push(Failure { line, error })

      // If its file or its bytes can't be found, that's probably why it failed.
      (open_file, range) = @find_target(event, call.span, call.can_wait) catch _ { return }
      request = @begin_request(pid, call, event, open_file, range)
      @defer(line, :failed_wait(call.span.descriptor.number, open_file, request))
    }

    // Another thread can be given a descriptor's number before the call that closed it returns.
    :close(descriptor) => @begin_close(pid, descriptor, line)
    :duplicate(call) => if call.replaced is some(descriptor) { @begin_close(pid, descriptor, line) }
    :close_range(first, last) => {
      for file in @machine.close_where(pid, (number, _) => first <= number <= last) {
        @begin_release(file, Release { pid, range: whole_file, line })
      }
    }
    :set_close_on_exec(descriptor, closes) =>
      @machine.set_close_on_exec(pid, descriptor, closes, line)
    :close_range_on_exec(first, last) => @machine.close_range_on_exec(pid, first, last)
    :exec(_) => @begin_exec(pid, line)

    // A child's lines can come before its parent's call returns.
    :fork(child) => {
      @end_earlier_thread(child)
      @end_process(child)  // An id is only used again once its process has ended.
      @machine.fork(pid, child)
      @resolver.folders.fork(pid, child)
    }
    :start_thread(thread) if @threads_with_lines.has(thread) => {
      @end_earlier_thread(thread)
      @machine.start_thread(pid, thread)
    }
    :start_thread(_) => @machine.start_unseen_thread(pid)
    :announce_exit | :end_process => @begin_exit(pid, line)
    :exit_thread | :reported_exit => @begin_ending(event.thread, is_exit: true)
    :end_thread => @begin_ending(event.thread, is_exit: false)
    :unlink(place) => @unlink(event, place)
    :link(source, target) => @link(event, source, target)
    :rename(source, target) => @rename(event, source, target, exchanges: false)
    :exchange(source, target) => @rename(event, source, target, exchanges: true)
    :change_folder(_) => @resolver.folders.begin_change(pid, event)
    :move(descriptor, movement) => @machine.begin_move(event, descriptor, movement)
    :move_two(one, other) => for each in [one, other] { @machine.begin_move(event, each, :unknown) }
    :open(_) | :reap(_) => {}
  }
}

fn Replay.finish(edit self, event: Event) {
  pid = @machine.pid_of(event.thread)
  match event.action {
    :lock(_) | :failed_wait(_, _) | :unlock(_) | :close(_) | :close_range(_, _) =>
      @finish_pending(event.start_line)
    :exec(command) => {
      @finish_pending(event.start_line)
      if @findings.history is not none { @machine.set_command(pid, command) }
      @machine.end_other_threads(pid)
      @note_if_dying(pid)
    }
    :duplicate(call) => {
      @finish_pending(event.start_line)
      @machine.duplicate(pid, call, event.end_line)
    }
    :open(call) => if @resolver.resolve_open(event, call, @machine) is some(name) {
      @machine.open(event, call, name)
    } else {
      @findings.list(event.start_line, :unknown_folder)
    }
    :change_folder(place) => if not @resolver.enter(event, place, @machine) {
      @findings.list(event.start_line, :unknown_folder)
    }
    :move(descriptor, movement) => @machine.finish_move(event, descriptor, movement)
    :move_two(one, other) => for each in [one, other] {
      @machine.finish_move(event, each, :unknown)
    }
    :end_process => @finish_quiet_exit(pid)
    :exit_thread => @end_thread(event.thread, is_reported: false)
    :reported_exit | :end_thread => @end_thread(event.thread, is_reported: true)
    :reap(child) => @reap(child)
    :failed_lock(_) | :fork(_) | :start_thread(_) | :announce_exit => {}
    :set_close_on_exec(_, _) | :close_range_on_exec(_, _) => {}
    :unlink(_) | :link(_, _) | :rename(_, _) | :exchange(_, _) => {}
  }
}

fn Replay.begin_close(edit self, pid: Pid, descriptor: Descriptor, line: Int) {
  @follow_outside_change(pid, descriptor, line)
  file = @machine.close(pid, descriptor, line) else return
  @begin_release(file, Release { pid, range: whole_file, line })
}

// Locks survive an exec, except on the files that it closes.
fn Replay.begin_exec(edit self, pid: Pid, line: Int) {
  closed = @machine.close_where(pid, (_, slot) => slot.closes_on_exec == true)
  for file in closed {
    @begin_release(file, Release { pid, range: whole_file, line, ends_threads: true })
  }

  // If one of these is still open, the next call that uses it gives its name again.
  uncertain = @machine.close_where(pid, (_, slot) => slot.closes_on_exec is none)
  if uncertain.any(file => not closed.has(file) and @has_locks(pid, file)) {
    @findings.list(line, :uncertain_exec)
  }
}

fn Replay.has_locks(self, pid: Pid, id: FileId) -> Bool {
  @files.get(id) is some(file) and file.contention.table.locks.any(lock => lock.request.pid == pid)
}

fn Replay.forget(edit self, id: FileId, pid: Pid) {
  @note_loss(id, pid, whole_file)
  @files[id].contention.forget(pid)
}

fn Replay.note_loss(edit self, id: FileId, pid: Pid, range: Range) {
  edit kept = @findings.history else return
  kept.release(@files[id].contention, pid, range, @now)
}

// Returns the file and the bytes that a lock call names, or else lists the call.
fn Replay.locate(edit self, event: Event, span: Span, can_wait: Bool) -> (OpenFile, Range)? {
  claim result is not none or any listing in @findings.listings { listing.line == event.start_line }

  @find_target(event, span, can_wait) catch reason {
    @findings.list(event.start_line, reason)
    none
  }
}

fn Replay.find_target(edit self, event: Event, span: Span, can_wait: Bool) -> (OpenFile, Range) {
  pid = @machine.pid_of(event.thread)
  @follow_outside_change(pid, span.descriptor, event.start_line)
  open_file =
    @machine.look_up(pid, span.descriptor, event.start_line) else fail Reason.unknown_descriptor
  if @machine.directory.doubts.candidates(open_file.file) is not none { fail Reason.uncertain_file }
  origin = if span.is_from_position {
    if not @shows_reads_and_writes { fail Reason.unknown_position }
    @machine.positions.origin(open_file.position, event, can_wait) else fail Reason.unknown_position
  } else {
    0
  }

  range = range_from(origin, span) else fail Reason.impossible_range
  (open_file, range)
}

fn range_from(origin: Int, span: Span) -> Range? {
  from_length(try origin.checked_add(span.start), span.length)
}

fn Replay.begin_request(
  edit self,
  pid: Pid,
  call: LockCall,
  event: Event,
  open_file: OpenFile,
  range: Range,
) -> Request {
  request = Request {
    pid,
    mode: call.mode,
    range,
    can_wait: call.can_wait,
    outcome: call.outcome,
    start_line: event.start_line,
    end_line: event.end_line,
    duration: call.duration,
  }

  // An exec would end this call, so the command can't change before the grant.
  if edit @findings.history is some(kept) { kept.note_command(request, @machine.command_of(pid)) }

  edit file = @files.get_or_insert(open_file.file, LockedFile {})
  descriptor = call.span.descriptor
  file.name = descriptor.name else open_file.name
  if descriptor.is_deleted { file.name.add(" (deleted)") }
  file.contention.begin_request(request)
  _ = @files_asked_for.get_or_insert(pid, Set()).add(open_file.file)
  request
}

fn Replay.begin_release(edit self, id: FileId, release: Release) {
  if @machine.directory.doubts.candidates(id) is some(files)
      and files.any(each => @has_locks(release.pid, each)) {
    @findings.list(release.line, :uncertain_file)
  }

  // If nobody has ever asked to lock the file, this only matters to another thread that's about to.
  if not (@files.has(id) or @machine.has_several_threads(release.pid)) { return }
  edit file = @files.get_or_insert(id, LockedFile {})
  file.contention.begin_release(release)
  @note_loss(id, release.pid, release.range)
  @defer(release.line, :release(id, release))
}

fn Replay.defer(edit self, start_line: Int, take step: Pending) {
  @pending.get_or_insert(start_line, []).push(step)
}

fn Replay.finish_pending(edit self, start_line: Int) {
  steps = @pending.swap_remove(start_line) else return
  for step in steps {
    match step {
      :request(id, request) => @finish_request(id, request)
      :failed_wait(number, open_file, request) => @finish_failed_wait(number, open_file, request)
      :release(id, release) => @finish_release(id, release)
    }
  }
}

fn Replay.finish_release(edit self, id: FileId, release: Release) {
  if @files[id].contention.is_racing(release.pid, release.range, none, release.line) {
    @findings.list(release.line, :racing_threads)
  }

  @note_loss(id, release.pid, release.range)
  @files[id].contention.finish_release(release)
}

fn Replay.finish_request(edit self, id: FileId, request: Request) {
  if request.outcome is :granted
      and @files[id].contention.is_racing(
        request.pid, request.range, request.mode, request.start_line,
      ) {
    @findings.list(request.start_line, :racing_threads)
  }

  edit file = @files[id]
  for conflict in file.contention.contradictions(request) {
    @findings.contradictions.push(Contradiction { file: file.name, request, conflict })
  }

  // One thread's call can return after another thread has exited for them both.
  has_ended = not @files_asked_for.has(request.pid)
  if request.outcome is :granted and edit @findings.history is some(kept) {
    kept.grant(file.contention, request, has_ended)
  }

  if file.contention.finish_request(request) is some(explanation) {
    @findings.add_blocked(Blocked { file: file.name, explanation })
  }

  if has_ended { file.contention.forget(request.pid) }
  if request.outcome is :granted { @note_namesake(id) }
}

// Most errors come at once. But a wait can end in one, as when its descriptor is closed meanwhile.
fn Replay.finish_failed_wait(edit self, number: Int, open_file: OpenFile, request: Request) {
  edit file = @files[open_file.file]
  explanation = file.contention.finish_request(request) else panic("a failure is always explained")
  was_closed = not @machine.still_has(request.pid, number, open_file)
  if request.was_slow() or (was_closed and not explanation.blockers.is_empty()) {
    @findings.add_blocked(Blocked { file: file.name, explanation })
  }
}

fn Replay.into_findings(take self) -> Findings {
  claim every listing in old @findings.listings { result.listings.has(listing) }

  var found = take @findings
  @files.retain((_, file) => not file.contention.table.locks.is_empty())
  followed = @files.filter_map((id, file) => if @strays.has(id) { none } else { (id, file.name) })
  names = @machine.directory.current_names(Map.of_pairs(followed))
  for id, file in @files {
    name = @strays.get(id) else names[id]
    for lock in file.contention.table.locks { found.held.push(Held { file: name, lock }) }
  }

  found.held.sort_by(held => (held.file[..], held.lock.range.first, held.lock.request.end_line))
  found.blocked.sort_by_int(blocked => blocked.explanation.request.start_line)
  found.listings.sort_by_int(listing => listing.line)
  found
}
