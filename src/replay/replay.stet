// Replays a trace's calls in order. Each begins on its first line and is finished on its last.
// This file runs through the trace, and hands each call to the part that has its rules.
pub module

part locking, name_changes, outside_changes, process_ends

import locks/contention { Contention, Release }
import locks/instants { Instant, end_of, start_of }
import locks/ranges { Range, from_length, whole_file }
import locks/requests { Pid, Request }
import strace/events { Event, LockCall, Place, Sighting, Span, Trace }
import strace/names { Descriptor, working_folder }
import ./directory { Directory, FileId }
import ./doubts { Doubts }
import ./findings { Blocked, Contradiction, Failure, Findings, Held, Listing, Reason }
import ./folders { WorkingFolders }
import ./hindsight { Hindsight }
import ./history { History }
import ./machine { Machine, OpenFile }
import ./namesakes { Namesakes }
import ./positions { Positions }
import ./resolver { ChangedName, Resolver }

type Replay {
  shows_names: Bool,             // Whether the trace was recorded with -y.
  shows_reads_and_writes: Bool,  // If strace was told to leave them out, no position is known.
  threads_with_lines: Set<Int>,
  machine: Machine,
  resolver: Resolver,
  files: Map<FileId, LockedFile> = Map(),
  namesakes: Namesakes = Namesakes(),
  strays: Map<FileId, Text> = Map(),  // The new name of each file that was renamed from outside.
  files_asked_for: Map<Pid, Set<FileId>> = Map(),  // Where each living process may hold locks.
  lingering_in: Map<Pid, Set<FileId>> = Map(),  // Where each one that has exited left some.
  pending: Map<Int, List<Pending>> = Map(),  // By the line where the call starts.
  now: Instant = 0,
  findings: Findings,
}

pub fn run(trace: Trace, keeps_history: Bool = false) -> Findings {
  claim every unread in trace.unread {
    result.listings.has(Listing { line: unread.line, reason: :unread(unread.problem) })
  }

  var replay = play_with_hindsight(trace, keeps_history)
  for at, unread in trace.unread {
    invariant every done in trace.unread[..at] {
      replay.findings.listings.has(Listing { line: done.line, reason: :unread(done.problem) })
    }

    replay.findings.list(unread.line, :unread(unread.problem))
  }

  replay.into_findings()
}

fn play_with_hindsight(trace: Trace, keeps_history: Bool) -> Replay {
  var given = Hindsight {}
  loop {
    replay = play(trace, given, keeps_history)
    found = Hindsight {
      folders: replay.resolver.folders.found,
      files: replay.machine.directory.doubts.found,
      disturbed: replay.machine.positions.found,
    }

    if not given.learn(found) { return replay }
  }
}

fn play(trace: Trace, given: Hindsight, keeps_history: Bool) -> Replay {
  var replay = Replay {
    shows_names: trace.shows_names(),
    shows_reads_and_writes: trace.events.any(
      event => event.action is :move(_, :read(_) | :write(_))
    ),
    threads_with_lines: trace.threads,
    machine: Machine(Directory(Doubts(given.files)), Positions(given.disturbed), trace.running),
    resolver: Resolver(WorkingFolders(trace.shows_names(), given.folders)),
    findings: Findings { history: if keeps_history { History() } else { none } },
  }

  var unseen = trace.sightings[..]
  for edge in edges(trace.events) {
    event = trace.events[edge.event]
    instant = edge.instant(event)
    while unseen.first() is some(sighting) and start_of(sighting.line) <= instant {
      replay.see(sighting)
      unseen = unseen[1..]
    }

    replay.now = instant
    if edge.is_end { replay.finish(event) } else { replay.begin(event) }
  }

  for sighting in unseen { replay.see(sighting) }
  replay
}

// The start or the end of the event at this index.
data Edge { event: Int, is_end: Bool }

fn Edge.instant(self, event: Event) -> Instant {
  if @is_end { end_of(event.end_line) } else { start_of(event.start_line) }
}

fn edges(events: [Event]) -> List<Edge> {
  var edges = List<Edge>()
  for event in 0..events.size {
    edges.push(Edge { event, is_end: false })
    edges.push(Edge { event, is_end: true })
  }

  edges.sort_by_int(edge => edge.instant(events[edge.event]))
  edges
}

fn Replay.see(edit self, sighting: Sighting) {
  @now = start_of(sighting.line)
  pid = @machine.pid_of(sighting.thread)
  descriptor = sighting.descriptor
  name = descriptor.name else return
  if descriptor.number == working_folder {
    return @resolver.folders.show(pid, name, sighting.line, @machine.directory)
  }

  if descriptor.is_deleted { return }
  @resolver.shown.add(name, sighting.line)
  if @machine.saw_open(pid, descriptor.number) {
    @follow_outside_change(pid, descriptor, sighting.line)
  }
}

fn Replay.begin(edit self, event: Event) {
  pid = @machine.pid_of(event.thread)
  line = event.start_line
  match event.action {
    :lock(call) => @begin_lock(pid, event, call)
    :unlock(span) => @begin_unlock(pid, event, span)
    :failed_lock(error) => @findings.failures.push(Failure { line, error })
    :failed_wait(error, call) => {
      @findings.failures.push(Failure { line, error })
      @begin_failed_wait(pid, event, call)
    }

    // Another thread can be given a descriptor's number before the call that closed it returns.
    :close(descriptor) => @begin_close(pid, descriptor, line)
    :duplicate(call) => if call.replaced is some(descriptor) { @begin_close(pid, descriptor, line) }
    :close_range(first, last) => @begin_close_range(pid, first, last, line)
    :set_close_on_exec(descriptor, closes) =>
      @machine.set_close_on_exec(pid, descriptor, closes, line)
    :close_range_on_exec(first, last) => @machine.close_range_on_exec(pid, first, last)
    :exec(_) => @begin_exec(pid, line)

    // A child's lines can come before its parent's call returns.
    :fork(child) => {
      @end_earlier_thread(child)
      @end_process(child)  // An id is only used again once its process has ended.
      @machine.fork(pid, child)
      @resolver.folders.fork(pid, child)
    }
    :start_thread(thread) if @threads_with_lines.has(thread) => {
      @end_earlier_thread(thread)
      @machine.start_thread(pid, thread)
    }
    :start_thread(_) => @machine.start_unseen_thread(pid)
    :announce_exit | :end_process => @begin_exit(pid, line)
    :exit_thread | :reported_exit => @begin_ending(event.thread, is_exit: true)
    :end_thread => @begin_ending(event.thread, is_exit: false)
    :unlink(place) => @unlink(event, place)
    :link(source, target) => @link(event, source, target)
    :rename(source, target) => @rename(event, source, target, exchanges: false)
    :exchange(source, target) => @rename(event, source, target, exchanges: true)
    :change_folder(_) => @resolver.folders.begin_change(pid, event)
    :move(descriptor, movement) => @machine.begin_move(event, descriptor, movement)
    :move_two(one, other) => for each in [one, other] { @machine.begin_move(event, each, :unknown) }
    :open(_) | :reap(_) => {}
  }
}

fn Replay.finish(edit self, event: Event) {
  pid = @machine.pid_of(event.thread)
  match event.action {
    :lock(_) | :failed_wait(_, _) | :unlock(_) | :close(_) | :close_range(_, _) =>
      @finish_pending(event.start_line)
    :exec(command) => {
      @finish_pending(event.start_line)
      if @findings.history is not none { @machine.set_command(pid, command) }
      @machine.end_other_threads(pid)
      @note_if_dying(pid)
    }
    :duplicate(call) => {
      @finish_pending(event.start_line)
      @machine.duplicate(pid, call, event.end_line)
    }
    :open(call) => if @resolver.resolve_open(event, call, @machine) is some(name) {
      @machine.open(event, call, name)
    } else {
      @findings.list(event.start_line, :unknown_folder)
    }
    :change_folder(place) => if not @resolver.enter(event, place, @machine) {
      @findings.list(event.start_line, :unknown_folder)
    }
    :move(descriptor, movement) => @machine.finish_move(event, descriptor, movement)
    :move_two(one, other) => for each in [one, other] {
      @machine.finish_move(event, each, :unknown)
    }
    :end_process => @finish_quiet_exit(pid)
    :exit_thread => @end_thread(event.thread, is_reported: false)
    :reported_exit | :end_thread => @end_thread(event.thread, is_reported: true)
    :reap(child) => @reap(child)
    :failed_lock(_) | :fork(_) | :start_thread(_) | :announce_exit => {}
    :set_close_on_exec(_, _) | :close_range_on_exec(_, _) => {}
    :unlink(_) | :link(_, _) | :rename(_, _) | :exchange(_, _) => {}
  }
}

fn Replay.into_findings(take self) -> Findings {
  claim every listing in old @findings.listings { result.listings.has(listing) }

  var found = take @findings
  @files.retain((_, file) => not file.contention.table.locks.is_empty())
  followed = @files.filter_map((id, file) => if @strays.has(id) { none } else { (id, file.name) })
  names = @machine.directory.current_names(Map.of_pairs(followed))
  for id, file in @files {
    name = @strays.get(id) else names[id]
    for lock in file.contention.table.locks { found.held.push(Held { file: name, lock }) }
  }

  found.held.sort_by(held => (held.file[..], held.lock.range.first, held.lock.request.end_line))
  found.blocked.sort_by_int(blocked => blocked.explanation.request.start_line)
  found.listings.sort_by_int(listing => listing.line)
  found
}
