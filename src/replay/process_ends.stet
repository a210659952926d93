// The ends of threads and processes, and what becomes of their locks.
part of replay

fn Replay.begin_exit(edit self, pid: Pid, line: Int) {
  @machine.note_exit(pid)
  ids = @files_asked_for.get(pid) else return
  if edit @findings.history is some(kept) {
    kept.begin_exit(pid, @now)
    for id in ids { kept.release(@files[id].contention, pid, whole_file, @now) }
  }

  for id in ids {
    @files[id].contention.begin_release(Release {
      pid,
      range: whole_file,
      line,
      ends_threads: true,
    })
  }
}

// No later line will say when this exit is over, so its locks linger.
fn Replay.finish_quiet_exit(edit self, pid: Pid) {
  if @files_asked_for.swap_remove(pid) is some(ids) {
    @stop_lingering(pid)  // Any earlier process with this id has been reaped.
    for id in ids {
      if @has_locks(pid, id) { _ = @lingering_in.get_or_insert(pid, Set()).add(id) }
      @note_loss(id, pid, whole_file)
      @files[id].contention.let_linger(pid)
    }
  }

  @end_process(pid)
}

fn Replay.begin_ending(edit self, thread: Int, is_exit: Bool) {
  @machine.begin_ending(thread, is_exit)
  @note_if_dying(@machine.pid_of(thread))
}

fn Replay.note_if_dying(edit self, pid: Pid) {
  if not @machine.is_ending(pid) { return }
  ids = @files_asked_for.get(pid) else return
  for id in ids { @files[id].contention.note_dying(pid) }
}

fn Replay.end_thread(edit self, thread: Int, is_reported: Bool) {
  pid = @machine.pid_of(thread)
  if @machine.end_thread(thread, is_reported) { @end_process(pid) }
}

// If a process's later thread had an id that's given out again, it has ended with no line to say
// so.
fn Replay.end_earlier_thread(edit self, id: Int) {
  if @machine.pid_of(id) != id { @end_thread(id, is_reported: false) }
}

fn Replay.end_process(edit self, pid: Pid) {
  @machine.end_process(pid)
  @resolver.folders.forget(pid)
  ids = @files_asked_for.swap_remove(pid) else return
  for id in ids { @drop_locks(id, pid) }
}

// A wait's word isn't enough, since its id may be a container's, or already be a new process's.
fn Replay.reap(edit self, pid: Pid) {
  if @machine.has_shown_exit(pid) { @end_process(pid) }
  @stop_lingering(pid)
}

fn Replay.stop_lingering(edit self, pid: Pid) {
  ids = @lingering_in.swap_remove(pid) else return
  for id in ids { @files[id].contention.stop_lingering(pid) }
}
