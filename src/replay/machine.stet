// The traced processes, and the files that their descriptors stand for.
import locks/requests { Pid }
import strace/events { OpenCall }
import strace/names { Descriptor }
import ./directory { Directory, FileId }

internal data OpenFile { file: FileId, name: Text }

data Process {
  descriptors: Map<Int, OpenFile> = Map(),
  threads: Set<Int>,
  ending_threads: Set<Int> = Set(),  // Those that have made their last call.
}

internal type Machine {
  processes: Map<Pid, Process> = Map(),
  pids: Map<Int, Pid> = Map(),  // The process of each thread but its first.
  directory: Directory = Directory(),
}

internal fn Machine.new() -> Machine { Machine {} }

// A process that the trace doesn't start was already running.
fn Machine.process(edit self, pid: Pid) -> edit Process {
  @processes.get_or_insert(pid, Process { threads: Set.of([pid]) })
}

internal fn Machine.pid_of(self, thread: Int) -> Pid { @pids.get(thread) else thread }

// A child gets its parent's descriptors, but none of its locks.
internal fn Machine.fork(edit self, parent: Pid, child: Pid) {
  process = Process { ..@process(parent), threads: Set.of([child]), ending_threads: Set() }
  @processes[child] = process
  _ = @pids.swap_remove(child)
}

internal fn Machine.start_thread(edit self, pid: Pid, thread: Int) {
  _ = @process(pid).threads.add(thread)
  @pids[thread] = pid
}

internal fn Machine.begin_ending(edit self, thread: Int) {
  _ = @process(@pid_of(thread)).ending_threads.add(thread)
}

// Whether the process may already be dead, though the trace hasn't said so yet.
internal fn Machine.is_ending(self, pid: Pid) -> Bool {
  @processes.get(pid) is some(process) and process.ending_threads.has_all(process.threads)
}

// Returns true if that was its process's last thread.
internal fn Machine.end_thread(edit self, thread: Int) -> Bool {
  pid = @pids.swap_remove(thread) else thread
  edit process = @process(pid)
  _ = process.threads.swap_remove(thread)
  _ = process.ending_threads.swap_remove(thread)
  process.threads.is_empty()
}

internal fn Machine.end_process(edit self, pid: Pid) {
  process = @processes.swap_remove(pid) else return
  for thread in process.threads { _ = @pids.swap_remove(thread) }
}

internal fn Machine.open(edit self, pid: Pid, call: OpenCall) {
  name = call.opened.name else call.name
  open_file = OpenFile { file: @directory.file_named(name), name }
  @process(pid).descriptors[call.opened.number] = open_file
}

// Returns none if the trace neither opens the descriptor nor gives its name.
internal fn Machine.look_up(edit self, pid: Pid, descriptor: Descriptor) -> OpenFile? {
  if @process(pid).descriptors.get(descriptor.number) is some(known) { return known }
  name = try descriptor.name
  open_file = OpenFile { file: @directory.file_named(name), name }
  @process(pid).descriptors[descriptor.number] = open_file
  open_file
}

// Returns the file whose locks the process loses by this.
internal fn Machine.close(edit self, pid: Pid, descriptor: Descriptor) -> FileId? {
  open_file = try @look_up(pid, descriptor)
  _ = @process(pid).descriptors.swap_remove(descriptor.number)
  open_file.file
}
