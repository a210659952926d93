// The traced processes, and the files that their descriptors stand for. `now` is always the line
// that's being replayed.
import locks/requests { Pid }
import strace/events { DuplicateCall, Event, Movement, OpenCall }
import strace/names { Descriptor }
import ./directory { Directory, FileId }
import ./positions { PositionId, Positions }

internal data OpenFile {
  file: FileId,
  name: Text,
  position: PositionId,
  is_path_only: Bool = false,
  is_traced: Bool = false,  // The trace has its open.
}

// The flag is none if the descriptor was opened before the trace began.
internal data Slot { open_file: OpenFile, closes_on_exec: Bool? }

data Process {
  descriptors: Map<Int, Slot> = Map(),
  command: Frozen<Text>? = none,  // From its latest exec, or its parent's.
  threads: Set<Int>,
  // Those that have made their last call, and whether that was an exit.
  ending_threads: Map<Int, Bool> = Map(),
  has_exited: Bool = false,          // A line has shown it exiting as a whole, or gone.
  has_unseen_threads: Bool = false,  // They have no lines, so nothing says when they end.
}

internal type Machine {
  processes: Map<Pid, Process> = Map(),
  pids: Map<Int, Pid> = Map(),  // The process of each thread but its first.
  internal directory: Directory,
  internal positions: Positions,
}

// `running` has the process of each thread that's known to be there from the start.
internal fn Machine.new(
  take directory: Directory,
  take positions: Positions,
  running: Map<Int, Pid>,
) -> Machine {
  var machine = Machine { directory, positions }
  for thread, pid in running {
    // Only these keep the process alive, and its first thread may not be among them.
    _ = machine.processes.get_or_insert(pid, Process { threads: Set() }).threads.add(thread)
    if thread != pid { machine.pids[thread] = pid }
  }

  machine
}

// A process that the trace doesn't start was already running.
fn Machine.process(edit self, pid: Pid) -> edit Process {
  @processes.get_or_insert(pid, Process { threads: Set.of([pid]) })
}

internal fn Machine.pid_of(self, thread: Int) -> Pid { @pids.get(thread) else thread }

// A child gets its parent's descriptors, but none of its locks.
internal fn Machine.fork(edit self, parent: Pid, child: Pid) {
  copied = @process(parent)
  process = Process {
    descriptors: copied.descriptors,
    command: copied.command,
    threads: Set.of([child]),
  }

  @processes[child] = process
  _ = @pids.swap_remove(child)
}

internal fn Machine.start_thread(edit self, pid: Pid, thread: Int) {
  _ = @process(pid).threads.add(thread)
  _ = @process(pid).ending_threads.swap_remove(thread)
  @pids[thread] = pid
}

// Without -f, or in a container, a thread has no lines under the id that its clone returns.
internal fn Machine.start_unseen_thread(edit self, pid: Pid) {
  @process(pid).has_unseen_threads = true
}

internal fn Machine.set_command(edit self, pid: Pid, command: Text?) {
  @process(pid).command = command.map(text => Frozen.of(text))
}

internal fn Machine.command_of(self, pid: Pid) -> Frozen<Text>? { @processes.get(pid)?.command }

// An exec leaves one thread, which has the process's id. With -qq, no line ends the others.
internal fn Machine.end_other_threads(edit self, pid: Pid) {
  edit process = @process(pid)
  ended = replace(edit process.threads, Set.of([pid]))
  process.ending_threads.retain((thread, _) => thread == pid)
  process.has_unseen_threads = false
  for thread in ended { _ = @pids.swap_remove(thread) }
}

internal fn Machine.begin_ending(edit self, thread: Int, is_exit: Bool) {
  @process(@pid_of(thread)).ending_threads[thread] = is_exit
}

internal fn Machine.note_exit(edit self, pid: Pid) { @process(pid).has_exited = true }

// Whether the trace has shown the exit of a process, though not yet the end of all its threads.
internal fn Machine.has_shown_exit(self, pid: Pid) -> Bool {
  process = @processes.get(pid) else return false
  process.has_exited or process.threads.all(thread => process.ending_threads.get(thread) == true)
}

internal fn Machine.has_several_threads(self, pid: Pid) -> Bool {
  @processes.get(pid) is some(process) and process.threads.size > 1
}

// Whether the process may already be dead, though the trace hasn't said so yet.
internal fn Machine.is_ending(self, pid: Pid) -> Bool {
  process = @processes.get(pid) else return false
  ending = process.ending_threads

  // Without the sizes, the end of each of many threads would look at all those before it.
  ending.size >= process.threads.size and process.threads.all(thread => ending.has(thread))
}

// Returns true if that was its process's last thread. strace reports the end of the first thread
// only once the others are gone, so then the unseen ones are too.
internal fn Machine.end_thread(edit self, thread: Int, is_reported: Bool) -> Bool {
  pid = @pids.swap_remove(thread) else thread
  edit process = @process(pid)
  _ = process.threads.swap_remove(thread)
  _ = process.ending_threads.swap_remove(thread)
  if is_reported and thread == pid { process.has_exited = true }
  process.threads.is_empty() and (is_reported or not process.has_unseen_threads)
}

internal fn Machine.end_process(edit self, pid: Pid) {
  process = @processes.swap_remove(pid) else return
  for thread in process.threads { _ = @pids.swap_remove(thread) }
}

// Call this as the open returns, with the name of its file.
internal fn Machine.open(edit self, event: Event, call: OpenCall, take name: Text) {
  file = if call.is_nameless {
    @directory.new_nameless_file(name)
  } else {
    @file_of(call.opened, name, event.start_line, now: event.end_line)
  }

  position = @positions.add_opened(call.appends)
  open_file = OpenFile { file, name, position, is_path_only: call.is_path_only, is_traced: true }
  @process(@pid_of(event.thread)).descriptors[call.opened.number] = Slot {
    open_file,
    closes_on_exec: call.closes_on_exec,
  }
}

// -y gives the name that the file has now. Without it, that's the name at some moment of the call.
fn Machine.file_of(
  edit self,
  descriptor: Descriptor,
  name: Text,
  start_line: Int,
  now: Int,
) -> FileId {
  if descriptor.is_deleted { return @directory.deleted_file(name, start_line) }
  @directory.file_since(name, if descriptor.name is none { start_line } else { now })
}

// Returns none if the replay hasn't met the descriptor yet.
internal fn Machine.open_file(self, pid: Pid, number: Int) -> read OpenFile? {
  (try (try @processes.get(pid)).descriptors.get(number)).open_file
}

// Returns none if the trace neither opens the descriptor nor gives its name.
internal fn Machine.look_up(edit self, pid: Pid, descriptor: Descriptor, now: Int) -> OpenFile? {
  if @process(pid).descriptors.get(descriptor.number) is some(slot) { return slot.open_file }
  name = try descriptor.name
  file = @file_of(descriptor, name, start_line: 0, now: now)
  open_file = OpenFile { file, name, position: @positions.add_inherited(file) }
  @process(pid).descriptors[descriptor.number] = Slot { open_file, closes_on_exec: none }
  open_file
}

// Whether the descriptor still comes from the same open.
internal fn Machine.still_has(self, pid: Pid, number: Int, open_file: OpenFile) -> Bool {
  @open_file(pid, number)?.position == open_file.position
}

// Uses the name that -y gives the descriptor to narrow any doubt about its file. Returns the file,
// unless that's still in doubt or the replay hasn't met the descriptor.
internal fn Machine.settle_file(edit self, pid: Pid, descriptor: Descriptor, now: Int) -> FileId? {
  name = try descriptor.name
  edit slot = (try @processes.get(pid)).descriptors.get(descriptor.number) else return none
  file = @directory.settle(slot.open_file.file, name, descriptor.is_deleted, now)
  slot.open_file.file = file
  if @directory.doubts.candidates(file) is none { file } else { none }
}

internal fn Machine.set_file(edit self, pid: Pid, number: Int, file: FileId) {
  @process(pid).descriptors[number].open_file.file = file
}

internal fn Machine.forget_descriptor(edit self, pid: Pid, number: Int) {
  _ = @process(pid).descriptors.swap_remove(number)
}

// Starts a descriptor that the trace opened afresh, from the name that -y gives it. The number may
// have been closed and used again unseen, so its position and flag are forgotten.
internal fn Machine.replace_opened(edit self, pid: Pid, descriptor: Descriptor, now: Int) {
  @forget_descriptor(pid, descriptor.number)
  _ = @look_up(pid, descriptor, now)
  @process(pid).descriptors[descriptor.number].open_file.is_traced = true
}

// Whether the trace opened the descriptor, and there's no doubt about which file it got.
internal fn Machine.saw_open(self, pid: Pid, number: Int) -> Bool {
  open_file = @open_file(pid, number) else return false
  open_file.is_traced and @directory.doubts.candidates(open_file.file) is none | some([_])
}

fn Machine.position_of(edit self, pid: Pid, descriptor: Descriptor, now: Int) -> PositionId? {
  @process(pid).descriptors.get(descriptor.number)?.open_file.position
    else @look_up(pid, descriptor, now)?.position
}

internal fn Machine.begin_move(edit self, call: Event, descriptor: Descriptor, movement: Movement) {
  position = @position_of(@pid_of(call.thread), descriptor, call.start_line) else return
  @positions.begin_move(position, movement, call)
}

internal fn Machine.finish_move(
  edit self,
  call: Event,
  descriptor: Descriptor,
  movement: Movement,
) {
  position = @position_of(@pid_of(call.thread), descriptor, call.end_line) else return
  @positions.finish_move(position, movement, call.end_line)
}

internal fn Machine.duplicate(edit self, pid: Pid, call: DuplicateCall, now: Int) {
  open_file = @look_up(pid, call.source, now) else return
  @process(pid).descriptors[call.new_number] = Slot {
    open_file,
    closes_on_exec: call.closes_on_exec,
  }
}

internal fn Machine.set_close_on_exec(
  edit self,
  pid: Pid,
  descriptor: Descriptor,
  closes: Bool,
  now: Int,
) {
  _ = @look_up(pid, descriptor, now) else return
  @process(pid).descriptors[descriptor.number].closes_on_exec = closes
}

internal fn Machine.close_range_on_exec(edit self, pid: Pid, first: Int, last: Int) {
  for number, edit slot in @process(pid).descriptors {
    if first <= number <= last { slot.closes_on_exec = true }
  }
}

// Returns the file whose locks the process loses by this.
internal fn Machine.close(edit self, pid: Pid, descriptor: Descriptor, now: Int) -> FileId? {
  open_file = try @look_up(pid, descriptor, now)
  @forget_descriptor(pid, descriptor.number)
  open_file.released_by_closing()
}

// Closes the chosen descriptors, and returns the files whose locks the process loses by that.
internal fn Machine.close_where(
  edit self,
  pid: Pid,
  is_chosen: fn(Int, Slot) -> Bool,
) -> List<FileId> {
  edit descriptors = @process(pid).descriptors
  files = descriptors.filter_map((number, slot) => {
    if is_chosen(number, slot) { slot.open_file.released_by_closing() } else { none }
  })

  descriptors.retain((number, slot) => not is_chosen(number, slot))
  files
}

// Closing any descriptor of a file releases all of the process's locks on it, with one exception.
fn OpenFile.released_by_closing(self) -> FileId? {
  if @is_path_only { none } else { @file }
}
