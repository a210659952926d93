// The traced processes, and the files that their descriptors stand for. `now` is always the line
// that's being replayed.
import locks/requests { Pid }
import strace/events { DuplicateCall, Event, Movement, OpenCall, Place }
import strace/names { Descriptor, working_folder }
import ./directory { Directory, FileId }
import ./folders { FoldersOfCalls, WorkingFolder }
import ./links { Links }
import ./shown_names { ShownNames }
import ./paths { Resolved }
import ./positions { PositionId, Positions }

internal data OpenFile {
  file: FileId,
  name: Text,
  position: PositionId,
  is_path_only: Bool = false,
  is_traced: Bool = false,  // The trace has its open.
}

// The flag is none if the descriptor was opened before the trace began.
internal data Slot { open_file: OpenFile, closes_on_exec: Bool? }

internal data ChangedName {
  path: Text,
  is_guess: Bool,
  shown_as: Text?,  // The real name that -y has shown for the one that the call gives.
}

data Process {
  descriptors: Map<Int, Slot> = Map(),
  folder: WorkingFolder = WorkingFolder(),
  command: Frozen<Text>? = none,  // From its latest exec, or its parent's.
  threads: Set<Int>,
  // Those that have made their last call, and whether that was an exit.
  ending_threads: Map<Int, Bool> = Map(),
  has_exited: Bool = false,          // A line has shown it exiting as a whole, or gone.
  has_unseen_threads: Bool = false,  // They have no lines, so nothing says when they end.
}

internal type Machine {
  processes: Map<Pid, Process> = Map(),
  pids: Map<Int, Pid> = Map(),  // The process of each thread but its first.
  internal directory: Directory,
  internal shown: ShownNames = ShownNames(),
  links: Links = Links(),
  internal positions: Positions,
  internal folders_of_calls: FoldersOfCalls,
}

// `running` has the process of each thread that's known to be there from the start.
internal fn Machine.new(
  take directory: Directory,
  take positions: Positions,
  take folders_of_calls: FoldersOfCalls,
  running: Map<Int, Pid>,
) -> Machine {
  var machine = Machine { directory, positions, folders_of_calls }
  for thread, pid in running {
    // Only these keep the process alive, and its first thread may not be among them.
    _ = machine.processes.get_or_insert(pid, Process { threads: Set() }).threads.add(thread)
    if thread != pid { machine.pids[thread] = pid }
  }

  machine
}

// A process that the trace doesn't start was already running.
fn Machine.process(edit self, pid: Pid) -> edit Process {
  @processes.get_or_insert(pid, Process { threads: Set.of([pid]) })
}

internal fn Machine.pid_of(self, thread: Int) -> Pid { @pids.get(thread) else thread }

// A child gets its parent's descriptors, but none of its locks.
internal fn Machine.fork(edit self, parent: Pid, child: Pid) {
  copied = @process(parent)
  process = Process {
    descriptors: copied.descriptors,
    folder: copied.folder.for_child(),
    command: copied.command,
    threads: Set.of([child]),
  }

  @processes[child] = process
  _ = @pids.swap_remove(child)
}

internal fn Machine.start_thread(edit self, pid: Pid, thread: Int) {
  _ = @process(pid).threads.add(thread)
  _ = @process(pid).ending_threads.swap_remove(thread)
  @pids[thread] = pid
}

// Without -f, or in a container, a thread has no lines under the id that its clone returns.
internal fn Machine.start_unseen_thread(edit self, pid: Pid) {
  @process(pid).has_unseen_threads = true
}

internal fn Machine.set_command(edit self, pid: Pid, command: Text?) {
  @process(pid).command = command.map(text => Frozen.of(text))
}

internal fn Machine.command_of(self, pid: Pid) -> Frozen<Text>? { @processes.get(pid)?.command }

// An exec leaves one thread, which has the process's id. With -qq, no line ends the others.
internal fn Machine.end_other_threads(edit self, pid: Pid) {
  edit process = @process(pid)
  ended = replace(edit process.threads, Set.of([pid]))
  process.ending_threads.retain((thread, _) => thread == pid)
  process.has_unseen_threads = false
  for thread in ended { _ = @pids.swap_remove(thread) }
}

internal fn Machine.begin_ending(edit self, thread: Int, is_exit: Bool) {
  @process(@pid_of(thread)).ending_threads[thread] = is_exit
}

internal fn Machine.note_exit(edit self, pid: Pid) { @process(pid).has_exited = true }

// Whether the trace has shown the exit of a process, though not yet the end of all its threads.
internal fn Machine.has_shown_exit(self, pid: Pid) -> Bool {
  process = @processes.get(pid) else return false
  process.has_exited or process.threads.all(thread => process.ending_threads.get(thread) == true)
}

internal fn Machine.has_several_threads(self, pid: Pid) -> Bool {
  @processes.get(pid) is some(process) and process.threads.size > 1
}

// Whether the process may already be dead, though the trace hasn't said so yet.
internal fn Machine.is_ending(self, pid: Pid) -> Bool {
  process = @processes.get(pid) else return false
  ending = process.ending_threads

  // Without the sizes, the end of each of many threads would look at all those before it.
  ending.size >= process.threads.size and process.threads.all(thread => ending.has(thread))
}

// Returns true if that was its process's last thread. strace reports the end of the first thread
// only once the others are gone, so then the unseen ones are too.
internal fn Machine.end_thread(edit self, thread: Int, is_reported: Bool) -> Bool {
  pid = @pids.swap_remove(thread) else thread
  edit process = @process(pid)
  _ = process.threads.swap_remove(thread)
  _ = process.ending_threads.swap_remove(thread)
  if is_reported and thread == pid { process.has_exited = true }
  process.threads.is_empty() and (is_reported or not process.has_unseen_threads)
}

internal fn Machine.end_process(edit self, pid: Pid) {
  process = @processes.swap_remove(pid) else return
  for thread in process.threads { _ = @pids.swap_remove(thread) }
}

// Returns none if the name is in a folder that isn't known.
fn Machine.path_of(edit self, pid: Pid, place: Place) -> Resolved? {
  edit process = @process(pid)
  if place.name.starts_with("/") { return Resolved { path: paths.join("/", place.name) } }
  if place.folder.number == working_folder and place.folder.name is none {
    return process.folder.current(@directory).join(place.name)
  }

  folder = try (place.folder.name else process.descriptors.get(place.folder.number)?.open_file.name)
  Resolved { path: paths.join(folder, place.name) }
}

// Returns one of the names that an unlink, a link or a rename is beginning to change.
internal fn Machine.name_changed_by(edit self, call: Event, place: Place) -> ChangedName? {
  is_relative = place.folder.number == working_folder and not place.name.starts_with("/")
  (given, starts_in_real_folder) = if is_relative {
    (folder, is_shown) = @folder_for(call, place.folder.name)
    (folder.join(place.name), is_shown)
  } else {
    (try @path_of(@pid_of(call.thread), place), true)
  }

  is_unsure = paths.may_back_out_of_link(place.name, starts_in_real_folder)
  shown_as = if is_unsure { none } else { @shown.real_name_of(given.path, @directory) }
  Resolved { path, is_guess } = @links.follow(given)
  ChangedName { path, is_guess, shown_as }
}

// Returns the call's working folder, which its own line may give, and whether -y has shown that.
fn Machine.folder_for(edit self, call: Event, on_its_line: Text?) -> (Resolved, Bool) {
  pid = @pid_of(call.thread)
  if on_its_line is some(shown) { @show_folder(pid, shown, call.start_line) }
  edit folder = @process(pid).folder
  place = folder.use_for(call, @directory)
  path = @folders_of_calls.get(call.start_line) else return (place, folder.is_shown)
  (Resolved { path }, true)
}

internal fn Machine.show_folder(edit self, pid: Pid, path: Text, now: Int) {
  @process(pid).folder.show(path, now, @directory, edit @folders_of_calls)
}

internal fn Machine.begin_folder_change(edit self, pid: Pid, call: Event) {
  @process(pid).folder.begin_change(call, edit @folders_of_calls)
}

// Returns false if the trace doesn't show which folder it is.
internal fn Machine.change_folder(edit self, pid: Pid, place: Place, now: Int) -> Bool {
  folder = @links.follow(@path_of(pid, place) else return false)
  @process(pid).folder.finish_change(folder, now)
  true
}

// Returns false if the trace doesn't show which file was opened.
internal fn Machine.open(edit self, pid: Pid, call: OpenCall, start_line: Int, now: Int) -> Bool {
  given = @path_of(pid, call.place)?.path
  if given is some(path) and call.opened.name is some(real) {
    @links.learn(path, real, start_line, @directory)
  }

  if call.opened.name is some(real) and not call.opened.is_deleted {
    @shown.add(real, now)
    if given is some(path) and not paths.may_back_out_of_link(call.place.name, false) {
      @shown.add_alias(path, real, start_line)
    }
  }

  name = call.opened.name else given else return false
  file = if call.is_nameless {
    @directory.new_nameless_file(name)
  } else {
    @file_of(call.opened, name, start_line, now)
  }

  position = @positions.add_opened(call.appends)
  open_file = OpenFile { file, name, position, is_path_only: call.is_path_only, is_traced: true }
  @process(pid).descriptors[call.opened.number] = Slot {
    open_file,
    closes_on_exec: call.closes_on_exec,
  }

  true
}

// -y gives the name that the file has now. Without it, that's the name at some moment of the call.
fn Machine.file_of(
  edit self,
  descriptor: Descriptor,
  name: Text,
  start_line: Int,
  now: Int,
) -> FileId {
  if descriptor.is_deleted { return @directory.deleted_file(name, start_line) }
  @directory.file_since(name, if descriptor.name is none { start_line } else { now })
}

// Returns none if the trace neither opens the descriptor nor gives its name.
internal fn Machine.look_up(edit self, pid: Pid, descriptor: Descriptor, now: Int) -> OpenFile? {
  if @process(pid).descriptors.get(descriptor.number) is some(slot) { return slot.open_file }
  name = try descriptor.name
  file = @file_of(descriptor, name, start_line: 0, now: now)
  open_file = OpenFile { file, name, position: @positions.add_inherited(file) }
  @process(pid).descriptors[descriptor.number] = Slot { open_file, closes_on_exec: none }
  open_file
}

// Whether the descriptor still comes from the same open.
internal fn Machine.still_has(self, pid: Pid, number: Int, open_file: OpenFile) -> Bool {
  @processes.get(pid)?.descriptors.get(number)?.open_file.position == open_file.position
}

// Compares the name that -y gives with what the replay believes. If that's another file's name,
// the descriptor now stands for that file, and the result is what it was thought to stand for.
internal fn Machine.check_name(edit self, pid: Pid, descriptor: Descriptor, now: Int) -> OpenFile? {
  name = try descriptor.name
  edit slot = (try @processes.get(pid)).descriptors.get(descriptor.number) else return none
  file = @directory.recognize(slot.open_file.file, name, descriptor.is_deleted, now)
  slot.open_file.file = file
  if @directory.doubts.candidates(file) is not none { return none }
  if descriptor.is_deleted { @directory.unlink_if_named(file, name, now) }
  if descriptor.is_deleted or @directory.fits(file, name, is_deleted: false, now: now) {
    return none
  }

  earlier = copy slot.open_file
  if earlier.is_traced and earlier.name == name and @directory.has_lost_track(file) {
    // It was another descriptor's file that was renamed, and this is the next of that name.
    slot.open_file.file = @directory.file_since(name, now)
    return earlier
  }

  // The number may have been closed and used again unseen, so its position and flag are forgotten.
  _ = @process(pid).descriptors.swap_remove(descriptor.number)
  if earlier.is_traced {
    @directory.lose_track(file, name)
    _ = @look_up(pid, descriptor, now)
    @process(pid).descriptors[descriptor.number].open_file.is_traced = true
  }

  earlier
}

// Whether the trace opened the descriptor, and there's no doubt about which file it got.
internal fn Machine.saw_open(self, pid: Pid, number: Int) -> Bool {
  open_file = @processes.get(pid)?.descriptors.get(number)?.open_file else return false
  open_file.is_traced and @directory.doubts.candidates(open_file.file) is none | some([_])
}

fn Machine.position_of(edit self, pid: Pid, descriptor: Descriptor, now: Int) -> PositionId? {
  @process(pid).descriptors.get(descriptor.number)?.open_file.position
    else @look_up(pid, descriptor, now)?.position
}

internal fn Machine.begin_move(edit self, call: Event, descriptor: Descriptor, movement: Movement) {
  position = @position_of(@pid_of(call.thread), descriptor, call.start_line) else return
  @positions.begin_move(position, movement, call)
}

internal fn Machine.finish_move(
  edit self,
  call: Event,
  descriptor: Descriptor,
  movement: Movement,
) {
  position = @position_of(@pid_of(call.thread), descriptor, call.end_line) else return
  @positions.finish_move(position, movement, call.end_line)
}

internal fn Machine.duplicate(edit self, pid: Pid, call: DuplicateCall, now: Int) {
  open_file = @look_up(pid, call.source, now) else return
  @process(pid).descriptors[call.new_number] = Slot {
    open_file,
    closes_on_exec: call.closes_on_exec,
  }
}

internal fn Machine.set_close_on_exec(
  edit self,
  pid: Pid,
  descriptor: Descriptor,
  closes: Bool,
  now: Int,
) {
  _ = @look_up(pid, descriptor, now) else return
  @process(pid).descriptors[descriptor.number].closes_on_exec = closes
}

internal fn Machine.close_range_on_exec(edit self, pid: Pid, first: Int, last: Int) {
  for number, edit slot in @process(pid).descriptors {
    if first <= number <= last { slot.closes_on_exec = true }
  }
}

// Returns the file whose locks the process loses by this.
internal fn Machine.close(edit self, pid: Pid, descriptor: Descriptor, now: Int) -> FileId? {
  open_file = try @look_up(pid, descriptor, now)
  _ = @process(pid).descriptors.swap_remove(descriptor.number)
  open_file.released_by_closing()
}

// Closes the chosen descriptors, and returns the files whose locks the process loses by that.
internal fn Machine.close_where(
  edit self,
  pid: Pid,
  is_chosen: fn(Int, Slot) -> Bool,
) -> List<FileId> {
  edit descriptors = @process(pid).descriptors
  files = descriptors.filter_map((number, slot) => {
    if is_chosen(number, slot) { slot.open_file.released_by_closing() } else { none }
  })

  descriptors.retain((number, slot) => not is_chosen(number, slot))
  files
}

// Closing any descriptor of a file releases all of the process's locks on it, with one exception.
fn OpenFile.released_by_closing(self) -> FileId? {
  if @is_path_only { none } else { @file }
}
