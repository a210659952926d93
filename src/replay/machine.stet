// The traced processes, and the files that their descriptors stand for.
import locks/requests { Pid }
import strace/events { OpenCall }
import strace/names { Descriptor }
import ./directory { Directory, FileId }

internal data OpenFile { file: FileId, name: Text }

data Process { descriptors: Map<Int, OpenFile> = Map() }

internal type Machine { processes: Map<Pid, Process> = Map(), directory: Directory = Directory() }

internal fn Machine.new() -> Machine { Machine {} }

// A process that the trace doesn't start was already running.
fn Machine.process(edit self, pid: Pid) -> edit Process {
  @processes.get_or_insert(pid, Process {})
}

internal fn Machine.open(edit self, pid: Pid, call: OpenCall) {
  name = call.opened.name else call.name
  open_file = OpenFile { file: @directory.file_named(name), name }
  @process(pid).descriptors[call.opened.number] = open_file
}

// Returns none if the trace neither opens the descriptor nor gives its name.
internal fn Machine.look_up(edit self, pid: Pid, descriptor: Descriptor) -> OpenFile? {
  if @process(pid).descriptors.get(descriptor.number) is some(known) { return known }
  name = try descriptor.name
  open_file = OpenFile { file: @directory.file_named(name), name }
  @process(pid).descriptors[descriptor.number] = open_file
  open_file
}

// Returns the file whose locks the process loses by this.
internal fn Machine.close(edit self, pid: Pid, descriptor: Descriptor) -> FileId? {
  open_file = try @look_up(pid, descriptor)
  _ = @process(pid).descriptors.swap_remove(descriptor.number)
  open_file.file
}
