// Files that are deleted or renamed by no call in the trace. Only the name that -y gives a
// descriptor shows that.
part of replay

// Does nothing if the trace accounts for the descriptor's name.
fn Replay.follow_outside_change(edit self, pid: Pid, descriptor: Descriptor, line: Int) {
  name = descriptor.name else return
  file = @machine.settle_file(pid, descriptor, line) else return
  if descriptor.is_deleted {
    if @machine.directory.file_at(name) == file { _ = @machine.directory.unlink(name, line) }
  } else if not @machine.directory.fits(file, name, is_deleted: false, now: line) {
    @follow_new_name(pid, descriptor, name, line)
  }
}

// The file was renamed, or the descriptor was closed and its number used again.
fn Replay.follow_new_name(edit self, pid: Pid, descriptor: Descriptor, name: Text, line: Int) {
  earlier = @machine.open_file(pid, descriptor.number) else panic("its file was just settled")
  (file, is_traced) = (earlier.file, earlier.is_traced)
  if not is_traced {
    @machine.forget_descriptor(pid, descriptor.number)
  } else if earlier.name == name and @strays.has(file) {
    // It was another descriptor's file that was renamed, and this is the next of that name.
    next = @machine.directory.file_since(name, line)
    @machine.set_file(pid, descriptor.number, next)
  } else {
    // Descriptors of the next file with its old name may have been taken for it too, so from now
    // on no name leads to it.
    @machine.directory.forget_names(file)
    @strays[file] = name
    @machine.replace_opened(pid, descriptor, line)
  }

  // Its locks would only be blamed wrongly. But if the trace doesn't open the descriptor, it's too
  // unsure of the file to drop anyone else's.
  holders = @holders_of(file).filter(holder => is_traced or holder == pid)
  for holder in holders { @drop_locks(file, holder) }
  if not holders.is_empty() { @findings.list(line, :changed_name) }
}

fn Replay.holders_of(self, id: FileId) -> Set<Pid> {
  file = @files.get(id) else return Set()
  Set.of(file.contention.table.locks.map(lock => lock.request.pid))
}
