// What each call did.
import ./events { Action, DuplicateCall, Movement, OpenCall, Place, Problem }
import ./harmless
import ./lines
import ./lock_calls
import ./names
import ./syntax { Call }
import ./waits

// Returns none if the call changed nothing that matters to locks.
internal fn decode(text: Str) -> Action? {
  claim if succeeds { result is not none or is_harmless(text) }

  name = lines.call_name(text) else fail Problem.not_a_trace_line
  if harmless.has_call(name) {
    return if name is "wait4" | "waitid" { :reap(try waits.dead_child(text)) } else { none }
  }

  if name == "ioctl" and not text.contains("CLEX") { return none }

  call = syntax.parse_call(text) else fail Problem.unreadable_arguments(name)
  match name {
    "fcntl" | "fcntl64" => decode_fcntl(call)

    // The thread was killed on its way into a call, which never ran.
    "???" if call.result is :killed => none
    "flock" => fail Problem.other_kind_of_lock(name)
    "close" => decode_close(call)
    "close_range" => decode_close_range(call)
    "creat" => decode_open(call, try place(call, 0), "O_WRONLY")
    "open" => decode_open(call, try place(call, 0), argument(call, 1))
    "openat" => decode_open(call, try place_in(call, 0), argument(call, 2))
    "openat2" => decode_open(call, try place_in(call, 0), syntax.field(argument(call, 2), "flags"))
    "memfd_create" => decode_memory_file(call)
    "dup" => decode_duplicate(call, replaces: false, closes_on_exec: false)
    "dup2" => decode_duplicate(call, replaces: true, closes_on_exec: false)
    "dup3" => decode_duplicate(call, replaces: true, closes_on_exec: flag_at(call, 2, "O_CLOEXEC"))
    "ioctl" => match argument(call, 1) {
      "FIOCLEX" => decode_close_on_exec(call, true)
      "FIONCLEX" => decode_close_on_exec(call, false)
      else => none
    }
    "execve" => decode_exec(call, 1)
    "execveat" => decode_exec(call, 2)
    "read" | "readv" => decode_move(call, count => :read(count))
    "write" | "writev" => decode_move(call, count => :write(count))
    "lseek" => decode_move(call, position => :seek(position))
    "_llseek" | "preadv2" | "pwritev2" => decode_move(call, _ => :unknown)
    "sendfile" | "sendfile64" => decode_copy(call, 1)
    "splice" | "copy_file_range" => decode_copy(call, 2)
    "chdir" => :change_folder(try place(call, 0))
    "fchdir" => {
      _ = try success(call)
      :change_folder(Place { folder: descriptor(call, 0), name: "." })
    }
    "unlink" => :unlink(try place(call, 0))
    "unlinkat" => :unlink(try place_in(call, 0))
    "link" => decode_link(call, try place(call, 0), try place(call, 1))
    "linkat" => decode_link(call, try place_in(call, 0), try place_in(call, 2))
    "rename" => :rename(try place(call, 0), try place(call, 1))
    "renameat2" if flag_at(call, 4, "RENAME_EXCHANGE") => {
      :exchange(try place_in(call, 0), try place_in(call, 2))
    }
    "renameat" | "renameat2" => :rename(try place_in(call, 0), try place_in(call, 2))
    "fork" | "vfork" => :fork(try child(call))
    "clone" => decode_clone(call, syntax.named(call.arguments, "flags"))
    "clone3" => decode_clone(call, syntax.field(argument(call, 0), "flags"))
    "exit_group" => :end_process
    "exit" | "_exit" => :exit_thread
    else => fail Problem.unknown_call(name)
  }
}

// The only calls that may be neither replayed nor listed.
internal spec fn is_harmless(text: Str) -> Bool {
  name = lines.call_name(text) else return false
  if harmless.has_call(name) or (name == "ioctl" and not text.contains("CLEX")) { return true }
  syntax.parse_call(text) is some(call) and changes_nothing(call)
}

spec fn changes_nothing(call: Call) -> Bool {
  is_fcntl = call.name == "fcntl" or call.name == "fcntl64"
  command = call.arguments.get(1) else ""
  if is_fcntl and command.starts_with("F_SETLK") { return false }

  call.result is :error(_)
    or (call.name == "???" and call.result is :killed)
    or (call.name == "ioctl" and command != "FIOCLEX" and command != "FIONCLEX")
    or (is_fcntl and harmless.has_command(command))
    or returns_its_own_descriptor(call)
}

// As `dup2(3, 3)` does.
spec fn returns_its_own_descriptor(call: Call) -> Bool {
  (call.name.starts_with("dup") or call.name.starts_with("fcntl"))
    and call.result is :value(_, text)
    and call.arguments.first() is some(first)
    and names.parse_descriptor(text) is some(given)
    and names.parse_descriptor(first) is some(source)
    and given.number == source.number
}

fn decode_fcntl(call: Call) -> Action? {
  proved require call.name == "fcntl" or call.name == "fcntl64"
  claim if succeeds { result is not none or changes_nothing(call) }

  command = argument(call, 1)
  match command {
    "F_SETLK" | "F_SETLK64" => lock_calls.decode(call, can_wait: false) else fail unreadable(call)
    "F_SETLKW" | "F_SETLKW64" => lock_calls.decode(call, can_wait: true) else fail unreadable(call)
    "F_DUPFD" => decode_duplicate(call, replaces: false, closes_on_exec: false)
    "F_DUPFD_CLOEXEC" => decode_duplicate(call, replaces: false, closes_on_exec: true)
    "F_SETFL" => {
      appends = flag_at(call, 2, "O_APPEND")
      decode_move(call, _ => :set_append(appends))
    }
    "F_SETFD" => decode_close_on_exec(call, flag_at(call, 2, "FD_CLOEXEC"))
    "F_OFD_SETLK" | "F_OFD_SETLKW" | "F_SETLEASE" => fail Problem.other_kind_of_lock(command)
    else => if harmless.has_command(command) { none } else { fail Problem.unknown_command(command) }
  }
}

fn decode_close(call: Call) -> Action? {
  match call.result {
    :error("EBADF") => none

    // Any other error is reported after the descriptor has been closed.
    :value(_, _) | :error(_) => :close(descriptor(call, 0))
    :killed | :missing => fail Problem.no_result(call.name)
  }
}

fn decode_close_range(call: Call) -> Action? {
  _ = try success(call)
  if flag_at(call, 2, "CLOSE_RANGE_UNSHARE") { fail Problem.odd_sharing(call.name) }

  first = descriptor(call, 0).number
  last = if argument(call, 1).starts_with("~0") {
    Int.max_value()
  } else {
    descriptor(call, 1).number
  }

  if flag_at(call, 2, "CLOSE_RANGE_CLOEXEC") {
    :close_range_on_exec(first, last)
  } else {
    :close_range(first, last)
  }
}

fn decode_open(call: Call, take place: Place, given_flags: Str?) -> Action? {
  opened = try new_descriptor(call)
  flags = symbolic(call, given_flags)
  :open(OpenCall {
    place,
    opened,
    closes_on_exec: syntax.has_flag(flags, "O_CLOEXEC"),
    appends: syntax.has_flag(flags, "O_APPEND"),
    is_path_only: syntax.has_flag(flags, "O_PATH"),
    is_nameless: syntax.has_flag(flags, "O_TMPFILE"),
  })
}

fn decode_memory_file(call: Call) -> Action? {
  opened = try new_descriptor(call)
  folder = names.Descriptor { number: names.working_folder }
  :open(OpenCall {
    place: Place { folder, name: "/memfd:{file_name(call, 0)}" },
    opened,
    closes_on_exec: flag_at(call, 1, "MFD_CLOEXEC"),
    appends: false,
    is_path_only: false,
    is_nameless: true,
  })
}

fn decode_duplicate(call: Call, replaces: Bool, closes_on_exec: Bool) -> Action? {
  new_number = (try new_descriptor(call)).number
  source = descriptor(call, 0)
  if new_number == source.number { return none }

  replaced = if replaces { descriptor(call, 1) } else { none }
  :duplicate(DuplicateCall { source, new_number, replaced, closes_on_exec })
}

fn decode_close_on_exec(call: Call, closes: Bool) -> Action? {
  _ = try success(call)
  :set_close_on_exec(descriptor(call, 0), closes)
}

fn decode_exec(call: Call, list_at: Int) -> Action? {
  _ = try success(call)
  :exec(call.arguments.get(list_at))
}

fn decode_move(call: Call, movement_of: fn(Int) -> Movement) -> Action? {
  movement: Movement = match call.result {
    :value(number, _) => movement_of(number)
    :error(_) => return none
    :killed | :missing => :unknown
  }

  :move(descriptor(call, 0), movement)
}

fn decode_copy(call: Call, second_at: Int) -> Action? {
  if call.result is :error(_) { return none }
  :move_two(descriptor(call, 0), descriptor(call, second_at))
}

fn decode_link(call: Call, take source: Place, take target: Place) -> Action {
  is_by_descriptor = source.name.is_empty() or source.name.starts_with("/proc/")
  if is_by_descriptor { fail unreadable(call) }
  :link(source, target)
}

// Record locks belong to a table of descriptors, which a thread shares and a new process doesn't.
fn decode_clone(call: Call, given_flags: Str?) -> Action? {
  id = try child(call)
  flags = symbolic(call, given_flags)
  is_thread = syntax.has_flag(flags, "CLONE_THREAD")
  if is_thread != syntax.has_flag(flags, "CLONE_FILES") { fail Problem.odd_sharing(call.name) }
  if is_thread { :start_thread(id) } else { :fork(id) }
}

fn child(call: Call) -> Int? {
  syntax.parse_pid(try success(call)) else fail unreadable(call)
}

// Flags that are printed as a number depend on the processor.
fn symbolic(call: Call, flags: Str?) -> Str {
  text = flags else fail unreadable(call)
  if text != "0" and lines.split_number(text) is not none { fail unreadable(call) }
  text
}

fn flag_at(call: Call, at: Int, flag: Str) -> Bool {
  syntax.has_flag(symbolic(call, argument(call, at)), flag)
}

fn unreadable(call: Call) -> Problem { :unreadable_arguments(call.name) }

// Returns the text of the result, or none if the call failed.
fn success(call: Call) -> Str? {
  match call.result {
    :value(_, text) => text
    :error(_) => none
    :killed | :missing => fail Problem.no_result(call.name)
  }
}

fn new_descriptor(call: Call) -> names.Descriptor? {
  names.parse_descriptor(try success(call)) else fail unreadable(call)
}

fn argument(call: Call, at: Int) -> Str { call.arguments.get(at) else fail unreadable(call) }

fn descriptor(call: Call, at: Int) -> names.Descriptor {
  names.parse_descriptor(argument(call, at)) else fail unreadable(call)
}

// These two return none if the call failed, since its names may then be anything.
fn place(call: Call, at: Int) -> Place? {
  _ = try success(call)
  Place { folder: names.Descriptor { number: names.working_folder }, name: file_name(call, at) }
}

fn place_in(call: Call, folder_at: Int) -> Place? {
  _ = try success(call)
  Place { folder: descriptor(call, folder_at), name: file_name(call, folder_at + 1) }
}

fn file_name(call: Call, at: Int) -> Text {
  names.parse_quoted(argument(call, at)) else fail unreadable(call)
}
