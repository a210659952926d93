// What a trace says happened, with nothing left of how strace spells it.
pub module

import locks/requests { Mode, Outcome }
import ./names { Descriptor }
import ./timeline { Timeline }

// A call, from the line where it starts to the line where it returns.
pub data Event { thread: Int, start_line: Int, end_line: Int, action: Action }

internal fn Event.rename_thread(edit self, old_id: Int, new_id: Int) {
  if @thread == old_id { @thread = new_id }
  if @action == :start_thread(old_id) { @action = :start_thread(new_id) }
}

// A call that failed changes nothing, so only a lock call has an action for that.
pub type Action =
  | lock(LockCall)
  | unlock(Span)
  | failed_lock(Text)            // It failed with this error, which no other lock causes.
  | failed_wait(Text, LockCall)  // The same, for a request that may have waited first.
  | open(OpenCall)
  | close(Descriptor)
  | close_range(Int, Int)  // Both ends are included.
  | duplicate(DuplicateCall)
  | set_close_on_exec(Descriptor, Bool)
  | close_range_on_exec(Int, Int)
  | move(Descriptor, Movement)  // It changed the descriptor's position.
  | move_two(Descriptor, Descriptor)  // It may have changed the positions of both.
  | exec(Text?)  // With the list of arguments as strace printed it, if the line has one.
  | change_folder(Place)
  | unlink(Place)
  | link(Place, Place)  // The old name, and then the new one.
  | rename(Place, Place)
  | exchange(Place, Place)
  | fork(Int)  // It started the process with this id.
  | start_thread(Int)
  | announce_exit  // The process began to exit, and the end of each thread follows.
  | end_process    // The process exited, and the trace says no more about it.
  | exit_thread    // The thread exited, and the trace says no more about it.
  | reported_exit  // The thread exited, and this lasts until the line that reports its end.
  | end_thread     // This spans all the lines during which the thread may have ended.
  | reap(Int)      // A wait returned the process with this id as exited or killed.

pub type Movement = seek(Int) | read(Int) | write(Int) | set_append(Bool) | unknown

// The bytes that a lock call names. With SEEK_CUR, which lockf uses, the start is relative.
pub data Span { descriptor: Descriptor, start: Int, length: Int, is_from_position: Bool = false }

pub data LockCall { span: Span, mode: Mode, can_wait: Bool, outcome: Outcome, duration: Duration? }

// A name, with the folder that it starts from if it's relative.
pub data Place { folder: Descriptor, name: Text }

pub data OpenCall {
  place: Place,
  opened: Descriptor,
  closes_on_exec: Bool,
  appends: Bool,
  is_path_only: Bool,  // O_PATH
  is_nameless: Bool,   // O_TMPFILE or memfd_create
}

pub data DuplicateCall {
  source: Descriptor,
  new_number: Int,
  replaced: Descriptor?,  // dup2 and dup3 first close what had that number.
  closes_on_exec: Bool,
}

// Why a line wasn't understood. A Text is the name of its call.
pub type Problem =
  | not_a_trace_line
  | unknown_call(Text)
  | unreadable_arguments(Text)
  | no_result(Text)
  | missing_half
  | unknown_thread
  | unknown_command(Text)
  | other_kind_of_lock(Text)
  | counts_from_end
  | odd_sharing(Text)

pub data Unread { line: Int, problem: Problem }

// A descriptor that -y gave a name, as the call on this line began.
pub data Sighting { thread: Int, line: Int, descriptor: Descriptor }

pub data Trace {
  events: List<Event>,
  sightings: List<Sighting>,  // In order, and without most of those that say nothing new.
  unread: List<Unread>,
  threads: Set<Int>,       // Those that have any line.
  running: Map<Int, Int>,  // The process of each listed thread that it begins with.
  timeline: Timeline?,     // Only if the reader was asked to keep times.
}

// Whether it was recorded with -y.
pub fn Trace.shows_names(self) -> Bool { not @sightings.is_empty() }
