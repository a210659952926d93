// What a call of fcntl with F_SETLK or F_SETLKW did.
import locks/requests { Mode, Outcome }
import ./events { Action, LockCall, Problem, Span }
import ./names
import ./syntax { Call, Result }

// Whether the text is that of a wait, and stops before its result.
internal fn is_cut_wait(text: Str) -> Bool {
  text.contains("F_SETLKW") and syntax.parse_call(text)?.result is some(:missing)
}

// Returns none if the arguments can't be read.
internal fn decode(call: Call, can_wait: Bool) -> Action? {
  // The replay is told that a call took effect just if it returned 0.
  claim if succeeds and result is some(action) {
    takes_effect(action) == (call.result is :value(0, _))
  }

  outcome = try outcome_of(call.result)
  if outcome is :failed and call.result is :error(name) {
    return decode_failure(call, name, can_wait)
  }

  // Only a call that can wait is still worth explaining without its result.
  has_no_result = outcome is :killed | :unfinished
  if has_no_result and not can_wait { fail Problem.no_result(call.name) }

  decode_arguments(call, can_wait, outcome)
}

spec fn takes_effect(action: Action) -> Bool {
  match action {
    :lock(call) | :failed_wait(_, call) => call.outcome is :granted
    :failed_lock(_) => false
    else => true
  }
}

// A call may have failed because of its arguments, so they needn't make sense.
fn decode_failure(call: Call, error: Str, can_wait: Bool) -> Action {
  action = decode_arguments(call, can_wait, :failed) catch _ { none }
  if can_wait and action is some(:lock(wait)) {
    :failed_wait(error, wait)
  } else {
    :failed_lock(error)
  }
}

fn decode_arguments(call: Call, can_wait: Bool, outcome: Outcome) -> Action? {
  [descriptor, _, lock] = call.arguments else return none
  span = try parse_span(descriptor, lock)
  mode: Mode = match try lock_field(lock, "l_type") {
    "F_RDLCK" => :read
    "F_WRLCK" => :write
    "F_UNLCK" if outcome is :granted => return :unlock(span)
    "F_UNLCK" => fail Problem.no_result(call.name)
    else => return none
  }

  :lock(LockCall { span, mode, can_wait, outcome, duration: call.duration })
}

// Returns none if no lock call returns that.
fn outcome_of(returned: Result) -> Outcome? {
  // Whatever else a call returns, and however a signal shows, it's granted only if it returns 0.
  claim (result is some(:granted)) == (returned is :value(0, _))

  match returned {
    :value(0, _) => :granted
    :error("EAGAIN" | "EACCES" | "EWOULDBLOCK") => :refused
    :error("EDEADLK" | "EDEADLOCK") => :deadlock
    :error(name) if name == "EINTR" or name.starts_with("ERESTART") => :interrupted
    :error(_) => :failed
    :killed => :killed
    :missing => :unfinished
    :value(_, _) => none
  }
}

fn parse_span(descriptor: Str, lock: Str) -> Span? {
  origin = try lock_field(lock, "l_whence")
  if origin == "SEEK_END" { fail Problem.counts_from_end }
  if origin is not "SEEK_SET" | "SEEK_CUR" { return none }

  Span {
    descriptor: try names.parse_descriptor(descriptor),
    start: try (try lock_field(lock, "l_start")).to_int(),
    length: try (try lock_field(lock, "l_len")).to_int(),
    is_from_position: origin == "SEEK_CUR",
  }
}

// Older versions of strace leave out the `l_`.
fn lock_field(lock: Str, name: Str) -> Str? {
  syntax.field(lock, name) else syntax.field(lock, name.trim_prefix("l_"))
}
