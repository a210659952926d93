// Requests for locks, the locks that they lead to, and the conflicts between the two.
pub module

import ./ranges { Range }

pub type Pid = Int
pub type Mode = read | write

pub type Outcome =
  | granted
  | refused      // It asked not to wait, and another lock was in the way.
  | deadlock     // The kernel refused it, since the wait would never have ended.
  | interrupted  // A signal cut the wait short. If the call is restarted, that's a new request.
  | failed       // It ended with an error that no other lock causes, perhaps after a wait.
  | killed       // The thread was ended before the call returned.
  | unfinished   // The trace stops before the call returns.

// A request has its outcome from the start, since a trace is read in full before it's replayed.
pub data Request {
  pid: Pid,
  mode: Mode,
  range: Range,
  can_wait: Bool,
  outcome: Outcome,
  start_line: Int,
  end_line: Int,
  duration: Duration? = none,  // A trace has this only if it timed its calls.
}

// A call that takes this long has waited, even if the trace doesn't show what for.
const long_wait = 1s

pub fn Request.was_slow(self) -> Bool { @duration is some(duration) and duration >= long_wait }

// What a process still holds of the range that one request was granted.
pub type Lock { pub readonly request: Request, pub readonly range: Range }
  // A request that was interrupted, or that ended in any other way, is never held.
  claim @request.outcome is :granted
  claim @request.range.first <= @range.first and @range.last <= @request.range.last

// Returns the lock that the request ends up with, if it gets one.
pub fn Request.lock(self) -> Lock? {
  claim (result is not none) == (@outcome is :granted)
  claim if result is some(lock) { lock.request == self and lock.range == @range }

  if @outcome is not :granted { return none }
  Lock { request: self, range: @range }
}

// Returns what's left of the lock once the hole is cut out of it.
pub fn Lock.parts_outside(self, hole: Range) -> List<Lock> {
  claim every part in result { part.request == @request and not part.range.overlaps(hole) }
  claim every part in result {
    @range.first <= part.range.first and part.range.last <= @range.last
  }

  claim every byte: Int {
    (any part in result { part.range.has(byte) }) == (@range.has(byte) and not hole.has(byte))
  }

  var parts = List<Lock>()
  if @range.part_before(hole) is some(range) { parts.push(Lock { request: @request, range }) }
  if @range.part_after(hole) is some(range) { parts.push(Lock { request: @request, range }) }
  parts
}

// The rule of record locks, which the claims use and the code doesn't.
pub spec fn stands_in_way(lock: Lock, request: Request) -> Bool {
  lock.request.pid != request.pid
    and not (lock.request.mode is :read and request.mode is :read)
    and max(lock.range.first, request.range.first) <= min(lock.range.last, request.range.last)
}

// A lock that stands in the way of a request for the range `wanted`. The overlap is a Range, so it
// is never empty.
pub type Conflict {
  pub readonly wanted: Range,
  pub readonly lock: Lock,
  pub readonly overlap: Range,
}
  claim every byte: Int {
    @overlap.has(byte) == (@wanted.has(byte) and @lock.range.has(byte))
  }

pub fn Request.conflict_with(self, lock: Lock) -> Conflict? {
  claim (result is not none) == stands_in_way(lock, self)
  claim if result is some(conflict) { conflict.wanted == @range and conflict.lock == lock }

  if lock.request.pid == @pid or not @mode.excludes(lock.request.mode) { return none }
  Conflict { wanted: @range, lock, overlap: try @range.intersection(lock.range) }
}

pub fn Mode.excludes(self, other: Mode) -> Bool { self is :write or other is :write }
