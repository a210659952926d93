// Who stood in whose way on one file.
//
// A call takes effect at some moment between the line where it starts and the line where it
// returns, and other processes' lines can come between those. So a waiter often returns before the
// unlock that freed it does. The table changes when a call returns, and the calls that are under
// way are kept beside it.
pub module

import ./lock_table { LockTable, parts_missing_from }
import ./ranges { Range, whole_file }
import ./requests { Conflict, Lock, Pid, Request, stands_in_way }

// A call that takes this long has waited, even if the trace doesn't show what for.
const long_wait = 1s

// An unlock, a close, an exec or an exit, with the line where it starts.
pub data Release { pid: Pid, range: Range, line: Int }

// It isn't certain if the lock was being taken or released at the same time as the request ran.
pub data Blocker { conflict: Conflict, is_certain: Bool }

// There are no blockers if the holder isn't in the trace.
pub type Explanation { pub readonly request: Request, pub readonly blockers: List<Blocker> }
  claim every blocker in @blockers {
    blocker.conflict.wanted == @request.range and stands_in_way(blocker.conflict.lock, @request)
  }

// A request that's under way, with what it has met so far.
data Attempt {
  explanation: Explanation,
  lingering: List<Lock>,  // Those that were in its way when it began.
}

pub type Contention {
  pub readonly table: LockTable = LockTable(),
  attempts: List<Attempt> = [],
  releases: List<Release> = [],  // The releases under way.
  dying: Set<Pid> = Set(),       // These may have been killed at any time since their last call.
  lingering: List<Lock> = [],    // What exiting processes held when the trace last mentioned them.
}

pub fn Contention.new() -> Contention { Contention {} }

pub fn Contention.begin_release(edit self, release: Release) { @releases.push(release) }

pub fn Contention.finish_release(edit self, release: Release) {
  @releases.retain(other => other != release)
  @table.unlock(release.pid, release.range)
}

pub fn Contention.note_dying(edit self, pid: Pid) { _ = @dying.add(pid) }

// Drops all that a process holds, as it has ended.
pub fn Contention.forget(edit self, pid: Pid) {
  _ = @dying.swap_remove(pid)
  @releases.retain(release => release.pid != pid)
  @table.unlock(pid, whole_file)
}

// The same, for a process that has only begun to exit. The kernel releases its locks a little
// later, so they can still explain a request that nothing else does.
pub fn Contention.let_linger(edit self, pid: Pid) {
  @lingering.append(@table.locks.filter(lock => lock.request.pid == pid))
  @forget(pid)
}

pub fn Contention.begin_request(edit self, request: Request) {
  blockers = @table.conflicts(request)
    .map(conflict => Blocker { conflict, is_certain: not @is_being_released(conflict) })
  lingering = @lingering.filter(lock => request.conflict_with(lock) is not none)
  @attempts.push(Attempt { explanation: Explanation { request, blockers }, lingering })
}

// Returns the locks that a request was granted in spite of, though nothing was releasing them.
// The trace must have left something out. Ask before the request is finished.
pub fn Contention.contradictions(self, request: Request) -> List<Conflict> {
  if request.outcome is :granted { @obstacles(request) } else { [] }
}

// Returns none if the request was granted with no sign of a wait.
pub fn Contention.finish_request(edit self, request: Request) -> Explanation? {
  claim if request.outcome is not :granted { result is not none and @table == old @table }
  claim if result is some(explanation) { explanation.request == request }

  at = @attempts.find_where(attempt => attempt.explanation.request == request)
    else panic("a request begins before it's finished")
  attempt = @attempts.remove(at)
  lock = request.lock() else return @explain_failure(attempt)

  @drop_the_dead(request)
  @table.settle(request)
  for edit other in @attempts { other.explanation.meet(lock, is_certain: true) }

  was_slow = request.duration is some(duration) and duration >= long_wait
  has_waited = request.can_wait and (was_slow or not attempt.explanation.blockers.is_empty())
  if not has_waited { return none }
  var explanation = attempt.explanation
  explanation.suspect(attempt.lingering)
  explanation
}

// A process that's ending loses all its locks on a file at once. So a grant in spite of one of them
// shows that the rest are gone too.
fn Contention.drop_the_dead(edit self, granted: Request) {
  gone = Set.of(@lingering.filter_map(other => granted.conflict_with(other)?.lock.request.pid))
  if not gone.is_empty() { @lingering.retain(other => not gone.has(other.request.pid)) }

  if @dying.is_empty() { return }
  dead = @table.conflicts(granted).filter_map(conflict => {
    pid = conflict.lock.request.pid
    is_only_unlocking = @is_being_released(conflict)
      and not @releases.any(release => release.pid == pid and release.range == whole_file)
    if @dying.has(pid) and not is_only_unlocking { pid } else { none }
  })

  for pid in Set.of(dead) { @table.unlock(pid, whole_file) }
}

fn Explanation.meet(edit self, lock: Lock, is_certain: Bool) {
  if @request.conflict_with(lock) is some(conflict) {
    @blockers.push(Blocker { conflict, is_certain })
  }
}

// An exit may have been over long ago, so its locks are only named if there's no sure blocker.
fn Explanation.suspect(edit self, lingering: [Lock]) {
  if @blockers.any(blocker => blocker.is_certain) { return }
  for lock in lingering { @meet(lock, is_certain: false) }
}

fn Contention.explain_failure(self, attempt: Attempt) -> Explanation {
  claim result.request == attempt.explanation.request

  var explanation = attempt.explanation
  request = explanation.request
  held_throughout =
    @firm_conflicts(request).filter(conflict => conflict.lock.request.end_line < request.start_line)
  if not request.can_wait { explanation = at_one_moment(explanation, held_throughout) }
  explanation.suspect(attempt.lingering)

  // The kernel may have granted a request that hasn't returned yet, unless that's still blocked.
  for other in @attempts {
    lock = other.explanation.request.lock() else continue
    if request.conflict_with(lock) is none { continue }
    if not @is_still_blocked(lock.request, held_throughout) {
      explanation.meet(lock, is_certain: false)
    }
  }

  explanation
}

// A process is only supposed to have been killed already if no lock was held throughout a failure.
// Otherwise, killing a holder to end a stall would put its waiters under suspicion for all of it.
fn Contention.is_still_blocked(self, request: Request, held_throughout: [Conflict]) -> Bool {
  if held_throughout.is_empty() { return not @obstacles(request).is_empty() }
  held_throughout.any(conflict => request.conflict_with(conflict.lock) is not none)
    or not @firm_conflicts(request).is_empty()
}

// A request that doesn't wait is decided at one moment, and the trace doesn't say which. So only
// a lock that was held throughout the call is sure to have been in its way.
fn at_one_moment(attempt: Explanation, held_throughout: [Conflict]) -> Explanation {
  proved require every conflict in held_throughout {
    conflict.wanted == attempt.request.range and stands_in_way(conflict.lock, attempt.request)
  }

  claim result.request == attempt.request

  blockers = held_throughout.map(conflict => Blocker { conflict, is_certain: true })
  var explanation = Explanation { request: attempt.request, blockers }
  met = attempt.blockers.map(blocker => blocker.conflict.lock)
  for lock in parts_missing_from(held_throughout.map(conflict => conflict.lock), met) {
    explanation.meet(lock, is_certain: false)
  }

  explanation
}

// Returns the locks that the kernel can't have granted this request past.
fn Contention.obstacles(self, request: Request) -> List<Conflict> {
  @firm_conflicts(request).filter(conflict => not @dying.has(conflict.lock.request.pid))
}

fn Contention.firm_conflicts(self, request: Request) -> List<Conflict> {
  @table.conflicts(request).filter(conflict => not @is_being_released(conflict))
}

fn Contention.is_being_released(self, conflict: Conflict) -> Bool {
  held = conflict.lock.request
  is_being_downgraded = held.mode is :write and @attempts.any(attempt => {
    request = attempt.explanation.request
    request.pid == held.pid
      and request.mode is :read
      and request.outcome is :granted
      and request.range.overlaps(conflict.overlap)
  })

  is_being_downgraded
    or @releases.any(
      release => release.pid == held.pid and release.range.overlaps(conflict.overlap)
    )
}
