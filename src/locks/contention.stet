// Who stood in whose way on one file.
//
// A call takes effect at some moment between the line where it starts and the line where it
// returns, and other processes' lines can come between those. So a waiter often returns before the
// unlock that freed it does. The table changes when a call returns, and the calls that are under
// way are kept beside it.
pub module

part downgrades, obstacles

import ./lock_table {
  LockTable, can_share, holds, is_in_way, is_part_of_one, parts_missing_from, parts_outside_all,
}
import ./ranges { Range, whole_file }
import ./requests { Conflict, Lock, Mode, Pid, Request, stands_in_way }

// An unlock, a close, an exec or an exit, with the line where it starts.
pub data Release {
  pid: Pid,
  range: Range,
  line: Int,
  ends_threads: Bool = false,  // So it takes effect after their calls, as an exec or an exit does.
}

// It isn't sure if the lock was being taken or released at the same time as the request ran.
pub data Blocker { conflict: Conflict, is_sure: Bool }

// There are no blockers if the holder isn't in the trace.
pub type Explanation { pub readonly request: Request, pub readonly blockers: List<Blocker> }
  claim every blocker in @blockers {
    blocker.conflict.wanted == @request.range and stands_in_way(blocker.conflict.lock, @request)
  }

// Whether it says that this byte was in the way, locked by that request.
spec fn Explanation.names(self, taken: Request, byte: Int) -> Bool {
  any blocker in @blockers {
    blocker.conflict.lock.request == taken and blocker.conflict.overlap.has(byte)
  }
}

// The same, with no "perhaps".
spec fn Explanation.names_for_sure(self, taken: Request, byte: Int) -> Bool {
  any blocker in @blockers {
    blocker.is_sure
      and blocker.conflict.lock.request == taken
      and blocker.conflict.overlap.has(byte)
  }
}

// Whether it names all that the earlier one does, and each of these locks that's in its way, and no
// more.
spec fn Explanation.adds(self, earlier: Explanation, locks: [Lock]) -> Bool {
  @request == earlier.request and every taken: Request, byte: Int {
    @names(taken, byte) == (earlier.names(taken, byte) or is_in_way(locks, @request, taken, byte))
  }
}

spec fn Explanation.is_no_surer_than(self, earlier: Explanation) -> Bool {
  every taken: Request, byte: Int {
    if @names_for_sure(taken, byte) { earlier.names_for_sure(taken, byte) }
  }
}

// A request that's under way, with what it has met so far.
data Attempt {
  explanation: Explanation,
  lingering: List<Lock>,  // Those that were in its way when it began.
  doubted_until: Int,     // Until this line, a grant may make one of its blockers sure.
}

pub type Contention {
  pub readonly table: LockTable = LockTable(),
  attempts: List<Attempt> = [],
  pub readonly releases: List<Release> = [],  // The releases under way.
  dying: Set<Pid> = Set(),  // These may have been killed at any time since their last call.
  lingering: List<Lock> = [],  // What exiting processes held when the trace last mentioned them.
}
  // For as long as a request is under way, it names each lock that the table has in its way.
  claim every attempt in @attempts {
    every taken: Request, byte: Int {
      if is_in_way(@table.locks, attempt.explanation.request, taken, byte) {
        attempt.explanation.names(taken, byte)
      }
    }
  }

  claim every pub method except [begin_request, finish_request] { @attempts == old @attempts }

  // Nothing that's only under way changes the table.
  claim every pub method except [finish_release, forget, let_linger, finish_request] {
    @table == old @table
  }

// Whether the table is the earlier one without that process's locks on these bytes.
spec fn Contention.has_unlocked(self, earlier: Contention, pid: Pid, range: Range) -> Bool {
  every taken: Request, byte: Int {
    holds(@table.locks, taken, byte)
      == (holds(earlier.table.locks, taken, byte) and not (taken.pid == pid and range.has(byte)))
  }
}

// Whether the table has gained this request's lock and no other, and has lost only what that takes
// the place of, or what a dying process held.
spec fn Contention.has_granted(self, earlier: Contention, request: Request) -> Bool {
  every taken: Request, byte: Int {
    is_new = taken == request and request.range.has(byte)
    was_held = holds(earlier.table.locks, taken, byte)
    may_go =
      earlier.dying.has(taken.pid) or (request.range.has(byte) and not can_share(taken, request))
    if holds(@table.locks, taken, byte) {
      is_new or was_held
    } else {
      not is_new and (may_go or not was_held)
    }
  }
}

pub fn Contention.new() -> Contention { Contention {} }

pub fn Contention.begin_release(edit self, release: Release) { @releases.push(release) }

pub fn Contention.finish_release(edit self, release: Release) {
  claim @has_unlocked(old self, release.pid, release.range)

  @releases.retain(other => other != release)
  @table.unlock(release.pid, release.range)
}

pub fn Contention.note_dying(edit self, pid: Pid) { _ = @dying.add(pid) }

// Drops all that a process holds, as it has ended.
pub fn Contention.forget(edit self, pid: Pid) {
  claim @has_unlocked(old self, pid, whole_file)

  _ = @dying.swap_remove(pid)
  @releases.retain(release => release.pid != pid)
  @table.unlock(pid, whole_file)
}

// The same, for a process that has only begun to exit. The kernel releases its locks a little
// later, so they can still explain a request that nothing else does.
pub fn Contention.let_linger(edit self, pid: Pid) {
  claim @has_unlocked(old self, pid, whole_file)

  @lingering.append(@table.locks.filter(lock => lock.request.pid == pid))
  @forget(pid)
}

// A wait has shown that the process's exit is over. Requests under way may still have met its
// locks.
pub fn Contention.stop_lingering(edit self, pid: Pid) {
  claim every lock: Lock {
    @lingering.has(lock) == ((old @lingering).has(lock) and lock.request.pid != pid)
  }

  @lingering.retain(lock => lock.request.pid != pid)
}

pub fn Contention.begin_request(edit self, request: Request) {
  // It starts by naming the locks that the table has in its way, and no others.
  claim @attempts.last() is some(attempt)
    and @attempts == old @attempts + [attempt]
    and attempt.explanation.request == request
    and (every lock in attempt.lingering { @lingering.has(lock) })
    and every taken: Request, byte: Int {
      attempt.explanation.names(taken, byte) == is_in_way(@table.locks, request, taken, byte)
    }

  blockers = @table.conflicts(request).map(conflict => Blocker { conflict, is_sure: false })
  firm = @firm_conflicts(request, request.pid)
  explanation = sure_only_of(Explanation { request, blockers }, firm)
  lingering = @lingering.filter(lock => request.conflict_with(lock) is not none)
  @attempts.push(Attempt { explanation, lingering, doubted_until: @doubted_until(explanation) })
}

// Returns the locks that a request was granted in spite of, though nothing was releasing them.
// The trace must have left something out. Ask before the request is finished.
pub fn Contention.contradictions(self, request: Request) -> List<Conflict> {
  if request.outcome is :granted { @obstacles(request, request.pid) } else { [] }
}

// Whether a call that's returning may have taken effect after one that another thread of its
// process has under way, with another result. A wait that was blocked all through the call can't
// have come first. The mode is none for a release.
pub fn Contention.is_racing(self, pid: Pid, range: Range, mode: Mode?, start_line: Int) -> Bool {
  meets_release = mode is not none and @releases.any(release => {
    release.pid == pid and release.range.overlaps(range) and not release.ends_threads
  })

  meets_release or @attempts.any(attempt => {
    other = attempt.explanation.request
    other.pid == pid
      and other.outcome is :granted
      and other.mode != mode
      and other.range.overlaps(range)
      and not @obstacles(other, pid).any(conflict => conflict.lock.request.end_line < start_line)
  })
}

// Returns none if the request was granted with no sign of a wait.
pub fn Contention.finish_request(edit self, request: Request) -> Explanation? {
  claim if request.outcome is not :granted { result is not none and @table == old @table }
  claim if request.outcome is :granted { @has_granted(old self, request) }
  claim if request.outcome is :granted and not request.can_wait { result is none }
  claim if result is some(explanation) { explanation.request == request }
  claim (old @attempts).find_where(attempt => attempt.explanation.request == request) is some(at)
    and (old self).allows(result, (old @attempts)[at])

  // The other requests under way forget nothing, and gain only the lock that this one was granted.
  claim (old @attempts).find_where(attempt => attempt.explanation.request == request) is some(at)
    and @attempts.size == (old @attempts).size - 1
    and every index, other in (old @attempts).without(at) {
      @attempts[index].lingering == other.lingering
        and @attempts[index].explanation.adds(
          other.explanation,
          if request.lock() is some(lock) { [lock] } else { [] },
        )
    }

  at = @attempts.find_where(attempt => attempt.explanation.request == request)
    else panic("a request begins before it's finished")
  attempt = @attempts.remove(at)
  lock = request.lock() else return @explain_failure(attempt)

  @drop_the_dead(request)
  @table.settle(request)
  for edit other in @attempts { other.explanation.meet(lock, is_sure: true) }
  @confirm_blockers(request)

  has_waited =
    request.can_wait and (request.was_slow() or not attempt.explanation.blockers.is_empty())
  if not has_waited { return none }
  var explanation = attempt.explanation
  explanation.fall_back_on(attempt.lingering)
  explanation
}

// What a request's last word may be, given what it met while it was under way.
spec fn Contention.allows(self, last_word: Explanation?, attempt: Attempt) -> Bool {
  met = attempt.explanation
  request = met.request
  explanation = last_word else return not request.can_wait or met.blockers.is_empty()
  every taken: Request, byte: Int {
    is_possible = met.names(taken, byte)
      or holds(attempt.lingering, taken, byte)
      or any other in @attempts { other.explanation.request == taken }
    is_sure = if request.can_wait {
      met.names(taken, byte)
    } else {
      holds(@table.locks, taken, byte) and taken.end_line < request.start_line
    }

    (if met.names(taken, byte) { explanation.names(taken, byte) })
      and (if explanation.names(taken, byte) { is_possible })
      and (if explanation.names_for_sure(taken, byte) { is_sure })
  }
}

// A process that's ending loses all its locks on a file at once. So a grant in spite of one of them
// shows that the rest are gone too.
fn Contention.drop_the_dead(edit self, granted: Request) {
  claim @attempts == old @attempts
  claim @has_lost_only_the_dying(old self)

  gone = Set.of(@lingering.filter_map(other => granted.conflict_with(other)?.lock.request.pid))
  if not gone.is_empty() { @lingering.retain(other => not gone.has(other.request.pid)) }

  if @dying.is_empty() { return }
  for pid in @shown_dead_by(granted) {
    invariant @has_lost_only_the_dying(old self)

    @table.unlock(pid, whole_file)
  }
}

// Returns the processes that lose all their locks on the file by this grant. Ask before the request
// is finished.
pub fn Contention.shown_dead_by(self, granted: Request) -> Set<Pid> {
  if @dying.is_empty() { return Set() }
  overruled =
    Set.of(@firm_conflicts(granted, granted.pid).map(conflict => conflict.lock.request.pid))
  dead = @table.conflicts(granted).filter_map(conflict => {
    pid = conflict.lock.request.pid
    is_only_unlocking = not overruled.has(pid)
      and not @releases.any(release => release.pid == pid and release.range == whole_file)
    if @dying.has(pid) and not is_only_unlocking { pid } else { none }
  })

  Set.of(dead)
}

spec fn Contention.has_lost_only_the_dying(self, earlier: Contention) -> Bool {
  every taken: Request, byte: Int {
    was_held = holds(earlier.table.locks, taken, byte)
    if holds(@table.locks, taken, byte) {
      was_held
    } else {
      not was_held or earlier.dying.has(taken.pid)
    }
  }
}

fn Explanation.meet(edit self, lock: Lock, is_sure: Bool) {
  claim @adds(old self, [lock])
  claim if not is_sure { @is_no_surer_than(old self) }

  if @request.conflict_with(lock) is some(conflict) {
    @blockers.push(Blocker { conflict, is_sure })
  }
}

// Names those of the locks that are in the way, with "perhaps".
fn Explanation.suspect(edit self, locks: [Lock]) {
  claim @adds(old self, locks) and @is_no_surer_than(old self)

  for at, lock in locks {
    invariant @adds(old self, locks[..at]) and @is_no_surer_than(old self)

    @meet(lock, is_sure: false)
  }
}

// An exit may have been over long ago, so its locks are only named if there's no sure blocker.
fn Explanation.fall_back_on(edit self, lingering: [Lock]) {
  if not @blockers.any(blocker => blocker.is_sure) { @suspect(lingering) }
}

fn Contention.explain_failure(self, attempt: Attempt) -> Explanation {
  proved require every taken: Request, byte: Int {
    if is_in_way(@table.locks, attempt.explanation.request, taken, byte) {
      attempt.explanation.names(taken, byte)
    }
  }

  claim result.request == attempt.explanation.request
  claim @allows(result, attempt)

  var explanation = attempt.explanation
  request = explanation.request
  held_throughout = @firm_conflicts(request, request.pid)
    .filter(conflict => conflict.lock.request.end_line < request.start_line)

  // A request that doesn't wait is decided at one moment, and the trace doesn't say which. So only
  // a lock that was held throughout the call is sure to have been in its way.
  if not request.can_wait { explanation = sure_only_of(explanation, held_throughout) }
  explanation.fall_back_on(attempt.lingering)
  explanation.suspect(@early_grants(request, held_throughout))
  explanation
}

// The kernel may have granted a request that hasn't returned yet, unless that has an obstacle. If a
// lock was held throughout the failure, a firm lock is enough, even though its holder may be dead.
// Otherwise, killing a holder to end a stall would put its waiters under suspicion for all of it.
fn Contention.early_grants(self, failed: Request, held_throughout: [Conflict]) -> List<Lock> {
  claim every lock in result {
    any other in @attempts { other.explanation.request == lock.request }
  }

  @attempts.filter_map(other => {
    lock = try other.explanation.request.lock()
    _ = try failed.conflict_with(lock)
    is_blocked = if held_throughout.is_empty() {
      not @obstacles(lock.request, failed.pid).is_empty()
    } else {
      held_throughout.any(conflict => lock.request.conflict_with(conflict.lock) is not none)
        or not @firm_conflicts(lock.request, failed.pid).is_empty()
    }

    if is_blocked { none } else { lock }
  })
}

// Names these conflicts for sure, and all the other bytes that the attempt names with "perhaps".
fn sure_only_of(attempt: Explanation, sure: [Conflict]) -> Explanation {
  proved require every conflict in sure {
    conflict.wanted == attempt.request.range and stands_in_way(conflict.lock, attempt.request)
  }

  claim result.request == attempt.request
  claim every taken: Request, byte: Int {
    is_held = any conflict in sure {
      conflict.lock.request == taken and conflict.overlap.has(byte)
    }

    result.names(taken, byte) == (attempt.names(taken, byte) or is_held)
      and if result.names_for_sure(taken, byte) { is_held }
  }

  blockers = sure.map(conflict => Blocker { conflict, is_sure: true })
  var explanation = Explanation { request: attempt.request, blockers }
  met = attempt.blockers.map(blocker => blocker.conflict.lock)
  explanation.suspect(parts_missing_from(sure.map(conflict => conflict.lock), met))
  explanation
}
