// The locks on one file at one moment.
pub module

import ./ranges { Range }
import ./requests { Conflict, Lock, Mode, Pid, Request, stands_in_way }

// Locks that touch aren't merged, as the kernel's are, so that each keeps the line that took it.
pub type LockTable { pub readonly locks: List<Lock> = [] }
  // Two processes never hold overlapping ranges when either holds a write lock.
  claim every a in @locks {
    every b in @locks {
      if a.request.pid != b.request.pid and a.range.overlaps(b.range) {
        a.request.mode is :read and b.request.mode is :read
      }
    }
  }

pub fn LockTable.new() -> LockTable { LockTable {} }

// Whether the request's process still has this byte locked by that request.
pub spec fn holds(locks: [Lock], request: Request, byte: Int) -> Bool {
  any lock in locks { lock.request == request and lock.range.has(byte) }
}

// Returns the locks that stand in the request's way.
pub fn LockTable.conflicts(self, request: Request) -> List<Conflict> {
  claim every conflict in result {
    conflict.wanted == request.range
      and @locks.has(conflict.lock)
      and stands_in_way(conflict.lock, request)
  }

  claim every lock in @locks {
    if stands_in_way(lock, request) {
      any conflict in result { conflict.lock == lock }
    }
  }

  @locks.filter_map(lock => request.conflict_with(lock))
}

pub fn LockTable.unlock(edit self, pid: Pid, range: Range) {
  // Exactly the parts outside the range are left, and other processes lose nothing.
  claim every taken: Request, byte: Int {
    holds(@locks, taken, byte)
      == (holds(old @locks, taken, byte) and not (taken.pid == pid and range.has(byte)))
  }

  @locks = cut(@locks, range, :owned_by(pid))
}

// Records how a request ended. If it was granted, it replaces what its process held in that range.
// The kernel's word is final, so any lock in its way must have been released, and is cut too.
pub fn LockTable.settle(edit self, request: Request) {
  claim if request.outcome is not :granted { @locks == old @locks }
  claim if request.outcome is :granted {
    every taken: Request, byte: Int {
      holds(@locks, taken, byte)
        == if request.range.has(byte) {
          taken == request or (holds(old @locks, taken, byte) and can_share(taken, request))
        } else {
          holds(old @locks, taken, byte)
        }
    }
  }

  lock = request.lock() else return
  var locks = cut(@locks, request.range, :displaced_by(request.pid, request.mode))
  locks.push(lock)
  @locks = locks
}

// Whether that request's lock on this byte is among these, and stands in this request's way.
pub spec fn is_in_way(locks: [Lock], request: Request, taken: Request, byte: Int) -> Bool {
  holds(locks, taken, byte)
    and request.range.has(byte)
    and taken.pid != request.pid
    and not can_share(taken, request)
}

internal spec fn can_share(a: Request, b: Request) -> Bool {
  a.pid != b.pid and a.mode is :read and b.mode is :read
}

// Returns the parts of `locks` that `others` doesn't have.
internal fn parts_missing_from(others: [Lock], locks: [Lock]) -> List<Lock> {
  claim every taken: Request, byte: Int {
    holds(result, taken, byte) == (holds(locks, taken, byte) and not holds(others, taken, byte))
  }

  // Most locks are there whole, and cutting all of those would take quadratic time.
  whole = Set.of(others)
  var parts = locks.filter(lock => not whole.has(lock))
  spec broken = parts
  for at, other in others {
    invariant every taken: Request, byte: Int {
      holds(parts, taken, byte)
        == (holds(broken, taken, byte) and not holds(others[..at], taken, byte))
    }

    parts = cut(parts, other.range, :taken_by(other.request))
  }

  parts
}

// Returns the parts of the lock that are in none of the holes.
internal fn parts_outside_all(lock: Lock, holes: [Range]) -> List<Lock> {
  claim every part in result { is_part_of_one(part, [lock]) }

  var parts: List<Lock> = [lock]
  for hole in holes {
    invariant every part in parts { is_part_of_one(part, [lock]) }

    parts = cut(parts, hole, :taken_by(lock.request))
  }

  parts
}

type Selection = owned_by(Pid) | taken_by(Request) | displaced_by(Pid, Mode)

fn Selection.includes(self, taken: Request) -> Bool {
  match self {
    :owned_by(pid) => taken.pid == pid
    :taken_by(request) => taken == request
    :displaced_by(pid, mode) => taken.pid == pid or mode.excludes(taken.mode)
  }
}

// Cuts the hole out of each selected lock.
fn cut(locks: [Lock], hole: Range, selection: Selection) -> List<Lock> {
  claim every taken: Request, byte: Int {
    holds(result, taken, byte)
      == (holds(locks, taken, byte) and not (selection.includes(taken) and hole.has(byte)))
  }

  claim every part in result { is_part_of_one(part, locks) }
  claim every part in result {
    not (selection.includes(part.request) and part.range.overlaps(hole))
  }

  var kept = List<Lock>()
  kept.reserve(locks.size + 1)
  for at, lock in locks {
    invariant every taken: Request, byte: Int {
      holds(kept, taken, byte)
        == (holds(locks[..at], taken, byte) and not (selection.includes(taken) and hole.has(byte)))
    }

    invariant every part in kept { is_part_of_one(part, locks) }
    invariant every part in kept {
      not (selection.includes(part.request) and part.range.overlaps(hole))
    }

    if lock.range.overlaps(hole) and selection.includes(lock.request) {
      kept.append(lock.parts_outside(hole))
    } else {
      kept.push(lock)
    }
  }

  kept
}

internal spec fn is_part_of_one(part: Lock, locks: [Lock]) -> Bool {
  any lock in locks {
    lock.request == part.request
      and lock.range.first <= part.range.first
      and part.range.last <= lock.range.last
  }
}
