// A downgrade is a request for a read lock that's under way, and will be granted. It replaces its
// process's write locks on those bytes. So they aren't firm, unless it has an obstacle of its own.
part of contention

fn Contention.downgrades_by(self, pid: Pid) -> List<Request> {
  @attempts.filter_map(attempt => {
    request = attempt.explanation.request
    if request.pid == pid and request.mode is :read and request.outcome is :granted {
      request
    } else {
      none
    }
  })
}

// Returns the downgrades that may have taken effect, of those that these conflicts depend on. One
// may free another, but those that block each other in a ring all stay blocked.
fn Contention.unblocked_downgrades(self, conflicts: [Conflict], caller: Pid) -> List<Request> {
  var unblocked = List<Request>(), queue = List<Request>()
  var behind = Map<Pid, List<Request>>()  // Those that are blocked, for each holder met so far.
  for conflict in conflicts {
    held = conflict.lock.request
    if held.mode is :write and not behind.has(held.pid) {
      behind[held.pid] = []
      queue.append(@downgrades_by(held.pid))
    }
  }

  while queue.pop() is some(downgrade) {
    if @holder_of_obstacle(downgrade, unblocked, caller) is some(holder) {
      if not behind.has(holder) { queue.append(@downgrades_by(holder)) }
      behind.get_or_insert(holder, []).push(downgrade)
    } else {
      unblocked.push(downgrade)
      queue.append(replace(edit behind[downgrade.pid], []))
    }
  }

  unblocked
}

// Returns the line by which each downgrade that may have made a blocker unsure has returned.
fn Contention.doubted_until(self, explanation: Explanation) -> Int {
  downgrades = explanation.blockers
    .filter(blocker => not blocker.is_sure)
    .flat_map(blocker => @downgrades_by(blocker.conflict.lock.request.pid))
  downgrades.map(downgrade => downgrade.end_line).max() else 0
}

// A grant can block a downgrade that seemed free to go ahead. The lock that it was to replace is
// then sure to have been in the way of the requests under way.
fn Contention.confirm_blockers(edit self, granted: Request) {
  claim @table == old @table and @attempts.size == (old @attempts).size
  claim every index, other in old @attempts {
    @attempts[index].lingering == other.lingering
      and @attempts[index].explanation.adds(other.explanation, [])
  }

  for at in 0..@attempts.size {
    // Once those downgrades have returned, the bytes in doubt have left the table, and can't turn
    // firm. So skipping the attempt changes no answer. It keeps a queue of waiters from taking
    // cubic time, since each grant visits them all, and `firm_conflicts` looks through them all
    // again.
    if @attempts[at].doubted_until < granted.end_line { continue }
    firm = @firm_conflicts(@attempts[at].explanation.request, granted.pid)
    @attempts[at].explanation.confirm(firm)
  }
}

fn Explanation.confirm(edit self, firm: [Conflict]) {
  claim @adds(old self, [])

  sure = Set.of(firm.map(conflict => (conflict.lock.request, conflict.overlap)))
  @blockers = @blockers.map(blocker => Blocker {
    conflict: blocker.conflict,
    is_sure: blocker.is_sure or sure.has((blocker.conflict.lock.request, blocker.conflict.overlap)),
  })
}
