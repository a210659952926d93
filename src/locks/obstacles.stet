// How far a lock in the table can be relied on, at the line that's being replayed.
// - Its bytes are *firm* unless a release or a downgrade that's under way may have freed them.
// - They're an *obstacle* if they're firm, and their holder can't have been killed yet. A request
//   is surely blocked just if it has one.
//
// A blocker is *sure* if the report names it with no "perhaps". That takes firm bytes, or a grant
// during the wait. It needn't be an obstacle, since a holder is blamed until it's shown dead.
//
// `caller` is always the process whose line is being replayed.
part of contention

fn Contention.is_surely_alive(self, pid: Pid, caller: Pid) -> Bool {
  pid == caller or not @dying.has(pid)
}

// Returns the locks that the kernel can't have granted this request past.
fn Contention.obstacles(self, request: Request, caller: Pid) -> List<Conflict> {
  var conflicts = @firm_conflicts(request, caller)
  conflicts.retain(conflict => @is_surely_alive(conflict.lock.request.pid, caller))
  conflicts
}

// Returns the holder of the first obstacle, supposing that only these downgrades have taken effect.
// The search for those asks this, since `obstacles` needs that search's answer.
fn Contention.holder_of_obstacle(
  self,
  request: Request,
  downgrades: [Request],
  caller: Pid,
) -> Pid? {
  @table.locks.first_where(lock => {
    conflict = request.conflict_with(lock) else return false
    @is_surely_alive(lock.request.pid, caller)
      and parts_outside_all(lock, @ranges_being_released(conflict, downgrades))
        .any(part => part.range.overlaps(request.range))
  })?.request.pid
}

// Returns the firm parts of the locks that are in the request's way.
fn Contention.firm_conflicts(self, request: Request, caller: Pid) -> List<Conflict> {
  claim every conflict in result { @is_in_table(conflict, request) }

  conflicts = @table.conflicts(request)
  downgrades = @unblocked_downgrades(conflicts, caller)
  var firm = List<Conflict>()
  for conflict in conflicts {
    invariant every each in firm { @is_in_table(each, request) }

    holes = @ranges_being_released(conflict, downgrades)
    if holes.is_empty() {
      firm.push(conflict)
    } else {
      parts = parts_outside_all(conflict.lock, holes)
      firm.append(parts.filter_map(part => request.conflict_with(part)))
    }
  }

  firm
}

spec fn Contention.is_in_table(self, conflict: Conflict, request: Request) -> Bool {
  conflict.wanted == request.range
    and stands_in_way(conflict.lock, request)
    and is_part_of_one(conflict.lock, @table.locks)
}

// Returns the ranges of the holder's unlocks, and of its downgrades among these, that touch the
// overlap.
fn Contention.ranges_being_released(
  self,
  conflict: Conflict,
  downgrades: [Request],
) -> List<Range> {
  held = conflict.lock.request
  var ranges = List<Range>()
  for release in @releases {
    if release.pid == held.pid and release.range.overlaps(conflict.overlap) {
      ranges.push(release.range)
    }
  }

  if held.mode is :read { return ranges }
  for request in downgrades {
    if request.pid == held.pid and request.range.overlaps(conflict.overlap) {
      ranges.push(request.range)
    }
  }

  ranges
}
