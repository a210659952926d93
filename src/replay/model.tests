// A plain kernel, which keeps each byte apart, writes a trace in which calls overlap in time. The
// replay's findings are then compared with what that kernel did.
import random
import ./findings { Blocked }
import ./traces { asks, clean, refused }

type SmallPid = Int where 1 <= it <= 3
type Byte = Int where 0 <= it < 4

table Kind | name_in_trace: Str {
  read     | "F_RDLCK"
  write    | "F_WRLCK"
  unlock   | "F_UNLCK"
}

data Call { kind: Kind, one_end: Byte, other_end: Byte, can_wait: Bool }

// A process takes its next step. It starts this call if it's idle, or its call takes effect, or
// its call returns. A wait that's blocked goes on, unless a signal comes.
data Step { pid: SmallPid, call: Call, is_signaled: Bool, repeats: Byte }

data Running { call: Call, line: Int, returned: Text? = none }

// A byte that a process holds, with the line where it asked for it.
data Hold { pid: Int, byte: Int, kind: Kind, line: Int }

data Kernel {
  holds: List<Hold> = [],
  replaced: List<Hold> = [],  // By their own process, in a call that hasn't returned yet.
  running: Map<Int, Running> = Map(),
  trace: List<Text> = [],
  stopped_by: Map<Int, List<Hold>> = Map(),  // By the line of each request that was held up.
}

fn Call.first(self) -> Int { min(@one_end, @other_end) }

fn Call.last(self) -> Int { max(@one_end, @other_end) }

fn Kernel.advance(edit self, pid: Int, call: Call, is_signaled: Bool) {
  running = @running.get(pid) else {
    command = if call.can_wait { "F_SETLKW" } else { "F_SETLK" }
    text =
      asks("3</a>", command, call.kind.name_in_trace, call.first(), call.last() - call.first() + 1)
    @trace.push("{pid} {text} <unfinished ...>")
    @running[pid] = Running { call, line: @trace.size }
    return
  }

  if running.returned is some(returned) {
    @trace.push("{pid} <... fcntl resumed>) = {returned}")
    _ = @running.swap_remove(pid)
    @replaced.retain(hold => hold.pid != pid)
  } else {
    returned = @attempt(pid, running.call, running.line, is_signaled)
    @running[pid].returned = returned
  }
}

fn Kernel.attempt(edit self, pid: Int, call: Call, line: Int, is_signaled: Bool) -> Text? {
  in_way = @holds.filter(hold => {
    is_shared = call.kind is :read and hold.kind is :read
    hold.pid != pid and call.first() <= hold.byte <= call.last() and not is_shared
  })

  if call.kind is not :unlock and not in_way.is_empty() {
    // No trace shows whether a holder had already swapped one lock in the way for another.
    @stopped_by[line] = in_way + @replaced.filter(earlier => {
      not (call.kind is :read and earlier.kind is :read)
        and in_way.any(hold => hold.pid == earlier.pid and hold.byte == earlier.byte)
    })

    if not call.can_wait { return refused }
    return if is_signaled { "? ERESTARTSYS (To be restarted)" } else { none }
  }

  @replaced.extend(
    @holds.filter(hold => hold.pid == pid and call.first() <= hold.byte <= call.last())
  )
  @holds.retain(hold => hold.pid != pid or hold.byte < call.first() or hold.byte > call.last())
  if call.kind is not :unlock {
    for byte in call.first()..=call.last() {
      @holds.push(Hold { pid, byte, kind: call.kind, line })
    }
  }

  "0"
}

fn holds_named(blocked: Blocked, only_certain: Bool) -> List<(Int, Int, Int)> {
  var named = List<(Int, Int, Int)>()
  for blocker in blocked.explanation.blockers {
    if only_certain and not blocker.is_certain { continue }
    taken = blocker.conflict.lock.request
    for byte in blocker.conflict.overlap.first..=blocker.conflict.overlap.last {
      named.push((taken.pid, byte, taken.start_line))
    }
  }

  named
}

fn compare(steps: [Step]) {
  var kernel = Kernel {}
  for step in steps {
    for _ in 0..=step.repeats { kernel.advance(step.pid, step.call, step.is_signaled) }
  }

  // Signals end the waits that are left.
  for pid, running in copy kernel.running {
    while kernel.running.has(pid) { kernel.advance(pid, running.call, is_signaled: true) }
  }

  found = clean(kernel.trace.map(line => line[..]))
  var held = List<(Int, Int, Int)>()
  for each_held in found.held {
    lock = each_held.lock
    for byte in lock.range.first..=lock.range.last {
      held.push((lock.request.pid, byte, lock.request.start_line))
    }
  }

  expect held.sorted() == kernel.holds.map(hold => (hold.pid, hold.byte, hold.line)).sorted()

  for line, holds in kernel.stopped_by {
    blocked = found.blocked.first_where(blocked => blocked.explanation.request.start_line == line)
      else panic("the request on line {line} was held up, and isn't reported")
    truth = holds.map(hold => (hold.pid, hold.byte, hold.line))
    expect holds_named(blocked, only_certain: false).any(named => truth.has(named))
    if not blocked.explanation.request.can_wait {
      expect holds_named(blocked, only_certain: true).all(named => truth.has(named))
    }
  }
}

test "agrees with a plain kernel, however calls overlap" (steps: List<Step>) { compare(steps) }

test "the same, on long runs" {
  var rng = random.new(each(1, 2, 3, 4, 5))
  var steps = List<Step>()
  for _ in 0..3000 {
    call = Call {
      kind: Kind.all[rng.below(3)],
      one_end: rng.below(4),
      other_end: rng.below(4),
      can_wait: rng.below(2) == 0,
    }

    steps.push(Step { pid: 1 + rng.below(3), call, is_signaled: rng.below(4) == 0, repeats: 0 })
  }

  compare(steps)
}
