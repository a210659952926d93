// Threads of one process lock and unlock in calls that overlap, beside a process with one thread.
import random
import report/printed { report_on }
import strace/traces { fcntl }

const size = 3  // Of the file, in bytes.

table Kind | name_in_trace: Str {
  read     | "F_RDLCK"
  write    | "F_WRLCK"
  unlock   | "F_UNLCK"
  close    | ""
}

data Call {
  thread: Int,
  kind: Kind,
  first: Int,
  last: Int,
  first_line: Int,
  last_line: Int? = none,
  is_done: Bool = false,
}

// Threads 1 and 2 are process 1's.
fn Call.pid(self) -> Int {
  if @thread == 3 { 3 } else { 1 }
}

fn Call.races_with(self, other: Call) -> Bool {
  @thread != other.thread
    and @pid() == other.pid()
    and @kind != other.kind
    and max(@first, other.first) <= min(@last, other.last)
    and max(@first_line, other.first_line) < min(@last_line else 999, other.last_line else 999)
}

data Kernel {
  held: Map<(Int, Int), Kind> = Map(),  // By pid and byte.
  calls: List<Call> = [],
  trace: List<Text> = ["1 clone(flags=CLONE_FILES|CLONE_THREAD) = 2"],
}

fn Kernel.running(self, thread: Int) -> Int? {
  @calls.find_where(call => call.thread == thread and call.last_line is none)
}

fn Kernel.begin(edit self, thread: Int, kind: Kind, one_end: Int, other_end: Int) {
  first = if kind is :close { 0 } else { min(one_end, other_end) }
  last = if kind is :close { size - 1 } else { max(one_end, other_end) }
  text = if kind is :close {
    "close({10 + @calls.size}</a>"
  } else {
    fcntl("3</a>", "F_SETLKW", kind.name_in_trace, first, last - first + 1)
  }

  @trace.push("{thread} {text} <unfinished ...>")
  @calls.push(Call { thread, kind, first, last, first_line: @trace.size })
}

// The thread's call takes effect unless it's blocked, or if it has, it returns.
fn Kernel.go_on(edit self, thread: Int) {
  edit call = @calls[@running(thread) else return]
  if call.is_done {
    @trace.push("{thread} <... {if call.kind is :close { "close" } else { "fcntl" }} resumed>) = 0")
    call.last_line = @trace.size
    return
  }

  is_lock = call.kind is :read | :write
  is_blocked = @held.any(((pid, byte), kind) => {
    pid != call.pid()
      and call.first <= byte <= call.last
      and (kind is :write or call.kind is :write)
  })

  if is_lock and is_blocked { return }
  for byte in call.first..=call.last {
    key = (call.pid(), byte)
    if is_lock { @held[key] = call.kind } else { _ = @held.swap_remove(key) }
  }

  call.is_done = true
}

fn compare(seed: u64) {
  var truth = Kernel {}, rng = random.new(seed)
  for _ in 0..rng.below(40) {
    thread = 1 + rng.below(3)
    if truth.running(thread) is none {
      truth.begin(thread, Kind.all[rng.below(4)], rng.below(size), rng.below(size))
    } else {
      truth.go_on(thread)
    }
  }

  for turn in 0..6 { truth.go_on(1 + turn / 2) }

  printed = report_on(truth.trace)
  for line in printed.not_understood {
    expect truth.calls.first_where(call => call.first_line == line) is some(call)
      and truth.calls.any(other => call.races_with(other))
  }

  if not printed.not_understood.is_empty() { return }
  var held = Map<(Int, Int), Text>()
  for (_, lock) in printed.held {
    for byte in lock.bytes.first..=lock.bytes.last { held[(lock.pid, byte)] = lock.mode }
  }

  expect held == Map.of_pairs(truth.held.map((key, kind) => (key, "{kind}")))
  expect printed.missing_releases == []
}

test "the locks that are held are the true ones, unless a call that races is listed" (seed: u64) {
  compare(seed)
}

test "a race isn't missed if a wait seems blocked by a lock that came after its grant" {
  compare(10221533716492318598)
}
