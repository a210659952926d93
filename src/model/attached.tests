// strace attaches to processes whose threads are already running. Those go on to lock a file, to
// start and end threads and processes, and to give out the ids of the dead again.
import random
import report/printed { report_on }
import strace/traces { fcntl }

// Each process and thread that's running when the trace begins.
const running = [(10, 10), (10, 11), (10, 12), (20, 20), (20, 21), (30, 30)]

// ps also lists ids that the trace never mentions, or that it only gives out later.
const listed: List<Text> =
  running.map(((pid, id)) => "{pid} {id}") + ["10 98", "20 13", "14 14", "14 97", "99 99"]

// Whether strace writes to standard error, and whether it was run with -qq.
data Options { is_on_stderr: Bool, is_quiet: Bool }

data Thread {
  pid: Int,
  has_line: Bool = false,
  waits_for: Int? = none,   // A byte.
  is_killed: Bool = false,  // strace has yet to hear of it.
}

data Kernel {
  options: Options,
  threads: Map<Int, Thread>,
  holders: Map<Int, Int> = Map(),  // By byte.
  trace: List<Text> = [],
}

fn Kernel.write(edit self, id: Int, text: Str) {
  @trace.push(if @options.is_on_stderr and @threads.size == 1 { text } else { "{id} {text}" })
  @threads[id].has_line = true
}

fn Kernel.threads_of(self, pid: Int) -> List<Int> {
  @threads.filter_map((id, thread) => if thread.pid == pid { id } else { none })
}

fn Kernel.release_all(edit self, pid: Int) { @holders.retain((_, holder) => holder != pid) }

fn Kernel.try_lock(edit self, id: Int, byte: Int) -> Bool {
  pid = @threads[id].pid
  @holders.get_or_insert(byte, pid) == pid
}

// The first thread goes last.
fn Kernel.end_threads(edit self, ids: [Int], ending: Str) {
  for id in ids.sorted_by(each => each == @threads[each].pid) {
    if @threads[id].waits_for is not none { @write(id, "<... fcntl resumed>) = ?") }
    if @threads[id].is_killed or not @options.is_quiet { @write(id, "+++ {ending} +++") }
    _ = @threads.swap_remove(id)
  }
}

fn Kernel.start(edit self, parent: Int, is_thread: Bool) {
  var id = 10
  while @threads.has(id) { id += 1 }
  @write(parent, if is_thread { starts_thread(id) } else { "fork() = {id}" })
  @threads[id] = Thread { pid: if is_thread { @threads[parent].pid } else { id } }
  @write(id, "gettid() = {id}")
}

fn starts_thread(id: Int) -> Text { "clone(flags=CLONE_FILES|CLONE_THREAD) = {id}" }

fn Kernel.exec(edit self, id: Int) {
  pid = @threads[id].pid
  if id != pid and @threads[pid].waits_for is not none { return }
  @end_threads(@threads_of(pid).filter(each => each != id and each != pid), "exited with 0")
  if id == pid { return @write(id, `execve("/bin/app", [], NULL) = 0`) }

  @write(id, "execve(\"/bin/app\", [], NULL <pid changed to {pid} ...>")
  @write(pid, "+++ superseded by execve in pid {id} +++")
  _ = @threads.swap_remove(id)
  @write(pid, "<... execve resumed>) = 0")
}

fn Kernel.take_step(edit self, id: Int, edit rng: random.Rng) {
  pid = @threads[id].pid
  if @threads[id].is_killed { return @end_threads(@threads_of(pid), "killed by SIGKILL") }
  if @threads[id].waits_for is some(wanted) {
    if not @try_lock(id, wanted) { return }
    @threads[id].waits_for = none
    return @write(id, "<... fcntl resumed>) = 0")
  }

  byte = rng.below(3)
  match rng.below(20) {
    0 | 1 => @start(id, is_thread: rng.below(2) == 0)
    2 => @exec(id)
    3 if id != pid => {
      @write(id, "exit(0) = ?")
      @end_threads([id], "exited with 0")
    }
    4 => {
      @write(id, "exit_group(0) = ?")
      @release_all(pid)
      @end_threads(@threads_of(pid), "exited with 0")
    }
    5 => {
      for each in @threads_of(pid) { @threads[each].is_killed = true }
      @release_all(pid)
    }
    6 => {
      @write(id, "close(4</a>) = 0")
      @release_all(pid)
    }
    7..=9 => {
      @write(id, "{fcntl("3</a>", "F_SETLK", "F_UNLCK", byte, 1)}) = 0")
      if @holders.get(byte) == pid { _ = @holders.swap_remove(byte) }
    }
    10..=12 => {
      @write(id, "{fcntl("3</a>", "F_SETLKW", "F_WRLCK", byte, 1)} <unfinished ...>")
      @threads[id].waits_for = byte
    }
    else => {
      result = if @try_lock(id, byte) { "0" } else { "-1 EAGAIN (x)" }
      @write(id, "{fcntl("3</a>", "F_SETLK", "F_WRLCK", byte, 1)}) = {result}")
    }
  }
}

fn run(options: Options, seed: u64) -> Kernel {
  var rng = random.new(seed)
  var kernel = Kernel { options, threads: Map.of(running, ((pid, id)) => (id, Thread { pid })) }

  // A line with no id can only be placed if the trace has mentioned each process.
  for pid in if options.is_on_stderr { [10, 20, 30][..] } else { [] } {
    if options.is_quiet {
      kernel.write(pid, "getpid() = {pid}")
    } else {
      threads = if pid == 30 { "" } else { " with {kernel.threads_of(pid).size} threads" }
      kernel.trace.push("strace: Process {pid} attached{threads}")
    }
  }

  for _ in 0..rng.below(80) {
    if kernel.threads.is_empty() { break }
    kernel.take_step(kernel.threads.keys()[rng.below(kernel.threads.size)], edit rng)
  }

  // In the end the trace mentions each thread that's left, and each kill.
  for id in kernel.threads.keys() {
    thread = kernel.threads.get(id) else continue
    if thread.is_killed {
      kernel.take_step(id, edit rng)
    } else if not thread.has_line {
      kernel.write(id, "gettid() = {id}")
    }
  }

  kernel
}

fn compare(options: Options, seed: u64) {
  trace = run(options, seed).trace
  starts = running.filter(((pid, id)) => id != pid).map(((pid, id)) => "{pid} {starts_thread(id)}")
  expect report_on(List.filled(starts.size, "") + trace, listed) == report_on(starts + trace)
}

test "the report is the one that a trace of the threads' starts would give" (
  options: Options,
  seed: u64,
) {
  compare(options, seed)
}

test "--threads gives the true report if a kill follows an exec that ends a thread silently" {
  compare(Options { is_on_stderr: false, is_quiet: true }, 14444159468485804195)
}

test "the locks that are held in the end are the true ones, under their processes' pids" (
  is_quiet: Bool,
  seed: u64,
) {
  truth = run(Options { is_on_stderr: false, is_quiet }, seed)
  printed = report_on(truth.trace, listed)
  expect Map.of(printed.held, ((_, held)) => (held.bytes.first, held.pid)) == truth.holders
}
