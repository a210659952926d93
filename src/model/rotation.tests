// A log is rotated from outside the trace, while processes have it open and lock its bytes. This
// kernel knows which file is which, and the report has only the names that -y shows.
import report/printed { report_on }
import strace/traces { fcntl }

type Pid = Int where 1 <= it <= 4

// Calls that use a process's only descriptor.
type Use = lock | write | sync | close

// Each process locks its own byte.
fn Use.spell(self, pid: Int, descriptor: Str) -> Text {
  match self {
    :lock => "{fcntl(descriptor, "F_SETLK", "F_WRLCK", pid, 1)}) = 0"
    :write => "write({descriptor}, \"x\", 1) = 1"
    :sync => "fsync({descriptor}) = 0"
    :close => "close({descriptor}) = 0"
  }
}

type Step = open(Pid) | inherit(Pid, Pid) | use(Pid, Use) | rotate

data Lock { file: Int, line: Int }

data Kernel {
  newest: Int = 0,  // The file that's /log. Each earlier one has its own number as a suffix.
  files: Map<Int, Int> = Map(),  // The one that each process has open.
  locks: Map<Int, Lock> = Map(),  // By pid, of those that the report should have.
  is_noticed: Bool = true,  // Whether a line has shown the latest rotation.
  // They opened the newest before that line, and not shown it since.
  unconfirmed: Set<Int> = Set(),
  trace: List<Text> = [],
  listed: List<Int> = [],
}

fn Kernel.name(self, file: Int) -> Text {
  if file == @newest { "/log" } else { "/log.{file}" }
}

fn Kernel.take_step(edit self, step: Step) {
  match step {
    :open(pid) => if not @files.has(pid) {
      @trace.push("{pid} open(\"/log\", O_RDWR) = 3</log>")
      @files[pid] = @newest
      if not @is_noticed { _ = @unconfirmed.add(pid) }
    }
    :inherit(parent, child) => if @files.has(parent) and not @files.has(child) {
      @trace.push("{parent} fork() = {child}")
      @files[child] = @files[parent]
      if @unconfirmed.has(parent) { _ = @unconfirmed.add(child) }
    }
    :use(pid, use) => @use(pid, use)

    // The trace has to show which descriptors went with one rotation before the next.
    :rotate => if @is_noticed
        and @unconfirmed.is_empty()
        and @files.any((_, file) => file == @newest) {
      @newest += 1
      @is_noticed = false
    }
  }
}

fn Kernel.use(edit self, pid: Int, use: Use) {
  file = @files.get(pid) else return
  @trace.push("{pid} {use.spell(pid, "3<{@name(file)}>")}")

  // Until this line, the trace couldn't tell the rotated file from the newest.
  if not @is_noticed and file == @newest - 1 {
    if @locks.any((_, lock) => lock.file >= file) { @listed.push(@trace.size) }
    @locks.retain((_, lock) => lock.file < file)
    @is_noticed = true
  }

  if @is_noticed or use is :close { _ = @unconfirmed.swap_remove(pid) }
  if use is :lock { @locks[pid] = Lock { file, line: @trace.size } }
  if use is :close {
    _ = @locks.swap_remove(pid)
    _ = @files.swap_remove(pid)
  }
}

fn compare(steps: [Step]) {
  var truth = Kernel {}
  for pid in 1..=2 { truth.take_step(:open(pid)) }
  for step in steps { truth.take_step(step) }
  for pid in 1..=4 { truth.use(pid, :sync) }

  printed = report_on(truth.trace)
  expect printed.not_understood == truth.listed
  expect printed.held.map(((name, lock)) => (lock.pid, lock.taken_line, name)).sorted()
    == truth.locks.map((pid, lock) => (pid, lock.line, truth.name(lock.file))).sorted()
}

test "the first line to show a rotation drops the locks under the old name, and no later one" (
  steps: List<Step>,
) {
  compare(steps)
}

test "each call can show a rotation, before or after the new log is locked" {
  (first, second) = (each(Use.all), each(Use.all))
  shows: List<Step> = [:use(2, first)]
  opens: List<Step> = [:open(3), :use(3, :lock)]
  middle = if each(false, true) { shows + opens } else { opens + shows }
  compare([:use(1, :lock), :rotate] + middle + [:use(3, :lock), :use(1, second)])
}

test "a second rotation can be shown by a process that wrote all through the first" {
  compare([
    :rotate,
    :open(3),
    :use(3, :write),
    :use(1, :write),
    :use(3, :write),
    :open(4),
    :use(4, :lock),
    :rotate,
    :use(3, :write),
  ])
}
