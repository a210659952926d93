import strace/traces { fcntl, refused }

// A plain kernel, which keeps each byte apart. It writes a trace in which calls overlap in time,
// and keeps the history that the trace only hints at. It shares no code with the program.

// The last byte stands for the whole rest of the file.
pub const last_byte = 4
pub type Byte = Int where 0 <= it <= last_byte

// Stands for the moment of something that hasn't happened.
pub const not_yet = 1_000_000_000

pub table Kind | name_in_trace: Str {
  read         | "F_RDLCK"
  write        | "F_WRLCK"
  unlock       | "F_UNLCK"
}

pub data Ask { kind: Kind, one_end: Byte, other_end: Byte, can_wait: Bool }

pub fn Ask.first(self) -> Int { min(@one_end, @other_end) }

pub fn Ask.last(self) -> Int { max(@one_end, @other_end) }

pub type File = a | b
pub type Number = Int where 3 <= it <= 6  // A descriptor's.
pub data Opened { file: File, closes_on_exec: Bool = false, is_path_only: Bool = false }

pub type Action =
  | lock(Ask)
  | open(Opened)
  | close
  | close_range(Number)      // As far as this one.
  | duplicate(Number, Bool)  // To this number, and whether that closes on exec.
  | set_close_on_exec(Bool)
  | exec
  | fork
  | exit
  | be_killed  // This isn't a call, and has no line until strace hears of it.
  | unknown

// A process takes its next step. It starts this action if it's idle, or its call takes effect, or
// its call returns. A wait that's blocked goes on, unless a signal comes.
pub data Step { actor: u8, action: Action, descriptor: u8, is_signaled: Bool }

pub type Result = done(Int) | refused | interrupted | bad_descriptor | killed

// A call, with its lines and with the moments of its stages.
pub data Call {
  pid: Int,
  action: Action,
  descriptor: Int,
  opened: Opened?,  // What that descriptor stood for.
  result: Result? = none,
  child: Int,  // The pid that a fork would give out.
  first_line: Int,
  last_line: Int = 0,
  began: Int,
  first_tried: Int = not_yet,
  decided: Int = not_yet,
  returned: Int = not_yet,
  reaped: Int = not_yet,  // For the end of a process, when a wait returned it.
}

pub fn Call.ends_process(self) -> Bool { @action is :exit | :be_killed }

// Returns the file that the call locks or unlocks, if the kernel accepts its descriptor.
pub fn Call.target(self) -> (File, Ask)? {
  :lock(ask) = @action else return none
  opened = try @opened
  if opened.is_path_only { none } else { (opened.file, ask) }
}

// One byte of a lock, from the moment when it was granted until the one when it was lost.
pub data Hold {
  file: File,
  pid: Int,
  byte: Int,
  kind: Kind,
  from: Int,
  until: Int = not_yet,
  taken_by: Int,  // These two are indexes of calls.
  lost_by: Int? = none,
}

pub fn Hold.is_in_way_of(self, call: Call) -> Bool {
  (file, ask) = call.target() else return false
  can_share = ask.kind is :unlock or (ask.kind is :read and @kind is :read)
  @file == file and @pid != call.pid and ask.first() <= @byte <= ask.last() and not can_share
}

data Process { descriptors: Map<Int, Opened> = Map(), running: Int? = none }

// Whether strace was run with -y, and with -qq, and whether a traced process reaps the others.
pub data Options { shows_names: Bool, is_quiet: Bool, reaps: Bool = false }

const reaper = 99

pub data Kernel {
  options: Options,
  now: Int = 0,
  processes: Map<Int, Process> = Map(),
  calls: List<Call> = [],
  holds: List<Hold> = [],
  zombies: List<Int> = [],  // The indexes of the calls that ended them.
  is_reaper_waiting: Bool = false,
  trace: List<Text> = [],
}

pub fn run(options: Options, steps: [Step]) -> Kernel {
  var kernel = Kernel { options }
  for pid in 1..=3 {
    kernel.processes[pid] = Process {}
    for file in File.all {
      kernel.begin(pid, :open(Opened { file }), choice: 0)
      kernel.finish_call(pid)
    }
  }

  for step in steps {
    kernel.advance(step)
    if options.reaps and step.descriptor % 4 == 0 { kernel.reap(Int(step.actor)) }
  }

  // Only the waits that are blocked are left unfinished.
  for pid in kernel.processes.keys() { kernel.finish_call(pid) }
  for edit call in kernel.calls {
    if call.returned == not_yet { call.last_line = kernel.trace.size }
  }

  kernel
}

// Keeps between two and five processes alive, so that they go on meeting each other.
fn Kernel.advance(edit self, step: Step) {
  pid = @processes.keys()[Int(step.actor) % @processes.size]
  alive = @processes.count(
    (_, process) => not (process.running is some(at) and @calls[at].ends_process())
  )
  if step.action is :exit | :be_killed and alive <= 2 { return }
  if step.action is :fork and @processes.size >= 5 { return }
  if step.action is :be_killed { @cut_call_short(pid) }

  if @processes[pid].running is none {
    @begin(pid, step.action, Int(step.descriptor))
  } else {
    @go_on(pid, step.is_signaled)
  }
}

// The reaper begins a wait, or its wait returns some process that has ended.
fn Kernel.reap(edit self, choice: Int) {
  @now += 1
  if not @is_reaper_waiting {
    @trace.push("{reaper} wait4(-1,  <unfinished ...>")
    @is_reaper_waiting = true
  } else if not @zombies.is_empty() {
    edit end = @calls[@zombies.remove(choice % @zombies.size)]
    end.reaped = @now
    status = if end.action is :exit {
      "WIFEXITED(s) && WEXITSTATUS(s) == 0"
    } else {
      "WIFSIGNALED(s) && WTERMSIG(s) == SIGKILL"
    }

    @trace.push("{reaper} <... wait4 resumed>[\{{status}}], 0, NULL) = {end.pid}")
    @is_reaper_waiting = false
  }
}

// A call that has taken effect is left to return, since no trace could show what it had done.
fn Kernel.cut_call_short(edit self, pid: Int) {
  at = @processes[pid].running else return
  edit call = @calls[at]
  will_fail = call.action is :lock(_) and call.target() is none
  if call.result is not none or call.ends_process() or will_fail { return }
  @now += 1
  call.result = :killed
  call.decided = @now
  @go_on(pid, is_signaled: false)
}

fn Kernel.finish_call(edit self, pid: Int) {
  for _ in 0..2 { @go_on(pid, is_signaled: false) }
}

fn Kernel.begin(edit self, pid: Int, action: Action, choice: Int) {
  @now += 1
  descriptors = @processes[pid].descriptors
  descriptor = if descriptors.is_empty() {
    3
  } else {
    descriptors.keys()[choice % descriptors.size]
  }

  opened = descriptors.get(descriptor)
  child = @unused_pid()
  call = Call { pid, action, descriptor, opened, child, first_line: @trace.size + 1, began: @now }
  match action {
    :exit => @trace.push("{pid} exit_group(0) = ?")
    :be_killed => {}
    else => @trace.push("{pid} {@spell_call(call)} <unfinished ...>")
  }

  @processes[pid].running = @calls.size
  @calls.push(call)
}

// A pid is used again as soon as it's free.
fn Kernel.unused_pid(self) -> Int {
  promised = @processes.filter_map((_, process) => {
    call = @calls[try process.running]
    if call.action is :fork { call.child } else { none }
  })

  unreaped = @zombies.map(at => @calls[at].pid)
  var pid = 1
  while @processes.has(pid) or promised.has(pid) or unreaped.has(pid) or pid == reaper { pid += 1 }
  pid
}

fn Kernel.go_on(edit self, pid: Int, is_signaled: Bool) {
  at = @processes.get(pid)?.running else return
  @now += 1
  if @calls[at].result is some(result) {
    if @calls[at].ends_process() { return @end_process(at) }
    return @end_call(at, @spell_result(@calls[at], result))
  }

  @calls[at].first_tried = min(@calls[at].first_tried, @now)
  result = @perform(at, is_signaled) else return
  @calls[at].result = result
  @calls[at].decided = @now
}

// strace writes a call on one line, unless another line has come between its halves.
fn Kernel.end_call(edit self, at: Int, take result: Text) {
  edit call = @calls[at]
  first_half = @trace[call.first_line - 1].trim_suffix(" <unfinished ...>")
  if call.first_line == @trace.size {
    @trace[call.first_line - 1] = "{first_half}) = {result}"
  } else {
    @trace.push("{first_half.cut('(').0.replace(" ", " <... ")} resumed>) = {result}")
  }

  call.last_line = @trace.size
  call.returned = @now
  @processes[call.pid].running = none
}

fn Kernel.end_process(edit self, at: Int) {
  edit call = @calls[at]
  if call.action is :be_killed {
    @trace.push("{call.pid} +++ killed by SIGKILL +++")
  } else if not @options.is_quiet {
    @trace.push("{call.pid} +++ exited with 0 +++")
  }

  call.returned = @now
  _ = @processes.swap_remove(call.pid)
  if @options.reaps { @zombies.push(at) }
}

// Returns none if the call goes on waiting.
fn Kernel.perform(edit self, at: Int, is_signaled: Bool) -> Result? {
  call = @calls[at]
  match call.action {
    :lock(_) => return @try_lock(at, is_signaled)
    :open(opened) => {
      var number = 3
      while @processes[call.pid].descriptors.has(number) { number += 1 }
      @processes[call.pid].descriptors[number] = opened
      return :done(number)
    }
    :close => {
      if call.opened is none { return :bad_descriptor }
      @close(at, (number, _) => number == call.descriptor)
    }
    :close_range(last) => @close(at, (number, _) => min(call.descriptor, last) <= number <= last)
    :duplicate(target, closes_on_exec) => {
      opened = call.opened else return :bad_descriptor
      if target != call.descriptor {
        @close(at, (number, _) => number == target)
        @processes[call.pid].descriptors[target] = Opened { ..opened, closes_on_exec }
      }

      return :done(target)
    }
    :set_close_on_exec(closes) => {
      if call.opened is none { return :bad_descriptor }
      @processes[call.pid].descriptors[call.descriptor].closes_on_exec = closes
    }
    :exec => @close(at, (_, opened) => opened.closes_on_exec)
    :fork => {
      @processes[call.child] = Process { descriptors: @processes[call.pid].descriptors }
      return :done(call.child)
    }
    :exit | :be_killed => @close(at, (_, _) => true)
    :unknown => {}
  }

  :done(0)
}

fn Kernel.try_lock(edit self, at: Int, is_signaled: Bool) -> Result? {
  call = @calls[at]
  (file, ask) = call.target() else return :bad_descriptor
  if @holds.any(hold => hold.until == not_yet and hold.is_in_way_of(call)) {
    if not ask.can_wait { return :refused }
    return if is_signaled { :interrupted } else { none }
  }

  @release(at, hold => hold.file == file and ask.first() <= hold.byte <= ask.last())
  if ask.kind is :unlock { return :done(0) }
  for byte in ask.first()..=ask.last() {
    @holds.push(Hold { file, pid: call.pid, byte, kind: ask.kind, from: @now, taken_by: at })
  }

  :done(0)
}

// Closing any descriptor of a file releases the process's locks on it, unless it's only a path.
fn Kernel.close(edit self, at: Int, is_chosen: fn(Int, Opened) -> Bool) {
  pid = @calls[at].pid
  for number, opened in copy @processes[pid].descriptors {
    if not is_chosen(number, opened) { continue }
    _ = @processes[pid].descriptors.swap_remove(number)
    if not opened.is_path_only { @release(at, hold => hold.file == opened.file) }
  }
}

// The process that's making this call loses the chosen bytes.
fn Kernel.release(edit self, at: Int, is_chosen: fn(Hold) -> Bool) {
  for edit hold in @holds {
    if hold.pid == @calls[at].pid and hold.until == not_yet and is_chosen(hold) {
      hold.until = @now
      hold.lost_by = at
    }
  }
}

// Returns the call's first half.
fn Kernel.spell_call(self, call: Call) -> Text {
  descriptor = @spell_descriptor(call.pid, call.descriptor)
  match call.action {
    :lock(ask) => {
      command = if ask.can_wait { "F_SETLKW" } else { "F_SETLK" }
      length = if ask.last() == last_byte { 0 } else { ask.last() - ask.first() + 1 }
      fcntl(descriptor, command, ask.kind.name_in_trace, ask.first(), length)
    }
    :open(opened) => {
      flags = if opened.is_path_only { "O_RDONLY|O_PATH" } else { "O_RDWR" }
      "open(\"/{opened.file}\", {flags}{if opened.closes_on_exec { "|O_CLOEXEC" } else { "" }}"
    }
    :close => "close({descriptor}"
    :close_range(last) => "close_range({min(call.descriptor, last)}, {last}, 0"
    :duplicate(target, true) if target != call.descriptor =>
      "dup3({descriptor}, {@spell_descriptor(call.pid, target)}, O_CLOEXEC"
    :duplicate(target, _) => "dup2({descriptor}, {@spell_descriptor(call.pid, target)}"
    :set_close_on_exec(closes) =>
      "fcntl({descriptor}, F_SETFD, {if closes { "FD_CLOEXEC" } else { "0" }}"
    :exec => `execve("/bin/app", ["app"], 0x7ffd /* 4 vars */`
    :fork => "clone(child_stack=NULL, flags=SIGCHLD"
    :exit | :be_killed => panic("these have no halves")
    :unknown => "frob({descriptor}"
  }
}

fn Kernel.spell_result(self, call: Call, result: Result) -> Text {
  match result {
    :done(child) if call.action is :fork => "{child}"
    :done(number) => @spell_descriptor(call.pid, number)
    :refused => refused
    :interrupted => "? ERESTARTSYS (To be restarted if SA_RESTART is set)"
    :bad_descriptor => "-1 EBADF (Bad file descriptor)"
    :killed => "?"
  }
}

fn Kernel.spell_descriptor(self, pid: Int, number: Int) -> Text {
  if @options.shows_names and @processes[pid].descriptors.get(number) is some(opened) {
    "{number}</{opened.file}>"
  } else {
    "{number}"
  }
}
