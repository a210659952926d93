// A plain kernel, which keeps each byte apart. It writes a trace in which calls overlap in time,
// and keeps the history that the trace only hints at. It shares no code with the program.

// The last byte stands for the whole rest of the file.
pub const last_byte = 4
pub type Byte = Int where 0 <= it <= last_byte

// Stands for the moment of something that hasn't happened.
pub const not_yet = 1_000_000_000

pub table Kind | name_in_trace: Str {
  read         | "F_RDLCK"
  write        | "F_WRLCK"
  unlock       | "F_UNLCK"
}

pub data Ask { kind: Kind, one_end: Byte, other_end: Byte, can_wait: Bool }

pub fn Ask.first(self) -> Int { min(@one_end, @other_end) }

pub fn Ask.last(self) -> Int { max(@one_end, @other_end) }

// A process takes its next step. It starts this call if it's idle, or its call takes effect, or
// its call returns. A wait that's blocked goes on, unless a signal comes.
pub data Step { actor: u8, ask: Ask, is_signaled: Bool }

pub table Result | text: Str {
  done           | "0"
  refused        | "-1 EAGAIN (Resource temporarily unavailable)"
  interrupted    | "? ERESTARTSYS (To be restarted if SA_RESTART is set)"
}

// A call, with its lines and with the moments of its stages.
pub data Call {
  pid: Int,
  ask: Ask,
  result: Result? = none,
  first_line: Int,
  last_line: Int = 0,
  began: Int,
  first_tried: Int = not_yet,
  decided: Int = not_yet,
  returned: Int = not_yet,
}

// One byte of a lock, from the moment when it was granted until the one when it was lost.
pub data Hold {
  pid: Int,
  byte: Int,
  kind: Kind,
  from: Int,
  until: Int = not_yet,
  taken_by: Int,  // These two are indexes of calls.
  lost_by: Int? = none,
}

pub fn Hold.is_in_way_of(self, call: Call) -> Bool {
  ask = call.ask
  is_shared = ask.kind is :read and @kind is :read
  @pid != call.pid
    and ask.first() <= @byte <= ask.last()
    and ask.kind is not :unlock
    and not is_shared
}

data Process { running: Int? = none }

pub data Kernel {
  now: Int = 0,
  processes: Map<Int, Process> = Map(),
  calls: List<Call> = [],
  holds: List<Hold> = [],
  trace: List<Text> = [],
}

pub fn run(steps: [Step]) -> Kernel {
  var kernel = Kernel {}
  for pid in 1..=4 { kernel.processes[pid] = Process {} }
  for step in steps { kernel.advance(step) }

  // Only the waits that are blocked are left unfinished.
  for pid in kernel.processes.keys() {
    for _ in 0..2 { kernel.go_on(pid, is_signaled: false) }
  }

  for edit call in kernel.calls {
    if call.returned == not_yet { call.last_line = kernel.trace.size }
  }

  kernel
}

fn Kernel.advance(edit self, step: Step) {
  pid = @processes.keys()[Int(step.actor) % @processes.size]
  if @processes[pid].running is none {
    @begin(pid, step.ask)
  } else {
    @go_on(pid, step.is_signaled)
  }
}

fn Kernel.begin(edit self, pid: Int, ask: Ask) {
  @now += 1
  command = if ask.can_wait { "F_SETLKW" } else { "F_SETLK" }
  length = if ask.last() == last_byte { 0 } else { ask.last() - ask.first() + 1 }
  lock = "l_type={ask.kind.name_in_trace}, l_whence=SEEK_SET, l_start={ask.first()}, l_len={length}"
  @trace.push("{pid} fcntl(3</a>, {command}, \{{lock}} <unfinished ...>")
  @processes[pid].running = @calls.size
  @calls.push(Call { pid, ask, first_line: @trace.size, began: @now })
}

fn Kernel.go_on(edit self, pid: Int, is_signaled: Bool) {
  at = @processes[pid].running else return
  @now += 1
  if @calls[at].result is some(result) { return @end_call(at, result.text) }

  @calls[at].first_tried = min(@calls[at].first_tried, @now)
  result = @try_lock(at, is_signaled) else return
  @calls[at].result = result
  @calls[at].decided = @now
}

// strace writes a call on one line, unless another line has come between its halves.
fn Kernel.end_call(edit self, at: Int, result: Str) {
  edit call = @calls[at]
  if call.first_line == @trace.size {
    first_half = @trace.pop() else panic("the call has begun")
    @trace.push("{first_half.trim_suffix(" <unfinished ...>")}) = {result}")
  } else {
    @trace.push("{call.pid} <... fcntl resumed>) = {result}")
  }

  call.last_line = @trace.size
  call.returned = @now
  @processes[call.pid].running = none
}

// Returns none if the call goes on waiting.
fn Kernel.try_lock(edit self, at: Int, is_signaled: Bool) -> Result? {
  call = @calls[at]
  ask = call.ask
  if @holds.any(hold => hold.until == not_yet and hold.is_in_way_of(call)) {
    if not ask.can_wait { return :refused }
    return if is_signaled { :interrupted } else { none }
  }

  @release(at, hold => ask.first() <= hold.byte <= ask.last())
  if ask.kind is :unlock { return :done }
  for byte in ask.first()..=ask.last() {
    @holds.push(Hold { pid: call.pid, byte, kind: ask.kind, from: @now, taken_by: at })
  }

  :done
}

// The process that's making this call loses the chosen bytes.
fn Kernel.release(edit self, at: Int, is_chosen: fn(Hold) -> Bool) {
  for edit hold in @holds {
    if hold.pid == @calls[at].pid and hold.until == not_yet and is_chosen(hold) {
      hold.until = @now
      hold.lost_by = at
    }
  }
}
