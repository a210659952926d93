// lockf counts from a position, which processes may have shared since before the trace began.
import random
import report/printed { report_on }
import strace/traces { fcntl }

type Process = Int where 0 <= it <= 2
type Step = seek(u8) | read(u8) | write(u8) | set_append(Bool) | open_again | lock

data Position { offset: Int = 0, appends: Bool = false }

const file_size = 1_000_000

fn lockf(can_wait: Bool) -> Text {
  fcntl("3</a>", if can_wait { "F_SETLKW" } else { "F_SETLK" }, "F_WRLCK", 0, 1, "SEEK_CUR")
}

test "lockf is shown on its true bytes or listed, and isn't listed straight after a seek" (
  inherited: (Process, Process, Process),
  steps: List<(Process, Step)>,
) {
  var positions = List.filled_by(3, at => Position { offset: 100 * at, appends: at == 2 })
  var position_of: List<Int> = [inherited.0, inherited.1, inherited.2]
  var lines: List<Text> = [`1 write(1, "hi", 2) = 2`]
  for at, (process, step) in steps {
    pid = process + 1
    if step is :open_again {
      position_of[process] = positions.size
      positions.push(Position {})
    }

    edit position = positions[position_of[process]]
    match step {
      :seek(offset) => {
        position.offset = offset
        lines.push("{pid} lseek(3</a>, {offset}, SEEK_SET) = {offset}")
      }
      :read(count) => {
        position.offset += count
        lines.push("{pid} read(3</a>, \"\"..., 999) = {count}")
      }
      :write(count) => {
        position.offset = if position.appends { file_size } else { position.offset + count }
        lines.push("{pid} write(3</a>, \"\"..., {count}) = {count}")
      }
      :set_append(appends) => {
        position.appends = appends
        lines.push(
          "{pid} fcntl(3</a>, F_SETFL, O_RDWR{if appends { "|O_APPEND" } else { "" }}) = 0"
        )
      }
      :open_again => lines.extend(["{pid} close(3</a>) = 0", "{pid} open(\"/a\", O_RDWR) = 3</a>"])
      :lock => {
        lines.push("{pid} {lockf(can_wait: false)}) = -1 EAGAIN (x)")
        printed = report_on(lines)
        if printed.not_understood.has(lines.size) {
          expect not (steps.get(at - 1) is some((other, :seek(_) | :open_again))
            and other == process)
        } else {
          expect printed.paragraphs.last()?.line == lines.size
          expect printed.paragraphs.last()?.bytes.first == position.offset
        }
      }
    }
  }
}

// From here on, calls overlap. Processes 1 to 3 share a position, and 4 has its own.
type Action = seek(Int) | read(Int) | set_flags | ask(Bool)  // And whether it can wait.

data Call {
  pid: Int,
  action: Action,
  first_line: Int,
  last_line: Int = 0,
  offset: Int? = none,  // The position when it took effect.
}

fn Call.moves(self) -> Bool {
  @action is :seek(_) or (@action is :read(count) and count > 0)
}

fn Call.shares_with(self, other: Call) -> Bool { (@pid == 4) == (other.pid == 4) }

fn Call.overlaps(self, other: Call) -> Bool {
  @pid != other.pid and @first_line < other.last_line and other.first_line < @last_line
}

data Kernel { offsets: [Int; 2] = [0, 0], calls: List<Call> = [], trace: List<Text> }

fn Kernel.begin(edit self, pid: Int, action: Action) {
  text: Text = match action {
    :seek(offset) => "lseek(3</a>, {offset}, SEEK_SET"
    :read(_) => "read(3</a>, "
    :set_flags => "fcntl(3</a>, F_SETFL, O_RDWR"
    :ask(can_wait) => lockf(can_wait)
  }

  @trace.push("{pid} {text} <unfinished ...>")
  @calls.push(Call { pid, action, first_line: @trace.size })

  // A wait is taken to read the position as it begins.
  if action is :ask(true) { @go_on(@calls.size - 1) }
}

// The call takes effect, or if it has, it returns.
fn Kernel.go_on(edit self, at: Int) {
  edit call = @calls[at]
  edit offset = @offsets[if call.pid == 4 { 1 } else { 0 }]
  if call.offset is none {
    call.offset = offset
    if call.action is :seek(to) { offset = to }
    if call.action is :read(count) { offset += count }
    return
  }

  ending = match call.action {
    :seek(to) => "lseek resumed>) = {to}"
    :read(count) => "read resumed>\"\"..., 9) = {count}"
    :set_flags => "fcntl resumed>) = 0"
    :ask(can_wait) => "fcntl resumed>) = -1 {if can_wait { "EINTR" } else { "EAGAIN" }} (x)"
  }

  @trace.push("{call.pid} <... {ending}")
  call.last_line = @trace.size
}

fn run(is_opened: Bool, seed: u64) -> Kernel {
  opens = `open("/a", O_RDWR) = 3</a>`
  var kernel = Kernel { trace: [`1 write(1, "hi", 2) = 2`, "4 {opens}"] }, rng = random.new(seed)
  if is_opened {
    kernel.trace.extend(["1 {opens}", "1 fork() = 2", "1 fork() = 3"])
  }

  for step in 0..120 {
    // Some processes are slow, so that the others' calls are often alone.
    pid = 1 + rng.below(1 + rng.below(4))
    if kernel.calls.find_where(call => call.pid == pid and call.last_line == 0) is some(at) {
      kernel.go_on(at)
    } else {
      // No seek goes to where the position already is.
      actions: List<Action> = [
        :seek(1000 + 1000 * step),
        :read(rng.below(2)),
        :set_flags,
        :ask(false),
        :ask(true),
      ]
      kernel.begin(pid, actions[rng.below(actions.size)])
    }
  }

  for at in 0..kernel.calls.size {
    while kernel.calls[at].last_line == 0 { kernel.go_on(at) }
  }

  kernel
}

// Whether the position may have moved between the lock call's start and when it was read.
fn Kernel.is_disturbed(self, ask: Call) -> Bool {
  @calls.any(other => {
    other.moves()
      and other.shares_with(ask)
      and other.overlaps(ask)
      and (other.first_line < ask.first_line or ask.action is :ask(false))
  })
}

// Whether the latest seek before the call overlapped another move, so that either may be first.
fn Kernel.follows_a_race(self, ask: Call) -> Bool {
  moves = @calls.filter(
    other => other.moves() and other.shares_with(ask) and other.first_line < ask.first_line
  )
  moves.last_where(other => other.action is :seek(_)) is some(seek)
    and moves.any(other => other.overlaps(seek))
}

test "when calls overlap, lockf is on its true bytes, and is listed just if those are in doubt" (
  is_opened: Bool,
  seed: u64,
) {
  truth = run(is_opened, seed)
  printed = report_on(truth.trace)
  for ask in truth.calls.filter(call => call.action is :ask(_)) {
    is_in_doubt = truth.is_disturbed(ask) or truth.follows_a_race(ask)
    if printed.paragraphs.first_where(each => each.line == ask.first_line) is some(paragraph) {
      expect paragraph.bytes.first == ask.offset
      expect not is_in_doubt and not printed.not_understood.has(ask.first_line)
    } else {
      expect printed.not_understood.has(ask.first_line)

      // The trace doesn't show which of the descriptors that it doesn't open share a position.
      expect is_in_doubt or (not is_opened and ask.pid != 4)
    }
  }
}
