// Processes lock files while others delete, rename and make them again. This kernel knows which
// file is which, and the report has only their names to go by.
import random
import report/printed { Printed, listed_for_namesakes, report_on }
import strace/traces { fcntl }

const paths: List<Text> = ["/d/a", "/d/b", "/e/a"]

type Action = open(Text) | lock | close | unlink(Text) | rename(Text, Text)

data File { name: Text, is_deleted: Bool = false, lock: Int? = none }  // The call that took it.

fn Action.names(self) -> List<Text> {
  match self {
    :open(name) | :unlink(name) => [name]
    :rename(old_name, new_name) => [old_name, new_name]
    :lock | :close => []
  }
}

fn Action.is_change(self) -> Bool { self is :unlink(_) | :rename(_, _) }

data Call {
  pid: Int,
  action: Action,
  first_line: Int,
  last_line: Int = 0,
  result: Text? = none,
  file: Int? = none,        // The one that it opened or locked.
  refused_by: Int? = none,  // The index of that call.
}

fn Call.overlaps(self, other: Call) -> Bool {
  @pid != other.pid and @first_line < other.last_line and other.first_line < @last_line
}

// A process has at most one descriptor, which is number 3.
data Kernel {
  shows_names: Bool,
  files: List<File> = [],
  descriptors: Map<Int, Int> = Map(),
  running: Map<Int, Int> = Map(),
  calls: List<Call> = [],
  trace: List<Text> = [],
}

fn Kernel.named(self, name: Str) -> Int? {
  @files.find_where(file => file.name == name and not file.is_deleted)
}

fn Kernel.spell_descriptor(self, pid: Int) -> Text {
  if not @shows_names { return "3" }
  file = @files[@descriptors[pid]]
  "3<{file.name}>{if file.is_deleted { "(deleted)" } else { "" }}"
}

fn Kernel.choose(self, pid: Int, edit rng: random.Rng) -> Action {
  at = rng.below(3)
  match rng.below(10) {
    0 => :unlink(paths[at])
    1 => :rename(paths[at], paths[(at + 1 + rng.below(2)) % 3])
    _ if not @descriptors.has(pid) => :open(paths[at])
    2..=6 => :lock
    else => :close
  }
}

fn Kernel.begin(edit self, pid: Int, take action: Action) {
  text = match action {
    :open(name) => "open(\"{name}\", O_RDWR|O_CREAT, 0600"
    :lock => fcntl(@spell_descriptor(pid), "F_SETLK", "F_WRLCK", 0, 0)
    :close => "close({@spell_descriptor(pid)}"
    :unlink(name) => "unlink(\"{name}\""
    :rename(old_name, new_name) => "rename(\"{old_name}\", \"{new_name}\""
  }

  @trace.push("{pid} {text} <unfinished ...>")
  @running[pid] = @calls.size
  @calls.push(Call { pid, action, first_line: @trace.size })
}

// Returns the call's result.
fn Kernel.perform(edit self, at: Int) -> Text {
  pid = @calls[at].pid
  match copy @calls[at].action {
    :open(name) => {
      if @named(name) is none { @files.push(File { name }) }
      file = @named(name) else panic("it's there now")
      @descriptors[pid] = file
      @calls[at].file = file
    }
    :lock => {
      @calls[at].file = @descriptors[pid]
      edit file = @files[@descriptors[pid]]
      if file.lock is some(holder) and @calls[holder].pid != pid {
        @calls[at].refused_by = holder
        return "-1 EAGAIN (x)"
      }

      file.lock = at
    }
    :close => {
      edit file = @files[@descriptors.swap_remove(pid) else panic("it's open")]
      if file.lock is some(holder) and @calls[holder].pid == pid { file.lock = none }
    }
    :unlink(name) => @files[@named(name) else return "-1 ENOENT (x)"].is_deleted = true
    :rename(old_name, new_name) => {
      file = @named(old_name) else return "-1 ENOENT (x)"
      if @named(new_name) is some(replaced) { @files[replaced].is_deleted = true }
      @files[file].name = new_name
    }
  }

  "0"
}

// The process's call takes effect, or if it has, it returns.
fn Kernel.go_on(edit self, pid: Int) {
  at = @running.get(pid) else return
  result = @calls[at].result else {
    @calls[at].result = @perform(at)
    return
  }

  name = @trace[@calls[at].first_line - 1].cut('(').0.replace(" ", " <... ")
  shown = if @calls[at].action is :open(_) { @spell_descriptor(pid) } else { result }
  @trace.push("{name} resumed>) = {shown}")
  @calls[at].last_line = @trace.size
  _ = @running.swap_remove(pid)
}

fn Kernel.finish_call(edit self, pid: Int) {
  for _ in 0..2 { @go_on(pid) }
}

// Which calls may be under way at once.
type Overlap = no_calls | all_but_two_changes | any_calls

fn run(shows_names: Bool, overlap: Overlap, seed: u64) -> Kernel {
  var kernel = Kernel { shows_names }, rng = random.new(seed)
  for _ in 0..200 {
    pid = 1 + rng.below(4)
    action = kernel.choose(pid, edit rng)
    is_changing = kernel.running.any((_, at) => kernel.calls[at].action.is_change())
    if kernel.running.has(pid) {
      kernel.go_on(pid)
    } else if not (action.is_change() and is_changing and overlap is :all_but_two_changes) {
      kernel.begin(pid, action)
    }

    if overlap is :no_calls { kernel.finish_call(pid) }
  }

  for pid in 1..=4 { kernel.finish_call(pid) }
  kernel
}

fn Kernel.call_on(self, line: Int) -> read Call {
  @calls.first_where(call => call.first_line == line) else panic("no call starts on line {line}")
}

// Whether the call overlaps a change of one of the names that it gives, or that its file had.
fn Kernel.races(self, call: Call) -> Bool {
  @calls.any(change => {
    change.action.is_change()
      and change.result == "0"
      and change.overlaps(call)
      and (change.action.names().any(name => call.action.names().has(name))
        or (@shows_names and call.action is :open(_)))
  })
}

// A line may only be listed if it races, or if it's a lock call on what such an open returned.
fn Kernel.check_listed(self, line: Int) {
  call = @call_on(line)
  opened = @calls.last_where(
    other => other.pid == call.pid and other.action is :open(_) and other.first_line < line
  )
  expect if call.action is :lock {
    opened is some(open) and @races(open)
  } else {
    call.action.is_change() and @races(call)
  }
}

// A refusal names the lock that was in its way, and no lock on another file.
fn Kernel.check_refusals(self, printed: Printed) {
  listed = printed.not_understood
  for call in @calls {
    holder = @calls[call.refused_by else continue]
    if listed.has(call.first_line) { continue }
    paragraph = printed.paragraphs.first_where(each => each.line == call.first_line)
      else panic("no paragraph")
    blamed = paragraph.blames.map(blame => @call_on(blame.lock.asked_line))
    expect blamed.all(other => other.file == call.file)
    expect blamed.has(holder) or listed.has(holder.first_line)
  }
}

// Each lock is listed under its file's last name, and no two files look alike.
fn Kernel.check_held(self, printed: Printed) {
  expect printed.held.size == @files.count(
    file => file.lock is some(at) and not printed.not_understood.has(@calls[at].first_line)
  )
  for (name, lock) in printed.held {
    call = @call_on(lock.asked_line)
    file = @files[call.file else panic("it locked no file")]
    expect file.lock is some(at) and @calls[at] == call
    expect if file.is_deleted {
      name.starts_with("{file.name} (deleted)")
    } else {
      name == file.name
    }

    expect printed.held.count(((other, _)) => other == name) == 1
  }
}

test "a lock stays with its file, whatever happens to the name" (
  shows_names: Bool,
  overlap: Overlap,
  seed: u64,
) {
  truth = run(shows_names, overlap, seed)
  printed = report_on(truth.trace)

  // Two of the paths end alike. Such a call is still followed, and namesakes.tests has its rule.
  var listed = copy printed.not_understood
  for line in listed_for_namesakes(truth.trace) {
    expect shows_names and truth.call_on(line).action.is_change()
    expect truth.call_on(line).action.names().any(name => name.ends_with("/a"))
    _ = listed.remove(listed.find(line) else panic("it's listed"))
  }

  for line in listed {
    truth.check_listed(line)

    // If the order of two changes isn't known, neither is which file has which name from then on.
    if truth.call_on(line).action.is_change() { return }
  }

  expect printed.missing_releases == []
  truth.check_refusals(printed)
  truth.check_held(printed)
}
