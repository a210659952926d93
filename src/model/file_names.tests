// Processes lock files while others delete, rename and make them again. This kernel knows which
// file is which, and the report has only their names to go by.
import random
import report/printed { Printed, report_on }

const paths: List<Text> = ["/d/a", "/d/b", "/e/a"]
const whole_file = `{l_type=F_WRLCK, l_whence=SEEK_SET, l_start=0, l_len=0}`

type Action = open(Text) | lock | close | unlink(Text) | rename(Text, Text)

data File { name: Text, is_deleted: Bool = false, lock: Int? = none }  // The call that took it.

data Call {
  pid: Int,
  action: Action,
  first_line: Int,
  last_line: Int? = none,
  result: Text? = none,
  file: Int? = none,        // The one that it opened or locked.
  refused_by: Int? = none,  // The index of that call.
}

// A process has at most one descriptor, which is number 3.
data Kernel {
  shows_names: Bool,
  files: List<File> = [],
  descriptors: Map<Int, Int> = Map(),
  running: Map<Int, Int> = Map(),
  calls: List<Call> = [],
  trace: List<Text> = [],
}

fn Kernel.named(self, name: Str) -> Int? {
  @files.find_where(file => file.name == name and not file.is_deleted)
}

fn Kernel.spell_descriptor(self, pid: Int) -> Text {
  if not @shows_names { return "3" }
  file = @files[@descriptors[pid]]
  "3<{file.name}>{if file.is_deleted { "(deleted)" } else { "" }}"
}

fn Kernel.choose(self, pid: Int, edit rng: random.Rng) -> Action {
  at = rng.below(3)
  match rng.below(10) {
    0 => :unlink(paths[at])
    1 => :rename(paths[at], paths[(at + 1 + rng.below(2)) % 3])
    _ if not @descriptors.has(pid) => :open(paths[at])
    2..=6 => :lock
    else => :close
  }
}

fn Kernel.begin(edit self, pid: Int, take action: Action) {
  text = match action {
    :open(name) => "open(\"{name}\", O_RDWR|O_CREAT, 0600"
    :lock => "fcntl({@spell_descriptor(pid)}, F_SETLK, {whole_file}"
    :close => "close({@spell_descriptor(pid)}"
    :unlink(name) => "unlink(\"{name}\""
    :rename(old_name, new_name) => "rename(\"{old_name}\", \"{new_name}\""
  }

  @trace.push("{pid} {text} <unfinished ...>")
  @running[pid] = @calls.size
  @calls.push(Call { pid, action, first_line: @trace.size })
}

// Returns the call's result.
fn Kernel.perform(edit self, at: Int) -> Text {
  pid = @calls[at].pid
  match copy @calls[at].action {
    :open(name) => {
      if @named(name) is none { @files.push(File { name }) }
      file = @named(name) else panic("it's there now")
      @descriptors[pid] = file
      @calls[at].file = file
    }
    :lock => {
      @calls[at].file = @descriptors[pid]
      edit file = @files[@descriptors[pid]]
      if file.lock is some(holder) and @calls[holder].pid != pid {
        @calls[at].refused_by = holder
        return "-1 EAGAIN (x)"
      }

      file.lock = at
    }
    :close => {
      edit file = @files[@descriptors.swap_remove(pid) else panic("it's open")]
      if file.lock is some(holder) and @calls[holder].pid == pid { file.lock = none }
    }
    :unlink(name) => @files[@named(name) else return "-1 ENOENT (x)"].is_deleted = true
    :rename(old_name, new_name) => {
      file = @named(old_name) else return "-1 ENOENT (x)"
      if @named(new_name) is some(replaced) { @files[replaced].is_deleted = true }
      @files[file].name = new_name
    }
  }

  "0"
}

// The process's call takes effect, or if it has, it returns.
fn Kernel.go_on(edit self, pid: Int) {
  at = @running.get(pid) else return
  result = @calls[at].result else {
    @calls[at].result = @perform(at)
    return
  }

  name = @trace[@calls[at].first_line - 1].cut('(').0.replace(" ", " <... ")
  shown = if @calls[at].action is :open(_) { @spell_descriptor(pid) } else { result }
  @trace.push("{name} resumed>) = {shown}")
  @calls[at].last_line = @trace.size
  _ = @running.swap_remove(pid)
}

fn run(shows_names: Bool, seed: u64) -> Kernel {
  var kernel = Kernel { shows_names }, rng = random.new(seed)
  for _ in 0..100 {
    pid = 1 + rng.below(4)
    kernel.begin(pid, kernel.choose(pid, edit rng))
    for _ in 0..2 { kernel.go_on(pid) }
  }

  kernel
}

// Each lock is listed under its file's last name, and no two files look alike.
fn Kernel.check_held(self, printed: Printed) {
  expect printed.held.size == @files.count(file => file.lock is not none)
  for (name, lock) in printed.held {
    call = @calls.first_where(call => call.first_line == lock.asked_line) else panic("no such call")
    file = @files[call.file else panic("it locked no file")]
    expect file.lock is some(at) and @calls[at] == call
    expect if file.is_deleted {
      name.starts_with("{file.name} (deleted)")
    } else {
      name == file.name
    }

    expect printed.held.count(((other, _)) => other == name) == 1
  }
}

test "a lock stays with its file, whatever happens to the name" (shows_names: Bool, seed: u64) {
  truth = run(shows_names, seed)
  printed = report_on(truth.trace)
  expect printed.not_understood == [] and printed.missing_releases == []
  truth.check_held(printed)
}
