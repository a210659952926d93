// Processes move between folders, and remove and rename locked files from there. This kernel knows
// which file each call means, and the report has only what -y shows.
import report/printed { Printed, report_on }

type Folder = p | q
type Name = x | y
data Spot { folder: Folder, name: Name }

// The first two are one process's. Neither process's folder is known when the trace begins.
table Thread | id: Int | pid: Int {
  first      | 1       | 1
  second     | 2       | 1
  other      | 3       | 3
}

// Calls in which -y shows the working folder, which @ stands for.
table Form | text: Str {
  opens    | `openat(@, "/etc/hosts", O_RDONLY) = 7</etc/hosts>`
  fails    | `openat(@, "missing", O_RDONLY) = -1 ENOENT (x)`
  looks    | `newfstatat(@, ".", {st_mode=S_IFDIR|0755, ...}, 0) = 0`
  links    | `symlinkat("a, b", @, "c") = 0`
}

type Step =
  | lock(Spot)
  | show(Thread, Form)
  | enter(Thread, Folder, Bool)  // And whether that's through a symbolic link.
  | restart(Folder)              // The other process ends, and its id goes to one that works here.
  | unlink(Thread, Spot)
  | rename(Thread, Spot, Spot)
  | move_by_link(Thread, Spot, Spot)

data Process { folder: Folder, is_shown: Bool = false }

data Kernel {
  processes: Map<Int, Process> =
    Map.of_pairs([(1, Process { folder: :p }), (3, Process { folder: :q })]),
  holders: Map<Spot, Int> = Map(),  // Of the files that have names.
  trace: List<Text> = ["1 clone(flags=CLONE_FS|CLONE_FILES|CLONE_THREAD) = 2"],
}

fn Kernel.path(self, spot: Spot) -> Text { "/{spot.folder}/{spot.name}" }

fn Kernel.spell(self, thread: Thread, spot: Spot) -> Text {
  is_here = @processes[thread.pid].folder == spot.folder
  if is_here { "\"{spot.name}\"" } else { "\"..{@path(spot)}\"" }
}

fn Kernel.call(edit self, thread: Thread, text: Str) { @trace.push("{thread.id} {text}") }

fn Kernel.move(edit self, from: Spot, to: Spot) {
  moved = @holders.swap_remove(from)
  _ = @holders.swap_remove(to)
  if moved is some(pid) { @holders[to] = pid }
}

fn Kernel.take_step(edit self, step: Step) {
  match step {
    :lock(spot) => if not @holders.has(spot) {
      pid = 100 + @trace.size
      bytes = "l_whence=SEEK_SET, l_start=0, l_len=0"
      @trace.push("{pid} fcntl(3<{@path(spot)}>, F_SETLK, \{l_type=F_WRLCK, {bytes}}) = 0")
      @holders[spot] = pid
    }
    :show(thread, form) => {
      @call(thread, form.text.replace("@", "AT_FDCWD</{@processes[thread.pid].folder}>"))
      @processes[thread.pid].is_shown = true
    }
    :enter(thread, folder, is_linked) => {
      @call(thread, "chdir(\"/{if is_linked { "link_to_" } else { "" }}{folder}\") = 0")
      @processes[thread.pid] = Process { folder }
    }
    :restart(folder) => {
      @trace.extend(["3 +++ exited with 0 +++", "9 fork() = 3"])
      @processes[3] = Process { folder }
    }
    :unlink(thread, spot) => {
      @call(thread, "unlink({@spell(thread, spot)}) = 0")
      _ = @holders.swap_remove(spot)
    }
    :rename(thread, from, to) => {
      @call(thread, "rename({@spell(thread, from)}, {@spell(thread, to)}) = 0")
      @move(from, to)
    }
    :move_by_link(thread, from, to) => if from != to and not @holders.has(to) {
      @call(thread, "link({@spell(thread, from)}, {@spell(thread, to)}) = 0")
      @call(thread, "unlink({@spell(thread, from)}) = 0")
      @move(from, to)
    }
  }
}

// Each lock is under its file's last name, or else the file is said to be deleted.
fn Kernel.check_held(self, printed: Printed) {
  named = printed.held.filter(((file, _)) => not file.contains("(deleted)"))
  expect named.map(((file, lock)) => (file, lock.pid)).sorted()
    == @holders.map((spot, pid) => (@path(spot), pid)).sorted()
}

fn Kernel.show_if_unshown(edit self, thread: Thread, form: Form) {
  if not @processes[thread.pid].is_shown { @take_step(:show(thread, form)) }
}

test "a relative name is followed if -y shows the folder at any time while the process is in it" (
  locked: List<Spot>,
  steps: List<Step>,
  form: Form,
) {
  var truth = Kernel {}
  for spot in locked { truth.take_step(:lock(spot)) }
  for step in steps {
    if step is :enter(thread, _, _) { truth.show_if_unshown(thread, form) }
    if step is :restart(_) { truth.show_if_unshown(:other, form) }
    truth.take_step(step)
  }

  for thread in reverse Thread.all { truth.show_if_unshown(thread, form) }
  truth.check_held(report_on(truth.trace))
}
