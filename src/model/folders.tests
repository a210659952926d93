// Processes move between folders, and remove and rename locked files from there. This kernel knows
// which file each call means, and the report has only what -y shows.
import report/printed { Printed, report_on }
import strace/traces { lock_by_new_process }

type Folder = p | q
type Name = x | y
data Spot { folder: Folder, name: Name }

// The first two are one process's. Neither process's folder is known when the trace begins.
table Thread | id: Int | pid: Int {
  first      | 1       | 1
  second     | 2       | 1
  other      | 3       | 3
}

// Calls in which -y shows the working folder, which @ stands for.
table Form | text: Str {
  opens    | `openat(@, "/etc/hosts", O_RDONLY) = 7</etc/hosts>`
  fails    | `openat(@, "missing", O_RDONLY) = -1 ENOENT (x)`
  looks    | `newfstatat(@, ".", {st_mode=S_IFDIR|0755, ...}, 0) = 0`
  links    | `symlinkat("a, b", @, "c") = 0`
}

type Step =
  | lock(Spot)
  | show(Thread, Form)
  | enter(Thread, Folder, Bool)  // And whether that's through a symbolic link.
  | restart(Folder)              // The other process ends, and its id goes to one that works here.
  | unlink(Thread, Spot)
  | rename(Thread, Spot, Spot)
  | move_by_link(Thread, Spot, Spot)

data Process { folder: Folder, is_shown: Bool = false }

data Kernel {
  processes: Map<Int, Process> =
    Map.of_pairs([(1, Process { folder: :p }), (3, Process { folder: :q })]),
  holders: Map<Spot, Int> = Map(),  // Of the files that have names.
  current: Folder = :p,
  trace: List<Text> = ["1 clone(flags=CLONE_FS|CLONE_FILES|CLONE_THREAD) = 2"],
}

fn Kernel.path(self, spot: Spot) -> Text { "/{spot.folder}/{spot.name}" }

fn Kernel.spell(self, thread: Thread, spot: Spot) -> Text {
  is_here = @processes[thread.pid].folder == spot.folder
  if is_here { "\"{spot.name}\"" } else { "\"..{@path(spot)}\"" }
}

fn Kernel.call(edit self, thread: Thread, text: Str) { @trace.push("{thread.id} {text}") }

fn Kernel.move(edit self, from: Spot, to: Spot) {
  moved = @holders.swap_remove(from)
  _ = @holders.swap_remove(to)
  if moved is some(pid) { @holders[to] = pid }
}

fn Kernel.take_step(edit self, step: Step) {
  match step {
    :lock(spot) => if not @holders.has(spot) {
      @holders[spot] = lock_by_new_process(edit @trace, @path(spot))
    }
    :show(thread, form) => {
      @call(thread, form.text.replace("@", "AT_FDCWD</{@processes[thread.pid].folder}>"))
      @processes[thread.pid].is_shown = true
    }
    :enter(thread, folder, is_linked) => {
      @call(thread, "chdir(\"/{if is_linked { "link_to_" } else { "" }}{folder}\") = 0")
      @processes[thread.pid] = Process { folder }
    }
    :restart(folder) => {
      @trace.extend(["3 +++ exited with 0 +++", "9 fork() = 3"])
      @processes[3] = Process { folder }
    }
    :unlink(thread, spot) => {
      @call(thread, "unlink({@spell(thread, spot)}) = 0")
      _ = @holders.swap_remove(spot)
    }
    :rename(thread, from, to) => {
      @call(thread, "rename({@spell(thread, from)}, {@spell(thread, to)}) = 0")
      @move(from, to)
    }
    :move_by_link(thread, from, to) => if from != to and not @holders.has(to) {
      @call(thread, "link({@spell(thread, from)}, {@spell(thread, to)}) = 0")
      @call(thread, "unlink({@spell(thread, from)}) = 0")
      @move(from, to)
    }
  }
}

// Each lock is under its file's last name, or else the file is said to be deleted.
fn Kernel.check_held(self, printed: Printed) {
  named = printed.held.filter(((file, _)) => not file.contains("(deleted)"))
  expect named.map(((file, lock)) => (file, lock.pid)).sorted()
    == @holders.map((spot, pid) => (@path(spot), pid)).sorted()
}

fn Kernel.show_if_unshown(edit self, thread: Thread, form: Form) {
  if not @processes[thread.pid].is_shown { @take_step(:show(thread, form)) }
}

test "a relative name is followed if -y shows the folder at any time while the process is in it" (
  locked: List<Spot>,
  steps: List<Step>,
  form: Form,
) {
  var truth = Kernel {}
  for spot in locked { truth.take_step(:lock(spot)) }
  for step in steps {
    if step is :enter(thread, _, _) { truth.show_if_unshown(thread, form) }
    if step is :restart(_) { truth.show_if_unshown(:other, form) }
    truth.take_step(step)
  }

  for thread in reverse Thread.all { truth.show_if_unshown(thread, form) }
  truth.check_held(report_on(truth.trace))
}

// How a call spells a name. /current is a symbolic link to one of the folders.
type Route = relative | full | linked | back_from_link

// These can hide from the trace which file a name leads to.
type Twist =
  | plain(Step)
  | unlink(Thread, Spot, Route)
  | rename(Thread, Spot, Route, Spot, Route)
  | open(Spot, Route)
  | open_link_in(Folder)  // It leads to a file of the same name in the other folder.
  | point_link_at(Folder)
  | swap_folders

fn Folder.other(self) -> Folder {
  if self is :p { :q } else { :p }
}

fn Kernel.spell_by(self, route: Route, thread: Thread, spot: Spot) -> Text {
  match route {
    :relative => @spell(thread, spot)
    :linked if @current == spot.folder => "\"/current/{spot.name}\""
    :full | :linked => "\"{@path(spot)}\""
    :back_from_link => "\"/r/link_into_{spot.folder}/../{spot.name}\""
  }
}

fn Kernel.take_twist(edit self, twist: Twist) {
  match twist {
    :plain(step) => if step is not :unlink(_, _) | :rename(_, _, _) | :move_by_link(_, _, _) {
      @take_step(step)
    }
    :unlink(thread, spot, route) => {
      @call(thread, "unlink({@spell_by(route, thread, spot)}) = 0")
      _ = @holders.swap_remove(spot)
    }
    :rename(thread, from, from_route, to, to_route) => {
      names = "{@spell_by(from_route, thread, from)}, {@spell_by(to_route, thread, to)}"
      @call(thread, "rename({names}) = 0")
      @move(from, to)
    }
    :open(spot, route) =>
      @call(:other, "open({@spell_by(route, :other, spot)}, O_RDWR) = 7<{@path(spot)}>")
    :open_link_in(folder) =>
      @call(:other, "open(\"/{folder}/conf\", O_RDONLY) = 7</{folder.other()}/conf>")
    :point_link_at(folder) => {
      @call(:other, `rename("/next", "/current") = 0`)
      @current = folder
    }
    :swap_folders => {
      @call(:other, `renameat2(5</>, "p", 5</>, "q", RENAME_EXCHANGE) = 0`)
      for _, edit process in @processes { process.folder = process.folder.other() }
      @holders = Map.of_pairs(
        @holders.map((spot, pid) => (Spot { ..spot, folder: spot.folder.other() }, pid))
      )
    }
  }
}

fn check_followed_or_listed(locked: [Spot], twists: [Twist]) {
  var truth = Kernel {}
  for at, name in Name.all { truth.call(:other, "fsync({8 + at}</r/{name}>) = 0") }
  for spot in locked { truth.take_step(:lock(spot)) }
  for twist in twists {
    before = truth.holders
    truth.take_twist(twist)
    printed = report_on(truth.trace)
    if not printed.not_understood.is_empty() { return }

    // A locked file leaves its old name. The new one may be spelled as the call has it.
    if twist is :rename(_, from, _, to, _) and before.get(from) is some(pid) {
      (name, _) = printed.held.first_where(((_, lock)) => lock.pid == pid) else panic("it's held")
      if name != truth.path(to) {
        expect name != truth.path(from)
        return
      }
    }

    truth.check_held(printed)
  }
}

test "an unlink or a rename of a locked file is either followed or listed" (
  locked: List<Spot>,
  twists: List<Twist>,
) {
  check_followed_or_listed(locked, twists)
}

test "an unlink of a locked file is followed or listed after any two steps that can mislead" {
  spot = Spot { folder: :p, name: :x }
  var misleading: List<Twist> = [:swap_folders]
  for folder in Folder.all {
    misleading.extend([
      :plain(:enter(:other, folder, true)),
      :open(Spot { folder, name: :x }, :linked),
      :open(Spot { folder, name: :x }, :back_from_link),
      :open_link_in(folder),
      :point_link_at(folder),
    ])
  }

  for first in misleading {
    for second in misleading {
      for route in Route.all {
        check_followed_or_listed(
          [],
          [
            :plain(:show(:other, :looks)),
            :open(Spot { folder: :q, name: :x }, :full),
            first,
            second,
            :plain(:lock(spot)),
            :unlink(:other, spot, route),
          ],
        )
      }
    }
  }
}

test "a rename is followed or listed if a wrong guess makes its two names look like one" {
  (from, to) = (Spot { folder: :q, name: :y }, Spot { folder: :p, name: :y })
  check_followed_or_listed([from], [:open_link_in(:p), :rename(:first, from, :full, to, :full)])
}
