// An open of /app/a has given /data/a. Either /app is a link or each name in it is, and the trace
// is the same for both. So a call that goes through /app takes a name in /data only on a guess.
import report/printed { report_on }
import strace/traces { lock_by_new_process }

type Name = a | b | folder_c | folder_d

// Each folder has one file, which gets the folder's locks.
fn Name.is_folder(self) -> Bool { self is :folder_c | :folder_d }

fn Name.file(self) -> Text { "/data/{self}{if @is_folder() { "/file" } else { "" }}" }

// How a call spells a name. The working folder was entered as /app/work.
table Route      | folder: Str     | start: Str | is_guess: Bool {
  real           | "AT_FDCWD"      | "/data"    | false
  linked         | "AT_FDCWD"      | "/app"     | true
  working_folder | "AT_FDCWD"      | ".."       | true
  open_folder    | "5</data/work>" | ".."       | false
}

data Spelled { name: Name, route: Route }

fn Spelled.arguments(self) -> Text { "{@route.folder}, \"{@route.start}/{@name}\"" }

type Step = lock(Name) | release(Name) | unlink(Spelled) | rename(Spelled, Spelled, Bool)

data Kernel {
  holders: Map<Name, Int> = Map(),
  trace: List<Text> = [`1 open("/app/a", O_RDWR) = 3</data/a>`, `1 chdir("/app/work") = 0`],
  listed: List<Int> = [],
}

// Writes a call that takes each of these names from its file.
fn Kernel.take_names(edit self, call: Str, names: [Spelled]) {
  @trace.push("1 {call} = 0")
  if names.any(each => each.route.is_guess and @holders.has(each.name)) {
    @listed.push(@trace.size)
  }
}

fn Kernel.take_step(edit self, step: Step) {
  match step {
    :lock(name) => if not @holders.has(name) {
      @holders[name] = lock_by_new_process(edit @trace, name.file())
    }
    :release(name) => if @holders.swap_remove(name) is some(pid) {
      @trace.push("{pid} exit_group(0) = ?")
    }
    :unlink(gone) => if not gone.name.is_folder() {
      @take_names("unlinkat({gone.arguments()}, 0)", [gone])
      _ = @holders.swap_remove(gone.name)
    }
    :rename(from, to, exchanges) => {
      // Only an empty folder can be replaced.
      if from.name.is_folder() != to.name.is_folder() { return }
      swaps = exchanges or to.name.is_folder()
      flags = if swaps { "RENAME_EXCHANGE" } else { "0" }
      call = "renameat2({from.arguments()}, {to.arguments()}, {flags})"
      if from.name == to.name {
        // It leaves the file alone, so it's listed if it has the last part of a locked file's name.
        @take_names(call, [])
        if @holders.has(to.name) and not to.name.is_folder() { @listed.push(@trace.size) }
        return
      }

      @take_names(call, [from, to])
      moved = @holders.swap_remove(from.name)
      if @holders.swap_remove(to.name) is some(pid) and swaps { @holders[from.name] = pid }
      if moved is some(pid) { @holders[to.name] = pid }
    }
  }
}

test "a call is listed just if it takes a locked file's name on a guess, or gives it its own" (
  locked: List<Name>,
  steps: List<Step>,
) {
  var truth = Kernel {}
  for name in locked { truth.take_step(:lock(name)) }
  for step in steps { truth.take_step(step) }
  printed = report_on(truth.trace)
  expect printed.not_understood == truth.listed

  // The report goes on supposing that the folder is the link.
  named = printed.held.filter(((file, _)) => not file.contains("(deleted)"))
  expect Map.of(named, ((file, lock)) => (file, lock.pid))
    == Map.of_pairs(truth.holders.map((name, pid) => (name.file(), pid)))
}
