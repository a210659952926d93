// Which unlinks and renames are listed for the last part of a name. All these folders are real, so
// each call is followed, but the trace can't show that of a name that -y has never given.
import report/printed { listed_for_namesakes, report_on }
import strace/traces { lock_by_new_process }

type Folder = p | q | r
type Name = x | y
data Spot { folder: Folder, name: Name }

fn Spot.path(self) -> Text { "/{@folder}/{@name}" }

// Calls in which -y shows a file, which @ stands for.
table Form | text: Str {
  opens    | `open("@", O_RDONLY) = #<@>`
  syncs    | `fsync(#<@>) = 0`
  fails    | `read(#<@>, 0x7f, 9) = -1 EIO (x)`
  maps     | `mmap(NULL, 4096, PROT_READ, MAP_SHARED, #<@>, 0) = 0x7f00`
}

type Step =
  | lock(Spot)
  | release(Spot)
  | show(Spot, Form)
  | unlink(Spot)
  | rename(Spot, Spot)
  | link(Spot, Spot)

data Kernel {
  files: Map<Spot, Int> = Map(),
  holders: Map<Int, Int> = Map(),  // By file.
  shown: Set<Spot> = Set(),        // The names that -y has shown since they were last free.
  trace: List<Text> = [],
  listed: List<Int> = [],
}

fn Kernel.file_at(edit self, spot: Spot) -> Int { @files.get_or_insert(spot, @trace.size) }

// Writes a call that takes these names.
fn Kernel.take_names(edit self, call: Str, spots: [Spot]) {
  is_idle = spots is [from, to] and from == to
  touched = spots.filter_map(spot => if is_idle { none } else { @files.get(spot) })
  is_listed = @files.any((own, file) => {
    @holders.has(file)
      and not touched.has(file)
      and spots.any(
        spot => spot.name == own.name and (not @shown.has(spot) or @files.get(spot) == file)
      )
  })

  @trace.push("1 {call} = 0")
  if is_listed { @listed.push(@trace.size) }
}

fn Kernel.take_step(edit self, step: Step) {
  match step {
    :lock(spot) => if not @holders.has(@file_at(spot)) {
      @holders[@files[spot]] = lock_by_new_process(edit @trace, spot.path())
      _ = @shown.add(spot)
    }
    :release(spot) => if @holders.swap_remove(@files.get(spot) else return) is some(pid) {
      @trace.push("{pid} exit_group(0) = ?")
    }
    :show(spot, form) => {
      @trace.push("1 {form.text.replace("@", spot.path()).replace("#", "{10 + @trace.size}")}")
      _ = @shown.add(spot)
    }
    :unlink(spot) => {
      @take_names("unlink(\"{spot.path()}\")", [spot])
      _ = @files.swap_remove(spot)
      _ = @shown.swap_remove(spot)
    }
    :rename(from, to) => {
      @take_names("rename(\"{from.path()}\", \"{to.path()}\")", [from, to])
      if from == to { return }
      moved = @files.swap_remove(from)
      _ = @files.swap_remove(to)
      if moved is some(file) { @files[to] = file }
      _ = @shown.swap_remove(from)
    }
    :link(from, to) => if from != to and not (@files.has(to) or @shown.has(to)) {
      file = @file_at(from)
      @files[to] = file
      @trace.push("1 link(\"{from.path()}\", \"{to.path()}\") = 0")
    }
  }
}

test "a call is listed just if an unshown name ends like a locked file's that it leaves alone" (
  locked: List<Spot>,
  steps: List<Step>,
) {
  var truth = Kernel {}
  for spot in locked { truth.take_step(:lock(spot)) }
  for step in steps { truth.take_step(step) }
  expect listed_for_namesakes(truth.trace) == truth.listed
  expect report_on(truth.trace).not_understood == truth.listed
}
