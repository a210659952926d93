// The names that -y shows for descriptors and working folders. Any call can show one, even a call
// that fails or that leaves locks alone.
import ./events { Action, Sighting }
import ./lines
import ./names
import ./syntax

// Lines that give one descriptor the same name. Only the first and the last are kept.
data Run {
  spelling: Text,
  first: Int,  // These two are indexes of sightings.
  last: Int? = none,
}

internal type Sightings {
  all: List<Sighting> = [],
  runs: Map<(Int, Int), Run> = Map(),  // By thread and number.
}

internal fn Sightings.new() -> Sightings { Sightings {} }

// Takes a call, or its first half.
internal fn Sightings.add(edit self, thread: Int, call: Str, line: Int) {
  name = lines.call_name(call) else return
  if has_later_descriptors(name) {
    if not names.may_have_name(call) { return }
    parsed = syntax.parse_call(call) else return
    for argument in parsed.arguments { @add_argument(thread, argument, line) }
  } else {
    @add_argument(thread, call[name.size + 1..], line)
  }
}

fn has_later_descriptors(name: Str) -> Bool {
  name is "symlinkat" | "linkat" | "renameat" | "renameat2" | "dup2" | "dup3" | "mmap" | "mmap2"
    or name is "sendfile" | "sendfile64" | "splice" | "copy_file_range"
}

// The argument is at the start of the text.
fn Sightings.add_argument(edit self, thread: Int, text: Str, line: Int) {
  (number, rest) = names.split_descriptor(text) else return
  spelling = names.spelling_of_name(rest) else return
  if edit @runs.get((thread, number)) is some(run) and run.spelling == spelling {
    if run.last is some(at) {
      @all[at].line = line
    } else {
      run.last = @all.size
      @all.push(Sighting { ..@all[run.first], line })
    }

    return
  }

  descriptor = names.parse_descriptor(text) else return
  @runs[(thread, number)] = Run { spelling, first: @all.size }
  @all.push(Sighting { thread, line, descriptor })
}

// After some calls, the same name or the same id may stand for something else.
internal fn Sightings.note(edit self, thread: Int, action: Action) {
  if action is :open(call) { _ = @runs.swap_remove((thread, call.opened.number)) }
  if action is :duplicate(call) { _ = @runs.swap_remove((thread, call.new_number)) }
  if action is :unlink(_) | :rename(_, _) | :exchange(_, _) | :change_folder(_)
      or action is :fork(_) | :start_thread(_) | :end_process | :exit_thread | :end_thread {
    @runs = Map()
  }
}

internal fn Sightings.rename_thread(edit self, old_id: Int, new_id: Int) {
  for edit sighting in @all {
    if sighting.thread == old_id { sighting.thread = new_id }
  }
}

internal fn Sightings.into_list(take self) -> List<Sighting> {
  @all.sort_by_int(sighting => sighting.line)
  @all
}
