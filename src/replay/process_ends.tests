import strace/traces { fcntl, is_refused, locks, refused, waits }
import ./replays { blame, clean, clones_thread, holders, opens, replayed }

test "each way of ending releases a process's locks" {
  ending =
    each("exit_group(0) = ?", "exit(0) = ?", "+++ exited with 0 +++", "+++ killed by SIGKILL +++")
  expect holders(clean(["1 {locks("3</a>")}", "1 {locks("4</b>")}", "1 {ending}"])) == []
}

test "a process holds its locks until its last thread has gone" {
  found = clean([
    "1 {clones_thread}",
    "1 {locks("3</a>")}",
    "2 exit_group(0) = ?",
    "2 +++ exited with 0 +++",
    "3 {is_refused("3</a>")}",
    "1 +++ exited with 0 +++",
  ])
  expect blame(found) == [(5, 1, 2)]
  expect not found.blocked[0].explanation.blockers[0].is_sure
  expect holders(found) == []
}

test "a waiter can return before the trace says that the holder was killed" {
  found = clean([
    "1 {locks("3</a>")}",
    "2 {waits("3</a>")}",
    "2 <... fcntl resumed>) = 0",
    "1 +++ killed by SIGKILL +++",
  ])
  expect blame(found) == [(2, 1, 1)]
  expect holders(found) == [2]
}

test "a process that has exited holds nothing, even if a thread's grant comes later" {
  found = clean([
    "1 {clones_thread}",
    "2 {waits("3</a>")}",
    "1 exit_group(0) = ?",
    "2 <... fcntl resumed>) = 0",
  ])
  expect holders(found) == []
}

test "a process id that's used again starts afresh" {
  expect holders(clean(["2 {locks("3</a>")}", "1 fork() = 2"])) == []
}

test "if the trace doesn't say when an exit was over, its locks may explain a refusal" {
  found = clean([
    "1 {locks("3</a>")}",
    "1 exit_group(0) = ?",
    "2 {is_refused("3</a>")}",
    "2 {fcntl("3</a>", "F_SETLKW", "F_WRLCK")}) = 0",
    "2 close(3</a>) = 0",
    "2 {is_refused("3</a>")}",
  ])
  expect blame(found) == [(3, 1, 1)]
  expect found.blocked.size == 2 and not found.blocked[0].explanation.blockers[0].is_sure
}

test "a refusal can be the fault of a waiter whose holder isn't yet known to be dead" {
  found = clean([
    "1 {fcntl("3</a>", "F_SETLK", "F_RDLCK")}) = 0",
    "2 {waits("3</a>")}",
    "3 {fcntl("3</a>", "F_SETLK", "F_RDLCK")}) = {refused}",
    "2 <... fcntl resumed>) = 0",
    "1 +++ killed by SIGKILL +++",
  ])
  expect blame(found) == [(2, 1, 1), (3, 2, 4)]
}

test "with -qq, an exit isn't drawn out until the next owner of its id is killed" {
  found = clean([
    "2 {locks("3</a>")}",
    "2 exit_group(0) = ?",
    "3 {fcntl("3</a>", "F_SETLKW", "F_WRLCK")}) = 0",
    "1 fork() = 2",
    "2 +++ killed by SIGKILL +++",
  ])
  expect found.blocked.is_empty()
}

test "a process that was killed holds nothing, though no line ends one of its threads" {
  // With -qq, an exec ends the other threads silently. Without -f, they have no lines at all.
  thread_ran = each("2 getpid() = 1", "")
  found = clean([
    "1 {opens}",
    "1 {locks("3")}",
    "1 {clones_thread}",
    thread_ran,
    if thread_ran.is_empty() { "" } else { `1 execve("/bin/app", [], NULL) = 0` },
    "1 +++ killed by SIGKILL +++",
    "3 {is_refused("3</a>")}",
  ])
  expect blame(found) == [] and holders(found) == []
}

test "a process whose last call returned wasn't dead before that" {
  found = replayed([
    "1 {locks("3</a>")}",
    "1 nanosleep(\{tv_sec=3600, tv_nsec=0},  <unfinished ...>",
    "2 {locks("3</a>")}",
    "1 <... nanosleep resumed>NULL) = 0",
    "1 +++ killed by SIGKILL +++",
  ])
  expect found.contradictions.map(each => each.request.start_line) == [3]
}

test "a process may have been killed at any time since an exec that ended its other threads" {
  found = clean([
    "1 {opens}",
    "1 {locks("3")}",
    "1 {clones_thread}",
    "2 getpid() = 1",
    `1 execve("/bin/app", [], NULL) = 0`,
    "3 {locks("3</a>")}",
    "1 +++ killed by SIGKILL +++",
  ])
  expect holders(found) == [3]
}

const reaps = "9 wait4(-1, NULL, 0, NULL) = 1"

// Process 1 takes a lock. Returns whether that's named for a refusal after these lines.
fn is_blamed_after(lines: [Text]) -> Bool {
  all = ["1 {locks("3</a>")}"] + lines + ["3 {is_refused("3</a>")}"]
  not blame(clean(all)).is_empty()
}

test "a wait only clears a process whose exit the trace has shown" {
  expect is_blamed_after([reaps])
  expect is_blamed_after([reaps, "1 exit_group(0) = ?"])
  expect is_blamed_after(["1 exit_group(0) = ?", "9 wait4(-1, NULL, 0, NULL) = 2"])
  expect is_blamed_after(["1 {clones_thread}", "2 getpid() = 1", "{each(1, 2)} exit(0) = ?", reaps])
}

test "a wait clears a process however its exit is shown" {
  endings: List<List<Text>> = [
    ["1 exit_group(0) = ?"],
    ["1 exit_group(0 <unfinished ...>"],
    ["1 {clones_thread}", "2 exit_group(0) = ?"],
    ["1 {clones_thread}", "1 exit(0) = ?"],
    ["1 {clones_thread}", "2 getpid() = 1", "1 +++ killed by SIGKILL +++"],
  ]
  ending = each(endings)
  expect is_blamed_after(ending) and not is_blamed_after(ending + [reaps])
}

test "a wait clears a process that has exited, even if the line that reports that comes later" {
  found = clean([
    "1 {locks("3</a>")}",
    "1 {each("exit_group", "exit")}(0) = ?",
    "3 {is_refused("3</a>")}",
    reaps,
    "3 {is_refused("3</a>")}",
    "1 +++ exited with 0 +++",
  ])
  expect blame(found) == [(3, 1, 1)]
}

test "a request that began before the wait returned still names the process, on each file" {
  found = clean([
    "1 {locks("3</a>")}",
    "1 {locks("4</b>")}",
    "1 exit_group(0) = ?",
    "3 {fcntl("4</b>", "F_SETLK", "F_WRLCK")} <unfinished ...>",
    reaps,
    "3 <... fcntl resumed>) = {refused}",
    "3 {is_refused("3</a>")}",
    "3 {is_refused("4</b>")}",
  ])
  expect blame(found) == [(4, 1, 2)]
}

test "the next owner of a reaped id is blamed for its own locks" {
  found = clean([
    "1 {locks("3</a>")}",
    "1 exit_group(0) = ?",
    "9 wait4(-1,  <unfinished ...>",
    "8 fork() = 1",
    "1 {locks("3</b>")}",
    "9 <... wait4 resumed>NULL, 0, NULL) = 1",
    each("", "1 exit_group(0) = ?"),
    "3 {is_refused("4</a>")}",
    "3 {is_refused("3</b>")}",
  ])
  expect blame(found) == [(9, 1, 5)]
}

test "a grant past an earlier owner of an id doesn't show that the next one's exit is over" {
  found = clean([
    "1 {fcntl("3</a>", "F_SETLK", "F_WRLCK", 20)}) = 0",
    "1 exit_group(0) = ?",
    "8 fork() = 1",
    "1 {locks("3</a>")}",
    "1 exit_group(0) = ?",
    "2 {fcntl("3</a>", "F_SETLK", "F_WRLCK", 20)}) = 0",
    "3 {is_refused("3</a>")}",
  ])
  expect blame(found) == [(7, 1, 4)]
}
