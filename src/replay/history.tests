import locks/instants { line_of }
import locks/tenure { Period }
import strace/traces { fcntl, is_refused, locks, read_trace, waits }
import ./replay

// Returns the grant on that line, which some request must have been blamed on.
fn grant_from(line: Int, texts: [Text]) -> (History, Request) {
  found = replay.run(read_trace(texts), keeps_history: true)
  grant = found.blocked
      .flat_map(
        blocked => blocked.explanation.blockers.map(blocker => blocker.conflict.lock.request)
      )
      .first_where(request => request.end_line == line)
    else panic("no such lock is named")
  (found.history else panic("it was asked for"), grant)
}

fn tenure_from(line: Int, texts: [Text]) -> Tenure {
  (kept, grant) = grant_from(line, texts)
  kept.tenure_of(grant)
}

// Returns the lock that pid 1 takes before these lines.
fn first_lock(later: [Text]) -> Tenure { tenure_from(1, ["1 {locks("3</db>")}"] + later) }

// These lines begin with the third.
fn loss_in(later: [Text]) -> Instant? { first_lock(["2 {is_refused("3</db>")}"] + later).lost }

fn sets(kind: Str, start: Int = 0, length: Int = 10) -> Text {
  fcntl("3</db>", "F_SETLK", kind, start, length)
}

const starts_thread = "1 clone(flags=CLONE_FILES|CLONE_THREAD) = 11"

test "a release counts from its start, even if a waiter returns before it does" {
  (call, name) = each(
    (sets("F_UNLCK"), "fcntl"),
    ("close(4</db>", "close"),
    ("close_range(3, 9, 0", "close_range"),
    ("dup2(0</dev/null>, 3</db>", "dup2"),
  )
  expect loss_in([
    "1 {call} <unfinished ...>",
    "2 {locks("3</db>")}",
    "1 <... {name} resumed>) = {if name == "dup2" { 3 } else { 0 }}",
  ]) == start_of(3)
}

test "an exec releases only what it closes" {
  exec = `1 execve("/a", ["a"], 0x7f /* 1 var */) = 0`
  expect loss_in(["1 fcntl(3</db>, F_SETFD, FD_CLOEXEC) = 0", exec]) == start_of(4)
  expect loss_in(["1 fcntl(3</db>, F_SETFD, 0) = 0", exec]) is none
}

test "exit_group releases, however much of the exit the trace shows" {
  expect loss_in(["1 exit_group(0) = ?", each("", "1 +++ exited with 0 +++")]) == start_of(3)
  expect loss_in([
    starts_thread,
    "11 exit_group(0) = ?",
    "1 getpid() = 1",
    "11 +++ exited with 0 +++",
  ]) == start_of(4)
}

test "without exit_group, a lock lasts until a line shows its process dead" {
  end = each("1 +++ killed by SIGKILL +++", "1 +++ exited with 0 +++", "2 fork() = 1")
  expect loss_in(["2 getpid() = 2", end]).map(line_of) == 4
  expect loss_in(["1 exit(0) = ?", "1 +++ exited with 0 +++"]).map(line_of) == 4
}

test "a grant takes bytes over when it ends" {
  (pid, kind) = each((1, "F_WRLCK"), (1, "F_RDLCK"), (2, "F_RDLCK"))
  expect loss_in(["{pid} {sets(kind)} <unfinished ...>", "{pid} <... fcntl resumed>) = 0"])
    == end_of(4)
}

test "a lock lasts until its last byte goes" {
  unlocks = ["1 {sets("F_UNLCK", 3, 4)}) = 0", "1 {sets("F_WRLCK", 0, 4)}) = 0"]
  expect loss_in(unlocks) is none
  expect loss_in(unlocks + ["1 {sets("F_UNLCK", 7, 0)}) = 0", "1 close(3</db>) = 0"]) == start_of(5)
}

test "a grant in spite of a killed holder ends all of its lock" {
  expect loss_in(["2 {sets("F_WRLCK", 0, 1)}) = 0", "1 +++ killed by SIGKILL +++"]) == end_of(3)
}

test "a change of the file's name outside the trace ends all of a lock" {
  expect loss_in(["1 {locks("3</other>")}"]) == start_of(3)
}

test "a lock that's taken during a release is lost from that release's start" {
  (release, end) = each(
    ("1 close(4</db> <unfinished ...>", "1 <... close resumed>) = 0"),
    ("1 exit_group(0) = ?", "1 +++ exited with 0 +++"),
    ("1 exit_group(0) = ?", ""),
  )
  tenure = tenure_from(5, [
    starts_thread,
    "11 {waits("3</db>")}",
    "2 {waits("3</db>")}",
    release,
    "11 <... fcntl resumed>) = 0",
    end,
  ])
  expect tenure.taken == end_of(5) and tenure.lost == start_of(4)
}

fn waits_for(start: Int, length: Int) -> Text {
  fcntl("3</db>", "F_SETLKW", "F_WRLCK", start, length)
}

test "retries are in the way from the first one's start to the last one's end" {
  retry = "2 {is_refused("3</db>")}"
  tenure = first_lock(["1 getpid() = 1", retry, "1 getpid() = 1", retry, "1 close(3</db>) = 0"])
  expect tenure.in_way == Period { from: start_of(3), until: end_of(5) }
}

test "a wait is blocked from when the lock is taken, until the bytes that it wants are gone" {
  tenure = tenure_from(2, [
    "2 {waits_for(5, 20)} <unfinished ...>",
    "1 {locks("3</db>")}",
    "1 {sets("F_UNLCK", 8, 2)}) = 0",
    "1 {sets("F_UNLCK", 4, 4)}) = 0",
    "1 {sets("F_UNLCK", 0, 1)}) = 0",
    "2 <... fcntl resumed>) = 0",
  ])
  expect tenure.in_way == Period { from: end_of(2), until: start_of(4) } and tenure.lost is none
}

test "a wait that ends in any way is blocked no longer" {
  result = each("-1 EINTR (Interrupted)", "?", "-1 ENOLCK (No locks available) <1.000000>")
  tenure =
    first_lock(["2 {waits("3</db>")}", "2 <... fcntl resumed>) = {result}", "1 getpid() = 1"])
  expect tenure.in_way == Period { from: start_of(2), until: end_of(3) }
  expect not tenure.is_still_blocking
}

test "a lock that's only named with perhaps is never in the way" {
  tenure = first_lock([
    "1 close(3</db> <unfinished ...>",
    "2 {waits_for(0, 1)} <detached ...>",
    "1 <... close resumed>) = 0",
  ])
  expect tenure.in_way is none and not tenure.is_still_blocking
}

test "a lock is still blocking if it has a wanted byte when the wait's own trace ends" {
  wait = "2 {waits_for(5, 20)} <unfinished ...>"
  expect first_lock([wait, "1 {sets("F_UNLCK", 6, 4)}) = 0"]).is_still_blocking
  expect first_lock([
    "2 {waits_for(5, 20)} <detached ...>",
    "1 close(3</db>) = 0",
  ]).is_still_blocking

  last_line = each(
    "1 {sets("F_UNLCK", 5, 5)}) = 0",
    "1 {sets("F_RDLCK", 5, 5)}) = 0",
    "1 exit_group(0) = ?",
    "1 +++ killed by SIGKILL +++",
  )
  expect not first_lock([wait, last_line]).is_still_blocking
}

// Returns the command of a lock that the thread takes after these lines. Its later exec has no say.
fn command_after(earlier: [Text], thread: Int) -> Text? {
  texts = earlier
    + ["{thread} {locks("3</db>")}", "9 {is_refused("3</db>")}", runs(thread, `["too late"]`)]
  (kept, grant) = grant_from(earlier.size + 1, texts)
  kept.command_of(grant)
}

fn runs(thread: Int, list: Str, result: Str = "0") -> Text {
  "{thread} execve(\"/bin/a\", {list}, 0x7ffd /* 3 vars */) = {result}"
}

test "a command is the list as strace printed it" {
  list = each(`["a", "-n", "3"]`, `["a\", <b>) = 0", "long"..., ...]`, "[]", "NULL")
  expect command_after([runs(1, list)], 1) == list
  expect command_after([`1 execveat(4</bin>, "a", ` + "{list}, NULL, 0) = 0"], 1) == list
}

test "a command comes from the latest exec that succeeded, if there's one" {
  failed = runs(1, `["c"]`, "-1 ENOENT (No such file or directory)")
  expect command_after([runs(1, `["a"]`), runs(1, `["b"]`), failed], 1) == `["b"]`
  expect command_after([failed, runs(2, `["b"]`)], 1) is none
}

test "children and threads have the command that their process had" {
  family = [runs(1, `["a"]`), "1 fork() = 2", runs(1, `["b"]`), "2 fork() = 3", starts_thread]
  expect command_after(family, 3) == `["a"]`
  expect command_after(family, 11) == `["b"]`
}

test "an exec by a later thread is its process's" {
  texts: List<Text> = [
    starts_thread,
    `11 execve("/bin/a", ["a"], 0x7ffd /* 3 vars */ <unfinished ...>`,
    "1 +++ superseded by execve in pid 11 +++",
    "1 <... execve resumed>) = 0",
  ]
  expect command_after(texts, 1) == `["a"]`
}

test "a command doesn't pass to the next process with that id" {
  expect command_after([runs(1, `["a"]`), each("1 +++ exited with 0 +++", "2 fork() = 1")], 1)
    is none
}
