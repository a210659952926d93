import locks/instants { line_of }
import locks/tenure { Period }
import strace/reader { Reader }
import ./replay
import ./traces { asks, is_refused, locks, waits }

// Returns the grant on that line, which some request must have been blamed on.
fn tenure_from(line: Int, texts: [Str]) -> Tenure {
  var reader = Reader()
  for text in texts { reader.add_line(text) }
  found = replay.run(reader.finish(), keeps_history: true)
  grant = found.blocked
      .flat_map(
        blocked => blocked.explanation.blockers.map(blocker => blocker.conflict.lock.request)
      )
      .first_where(request => request.end_line == line)
    else panic("no such lock is named")
  (found.history else panic("it was asked for")).tenure_of(grant)
}

// Returns the lock that pid 1 takes before these lines.
fn first_lock(later: [Text]) -> Tenure {
  texts = ["1 {locks("3</db>")}"] + later
  tenure_from(1, texts.map(text => text[..]))
}

// These lines begin with the third.
fn loss_in(later: [Text]) -> Instant? { first_lock(["2 {is_refused("3</db>")}"] + later).lost }

fn sets(kind: Str, start: Int = 0, length: Int = 10) -> Text {
  asks("3</db>", "F_SETLK", kind, start, length)
}

const starts_thread = "1 clone(flags=CLONE_FILES|CLONE_THREAD) = 11"

test "a release counts from its start, even if a waiter returns before it does" {
  (call, name) = each(
    (sets("F_UNLCK"), "fcntl"),
    ("close(4</db>", "close"),
    ("close_range(3, 9, 0", "close_range"),
    ("dup2(0</dev/null>, 3</db>", "dup2"),
  )
  expect loss_in([
    "1 {call} <unfinished ...>",
    "2 {locks("3</db>")}",
    "1 <... {name} resumed>) = {if name == "dup2" { 3 } else { 0 }}",
  ]) == start_of(3)
}

test "an exec releases only what it closes" {
  exec = `1 execve("/a", ["a"], 0x7f /* 1 var */) = 0`
  expect loss_in(["1 fcntl(3</db>, F_SETFD, FD_CLOEXEC) = 0", exec]) == start_of(4)
  expect loss_in(["1 fcntl(3</db>, F_SETFD, 0) = 0", exec]) is none
}

test "exit_group releases, however much of the exit the trace shows" {
  expect loss_in(["1 exit_group(0) = ?", each("", "1 +++ exited with 0 +++")]) == start_of(3)
  expect loss_in([
    starts_thread,
    "11 exit_group(0) = ?",
    "1 getpid() = 1",
    "11 +++ exited with 0 +++",
  ]) == start_of(4)
}

test "otherwise a lock lasts until a line shows its process dead" {
  end = each("1 +++ killed by SIGKILL +++", "1 +++ exited with 0 +++", "2 fork() = 1")
  expect loss_in(["2 getpid() = 2", end]).map(line_of) == 4
  expect loss_in(["1 exit(0) = ?", "1 +++ exited with 0 +++"]).map(line_of) == 4
}

test "a grant takes bytes over when it ends" {
  (pid, kind) = each((1, "F_WRLCK"), (1, "F_RDLCK"), (2, "F_RDLCK"))
  expect loss_in(["{pid} {sets(kind)} <unfinished ...>", "{pid} <... fcntl resumed>) = 0"])
    == end_of(4)
}

test "a lock lasts until its last byte goes" {
  unlocks = ["1 {sets("F_UNLCK", 3, 4)}) = 0", "1 {sets("F_WRLCK", 0, 4)}) = 0"]
  expect loss_in(unlocks) is none
  expect loss_in(unlocks + ["1 {sets("F_UNLCK", 7, 0)}) = 0", "1 close(3</db>) = 0"]) == start_of(5)
}

test "a grant in spite of a killed holder ends all of its lock" {
  expect loss_in(["2 {sets("F_WRLCK", 0, 1)}) = 0", "1 +++ killed by SIGKILL +++"]) == end_of(3)
}

test "so does a change of the file's name outside the trace" {
  expect loss_in(["1 {locks("3</other>")}"]) == start_of(3)
}

test "a lock that's taken during a release is lost from that release's start" {
  (release, end) = each(
    ("1 close(4</db> <unfinished ...>", "1 <... close resumed>) = 0"),
    ("1 exit_group(0) = ?", "1 +++ exited with 0 +++"),
    ("1 exit_group(0) = ?", ""),
  )
  tenure = tenure_from(5, [
    starts_thread,
    "11 {waits("3</db>")}",
    "2 {waits("3</db>")}",
    release,
    "11 <... fcntl resumed>) = 0",
    end,
  ])
  expect tenure.taken == end_of(5) and tenure.lost == start_of(4)
}

fn waits_for(start: Int, length: Int) -> Text {
  asks("3</db>", "F_SETLKW", "F_WRLCK", start, length)
}

test "retries are in the way from the first one's start to the last one's end" {
  retry = "2 {is_refused("3</db>")}"
  tenure = first_lock(["1 getpid() = 1", retry, "1 getpid() = 1", retry, "1 close(3</db>) = 0"])
  expect tenure.in_way == Period { from: start_of(3), until: end_of(5) }
}

test "a wait is blocked from when the lock is taken, until the bytes that it wants are gone" {
  tenure = tenure_from(2, [
    "2 {waits_for(5, 20)} <unfinished ...>",
    "1 {locks("3</db>")}",
    "1 {sets("F_UNLCK", 8, 2)}) = 0",
    "1 {sets("F_UNLCK", 4, 4)}) = 0",
    "1 {sets("F_UNLCK", 0, 1)}) = 0",
    "2 <... fcntl resumed>) = 0",
  ])
  expect tenure.in_way == Period { from: end_of(2), until: start_of(4) } and tenure.lost is none
}

test "a wait that ends in any way is blocked no longer" {
  result = each("-1 EINTR (Interrupted)", "?", "-1 ENOLCK (No locks available) <1.000000>")
  tenure =
    first_lock(["2 {waits("3</db>")}", "2 <... fcntl resumed>) = {result}", "1 getpid() = 1"])
  expect tenure.in_way == Period { from: start_of(2), until: end_of(3) }
  expect not tenure.is_still_blocking
}

test "a lock that's only named with perhaps is never in the way" {
  tenure = first_lock([
    "1 close(3</db> <unfinished ...>",
    "2 {waits_for(0, 1)} <detached ...>",
    "1 <... close resumed>) = 0",
  ])
  expect tenure.in_way is none and not tenure.is_still_blocking
}

test "a lock is still blocking if it has a wanted byte when the wait's own trace ends" {
  wait = "2 {waits_for(5, 20)} <unfinished ...>"
  expect first_lock([wait, "1 {sets("F_UNLCK", 6, 4)}) = 0"]).is_still_blocking
  expect first_lock([
    "2 {waits_for(5, 20)} <detached ...>",
    "1 close(3</db>) = 0",
  ]).is_still_blocking

  last_line = each(
    "1 {sets("F_UNLCK", 5, 5)}) = 0",
    "1 {sets("F_RDLCK", 5, 5)}) = 0",
    "1 exit_group(0) = ?",
    "1 +++ killed by SIGKILL +++",
  )
  expect not first_lock([wait, last_line]).is_still_blocking
}
