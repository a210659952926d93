import strace/traces { fcntl, is_refused, locks, waits }
import ./replays { blame, clean, clones_thread, holders, opens, reasons, replayed }

test "a refusal is blamed on the holder of the same file" {
  found = clean([
    `1 open("/a", O_RDWR) = 3`,
    "1 {locks("3")}",
    "2 {locks("3</b>")}",
    "3 {is_refused("7</a>")}",
  ])
  expect blame(found) == [(4, 1, 2)]
  expect holders(found) == [1, 2]
}

test "closing any descriptor of a file releases its locks, and no others" {
  found = clean(["1 {locks("3</a>")}", "1 {locks("4</b>")}", "1 close(5</a>) = 0"])
  expect found.held.map(held => held.file) == ["/b"]
}

test "a lock that was waited for is taken on the line where the call returns" {
  found = clean([
    "1 {locks("3</a>")}",
    "2 {waits("3</a>")}",
    "1 {fcntl("3</a>", "F_SETLK", "F_UNLCK")} <unfinished ...>",
    "2 <... fcntl resumed>) = 0",
    "1 <... fcntl resumed>) = 0",
    "1 {is_refused("3</a>")}",
  ])
  expect blame(found) == [(2, 1, 1), (6, 2, 4)]
}

test "an interrupted request is never held" {
  found = clean([
    "1 {locks("3</a>")}",
    "2 {waits("3</a>")}",
    "1 close(3</a>) = 0",
    "2 <... fcntl resumed>) = {each("? ERESTARTSYS (x)", "-1 EINTR (x)", "?")}",
    "3 {is_refused("3</a>")}",
  ])
  expect blame(found) == [(2, 1, 1)]
  expect holders(found) == []
}

test "a grant that the trace can't account for is reported, and believed" {
  found = replayed(["1 {locks("3</a>")}", "2 {locks("3</a>")}"])
  expect found.contradictions.map(each => each.request.start_line) == [2]
  expect holders(found) == [2]
}

test "a lock call that can't be placed is listed" {
  found = replayed(["1 {locks("3")}", "1 {fcntl("4</a>", "F_SETLK", "F_WRLCK", 5, -6)}) = 0"])
  expect reasons(found) == [(1, :unknown_descriptor), (2, :impossible_range)]
  expect holders(found) == []
}

test "a child has its parent's descriptors, and none of its locks" {
  fork = each(
    "fork() = 2",
    "clone(child_stack=NULL, flags=CLONE_CHILD_SETTID|SIGCHLD, child_tidptr=0x7f) = 2<app>",
    "vfork() = 77 /* 2 in strace's PID NS */",
  )
  found =
    clean(["1 {opens}", "1 {locks("3")}", "1 {fork}", "2 {is_refused("3")}", "2 close(3) = 0"])
  expect blame(found) == [(4, 1, 2)]
  expect holders(found) == [1]
}

test "a child can run before its parent's fork returns" {
  found = clean([
    "1 {opens}",
    "1 vfork( <unfinished ...>",
    "2 {locks("3")}",
    "1 <... vfork resumed>) = 2",
  ])
  expect holders(found) == [2]
}

test "a thread's locks are its process's, and outlive it" {
  found = clean([
    "1 {clones_thread}",
    "1 {opens}",
    "1 {locks("3")}",
    "2 {locks("3")}",
    "2 exit(0) = ?",
    "2 +++ exited with 0 +++",
    "3 {is_refused("3</a>")}",
  ])
  expect blame(found) == [(7, 1, 4)]
}

test "a clone that's neither a thread nor a process is listed" {
  found = replayed(["1 clone(flags=CLONE_FILES|SIGCHLD) = 2", "1 clone(flags=0x1200000|17) = 3"])
  expect reasons(found)
    == [(1, :unread(:odd_sharing("clone"))), (2, :unread(:unreadable_arguments("clone")))]
}

test "a wait whose descriptor another thread closes is still explained" {
  found = clean([
    "3 {locks("3</a>")}",
    "1 {clones_thread}",
    "1 {waits("3</a>")}",
    "2 close(3</a>) = 0",
    "3 close(3</a>) = 0",
    "1 <... fcntl resumed>) = -1 EBADF (Bad file descriptor)",
  ])
  expect blame(found) == [(3, 3, 1)] and holders(found) == []
}

test "a call that stalls behind a lock is explained, however it ends" (number: u8, seconds: u16) {
  errors = ["EBADF", "ENOLCK", "EIO", "ESTALE", "ENOMEM", "EINTR", "EDEADLK", "ERRNO_{number}"]
  result = each(["0", "?", "? ERESTARTSYS (x)"] + errors.map(error => "-1 {error} (x)"))
  found = clean([
    "1 {locks("3</a>")}",
    "2 {waits("3</a>")}",
    "1 close(3</a>) = 0",
    "2 <... fcntl resumed>) = {result} <{1 + Int(seconds)}.000100>",
  ])
  expect blame(found) == [(2, 1, 1)]
  expect holders(found) == if result == "0" { [2] } else { [] }
}

test "a call that fails at once is blamed on nobody" {
  found = clean([
    "1 {locks("3</a>")}",
    "2 {waits(each("3</a>", "4"))}",
    "1 getpid() = 1",
    "2 <... fcntl resumed>) = -1 {each("EBADF", "ENOLCK")} (x){each("", " <0.000100>")}",
  ])
  expect found.blocked.is_empty() and found.failures.size == 1
}

test "a holder that's unlocking part of a lock is still blamed for sure on the rest" {
  found = clean([
    "1 {locks("3</a>")}",
    "1 {fcntl("3</a>", "F_SETLK", "F_UNLCK", 0, 1)} <unfinished ...>",
    "2 {waits("3</a>")}",
    "1 <... fcntl resumed>) = 0",
  ])
  blockers = found.blocked[0].explanation.blockers
  expect blockers.map(
    each => (each.conflict.overlap.first, each.conflict.overlap.last, each.is_sure)
  ) == [(1, 9, true), (0, 0, false)]
}

test "unlocking part of a lock doesn't account for a grant of the rest" {
  found = replayed([
    "1 {locks("3</a>")}",
    "1 {fcntl("3</a>", "F_SETLK", "F_UNLCK", 0, 1)} <unfinished ...>",
    "2 {locks("3</a>")}",
    "1 <... fcntl resumed>) = 0",
  ])
  expect found.contradictions.map(each => (each.conflict.overlap.first, each.conflict.overlap.last))
    == [(1, 9)]
}

test "a lock is listed if another thread's close may have come before it or after" {
  found = replayed([
    "1 {clones_thread}",
    "1 close(4</a> <unfinished ...>",
    "2 {locks("3</a>")}",
    "1 <... close resumed>) = 0",
  ])
  expect found.listings.map(listing => listing.line) == [3]
}

test "a lock isn't listed for a close that returned while it was blocked, or for an exit" {
  found = clean([
    "3 {locks("3</a>")}",
    "1 {clones_thread}",
    "2 {waits("3</a>")}",
    "1 close(4</a>) = 0",
    "3 close(3</a>) = 0",
    "1 exit_group(0 <unfinished ...>",
    "2 <... fcntl resumed>) = 0",
    "1 <... exit_group resumed>) = ?",
  ])
  expect blame(found) == [(3, 3, 1)]
}
