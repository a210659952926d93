import strace/traces { is_refused, locks }
import ./replays { blame, clean, holders, opens, reasons, replayed }

const execs = `execve("/bin/app", ["app"], 0x7ffd /* 4 vars */) = 0`

// Whether a process that has locked descriptor 3 still has the lock after these calls.
fn keeps_lock(calls: [Text]) -> Bool { not clean([opens, locks("3")] + calls).held.is_empty() }

test "a duplicate stands for the same file" {
  duplicate = each("dup(3) = 4", "dup2(3, 4) = 4", "dup3(3, 4, 0) = 4", "fcntl(3, F_DUPFD, 4) = 4")
  expect keeps_lock([duplicate])
  expect not keeps_lock([duplicate, "close(4) = 0"])
}

test "dup2 closes its target, unless that's its source or it fails" {
  expect not keeps_lock(["dup2(0, 3) = 3"])
  expect keeps_lock([each("dup2(3, 3) = 3", "dup2(9, 3) = -1 EBADF (Bad file descriptor)")])
}

test "close_range closes both its ends" {
  expect not keeps_lock([each("close_range(3, 3, 0) = 0", "close_range(0, ~0U, 0) = 0")])
  expect keeps_lock([each("close_range(4, 4294967295, 0) = 0", "close_range(0, 2, 0) = 0")])
}

test "closing a descriptor that's only a path releases nothing" {
  expect keeps_lock([`open("/a", O_RDONLY|O_PATH) = 4`, "close(4) = 0"])
}

test "an exec releases a lock only if it closes a descriptor of the file" {
  marks = each(
    `openat(AT_FDCWD, "/a", O_RDONLY|O_CLOEXEC) = 4`,
    `openat2(AT_FDCWD, "/a", {flags=O_RDONLY|O_CLOEXEC, resolve=0}, 24) = 4`,
    "dup3(3, 4, O_CLOEXEC) = 4",
    "fcntl(3, F_DUPFD_CLOEXEC, 0) = 4",
    "fcntl(3, F_SETFD, FD_CLOEXEC) = 0",
    "ioctl(3, FIOCLEX) = 0",
    "close_range(3, 9, CLOSE_RANGE_CLOEXEC) = 0",
  )
  expect keeps_lock([execs])
  expect keeps_lock([marks, `execve("/x", [], NULL) = -1 ENOENT (No such file or directory)`])
  expect not keeps_lock([marks, execs])
}

test "the mark for closing on exec can be taken off" {
  clears = each("fcntl(3, F_SETFD, 0) = 0", "ioctl(3, FIONCLEX) = 0")
  expect keeps_lock(["ioctl(3, FIOCLEX) = 0", clears, execs])
}

test "an exec is listed if the trace doesn't show whether it released a lock" {
  found = replayed([locks("3</a>"), execs])
  expect reasons(found) == [(2, :uncertain_exec)]
  expect found.held.size == 1
}

test "a thread that runs an exec takes over its process" {
  found = clean([
    "1 {opens}",
    `1 open("/b", O_RDWR|O_CLOEXEC) = 4`,
    "1 {locks("3")}",
    "1 {locks("4")}",
    "1 clone(flags=CLONE_FILES|CLONE_THREAD) = 2",
    each("1 pause( <unfinished ...>", "1 exit(0) = ?"),
    `2 execve("/bin/app", [], NULL <pid changed to 1 ...>`,
    "1 +++ superseded by execve in pid 2 +++",
    "1 <... execve resumed>) = 0",
    "3 {is_refused("3</a>")}",
    "3 {locks("4</b>")}",
    "1 +++ exited with 0 +++",
  ])
  expect blame(found) == [(10, 1, 3)]
  expect holders(found) == [3]
}

test "a number can be given out again before its close returns" {
  found = clean([
    "1 clone(flags=CLONE_FILES|CLONE_THREAD) = 2",
    "1 {opens}",
    "1 close(3 <unfinished ...>",
    `2 open("/b", O_RDWR) = 3`,
    "1 <... close resumed>) = 0",
    "2 {locks("3")}",
  ])
  expect found.held.map(held => held.file) == ["/b"]
}

test "a first thread that has exited comes back with an exec, even if it began with no id" {
  found = clean([
    opens,
    locks("3"),
    "clone(flags=CLONE_FILES|CLONE_THREAD) = 2",
    "[pid 1] exit(0) = ?",
    `[pid 2] execve("/bin/app", [], NULL <pid changed to 1 ...>`,
    "[pid 1] +++ superseded by execve in pid 2 +++",
    "[pid 1] <... execve resumed>) = 0",
  ])
  expect holders(found) == [1]
}
