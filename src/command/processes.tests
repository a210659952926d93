// Threads, the list of them that --threads gives, and the ends of processes.
import server/scenarios
import strace/traces { fcntl, refused }
import ./runs { expect_report }

test "the threads of an attached process share its locks" with scenarios {
  expect_report(
    [
      "101 {fcntl("3</db>", "F_SETLK", "F_WRLCK", 0, 100)}) = 0",
      "102 {fcntl("3</db>", "F_SETLK", "F_UNLCK", 0, 50)}) = 0",
      "300 {fcntl("3</db>", "F_SETLK", "F_WRLCK", 40, 20)}) = {refused}",
    ],
    """
      line 3: pid 300 asked for a write lock on bytes 40-59 of /db
        refused
        blocked on bytes 50-59 by pid 100, with a write lock on bytes 50-99 taken on line 1

      Held when the trace ends:
        /db: pid 100 has a write lock on bytes 50-99 taken on line 1
      """,
    threads: "    PID     TID\n    100     100\n    100     101\n    100     102\n    300     300\n",
  )
}

test "a listed thread can release a lock that another took before it exited" with scenarios {
  expect_report(
    [
      "101 {fcntl("3</db>", "F_SETLK", "F_WRLCK", 0, 10)}) = 0",
      "102 {fcntl("3</db>", "F_SETLK", "F_WRLCK", 5, 10)}) = 0",
      "101 exit(0) = ?",
      "101 +++ exited with 0 +++",
      "200 {fcntl("3</db>", "F_SETLKW", "F_RDLCK", 0, 0)} <unfinished ...>",
      "100 close(4</db>) = 0",
      "200 <... fcntl resumed>) = 0",
    ],
    """
      line 5: pid 200 asked for a read lock on bytes 0-end of /db
        waited, and was granted on line 7
        blocked on bytes 0-4 by pid 100, with a write lock on bytes 0-4 taken on line 1
        blocked on bytes 5-14 by pid 100, with a write lock on bytes 5-14 taken on line 2

      Held when the trace ends:
        /db: pid 200 has a read lock on bytes 0-end taken on line 7 (asked for on line 5)
      """,
    threads: "100 101\n\n100 102\n100 101\n",
  )
}

test "the trace is believed about a listed id that it ends or starts" with scenarios {
  expect_report(
    [
      "101 {fcntl("3</db>", "F_SETLK", "F_WRLCK", 0, 10)}) = 0",
      "101 exit(0) = ?",
      "101 +++ exited with 0 +++",
      "200 clone(child_stack=NULL, flags=CLONE_CHILD_SETTID|SIGCHLD, child_tidptr=0x7f10) = 101",
      "101 {fcntl("3</db>", "F_SETLK", "F_WRLCK", 5, 1)}) = {refused}",
      "100 getpid() = 100",
      "100 +++ killed by SIGKILL +++",
      "101 {fcntl("3</db>", "F_SETLK", "F_WRLCK", 5, 1)}) = 0",
    ],
    """
      line 5: pid 101 asked for a write lock on byte 5 of /db
        refused
        blocked on byte 5 by pid 100, with a write lock on bytes 0-9 taken on line 1

      Held when the trace ends:
        /db: pid 101 has a write lock on byte 5 taken on line 8
      """,
    threads: "100 100\n100 101\n100 102\n200 200\n",
  )
}

fn forks(child: Int) -> Text {
  "50 clone(child_stack=NULL, flags=CLONE_CHILD_SETTID|SIGCHLD, child_tidptr=0x7f10) = {child}"
}

const exited = `[{WIFEXITED(s) && WEXITSTATUS(s) == 0}]`

test "with -qq, children that have been reaped aren't blamed" with scenarios {
  children = [101, 102, 103, 104]
  info = `{si_signo=SIGCHLD, si_code=CLD_EXITED, si_pid=102, si_uid=0, si_status=0, si_utime=0}`
  trace = children.map(forks)
    + children.map(pid => "{pid} {fcntl("3</db>", "F_SETLK", "F_RDLCK", 0, 10)}) = 0")
    + children.map(pid => "{pid} exit_group(0) = ?")
    + [
      "50 wait4(-1, {exited}, 0, NULL) = 101",
      "50 waitid(P_PID, 102, {info}, WEXITED, NULL) = 0",
      "50 wait4(103, NULL, WNOHANG, NULL) = 103",
      "50 wait4(104, 0x7ffd10, WNOHANG, NULL) = 0",
      "50 {fcntl("3</db>", "F_SETLK", "F_WRLCK", 0, 10)}) = {refused}",
    ]
  expect_report(trace, """
    line 17: pid 50 asked for a write lock on bytes 0-9 of /db
      refused
      perhaps blocked on bytes 0-9 by pid 104, with a read lock on bytes 0-9 taken on line 8
    """)
}

test "a child is still blamed if it's only stopped, or if the wait for it hasn't returned"
    with scenarios {
  expect_report(
    [
      forks(101),
      "101 {fcntl("3</db>", "F_SETLK", "F_WRLCK", 0, 10)}) = 0",
      `101 --- SIGSTOP {si_signo=SIGSTOP, si_code=SI_USER, si_pid=7, si_uid=0} ---`,
      "101 --- stopped by SIGSTOP ---",
      `50 wait4(-1, [{WIFSTOPPED(s) && WSTOPSIG(s) == SIGSTOP}], WSTOPPED, NULL) = 101`,
      "50 {fcntl("3</db>", "F_SETLK", "F_RDLCK", 0, 1)}) = {refused}",
      `101 --- SIGCONT {si_signo=SIGCONT, si_code=SI_USER, si_pid=7, si_uid=0} ---`,
      "101 exit_group(0) = ?",
      "50 wait4(-1,  <unfinished ...>",
      "300 {fcntl("3</db>", "F_SETLK", "F_RDLCK", 1, 1)}) = {refused}",
      "50 <... wait4 resumed>{exited}, WSTOPPED, NULL) = 101",
      "300 {fcntl("3</db>", "F_SETLK", "F_RDLCK", 2, 1)}) = {refused}",
    ],
    """
      line 6: pid 50 asked for a read lock on byte 0 of /db
        refused
        blocked on byte 0 by pid 101, with a write lock on bytes 0-9 taken on line 2

      line 10: pid 300 asked for a read lock on byte 1 of /db
        refused
        perhaps blocked on byte 1 by pid 101, with a write lock on bytes 0-9 taken on line 2

      line 12: pid 300 asked for a read lock on byte 2 of /db
        refused
        the trace doesn't show who stood in the way
      """,
  )
}

test "on standard error, the first process gets its pid late, and its exec closes one file"
    with scenarios {
  expect_report(
    [
      `openat(AT_FDCWD, "/a", O_RDWR|O_CLOEXEC) = 3`,
      `openat(AT_FDCWD, "/b", O_RDWR) = 4`,
      "{fcntl("3", "F_SETLK", "F_WRLCK", 0, 0)}) = 0",
      "{fcntl("4", "F_SETLK", "F_WRLCK", 0, 0)}) = 0",
      "clone(child_stack=NULL, flags=SIGCHLDstrace: Process 200 attached",
      ", child_tidptr=0x7f10) = 200",
      `[pid   100] execve("/bin/app", ["app"], 0x7ffd /* 3 vars */) = 0`,
      "[pid   200] {fcntl("3", "F_SETLK", "F_WRLCK", 0, 1)}) = 0",
      "[pid   200] {fcntl("4", "F_SETLK", "F_WRLCK", 0, 1)}) = {refused}",
    ],
    """
      line 9: pid 200 asked for a write lock on byte 0 of /b
        refused
        blocked on byte 0 by pid 100, with a write lock on bytes 0-end taken on line 4

      Held when the trace ends:
        /a: pid 200 has a write lock on byte 0 taken on line 8
        /b: pid 100 has a write lock on bytes 0-end taken on line 4
      """,
  )
}
