// These tests run the real main on a simulated machine.
import report/printed
import server/scenarios { CommandResult, run_command }

fn expect_report(
  trace: [Str],
  report: Str,
  exit_code: u8 = 0,
  threads: Str = "",
  options: Str = "",
) {
  input = trace.join("\n")
  arguments = if threads.is_empty() { "{options}" } else { "--threads threads {options}" }
  scenarios.run(main, autostart: false, files: [("threads", threads)], () => {
    expect run_command(arguments, input: input) == CommandResult { exit_code, stdout: "{report}\n" }
  })
}

const refused = "-1 EAGAIN (Resource temporarily unavailable)"

fn call(command: Str, kind: Str, start: Int, length: Int, file: Str = "/db") -> Text {
  "fcntl(3<{file}>, {command}, \{l_type={kind}, l_whence=SEEK_SET, l_start={start}, l_len={length}}"
}

test "a refusal names each holder, overlap and line" with scenarios {
  expect_report(
    [
      "1 {call("F_SETLK", "F_WRLCK", 0, 100)}) = 0",
      "2 {call("F_SETLK", "F_RDLCK", 149, 0)}) = 0",
      "1 {call("F_SETLK", "F_UNLCK", 60, 10)}) = 0",
      "3 {call("F_SETLK", "F_WRLCK", 50, 100)}) = -1 EAGAIN (Resource temporarily unavailable)",
    ],
    """
      line 4: pid 3 asked for a write lock on bytes 50-149 of /db
        refused
        blocked on bytes 50-59 by pid 1, with a write lock on bytes 0-59 taken on line 1
        blocked on bytes 70-99 by pid 1, with a write lock on bytes 70-99 taken on line 1
        blocked on byte 149 by pid 2, with a read lock on bytes 149-end taken on line 2

      Held when the trace ends:
        /db: pid 1 has a write lock on bytes 0-59 taken on line 1
        /db: pid 1 has a write lock on bytes 70-99 taken on line 1
        /db: pid 2 has a read lock on bytes 149-end taken on line 2
      """,
  )
}

test "each way that a wait can end" with scenarios {
  wait = call("F_SETLKW", "F_WRLCK", 0, 1)
  expect_report(
    [
      "1 {wait}) = 0",
      "2 {wait}) = ? ERESTARTSYS (To be restarted if SA_RESTART is set) <0.250000>",
      "3 {wait}) = -1 EDEADLK (Resource deadlock avoided)",
      "4 {wait}) = ?",
      "1 close(3</db> <unfinished ...>",
      "2 {wait} <unfinished ...>",
      "1 <... close resumed>) = 0",
      "2 <... fcntl resumed>) = 0",
      "3 {wait} <unfinished ...>",
    ],
    """
      line 2: pid 2 asked for a write lock on byte 0 of /db
        waited 250ms until a signal interrupted it on line 2, and was never granted
        blocked on byte 0 by pid 1, with a write lock on byte 0 taken on line 1

      line 3: pid 3 asked for a write lock on byte 0 of /db
        refused, since waiting would have been a deadlock
        blocked on byte 0 by pid 1, with a write lock on byte 0 taken on line 1

      line 4: pid 4 asked for a write lock on byte 0 of /db
        waited until it was killed on line 4, and was never granted
        blocked on byte 0 by pid 1, with a write lock on byte 0 taken on line 1

      line 6: pid 2 asked for a write lock on byte 0 of /db
        may have waited, and was granted on line 8
        perhaps blocked on byte 0 by pid 1, with a write lock on byte 0 taken on line 1

      line 9: pid 3 asked for a write lock on byte 0 of /db
        was still waiting when its trace ended on line 9
        blocked on byte 0 by pid 2, with a write lock on byte 0 taken on line 8 (asked for on line 6)

      Held when the trace ends:
        /db: pid 2 has a write lock on byte 0 taken on line 8 (asked for on line 6)
      """,
  )
}

test "a holder that wasn't traced isn't made up" with scenarios {
  expect_report(["{call("F_SETLKW", "F_RDLCK", 0, 0)}) = 0 <4.500000>", "close(3</db>) = 0"], """
    line 1: the traced process asked for a read lock on bytes 0-end of /db
      waited 4.5s, and was granted on line 1
      the trace doesn't show who stood in the way
    """)
}

test "what isn't understood is listed, and the exit code says so" with scenarios {
  expect_report(
    [
      "1 flock(3</db>, LOCK_EX) = 0",
      "a line from a log",
      "1 flock(3</db>, LOCK_UN) = 0",
      "1 {call("F_SETLK", "F_WRLCK", 0, 1)}) = -1 ENOLCK (No locks available)",
      "1 {call("F_SETLK", "F_WRLCK", 0, 1)}) = 0",
      "2 {call("F_SETLK", "F_WRLCK", 0, 1)}) = 0",
      "2 close(3</db>) = 0",
    ],
    """
      Found no lock request that was refused or had to wait.

      Lock calls that failed, but not because of another lock:
        line 4: ENOLCK

      Releases missing from the trace:
        line 6: pid 2 was granted byte 0 of /db, though pid 1 had a write lock on byte 0 taken on line 5

      Not understood:
        flock, whose locks belong to an open file and not to a process: lines 1, 3
        text that isn't strace's: line 2
      """,
    exit_code: 1,
  )
}

test "the threads of an attached process share its locks" with scenarios {
  expect_report(
    [
      "101 {call("F_SETLK", "F_WRLCK", 0, 100)}) = 0",
      "102 {call("F_SETLK", "F_UNLCK", 0, 50)}) = 0",
      "300 {call("F_SETLK", "F_WRLCK", 40, 20)}) = {refused}",
    ],
    """
      line 3: pid 300 asked for a write lock on bytes 40-59 of /db
        refused
        blocked on bytes 50-59 by pid 100, with a write lock on bytes 50-99 taken on line 1

      Held when the trace ends:
        /db: pid 100 has a write lock on bytes 50-99 taken on line 1
      """,
    threads: "    PID     TID\n    100     100\n    100     101\n    100     102\n    300     300\n",
  )
}

test "any of them can release a lock that another took before it exited" with scenarios {
  expect_report(
    [
      "101 {call("F_SETLK", "F_WRLCK", 0, 10)}) = 0",
      "102 {call("F_SETLK", "F_WRLCK", 5, 10)}) = 0",
      "101 exit(0) = ?",
      "101 +++ exited with 0 +++",
      "200 {call("F_SETLKW", "F_RDLCK", 0, 0)} <unfinished ...>",
      "100 close(4</db>) = 0",
      "200 <... fcntl resumed>) = 0",
    ],
    """
      line 5: pid 200 asked for a read lock on bytes 0-end of /db
        waited, and was granted on line 7
        blocked on bytes 0-4 by pid 100, with a write lock on bytes 0-4 taken on line 1
        blocked on bytes 5-14 by pid 100, with a write lock on bytes 5-14 taken on line 2

      Held when the trace ends:
        /db: pid 200 has a read lock on bytes 0-end taken on line 7 (asked for on line 5)
      """,
    threads: "100 101\n\n100 102\n100 101\n",
  )
}

test "the trace is believed about a listed id that it ends or starts" with scenarios {
  expect_report(
    [
      "101 {call("F_SETLK", "F_WRLCK", 0, 10)}) = 0",
      "101 exit(0) = ?",
      "101 +++ exited with 0 +++",
      "200 clone(child_stack=NULL, flags=CLONE_CHILD_SETTID|SIGCHLD, child_tidptr=0x7f10) = 101",
      "101 {call("F_SETLK", "F_WRLCK", 5, 1)}) = {refused}",
      "100 getpid() = 100",
      "100 +++ killed by SIGKILL +++",
      "101 {call("F_SETLK", "F_WRLCK", 5, 1)}) = 0",
    ],
    """
      line 5: pid 101 asked for a write lock on byte 5 of /db
        refused
        blocked on byte 5 by pid 100, with a write lock on bytes 0-9 taken on line 1

      Held when the trace ends:
        /db: pid 101 has a write lock on byte 5 taken on line 8
      """,
    threads: "100 100\n100 101\n100 102\n200 200\n",
  )
}

test "a list of threads that's wrong or missing gives no report" with scenarios {
  files: List<(Str, [u8])> = [("twice", "PID TID\n100 101\n200 101\nx\n"), ("odd", "100 101 102")]
  (name, message) = each(
    ("twice", "--threads: line 3: a thread can't be in two processes"),
    ("odd", "--threads: line 1: expected a process's id and then a thread's id"),
    ("x", `"x": no such file or folder`),
  )
  scenarios.run(main, autostart: false, files: files, () => {
    expect run_command("--threads {name}", input: "101 {call("F_SETLK", "F_WRLCK", 0, 10)}) = 0")
      == CommandResult { exit_code: 2, stderr: "whylock: {message}\n" }
  })
}

test "removing what may be a symbolic link to a locked file is listed" with scenarios {
  expect_report(
    [
      `100 openat(AT_FDCWD</>, "/app/jobs.db", O_RDWR) = 3</data/jobs.db>`,
      "100 {call("F_SETLK", "F_WRLCK", 0, 100, "/data/jobs.db")}) = 0",
      `200 unlink("/app/jobs.db") = 0`,
      `200 openat(AT_FDCWD</>, "/data/jobs.db", O_RDWR|O_CREAT, 0644) = 3</data/jobs.db>`,
      "200 {call("F_SETLK", "F_WRLCK", 0, 10, "/data/jobs.db")}) = {refused}",
    ],
    """
      line 5: pid 200 asked for a write lock on bytes 0-9 of /data/jobs.db
        refused
        the trace doesn't show who stood in the way

      Held when the trace ends:
        /data/jobs.db (deleted): pid 100 has a write lock on bytes 0-99 taken on line 2

      Not understood:
        a name that may be a symbolic link to a locked file: line 3
      """,
    exit_code: 1,
  )
}

test "but not if the file has no lock, or the call gives its real name" with scenarios {
  opens = `openat(AT_FDCWD</>, "/var/run/app.pid", O_RDWR|O_CREAT, 0644) = 3</run/app.pid>`
  locks = "{call("F_SETLK", "F_WRLCK", 0, 0, "/run/app.pid")}) = 0"
  expect_report(
    [
      "100 {opens}",
      "100 {locks}",
      "100 close(3</run/app.pid>) = 0",
      `100 unlink("/var/run/app.pid") = 0`,
      "200 {opens}",
      "200 {locks}",
      `200 unlink("/run/app.pid") = 0`,
    ],
    """
      Found no lock request that was refused or had to wait.

      Held when the trace ends:
        /run/app.pid (deleted): pid 200 has a write lock on bytes 0-end taken on line 6
      """,
  )
}

test "a relative name starts from the folder that a later line shows" with scenarios {
  expect_report(
    [
      "100 {call("F_SETLK", "F_WRLCK", 0, 10, "/srv/db")}) = 0",
      `200 unlink("db") = 0`,
      `200 openat(AT_FDCWD</srv>, "db", O_RDWR|O_CREAT, 0666) = 3</srv/db>`,
      "200 {call("F_SETLK", "F_WRLCK", 20, 10, "/srv/db")}) = 0",
      `300 openat(AT_FDCWD</srv>, "db", O_RDWR) = 3</srv/db>`,
      "300 {call("F_SETLK", "F_WRLCK", 0, 0, "/srv/db")}) = {refused}",
    ],
    """
      line 6: pid 300 asked for a write lock on bytes 0-end of /srv/db
        refused
        blocked on bytes 20-29 by pid 200, with a write lock on bytes 20-29 taken on line 4

      Held when the trace ends:
        /srv/db: pid 200 has a write lock on bytes 20-29 taken on line 4
        /srv/db (deleted): pid 100 has a write lock on bytes 0-9 taken on line 1
      """,
  )
}

test "but not if the process has changed folder by then, so the call is listed" with scenarios {
  expect_report(
    [
      "100 {call("F_SETLK", "F_WRLCK", 0, 10, "/srv/db")}) = 0",
      `200 rename("db", "db.old") = 0`,
      `200 chdir("/srv") = 0`,
      `200 openat(AT_FDCWD</srv>, "db", O_RDWR) = 3</srv/db>`,
      "200 {call("F_SETLK", "F_WRLCK", 0, 10, "/srv/db")}) = {refused}",
    ],
    """
      line 5: pid 200 asked for a write lock on bytes 0-9 of /srv/db
        refused
        blocked on bytes 0-9 by pid 100, with a write lock on bytes 0-9 taken on line 1

      Held when the trace ends:
        /srv/db: pid 100 has a write lock on bytes 0-9 taken on line 1

      Not understood:
        a name that may lead to a locked file: line 2
      """,
    exit_code: 1,
  )
}

test "so is an unlink through a linked folder that nothing has opened" with scenarios {
  expect_report(
    [
      "100 {call("F_SETLK", "F_WRLCK", 0, 10, "/run/x")}) = 0",
      `200 unlink("/var/run/x") = 0`,
      `200 openat(AT_FDCWD</>, "/var/run/x", O_RDWR|O_CREAT, 0666) = 4</run/x>`,
      `200 fcntl(4</run/x>, F_SETLK, {l_type=F_WRLCK, l_whence=SEEK_SET, l_start=20, l_len=10}) = 0`,
      "300 {call("F_SETLK", "F_WRLCK", 0, 0, "/run/x")}) = {refused}",
    ],
    """
      line 5: pid 300 asked for a write lock on bytes 0-end of /run/x
        refused
        blocked on bytes 0-9 by pid 100, with a write lock on bytes 0-9 taken on line 1
        blocked on bytes 20-29 by pid 200, with a write lock on bytes 20-29 taken on line 4

      Held when the trace ends:
        /run/x: pid 100 has a write lock on bytes 0-9 taken on line 1
        /run/x: pid 200 has a write lock on bytes 20-29 taken on line 4

      Not understood:
        a name that may lead to a locked file: line 2
      """,
    exit_code: 1,
  )
}

test "but not a name that's another file's, a call that fails, or one that's followed"
    with scenarios {
  expect_report(
    [
      "100 {call("F_SETLK", "F_WRLCK", 0, 10, "/srv/db")}) = 0",
      `200 openat(AT_FDCWD</>, "/tmp/db", O_RDWR) = 3</tmp/db>`,
      `200 unlink("/tmp/db") = 0`,
      `200 unlink("/tmp/olddb") = 0`,
      `200 unlink("/opt/db") = -1 ENOENT (No such file or directory)`,
      `200 rename("/srv/db", "/backup/db") = 0`,
      "300 {call("F_SETLK", "F_WRLCK", 0, 0, "/backup/db")}) = {refused}",
    ],
    """
      line 7: pid 300 asked for a write lock on bytes 0-end of /backup/db
        refused
        blocked on bytes 0-9 by pid 100, with a write lock on bytes 0-9 taken on line 1

      Held when the trace ends:
        /backup/db: pid 100 has a write lock on bytes 0-9 taken on line 1
      """,
  )
}

test "a log that's rotated from outside is listed, whoever shows its new name" with scenarios {
  expect_report(
    [
      `100 openat(AT_FDCWD</>, "/log", O_RDWR) = 3</log>`,
      "100 {call("F_SETLK", "F_WRLCK", 0, 10, "/log")}) = 0",
      `200 openat(AT_FDCWD</>, "/log", O_RDWR) = 3</log>`,
      "200 {call("F_SETLK", "F_WRLCK", 0, 10, "/log.1")}) = {refused}",
      `300 openat(AT_FDCWD</>, "/log", O_RDWR) = 3</log>`,
      "300 {call("F_SETLK", "F_WRLCK", 20, 10, "/log")}) = 0",
      `400 openat(AT_FDCWD</>, "/log", O_RDWR) = 3</log>`,
      "400 {call("F_SETLK", "F_WRLCK", 0, 0, "/log")}) = {refused}",
    ],
    """
      line 4: pid 200 asked for a write lock on bytes 0-9 of /log.1
        refused
        the trace doesn't show who stood in the way

      line 8: pid 400 asked for a write lock on bytes 0-end of /log
        refused
        blocked on bytes 20-29 by pid 300, with a write lock on bytes 20-29 taken on line 6

      Held when the trace ends:
        /log: pid 300 has a write lock on bytes 20-29 taken on line 6

      Not understood:
        a locked file whose name changed outside the trace, so its locks are dropped: line 4
      """,
    exit_code: 1,
  )
}

test "a lockf is listed if a seek on its descriptor is under way" with scenarios {
  expect_report(
    [
      `100 openat(AT_FDCWD</>, "/db", O_RDWR) = 3</db>`,
      `100 read(3</db>, "", 1) = 0`,
      "100 fork() = 200",
      "200 lseek(3</db>, 100, SEEK_SET <unfinished ...>",
      `100 fcntl(3</db>, F_SETLK, {l_type=F_WRLCK, l_whence=SEEK_CUR, l_start=0, l_len=10}) = 0`,
      "200 <... lseek resumed>) = 100",
      "300 {call("F_SETLK", "F_WRLCK", 0, 0)}) = {refused}",
    ],
    """
      line 7: pid 300 asked for a write lock on bytes 0-end of /db
        refused
        the trace doesn't show who stood in the way

      Not understood:
        a lock call that counts from a position that the trace doesn't give: line 5
      """,
    exit_code: 1,
  )
}

test "but a wait keeps the position that it began with" with scenarios {
  expect_report(
    [
      `100 openat(AT_FDCWD</>, "/db", O_RDWR) = 3</db>`,
      `100 write(3</db>, "ab", 2) = 2`,
      "100 fork() = 200",
      `100 fcntl(3</db>, F_SETLK, {l_type=F_WRLCK, l_whence=SEEK_CUR, l_start=0, l_len=10}) = 0`,
      `200 fcntl(3</db>, F_SETLKW, {l_type=F_WRLCK, l_whence=SEEK_CUR, l_start=0, l_len=10} <unfinished ...>`,
      `100 write(3</db>, "cde", 3) = 3`,
      "100 close(3</db>) = 0",
      "200 <... fcntl resumed>) = 0",
    ],
    """
      line 5: pid 200 asked for a write lock on bytes 2-11 of /db
        waited, and was granted on line 8
        blocked on bytes 2-11 by pid 100, with a write lock on bytes 2-11 taken on line 4

      Held when the trace ends:
        /db: pid 200 has a write lock on bytes 2-11 taken on line 8 (asked for on line 5)
      """,
  )
}

test "a holder is blamed for sure while its wait for a read lock is blocked" with scenarios {
  expect_report(
    [
      "100 {call("F_SETLK", "F_WRLCK", 0, 10)}) = 0",
      "200 {call("F_SETLK", "F_WRLCK", 10, 10)}) = 0",
      "100 {call("F_SETLKW", "F_RDLCK", 0, 20)} <unfinished ...>",
      "300 {call("F_SETLKW", "F_RDLCK", 0, 5)} <unfinished ...>",
      "400 {call("F_SETLK", "F_WRLCK", 0, 5)}) = {refused}",
      "200 close(3</db>) = 0",
      "100 <... fcntl resumed>) = 0",
      "300 <... fcntl resumed>) = 0",
    ],
    """
      line 3: pid 100 asked for a read lock on bytes 0-19 of /db
        waited, and was granted on line 7
        blocked on bytes 10-19 by pid 200, with a write lock on bytes 10-19 taken on line 2

      line 4: pid 300 asked for a read lock on bytes 0-4 of /db
        waited, and was granted on line 8
        blocked on bytes 0-4 by pid 100, with a write lock on bytes 0-9 taken on line 1

      line 5: pid 400 asked for a write lock on bytes 0-4 of /db
        refused
        blocked on bytes 0-4 by pid 100, with a write lock on bytes 0-9 taken on line 1

      Held when the trace ends:
        /db: pid 100 has a read lock on bytes 0-19 taken on line 7 (asked for on line 3)
        /db: pid 300 has a read lock on bytes 0-4 taken on line 8 (asked for on line 4)
      """,
  )
}

fn forks(child: Int) -> Text {
  "50 clone(child_stack=NULL, flags=CLONE_CHILD_SETTID|SIGCHLD, child_tidptr=0x7f10) = {child}"
}

const exited = `[{WIFEXITED(s) && WEXITSTATUS(s) == 0}]`

test "with -qq, children that have been reaped aren't blamed" with scenarios {
  children = [101, 102, 103, 104]
  info = `{si_signo=SIGCHLD, si_code=CLD_EXITED, si_pid=102, si_uid=0, si_status=0, si_utime=0}`
  trace = children.map(forks)
    + children.map(pid => "{pid} {call("F_SETLK", "F_RDLCK", 0, 10)}) = 0")
    + children.map(pid => "{pid} exit_group(0) = ?")
    + [
      "50 wait4(-1, {exited}, 0, NULL) = 101",
      "50 waitid(P_PID, 102, {info}, WEXITED, NULL) = 0",
      "50 wait4(103, NULL, WNOHANG, NULL) = 103",
      "50 wait4(104, 0x7ffd10, WNOHANG, NULL) = 0",
      "50 {call("F_SETLK", "F_WRLCK", 0, 10)}) = {refused}",
    ]
  expect_report(trace.map(line => line[..]), """
    line 17: pid 50 asked for a write lock on bytes 0-9 of /db
      refused
      perhaps blocked on bytes 0-9 by pid 104, with a read lock on bytes 0-9 taken on line 8
    """)
}

test "but one that's only stopped is, and so is one whose wait hasn't returned" with scenarios {
  expect_report(
    [
      forks(101),
      "101 {call("F_SETLK", "F_WRLCK", 0, 10)}) = 0",
      `101 --- SIGSTOP {si_signo=SIGSTOP, si_code=SI_USER, si_pid=7, si_uid=0} ---`,
      "101 --- stopped by SIGSTOP ---",
      `50 wait4(-1, [{WIFSTOPPED(s) && WSTOPSIG(s) == SIGSTOP}], WSTOPPED, NULL) = 101`,
      "50 {call("F_SETLK", "F_RDLCK", 0, 1)}) = {refused}",
      `101 --- SIGCONT {si_signo=SIGCONT, si_code=SI_USER, si_pid=7, si_uid=0} ---`,
      "101 exit_group(0) = ?",
      "50 wait4(-1,  <unfinished ...>",
      "300 {call("F_SETLK", "F_RDLCK", 1, 1)}) = {refused}",
      "50 <... wait4 resumed>{exited}, WSTOPPED, NULL) = 101",
      "300 {call("F_SETLK", "F_RDLCK", 2, 1)}) = {refused}",
    ],
    """
      line 6: pid 50 asked for a read lock on byte 0 of /db
        refused
        blocked on byte 0 by pid 101, with a write lock on bytes 0-9 taken on line 2

      line 10: pid 300 asked for a read lock on byte 1 of /db
        refused
        perhaps blocked on byte 1 by pid 101, with a write lock on bytes 0-9 taken on line 2

      line 12: pid 300 asked for a read lock on byte 2 of /db
        refused
        the trace doesn't show who stood in the way
      """,
  )
}

fn expect_summary(top: Str, trace: [Str], summary: Str, exit_code: u8 = 0, threads: Str = "") {
  expect_report(trace, summary, exit_code, threads, options: "--top {top}")
}

test "the summary ranks the holder and then the waiter that went first, with their commands"
    with scenarios {
  expect_summary(
    "2",
    [
      `100 10:00:00.000000 execve("/usr/bin/queue", ["queue", "-n", "3"], 0x7ffd0000 /* 3 vars */) = 0 <0.000300>`,
      "100 10:00:00.010000 clone(child_stack=NULL, flags=CLONE_CHILD_SETTID|SIGCHLD, child_tidptr=0x7f10) = 101 <0.000100>",
      "100 10:00:00.020000 clone(child_stack=NULL, flags=CLONE_CHILD_SETTID|SIGCHLD, child_tidptr=0x7f10) = 102 <0.000100>",
      `101 10:00:00.030000 execve("/usr/bin/backup", ["backup", "--full"], 0x7ffd0000 /* 3 vars */) = 0 <0.000300>`,
      `102 10:00:00.040000 execve("/bin/none", ["none"], 0x7ffd0000 /* 3 vars */) = -1 ENOENT (No such file or directory) <0.000010>`,
      "101 10:00:01.000000 {call("F_SETLKW", "F_WRLCK", 0, 0)}) = 0 <0.000100>",
      "102 10:00:01.500000 {call("F_SETLKW", "F_WRLCK", 0, 0)} <unfinished ...>",
      "100 10:00:02.000000 {call("F_SETLKW", "F_WRLCK", 0, 0)} <unfinished ...>",
      "101 10:00:04.000100 {call("F_SETLK", "F_UNLCK", 0, 0)}) = 0 <0.000100>",
      "102 10:00:04.001000 <... fcntl resumed>) = 0 <2.501000>",
      "102 10:00:04.021000 {call("F_SETLK", "F_UNLCK", 0, 0)}) = 0 <0.000100>",
      "100 10:00:04.022000 <... fcntl resumed>) = 0 <2.022000>",
    ],
    """
      requests refused or delayed: 2; with no sure holder: 0; locks named: 2

      pid 101: write lock on bytes 0-end of /db taken on line 6
        command: ["backup", "--full"]
        in the way: 2.500s; refusals: 0; waits: 2; perhaps: 0
        held: 3.000s, until line 9

      pid 102: write lock on bytes 0-end of /db taken on line 10
        command: ["queue", "-n", "3"]
        in the way: 0.020s; refusals: 0; waits: 1; perhaps: 0
        held: 0.020s, until line 11
      """,
  )
}

test "retries count like a wait, and only the worst locks are shown" with scenarios {
  expect_summary(
    "2",
    [
      "50 1799340000.000000 {call("F_SETLK", "F_WRLCK", 0, 0, "/run/pid")}) = 0",
      "100 1799340001.000000 {call("F_SETLK", "F_WRLCK", 7, 1)}) = 0",
      "200 1799340001.250000 {call("F_SETLK", "F_WRLCK", 7, 1)}) = {refused}",
      "200 1799340002.000000 {call("F_SETLK", "F_WRLCK", 7, 1)}) = {refused}",
      "200 1799340003.000999 {call("F_SETLK", "F_WRLCK", 7, 1)}) = {refused}",
      "100 1799340003.500000 close(3</db>) = 0",
      "200 1799340004.000000 {call("F_SETLK", "F_WRLCK", 7, 1)}) = 0",
      "300 1799340004.100000 {call("F_SETLKW", "F_RDLCK", 0, 10)} <unfinished ...>",
      "60 1799340004.200000 {call("F_SETLK", "F_WRLCK", 0, 0, "/run/pid")}) = {refused}",
      "200 1799340004.400000 exit_group(0) = ?",
      "200 1799340004.450000 +++ exited with 0 +++",
      "300 1799340004.500000 <... fcntl resumed>) = 0",
    ],
    """
      requests refused or delayed: 5; with no sure holder: 0; locks named: 3

      pid 100: write lock on byte 7 of /db taken on line 2
        in the way: 1.750s; refusals: 3; waits: 0; perhaps: 0
        held: 2.500s, until line 6

      pid 200: write lock on byte 7 of /db taken on line 7
        in the way: 0.300s; refusals: 0; waits: 1; perhaps: 0
        held: 0.400s, until line 10
      """,
  )
}

test "a lock that's split is one lock, and blocks until the wanted bytes go" with scenarios {
  expect_summary(
    "10",
    [
      "100 09:00:00 {call("F_SETLK", "F_WRLCK", 0, 100)}) = 0",
      "200 09:00:01 {call("F_SETLK", "F_RDLCK", 100, 10)}) = 0",
      "100 09:00:02 {call("F_SETLK", "F_UNLCK", 60, 10)}) = 0",
      "300 09:00:03 {call("F_SETLKW", "F_WRLCK", 50, 55)} <unfinished ...>",
      "100 09:00:05 {call("F_SETLK", "F_UNLCK", 70, 30)}) = 0",
      "100 09:00:07 {call("F_SETLK", "F_UNLCK", 40, 20)}) = 0",
      "200 09:00:12 {call("F_SETLK", "F_UNLCK", 0, 0)}) = 0",
      "300 09:00:13 <... fcntl resumed>) = 0",
      "100 09:00:20 {call("F_SETLK", "F_RDLCK", 0, 40)}) = 0",
      "100 09:00:30 getpid() = 100",
    ],
    """
      requests refused or delayed: 1; with no sure holder: 0; locks named: 2

      pid 200: read lock on bytes 100-109 of /db taken on line 2
        in the way: 9.000s; refusals: 0; waits: 1; perhaps: 0
        held: 11.000s, until line 7

      pid 100: write lock on bytes 0-99 of /db taken on line 1
        in the way: 4.000s; refusals: 0; waits: 1; perhaps: 0
        held: 20.000s, until line 9
      """,
  )
}

test "with no times, counts decide the order, and the other sections stay" with scenarios {
  expect_summary(
    "3",
    [
      "100 {call("F_SETLK", "F_WRLCK", 0, 10)}) = 0",
      "200 {call("F_SETLK", "F_WRLCK", 10, 10)}) = 0",
      "400 {call("F_SETLK", "F_WRLCK", 30, 10)}) = 0",
      "300 {call("F_SETLK", "F_RDLCK", 5, 10)}) = {refused}",
      "300 {call("F_SETLK", "F_RDLCK", 12, 1)}) = {refused}",
      "300 {call("F_SETLK", "F_RDLCK", 500, 1)}) = {refused}",
      "400 {call("F_SETLK", "F_UNLCK", 30, 10)} <unfinished ...>",
      "300 {call("F_SETLK", "F_RDLCK", 35, 1)}) = {refused}",
      "400 <... fcntl resumed>) = 0",
      "300 frobnicate(1) = 0",
    ],
    """
      requests refused or delayed: 4; with no sure holder: 2; locks named: 3

      pid 200: write lock on bytes 10-19 of /db taken on line 2
        in the way: unknown; refusals: 2; waits: 0; perhaps: 0
        held: unknown, until the trace ends

      pid 100: write lock on bytes 0-9 of /db taken on line 1
        in the way: unknown; refusals: 1; waits: 0; perhaps: 0
        held: unknown, until the trace ends

      pid 400: write lock on bytes 30-39 of /db taken on line 3
        in the way: unknown; refusals: 0; waits: 0; perhaps: 1
        held: unknown, until line 7

      Not understood:
        frobnicate, an unknown call: line 10
      """,
    exit_code: 1,
  )
}

test "a lock that's still blocking comes first, under its listed process" with scenarios {
  expect_summary(
    "2",
    [
      "200 12:00:00.000000 {call("F_SETLK", "F_WRLCK", 0, 10)}) = 0",
      "300 12:00:01.000000 {call("F_SETLKW", "F_WRLCK", 0, 20)} <unfinished ...>",
      "101 12:00:06.000000 {call("F_SETLK", "F_WRLCK", 10, 10)}) = 0",
      "200 12:00:06.100000 {call("F_SETLK", "F_UNLCK", 0, 10)}) = 0",
      "102 12:00:06.250000 getpid() = 100",
    ],
    """
      requests refused or delayed: 1; with no sure holder: 0; locks named: 2

      pid 100: write lock on bytes 10-19 of /db taken on line 3
        in the way: 0.250s; refusals: 0; waits: 1; perhaps: 0
        held: 0.250s, until the trace ends
        still blocking when the trace ends

      pid 200: write lock on bytes 0-9 of /db taken on line 1
        in the way: 5.100s; refusals: 0; waits: 1; perhaps: 0
        held: 6.100s, until line 4
      """,
    threads: "  PID   TID\n  100   100\n  100   101\n  100   102\n",
  )
}

test "a wait can last past midnight" with scenarios {
  expect_summary(
    "1",
    [
      "100 23:59:58.000000 {call("F_SETLK", "F_WRLCK", 0, 0)}) = 0 <0.000000>",
      "200 23:59:59.000000 {call("F_SETLKW", "F_RDLCK", 0, 1)}) = ? ERESTARTSYS (To be restarted if SA_RESTART is set) <5.000000>",
      `200 00:00:04.000100 --- SIGALRM {si_signo=SIGALRM, si_code=SI_KERNEL} ---`,
      "100 00:00:10.500000 +++ killed by SIGKILL +++",
    ],
    """
      requests refused or delayed: 1; with no sure holder: 0; locks named: 1

      pid 100: write lock on bytes 0-end of /db taken on line 1
        in the way: 5.000s; refusals: 0; waits: 1; perhaps: 0
        held: 12.500s, until line 4
      """,
  )
}

test "a summary of nothing is one line" with scenarios {
  expect_summary("5", ["100      0.000000 {call("F_SETLK", "F_WRLCK", 0, 0)}) = 0"], """
    requests refused or delayed: 0; with no sure holder: 0; locks named: 0
    """)
}

test "--top takes any positive whole number, and nothing else" with scenarios {
  input = "100 {call("F_SETLK", "F_WRLCK", 0, 0)}) = 0"
  scenarios.run(main, autostart: false, () => {
    for top in ["1", "007", "99999999999999999999999"] {
      expect run_command("--top {top}", input: input).stdout.ends_with("locks named: 0\n")
    }

    for top in ["0", "00", "-1", "1.5", "1e3", "0x10", "two", ""] {
      result = run_command("--top {top}", input: input)
      expect result.exit_code == 2 and result.stdout.is_empty() and result.stderr.contains("--top")
    }
  })
}

fn call_on(descriptor: Int, command: Str, kind: Str, start: Int, length: Int) -> Text {
  call(command, kind, start, length).replace("3</db>", "{descriptor}")
}

test "--brief folds a holder's lines, and leaves a single one as it is" with scenarios {
  expect_report(
    [
      `100 openat(AT_FDCWD, "/db", O_RDWR) = 3`,
      "100 {call_on(3, "F_SETLK", "F_WRLCK", 0, 10)}) = 0",
      "100 {call_on(3, "F_SETLK", "F_WRLCK", 10, 10)}) = 0",
      "100 {call_on(3, "F_SETLK", "F_WRLCK", 20, 10)}) = 0",
      `200 openat(AT_FDCWD, "/db", O_RDWR) = 3`,
      "200 {call_on(3, "F_SETLK", "F_WRLCK", 5, 20)}) = {refused}",
      "200 {call_on(3, "F_SETLK", "F_RDLCK", 12, 1)}) = {refused}",
    ],
    """
      line 6: pid 200 asked for a write lock on bytes 5-24 of /db
        refused
        blocked on bytes 5-24 by pid 100, with 3 write locks on bytes 0-29 taken on lines 2 to 4

      line 7: pid 200 asked for a read lock on byte 12 of /db
        refused
        blocked on byte 12 by pid 100, with a write lock on bytes 10-19 taken on line 3

      Held when the trace ends:
        /db: pid 100 has 3 write locks on bytes 0-29 taken on lines 2 to 4
      """,
    options: "--brief",
  )
}

test "a folded line stands where its first line stood, however the locks were taken"
    with scenarios {
  expect_report(
    [
      `100 openat(AT_FDCWD, "/db", O_RDWR) = 3`,
      `101 openat(AT_FDCWD, "/db", O_RDWR) = 3`,
      `102 openat(AT_FDCWD, "/db", O_RDWR) = 3`,
      `200 openat(AT_FDCWD, "/db", O_RDWR) = 3`,
      "101 {call_on(3, "F_SETLK", "F_RDLCK", 20, 10)}) = 0",
      "100 {call_on(3, "F_SETLK", "F_RDLCK", 0, 10)}) = 0",
      "102 {call_on(3, "F_SETLKW", "F_RDLCK", 5, 1)} <unfinished ...>",
      "101 {call_on(3, "F_SETLK", "F_RDLCK", 10, 10)}) = 0",
      "102 <... fcntl resumed>) = 0",
      "100 {call_on(3, "F_SETLK", "F_RDLCK", 10, 10)}) = 0",
      "101 {call_on(3, "F_SETLK", "F_RDLCK", 0, 10)}) = 0",
      "200 {call_on(3, "F_SETLK", "F_WRLCK", 0, 0)}) = {refused}",
    ],
    """
      line 12: pid 200 asked for a write lock on bytes 0-end of /db
        refused
        blocked on bytes 0-29 by pid 101, with 3 read locks on bytes 0-29 taken on lines 5 to 11
        blocked on bytes 0-19 by pid 100, with 2 read locks on bytes 0-19 taken on lines 6 to 10
        blocked on byte 5 by pid 102, with a read lock on byte 5 taken on line 9 (asked for on line 7)

      Held when the trace ends:
        /db: pid 100 has 2 read locks on bytes 0-19 taken on lines 6 to 10
        /db: pid 101 has 3 read locks on bytes 0-29 taken on lines 5 to 11
        /db: pid 102 has a read lock on byte 5 taken on line 9 (asked for on line 7)
      """,
    options: "--brief",
  )
}

test "lines of different modes don't fold" with scenarios {
  expect_report(
    [
      `100 openat(AT_FDCWD, "/db", O_RDWR) = 3`,
      "100 {call_on(3, "F_SETLK", "F_WRLCK", 0, 10)}) = 0",
      "100 {call_on(3, "F_SETLK", "F_WRLCK", 10, 10)}) = 0",
      "100 {call_on(3, "F_SETLK", "F_RDLCK", 20, 10)}) = 0",
      "100 {call_on(3, "F_SETLK", "F_RDLCK", 30, 0)}) = 0",
      `200 openat(AT_FDCWD, "/db", O_RDWR) = 3`,
      "200 {call_on(3, "F_SETLK", "F_WRLCK", 15, 0)}) = {refused}",
      "200 {call_on(3, "F_SETLK", "F_RDLCK", 0, 0)}) = {refused}",
    ],
    """
      line 7: pid 200 asked for a write lock on bytes 15-end of /db
        refused
        blocked on bytes 15-19 by pid 100, with a write lock on bytes 10-19 taken on line 3
        blocked on bytes 20-end by pid 100, with 2 read locks on bytes 20-end taken on lines 4 to 5

      line 8: pid 200 asked for a read lock on bytes 0-end of /db
        refused
        blocked on bytes 0-19 by pid 100, with 2 write locks on bytes 0-19 taken on lines 2 to 3

      Held when the trace ends:
        /db: pid 100 has 2 write locks on bytes 0-19 taken on lines 2 to 3
        /db: pid 100 has 2 read locks on bytes 20-end taken on lines 4 to 5
      """,
    options: "--brief",
  )
}

test "a wait counts the same bytes each time that they were locked" with scenarios {
  expect_report(
    [
      `100 openat(AT_FDCWD, "/db", O_RDWR) = 3`,
      `200 openat(AT_FDCWD, "/db", O_RDWR) = 3`,
      `300 openat(AT_FDCWD, "/db", O_RDWR) = 3`,
      "100 {call_on(3, "F_SETLK", "F_WRLCK", 0, 1)}) = 0",
      "200 {call_on(3, "F_SETLKW", "F_WRLCK", 0, 1)} <unfinished ...>",
      "300 {call_on(3, "F_SETLKW", "F_WRLCK", 0, 1)} <unfinished ...>",
      "100 {call_on(3, "F_SETLK", "F_UNLCK", 0, 1)}) = 0",
      "300 <... fcntl resumed>) = 0",
      "300 {call_on(3, "F_SETLK", "F_UNLCK", 0, 1)}) = 0",
      "100 {call_on(3, "F_SETLK", "F_WRLCK", 0, 1)}) = 0",
      "100 {call_on(3, "F_SETLK", "F_UNLCK", 0, 1)}) = 0",
      "300 {call_on(3, "F_SETLK", "F_WRLCK", 0, 1)}) = 0",
      "300 {call_on(3, "F_SETLK", "F_UNLCK", 0, 1)}) = 0",
      "200 <... fcntl resumed>) = 0",
    ],
    """
      line 5: pid 200 asked for a write lock on byte 0 of /db
        waited, and was granted on line 14
        blocked on byte 0 by pid 100, with 2 write locks on byte 0 taken on lines 4 to 10
        blocked on byte 0 by pid 300, with 2 write locks on byte 0 taken on lines 8 to 12

      line 6: pid 300 asked for a write lock on byte 0 of /db
        waited, and was granted on line 8
        blocked on byte 0 by pid 100, with a write lock on byte 0 taken on line 4

      Held when the trace ends:
        /db: pid 200 has a write lock on byte 0 taken on line 14 (asked for on line 5)
      """,
    options: "--brief",
  )
}

test "sure lines don't fold with those that say perhaps" with scenarios {
  expect_report(
    [
      `100 openat(AT_FDCWD, "/db", O_RDWR) = 3`,
      "100 {call_on(3, "F_SETLK", "F_WRLCK", 0, 10)}) = 0",
      "100 {call_on(3, "F_SETLK", "F_WRLCK", 10, 10)}) = 0",
      "100 {call_on(3, "F_SETLK", "F_WRLCK", 20, 10)}) = 0",
      "100 {call_on(3, "F_SETLK", "F_WRLCK", 30, 10)}) = 0",
      `200 openat(AT_FDCWD, "/db", O_RDWR) = 3`,
      "100 {call_on(3, "F_SETLK", "F_UNLCK", 20, 20)} <unfinished ...>",
      "200 {call_on(3, "F_SETLK", "F_WRLCK", 0, 35)}) = {refused}",
      "100 <... fcntl resumed>) = 0",
    ],
    """
      line 8: pid 200 asked for a write lock on bytes 0-34 of /db
        refused
        blocked on bytes 0-19 by pid 100, with 2 write locks on bytes 0-19 taken on lines 2 to 3
        perhaps blocked on bytes 20-34 by pid 100, with 2 write locks on bytes 20-39 taken on lines 4 to 5

      Held when the trace ends:
        /db: pid 100 has 2 write locks on bytes 0-19 taken on lines 2 to 3
      """,
    options: "--brief",
  )
}

test "parts of one grant count apart, files don't fold, and the rest stays" with scenarios {
  expect_report(
    [
      `100 openat(AT_FDCWD, "/a", O_RDWR) = 3`,
      `100 openat(AT_FDCWD, "/b", O_RDWR) = 4`,
      "100 {call_on(3, "F_SETLK", "F_WRLCK", 0, 30)}) = 0",
      "101 {call_on(3, "F_SETLK", "F_WRLCK", 10, 10)}) = 0",
      "101 {call_on(4, "F_SETLK", "F_WRLCK", 30, 10)}) = 0",
      "100 {call_on(4, "F_SETLK", "F_WRLCK", 40, 10)}) = 0",
      "100 frobnicate(1, 2) = 0",
    ],
    """
      Found no lock request that was refused or had to wait.

      Held when the trace ends:
        /a: pid 100 has 3 write locks on bytes 0-29 taken on lines 3 to 4
        /b: pid 100 has 2 write locks on bytes 30-49 taken on lines 5 to 6

      Not understood:
        frobnicate, an unknown call: line 7
      """,
    exit_code: 1,
    threads: "PID TID\n100 100\n100 101\n",
    options: "--brief",
  )
}

test "--brief doesn't fold over bytes that were unlocked, and that another process took"
    with scenarios {
  expect_report(
    [
      "1 {call("F_SETLK", "F_WRLCK", 0, 30)}) = 0",
      "1 {call("F_SETLK", "F_WRLCK", 30, 10)}) = 0",
      "1 {call("F_SETLK", "F_UNLCK", 10, 10)}) = 0",
      "2 {call("F_SETLK", "F_WRLCK", 10, 10)}) = 0",
      "3 {call("F_SETLK", "F_RDLCK", 5, 30)}) = {refused}",
    ],
    """
      line 5: pid 3 asked for a read lock on bytes 5-34 of /db
        refused
        blocked on bytes 5-9 by pid 1, with a write lock on bytes 0-9 taken on line 1
        blocked on bytes 20-34 by pid 1, with 2 write locks on bytes 20-39 taken on lines 1 to 2
        blocked on bytes 10-19 by pid 2, with a write lock on bytes 10-19 taken on line 4

      Held when the trace ends:
        /db: pid 1 has a write lock on bytes 0-9 taken on line 1
        /db: pid 2 has a write lock on bytes 10-19 taken on line 4
        /db: pid 1 has 2 write locks on bytes 20-39 taken on lines 1 to 2
      """,
    options: "--brief",
  )
}

test "nor over bytes whose request was interrupted" with scenarios {
  expect_report(
    [
      "1 {call("F_SETLK", "F_WRLCK", 0, 1)}) = 0",
      "1 {call("F_SETLKW", "F_WRLCK", 1, 1)}) = -1 EINTR (Interrupted system call)",
      "1 {call("F_SETLK", "F_WRLCK", 2, 1)}) = 0",
    ],
    """
      line 2: pid 1 asked for a write lock on byte 1 of /db
        waited until a signal interrupted it on line 2, and was never granted
        the trace doesn't show who stood in the way

      Held when the trace ends:
        /db: pid 1 has a write lock on byte 0 taken on line 1
        /db: pid 1 has a write lock on byte 2 taken on line 3
      """,
    options: "--brief",
  )
}

test "--brief changes nothing with --top" with scenarios {
  expect_report(
    [
      `100 openat(AT_FDCWD, "/db", O_RDWR) = 3`,
      "100 {call_on(3, "F_SETLK", "F_WRLCK", 0, 10)}) = 0",
      "100 {call_on(3, "F_SETLK", "F_WRLCK", 10, 10)}) = 0",
      "100 {call_on(3, "F_SETLK", "F_WRLCK", 20, 10)}) = 0",
      `200 openat(AT_FDCWD, "/db", O_RDWR) = 3`,
      "200 {call_on(3, "F_SETLK", "F_WRLCK", 5, 20)}) = {refused}",
      "200 {call_on(3, "F_SETLK", "F_RDLCK", 12, 1)}) = {refused}",
    ],
    """
      requests refused or delayed: 2; with no sure holder: 0; locks named: 3

      pid 100: write lock on bytes 10-19 of /db taken on line 3
        in the way: unknown; refusals: 2; waits: 0; perhaps: 0
        held: unknown, until the trace ends

      pid 100: write lock on bytes 0-9 of /db taken on line 2
        in the way: unknown; refusals: 1; waits: 0; perhaps: 0
        held: unknown, until the trace ends
      """,
    options: "--brief --top 2",
  )
}

test "the command line" with scenarios {
  scenarios.run(main, autostart: false, files: [("empty", "")], () => {
    nothing = CommandResult { stdout: "Found no lock request that was refused or had to wait.\n" }
    expect run_command("empty") == nothing
    expect run_command("-", input: "") == nothing
    expect run_command("x")
      == CommandResult { exit_code: 2, stderr: "whylock: \"x\": no such file or folder\n" }
    expect run_command("--help").stdout.contains("usage")
  })
}

const example: [u8] = embed "../example.trace"

type Damage = change(u8) | remove_byte | cut_off | remove_line | repeat_line

fn damaged(damages: [(u16, Damage)]) -> List<u8> {
  var trace = copy example
  for (position, damage) in damages {
    if trace.is_empty() { break }
    at = Int(position) % trace.size
    line_start = if trace[..at].find_last('\n') is some(newline) { newline + 1 } else { 0 }
    line_end = min(at + trace[at..].find_or_end('\n') + 1, trace.size)
    match damage {
      :change(byte) => trace[at] = byte
      :remove_byte => _ = trace.remove(at)
      :cut_off => trace.truncate(at)
      :remove_line => trace.remove_range(line_start, line_end)
      :repeat_line => trace = concat([trace, "\n", trace[line_start..line_end]])
    }
  }

  trace
}

test "a damaged trace gets a report that's safe to print" (damages: List<(u16, Damage)>) {
  var reader = Reader()
  for line in damaged(damages).split('\n') { reader.add_line(line) }
  report.write(replay.run(reader.finish()), is_brief: each(false, true), line => {
    expect not line.chars.any(char => char.is_unsafe_to_print())
  })
}

test "so does its summary" (damages: List<(u16, Damage)>) {
  lines = printed.summary_of(damaged(damages).split('\n').map(line => line.utf8_lossy()))
  expect not lines.any(line => line.chars.any(char => char.is_unsafe_to_print()))
}
