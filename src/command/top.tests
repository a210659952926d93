// The summary that --top prints.
import server/scenarios
import strace/traces { fcntl, refused }
import ./runs { expect_report }

fn expect_summary(top: Str, trace: [Text], summary: Str, exit_code: u8 = 0, threads: Str = "") {
  expect_report(trace, summary, exit_code, threads, options: "--top {top}")
}

test "the summary ranks the holder and then the waiter that went first, with their commands"
    with scenarios {
  expect_summary(
    "2",
    [
      `100 10:00:00.000000 execve("/usr/bin/queue", ["queue", "-n", "3"], 0x7ffd0000 /* 3 vars */) = 0 <0.000300>`,
      "100 10:00:00.010000 clone(child_stack=NULL, flags=CLONE_CHILD_SETTID|SIGCHLD, child_tidptr=0x7f10) = 101 <0.000100>",
      "100 10:00:00.020000 clone(child_stack=NULL, flags=CLONE_CHILD_SETTID|SIGCHLD, child_tidptr=0x7f10) = 102 <0.000100>",
      `101 10:00:00.030000 execve("/usr/bin/backup", ["backup", "--full"], 0x7ffd0000 /* 3 vars */) = 0 <0.000300>`,
      `102 10:00:00.040000 execve("/bin/none", ["none"], 0x7ffd0000 /* 3 vars */) = -1 ENOENT (No such file or directory) <0.000010>`,
      "101 10:00:01.000000 {fcntl("3</db>", "F_SETLKW", "F_WRLCK", 0, 0)}) = 0 <0.000100>",
      "102 10:00:01.500000 {fcntl("3</db>", "F_SETLKW", "F_WRLCK", 0, 0)} <unfinished ...>",
      "100 10:00:02.000000 {fcntl("3</db>", "F_SETLKW", "F_WRLCK", 0, 0)} <unfinished ...>",
      "101 10:00:04.000100 {fcntl("3</db>", "F_SETLK", "F_UNLCK", 0, 0)}) = 0 <0.000100>",
      "102 10:00:04.001000 <... fcntl resumed>) = 0 <2.501000>",
      "102 10:00:04.021000 {fcntl("3</db>", "F_SETLK", "F_UNLCK", 0, 0)}) = 0 <0.000100>",
      "100 10:00:04.022000 <... fcntl resumed>) = 0 <2.022000>",
    ],
    """
      requests refused or delayed: 2; with no sure holder: 0; locks named: 2

      pid 101: write lock on bytes 0-end of /db taken on line 6
        command: ["backup", "--full"]
        in the way: 2.500s; refusals: 0; waits: 2; perhaps: 0
        held: 3.000s, until line 9

      pid 102: write lock on bytes 0-end of /db taken on line 10
        command: ["queue", "-n", "3"]
        in the way: 0.020s; refusals: 0; waits: 1; perhaps: 0
        held: 0.020s, until line 11
      """,
  )
}

test "retries count like a wait, and only the worst locks are shown" with scenarios {
  expect_summary(
    "2",
    [
      "50 1799340000.000000 {fcntl("3</run/pid>", "F_SETLK", "F_WRLCK", 0, 0)}) = 0",
      "100 1799340001.000000 {fcntl("3</db>", "F_SETLK", "F_WRLCK", 7, 1)}) = 0",
      "200 1799340001.250000 {fcntl("3</db>", "F_SETLK", "F_WRLCK", 7, 1)}) = {refused}",
      "200 1799340002.000000 {fcntl("3</db>", "F_SETLK", "F_WRLCK", 7, 1)}) = {refused}",
      "200 1799340003.000999 {fcntl("3</db>", "F_SETLK", "F_WRLCK", 7, 1)}) = {refused}",
      "100 1799340003.500000 close(3</db>) = 0",
      "200 1799340004.000000 {fcntl("3</db>", "F_SETLK", "F_WRLCK", 7, 1)}) = 0",
      "300 1799340004.100000 {fcntl("3</db>", "F_SETLKW", "F_RDLCK", 0, 10)} <unfinished ...>",
      "60 1799340004.200000 {fcntl("3</run/pid>", "F_SETLK", "F_WRLCK", 0, 0)}) = {refused}",
      "200 1799340004.400000 exit_group(0) = ?",
      "200 1799340004.450000 +++ exited with 0 +++",
      "300 1799340004.500000 <... fcntl resumed>) = 0",
    ],
    """
      requests refused or delayed: 5; with no sure holder: 0; locks named: 3

      pid 100: write lock on byte 7 of /db taken on line 2
        in the way: 1.750s; refusals: 3; waits: 0; perhaps: 0
        held: 2.500s, until line 6

      pid 200: write lock on byte 7 of /db taken on line 7
        in the way: 0.300s; refusals: 0; waits: 1; perhaps: 0
        held: 0.400s, until line 10
      """,
  )
}

test "a lock that's split is one lock, and blocks until the wanted bytes go" with scenarios {
  expect_summary(
    "10",
    [
      "100 09:00:00 {fcntl("3</db>", "F_SETLK", "F_WRLCK", 0, 100)}) = 0",
      "200 09:00:01 {fcntl("3</db>", "F_SETLK", "F_RDLCK", 100, 10)}) = 0",
      "100 09:00:02 {fcntl("3</db>", "F_SETLK", "F_UNLCK", 60, 10)}) = 0",
      "300 09:00:03 {fcntl("3</db>", "F_SETLKW", "F_WRLCK", 50, 55)} <unfinished ...>",
      "100 09:00:05 {fcntl("3</db>", "F_SETLK", "F_UNLCK", 70, 30)}) = 0",
      "100 09:00:07 {fcntl("3</db>", "F_SETLK", "F_UNLCK", 40, 20)}) = 0",
      "200 09:00:12 {fcntl("3</db>", "F_SETLK", "F_UNLCK", 0, 0)}) = 0",
      "300 09:00:13 <... fcntl resumed>) = 0",
      "100 09:00:20 {fcntl("3</db>", "F_SETLK", "F_RDLCK", 0, 40)}) = 0",
      "100 09:00:30 getpid() = 100",
    ],
    """
      requests refused or delayed: 1; with no sure holder: 0; locks named: 2

      pid 200: read lock on bytes 100-109 of /db taken on line 2
        in the way: 9.000s; refusals: 0; waits: 1; perhaps: 0
        held: 11.000s, until line 7

      pid 100: write lock on bytes 0-99 of /db taken on line 1
        in the way: 4.000s; refusals: 0; waits: 1; perhaps: 0
        held: 20.000s, until line 9
      """,
  )
}

test "with no times, counts decide the order, and the other sections stay" with scenarios {
  expect_summary(
    "3",
    [
      "100 {fcntl("3</db>", "F_SETLK", "F_WRLCK", 0, 10)}) = 0",
      "200 {fcntl("3</db>", "F_SETLK", "F_WRLCK", 10, 10)}) = 0",
      "400 {fcntl("3</db>", "F_SETLK", "F_WRLCK", 30, 10)}) = 0",
      "300 {fcntl("3</db>", "F_SETLK", "F_RDLCK", 5, 10)}) = {refused}",
      "300 {fcntl("3</db>", "F_SETLK", "F_RDLCK", 12, 1)}) = {refused}",
      "300 {fcntl("3</db>", "F_SETLK", "F_RDLCK", 500, 1)}) = {refused}",
      "400 {fcntl("3</db>", "F_SETLK", "F_UNLCK", 30, 10)} <unfinished ...>",
      "300 {fcntl("3</db>", "F_SETLK", "F_RDLCK", 35, 1)}) = {refused}",
      "400 <... fcntl resumed>) = 0",
      "300 frobnicate(1) = 0",
    ],
    """
      requests refused or delayed: 4; with no sure holder: 2; locks named: 3

      pid 200: write lock on bytes 10-19 of /db taken on line 2
        in the way: unknown; refusals: 2; waits: 0; perhaps: 0
        held: unknown, until the trace ends

      pid 100: write lock on bytes 0-9 of /db taken on line 1
        in the way: unknown; refusals: 1; waits: 0; perhaps: 0
        held: unknown, until the trace ends

      pid 400: write lock on bytes 30-39 of /db taken on line 3
        in the way: unknown; refusals: 0; waits: 0; perhaps: 1
        held: unknown, until line 7

      Not understood:
        frobnicate, an unknown call: line 10
      """,
    exit_code: 1,
  )
}

test "a lock that's still blocking comes first, under its listed process" with scenarios {
  expect_summary(
    "2",
    [
      "200 12:00:00.000000 {fcntl("3</db>", "F_SETLK", "F_WRLCK", 0, 10)}) = 0",
      "300 12:00:01.000000 {fcntl("3</db>", "F_SETLKW", "F_WRLCK", 0, 20)} <unfinished ...>",
      "101 12:00:06.000000 {fcntl("3</db>", "F_SETLK", "F_WRLCK", 10, 10)}) = 0",
      "200 12:00:06.100000 {fcntl("3</db>", "F_SETLK", "F_UNLCK", 0, 10)}) = 0",
      "102 12:00:06.250000 getpid() = 100",
    ],
    """
      requests refused or delayed: 1; with no sure holder: 0; locks named: 2

      pid 100: write lock on bytes 10-19 of /db taken on line 3
        in the way: 0.250s; refusals: 0; waits: 1; perhaps: 0
        held: 0.250s, until the trace ends
        still blocking when the trace ends

      pid 200: write lock on bytes 0-9 of /db taken on line 1
        in the way: 5.100s; refusals: 0; waits: 1; perhaps: 0
        held: 6.100s, until line 4
      """,
    threads: "  PID   TID\n  100   100\n  100   101\n  100   102\n",
  )
}

test "a wait can last past midnight" with scenarios {
  expect_summary(
    "1",
    [
      "100 23:59:58.000000 {fcntl("3</db>", "F_SETLK", "F_WRLCK", 0, 0)}) = 0 <0.000000>",
      "200 23:59:59.000000 {fcntl("3</db>", "F_SETLKW", "F_RDLCK", 0, 1)}) = ? ERESTARTSYS (To be restarted if SA_RESTART is set) <5.000000>",
      `200 00:00:04.000100 --- SIGALRM {si_signo=SIGALRM, si_code=SI_KERNEL} ---`,
      "100 00:00:10.500000 +++ killed by SIGKILL +++",
    ],
    """
      requests refused or delayed: 1; with no sure holder: 0; locks named: 1

      pid 100: write lock on bytes 0-end of /db taken on line 1
        in the way: 5.000s; refusals: 0; waits: 1; perhaps: 0
        held: 12.500s, until line 4
      """,
  )
}

test "a summary of nothing is one line" with scenarios {
  expect_summary("5", ["100      0.000000 {fcntl("3</db>", "F_SETLK", "F_WRLCK", 0, 0)}) = 0"], """
    requests refused or delayed: 0; with no sure holder: 0; locks named: 0
    """)
}
