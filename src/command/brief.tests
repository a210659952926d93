// The report that --brief prints.
import server/scenarios
import strace/traces { fcntl, refused }
import ./runs { expect_report }

test "--brief folds a holder's lines, and leaves a single one as it is" with scenarios {
  expect_report(
    [
      `100 openat(AT_FDCWD, "/db", O_RDWR) = 3`,
      "100 {fcntl("3", "F_SETLK", "F_WRLCK", 0, 10)}) = 0",
      "100 {fcntl("3", "F_SETLK", "F_WRLCK", 10, 10)}) = 0",
      "100 {fcntl("3", "F_SETLK", "F_WRLCK", 20, 10)}) = 0",
      `200 openat(AT_FDCWD, "/db", O_RDWR) = 3`,
      "200 {fcntl("3", "F_SETLK", "F_WRLCK", 5, 20)}) = {refused}",
      "200 {fcntl("3", "F_SETLK", "F_RDLCK", 12, 1)}) = {refused}",
    ],
    """
      line 6: pid 200 asked for a write lock on bytes 5-24 of /db
        refused
        blocked on bytes 5-24 by pid 100, with 3 write locks on bytes 0-29 taken on lines 2 to 4

      line 7: pid 200 asked for a read lock on byte 12 of /db
        refused
        blocked on byte 12 by pid 100, with a write lock on bytes 10-19 taken on line 3

      Held when the trace ends:
        /db: pid 100 has 3 write locks on bytes 0-29 taken on lines 2 to 4
      """,
    options: "--brief",
  )
}

test "a folded line stands where its first line stood, however the locks were taken"
    with scenarios {
  expect_report(
    [
      `100 openat(AT_FDCWD, "/db", O_RDWR) = 3`,
      `101 openat(AT_FDCWD, "/db", O_RDWR) = 3`,
      `102 openat(AT_FDCWD, "/db", O_RDWR) = 3`,
      `200 openat(AT_FDCWD, "/db", O_RDWR) = 3`,
      "101 {fcntl("3", "F_SETLK", "F_RDLCK", 20, 10)}) = 0",
      "100 {fcntl("3", "F_SETLK", "F_RDLCK", 0, 10)}) = 0",
      "102 {fcntl("3", "F_SETLKW", "F_RDLCK", 5, 1)} <unfinished ...>",
      "101 {fcntl("3", "F_SETLK", "F_RDLCK", 10, 10)}) = 0",
      "102 <... fcntl resumed>) = 0",
      "100 {fcntl("3", "F_SETLK", "F_RDLCK", 10, 10)}) = 0",
      "101 {fcntl("3", "F_SETLK", "F_RDLCK", 0, 10)}) = 0",
      "200 {fcntl("3", "F_SETLK", "F_WRLCK", 0, 0)}) = {refused}",
    ],
    """
      line 12: pid 200 asked for a write lock on bytes 0-end of /db
        refused
        blocked on bytes 0-29 by pid 101, with 3 read locks on bytes 0-29 taken on lines 5 to 11
        blocked on bytes 0-19 by pid 100, with 2 read locks on bytes 0-19 taken on lines 6 to 10
        blocked on byte 5 by pid 102, with a read lock on byte 5 taken on line 9 (asked for on line 7)

      Held when the trace ends:
        /db: pid 100 has 2 read locks on bytes 0-19 taken on lines 6 to 10
        /db: pid 101 has 3 read locks on bytes 0-29 taken on lines 5 to 11
        /db: pid 102 has a read lock on byte 5 taken on line 9 (asked for on line 7)
      """,
    options: "--brief",
  )
}

test "lines of different modes don't fold" with scenarios {
  expect_report(
    [
      `100 openat(AT_FDCWD, "/db", O_RDWR) = 3`,
      "100 {fcntl("3", "F_SETLK", "F_WRLCK", 0, 10)}) = 0",
      "100 {fcntl("3", "F_SETLK", "F_WRLCK", 10, 10)}) = 0",
      "100 {fcntl("3", "F_SETLK", "F_RDLCK", 20, 10)}) = 0",
      "100 {fcntl("3", "F_SETLK", "F_RDLCK", 30, 0)}) = 0",
      `200 openat(AT_FDCWD, "/db", O_RDWR) = 3`,
      "200 {fcntl("3", "F_SETLK", "F_WRLCK", 15, 0)}) = {refused}",
      "200 {fcntl("3", "F_SETLK", "F_RDLCK", 0, 0)}) = {refused}",
    ],
    """
      line 7: pid 200 asked for a write lock on bytes 15-end of /db
        refused
        blocked on bytes 15-19 by pid 100, with a write lock on bytes 10-19 taken on line 3
        blocked on bytes 20-end by pid 100, with 2 read locks on bytes 20-end taken on lines 4 to 5

      line 8: pid 200 asked for a read lock on bytes 0-end of /db
        refused
        blocked on bytes 0-19 by pid 100, with 2 write locks on bytes 0-19 taken on lines 2 to 3

      Held when the trace ends:
        /db: pid 100 has 2 write locks on bytes 0-19 taken on lines 2 to 3
        /db: pid 100 has 2 read locks on bytes 20-end taken on lines 4 to 5
      """,
    options: "--brief",
  )
}

test "a wait's folded line counts the same bytes each time that they were locked" with scenarios {
  expect_report(
    [
      `100 openat(AT_FDCWD, "/db", O_RDWR) = 3`,
      `200 openat(AT_FDCWD, "/db", O_RDWR) = 3`,
      `300 openat(AT_FDCWD, "/db", O_RDWR) = 3`,
      "100 {fcntl("3", "F_SETLK", "F_WRLCK", 0, 1)}) = 0",
      "200 {fcntl("3", "F_SETLKW", "F_WRLCK", 0, 1)} <unfinished ...>",
      "300 {fcntl("3", "F_SETLKW", "F_WRLCK", 0, 1)} <unfinished ...>",
      "100 {fcntl("3", "F_SETLK", "F_UNLCK", 0, 1)}) = 0",
      "300 <... fcntl resumed>) = 0",
      "300 {fcntl("3", "F_SETLK", "F_UNLCK", 0, 1)}) = 0",
      "100 {fcntl("3", "F_SETLK", "F_WRLCK", 0, 1)}) = 0",
      "100 {fcntl("3", "F_SETLK", "F_UNLCK", 0, 1)}) = 0",
      "300 {fcntl("3", "F_SETLK", "F_WRLCK", 0, 1)}) = 0",
      "300 {fcntl("3", "F_SETLK", "F_UNLCK", 0, 1)}) = 0",
      "200 <... fcntl resumed>) = 0",
    ],
    """
      line 5: pid 200 asked for a write lock on byte 0 of /db
        waited, and was granted on line 14
        blocked on byte 0 by pid 100, with 2 write locks on byte 0 taken on lines 4 to 10
        blocked on byte 0 by pid 300, with 2 write locks on byte 0 taken on lines 8 to 12

      line 6: pid 300 asked for a write lock on byte 0 of /db
        waited, and was granted on line 8
        blocked on byte 0 by pid 100, with a write lock on byte 0 taken on line 4

      Held when the trace ends:
        /db: pid 200 has a write lock on byte 0 taken on line 14 (asked for on line 5)
      """,
    options: "--brief",
  )
}

test "sure lines don't fold with those that say perhaps" with scenarios {
  expect_report(
    [
      `100 openat(AT_FDCWD, "/db", O_RDWR) = 3`,
      "100 {fcntl("3", "F_SETLK", "F_WRLCK", 0, 10)}) = 0",
      "100 {fcntl("3", "F_SETLK", "F_WRLCK", 10, 10)}) = 0",
      "100 {fcntl("3", "F_SETLK", "F_WRLCK", 20, 10)}) = 0",
      "100 {fcntl("3", "F_SETLK", "F_WRLCK", 30, 10)}) = 0",
      `200 openat(AT_FDCWD, "/db", O_RDWR) = 3`,
      "100 {fcntl("3", "F_SETLK", "F_UNLCK", 20, 20)} <unfinished ...>",
      "200 {fcntl("3", "F_SETLK", "F_WRLCK", 0, 35)}) = {refused}",
      "100 <... fcntl resumed>) = 0",
    ],
    """
      line 8: pid 200 asked for a write lock on bytes 0-34 of /db
        refused
        blocked on bytes 0-19 by pid 100, with 2 write locks on bytes 0-19 taken on lines 2 to 3
        perhaps blocked on bytes 20-34 by pid 100, with 2 write locks on bytes 20-39 taken on lines 4 to 5

      Held when the trace ends:
        /db: pid 100 has 2 write locks on bytes 0-19 taken on lines 2 to 3
      """,
    options: "--brief",
  )
}

test "--brief counts each part of a grant, keeps files apart and leaves the other sections"
    with scenarios {
  expect_report(
    [
      `100 openat(AT_FDCWD, "/a", O_RDWR) = 3`,
      `100 openat(AT_FDCWD, "/b", O_RDWR) = 4`,
      "100 {fcntl("3", "F_SETLK", "F_WRLCK", 0, 30)}) = 0",
      "101 {fcntl("3", "F_SETLK", "F_WRLCK", 10, 10)}) = 0",
      "101 {fcntl("4", "F_SETLK", "F_WRLCK", 30, 10)}) = 0",
      "100 {fcntl("4", "F_SETLK", "F_WRLCK", 40, 10)}) = 0",
      "100 frobnicate(1, 2) = 0",
    ],
    """
      Found no lock request that was refused or had to wait.

      Held when the trace ends:
        /a: pid 100 has 3 write locks on bytes 0-29 taken on lines 3 to 4
        /b: pid 100 has 2 write locks on bytes 30-49 taken on lines 5 to 6

      Not understood:
        frobnicate, an unknown call: line 7
      """,
    exit_code: 1,
    threads: "PID TID\n100 100\n100 101\n",
    options: "--brief",
  )
}

test "--brief doesn't fold over bytes that were unlocked, and that another process took"
    with scenarios {
  expect_report(
    [
      "1 {fcntl("3</db>", "F_SETLK", "F_WRLCK", 0, 30)}) = 0",
      "1 {fcntl("3</db>", "F_SETLK", "F_WRLCK", 30, 10)}) = 0",
      "1 {fcntl("3</db>", "F_SETLK", "F_UNLCK", 10, 10)}) = 0",
      "2 {fcntl("3</db>", "F_SETLK", "F_WRLCK", 10, 10)}) = 0",
      "3 {fcntl("3</db>", "F_SETLK", "F_RDLCK", 5, 30)}) = {refused}",
    ],
    """
      line 5: pid 3 asked for a read lock on bytes 5-34 of /db
        refused
        blocked on bytes 5-9 by pid 1, with a write lock on bytes 0-9 taken on line 1
        blocked on bytes 20-34 by pid 1, with 2 write locks on bytes 20-39 taken on lines 1 to 2
        blocked on bytes 10-19 by pid 2, with a write lock on bytes 10-19 taken on line 4

      Held when the trace ends:
        /db: pid 1 has a write lock on bytes 0-9 taken on line 1
        /db: pid 2 has a write lock on bytes 10-19 taken on line 4
        /db: pid 1 has 2 write locks on bytes 20-39 taken on lines 1 to 2
      """,
    options: "--brief",
  )
}

test "--brief doesn't fold over bytes whose request was interrupted" with scenarios {
  expect_report(
    [
      "1 {fcntl("3</db>", "F_SETLK", "F_WRLCK", 0, 1)}) = 0",
      "1 {fcntl("3</db>", "F_SETLKW", "F_WRLCK", 1, 1)}) = -1 EINTR (Interrupted system call)",
      "1 {fcntl("3</db>", "F_SETLK", "F_WRLCK", 2, 1)}) = 0",
    ],
    """
      line 2: pid 1 asked for a write lock on byte 1 of /db
        waited until a signal interrupted it on line 2, and was never granted
        the trace doesn't show who stood in the way

      Held when the trace ends:
        /db: pid 1 has a write lock on byte 0 taken on line 1
        /db: pid 1 has a write lock on byte 2 taken on line 3
      """,
    options: "--brief",
  )
}

test "--brief changes nothing with --top" with scenarios {
  expect_report(
    [
      `100 openat(AT_FDCWD, "/db", O_RDWR) = 3`,
      "100 {fcntl("3", "F_SETLK", "F_WRLCK", 0, 10)}) = 0",
      "100 {fcntl("3", "F_SETLK", "F_WRLCK", 10, 10)}) = 0",
      "100 {fcntl("3", "F_SETLK", "F_WRLCK", 20, 10)}) = 0",
      `200 openat(AT_FDCWD, "/db", O_RDWR) = 3`,
      "200 {fcntl("3", "F_SETLK", "F_WRLCK", 5, 20)}) = {refused}",
      "200 {fcntl("3", "F_SETLK", "F_RDLCK", 12, 1)}) = {refused}",
    ],
    """
      requests refused or delayed: 2; with no sure holder: 0; locks named: 3

      pid 100: write lock on bytes 10-19 of /db taken on line 3
        in the way: unknown; refusals: 2; waits: 0; perhaps: 0
        held: unknown, until the trace ends

      pid 100: write lock on bytes 0-9 of /db taken on line 2
        in the way: unknown; refusals: 1; waits: 0; perhaps: 0
        held: unknown, until the trace ends
      """,
    options: "--brief --top 2",
  )
}
