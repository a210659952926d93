// The paragraphs and the sections of the full report.
import server/scenarios
import strace/traces { fcntl, refused }
import ./runs { expect_report }

test "a refusal names each holder, overlap and line" with scenarios {
  expect_report(
    [
      "1 {fcntl("3</db>", "F_SETLK", "F_WRLCK", 0, 100)}) = 0",
      "2 {fcntl("3</db>", "F_SETLK", "F_RDLCK", 149, 0)}) = 0",
      "1 {fcntl("3</db>", "F_SETLK", "F_UNLCK", 60, 10)}) = 0",
      "3 {fcntl("3</db>", "F_SETLK", "F_WRLCK", 50, 100)}) = -1 EAGAIN (Resource temporarily unavailable)",
    ],
    """
      line 4: pid 3 asked for a write lock on bytes 50-149 of /db
        refused
        blocked on bytes 50-59 by pid 1, with a write lock on bytes 0-59 taken on line 1
        blocked on bytes 70-99 by pid 1, with a write lock on bytes 70-99 taken on line 1
        blocked on byte 149 by pid 2, with a read lock on bytes 149-end taken on line 2

      Held when the trace ends:
        /db: pid 1 has a write lock on bytes 0-59 taken on line 1
        /db: pid 1 has a write lock on bytes 70-99 taken on line 1
        /db: pid 2 has a read lock on bytes 149-end taken on line 2
      """,
  )
}

test "a paragraph says how its wait ended" with scenarios {
  wait = fcntl("3</db>", "F_SETLKW", "F_WRLCK", 0, 1)
  expect_report(
    [
      "1 {wait}) = 0",
      "2 {wait}) = ? ERESTARTSYS (To be restarted if SA_RESTART is set) <0.250000>",
      "3 {wait}) = -1 EDEADLK (Resource deadlock avoided)",
      "4 {wait}) = ?",
      "1 close(3</db> <unfinished ...>",
      "2 {wait} <unfinished ...>",
      "1 <... close resumed>) = 0",
      "2 <... fcntl resumed>) = 0",
      "3 {wait} <unfinished ...>",
    ],
    """
      line 2: pid 2 asked for a write lock on byte 0 of /db
        waited 250ms until a signal interrupted it on line 2, and was never granted
        blocked on byte 0 by pid 1, with a write lock on byte 0 taken on line 1

      line 3: pid 3 asked for a write lock on byte 0 of /db
        refused, since waiting would have been a deadlock
        blocked on byte 0 by pid 1, with a write lock on byte 0 taken on line 1

      line 4: pid 4 asked for a write lock on byte 0 of /db
        waited until it was killed on line 4, and was never granted
        blocked on byte 0 by pid 1, with a write lock on byte 0 taken on line 1

      line 6: pid 2 asked for a write lock on byte 0 of /db
        may have waited, and was granted on line 8
        perhaps blocked on byte 0 by pid 1, with a write lock on byte 0 taken on line 1

      line 9: pid 3 asked for a write lock on byte 0 of /db
        was still waiting when its trace ended on line 9
        blocked on byte 0 by pid 2, with a write lock on byte 0 taken on line 8 (asked for on line 6)

      Held when the trace ends:
        /db: pid 2 has a write lock on byte 0 taken on line 8 (asked for on line 6)
      """,
  )
}

test "a holder that wasn't traced isn't made up" with scenarios {
  expect_report(
    ["{fcntl("3</db>", "F_SETLKW", "F_RDLCK", 0, 0)}) = 0 <4.500000>", "close(3</db>) = 0"],
    """
      line 1: the traced process asked for a read lock on bytes 0-end of /db
        waited 4.5s, and was granted on line 1
        the trace doesn't show who stood in the way
      """,
  )
}

test "a holder is blamed for sure while its wait for a read lock is blocked" with scenarios {
  expect_report(
    [
      "100 {fcntl("3</db>", "F_SETLK", "F_WRLCK", 0, 10)}) = 0",
      "200 {fcntl("3</db>", "F_SETLK", "F_WRLCK", 10, 10)}) = 0",
      "100 {fcntl("3</db>", "F_SETLKW", "F_RDLCK", 0, 20)} <unfinished ...>",
      "300 {fcntl("3</db>", "F_SETLKW", "F_RDLCK", 0, 5)} <unfinished ...>",
      "400 {fcntl("3</db>", "F_SETLK", "F_WRLCK", 0, 5)}) = {refused}",
      "200 close(3</db>) = 0",
      "100 <... fcntl resumed>) = 0",
      "300 <... fcntl resumed>) = 0",
    ],
    """
      line 3: pid 100 asked for a read lock on bytes 0-19 of /db
        waited, and was granted on line 7
        blocked on bytes 10-19 by pid 200, with a write lock on bytes 10-19 taken on line 2

      line 4: pid 300 asked for a read lock on bytes 0-4 of /db
        waited, and was granted on line 8
        blocked on bytes 0-4 by pid 100, with a write lock on bytes 0-9 taken on line 1

      line 5: pid 400 asked for a write lock on bytes 0-4 of /db
        refused
        blocked on bytes 0-4 by pid 100, with a write lock on bytes 0-9 taken on line 1

      Held when the trace ends:
        /db: pid 100 has a read lock on bytes 0-19 taken on line 7 (asked for on line 3)
        /db: pid 300 has a read lock on bytes 0-4 taken on line 8 (asked for on line 4)
      """,
  )
}

test "what isn't understood is listed, and the exit code says so" with scenarios {
  expect_report(
    [
      "1 flock(3</db>, LOCK_EX) = 0",
      "a line from a log",
      "1 flock(3</db>, LOCK_UN) = 0",
      "1 {fcntl("3</db>", "F_SETLK", "F_WRLCK", 0, 1)}) = -1 ENOLCK (No locks available)",
      "1 {fcntl("3</db>", "F_SETLK", "F_WRLCK", 0, 1)}) = 0",
      "2 {fcntl("3</db>", "F_SETLK", "F_WRLCK", 0, 1)}) = 0",
      "2 close(3</db>) = 0",
    ],
    """
      Found no lock request that was refused or had to wait.

      Lock calls that failed, but not because of another lock:
        line 4: ENOLCK

      Releases missing from the trace:
        line 6: pid 2 was granted byte 0 of /db, though pid 1 had a write lock on byte 0 taken on line 5

      Not understood:
        flock, whose locks belong to an open file and not to a process: lines 1, 3
        text that isn't strace's: line 2
      """,
    exit_code: 1,
  )
}

test "a downgrade casts doubt once the holder that blocks it may have been killed" with scenarios {
  expect_report(
    [
      "100 {fcntl("3</db>", "F_SETLK", "F_WRLCK", 0, 10)}) = 0",
      "200 {fcntl("3</db>", "F_SETLK", "F_WRLCK", 10, 10)}) = 0",
      "100 {fcntl("3</db>", "F_SETLKW", "F_RDLCK", 0, 20)} <unfinished ...>",
      "300 {fcntl("3</db>", "F_SETLK", "F_WRLCK", 0, 5)}) = {refused}",
      "200 getpid() = 200",
      "300 {fcntl("3</db>", "F_SETLK", "F_WRLCK", 0, 5)}) = {refused}",
      "200 +++ killed by SIGKILL +++",
      "100 <... fcntl resumed>) = 0",
    ],
    """
      line 3: pid 100 asked for a read lock on bytes 0-19 of /db
        waited, and was granted on line 8
        blocked on bytes 10-19 by pid 200, with a write lock on bytes 10-19 taken on line 2

      line 4: pid 300 asked for a write lock on bytes 0-4 of /db
        refused
        blocked on bytes 0-4 by pid 100, with a write lock on bytes 0-9 taken on line 1

      line 6: pid 300 asked for a write lock on bytes 0-4 of /db
        refused
        perhaps blocked on bytes 0-4 by pid 100, with a write lock on bytes 0-9 taken on line 1
        perhaps blocked on bytes 0-4 by pid 100, with a read lock on bytes 0-19 taken on line 8 (asked for on line 3)

      Held when the trace ends:
        /db: pid 100 has a read lock on bytes 0-19 taken on line 8 (asked for on line 3)
      """,
  )
}

test "a deadlock and the wait that it would have met each name the other's lock" with scenarios {
  expect_report(
    [
      "100 {fcntl("3</db>", "F_SETLK", "F_WRLCK", 0, 10)}) = 0",
      "200 {fcntl("3</db>", "F_SETLK", "F_WRLCK", 20, -10)}) = 0",
      "100 {fcntl("3</db>", "F_SETLKW", "F_WRLCK", 5, 10)} <unfinished ...>",
      "200 {fcntl("3</db>", "F_SETLKW", "F_WRLCK", 0, 1)}) = -1 EDEADLK (Resource deadlock avoided)",
      "200 close(3</db>) = 0",
      "100 <... fcntl resumed>) = 0 <2.500900>",
    ],
    """
      line 3: pid 100 asked for a write lock on bytes 5-14 of /db
        waited 2.5s, and was granted on line 6
        blocked on bytes 10-14 by pid 200, with a write lock on bytes 10-19 taken on line 2

      line 4: pid 200 asked for a write lock on byte 0 of /db
        refused, since waiting would have been a deadlock
        blocked on byte 0 by pid 100, with a write lock on bytes 0-9 taken on line 1

      Held when the trace ends:
        /db: pid 100 has a write lock on bytes 0-4 taken on line 1
        /db: pid 100 has a write lock on bytes 5-14 taken on line 6 (asked for on line 3)
      """,
  )
}

test "the closing sections come in order, and list two threads that race" with scenarios {
  expect_report(
    [
      "100 clone(child_stack=0x7f20, flags=CLONE_VM|CLONE_FILES|CLONE_THREAD) = 101",
      "100 {fcntl("3</db>", "F_SETLK", "F_WRLCK", 0, 10)} <unfinished ...>",
      "101 {fcntl("3</db>", "F_SETLK", "F_RDLCK", 0, 10)}) = 0",
      "100 <... fcntl resumed>) = 0",
      "200 {fcntl("3</db>", "F_SETLK", "F_WRLCK", 50, 1)}) = -1 ENOLCK (No locks available)",
      "200 {fcntl("3</db>", "F_SETLK", "F_WRLCK", 5, 10)}) = 0",
    ],
    """
      Found no lock request that was refused or had to wait.

      Held when the trace ends:
        /db: pid 100 has a write lock on bytes 0-4 taken on line 4 (asked for on line 2)
        /db: pid 200 has a write lock on bytes 5-14 taken on line 6

      Lock calls that failed, but not because of another lock:
        line 5: ENOLCK

      Releases missing from the trace:
        line 6: pid 200 was granted bytes 5-9 of /db, though pid 100 had a write lock on bytes 0-9 taken on line 4 (asked for on line 2)

      Not understood:
        a call that overlaps another thread's on the same bytes, so either may be first: line 3
      """,
    exit_code: 1,
  )
}
