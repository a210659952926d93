// Lock calls that count from the position of their descriptor.
import server/scenarios
import strace/traces { fcntl, refused }
import ./runs { expect_report }

test "a lockf is listed if a seek on its descriptor is under way" with scenarios {
  expect_report(
    [
      `100 openat(AT_FDCWD</>, "/db", O_RDWR) = 3</db>`,
      `100 read(3</db>, "", 1) = 0`,
      "100 fork() = 200",
      "200 lseek(3</db>, 100, SEEK_SET <unfinished ...>",
      "100 {fcntl("3</db>", "F_SETLK", "F_WRLCK", 0, 10, "SEEK_CUR")}) = 0",
      "200 <... lseek resumed>) = 100",
      "300 {fcntl("3</db>", "F_SETLK", "F_WRLCK", 0, 0)}) = {refused}",
    ],
    """
      line 7: pid 300 asked for a write lock on bytes 0-end of /db
        refused
        the trace doesn't show who stood in the way

      Not understood:
        a lock call that counts from a position that the trace doesn't give: line 5
      """,
    exit_code: 1,
  )
}

test "a lockf that waits keeps the position that it began with" with scenarios {
  expect_report(
    [
      `100 openat(AT_FDCWD</>, "/db", O_RDWR) = 3</db>`,
      `100 write(3</db>, "ab", 2) = 2`,
      "100 fork() = 200",
      "100 {fcntl("3</db>", "F_SETLK", "F_WRLCK", 0, 10, "SEEK_CUR")}) = 0",
      "200 {fcntl("3</db>", "F_SETLKW", "F_WRLCK", 0, 10, "SEEK_CUR")} <unfinished ...>",
      `100 write(3</db>, "cde", 3) = 3`,
      "100 close(3</db>) = 0",
      "200 <... fcntl resumed>) = 0",
    ],
    """
      line 5: pid 200 asked for a write lock on bytes 2-11 of /db
        waited, and was granted on line 8
        blocked on bytes 2-11 by pid 100, with a write lock on bytes 2-11 taken on line 4

      Held when the trace ends:
        /db: pid 200 has a write lock on bytes 2-11 taken on line 8 (asked for on line 5)
      """,
  )
}
