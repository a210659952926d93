// Locked files that are unlinked or renamed, in the trace or outside it.
import server/scenarios
import strace/traces { fcntl, refused }
import ./runs { expect_report }

test "removing what may be a symbolic link to a locked file is listed" with scenarios {
  expect_report(
    [
      `100 openat(AT_FDCWD</>, "/app/jobs.db", O_RDWR) = 3</data/jobs.db>`,
      "100 {fcntl("3</data/jobs.db>", "F_SETLK", "F_WRLCK", 0, 100)}) = 0",
      `200 unlink("/app/jobs.db") = 0`,
      `200 openat(AT_FDCWD</>, "/data/jobs.db", O_RDWR|O_CREAT, 0644) = 3</data/jobs.db>`,
      "200 {fcntl("3</data/jobs.db>", "F_SETLK", "F_WRLCK", 0, 10)}) = {refused}",
    ],
    """
      line 5: pid 200 asked for a write lock on bytes 0-9 of /data/jobs.db
        refused
        the trace doesn't show who stood in the way

      Held when the trace ends:
        /data/jobs.db (deleted): pid 100 has a write lock on bytes 0-99 taken on line 2

      Not understood:
        a name that may be a symbolic link to a locked file: line 3
      """,
    exit_code: 1,
  )
}

test "an unlink is listed for no guess if its file has no lock, or it gives the real name"
    with scenarios {
  opens = `openat(AT_FDCWD</>, "/var/run/app.pid", O_RDWR|O_CREAT, 0644) = 3</run/app.pid>`
  locks = "{fcntl("3</run/app.pid>", "F_SETLK", "F_WRLCK", 0, 0)}) = 0"
  expect_report(
    [
      "100 {opens}",
      "100 {locks}",
      "100 close(3</run/app.pid>) = 0",
      `100 unlink("/var/run/app.pid") = 0`,
      "200 {opens}",
      "200 {locks}",
      `200 unlink("/run/app.pid") = 0`,
    ],
    """
      Found no lock request that was refused or had to wait.

      Held when the trace ends:
        /run/app.pid (deleted): pid 200 has a write lock on bytes 0-end taken on line 6
      """,
  )
}

test "a relative name starts from the folder that a later line shows" with scenarios {
  expect_report(
    [
      "100 {fcntl("3</srv/db>", "F_SETLK", "F_WRLCK", 0, 10)}) = 0",
      `200 unlink("db") = 0`,
      `200 openat(AT_FDCWD</srv>, "db", O_RDWR|O_CREAT, 0666) = 3</srv/db>`,
      "200 {fcntl("3</srv/db>", "F_SETLK", "F_WRLCK", 20, 10)}) = 0",
      `300 openat(AT_FDCWD</srv>, "db", O_RDWR) = 3</srv/db>`,
      "300 {fcntl("3</srv/db>", "F_SETLK", "F_WRLCK", 0, 0)}) = {refused}",
    ],
    """
      line 6: pid 300 asked for a write lock on bytes 0-end of /srv/db
        refused
        blocked on bytes 20-29 by pid 200, with a write lock on bytes 20-29 taken on line 4

      Held when the trace ends:
        /srv/db: pid 200 has a write lock on bytes 20-29 taken on line 4
        /srv/db (deleted): pid 100 has a write lock on bytes 0-9 taken on line 1
      """,
  )
}

test "a relative name is listed if its process changes folder before -y shows one" with scenarios {
  expect_report(
    [
      "100 {fcntl("3</srv/db>", "F_SETLK", "F_WRLCK", 0, 10)}) = 0",
      `200 rename("db", "db.old") = 0`,
      `200 chdir("/srv") = 0`,
      `200 openat(AT_FDCWD</srv>, "db", O_RDWR) = 3</srv/db>`,
      "200 {fcntl("3</srv/db>", "F_SETLK", "F_WRLCK", 0, 10)}) = {refused}",
    ],
    """
      line 5: pid 200 asked for a write lock on bytes 0-9 of /srv/db
        refused
        blocked on bytes 0-9 by pid 100, with a write lock on bytes 0-9 taken on line 1

      Held when the trace ends:
        /srv/db: pid 100 has a write lock on bytes 0-9 taken on line 1

      Not understood:
        a name that may lead to a locked file: line 2
      """,
    exit_code: 1,
  )
}

test "an unlink through a linked folder that nothing has opened is listed" with scenarios {
  expect_report(
    [
      "100 {fcntl("3</run/x>", "F_SETLK", "F_WRLCK", 0, 10)}) = 0",
      `200 unlink("/var/run/x") = 0`,
      `200 openat(AT_FDCWD</>, "/var/run/x", O_RDWR|O_CREAT, 0666) = 4</run/x>`,
      "200 {fcntl("4</run/x>", "F_SETLK", "F_WRLCK", 20, 10)}) = 0",
      "300 {fcntl("3</run/x>", "F_SETLK", "F_WRLCK", 0, 0)}) = {refused}",
    ],
    """
      line 5: pid 300 asked for a write lock on bytes 0-end of /run/x
        refused
        blocked on bytes 0-9 by pid 100, with a write lock on bytes 0-9 taken on line 1
        blocked on bytes 20-29 by pid 200, with a write lock on bytes 20-29 taken on line 4

      Held when the trace ends:
        /run/x: pid 100 has a write lock on bytes 0-9 taken on line 1
        /run/x: pid 200 has a write lock on bytes 20-29 taken on line 4

      Not understood:
        a name that may lead to a locked file: line 2
      """,
    exit_code: 1,
  )
}

test "a namesake isn't listed if -y has shown it, or if its call fails or is followed"
    with scenarios {
  expect_report(
    [
      "100 {fcntl("3</srv/db>", "F_SETLK", "F_WRLCK", 0, 10)}) = 0",
      `200 openat(AT_FDCWD</>, "/tmp/db", O_RDWR) = 3</tmp/db>`,
      `200 unlink("/tmp/db") = 0`,
      `200 unlink("/tmp/olddb") = 0`,
      `200 unlink("/opt/db") = -1 ENOENT (No such file or directory)`,
      `200 rename("/srv/db", "/backup/db") = 0`,
      "300 {fcntl("3</backup/db>", "F_SETLK", "F_WRLCK", 0, 0)}) = {refused}",
    ],
    """
      line 7: pid 300 asked for a write lock on bytes 0-end of /backup/db
        refused
        blocked on bytes 0-9 by pid 100, with a write lock on bytes 0-9 taken on line 1

      Held when the trace ends:
        /backup/db: pid 100 has a write lock on bytes 0-9 taken on line 1
      """,
  )
}

test "a log that's rotated from outside is listed, whoever shows its new name" with scenarios {
  expect_report(
    [
      `100 openat(AT_FDCWD</>, "/log", O_RDWR) = 3</log>`,
      "100 {fcntl("3</log>", "F_SETLK", "F_WRLCK", 0, 10)}) = 0",
      `200 openat(AT_FDCWD</>, "/log", O_RDWR) = 3</log>`,
      "200 {fcntl("3</log.1>", "F_SETLK", "F_WRLCK", 0, 10)}) = {refused}",
      `300 openat(AT_FDCWD</>, "/log", O_RDWR) = 3</log>`,
      "300 {fcntl("3</log>", "F_SETLK", "F_WRLCK", 20, 10)}) = 0",
      `400 openat(AT_FDCWD</>, "/log", O_RDWR) = 3</log>`,
      "400 {fcntl("3</log>", "F_SETLK", "F_WRLCK", 0, 0)}) = {refused}",
    ],
    """
      line 4: pid 200 asked for a write lock on bytes 0-9 of /log.1
        refused
        the trace doesn't show who stood in the way

      line 8: pid 400 asked for a write lock on bytes 0-end of /log
        refused
        blocked on bytes 20-29 by pid 300, with a write lock on bytes 20-29 taken on line 6

      Held when the trace ends:
        /log: pid 300 has a write lock on bytes 20-29 taken on line 6

      Not understood:
        a locked file whose name changed outside the trace, so its locks are dropped: line 4
      """,
    exit_code: 1,
  )
}

test "one trace can show a folder, an open's file and a seek during a lockf, each of them late"
    with scenarios {
  expect_report(
    [
      `100 openat(AT_FDCWD</srv>, "db", O_RDWR) = 3</srv/db>`,
      "100 {fcntl("3</srv/db>", "F_SETLK", "F_WRLCK", 0, 10)}) = 0",
      `200 unlink("db" <unfinished ...>`,
      `300 openat(AT_FDCWD</>, "/srv/db", O_RDWR|O_CREAT, 0666) = 3</srv/db>`,
      "300 {fcntl("3</srv/db>", "F_SETLK", "F_WRLCK", 5, 10)}) = {refused}",
      "200 <... unlink resumed>) = 0",
      "300 close(3</srv/db>(deleted)) = 0",
      `200 openat(AT_FDCWD</srv>, "db", O_RDWR|O_CREAT, 0666) = 3</srv/db>`,
      `200 write(3</srv/db>, "ab", 2) = 2`,
      "200 fork() = 201",
      "200 {fcntl("3</srv/db>", "F_SETLK", "F_WRLCK", 0, 10, "SEEK_CUR")} <unfinished ...>",
      "201 lseek(3</srv/db>, 100, SEEK_SET) = 100",
      "200 <... fcntl resumed>) = 0",
    ],
    """
      line 5: pid 300 asked for a write lock on bytes 5-14 of /srv/db
        refused
        blocked on bytes 5-9 by pid 100, with a write lock on bytes 0-9 taken on line 2

      Held when the trace ends:
        /srv/db (deleted): pid 100 has a write lock on bytes 0-9 taken on line 2

      Not understood:
        a lock call that counts from a position that the trace doesn't give: line 11
      """,
    exit_code: 1,
  )
}

test "a child's write can show a rotation, and the next log then has locks of its own"
    with scenarios {
  expect_report(
    [
      `100 openat(AT_FDCWD</>, "/log", O_RDWR) = 3</log>`,
      "100 {fcntl("3</log>", "F_SETLK", "F_WRLCK", 0, 10)}) = 0",
      "100 fork() = 200",
      `200 write(3</log.1>, "x", 1) = 1`,
      `300 openat(AT_FDCWD</>, "/log", O_RDWR) = 3</log>`,
      "300 {fcntl("3</log>", "F_SETLK", "F_WRLCK", 5, 10)}) = 0",
      "100 close(3</log.1>) = 0",
      `100 openat(AT_FDCWD</>, "/log", O_RDWR) = 3</log>`,
      "100 {fcntl("3</log>", "F_SETLK", "F_WRLCK", 0, 10)}) = {refused}",
    ],
    """
      line 9: pid 100 asked for a write lock on bytes 0-9 of /log
        refused
        blocked on bytes 5-9 by pid 300, with a write lock on bytes 5-14 taken on line 6

      Held when the trace ends:
        /log: pid 300 has a write lock on bytes 5-14 taken on line 6

      Not understood:
        a locked file whose name changed outside the trace, so its locks are dropped: line 4
      """,
    exit_code: 1,
  )
}

test "a lock follows a hard link that's made by relative names before -y shows the folder"
    with scenarios {
  expect_report(
    [
      "100 {fcntl("3</srv/db>", "F_SETLK", "F_WRLCK", 0, 10)}) = 0",
      `200 rename("db", "/srv/db") = 0`,
      `200 link("db", "kept") = 0`,
      `200 unlink("db") = 0`,
      `200 openat(AT_FDCWD</srv>, "db", O_RDWR) = -1 ENOENT (No such file or directory)`,
      "300 {fcntl("3</srv/kept>", "F_SETLK", "F_RDLCK", 9, 0)}) = {refused}",
    ],
    """
      line 6: pid 300 asked for a read lock on bytes 9-end of /srv/kept
        refused
        blocked on byte 9 by pid 100, with a write lock on bytes 0-9 taken on line 1

      Held when the trace ends:
        /srv/kept: pid 100 has a write lock on bytes 0-9 taken on line 1

      Not understood:
        a name that may lead to a locked file: line 2
      """,
    exit_code: 1,
  )
}
