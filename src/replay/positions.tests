import strace/traces { fcntl }
import ./replays { reasons, replayed }

const lockf: Text = "{fcntl("3", "F_SETLK", "F_WRLCK", 0, 1, "SEEK_CUR")}) = 0"

// Returns the byte that lockf locks after these calls, or none if the call is listed instead.
fn locked_byte(calls: [Text]) -> Int? {
  lines = [`1 write(1, "hi", 2) = 2`, `1 open("/a", O_RDWR) = 3`] + calls + ["1 {lockf}"]
  found = replayed(lines)
  if found.held is [held] { return held.lock.range.first }
  expect reasons(found) == [(lines.size, :unknown_position)]
  none
}

test "seeks, reads and writes move the position" {
  expect locked_byte([]) == 0
  expect locked_byte(["1 lseek(3, -5, SEEK_END) = 95"]) == 95
  expect locked_byte([`1 read(3, "abc", 9) = 3`, `1 write(3, "de", 2) = 2`]) == 5
  expect locked_byte([`1 pwrite64(3, "de", 2, 7) = 2`, `1 read(3, 0x7f, 9) = -1 EIO (x)`]) == 0
}

test "a dup and a fork share the position, and another open doesn't" {
  expect locked_byte(["1 dup(3) = 4", "1 fork() = 2", "2 lseek(4, 7, SEEK_SET) = 7"]) == 7
  expect locked_byte([`1 open("/a", O_RDWR) = 4`, "1 lseek(4, 7, SEEK_SET) = 7"]) == 0
}

test "a position that the trace doesn't give isn't guessed" {
  appends = each("1 fcntl(3, F_SETFL, O_RDWR|O_APPEND) = 0", `1 open("/a", O_RDWR|O_APPEND) = 3`)
  expect locked_byte([appends]) == 0
  expect locked_byte([appends, `1 write(3, "de", 2) = 2`]) is none
  expect locked_byte(["1 sendfile(1, 3, NULL, 9) = 9"]) is none
  expect locked_byte(["1 close(3) = 0", "1 dup(5</a>) = 3"]) is none
  expect reasons(replayed([`open("/a", O_RDWR) = 3`, lockf])) == [(2, :unknown_position)]
}

// Returns the bytes that are locked, and the lines that are listed, after attaching to processes.
fn after_attaching(calls: [Text]) -> (List<Int>, List<Int>) {
  lines = [`1 write(1, "hi", 2) = 2`] + calls.map(call => call.replace("(3,", "(3</a>,"))
  found = replayed(lines)
  (found.held.map(held => held.lock.range.first), found.listings.map(listing => listing.line))
}

test "a seek counts, even as the first use of a descriptor that the trace doesn't open" {
  expect after_attaching(["1 lseek(3, 5, SEEK_SET) = 5", "1 {lockf}"]) == ([5], [])
}

test "another process may share the position of a descriptor that the trace doesn't open" {
  expect after_attaching([
    "1 fcntl(3, F_SETFD, 0) = 0",
    "1 lseek(3, 5, SEEK_SET) = 5",
    "2 lseek(3, 500, SEEK_SET) = 500",
    "1 {lockf}",
  ]) == ([], [5])
}

// Processes 1 to 3 share a position. Returns the lines that are listed, of those that follow.
fn listed_among(calls: [Text]) -> List<Int> {
  start: List<Text> = [
    `1 write(1, "hi", 2) = 2`,
    `1 open("/a", O_RDWR) = 3`,
    "1 fork() = 2",
    "1 fork() = 3",
  ]
  replayed(start + calls).listings.map(listing => listing.line - start.size)
}

test "a call that's under way only counts if it may move the position" {
  (start, ending, moves) = each(
    ("write(3, \"ab\", 2", "write resumed>) = 2", true),
    ("sendfile(1, 3, NULL, 9", "sendfile resumed>) = 9", true),
    ("read(3, ", "read resumed> <unfinished ...>) = ?", true),
    ("write(3, \"ab\", 2", "write resumed>) = -1 ENOSPC (x)", false),
    ("lseek(3, 0, SEEK_CUR", "lseek resumed>) = 0", false),
  )
  expect listed_among(["2 {start} <unfinished ...>", "1 {lockf}", "2 <... {ending}"])
    == if moves { [2] } else { [] }
}

test "an unlock can't wait, whatever its command, so it's listed if a move begins meanwhile" {
  unlocks = fcntl("3", each("F_SETLK", "F_SETLKW"), "F_UNLCK", 0, 1, "SEEK_CUR")
  expect listed_among([
    "1 {unlocks} <unfinished ...>",
    "2 lseek(3, 7, SEEK_SET) = 7",
    "1 <... fcntl resumed>) = 0",
  ]) == [1]
}
