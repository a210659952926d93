import strace/traces { fcntl, refused }
import ./printed { summary_of }

// Each process has the byte with its own number.
fn takes(pid: Int, time: Str) -> Text {
  "{pid} 10:00:{time} {fcntl("3</db>", "F_SETLK", "F_WRLCK", pid, 1)}) = 0"
}

fn refused_by(pid: Int, time: Str, duration: Str = "0.0") -> Text {
  "9 10:00:{time} {fcntl("3</db>", "F_SETLK", "F_WRLCK", pid, 1)}) = {refused} <{duration}>"
}

// Returns the holders in the summary's order, after pids 1 to 3 have taken their locks.
fn order_after(later: [Text]) -> List<Int> {
  summary_of([takes(1, "00"), takes(2, "00"), takes(3, "00")] + later)
    .filter_map(line => { (try line.strip_prefix("pid ")).cut(':').0.to_int() })
}

test "times are compared as they're printed, and then counts" {
  order = order_after([
    refused_by(1, "01", "0.001999"),
    refused_by(2, "02", "0.001000"),
    refused_by(2, "02"),
    refused_by(3, "03", "0.002000"),
  ])
  expect order == [3, 2, 1]
}

test "if times and counts tie, the most perhaps comes first, and then the earliest line" {
  order = order_after(
    [
      "3 10:00:01 close(3</db> <unfinished ...>",
      refused_by(3, "01"),
      refused_by(3, "01"),
      "2 10:00:01 close(3</db> <unfinished ...>",
      refused_by(2, "01"),
      "1 10:00:01 close(3</db> <unfinished ...>",
      refused_by(1, "01"),
    ] + [1, 2, 3].map(pid => "{pid} 10:00:02 <... close resumed>) = 0")
  )
  expect order == [3, 1, 2]
}

test "a lock that's lost before it's taken was held for no time" {
  lines = summary_of([
    "1 10:00:00 clone(flags=CLONE_FILES|CLONE_THREAD) = 11",
    "11 10:00:01 {fcntl("3</db>", "F_SETLKW", "F_WRLCK")} <unfinished ...>",
    "2 10:00:02 {fcntl("3</db>", "F_SETLKW", "F_WRLCK")} <unfinished ...>",
    "1 10:00:03 exit_group(0) = ?",
    "11 10:00:04 <... fcntl resumed>) = 0",
    "2 10:00:05 <... fcntl resumed>) = 0",
  ])
  expect lines[2..] == [
    "pid 1: write lock on bytes 0-9 of /db taken on line 5",
    "  in the way: 0.000s; refusals: 0; waits: 1; perhaps: 0",
    "  held: 0.000s, until line 4",
  ]
}

test "a command's control characters don't reach the terminal" {
  lines =
    summary_of(["1 execve(\"/a\", [\"\u{1b}[2J\"], NULL) = 0", takes(1, "00"), refused_by(1, "01")])
  expect lines[3] == "  command: [\"\u{fffd}[2J\"]"
}
