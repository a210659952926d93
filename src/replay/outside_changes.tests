import strace/traces { is_refused, locks, waits }
import ./replays { blame, clean, holders, reasons, replayed }

test "a file that was deleted outside the trace keeps its locks apart" {
  expect holders(clean(["1 {locks("3</a>")}", "1 {locks("3</a>(deleted)")}", "2 {locks("3</a>")}"]))
    == [2, 1]
}

const opens_log = `open("/log", O_RDWR) = 3</log>`

test "a new name drops only its own process's locks, if the trace doesn't open the descriptor" {
  start: List<Text> = ["1 {opens_log}", "1 {locks("3</log>")}", "2 {is_refused("3</log>")}"]
  lines = start + ["2 fsync(3</log.1>) = 0", "2 close(3</log.1>) = 0"]
  expect holders(clean(lines)) == [1]
}

test "a file that's deleted outside the trace keeps its locks, whoever shows that" {
  found = clean([
    "1 {opens_log}",
    "2 {opens_log}",
    "1 {locks("3</log>")}",
    "2 fsync(3</log>) = 0",
    "2 {is_refused("3</log>(deleted)")}",
    "2 {is_refused("3</log>(deleted)")}",
  ])
  expect blame(found) == [(5, 1, 3), (6, 1, 3)]
}

test "a lock that's granted after its file shows a new name isn't blamed on the next file" {
  found = replayed([
    "1 {opens_log}",
    "2 {opens_log}",
    "1 {locks("3</log>")}",
    "2 {waits("3</log>")}",
    "1 close(3</log.1>) = 0",
    "2 <... fcntl resumed>) = 0",
    "3 {is_refused("3</log>")}",
  ])
  expect blame(found) == [(4, 1, 3)] and reasons(found) == [(5, :changed_name)]
  expect found.held.map(held => held.file) == ["/log.1"]
}
