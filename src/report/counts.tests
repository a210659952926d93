import replay/replays { replayed }
import strace/traces { fcntl, is_refused, locks, refused }

// Returns each named lock's tally, by the line where it was taken.
fn tallies_in(lines: [Text]) -> List<(Int, Tally)> {
  by_lock(replayed(lines).blocked).map((grant, tally) => (grant.end_line, tally))
}

test "a paragraph counts once for a lock in pieces, and as sure if any piece is" {
  tallies = tallies_in([
    "1 {locks("3</db>")}",
    "1 {fcntl("3</db>", "F_SETLK", "F_UNLCK", 2, 1)}) = 0",
    "1 {fcntl("3</db>", "F_SETLK", "F_UNLCK", 5, 0)} <unfinished ...>",
    "2 {is_refused("3</db>")}",
    "2 {fcntl("3</db>", "F_SETLK", "F_WRLCK", 7, 1)}) = {refused}",
    "1 <... fcntl resumed>) = 0",
  ])
  expect tallies == [(1, Tally { file: "/db", refusals: 1, perhaps: 1 })]
}

test "a deadlock is a refusal, and any other ending is a wait" {
  wait = fcntl("3</db>", "F_SETLKW", "F_WRLCK")
  tallies = tallies_in([
    "1 {locks("3</db>")}",
    "2 {wait}) = -1 EDEADLK (Resource deadlock avoided)",
    "2 {wait}) = -1 EINTR (Interrupted system call)",
    "2 {wait}) = -1 ENOLCK (No locks available) <2.000000>",
    "2 {wait}) = ?",
    "3 {wait} <unfinished ...>",
  ])
  expect tallies == [(1, Tally { file: "/db", refusals: 1, waits: 4 })]
}

test "a renamed file is called what the first paragraph calls it" {
  tallies = tallies_in([
    "1 {locks("3</a>")}",
    `1 rename("/a", "/b") = 0`,
    "2 {is_refused("3</b>")}",
    `1 rename("/b", "/c") = 0`,
    "2 {is_refused("3</c>")}",
  ])
  expect tallies == [(1, Tally { file: "/b", refusals: 2 })]
}

test "a paragraph has no sure holder if it names nobody, or only with perhaps" {
  found = replayed([
    "2 {is_refused("3</db>")}",
    "1 {locks("3</db>")}",
    "2 {is_refused("3</db>")}",
    "1 exit_group(0) = ?",
    "2 {is_refused("3</db>")}",
  ])
  expect found.blocked.size == 3 and with_no_sure_holder(found.blocked) == 2
}
