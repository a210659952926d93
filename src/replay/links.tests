import strace/traces { is_refused, locks }
import ./replays { blame, reasons, replayed }

test "an open shows where a linked folder is, or may be" {
  found = replayed([
    `1 openat(AT_FDCWD</>, "/var/run/a", O_RDWR) = 3</run/a>`,
    "1 {locks("3</run/a>")}",
    `1 unlink("/var/run/a") = 0`,
    "2 {locks("3</run/a>")}",
    "3 {is_refused("3</run/a>(deleted)")}",
  ])
  expect blame(found) == [(5, 1, 2)]
  expect found.held.map(held => held.file) == ["/run/a", "/run/a (deleted)"]
  expect reasons(found) == [(3, :guessed_link)] and found.contradictions.is_empty()
}

// Line 1 opens /data/a as /app/a. Returns the later lines that are listed for a guess about that.
fn guesses(lines: [Text]) -> List<Int> {
  all = [`1 open("/app/a", O_RDWR) = 3</data/a>`] + lines
  found = replayed(all)
  expect found.listings.all(listing => listing.reason is :guessed_link)
  found.listings.map(listing => listing.line)
}

test "a guess is listed if there's a lock when its call begins" {
  begins = `2 unlink("/app/a" <unfinished ...>`
  returns = "2 <... unlink resumed>) = 0"
  expect guesses(["1 {locks("3")}", begins, "1 close(3) = 0", returns]) == [3]
  expect guesses([begins, "1 {locks("3")}", returns]) == []
}

test "a call that takes no name isn't listed" {
  call = each(`link("/app/a", "/app/b") = 0`, `unlink("/app/a") = -1 EPERM (x)`)
  expect guesses(["1 {locks("3")}", "2 {call}"]) == []
}

test "a guess about the working folder is inherited, and lasts until -y shows the folder" {
  start: List<Text> = ["1 {locks("3")}", `1 chdir("/app/work") = 0`, "1 fork() = 2"]
  removes = `2 unlink("../a") = 0`
  expect guesses(start + [removes]) == [5]
  expect guesses(start + [`2 openat(AT_FDCWD</data/work>, "b", 0) = 4</data/work/b>`, removes])
    == []
}
