import strace/traces { locks }
import ./replays { replayed }

// Returns the names that the locks of /d/a and /e/a end up under, after these lines.
fn names_after(lines: [Text]) -> List<Text> {
  all = ["8 {locks("3</d/a>")}", "9 {locks("3</e/a>")}"] + lines
  replayed(all).held.sorted_by(held => held.lock.request.pid).map(held => held.file)
}

const removes_a = `1 unlink("a") = 0`

fn shows(thread: Int, folder: Str) -> Text {
  "{thread} faccessat(AT_FDCWD<{folder}>, \"b\", 0) = 0"
}

test "a folder counts only if it's shown for that process, with no change in between" {
  expect names_after([removes_a, shows(1, "/d")]) == ["/d/a (deleted)", "/e/a"]
  expect names_after([shows(1, "/d"), removes_a, shows(1, "/e")]) == ["/d/a (deleted)", "/e/a"]
  expect names_after([removes_a, shows(2, "/d")]) == ["/d/a", "/e/a"]
  expect names_after([removes_a, `1 write(1, "AT_FDCWD</d>", 12) = 12`]) == ["/d/a", "/e/a"]
  change = each(`1 chdir("/d") = 0`, "1 fchdir(5) = 0", "1 +++ exited with 0 +++", "2 fork() = 1")
  expect names_after([removes_a, change, shows(1, "/d")]) == ["/d/a", "/e/a"]
}

test "a folder's path doesn't count across a rename of it" {
  swaps = `2 renameat2(AT_FDCWD, "/d", AT_FDCWD, "/e", RENAME_EXCHANGE) = 0`
  expect names_after([shows(1, "/d"), swaps, removes_a]) == ["/e/a", "/d/a"]
  expect names_after([removes_a, swaps, shows(1, "/e")]) == ["/e/a", "/d/a"]
  expect names_after([shows(1, "/d"), swaps, removes_a, shows(1, "/e")])
    == ["/e/a (deleted)", "/d/a"]
}

test "no folder counts for a call that overlaps another thread's chdir" {
  start = ["1 clone(flags=CLONE_FS|CLONE_FILES|CLONE_THREAD) = 2", shows(1, "/d")]
  races: List<List<Text>> = [
    [`2 chdir("/e" <unfinished ...>`, removes_a, shows(1, "/e"), "2 <... chdir resumed>) = 0"],
    [`1 unlink("a" <unfinished ...>`, `2 chdir("/e") = 0`, "1 <... unlink resumed>) = 0"],
  ]
  expect names_after(start + each(races) + [shows(1, "/e")]) == ["/d/a", "/e/a"]
}

test "if a folder is renamed while a call's line is written, the second name has the new path" {
  expect names_after([
    "1 clone(flags=CLONE_FS|CLONE_FILES|CLONE_THREAD) = 2",
    `3 rename("/c", "/link/e" <unfinished ...>`,
    `1 renameat(AT_FDCWD</c>, "b", AT_FDCWD</e>, "a" <unfinished ...>`,
    each("", `2 chdir("/f") = 0`),
    "1 <... renameat resumed>) = 0",
    "3 <... rename resumed>) = 0",
  ]) == ["/d/a", "/e/a (deleted)"]
}
