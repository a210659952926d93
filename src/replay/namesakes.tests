import strace/traces { locks }
import ./replays { clean, holders, replayed }

// Returns the lines that are listed for their names' last parts. Line 1 locks /d/a.
fn listed_among(calls: [Text]) -> List<Int> {
  all = ["9 {locks("3</d/a>")}"] + calls.map(call => "1 {call}")
  found = replayed(all)
  expect found.listings.all(listing => listing.reason is :namesake)
  found.listings.map(listing => listing.line)
}

test "an open shows whose name it was given, but not whose the names beside it are" {
  expect listed_among([`open("/link/a", O_RDWR) = 3</e/a>`, `unlink("/link/a") = 0`]) == []
  expect listed_among([`open("/link/a", O_RDWR) = 3</e/b>`, `unlink("/link/a") = 0`]) == []
  expect listed_among([
    "fsync(4</e/a>) = 0",
    `open("/d/conf", O_RDWR) = 3</e/conf>`,
    `unlink("/d/a") = 0`,
  ]) == [4]
}

test "a shown name may be reached from a shown folder" {
  expect listed_among(["fsync(4</e/a>) = 0", `unlinkat(AT_FDCWD</d>, "../e/a", 0) = 0`]) == []
  expect listed_among([
    "fsync(4</e/a>) = 0",
    `unlink("a") = 0`,
    `mkdirat(AT_FDCWD</e>, "b", 0) = 0`,
  ]) == []
}

test "a locked file that moves with its folder isn't left alone" {
  expect listed_among([`rename("/d", "/a") = 0`]) == []
}

test "without -y, no name is listed for its last part" {
  expect holders(clean([`open("/d/a", O_RDWR) = 3`, locks("3"), `unlink("/e/a") = 0`])).size == 1
}
