import strace/traces { is_refused, locks }
import ./findings { Findings }
import ./replays { blame, clean, holders, reasons, replayed }

// Process 1 locks /d/a and makes these calls. Returns whether it's then in the way at this name.
fn blocks_at(name: Str, calls: [Text]) -> Bool {
  var lines: List<Text> = [`1 open("/d/a", O_RDWR) = 3`, "1 {locks("3")}", "1 fork() = 2"]
  for call in calls { lines.push("2 {call} = 0") }
  lines.push("2 openat(AT_FDCWD, \"{name}\", O_RDWR|O_CREAT, 0644) = 4")
  lines.push("2 {is_refused("4")}")
  not blame(clean(lines)).is_empty()
}

test "a relative name starts from the working folder" {
  expect not blocks_at("a", [])
  expect blocks_at("./a", [`chdir("/d")`])
  expect blocks_at("../a", [`chdir("/")`, `chdir("d/e")`])
  expect blocks_at("a", [`open("/d", O_RDONLY)`, "fchdir(0)"])
}

test "a file that's made again has none of the old one's locks" {
  removes = each(`unlink("/d/a")`, `unlinkat(5</d>, "a", 0)`, `rename("/d/new", "/d/a")`)
  expect not blocks_at("/d/a", [removes])
}

test "locks follow a file to its new name" {
  expect blocks_at("/d/b", [`renameat(AT_FDCWD</d>, "a", AT_FDCWD</d>, "b")`])
  expect not blocks_at("/d/a", [`rename("/d/a", "/d/b")`])
  expect blocks_at("/d/a", [`rename("/d/a", "/d/a")`])
  expect blocks_at("/e/a", [`rename("/d/", "/e")`])
  expect blocks_at("/b", [`renameat2(AT_FDCWD, "/b", AT_FDCWD, "/d/a", RENAME_EXCHANGE)`])
  expect blocks_at(each("/b", "/d/a"), [`link("/d/a", "/b")`])
}

test "each temporary file is a file of its own" {
  opens = `open("/tmp", O_RDWR|O_TMPFILE, 0600) = 3`
  expect holders(clean(["1 {opens}", "1 {locks("3")}", "2 {opens}", "2 {locks("3")}"])) == [1, 2]
}

test "names that can't be followed are listed" {
  found = replayed([locks("3</a>"), locks("3</b>"), `unlinkat(7, "c", 0) = 0`])
  expect reasons(found) == [(2, :changed_name), (3, :unknown_folder)]
  expect found.held.map(held => held.file) == ["/b"]
}

test "a held lock is listed under the name that its file has when the trace ends" {
  (call, name) = each((`unlink("/a")`, "/a (deleted)"), (`rename("/a", "/b")`, "/b"))
  found = clean(["1 {locks("3</a>")}", "1 {call} = 0", "2 {locks("3</a>")}"])
  expect found.held.map(held => (held.file[..], held.lock.request.pid)) == [("/a", 2), (name, 1)]
}

// Process 1 locks /a, and then runs this call. Process 2's lines come between its halves.
fn racing(change: Str, meanwhile: [Text], afterward: [Text]) -> Findings {
  lines = [`1 open("/a", O_RDWR) = 3`, "1 {locks("3")}", "1 {change} <unfinished ...>"]
    + meanwhile.map(call => "2 {call}")
    + ["1 <... {change.cut('(').0} resumed>) = 0"]
    + afterward.map(call => "2 {call}")
  replayed(lines)
}

const creates = `open("/a", O_RDWR|O_CREAT, 0600) = `

test "-y can show that a name has gone before the call that took it returns" {
  (change, shown) = each((`unlink("/a"`, "3</a>(deleted)"), (`rename("/a", "/b"`, "3</b>"))
  found = racing(change, [creates + shown], [is_refused(shown)])
  expect blame(found) == [(6, 1, 2)] and reasons(found) == []
}

test "a later line can show which file an open got, if it overlapped an unlink" {
  found =
    racing(`unlink("/a"`, [creates + "3</a>", is_refused("3</a>")], ["close(3</a>(deleted)) = 0"])
  expect blame(found) == [(5, 1, 2)] and reasons(found) == []

  other = racing(`unlink("/a"`, [creates + "3</a>", locks("3</a>")], [locks("3</a>")])
  expect holders(other) == [2, 1] and reasons(other) == [] and other.contradictions.is_empty()
}

test "closing one memory file doesn't release the locks on another of that name" {
  found = clean([
    `1 memfd_create("m", MFD_CLOEXEC) = 3</memfd:m>(deleted)`,
    `1 memfd_create("m", MFD_CLOEXEC) = 4</memfd:m>(deleted)`,
    "1 {locks("3</memfd:m>(deleted)")}",
    "1 close(4</memfd:m>(deleted)) = 0",
  ])
  expect holders(found) == [1]
}

test "files that look alike are kept apart, or else the call is listed" {
  ways = [
    (`memfd_create("m", 0)`, "/memfd:m", "getpid()"),
    (`open("/d", O_RDWR|O_TMPFILE, 0600)`, "/d/#7", "getpid()"),
    (`open("/d/a", O_RDWR|O_CREAT, 0600)`, "/d/a", `unlink("/d/a")`),
  ]
  (makes, name, removes) = each(ways)
  descriptor = "3<{name}>(deleted)"
  count = each(1, 2, 3)
  var lines = List<Text>()
  for pid in 1..=count {
    lines.push("{pid} {makes} = {if name == "/d/a" { "3<{name}>" } else { descriptor }}")
    lines.push("{pid} {removes} = 0")
    lines.push("{pid} {locks(descriptor)}")
  }

  // This process was sent one of the descriptors over a socket.
  lines.push("9 {is_refused(descriptor)}")
  found = replayed(lines)
  expect found.held.size == count and found.contradictions.is_empty()
  expect blame(found) == if count == 1 { [(4, 1, 3)] } else { [] }
  expect found.listings.map(listing => listing.line) == if count == 1 { [] } else { [lines.size] }
}
