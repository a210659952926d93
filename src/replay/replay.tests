import ./traces { asks, blame, clean, holders, is_refused, locks, reasons, replayed, waits }

test "a refusal is blamed on the holder of the same file" {
  found = clean([
    `1 open("/a", O_RDWR) = 3`,
    "1 {locks("3")}",
    "2 {locks("3</b>")}",
    "3 {is_refused("7</a>")}",
  ])
  expect blame(found) == [(4, 1, 2)]
  expect holders(found) == [1, 2]
}

test "closing any descriptor of a file releases its locks, and no others" {
  found = clean(["1 {locks("3</a>")}", "1 {locks("4</b>")}", "1 close(5</a>) = 0"])
  expect found.held.map(held => held.file) == ["/b"]
}

test "a lock that was waited for is taken on the line where the call returns" {
  found = clean([
    "1 {locks("3</a>")}",
    "2 {waits("3</a>")}",
    "1 {asks("3</a>", "F_SETLK", "F_UNLCK")} <unfinished ...>",
    "2 <... fcntl resumed>) = 0",
    "1 <... fcntl resumed>) = 0",
    "1 {is_refused("3</a>")}",
  ])
  expect blame(found) == [(2, 1, 1), (6, 2, 4)]
}

test "an interrupted request is never held" {
  found = clean([
    "1 {locks("3</a>")}",
    "2 {waits("3</a>")}",
    "1 close(3</a>) = 0",
    "2 <... fcntl resumed>) = {each("? ERESTARTSYS (x)", "-1 EINTR (x)", "?")}",
    "3 {is_refused("3</a>")}",
  ])
  expect blame(found) == [(2, 1, 1)]
  expect holders(found) == []
}

test "a grant that the trace can't account for is reported, and believed" {
  found = replayed(["1 {locks("3</a>")}", "2 {locks("3</a>")}"])
  expect found.contradictions.map(each => each.request.start_line) == [2]
  expect holders(found) == [2]
}

test "a lock call that can't be placed is listed" {
  found = replayed(["1 {locks("3")}", "1 {asks("4</a>", "F_SETLK", "F_WRLCK", 5, -6)}) = 0"])
  expect reasons(found) == [(1, :unknown_descriptor), (2, :impossible_range)]
  expect holders(found) == []
}
