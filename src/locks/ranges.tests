import ./samples { bytes }

test "a length counts forward, backward or to the end of the file" {
  expect from_length(10, 5) == bytes(10, 14)
  expect from_length(10, -5) == bytes(5, 9)
  expect from_length(10, 0) == bytes(10, last_offset)
  expect from_length(last_offset, 1) == bytes(last_offset, last_offset)
}

test "a range can't leave the file" {
  expect from_length(-1, 5) is none
  expect from_length(3, -4) is none
  expect from_length(last_offset, 2) is none
  expect from_length(0, Int.min_value()) is none
}

test "ranges that only touch don't overlap" {
  expect bytes(0, 9).intersection(bytes(10, 19)) is none
  expect bytes(0, 10).intersection(bytes(10, 19)) == bytes(10, 10)
  expect whole_file.intersection(bytes(3, 4)) == bytes(3, 4)
}

test "a hole leaves a part on each side, unless it reaches that end" {
  expect bytes(0, 9).part_before(bytes(3, 4)) == bytes(0, 2)
  expect bytes(0, 9).part_after(bytes(3, 4)) == bytes(5, 9)
  expect bytes(0, 9).part_before(whole_file) is none
  expect bytes(0, 9).part_after(whole_file) is none
}
