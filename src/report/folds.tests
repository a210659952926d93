import locks/ranges { last_offset }

// Returns the first byte, last byte and count of each fold of one holder's lines.
fn folded(ranges: [(Int, Int)]) -> List<(Int, Int, Int)> {
  lines = List.filled_by(ranges.size, place => Fold {
    holder: Holder { pid: 1, mode: :write, is_sure: true },
    range: Range { first: ranges[place].0, last: ranges[place].1 },
    count: 1,
    place,
    first_taken: place,
    last_taken: place,
  })

  fold(lines).map(each => (Int(each.range.first), Int(each.range.last), each.count))
}

test "lines fold if they touch or overlap, and not across a gap of one byte" {
  expect folded([]) == []
  expect folded([(0, 9), (10, 19), (15, 29), (15, 29)]) == [(0, 29, 4)]
  expect folded([(0, 9), (11, 19)]) == [(0, 9, 1), (11, 19, 1)]
}

test "a later line can close the gap between earlier ones" {
  expect folded([(20, 29), (0, 9), (10, 19)]) == [(0, 29, 3)]
  expect folded([(1, 1), (5, 5), (9, 9), (0, 20)]) == [(0, 20, 4)]
}

test "a fold stands where its first line did" {
  expect folded([(21, 21), (0, 0), (20, 20), (40, 40)]) == [(20, 21, 2), (0, 0, 1), (40, 40, 1)]
}

test "lines fold at both ends of a file" {
  end = last_offset
  expect folded([(end, end), (0, 0), (5, end), (0, 0)]) == [(5, end, 2), (0, 0, 2)]
}
