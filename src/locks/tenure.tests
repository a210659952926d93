import ./samples { asks, bytes }

type Byte = Int where 0 <= it <= 7

test "a lock loses each byte the first time that a hole has it" (holes: List<(Byte, Byte)>) {
  var tenure = Tenure(asks(1, :write, bytes(1, 6), line: 1)), lost_at = Map<Int, Instant>()
  for at, (a, b) in holes {
    tenure.lose(bytes(min(a, b), max(a, b)), 10 + at)
    for byte in min(a, b)..=max(a, b) { _ = lost_at.get_or_insert(byte, 10 + at) }
  }

  for first in 1..=6 {
    for last in first..=6 {
      times = lost_at.filter_map((byte, at) => if first <= byte <= last { at } else { none })
      expected = if times.size == last - first + 1 { times.max() } else { none }
      expect tenure.lost_in(bytes(first, last)) == expected
    }
  }

  expect tenure.lost == tenure.lost_in(bytes(1, 6))
}
