fn pids_in(text: Str) -> Map<Int, Int> {
  var list = ThreadList()
  for line in text.split('\n') { list.add_line(line) }
  list.pids
}

test "a heading, blank lines, spaces, tabs and repeats are passed over" {
  text = each("7 8", "    PID     TID\n      7       7\n      7       8\n", "\n \t\n\t7\t 8 \n7 8")
  expect pids_in(text) == Map.of_pairs([(7, 7), (8, 7)])
  expect pids_in(each("", "PID TID")).is_empty()
}

test "a line that isn't two ids is refused" {
  line = each("7", "7 8 9", "7 x", "7,8", "0 8", "7 0", "-7 8", "+7 8", "7 8.0", "PID 1", "7\u{b}8")
  expect pids_in(line) fails BadLine { number: 1, mistake: :not_two_ids }
  expect pids_in("1 2\n\n{line}\nx") fails BadLine { number: 3, mistake: :not_two_ids }
}

test "only the first line can be a heading" {
  expect pids_in("{each("", "PID TID", "1 2")}\nPID TID") fails BadLine { number: 2, .. }
}

type Id = Int where 1 <= it <= 5

test "a list is refused at the first line that puts an id in a second process" (
  pairs: List<(Id, Id)>,
) {
  var text = "", members = List<(Int, Int)>()
  for at, (pid, thread) in pairs {
    text.add("{pid} {thread}\n")
    members.extend([(pid, pid), (pid, thread)])
    if members.any(((one, id)) => members.any(((other, same)) => id == same and one != other)) {
      expect pids_in(text) fails BadLine { number, mistake: :second_process } and number == at + 1
      return
    }
  }

  expect pids_in(text) == Map.of(members, ((pid, id)) => (id, pid))
}
