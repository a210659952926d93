import ./samples { asks, bytes }

fn held(pid: Pid, mode: Mode, range: Range) -> Lock {
  asks(pid, mode, range, 1).lock() else panic("the request was granted")
}

test "only a granted request has a lock" {
  outcome = each(Outcome.all)
  expect (asks(1, :write, bytes(0, 9), 1, outcome).lock() is not none) == (outcome is :granted)
}

test "a conflict needs two processes, a writer and a shared byte" {
  request = asks(2, :read, bytes(5, 20), 2, :refused)
  expect request.conflict_with(held(1, :write, bytes(0, 9)))?.overlap == bytes(5, 9)
  expect request.conflict_with(held(2, :write, bytes(0, 9))) is none
  expect request.conflict_with(held(1, :read, bytes(0, 9))) is none
  expect request.conflict_with(held(1, :write, bytes(0, 4))) is none
}

test "a hole splits a lock" {
  parts = held(1, :write, bytes(0, 9)).parts_outside(bytes(3, 4))
  expect parts.map(part => part.range) == [bytes(0, 2), bytes(5, 9)]
}
