import ./ranges { whole_file }
import ./requests { Outcome }
import ./samples { asks, bytes }

// Returns each lock's process, range and line.
fn LockTable.summary(self) -> List<(Pid, Range, Int)> {
  @locks
    .sorted_by(lock => (lock.range.first, lock.request.pid))
    .map(lock => (lock.request.pid, lock.range, lock.request.end_line))
}

test "unlocking the middle leaves both ends, with the line that took them" {
  var locks = LockTable()
  locks.settle(asks(1, :read, bytes(0, 99), 1))
  locks.settle(asks(2, :read, bytes(5, 50), 2))
  locks.unlock(1, bytes(10, 19))
  expect locks.summary() == [(1, bytes(0, 9), 1), (2, bytes(5, 50), 2), (1, bytes(20, 99), 1)]

  locks.unlock(1, whole_file)
  expect locks.summary() == [(2, bytes(5, 50), 2)]
}

test "a process's new lock replaces its old one where they overlap" {
  var locks = LockTable()
  locks.settle(asks(1, :write, bytes(0, 99), 1))
  locks.settle(asks(1, :read, bytes(50, 149), 2))
  expect locks.summary() == [(1, bytes(0, 49), 1), (1, bytes(50, 149), 2)]
  expect locks.conflicts(asks(2, :read, whole_file, 3)).map(conflict => conflict.overlap)
    == [bytes(0, 49)]
}

test "an interrupted upgrade leaves the read lock as it was" {
  var locks = LockTable()
  locks.settle(asks(1, :read, bytes(0, 9), 1))
  locks.settle(asks(1, :write, bytes(0, 9), 2, :interrupted))
  expect locks.summary() == [(1, bytes(0, 9), 1)]
}

type SmallPid = Int where 0 <= it < 3
type SmallOffset = Int where 0 <= it < 8
type Action = lock(Mode) | miss(Mode, Outcome) | unlock
data Step { pid: SmallPid, one_end: SmallOffset, other_end: SmallOffset, action: Action }

test "the table agrees with a model that keeps each byte apart" (steps: List<Step>) {
  var locks = LockTable(), model = Map<(Int, Int), (Mode, Int)>()
  for line, step in steps {
    range = bytes(min(step.one_end, step.other_end), max(step.one_end, step.other_end))
    match step.action {
      :lock(mode) => {
        locks.settle(asks(step.pid, mode, range, line))
        for byte in range.first..=range.last {
          model.retain((key, held) => key.1 != byte or (mode is :read and held.0 is :read))
          model[(step.pid, byte)] = (mode, line)
        }
      }
      :miss(_, :granted) => {}
      :miss(mode, outcome) => locks.settle(asks(step.pid, mode, range, line, outcome))
      :unlock => {
        locks.unlock(step.pid, range)
        model.retain((key, _) => key.0 != step.pid or key.1 < range.first or key.1 > range.last)
      }
    }

    var actual = Map<(Int, Int), (Mode, Int)>()
    for lock in locks.locks {
      for byte in lock.range.first..=lock.range.last {
        expect not actual.has((lock.request.pid, byte))
        actual[(lock.request.pid, byte)] = (lock.request.mode, lock.request.end_line)
      }
    }

    expect actual == model
  }
}
