// Short ways to write the values that the tests of this folder need.
import ./contention { Contention, Explanation }
import ./ranges { Offset, Range }
import ./requests { Mode, Outcome, Pid, Request }

pub fn bytes(first: Offset, last: Offset) -> Range { Range { first, last } }

// Returns a request that doesn't wait, and that takes one line of the trace.
pub fn asks(pid: Pid, mode: Mode, range: Range, line: Int, outcome: Outcome = :granted) -> Request {
  Request { pid, mode, range, can_wait: false, outcome, start_line: line, end_line: line }
}

// Returns a request that may wait, for the first ten bytes.
pub fn waits(pid: Pid, mode: Mode, start_line: Int, end_line: Int, outcome: Outcome) -> Request {
  Request { ..asks(pid, mode, bytes(0, 9), start_line, outcome), can_wait: true, end_line }
}

pub fn run(edit file: Contention, request: Request) -> Explanation? {
  file.begin_request(request)
  file.finish_request(request)
}

// Lists the processes that are blamed, with a question mark after each that isn't sure.
pub fn blamed(found: Explanation?) -> Text {
  explanation = found else return "no wait"
  explanation.blockers
    .map(blocker => "{blocker.conflict.lock.request.pid}{if blocker.is_sure { "" } else { "?" }}")
    .join(" ")
}

// Returns a file on which process 1 has a write lock on the first ten bytes.
pub fn locked_file() -> Contention {
  var file = Contention()
  expect run(edit file, asks(1, :write, bytes(0, 9), 1)) is none
  file
}
