// Short ways to write the values that the tests of this folder need.
import ./ranges { Offset, Range }
import ./requests { Mode, Outcome, Pid, Request }

pub fn bytes(first: Offset, last: Offset) -> Range { Range { first, last } }

// Returns a request that doesn't wait, and that takes one line of the trace.
pub fn asks(pid: Pid, mode: Mode, range: Range, line: Int, outcome: Outcome = :granted) -> Request {
  Request { pid, mode, range, can_wait: false, outcome, start_line: line, end_line: line }
}
