// Which number belongs at each place in a request's paragraph. Only claims use this.
import locks/contention { Blocker }
import locks/ranges { Range }
import locks/requests { Lock, Mode, Pid, Request }

internal spec fn heading(request: Request, file: Str) -> [u8] {
  "line ".bytes
    + signed_decimal(request.start_line)
    + ": ".bytes
    + process_text(request.pid)
    + " asked for a ".bytes
    + mode_text(request.mode)
    + " lock on ".bytes
    + range_text(request.range)
    + " of ".bytes
    + file.bytes
}

internal spec fn blame(blocker: Blocker) -> [u8] {
  conflict = blocker.conflict
  verb = if blocker.is_sure { "  blocked on " } else { "  perhaps blocked on " }
  verb.bytes
    + range_text(conflict.overlap)
    + " by ".bytes
    + process_text(conflict.lock.request.pid)
    + ", with a ".bytes
    + lock_text(conflict.lock)
}

internal spec fn lock_text(lock: Lock) -> [u8] {
  taken = lock.request
  text = mode_text(taken.mode)
    + " lock on ".bytes
    + range_text(lock.range)
    + " taken on line ".bytes
    + signed_decimal(taken.end_line)
  if taken.start_line == taken.end_line { return text }
  text + " (asked for on line ".bytes + signed_decimal(taken.start_line) + ")".bytes
}

internal spec fn process_text(pid: Pid) -> [u8] {
  if pid == 0 { "the traced process".bytes } else { "pid ".bytes + signed_decimal(pid) }
}

spec fn mode_text(mode: Mode) -> [u8] {
  if mode is :read { "read".bytes } else { "write".bytes }
}

internal spec fn range_text(range: Range) -> [u8] {
  if range.first == range.last { return "byte ".bytes + signed_decimal(range.first) }
  last = if range.last == (1 << 63) - 1 { "end".bytes } else { signed_decimal(range.last) }
  "bytes ".bytes + signed_decimal(range.first) + "-".bytes + last
}

// A reader can always tell which bytes are meant.
pub proof fn ranges_are_written_apart(a: Range, b: Range) {
  claim if range_text(a) == range_text(b) { a == b }
}
