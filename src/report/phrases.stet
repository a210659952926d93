// How every kind of report words a process, a range, a lock and the lines about locks.
import locks/contention { Blocker }
import locks/ranges { Range, last_offset }
import locks/requests { Lock, Pid }
import replay/findings { Held }
import strace/reader { unnamed_thread }
import ./wording

internal fn process(pid: Pid) -> Text {
  claim result == wording.process_text(pid)

  if pid == unnamed_thread { "the traced process" } else { "pid {pid}" }
}

internal fn bytes(range: Range) -> Text {
  claim result == wording.range_text(range)

  if range.first == range.last { return "byte {range.first}" }
  if range.last == last_offset {
    "bytes {range.first}-end"
  } else {
    "bytes {range.first}-{range.last}"
  }
}

internal fn describe_lock(lock: Lock) -> Text {
  claim result == "a ".bytes + wording.lock_text(lock)

  taken = lock.request
  asked = if taken.start_line == taken.end_line {
    ""
  } else {
    " (asked for on line {taken.start_line})"
  }

  "a {taken.mode} lock on {bytes(lock.range)} taken on line {taken.end_line}{asked}"
}

// The next four are inline so that sharing them with the brief report doesn't slow the full one.
internal inline fn describe_blocker(blocker: Blocker) -> Text {
  claim "  ".bytes + result.bytes == wording.blame(blocker)

  lock = blocker.conflict.lock
  blocked_line(blocker.is_sure, blocker.conflict.overlap, lock.request.pid, describe_lock(lock))
}

internal inline fn describe_held(held: Held) -> Text {
  held_line(held.file, held.lock.request.pid, describe_lock(held.lock))
}

internal inline fn blocked_line(is_sure: Bool, overlap: Range, holder: Pid, locks: Str) -> Text {
  verb = if is_sure { "blocked" } else { "perhaps blocked" }
  "{verb} on {bytes(overlap)} by {process(holder)}, with {locks}"
}

internal inline fn held_line(file: Str, holder: Pid, locks: Str) -> Text {
  "{file}: {process(holder)} has {locks}"
}
