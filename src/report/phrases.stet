// How every kind of report words a process, a range and a lock.
import locks/ranges { Range, last_offset }
import locks/requests { Lock, Pid }
import strace/reader { unnamed_thread }
import ./wording

internal fn process(pid: Pid) -> Text {
  claim result == wording.process_text(pid)

  if pid == unnamed_thread { "the traced process" } else { "pid {pid}" }
}

internal fn bytes(range: Range) -> Text {
  claim result == wording.range_text(range)

  if range.first == range.last { return "byte {range.first}" }
  if range.last == last_offset {
    "bytes {range.first}-end"
  } else {
    "bytes {range.first}-{range.last}"
  }
}

internal fn describe_lock(lock: Lock) -> Text {
  claim result == wording.lock_text(lock)

  taken = lock.request
  asked = if taken.start_line == taken.end_line {
    ""
  } else {
    " (asked for on line {taken.start_line})"
  }

  "{taken.mode} lock on {bytes(lock.range)} taken on line {taken.end_line}{asked}"
}
