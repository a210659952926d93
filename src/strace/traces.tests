// How the tests write lock calls and read traces. The rules of locks stay in each plain kernel.
import ./events { Trace }
import ./reader { Reader }
import ./thread_list { ThreadList }

pub const refused = "-1 EAGAIN (Resource temporarily unavailable)"

// Returns the first half of a lock call.
pub fn fcntl(
  descriptor: Str,
  command: Str,
  kind: Str,
  start: Int = 0,
  length: Int = 10,
  origin: Str = "SEEK_SET",
) -> Text {
  "fcntl({descriptor}, {command}, "
    + "\{l_type={kind}, l_whence={origin}, l_start={start}, l_len={length}}"
}

// These three are about a write lock on the first ten bytes.
pub fn locks(descriptor: Str) -> Text { "{fcntl(descriptor, "F_SETLK", "F_WRLCK")}) = 0" }

pub fn is_refused(descriptor: Str) -> Text {
  "{fcntl(descriptor, "F_SETLK", "F_WRLCK")}) = {refused}"
}

pub fn waits(descriptor: Str) -> Text {
  "{fcntl(descriptor, "F_SETLKW", "F_WRLCK")} <unfinished ...>"
}

// Adds a line on which a new process locks all of a file, and returns its pid.
pub fn lock_by_new_process(edit trace: List<Text>, path: Str) -> Int {
  pid = 100 + trace.size
  trace.push("{pid} {fcntl("3<{path}>", "F_SETLK", "F_WRLCK", 0, 0)}) = 0")
  pid
}

pub fn read_trace(lines: [Text], threads: [Text] = [], keeps_times: Bool = false) -> Trace {
  read_raw_trace(lines.map(line => line.bytes), threads, keeps_times)
}

// These lines needn't be UTF-8.
pub fn read_raw_trace(lines: [[u8]], threads: [Text] = [], keeps_times: Bool = false) -> Trace {
  var list = ThreadList()
  for line in threads { list.add_line(line) }
  var reader = Reader(list, keeps_times)
  for line in lines { reader.add_line(line) }
  reader.finish()
}
