// How every test reads a trace.
import ./events { Trace }
import ./reader { Reader }
import ./thread_list { ThreadList }

pub fn read_trace(lines: [Text], threads: [Text] = [], keeps_times: Bool = false) -> Trace {
  read_raw_trace(lines.map(line => line.bytes), threads, keeps_times)
}

// These lines needn't be UTF-8.
pub fn read_raw_trace(lines: [[u8]], threads: [Text] = [], keeps_times: Bool = false) -> Trace {
  var list = ThreadList()
  for line in threads { list.add_line(line) }
  var reader = Reader(list, keeps_times)
  for line in lines { reader.add_line(line) }
  reader.finish()
}
