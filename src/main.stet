// whylock [--threads FILE] [--brief] [--top N] [TRACE]
//
// Reads a trace, replays it and prints the report. Only this file uses files and streams.
import cli
import io
import replay/replay
import report/report
import report/summary
import strace/events { Trace }
import strace/reader { Reader }
import strace/thread_list { BadLine, ThreadList }

// Names the holder behind each record lock that was refused or waited for in a trace.
// Record the trace with `strace -f -y -ttt -T -o TRACE`. With no TRACE, it reads standard input.
data Options {
  threads: cli.File?,  // what `ps -eLo pid,tid` printed, for a trace that begins by attaching
  brief: Bool,         // fold the lines for a holder's locks into one, where their bytes touch
  top: Count?,         // sum up the N locks that held others up the most, in place of each request
  trace: cli.FileOrDash?,
}

Options is cli.Cli {
  threads as "--threads FILE", top as "--top N", trace as "TRACE"
}

// A number too large for a Size is more than any trace has, so it means the same as the largest.
data Count { value: Size }

Count is Shown {
  fn text(self) -> Text { "{@value}" }
}

Count is FromText {
  misfit = "must be a positive whole number"

  fn read(text: Str) -> Count? {
    value = try text.bytes.parse_size_clamped()
    if value > 0 { Count { value } } else { none }
  }
}

fn read_threads(options: Options) -> ThreadList {
  var list = ThreadList()
  if options.threads is some(file) {
    io.reader(file.path()).each_line(line => list.add_line(line))
  }

  list
}

fn read_trace(options: Options) -> Trace {
  var reader = Reader(read_threads(options), keeps_times: options.top is not none)
  path = if options.trace is some(file) { file.path() } else { none }
  io.reader_or_stdin(path).each_line(line => reader.add_line(line))
  reader.finish()
}

fn main() -> u8 {
  options = cli.read<Options>("whylock") catch e { return cli.report(e) }
  trace = read_trace(options) catch e {
    return match e {
      BadLine(bad) => io.report(2, "whylock: --threads: line {bad.number}: {bad.mistake.message}")
      io.Error(error) => io.report(2, "whylock: {error}")
    }
  }

  found = replay.run(trace, keeps_history: options.top is not none)
  io.with_stdout(add => {
    if options.top is some(top) {
      times = trace.timeline else panic("the reader keeps times for a summary")
      summary.write(found, times, top.value, line => add("{line}\n"))
    } else {
      report.write(found, options.brief, line => add("{line}\n"))
    }
  }) catch e {
    return io.report(2, "whylock: the report is incomplete: {e}")
  }

  if found.listings.is_empty() and found.contradictions.is_empty() { 0 } else { 1 }
}
