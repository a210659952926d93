// whylock [--threads FILE] [TRACE]
//
// Reads a trace, replays it and prints the report. Only this file uses files and streams.
import cli
import io
import replay/replay
import report/report
import strace/events { Trace }
import strace/reader { Reader }
import strace/thread_list { BadLine, ThreadList }

// Names the holder behind each record lock that was refused or waited for in a trace.
// Record the trace with `strace -f -y -T -o TRACE`. With no TRACE, it reads standard input.
data Options {
  threads: cli.File?,  // what `ps -eLo pid,tid` printed, for a trace that begins by attaching
  trace: cli.FileOrDash?,
}

Options is cli.Cli { threads as "--threads FILE", trace as "TRACE" }

fn read_threads(options: Options) -> ThreadList {
  var list = ThreadList()
  if options.threads is some(file) {
    io.reader(file.path()).each_line(line => list.add_line(line))
  }

  list
}

fn read_trace(options: Options) -> Trace {
  var reader = Reader(read_threads(options))
  path = if options.trace is some(file) { file.path() } else { none }
  io.reader_or_stdin(path).each_line(line => reader.add_line(line))
  reader.finish()
}

fn main() -> u8 {
  options = cli.read<Options>("whylock") catch e { return cli.report(e) }
  trace = read_trace(options) catch e {
    return match e {
      BadLine(bad) => io.report(2, "whylock: --threads: line {bad.number}: {bad.mistake.message}")
      io.Error(error) => io.report(2, "whylock: {error}")
    }
  }

  found = replay.run(trace)
  io.with_stdout(add => report.write(found, line => add("{line}\n"))) catch e {
    return io.report(2, "whylock: the report is incomplete: {e}")
  }

  if found.gaps.is_empty() and found.contradictions.is_empty() { 0 } else { 1 }
}
