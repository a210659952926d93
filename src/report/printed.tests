// Reads a report back from its text, as a person would. That shares no code with the report.
import replay/replay
import strace/traces { read_trace }
import ./report
import ./summary

// What "end" stands for in a range.
pub const end_of_file = 0x7fff_ffff_ffff_ffff

pub data Stretch { first: Int, last: Int }
pub data NamedLock { pid: Int, mode: Text, bytes: Stretch, asked_line: Int, taken_line: Int }
pub data Blame { is_sure: Bool, overlap: Stretch, lock: NamedLock }

pub data Paragraph {
  line: Int,
  pid: Int,
  mode: Text,
  bytes: Stretch,
  file: Text,
  ending: Text,
  blames: List<Blame>,
}

pub data MissingRelease { line: Int, pid: Int, overlap: Stretch, file: Text, lock: NamedLock }

pub data Printed {
  paragraphs: List<Paragraph> = [],
  held: List<(Text, NamedLock)> = [],
  failures: List<(Int, Text)> = [],
  missing_releases: List<MissingRelease> = [],
  not_understood: List<Int> = [],  // In order, whatever their reasons.
}

pub fn report_on(trace: [Text], threads: [Text] = []) -> Printed {
  read_report(lines_of_report(trace, threads))
}

pub fn lines_of_report(trace: [Text], threads: [Text] = [], is_brief: Bool = false) -> List<Text> {
  var lines = List<Text>()
  report.write(replay.run(read_trace(trace, threads)), is_brief, line => lines.push(line))
  lines
}

// Returns the lines that are listed for a name that may lead to a locked file.
pub fn listed_for_namesakes(trace: [Text]) -> List<Int> {
  lines_of_report(trace)
    .filter(line => line.starts_with("  a name that may lead to a locked file: "))
    .flat_map(read_line_numbers)
}

// Returns the lines of a summary that has every lock.
pub fn summary_of(trace: [Text]) -> List<Text> {
  var lines = List<Text>()
  read = read_trace(trace, keeps_times: true)
  times = read.timeline else panic("it was asked for")
  summary.write(replay.run(read, keeps_history: true), times, trace.size, line => lines.push(line))
  lines
}

// Panics at any line that a report shouldn't have.
pub fn read_report(lines: [Text]) -> Printed {
  var printed = Printed {}
  for section in lines.split_where(line => line.is_empty()) {
    entries = section[1..].map(line => line.strip_prefix("  ") else panic("not indented: {line}"))
    match section[0][..] {
      "Found no lock request that was refused or had to wait." => expect entries.is_empty()
      "Held when the trace ends:" => for entry in entries {
        parts = blanks(entry, "_: _ has a _")
        printed.held.push((parts[0], read_lock(parts[1], parts[2])))
      }
      "Lock calls that failed, but not because of another lock:" => for entry in entries {
        parts = blanks(entry, "line _: _")
        printed.failures.push((number(parts[0]), parts[1]))
      }
      "Releases missing from the trace:" =>
        printed.missing_releases = entries.map(read_missing_release)
      "Not understood:" => printed.not_understood = entries.flat_map(read_line_numbers).sorted()
      else => printed.paragraphs.push(read_paragraph(section[0], entries))
    }
  }

  expect lines[0].starts_with("Found no") == printed.paragraphs.is_empty()
  printed
}

fn read_paragraph(heading: Str, entries: [Str]) -> Paragraph {
  parts = blanks(heading, "line _: _ asked for a _ lock on _ of _")
  expect entries.size >= 2
  names_nobody = entries[1..] is ["the trace doesn't show who stood in the way"]
  Paragraph {
    line: number(parts[0]),
    pid: read_pid(parts[1]),
    mode: parts[2],
    bytes: read_bytes(parts[3]),
    file: parts[4],
    ending: entries[0],
    blames: if names_nobody { [] } else { entries[1..].map(read_blame) },
  }
}

fn read_blame(entry: Str) -> Blame {
  parts = blanks(entry.trim_prefix("perhaps "), "blocked on _ by _, with a _")
  Blame {
    is_sure: not entry.starts_with("perhaps "),
    overlap: read_bytes(parts[0]),
    lock: read_lock(parts[1], parts[2]),
  }
}

fn read_missing_release(entry: Str) -> MissingRelease {
  parts = blanks(entry, "line _: _ was granted _ of _, though _ had a _")
  MissingRelease {
    line: number(parts[0]),
    pid: read_pid(parts[1]),
    overlap: read_bytes(parts[2]),
    file: parts[3],
    lock: read_lock(parts[4], parts[5]),
  }
}

fn read_line_numbers(entry: Str) -> List<Int> {
  list = entry.cut_last(':').1 else panic("no lines: {entry}")
  list.trim_prefix(" lines").trim_prefix(" line").split(',').map(each => number(each.trim()))
}

fn read_lock(holder: Str, text: Str) -> NamedLock {
  parts = blanks(text, "_ lock on _ taken on line _")
  (taken, asked) = parts[2].cut_text(" (asked for on line ")
  NamedLock {
    pid: read_pid(holder),
    mode: parts[0],
    bytes: read_bytes(parts[1]),
    asked_line: number((asked else taken).trim_suffix(")")),
    taken_line: number(taken),
  }
}

fn read_pid(text: Str) -> Int {
  if text == "the traced process" { 0 } else { number(blanks(text, "pid _")[0]) }
}

fn read_bytes(text: Str) -> Stretch {
  if text.strip_prefix("byte ") is some(only) {
    return Stretch { first: number(only), last: number(only) }
  }

  ends = blanks(text, "bytes _-_")
  Stretch {
    first: number(ends[0]),
    last: if ends[1] == "end" { end_of_file } else { number(ends[1]) },
  }
}

fn number(text: Str) -> Int { text.to_int() else panic("not a number: {text}") }

// Returns what the text has in place of each `_` of a form that ends with one.
fn blanks(text: Str, form: Str) -> List<Text> {
  words = form.split('_').list()
  var rest = text.strip_prefix(words[0]) else panic("{text} isn't like {form}")
  var found = List<Text>()
  for word in words[1..words.size - 1] {
    (blank, after) = rest.cut_text(word)
    found.push(blank)
    rest = after else panic("{text} isn't like {form}")
  }

  found.push(rest)
  found
}
