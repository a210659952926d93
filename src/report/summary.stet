// Ranks the locks that the full report blames, in place of its paragraphs.
pub module

import printf
import locks/instants { Instant, line_of }
import locks/requests { Request }
import locks/tenure { Tenure }
import replay/findings { Findings }
import strace/timeline { Nanoseconds, Timeline }
import ./counts { Tally }
import ./phrases { bytes, process }
import ./sections { write_problems }

// As they're printed. None stands for any duration in a trace that has no times.
type Milliseconds = i128

data Entry {
  grant: Request,
  tally: Tally,
  in_way: Milliseconds?,
  held: Milliseconds?,
  lost: Instant?,
  is_still_blocking: Bool,
}

// Passes each line to `print`. The replay must have kept its history.
pub fn write<E>(found: Findings, times: Timeline, top: Size, print: fn(Str) fails E) fails E {
  history = found.history else panic("a summary needs the replay's history")
  var entries = counts.by_lock(found.blocked)
    .map((grant, tally) => entry_for(grant, tally, history.tenure_of(grant), times))
  entries.sort_by(rank)

  print(
    "requests refused or delayed: {found.blocked.size}; "
      + "with no sure holder: {counts.with_no_sure_holder(found.blocked)}; "
      + "locks named: {entries.size}"
  )

  for entry in entries.first_items(top) {
    print("")
    for line in describe(entry, history.command_of(entry.grant)) { print(line) }
  }

  write_problems(found, print)
}

fn entry_for(grant: Request, take tally: Tally, tenure: Tenure, times: Timeline) -> Entry {
  // A lock is never in the way for longer than it was held, and neither time is negative.
  claim (result.in_way is none) == (result.held is none)
  claim if result.in_way is some(in_way) and result.held is some(held) { 0 <= in_way <= held }

  in_way = if tenure.in_way is some(period) {
    times.between(period.from, period.until)
  } else {
    times.between(tenure.taken, tenure.taken)
  }

  Entry {
    grant,
    tally,
    in_way: in_way.map(rounded_down),
    held: times.between(tenure.taken, tenure.lost).map(rounded_down),
    lost: tenure.lost,
    is_still_blocking: tenure.is_still_blocking,
  }
}

fn rounded_down(duration: Nanoseconds) -> Milliseconds { duration / 1_000_000 }

// The worst lock has the least.
fn rank(entry: Entry) -> (Bool, Milliseconds, Int, Int, Int) {
  (
    not entry.is_still_blocking,
    -(entry.in_way else 0),
    -(entry.tally.refusals + entry.tally.waits),
    -entry.tally.perhaps,
    entry.grant.end_line,
  )
}

fn describe(entry: Entry, command: Text?) -> List<Text> {
  grant = entry.grant
  tally = entry.tally
  lock = "{grant.mode} lock on {bytes(grant.range)} of {tally.file}"
  var lines: List<Text> = ["{process(grant.pid)}: {lock} taken on line {grant.end_line}"]

  // strace escapes control characters, so this only changes a damaged line.
  if command is some(list) {
    lines.push("  command: {printf.replace_control_chars(list)}")
  }

  numbers = "refusals: {tally.refusals}; waits: {tally.waits}; perhaps: {tally.perhaps}"
  lines.push("  in the way: {seconds(entry.in_way)}; {numbers}")
  end = if entry.lost is some(instant) { "line {line_of(instant)}" } else { "the trace ends" }
  lines.push("  held: {seconds(entry.held)}, until {end}")
  if entry.is_still_blocking { lines.push("  still blocking when the trace ends") }
  lines
}

fn seconds(duration: Milliseconds?) -> Text {
  known = duration else return "unknown"
  "{known / 1000}.{Int(known % 1000).zero_pad(3)}s"
}
