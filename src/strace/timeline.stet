// When each line of a trace begins and ends.
pub module

import locks/instants { Instant, end_of, start_of }
import ./lines { Body }

// strace can print nanoseconds, which a Duration doesn't keep.
pub type Nanoseconds = i128

const second: Nanoseconds = 1_000_000_000
const day: Nanoseconds = 24 * 60 * 60 * second

// A smaller number is -r's, which counts from the line before.
const earliest_date: Nanoseconds = 1_000_000_000 * second

pub type Timeline {
  times: List<Nanoseconds> = [],  // By instant. This stays empty until a line has a time.
  midnight: Nanoseconds = 0,      // The latest, counting from the first day's.
  time_of_day: Nanoseconds = 0,   // The last one that was read.
}
  // Time never goes back, whatever the trace's clock does.
  claim every i in 0..@times.size {
    every j in i..@times.size { @times[i] <= @times[j] }
  }

pub fn Timeline.new() -> Timeline { Timeline {} }

// The text has more than one line only if an announcement cut it. Lines may be left out, and then
// they have no time.
internal fn Timeline.add(edit self, text: Str, body: Body, first_line: Int, last_line: Int) {
  time = @read_time(text)
  previous = @times.last() else time else return
  begins = max(previous, time else previous)
  duration = if body is :call(call) { duration_of(call) else 0 } else { 0 }
  @times.grow_to(start_of(first_line), previous)
  @times.grow_to(end_of(last_line), begins)
  @times.push(begins + duration)
}

// Returns none if the trace has no times. With no `until`, it's to the end of the last line.
pub fn Timeline.between(self, from: Instant, until: Instant?) -> Nanoseconds? {
  last = try @times.last()
  end = if until is some(instant) { @time_at(instant) } else { last }
  max(end - @time_at(from), 0)
}

// The trace may end with lines that were left out.
fn Timeline.time_at(self, instant: Instant) -> Nanoseconds { @times[min(instant, @times.size - 1)] }

fn Timeline.read_time(edit self, text: Str) -> Nanoseconds? {
  column = try lines.time_column(text)
  if parse_seconds(column) is some(date) {
    return if date < earliest_date { none } else { date }
  }

  time_of_day = try parse_time_of_day(column)
  if @time_of_day - time_of_day > day / 2 { @midnight += day }
  @time_of_day = time_of_day
  @midnight + time_of_day
}

// Reads the `<1.250000>` that -T puts at the end of a call. What -y and -Y add has no space first.
fn duration_of(call: Str) -> Nanoseconds? {
  (before, timing) = (try call.strip_suffix(">")).cut_last('<')
  if before.ends_with(" ") { parse_seconds(try timing) } else { none }
}

fn parse_time_of_day(text: Str) -> Nanoseconds? {
  (hours, rest) = text.cut(':')
  (minutes, seconds) = (try rest).cut(':')
  whole_minutes = i128(try hours.to_u64()) * 60 + i128(try minutes.to_u64())
  whole_minutes * 60 * second + try parse_seconds(try seconds)
}

fn parse_seconds(text: Str) -> Nanoseconds? {
  (whole, fraction) = text.cut('.')
  seconds = i128(try whole.to_u64())
  digits = (fraction else "0").first_bytes(9)
  seconds * second + i128(try digits.to_u64()) * 10.pow(9 - digits.size)
}
