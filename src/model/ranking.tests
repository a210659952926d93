// Works out a summary byte by byte, from the full report's paragraphs and what a plain kernel did,
// and compares it with the printed one.
import random
import report/printed { Paragraph, report_on, summary_of }
import ./kernel { Call, Hold, Kernel, Options, last_byte }
import ./model { can_coexist, random_steps }

// A line, and whether this is its end and not its start.
type Point = (Int, Bool)

data Run {
  truth: Kernel,
  trace: List<Text> = [],
  times: Map<Point, Int> = Map(),  // In microseconds.
}

// Gives each exec its own arguments, and most lines a time. The trace starts just before midnight.
fn timed_run(options: Options, seed: u64, steps: Size) -> Run {
  var run = Run { truth: kernel.run(options, random_steps(seed, steps)) }, rng = random.new(seed)
  var clock = 86_399_990_000, ended = 0
  scale = [30, 900, 400_000][rng.below(3)]
  for at, line in copy run.truth.trace {
    (pid, some(body)) = line.cut(' ') else panic("each line has a pid")
    clock += rng.below(scale)
    has_time = at == 0 or rng.below(10) > 0
    duration = if body.contains(") = ") and rng.below(2) == 0 { rng.below(3 * scale) } else { 0 }
    begins = if has_time { max(clock, ended) } else { ended }
    ended = begins + if body.starts_with("<...") { 0 } else { duration }
    run.times[(at + 1, false)] = begins
    run.times[(at + 1, true)] = ended

    time = if has_time { time_of_day(clock) } else { "" }
    timing = if duration > 0 { " <{decimal(duration, 6)}>" } else { "" }
    run.trace.push("{pid} {time} {body.replace(`["app"]`, arguments(at + 1))}{timing}")
  }

  run
}

fn arguments(line: Int) -> Text { "[\"app\", \"{line}\"]" }

fn decimal(count: Int, places: Size) -> Text {
  "{count / 10.pow(places)}.{(count % 10.pow(places)).zero_pad(places)}"
}

fn time_of_day(clock: Int) -> Text {
  minutes = clock / 60_000_000
  seconds = decimal(clock % 60_000_000, 6).pad_start(9, '0')
  "{(minutes / 60 % 24).zero_pad(2)}:{(minutes % 60).zero_pad(2)}:{seconds}"
}

// Returns the first point at which the trace shows the byte lost, in any way.
fn Run.loss_of(self, hold: Hold) -> Point? {
  cause = @truth.calls[try hold.lost_by]
  shown: Point = match cause.action {
    :be_killed => {
      later = @truth.trace[cause.first_line - 1..]
      (cause.first_line + try later.find("{hold.pid} +++ killed by SIGKILL +++"), false)
    }
    :lock(ask) if ask.kind is not :unlock => (cause.last_line, true)
    else => (cause.first_line, false)
  }

  // A grant in spite of any of a killed process's locks on the file shows that it's dead.
  witnesses: List<Hold> = if cause.action is :be_killed {
    @truth.holds.filter(other => other.lost_by == hold.lost_by and other.file == hold.file)
  } else {
    [hold]
  }

  takeovers = @truth.holds
    .filter(next => next.from > hold.until and witnesses.any(other => not can_coexist(other, next)))
    .map(next => (@truth.calls[next.taken_by].last_line, true))
  min(shown, takeovers.min() else shown)
}

// Returns none if any of the bytes is never lost.
fn Run.last_loss_of(self, holds: [Hold]) -> Point? {
  losses = holds.filter_map(hold => @loss_of(hold))
  if losses.size == holds.size { losses.max() } else { none }
}

fn Run.command_of(self, pid: Int, moment: Int) -> Text? {
  source = try @truth.calls.last_where(call => {
    is_about_it = if call.action is :fork { call.child == pid } else { call.pid == pid }
    call.action is :exec | :fork
      and is_about_it
      and call.decided < moment
      and call.result != :killed
  })

  if source.action is :exec {
    arguments(source.first_line)
  } else {
    @command_of(source.pid, source.decided)
  }
}

fn Run.call_on(self, line: Int) -> Call {
  @truth.calls.first_where(call => call.first_line == line and call.action is :lock(_))
    else panic("no lock call on line {line}")
}

fn names(paragraph: Paragraph, line: Int, for_sure: Bool) -> Bool {
  paragraph.blames.any(blame => blame.lock.asked_line == line and (blame.is_sure or not for_sure))
}

data Entry { rank: List<Int>, lines: List<Text> }

// The lock is the one that was asked for on that line.
fn Run.entry_for(self, line: Int, paragraphs: [Paragraph]) -> Entry {
  grant = @call_on(line)
  holds = @truth.holds.filter(hold => @truth.calls[hold.taken_by] == grant)
  taken = @times[(grant.last_line, true)]
  naming = paragraphs.filter(paragraph => names(paragraph, line, for_sure: false))
  sure = naming.filter(paragraph => names(paragraph, line, for_sure: true))
  refusals = sure.count(paragraph => paragraph.ending.starts_with("refused"))
  perhaps = naming.size - sure.size

  var starts = List<Int>(), ends = List<Int>(), is_still_blocking = false
  for paragraph in sure {
    request = @call_on(paragraph.line)
    end: Point = (request.last_line, true)
    wanted = paragraph.bytes
    gone = @last_loss_of(holds.filter(hold => wanted.first <= hold.byte <= wanted.last))
    starts.push(max(@times[(paragraph.line, false)], taken))
    ends.push(min(@times[end], @times[gone else end]))
    if request.result is none and not (gone is some(point) and point <= end) {
      is_still_blocking = true
    }
  }

  lost = @last_loss_of(holds)
  held = max(@times[lost else (@trace.size, true)] - taken, 0) / 1000
  in_way = max((ends.max() else 0) - (starts.min() else 0), 0) / 1000
  expect in_way <= held

  var lines: List<Text> = ["", heading(grant, naming[0].file)]
  if @command_of(grant.pid, grant.decided) is some(list) { lines.push("  command: {list}") }
  numbers = "refusals: {refusals}; waits: {sure.size - refusals}; perhaps: {perhaps}"
  lines.push("  in the way: {decimal(in_way, 3)}s; {numbers}")
  until = if lost is some((last, _)) { "line {last}" } else { "the trace ends" }
  lines.push("  held: {decimal(held, 3)}s, until {until}")
  if is_still_blocking { lines.push("  still blocking when the trace ends") }
  tier = if is_still_blocking { 0 } else { 1 }
  Entry { rank: [tier, -in_way, -sure.size, -perhaps, grant.last_line], lines }
}

fn heading(grant: Call, file: Str) -> Text {
  (_, ask) = grant.target() else panic("it was granted")
  bytes: Text = if ask.last() == last_byte {
    "bytes {ask.first()}-end"
  } else if ask.first() == ask.last() {
    "byte {ask.first()}"
  } else {
    "bytes {ask.first()}-{ask.last()}"
  }

  "pid {grant.pid}: {ask.kind} lock on {bytes} of {file} taken on line {grant.last_line}"
}

fn compare(options: Options, seed: u64, steps: Size) {
  run = timed_run(options, seed, steps)
  paragraphs = report_on(run.trace).paragraphs
  named = Set.of(paragraphs.flat_map(each => each.blames.map(blame => blame.lock.asked_line)))
  entries = named.map(line => run.entry_for(line, paragraphs)).sorted_by(entry => entry.rank)
  unsure = paragraphs.count(each => not each.blames.any(blame => blame.is_sure))
  totals = "requests refused or delayed: {paragraphs.size}; with no sure holder: {unsure}; "
    + "locks named: {named.size}"

  // The other sections are the full report's own.
  printed = summary_of(run.trace)
  end = printed.find_where(line => line.ends_with(":")) else printed.size + 1
  expect printed[..end - 1] == [totals] + entries.flat_map(entry => entry.lines)
}

test "the summary agrees with the full report and a plain kernel" (options: Options, seed: u64) {
  compare(options, seed, 400)
}

test "the summary agrees with the full report and a plain kernel on long runs" {
  options = Options { shows_names: true, is_quiet: each(false, true), reaps: each(false, true) }
  compare(options, each(1, 2, 3), 3000)
}

test "the summary agrees with the full report on a slow wait that fails with EBADF" {
  compare(Options { shows_names: false, is_quiet: false, reaps: true }, 8655037009649412680, 400)
}
