// Compares the brief report on a plain kernel's trace with the full one, folded byte by byte.
import report/printed { NamedLock, Stretch, end_of_file, lines_of_report, read_report }
import ./kernel { Options, Step, last_byte }
import ./model { random_steps }

// A line of the full report. It has an overlap if it's in a paragraph, and else a file.
data Line {
  text: Text,
  lock: NamedLock,
  overlap: Stretch? = none,
  is_sure: Bool = true,
  file: Text = "",
}

fn Line.is_like(self, other: Line) -> Bool {
  (@file, @lock.pid, @lock.mode, @is_sure)
    == (other.file, other.lock.pid, other.lock.mode, other.is_sure)
}

fn Line.bytes(self) -> Stretch { @overlap else @lock.bytes }

// Two lines fold if each byte from one to the other is on some line like them.
fn can_fold(a: Line, b: Line, lines: [Line]) -> Bool {
  if not a.is_like(b) { return false }
  both = span([a.bytes(), b.bytes()])
  for byte in both.first..=min(both.last, last_byte) {
    if not lines.any(line => line.is_like(a) and line.bytes().first <= byte <= line.bytes().last) {
      return false
    }
  }

  true
}

fn span(all: [Stretch]) -> Stretch {
  ends = all.flat_map(each => [each.first, each.last]).sorted()
  Stretch { first: ends[0], last: ends[ends.size - 1] }
}

fn written(bytes: Stretch) -> Text {
  if bytes.first == bytes.last { return "byte {bytes.first}" }
  "bytes {bytes.first}-{if bytes.last == end_of_file { "end" } else { "{bytes.last}" }}"
}

fn one_line(group: [Line]) -> Text {
  first = group[0]
  if group.size == 1 { return first.text }
  taken = group.map(line => line.lock.taken_line).sorted()
  range = written(span(group.map(line => line.lock.bytes)))
  locks = "{group.size} {first.lock.mode} locks on {range} "
    + "taken on lines {taken[0]} to {taken[taken.size - 1]}"
  if first.overlap is none { return "  {first.file}: pid {first.lock.pid} has {locks}" }
  overlap = written(span(group.map(line => line.bytes())))
  doubt = if first.is_sure { "" } else { "perhaps " }
  "  {doubt}blocked on {overlap} by pid {first.lock.pid}, with {locks}"
}

fn folded(lines: [Line]) -> List<Text> {
  var texts = List<Text>(), counted = 0
  for at, line in lines {
    if lines[..at].any(earlier => can_fold(line, earlier, lines)) { continue }
    group = lines.filter(other => can_fold(line, other, lines))
    texts.push(one_line(group))
    counted += group.size
  }

  expect counted == lines.size
  texts
}

fn brief_from(full: [Text]) -> List<Text> {
  found = read_report(full)
  var brief = List<Text>()
  for number, section in full.split_where(line => line.is_empty()) {
    var lines = List<Line>()
    if found.paragraphs.get(number) is some(paragraph) {
      for at, blame in paragraph.blames {
        text = section[2 + at]
        lines.push(Line { text, lock: blame.lock, overlap: blame.overlap, is_sure: blame.is_sure })
      }
    } else if section[0] == "Held when the trace ends:" {
      for at, (file, lock) in found.held { lines.push(Line { text: section[1 + at], lock, file }) }
    }

    if number > 0 { brief.push("") }
    brief.extend(section[..section.size - lines.size])
    brief.append(folded(lines))
  }

  brief
}

// Returns how many lines were saved.
fn compare(options: Options, steps: [Step]) -> Int {
  trace = kernel.run(options, steps).trace
  full = lines_of_report(trace)
  brief = lines_of_report(trace, is_brief: true)
  expect brief == brief_from(full)
  full.size - brief.size
}

test "the brief report is the full one, folded" (options: Options, seed: u64) {
  _ = compare(options, random_steps(seed, 400))
}

test "the brief report is the full one, folded, on long runs that have lines to fold" {
  options = Options { shows_names: true, is_quiet: each(false, true) }
  expect compare(options, random_steps(each(1, 2, 3), 3000)) > 0
}
