// Puts a replay's findings into words.
pub module

import locks/requests { Request }
import replay/findings { Blocked, Findings }
import ./brief
import ./phrases { bytes, describe_blocker, describe_held, process }
import ./sections { say, write_problems, write_section }
import ./wording

// Passes each line of the report to `print`. A brief one folds each holder's lines together.
pub fn write<E>(found: Findings, is_brief: Bool, print: fn(Str) fails E) fails E {
  // It begins with each request's paragraph, whole and in order.
  claim before say(line, _) {
    if say.calls.size < paragraphs(found.blocked, is_brief).size {
      line == paragraphs(found.blocked, is_brief)[say.calls.size]
    }
  }

  claim if succeeds { say.calls.size >= paragraphs(found.blocked, is_brief).size }

  if found.blocked.is_empty() {
    say("Found no lock request that was refused or had to wait.", print)
  }

  for at, blocked in found.blocked {
    invariant found.blocked.is_empty()
      or say.calls.size == paragraphs(found.blocked[..at], is_brief).size

    proof paragraphs_grow(found.blocked, is_brief, at + 1)
    if at > 0 { say("", print) }
    lines = explain(blocked, is_brief)
    spec start = say.calls.size
    prove paragraphs(found.blocked[..at + 1], is_brief)[start..] == lines
    for done, line in lines {
      invariant say.calls.size == start + done

      say(line, print)
    }
  }

  held = if is_brief {
    found.held.chunks_by(each => each.file[..]).flat_map(brief.fold_held)
  } else {
    found.held.map(describe_held)
  }

  write_section("Held when the trace ends", held, print)
  write_problems(found, print)
}

spec fn paragraphs(all: [Blocked], is_brief: Bool) -> [Text] {
  last = all.last() else return []
  blank = if all.size > 1 { [""] } else { [] }
  paragraphs(all[..all.size - 1], is_brief) + blank + explain(last, is_brief)
}

proof fn paragraphs_grow(all: [Blocked], is_brief: Bool, count: Int) {
  require 0 <= count <= all.size
  claim paragraphs(all[..count], is_brief).is_prefix_of(paragraphs(all, is_brief))

  if count < all.size { paragraphs_grow(all[..all.size - 1], is_brief, count) }
}

fn explain(blocked: Blocked, is_brief: Bool) -> List<Text> {
  claim result.size >= 2
  claim result[0] == wording.heading(blocked.explanation.request, blocked.file)

  // In full, after the heading and the ending, there's a line for each blocker, and for nobody
  // else.
  claim is_brief or result.size == 2 + max(blocked.explanation.blockers.size, 1)
  claim is_brief or every blocker in blocked.explanation.blockers {
    any line in result[2..] { line == wording.blame(blocker) }
  }

  claim is_brief or blocked.explanation.blockers.is_empty() or every line in result[2..] {
    any blocker in blocked.explanation.blockers { line == wording.blame(blocker) }
  }

  request = blocked.explanation.request
  blockers = blocked.explanation.blockers
  wanted = "{request.mode} lock on {bytes(request.range)} of {blocked.file}"
  var lines: List<Text> = [
    "line {request.start_line}: {process(request.pid)} asked for a {wanted}",
    "  {ending(request, waited_for_sure(blocked))}",
  ]

  in_order = blockers.sorted_by(blocker => {
    (blocker.conflict.lock.request.end_line, blocker.conflict.overlap.first)
  })

  if is_brief {
    for line in brief.fold_blockers(in_order, request.range) { lines.push("  {line}") }
  } else {
    for blocker in in_order { lines.push("  {describe_blocker(blocker)}") }
  }

  if blockers.is_empty() { lines.push("  the trace doesn't show who stood in the way") }
  lines
}

fn waited_for_sure(blocked: Blocked) -> Bool {
  blockers = blocked.explanation.blockers
  blockers.is_empty() or blockers.any(blocker => blocker.is_sure)
}

fn ending(request: Request, is_sure: Bool) -> Text {
  time = if request.duration is some(duration) and duration > 0ms { " {duration}" } else { "" }
  line = request.end_line
  match request.outcome {
    :refused => "refused"
    :deadlock => "refused, since waiting would have been a deadlock"
    :granted if is_sure => "waited{time}, and was granted on line {line}"
    :granted => "may have waited{time}, and was granted on line {line}"
    :interrupted =>
      "waited{time} until a signal interrupted it on line {line}, and was never granted"
    :failed => "waited{time} until it failed on line {line}, and was never granted"
    :killed => "waited until it was killed on line {line}, and was never granted"
    :unfinished => "was still waiting when its trace ended on line {line}"
  }
}
