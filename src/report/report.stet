// Puts a replay's findings into words.
pub module

import locks/contention { Blocker }
import locks/ranges { Range }
import locks/requests { Request }
import replay/findings { Blocked, Findings, Held }
import ./folds { Fold }
import ./phrases { bytes, describe_lock, process }
import ./sections { say, write_problems, write_section }
import ./wording

// Passes each line of the report to `print`. A brief one folds each holder's lines together.
pub fn write<E>(found: Findings, is_brief: Bool, print: fn(Str) fails E) fails E {
  // It begins with each request's paragraph, whole and in order.
  claim before say(line, _) {
    if say.calls.size < paragraphs(found.blocked, is_brief).size {
      line == paragraphs(found.blocked, is_brief)[say.calls.size]
    }
  }

  claim if succeeds { say.calls.size >= paragraphs(found.blocked, is_brief).size }

  if found.blocked.is_empty() {
    say("Found no lock request that was refused or had to wait.", print)
  }

  for at, blocked in found.blocked {
    invariant found.blocked.is_empty()
      or say.calls.size == paragraphs(found.blocked[..at], is_brief).size

    proof paragraphs_grow(found.blocked, is_brief, at + 1)
    if at > 0 { say("", print) }
    lines = explain(blocked, is_brief)
    spec start = say.calls.size
    prove paragraphs(found.blocked[..at + 1], is_brief)[start..] == lines
    for done, line in lines {
      invariant say.calls.size == start + done

      say(line, print)
    }
  }

  held = if is_brief {
    found.held.chunks_by(each => each.file[..]).flat_map(fold_held)
  } else {
    found.held.map(describe_held)
  }

  write_section("Held when the trace ends", held, print)
  write_problems(found, print)
}

spec fn paragraphs(all: [Blocked], is_brief: Bool) -> [Text] {
  last = all.last() else return []
  blank = if all.size > 1 { [""] } else { [] }
  paragraphs(all[..all.size - 1], is_brief) + blank + explain(last, is_brief)
}

proof fn paragraphs_grow(all: [Blocked], is_brief: Bool, count: Int) {
  require 0 <= count <= all.size
  claim paragraphs(all[..count], is_brief).is_prefix_of(paragraphs(all, is_brief))

  if count < all.size { paragraphs_grow(all[..all.size - 1], is_brief, count) }
}

fn explain(blocked: Blocked, is_brief: Bool) -> List<Text> {
  claim result.size >= 2
  claim result[0] == wording.heading(blocked.explanation.request, blocked.file)

  // In full, after the heading and the ending, there's a line for each blocker, and for nobody
  // else.
  claim is_brief or result.size == 2 + max(blocked.explanation.blockers.size, 1)
  claim is_brief or every blocker in blocked.explanation.blockers {
    any line in result[2..] { line == wording.blame(blocker) }
  }

  claim is_brief or blocked.explanation.blockers.is_empty() or every line in result[2..] {
    any blocker in blocked.explanation.blockers { line == wording.blame(blocker) }
  }

  request = blocked.explanation.request
  blockers = blocked.explanation.blockers
  wanted = "{request.mode} lock on {bytes(request.range)} of {blocked.file}"
  var lines: List<Text> = [
    "line {request.start_line}: {process(request.pid)} asked for a {wanted}",
    "  {ending(request, waited_for_sure(blocked))}",
  ]

  in_order = blockers.sorted_by(blocker => {
    (blocker.conflict.lock.request.end_line, blocker.conflict.overlap.first)
  })

  if is_brief {
    for line in fold_blockers(in_order, request.range) { lines.push("  {line}") }
  } else {
    for blocker in in_order { lines.push("  {describe_blocker(blocker)}") }
  }

  if blockers.is_empty() { lines.push("  the trace doesn't show who stood in the way") }
  lines
}

fn waited_for_sure(blocked: Blocked) -> Bool {
  blockers = blocked.explanation.blockers
  blockers.is_empty() or blockers.any(blocker => blocker.is_sure)
}

fn ending(request: Request, is_sure: Bool) -> Text {
  time = if request.duration is some(duration) and duration > 0ms { " {duration}" } else { "" }
  line = request.end_line
  match request.outcome {
    :refused => "refused"
    :deadlock => "refused, since waiting would have been a deadlock"
    :granted if is_sure => "waited{time}, and was granted on line {line}"
    :granted => "may have waited{time}, and was granted on line {line}"
    :interrupted =>
      "waited{time} until a signal interrupted it on line {line}, and was never granted"
    :failed => "waited{time} until it failed on line {line}, and was never granted"
    :killed => "waited until it was killed on line {line}, and was never granted"
    :unfinished => "was still waiting when its trace ended on line {line}"
  }
}

// This and describe_held are inline so that their second caller doesn't slow the full report.
inline fn describe_blocker(blocker: Blocker) -> Text {
  claim "  ".bytes + result.bytes == wording.blame(blocker)

  conflict = blocker.conflict
  verb = if blocker.is_sure { "blocked" } else { "perhaps blocked" }
  holder = process(conflict.lock.request.pid)
  "{verb} on {bytes(conflict.overlap)} by {holder}, with a {describe_lock(conflict.lock)}"
}

fn fold_blockers(blockers: [Blocker], wanted: Range) -> List<Text> {
  lines = List.filled_by(blockers.size, at => {
    Fold(at, blockers[at].conflict.lock, blockers[at].is_sure)
  })

  folds.fold(lines).map(fold => {
    if fold.count == 1 { return describe_blocker(blockers[fold.place]) }
    overlap = wanted.intersection(fold.range) else panic("each of its locks is in the way")
    verb = if fold.holder.is_sure { "blocked" } else { "perhaps blocked" }
    "{verb} on {bytes(overlap)} by {process(fold.holder.pid)}, with {describe_fold(fold)}"
  })
}

inline fn describe_held(held: Held) -> Text {
  "{held.file}: {process(held.lock.request.pid)} has a {describe_lock(held.lock)}"
}

fn fold_held(on_one_file: [Held]) -> List<Text> {
  lines = List.filled_by(on_one_file.size, at => Fold(at, on_one_file[at].lock))
  folds.fold(lines).map(fold => {
    first = on_one_file[fold.place]
    if fold.count == 1 { return describe_held(first) }
    "{first.file}: {process(fold.holder.pid)} has {describe_fold(fold)}"
  })
}

fn describe_fold(fold: Fold) -> Text {
  "{fold.count} {fold.holder.mode} locks on {bytes(fold.range)} "
    + "taken on lines {fold.first_taken} to {fold.last_taken}"
}
