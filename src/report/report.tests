import locks/contention { Contention }
import locks/ranges { Offset, Range }
import locks/requests { Lock, Mode, Outcome }
import replay/findings { Contradiction, Failure, Held, Listing }
import ./printed { Blame, MissingRelease, NamedLock, Paragraph, Printed, Stretch, read_report }

data Asked {
  pid: u32,
  mode: Mode,
  one_end: Offset,
  other_end: Offset,
  can_wait: Bool,
  failure: Outcome?,
  line: u32,
  extra_lines: u8,
}

// Returns findings with numbers of every size. Each request has a file name of its own.
fn findings_for(all_asked: [Asked], listings: [Listing], failures: [(u32, u8)]) -> Findings {
  var file = Contention()
  var found = Findings {
    listings: copy listings,
    failures: failures.map(((line, code)) => Failure { line, error: "E{code}" }),
  }

  for at, asked in all_asked {
    request = Request {
      pid: asked.pid,
      mode: asked.mode,
      range: Range {
        first: min(asked.one_end, asked.other_end),
        last: max(asked.one_end, asked.other_end),
      },
      can_wait: asked.can_wait,
      outcome: asked.failure else :granted,
      start_line: asked.line,
      end_line: Int(asked.line) + asked.extra_lines,
    }

    file.begin_request(request)
    for conflict in file.contradictions(request) {
      found.contradictions.push(Contradiction { file: "/c{at}", request, conflict })
    }

    if file.finish_request(request) is some(explanation) {
      found.blocked.push(Blocked { file: "/b{at}", explanation })
    }
  }

  for at, lock in file.table.locks { found.held.push(Held { file: "/h{at}", lock }) }
  found
}

fn stretch(range: Range) -> Stretch { Stretch { first: range.first, last: range.last } }

fn named(lock: Lock) -> NamedLock {
  NamedLock {
    pid: lock.request.pid,
    mode: lock.request.mode.name,
    bytes: stretch(lock.range),
    asked_line: lock.request.start_line,
    taken_line: lock.request.end_line,
  }
}

fn paragraph_for(blocked: Blocked) -> Paragraph {
  request = blocked.explanation.request
  blames = blocked.explanation.blockers.map(blocker => Blame {
    is_sure: blocker.is_sure,
    overlap: stretch(blocker.conflict.overlap),
    lock: named(blocker.conflict.lock),
  })

  line = request.end_line
  Paragraph {
    line: request.start_line,
    pid: request.pid,
    mode: request.mode.name,
    bytes: stretch(request.range),
    file: blocked.file,
    ending: match request.outcome {
      :granted => "waited, and was granted on line {line}"
      :refused => "refused"
      :deadlock => "refused, since waiting would have been a deadlock"
      :interrupted => "waited until a signal interrupted it on line {line}, and was never granted"
      :failed => "waited until it failed on line {line}, and was never granted"
      :killed => "waited until it was killed on line {line}, and was never granted"
      :unfinished => "was still waiting when its trace ended on line {line}"
    },
    blames: blames.sorted_by(blame => (blame.lock.taken_line, blame.overlap.first)),
  }
}

test "a report reads back as all that was found, and nothing else" (
  all_asked: List<Asked>,
  listings: List<Listing>,
  failures: List<(u32, u8)>,
) {
  found = findings_for(all_asked, listings, failures)
  var lines = List<Text>()
  write(found, is_brief: false, line => lines.push(line))
  expect read_report(lines) == Printed {
    paragraphs: found.blocked.map(paragraph_for),
    held: found.held.map(held => (held.file, named(held.lock))),
    failures: found.failures.map(failure => (failure.line, failure.error)),
    missing_releases: found.contradictions.map(each => MissingRelease {
      line: each.request.end_line,
      pid: each.request.pid,
      overlap: stretch(each.conflict.overlap),
      file: each.file,
      lock: named(each.conflict.lock),
    }),
    not_understood: listings.map(listing => listing.line).sorted(),
  }
}
