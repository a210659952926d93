// How often the full report's paragraphs name each lock.
import locks/contention { Explanation }
import locks/requests { Request }
import replay/findings { Blocked }

// The file is the first such paragraph's.
internal data Tally { file: Text, refusals: Int = 0, waits: Int = 0, perhaps: Int = 0 }

// A lock is known by the request that it was granted to, however it's split later.
spec fn names(explanation: Explanation, grant: Request) -> Bool {
  any blocker in explanation.blockers { blocker.conflict.lock.request == grant }
}

spec fn names_for_sure(explanation: Explanation, grant: Request) -> Bool {
  any blocker in explanation.blockers { blocker.conflict.lock.request == grant and blocker.is_sure }
}

type Column = refusals | waits | perhaps

// Where the paragraph counts for that lock, if it does.
spec fn column(explanation: Explanation, grant: Request) -> Column? {
  if not names(explanation, grant) { return none }
  if not names_for_sure(explanation, grant) { return :perhaps }
  match explanation.request.outcome {
    :refused | :deadlock => :refusals
    :granted | :interrupted | :failed | :killed | :unfinished => :waits
  }
}

spec fn agrees(found: Tally?, paragraphs: [Blocked], grant: Request) -> Bool {
  refusals = paragraphs.count(blocked => column(blocked.explanation, grant) == :refusals)
  waits = paragraphs.count(blocked => column(blocked.explanation, grant) == :waits)
  perhaps = paragraphs.count(blocked => column(blocked.explanation, grant) == :perhaps)
  tally = found else return refusals + waits + perhaps == 0
  tally.refusals == refusals
    and tally.waits == waits
    and tally.perhaps == perhaps
    and refusals + waits + perhaps > 0
}

internal fn by_lock(paragraphs: [Blocked]) -> Map<Request, Tally> {
  // It has just the locks that the paragraphs name, and each count agrees with them.
  claim every grant: Request { agrees(result.get(grant), paragraphs, grant) }

  var tallies = Map<Request, Tally>()
  for at, blocked in paragraphs {
    invariant every grant: Request { agrees(tallies.get(grant), paragraphs[..at], grant) }

    add_paragraph(edit tallies, blocked)
  }

  tallies
}

spec fn gains(found: Tally?, earlier: Tally?, gained: Column?) -> Bool {
  if gained is none { return found == earlier }
  tally = found else return false
  tally.refusals == (earlier?.refusals else 0) + (if gained == :refusals { 1 } else { 0 })
    and tally.waits == (earlier?.waits else 0) + (if gained == :waits { 1 } else { 0 })
    and tally.perhaps == (earlier?.perhaps else 0) + (if gained == :perhaps { 1 } else { 0 })
}

fn add_paragraph(edit tallies: Map<Request, Tally>, blocked: Blocked) {
  claim every grant: Request {
    gains(tallies.get(grant), (old tallies).get(grant), column(blocked.explanation, grant))
  }

  was_refused = blocked.explanation.request.outcome is :refused | :deadlock
  named = named_by(blocked.explanation)
  for grant, is_sure in named {
    edit tally = tallies.get_or_insert_by(grant, () => Tally { file: blocked.file })
    if not is_sure {
      tally.perhaps += 1
    } else if was_refused {
      tally.refusals += 1
    } else {
      tally.waits += 1
    }
  }
}

// Returns each lock once, with whether any part of it is named for sure.
fn named_by(explanation: Explanation) -> Map<Request, Bool> {
  claim every grant: Request {
    result.has(grant) == names(explanation, grant)
      and (result.get(grant) == true) == names_for_sure(explanation, grant)
  }

  var named = Map<Request, Bool>()
  for blocker in explanation.blockers {
    edit is_sure = named.get_or_insert(blocker.conflict.lock.request, false)
    if blocker.is_sure { is_sure = true }
  }

  named
}

internal fn with_no_sure_holder(paragraphs: [Blocked]) -> Int {
  paragraphs.count(blocked => not blocked.explanation.blockers.any(blocker => blocker.is_sure))
}
