// How often the full report's paragraphs name each lock.
import locks/contention { Explanation }
import locks/requests { Request }
import replay/findings { Blocked }

// The file is the first such paragraph's.
internal data Tally { file: Text, refusals: Int = 0, waits: Int = 0, perhaps: Int = 0 }

// A lock is known by the request that it was granted to, however it's split later.
internal fn by_lock(paragraphs: [Blocked]) -> Map<Request, Tally> {
  var tallies = Map<Request, Tally>()
  for blocked in paragraphs {
    was_refused = blocked.explanation.request.outcome is :refused | :deadlock
    for grant, is_sure in named_by(blocked.explanation) {
      edit tally = tallies.get_or_insert_by(grant, () => Tally { file: blocked.file })
      if not is_sure {
        tally.perhaps += 1
      } else if was_refused {
        tally.refusals += 1
      } else {
        tally.waits += 1
      }
    }
  }

  tallies
}

// Returns each lock once, with whether any part of it is named for sure.
fn named_by(explanation: Explanation) -> Map<Request, Bool> {
  var named = Map<Request, Bool>()
  for blocker in explanation.blockers {
    edit is_sure = named.get_or_insert(blocker.conflict.lock.request, false)
    if blocker.is_certain { is_sure = true }
  }

  named
}

internal fn with_no_sure_holder(paragraphs: [Blocked]) -> Int {
  paragraphs.count(blocked => not blocked.explanation.blockers.any(blocker => blocker.is_certain))
}
