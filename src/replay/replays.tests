// Calls that many tests make, and short ways to replay a trace and look at what was found.
import strace/traces { read_trace }
import ./findings { Findings, Reason }
import ./replay

pub const opens = `open("/a", O_RDWR) = 3`

pub const clones_thread =
  `clone3({flags=CLONE_VM|CLONE_FILES|CLONE_THREAD} => {parent_tid=[2]}, 88) = 2`

pub fn replayed(lines: [Text]) -> Findings { replay.run(read_trace(lines)) }

// Replays a trace that should be understood in full.
pub fn clean(lines: [Text]) -> Findings {
  found = replayed(lines)
  expect found.listings.is_empty() and found.contradictions.is_empty()
  found
}

// Returns the request's line, the holder and the holder's line, for each lock that was in a way.
pub fn blame(found: Findings) -> List<(Int, Int, Int)> {
  found.blocked.flat_map(blocked => blocked.explanation.blockers.map(blocker => {
    taken = blocker.conflict.lock.request
    (blocked.explanation.request.start_line, taken.pid, taken.end_line)
  }))
}

// Returns the process behind each lock that's held at the end.
pub fn holders(found: Findings) -> List<Int> { found.held.map(held => held.lock.request.pid) }

pub fn reasons(found: Findings) -> List<(Int, Reason)> {
  found.listings.map(listing => (listing.line, listing.reason))
}
