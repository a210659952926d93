// What a replay found. Each list is in the order of the trace's lines, except `held`.
pub module

import locks/contention { Explanation }
import locks/requests { Conflict, Lock, Request }
import strace/events { Problem }
import ./history { History }

pub data Findings {
  blocked: List<Blocked> = [],
  held: List<Held> = [],  // When the trace ends, by file and offset.
  failures: List<Failure> = [],
  contradictions: List<Contradiction> = [],
  listings: List<Listing> = [],
  history: History? = none,  // Only if the replay was asked to keep it.
}

internal fn Findings.add_blocked(edit self, take blocked: Blocked) {
  if edit @history is some(kept) { kept.blame(blocked.explanation) }
  @blocked.push(blocked)
}

internal fn Findings.list(edit self, line: Int, take reason: Reason) {
  @listings.push(Listing { line, reason })
}

// A request that was refused or had to wait.
pub data Blocked { file: Text, explanation: Explanation }

pub data Held { file: Text, lock: Lock }

// A lock call that failed with an error that no other lock causes.
pub data Failure { line: Int, error: Text }

// A request that was granted although a lock seemed to be in its way.
pub data Contradiction { file: Text, request: Request, conflict: Conflict }

// A line that the report lists as not understood.
pub data Listing { line: Int, reason: Reason }

pub type Reason =
  // For these, the call isn't replayed, or not all of it is.
  | unread(Problem)
  | unknown_descriptor
  | unknown_position
  | impossible_range
  | uncertain_exec
  | unknown_folder
  | uncertain_file
  // For these, it's still replayed, but what follows from it may be wrong.
  | changed_name
  | guessed_link
  | namesake
  | racing_names
  | racing_threads
