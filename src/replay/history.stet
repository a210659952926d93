// What the summary needs beyond the findings, which is how each grant went on. It follows the lock
// tables, but is ahead of them while a release is under way, since that counts from its start.
pub module

import locks/contention { Contention, Explanation }
import locks/instants { Instant, end_of, start_of }
import locks/ranges { Range, whole_file }
import locks/requests { Pid, Request }
import locks/tenure { Tenure }

pub type History {
  tenures: Map<Int, Tenure> = Map(),         // By the line where the request starts.
  commands: Map<Int, Frozen<Text>> = Map(),  // The same, for those that have one.
  exits: Map<Pid, Instant> = Map(),          // When each process began to exit.
}

pub fn History.new() -> History { History {} }

pub fn History.tenure_of(self, grant: Request) -> read Tenure { @tenures[grant.start_line] }

pub fn History.command_of(self, grant: Request) -> Text? {
  (try @commands.get(grant.start_line)).value
}

internal fn History.note_command(edit self, request: Request, command: Frozen<Text>?) {
  if request.outcome is :granted and command is some(known) {
    @commands[request.start_line] = known
  }
}

// Call this before the file's table changes.
internal fn History.release(edit self, file: Contention, pid: Pid, range: Range, now: Instant) {
  for lock in file.table.locks {
    if lock.request.pid == pid and lock.range.overlaps(range) { @lose(lock.request, range, now) }
  }
}

// Call this before the file finishes the request. Its process may have ended since it began.
internal fn History.grant(edit self, file: Contention, request: Request, has_ended: Bool) {
  now = end_of(request.end_line)
  dead = file.shown_dead_by(request)
  for lock in file.table.locks {
    held = lock.request
    is_displaced = held.pid == request.pid or request.mode.excludes(held.mode)
    if dead.has(held.pid) {
      @lose(held, whole_file, now)
    } else if is_displaced and lock.range.overlaps(request.range) {
      @lose(held, request.range, now)
    }
  }

  // What began to release the new lock before it was taken counts from then.
  @tenures[request.start_line] = Tenure(request)
  if has_ended { @lose(request, whole_file, @exits.get(request.pid) else now) }
  for release in file.releases {
    if release.pid == request.pid { @lose(request, release.range, start_of(release.line)) }
  }
}

// Call this as the request ends. A lock may be named in many pieces, and counts once.
internal fn History.blame(edit self, explanation: Explanation) {
  sure = explanation.blockers.filter_map(blocker => {
    if blocker.is_sure { blocker.conflict.lock.request.start_line } else { none }
  })

  for line in Set.of(sure) { @tenures[line].block(explanation.request) }
}

internal fn History.begin_exit(edit self, pid: Pid, now: Instant) { @exits[pid] = now }

fn History.lose(edit self, grant: Request, hole: Range, at: Instant) {
  @tenures[grant.start_line].lose(hole, at)
}
