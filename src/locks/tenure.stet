// The life of one grant, however it's split: when it was taken, when it lost each byte, and when it
// was in anyone's way.
pub module

import ./instants { Instant, end_of, start_of }
import ./ranges { Range }
import ./requests { Request }

data Loss { range: Range, at: Instant }

// It's empty if it ends before it starts.
pub data Period { from: Instant, until: Instant }

pub type Tenure {
  pub readonly taken: Instant,
  pub readonly lost: Instant? = none,  // When it lost its last byte.
  // From the first time that it blocked a request to the last.
  pub readonly in_way: Period? = none,
  pub readonly is_still_blocking: Bool = false,  // When an unfinished wait's trace ended.
  left: List<Range>,
  losses: List<Loss> = [],  // In order. No byte is in two.
}
  // It's only in the way between when it's taken and when it's lost.
  claim if @in_way is some(period) {
    @taken <= period.from and if @lost is some(lost) { period.until <= lost }
  }

  claim every loss in @losses { loss.at <= @losses[@losses.size - 1].at }
  claim if @lost is some(lost) {
    @left.is_empty() and every loss in @losses { loss.at <= lost }
  }

pub fn Tenure.new(grant: Request) -> Tenure {
  Tenure { taken: end_of(grant.end_line), left: [grant.range] }
}

// A byte is lost the first time that it's in a hole.
pub fn Tenure.lose(edit self, hole: Range, at: Instant) {
  if not @has_any_of(hole) { return }
  if not @has_heard_nothing_after(at) { panic("a lock's story is told in order") }
  for part in replace(edit @left, []) {
    if part.intersection(hole) is some(range) { @losses.push(Loss { range, at }) }
    if part.part_before(hole) is some(rest) { @left.push(rest) }
    if part.part_after(hole) is some(rest) { @left.push(rest) }
  }

  if @left.is_empty() { @lost = at }
}

// Call this as a request that names it for sure ends.
pub fn Tenure.block(edit self, request: Request) {
  gone = @lost_in(request.range)
  from = max(start_of(request.start_line), @taken)
  until = min(end_of(request.end_line), gone else end_of(request.end_line))
  so_far = @in_way else Period { from, until }
  @in_way = Period { from: min(so_far.from, from), until: max(so_far.until, until) }
  if request.outcome is :unfinished and gone is none { @is_still_blocking = true }
}

fn Tenure.has_heard_nothing_after(self, instant: Instant) -> Bool {
  (@losses.last()?.at else instant) <= instant and (@in_way?.until else instant) <= instant
}

fn Tenure.has_any_of(self, range: Range) -> Bool { @left.any(part => part.overlaps(range)) }

// Returns when it lost its last byte in the range, or none if it still has one.
fn Tenure.lost_in(self, range: Range) -> Instant? {
  if @has_any_of(range) { return none }
  last = @losses.last_where(loss => loss.range.overlaps(range))
    else panic("a lock is only blamed for bytes that it was granted")
  last.at
}
