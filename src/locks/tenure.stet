// The life of one grant, however it's split: when it was taken, and when it lost each byte.
pub module

import ./instants { Instant, end_of }
import ./ranges { Range }
import ./requests { Request }

data Loss { range: Range, at: Instant }

pub type Tenure {
  pub readonly taken: Instant,
  pub readonly lost: Instant? = none,  // When it lost its last byte.
  left: List<Range>,
  losses: List<Loss> = [],  // In order. No byte is in two.
}

pub fn Tenure.new(grant: Request) -> Tenure {
  Tenure { taken: end_of(grant.end_line), left: [grant.range] }
}

// A byte is lost the first time that it's in a hole.
pub fn Tenure.lose(edit self, hole: Range, at: Instant) {
  if not @has_any_of(hole) { return }
  for part in replace(edit @left, []) {
    if part.intersection(hole) is some(range) { @losses.push(Loss { range, at }) }
    if part.part_before(hole) is some(rest) { @left.push(rest) }
    if part.part_after(hole) is some(rest) { @left.push(rest) }
  }

  if @left.is_empty() { @lost = at }
}

fn Tenure.has_any_of(self, range: Range) -> Bool { @left.any(part => part.overlaps(range)) }

// Returns when it lost its last byte in the range, or none if it hasn't.
fn Tenure.lost_in(self, range: Range) -> Instant? {
  if @has_any_of(range) { none } else { @losses.last_where(loss => loss.range.overlaps(range))?.at }
}
