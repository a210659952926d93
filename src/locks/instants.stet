// The start and the end of each line of a trace, numbered in order. A later instant never has an
// earlier time, so instants can be compared even in a trace that has no times.
pub module

pub type Instant = Int

pub fn start_of(line: Int) -> Instant { 2 * line }

pub fn end_of(line: Int) -> Instant { 2 * line + 1 }

pub fn line_of(instant: Instant) -> Int { instant / 2 }
