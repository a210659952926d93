// Folds lines about one file's locks into as few as can show just the same bytes.
import locks/ranges { Range }
import locks/requests { Lock, Mode, Pid }

// Lines fold only if they agree on all of this.
internal data Holder { pid: Pid, mode: Mode, is_certain: Bool }

// One line of the full report, or several that were folded together.
internal data Fold {
  holder: Holder,
  range: Range,
  count: Int,
  place: Int,  // Where the first of them stood.
  first_taken: Int,
  last_taken: Int,
}

internal fn Fold.new(place: Int, lock: Lock, is_certain: Bool = true) -> Fold {
  taken = lock.request
  Fold {
    holder: Holder { pid: taken.pid, mode: taken.mode, is_certain },
    range: lock.range,
    count: 1,
    place,
    first_taken: taken.end_line,
    last_taken: taken.end_line,
  }
}

internal fn fold(lines: [Fold]) -> List<Fold> {
  var folds = List<Fold>()
  for line in lines.sorted_by(by_holder_and_offset) {
    if edit folds.last() is some(last) and last.touches(line) {
      last = last.joined(line)
    } else {
      folds.push(line)
    }
  }

  folds.sorted_by(each => each.place)
}

fn by_holder_and_offset(line: Fold) -> (Pid, Bool, Bool, Int) {
  (line.holder.pid, line.holder.mode is :write, line.holder.is_certain, line.range.first)
}

// Folding across a gap would blame the holder for bytes that it doesn't have.
fn Fold.touches(self, other: Fold) -> Bool {
  @holder == other.holder
    and other.range.first - 1 <= @range.last
    and @range.first - 1 <= other.range.last
}

fn Fold.joined(self, other: Fold) -> Fold {
  Fold {
    holder: @holder,
    range: Range {
      first: min(@range.first, other.range.first),
      last: max(@range.last, other.range.last),
    },
    count: @count + other.count,
    place: min(@place, other.place),
    first_taken: min(@first_taken, other.first_taken),
    last_taken: max(@last_taken, other.last_taken),
  }
}
