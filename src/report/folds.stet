// Folds lines about one file's locks into as few as can show just the same bytes.
import locks/ranges { Range }
import locks/requests { Lock, Mode, Pid }

// Lines fold only if they agree on all of this.
internal data Holder { pid: Pid, mode: Mode, is_sure: Bool }

// One line of the full report, or several that were folded together.
internal data Fold {
  holder: Holder,
  range: Range,
  count: Int,
  place: Int,  // Where the first of them stood.
  first_taken: Int,
  last_taken: Int,
}

internal fn Fold.new(place: Int, lock: Lock, is_sure: Bool = true) -> Fold {
  taken = lock.request
  Fold {
    holder: Holder { pid: taken.pid, mode: taken.mode, is_sure },
    range: lock.range,
    count: 1,
    place,
    first_taken: taken.end_line,
    last_taken: taken.end_line,
  }
}

spec fn shows(lines: [Fold], holder: Holder, byte: Int) -> Bool {
  any line in lines { line.holder == holder and line.range.has(byte) }
}

spec fn count_after(lines: [Fold], holder: Holder, byte: Int) -> Int {
  lines.sum(line => if line.holder == holder and line.range.first > byte { line.count } else { 0 })
}

spec fn are_apart(a: Fold, b: Fold) -> Bool {
  a.holder != b.holder or a.range.last + 1 < b.range.first or b.range.last + 1 < a.range.first
}

internal fn fold(lines: [Fold]) -> List<Fold> {
  // Each holder is shown with just the bytes that it was before.
  claim every holder: Holder, byte: Int {
    shows(result, holder, byte) == shows(lines, holder, byte)
  }

  // Its count is kept past each gap, and past byte -1. So a line counts once, in the fold that has
  // its bytes.
  claim every holder: Holder, byte: Int {
    shows(lines, holder, byte)
      or count_after(result, holder, byte) == count_after(lines, holder, byte)
  }

  // No fewer lines could do that, since there's a gap between any two of a holder's.
  claim every i in 0..result.size {
    every j in 0..i { are_apart(result[i], result[j]) }
  }

  var folds = List<Fold>()
  in_order = lines.sorted_by(by_holder_and_offset)
  for at, line in in_order {
    invariant every holder: Holder, byte: Int {
      shows(folds, holder, byte) == shows(in_order[..at], holder, byte)
    }

    invariant every holder: Holder, byte: Int {
      shows(folds, holder, byte)
        or count_after(folds, holder, byte) == count_after(in_order[..at], holder, byte)
    }

    invariant every i in 0..folds.size {
      every j in 0..i { are_apart(folds[i], folds[j]) }
    }

    invariant every i in 0..folds.size {
      every j in 0..i {
        by_holder_and_offset(folds[j]) <= by_holder_and_offset(folds[i])
      }
    }

    invariant every done in folds {
      every next in in_order[at..] { by_holder_and_offset(done) <= by_holder_and_offset(next) }
    }

    if edit folds.last() is some(last) and last.touches(line) {
      last = last.joined(line)
    } else {
      folds.push(line)
    }
  }

  folds.sorted_by(each => each.place)
}

fn by_holder_and_offset(line: Fold) -> (Pid, Bool, Bool, Int) {
  (line.holder.pid, line.holder.mode is :write, line.holder.is_sure, line.range.first)
}

// Folding across a gap would blame the holder for bytes that it doesn't have.
fn Fold.touches(self, other: Fold) -> Bool {
  @holder == other.holder
    and other.range.first - 1 <= @range.last
    and @range.first - 1 <= other.range.last
}

fn Fold.joined(self, other: Fold) -> Fold {
  Fold {
    holder: @holder,
    range: Range {
      first: min(@range.first, other.range.first),
      last: max(@range.last, other.range.last),
    },
    count: @count + other.count,
    place: min(@place, other.place),
    first_taken: min(@first_taken, other.first_taken),
    last_taken: max(@last_taken, other.last_taken),
  }
}
