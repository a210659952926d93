// The lines that --brief prints in place of those for each lock.
import locks/contention { Blocker }
import locks/ranges { Range }
import replay/findings { Held }
import ./folds { Fold }
import ./phrases { blocked_line, bytes, describe_blocker, describe_held, held_line }

internal fn fold_blockers(blockers: [Blocker], wanted: Range) -> List<Text> {
  lines = List.filled_by(blockers.size, at => {
    Fold(at, blockers[at].conflict.lock, blockers[at].is_sure)
  })

  folds.fold(lines).map(fold => {
    if fold.count == 1 { return describe_blocker(blockers[fold.place]) }
    overlap = wanted.intersection(fold.range) else panic("each of its locks is in the way")
    blocked_line(fold.holder.is_sure, overlap, fold.holder.pid, describe_fold(fold))
  })
}

internal fn fold_held(on_one_file: [Held]) -> List<Text> {
  lines = List.filled_by(on_one_file.size, at => Fold(at, on_one_file[at].lock))
  folds.fold(lines).map(fold => {
    first = on_one_file[fold.place]
    if fold.count == 1 { return describe_held(first) }
    held_line(first.file, fold.holder.pid, describe_fold(fold))
  })
}

fn describe_fold(fold: Fold) -> Text {
  "{fold.count} {fold.holder.mode} locks on {bytes(fold.range)} "
    + "taken on lines {fold.first_taken} to {fold.last_taken}"
}
