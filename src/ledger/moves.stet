// Records the files that return to use, and what came of holding and removing bundles.
part of ledger

pub spec fn Ledger.has_returned(self, file: File, day: Date) -> Bool {
  @returned_on.get(file.path) == day and @stamp_returned_on.get(file.stamp) == day
}

pub fn Ledger.restart_idle_period(edit self, files: [File], today: Date) {
  claim every file in files { @has_returned(file, today) }
  claim every path: Text {
    @returned_on.get(path) == (old @returned_on).get(path)
      or any file in files { file.path == path }
  }

  claim every stamp: Stamp {
    @stamp_returned_on.get(stamp) == (old @stamp_returned_on).get(stamp)
      or any file in files { file.stamp == stamp }
  }

  claim identical(self, Ledger {
    ..old self,
    returned_on: @returned_on,
    stamp_returned_on: @stamp_returned_on,
  })

  for file in files {
    @returned_on[file.path] = today
    @stamp_returned_on[file.stamp] = today
  }
}

// What came of holding and removing bundles, by their numbers.
pub data Moves {
  held: Set<Int> = Set(),
  closed: Set<Int> = Set(),    // removed, or found edited at the last moment
  returning: List<File> = [],  // the files of those that were edited
}

pub fn Ledger.record_moves(edit self, moves: Moves, today: Date) {
  claim identical(@absences, old @absences) and @notice_count == old @notice_count
  claim identical(@keeps, old @keeps)
  claim every uploads: Uploads {
    if are_divided(old @bundles, uploads) { are_divided(@bundles, uploads) }
  }

  claim every loaded: Ledger {
    if has_true_dates(loaded, old self, today) { has_true_dates(loaded, self, today) }
  }

  claim every file in moves.returning { @has_returned(file, today) }
  claim every bundle in @bundles {
    not moves.closed.has(bundle.number) and any earlier in old @bundles {
      bundle
        == if moves.held.has(earlier.number) {
          Bundle { ..earlier, held_on: today }
        } else {
          earlier
        }
    }
  }

  @bundles.retain(bundle => not moves.closed.has(bundle.number))
  for edit bundle in @bundles {
    if moves.held.has(bundle.number) { bundle.held_on = today }
  }

  @restart_idle_period(moves.returning, today)
}
