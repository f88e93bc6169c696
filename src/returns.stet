// Records the files that return to use, so that each gets its whole idle period and no more.
import time { Date }
import ./bundles { File, Stamp }
import ./ledger { Ledger }
import ./review { Facts, Step, has_passed, is_idle }
import ./surveys { Sighting, Survey, is_missing, is_now }

// Returns the stamps of the files that have left their bundles. A file that has one was probably
// renamed or moved by its owner, and so is in use, however old it looks.
fn departed_stamps(steps: [Step], survey: Survey) -> Set<Stamp> {
  claim every stamp in result {
    any step in steps {
      step.verdict is :return_to_use(_) and any file in step.bundle.files { file.stamp == stamp }
    }
  }

  var stamps = Set<Stamp>()
  for step in steps {
    if step.verdict is not :return_to_use(_) { continue }
    for file in step.bundle.files {
      if survey.locate(step.bundle, file) is none { stamps.add(file.stamp) }
    }
  }

  stamps
}

// If the step returns its bundle to use, the ledger has each file as returning today, both as it
// went on notice and as it is now.
pub spec fn is_recorded(step: Step, ledger: Ledger, facts: Facts) -> Bool {
  step.verdict is not :return_to_use(_) or every file in step.bundle.files {
    ledger.has_returned(file, facts.today)
      and (is_missing(step.bundle, file, facts.sightings) or any seen in facts.sightings {
        is_now(seen, step.bundle, file, facts.sightings)
          and ledger.has_returned(seen.file, facts.today)
      })
  }
}

// The step returns its bundle, and this is one of its files as it was, or as it is now, or a file
// on the drive that has the stamp of one.
spec fn brings_back(step: Step, file: File, sightings: [Sighting]) -> Bool {
  step.verdict is :return_to_use(_) and any own in step.bundle.files {
    own == file or any seen in sightings {
      seen.file == file and (own.stamp == file.stamp or is_now(seen, step.bundle, own, sightings))
    }
  }
}

spec fn is_returning(file: File, steps: [Step], strays: [Sighting], facts: Facts) -> Bool {
  (any step in steps { brings_back(step, file, facts.sightings) })
    or any seen in strays { seen.file == file }
}

// Each day of return is what it was, unless a file with that path or stamp is returning.
pub spec fn renews_only(
  earlier: Ledger,
  later: Ledger,
  steps: [Step],
  strays: [Sighting],
  facts: Facts,
) -> Bool {
  (every path, day in later.returned_on {
    earlier.returned_on.get(path) == day or any file: File {
      file.path == path and is_returning(file, steps, strays, facts)
    }
  })
    and every stamp, day in later.stamp_returned_on {
      earlier.stamp_returned_on.get(stamp) == day or any file: File {
        file.stamp == stamp and is_returning(file, steps, strays, facts)
      }
    }
}

// Returns the files whose idle periods start again.
fn returning_files(steps: [Step], survey: Survey) -> List<File> {
  claim every step in steps {
    step.verdict is not :return_to_use(_) or every file in step.bundle.files {
      result.has(file)
        and (is_missing(step.bundle, file, survey.sightings) or any seen in survey.sightings {
          is_now(seen, step.bundle, file, survey.sightings) and result.has(seen.file)
        })
    }
  }

  claim every file in result {
    any step in steps { brings_back(step, file, survey.sightings) }
  }

  var files = List<File>()
  for step in steps {
    if step.verdict is not :return_to_use(_) { continue }

    // A file with a new stamp was either edited, or moved away and replaced, so both count.
    files.extend(step.bundle.files)
    files.append(survey.files_now(step.bundle))
  }

  departed = departed_stamps(steps, survey)
  for at, seen in survey.sightings {
    if not survey.is_tracked[at] and departed.has(seen.file.stamp) { files.push(seen.file) }
  }

  files
}

// A day of return is kept, or becomes today, until the idle period that it began is over.
pub spec fn is_remembered(earlier: Date?, later: Date?, facts: Facts) -> Bool {
  later == earlier
    or later == facts.today
    or (later is none and has_passed(facts.policy.idle_days, earlier, facts.today))
}

fn forget_old_returns(edit ledger: Ledger, facts: Facts) {
  ledger.returned_on.retain((_, day) => not is_idle(day, facts.policy, facts.today))
  ledger.stamp_returned_on.retain((_, day) => not is_idle(day, facts.policy, facts.today))
}

pub fn record_returns(
  edit ledger: Ledger,
  steps: [Step],
  strays: [Sighting],
  survey: Survey,
  facts: Facts,
) {
  proved require survey.sightings == facts.sightings
  claim identical(ledger.keeps, old ledger.keeps)
  claim every step in steps { is_recorded(step, ledger, facts) }
  claim renews_only(old ledger, ledger, steps, strays, facts)
  claim every seen in strays { ledger.has_returned(seen.file, facts.today) }
  claim every path: Text {
    is_remembered((old ledger).returned_on.get(path), ledger.returned_on.get(path), facts)
  }

  claim every stamp: Stamp {
    is_remembered(
      (old ledger).stamp_returned_on.get(stamp),
      ledger.stamp_returned_on.get(stamp),
      facts,
    )
  }

  forget_old_returns(edit ledger, facts)
  ledger.restart_idle_period(
    returning_files(steps, survey) + strays.map(seen => seen.file),
    facts.today,
  )
}
