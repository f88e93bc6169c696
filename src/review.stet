// Compares the ledger with what's on the drive, and decides what a run should do.
import time { Date }
import ./absences { Absences }
import ./bundles {
  Bundle, File, Files, Policy, Share, Shares, Stamp, Verdict, continues, is_carried_over, is_due,
  is_new,
}
import ./ledger { Ledger, keeps_returns }
import ./owners { Attribution, Uploads }
import ./surveys { Sighting, Survey, is_at_place_of, is_missing }

// All that a run has learned from outside the ledger.
pub data Facts { sightings: List<Sighting>, uploads: Uploads, policy: Policy, today: Date }

pub data Step { bundle: Bundle, verdict: Verdict }

// The step moves its bundle on only by one stage, and only if the present one has run its course.
pub spec fn is_timely(step: Step, absences: Absences, today: Date) -> Bool {
  match step.verdict {
    :hold => step.bundle.held_on is none and is_due(step.bundle, absences, today)
    :remove => step.bundle.held_on is not none and is_due(step.bundle, absences, today)
    :return_to_use(_) | :wait(_) => true
  }
}

// The period that began on `day`, if there's such a day, has had all of its whole days by `today`.
spec fn has_passed(period: Int, day: Date?, today: Date) -> Bool {
  start = day else return true
  today.day_number() - start.day_number() > period
}

// Each file is in its place with the stamp that it went on notice with, and has no fresh upload.
spec fn is_untouched(bundle: Bundle, facts: Facts) -> Bool {
  every file in bundle.files {
    has_passed(bundle.terms.idle_days, facts.uploads.latest(file.path), bundle.opened_on)
      and any seen in facts.sightings {
        is_at_place_of(seen, bundle, file) and seen.file.stamp == file.stamp
      }
  }
}

// A bundle returns to use if it's claimed, or if any of its files has been touched.
spec fn heeds_use(step: Step, facts: Facts) -> Bool {
  step.verdict is :return_to_use(_)
    or (step.bundle.claimed_on is none and is_untouched(step.bundle, facts))
}

spec fn was_removed(bundle: Bundle, file: File, facts: Facts) -> Bool {
  bundle.is_being_removed and is_missing(bundle, file, facts.sightings)
}

// Each step is about one of these bundles, and each of their files has a step unless it was
// removed.
spec fn are_steps_for(open: [Bundle], steps: [Step], facts: Facts) -> Bool {
  (every step in steps {
    any bundle in open { continues(bundle, step.bundle) }
  })
    and every bundle in open {
      every file in bundle.files {
        was_removed(bundle, file, facts) or any step in steps {
          continues(bundle, step.bundle) and step.bundle.files.has(file)
        }
      }
    }
}

spec fn keeps(step: Step, bundle: Bundle) -> Bool {
  step.verdict is not :return_to_use(_)
    and bundle == Bundle { ..step.bundle, is_being_removed: step.verdict is :remove }
}

// The bundles that the ledger keeps after these steps.
fn still_open(steps: [Step]) -> List<Bundle> {
  claim every bundle in result {
    any step in steps { keeps(step, bundle) }
  }

  claim every step in steps {
    step.verdict is :return_to_use(_) or any bundle in result { keeps(step, bundle) }
  }

  steps.filter_map(step => {
    if step.verdict is :return_to_use(_) { return none }
    Bundle { ..step.bundle, is_being_removed: step.verdict is :remove }
  })
}

pub data Plan {
  steps: List<Step>,       // one for each bundle that was open already
  opened: List<Bundle>,    // the bundles that go on notice now
  strays: List<Sighting>,  // files in holding that no bundle accounts for, which go back
}

fn is_idle(last_used: Date?, policy: Policy, today: Date) -> Bool {
  day = last_used else return true
  time.days_between(day, today) > policy.idle_days
}

fn is_edited(bundle: Bundle, survey: Survey, facts: Facts) -> Bool {
  bundle.files.any(file => {
    at = survey.locate(bundle, file) else return true
    facts.sightings[at].file.stamp != file.stamp
      or survey.has_newcomer[at]
      or not is_idle(facts.uploads.latest(file.path), bundle.terms, bundle.opened_on)
  })
}

// Divides files by today's upload list. Anyone who has a file that they haven't been told about
// starts again with a new notice.
fn divide(files: Files, uploads: Uploads, earlier: [Share]) -> Shares {
  // A member's share has only what they uploaded, and the front desk's only what nobody did.
  claim every share in result {
    every path in share.paths {
      owners.belongs_to(Attribution { path, uploaders: uploads.uploaders(path) }, share.recipient)
    }
  }

  // No uploader is left out.
  claim every file in files {
    every name in uploads.uploaders(file.path) {
      any share in result {
        share.recipient == :member(name) and share.paths.has(file.path)
      }
    }
  }

  claim every share in result { is_carried_over(share, earlier) }

  attributions = files.map(file => {
    Attribution { path: file.path, uploaders: uploads.uploaders(file.path) }
  })

  shares = owners.portions(attributions).map(portion => {
    (recipient, paths) = (portion.recipient, portion.paths)
    if earlier.first_where(share => share.recipient == recipient) is some(told)
        and Set.of(told.paths).has_all(Set.of(paths)) {
      Share { recipient, paths, notices: told.notices, delivery: told.delivery }
    } else {
      Share { recipient, paths }
    }
  })

  Shares.of(shares) else panic("a bundle has a file, and every file has a recipient")
}

// If the step returns its bundle to use, the ledger has the bundle's stamps as returning today.
spec fn is_recorded(step: Step, ledger: Ledger, today: Date) -> Bool {
  step.verdict is not :return_to_use(_)
    or every file in step.bundle.files { ledger.stamp_returned_on.get(file.stamp) == today }
}

// Returns none for a bundle whose removal has left nothing.
fn judge(bundle: Bundle, absences: Absences, survey: Survey, facts: Facts) -> Step? {
  proved require survey.sightings == facts.sightings
  claim every file in bundle.files {
    was_removed(bundle, file, facts) or (result is some(step) and step.bundle.files.has(file))
  }

  claim if result is some(step) {
    continues(bundle, step.bundle)
      and is_timely(step, absences, facts.today)
      and heeds_use(step, facts)
  }

  var current = copy bundle
  if bundle.is_being_removed {
    current.files = try Files.of(bundle.files.filter(file => survey.has_trace_of(bundle, file)))
  }

  current.shares = divide(current.files, facts.uploads, bundle.shares)
  verdict = current.verdict(is_edited(current, survey, facts), absences, facts.today)
  Step { bundle: current, verdict }
}

fn judge_open_bundles(edit ledger: Ledger, survey: Survey, facts: Facts) -> List<Step> {
  proved require survey.sightings == facts.sightings
  claim every step in result { is_timely(step, ledger.absences, facts.today) }
  claim identical(ledger.absences, old ledger.absences)
  claim every step in result { is_recorded(step, ledger, facts.today) }
  claim keeps_returns(old ledger, ledger, facts.today)
  claim every step in result { heeds_use(step, facts) }
  claim are_steps_for(old ledger.bundles, result, facts)
  claim ledger.bundles == still_open(result)

  steps = ledger.bundles.filter_map(bundle => judge(bundle, ledger.absences, survey, facts))
  ledger.bundles = still_open(steps)
  for step in steps {
    if step.verdict is not :return_to_use(_) { continue }

    // A file with a new stamp was either edited, or moved away and replaced, so both count.
    files = step.bundle.files + survey.files_now(step.bundle)
    ledger.restart_idle_period(files, facts.today)
  }

  steps
}

// Returns the stamps of the files that have left their bundles. A file that has one was probably
// renamed or moved by its owner, and so is in use, however old it looks.
fn departed_stamps(steps: [Step], survey: Survey) -> Set<Stamp> {
  var stamps = Set<Stamp>()
  for step in steps {
    for file in step.bundle.files {
      if survey.locate(step.bundle, file) is none { stamps.add(file.stamp) }
    }
  }

  stamps
}

fn is_abandoned(file: File, ledger: Ledger, facts: Facts) -> Bool {
  is_idle(time.date(file.stamp.modified.moment()), facts.policy, facts.today)
    and is_idle(facts.uploads.latest(file.path), facts.policy, facts.today)
    and is_idle(ledger.returned_on.get(file.path), facts.policy, facts.today)
    and is_idle(ledger.stamp_returned_on.get(file.stamp), facts.policy, facts.today)
}

spec fn starts_today(bundle: Bundle, facts: Facts) -> Bool {
  is_new(bundle) and bundle.opened_on == facts.today and bundle.terms == facts.policy
}

fn open_abandoned_bundles(edit ledger: Ledger, survey: Survey, facts: Facts) -> List<Bundle> {
  claim identical(ledger.stamp_returned_on, old ledger.stamp_returned_on)
  claim ledger.bundles == old ledger.bundles + result
  claim every bundle in result { starts_today(bundle, facts) }
  claim every bundle in result {
    every file in bundle.files { not is_spared(file.stamp, ledger, facts) }
  }

  var opened = List<Bundle>()
  for group in survey.groups {
    if group.any(at => survey.is_tracked[at]) { continue }
    files = Files.of(group.map(at => facts.sightings[at].file)) else panic("a group has a file")
    if not files.all(file => is_abandoned(file, ledger, facts)) { continue }

    ledger.bundle_count += 1
    opened.push(Bundle {
      number: ledger.bundle_count,
      opened_on: facts.today,
      terms: facts.policy,
      shares: divide(files, facts.uploads, []),
      files,
    })
  }

  ledger.bundles.extend(opened)
  opened
}

// A file with this stamp has returned to use, and the idle period that began then isn't over.
spec fn is_spared(stamp: Stamp, ledger: Ledger, facts: Facts) -> Bool {
  ledger.stamp_returned_on.get(stamp) is some(day)
    and time.days_between(day, facts.today) <= facts.policy.idle_days
}

// Leaves the ledger as it has to be saved before any file is touched. So it doesn't yet count a
// bundle as held or as gone.
pub fn review(edit ledger: Ledger, facts: Facts) -> Plan {
  claim every step in result.steps { is_timely(step, ledger.absences, facts.today) }
  claim identical(ledger.absences, old ledger.absences)
  claim every step in result.steps { is_recorded(step, ledger, facts.today) }

  // The steps are about the ledger's own bundles, and no claim or edit is passed over.
  claim are_steps_for(old ledger.bundles, result.steps, facts)
  claim every step in result.steps { heeds_use(step, facts) }

  // A bundle that returns leaves the ledger, and one that goes on notice starts from nothing.
  claim ledger.bundles == still_open(result.steps) + result.opened
  claim every bundle in result.opened { starts_today(bundle, facts) }

  // No return is forgotten before its idle period is over.
  claim every stamp: Stamp {
    if is_spared(stamp, old ledger, facts) { is_spared(stamp, ledger, facts) }
  }

  // Until then, no file with that stamp goes on notice, whatever its path.
  claim every bundle in result.opened {
    every file in bundle.files { not is_spared(file.stamp, ledger, facts) }
  }

  survey = Survey(ledger.bundles, facts.sightings)
  steps = judge_open_bundles(edit ledger, survey, facts)

  departed = departed_stamps(steps, survey)
  var strays = List<Sighting>()
  for at, seen in facts.sightings {
    invariant every step in steps { is_recorded(step, ledger, facts.today) }
    invariant keeps_returns(old ledger, ledger, facts.today)

    if survey.is_tracked[at] { continue }
    if seen.held_in is not none { strays.push(seen) }
    if seen.held_in is not none or departed.has(seen.file.stamp) {
      ledger.restart_idle_period([seen.file], facts.today)
    }
  }

  opened = open_abandoned_bundles(edit ledger, survey, facts)
  ledger.returned_on.retain((_, day) => not is_idle(day, facts.policy, facts.today))
  ledger.stamp_returned_on.retain((_, day) => not is_idle(day, facts.policy, facts.today))
  Plan { steps, opened, strays }
}
