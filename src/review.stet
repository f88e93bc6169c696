// Compares the ledger with what's on the drive, and decides what a run should do.
import time { Date }
import ./absences { Absences }
import ./bundles {
  Bundle, File, Files, Policy, Share, Shares, Stamp, Verdict, are_divided, continues,
  is_carried_over, is_divided, is_due, is_new,
}
import ./changes { has_no_new_dates, has_true_dates, retains_claims, retains_keeps }
import ./drive_paths { is_below, is_too_deep, split_path }
import ./keeps { Keeps, Tally, are_uncovered, has_covered_file, has_ended, is_covered }
import ./ledger { Ledger }
import ./owners { Attribution, Uploads }
import ./projects { Projects }
import ./returns { is_recorded, is_remembered, record_returns, renews_only }
import ./surveys {
  Sighting, Survey, is_at_place_of, is_in_bundle, is_missing, is_now, related_groups,
}

// All that a run has learned from outside the ledger.
pub data Facts {
  sightings: List<Sighting>,
  projects: Projects,
  skipped_folders: List<Text>,  // the scan says nothing of what's in these
  uploads: Uploads,
  policy: Policy,
  today: Date,
}

pub data Step { bundle: Bundle, verdict: Verdict }

// The step moves its bundle on only by one stage, and only if the present one has run its course.
pub spec fn is_timely(step: Step, absences: Absences, today: Date) -> Bool {
  match step.verdict {
    :hold => step.bundle.held_on is none and is_due(step.bundle, absences, today)
    :remove => step.bundle.held_on is not none and is_due(step.bundle, absences, today)
    :return_to_use(_) | :wait(_) => true
  }
}

// The period that began on `day`, if there's such a day, has had all of its whole days by `today`.
pub spec fn has_passed(period: Int, day: Date?, today: Date) -> Bool {
  start = day else return true
  today.day_number() - start.day_number() > period
}

// Each file is in its place with the stamp that it went on notice with, and has no fresh upload.
// Nor does it belong in a folder where a new version would have gone unseen.
spec fn is_untouched(bundle: Bundle, facts: Facts) -> Bool {
  every file in bundle.files {
    has_passed(bundle.terms.idle_days, facts.uploads.latest(file.path), bundle.opened_on)
      and (every folder in facts.skipped_folders { not is_below(file.path, folder) })
      and not is_too_deep(split_path(file.path).0)
      and any seen in facts.sightings {
        is_at_place_of(seen, bundle, file) and seen.file.stamp == file.stamp
      }
  }
}

// A bundle returns to use if it's claimed, or if any of its files has been touched.
spec fn heeds_use(step: Step, facts: Facts) -> Bool {
  step.verdict is :return_to_use(_)
    or (step.bundle.claimed_on is none and is_untouched(step.bundle, facts))
}

// A bundle returns to use if a keep has covered it, or if one covers any of its files now.
spec fn heeds_keeps(step: Step, keeps: Keeps, facts: Facts) -> Bool {
  step.verdict is :return_to_use(_)
    or (not step.bundle.is_kept and are_uncovered(step.bundle.files, keeps, facts.uploads))
}

// A keep that's in force covers the file.
spec fn is_spared(file: File, keeps: Keeps, facts: Facts) -> Bool {
  any subject, term in keeps {
    not has_ended(term, facts.today) and is_covered(file, subject, facts.uploads)
  }
}

spec fn was_removed(bundle: Bundle, file: File, facts: Facts) -> Bool {
  bundle.is_being_removed and is_missing(bundle, file, facts.sightings)
}

// Each step is about one of these bundles, and each of their files has a step unless it was
// removed.
spec fn are_steps_for(open: [Bundle], steps: [Step], facts: Facts) -> Bool {
  (every step in steps {
    any bundle in open { continues(bundle, step.bundle) }
  })
    and every bundle in open {
      every file in bundle.files {
        was_removed(bundle, file, facts) or any step in steps {
          continues(bundle, step.bundle) and step.bundle.files.has(file)
        }
      }
    }
}

spec fn leaves_open(step: Step, bundle: Bundle) -> Bool {
  step.verdict is not :return_to_use(_)
    and bundle == Bundle { ..step.bundle, is_being_removed: step.verdict is :remove }
}

// The bundles that stay in the ledger after these steps.
fn still_open(steps: [Step]) -> List<Bundle> {
  claim every bundle in result {
    any step in steps { leaves_open(step, bundle) }
  }

  claim every step in steps {
    step.verdict is :return_to_use(_) or any bundle in result { leaves_open(step, bundle) }
  }

  steps.filter_map(step => {
    if step.verdict is :return_to_use(_) { return none }
    Bundle { ..step.bundle, is_being_removed: step.verdict is :remove }
  })
}

pub data Plan {
  steps: List<Step>,       // one for each bundle that was open already
  opened: List<Bundle>,    // the bundles that go on notice now
  strays: List<Sighting>,  // files in holding that no bundle accounts for, which go back
  kept: List<Tally>,       // the keeps that are in force
  projects: Projects,
}

pub fn is_idle(last_used: Date?, policy: Policy, today: Date) -> Bool {
  day = last_used else return true
  time.days_between(day, today) > policy.idle_days
}

fn is_edited(bundle: Bundle, survey: Survey, facts: Facts) -> Bool {
  bundle.files.any(file => {
    at = survey.locate(bundle, file) else return true
    facts.sightings[at].file.stamp != file.stamp
      or survey.has_newcomer[at]
      or facts.skipped_folders.any(folder => is_below(file.path, folder))
      or is_too_deep(split_path(file.path).0)  // Even if that folder has gone.
      or not is_idle(facts.uploads.latest(file.path), bundle.terms, bundle.opened_on)
  })
}

// Divides files by today's upload list. Anyone who has a file that they haven't been told about
// starts again with a new notice.
fn divide(files: Files, uploads: Uploads, earlier: [Share]) -> Shares {
  claim is_divided(files, result, uploads)
  claim every share in result { is_carried_over(share, earlier) }

  attributions = files.map(file => {
    Attribution { path: file.path, uploaders: uploads.uploaders(file.path) }
  })

  shares = owners.portions(attributions).map(portion => {
    (recipient, paths) = (portion.recipient, portion.paths)
    if earlier.first_where(share => share.recipient == recipient) is some(told)
        and Set.of(told.paths).has_all(Set.of(paths)) {
      Share { recipient, paths, notices: told.notices, delivery: told.delivery }
    } else {
      Share { recipient, paths }
    }
  })

  Shares.of(shares) else panic("a bundle has a file, and every file has a recipient")
}

pub fn divide_again(edit ledger: Ledger, uploads: Uploads) {
  claim identical(ledger, Ledger { ..old ledger, bundles: ledger.bundles })
  claim are_divided(ledger.bundles, uploads)
  claim retains_claims(old ledger.bundles, ledger.bundles)
  claim has_no_new_dates(old ledger.bundles, ledger.bundles)
  claim every loaded: Ledger, on: Date {
    if has_true_dates(loaded, old ledger, on) { has_true_dates(loaded, ledger, on) }
  } by {
    changes.dates_stay_true(loaded, old ledger, ledger, on)
  }

  for edit bundle in ledger.bundles { bundle.shares = divide(bundle.files, uploads, bundle.shares) }
}

// Returns none for a bundle whose removal has left nothing.
fn judge(bundle: Bundle, ledger: Ledger, survey: Survey, facts: Facts) -> Step? {
  proved require survey.sightings == facts.sightings
  claim every file in bundle.files {
    was_removed(bundle, file, facts) or (result is some(step) and step.bundle.files.has(file))
  }

  claim if result is some(step) {
    continues(bundle, step.bundle)
      and is_timely(step, ledger.absences, facts.today)
      and heeds_use(step, facts)
      and heeds_keeps(step, ledger.keeps, facts)
  }

  claim if result is some(step) {
    is_divided(step.bundle.files, step.bundle.shares, facts.uploads)
  }

  var current = copy bundle
  if bundle.is_being_removed {
    current.files = try Files.of(bundle.files.filter(file => survey.has_trace_of(bundle, file)))
  }

  current.shares = divide(current.files, facts.uploads, bundle.shares)

  // A keep that has ended since the last review counts too, as the upload list may have given its
  // member the file before then.
  if has_covered_file(bundle.files, ledger.keeps, facts.uploads) { current.is_kept = true }
  verdict = current.verdict(is_edited(current, survey, facts), ledger.absences, facts.today)
  Step { bundle: current, verdict }
}

fn judge_open_bundles(ledger: Ledger, survey: Survey, facts: Facts) -> List<Step> {
  proved require survey.sightings == facts.sightings
  claim every step in result { is_timely(step, ledger.absences, facts.today) }
  claim every step in result { heeds_use(step, facts) }
  claim every step in result { heeds_keeps(step, ledger.keeps, facts) }
  claim are_steps_for(ledger.bundles, result, facts)
  claim every step in result {
    is_divided(step.bundle.files, step.bundle.shares, facts.uploads)
  }

  ledger.bundles.filter_map(bundle => judge(bundle, ledger, survey, facts))
}

// Neither its path nor its stamp has returned to use within the idle period, and it has been
// neither saved nor uploaded in that time.
spec fn is_unused(file: File, ledger: Ledger, facts: Facts) -> Bool {
  has_passed(facts.policy.idle_days, ledger.returned_on.get(file.path), facts.today)
    and has_passed(facts.policy.idle_days, ledger.stamp_returned_on.get(file.stamp), facts.today)
    and has_passed(facts.policy.idle_days, time.date(file.stamp.modified.moment()), facts.today)
    and has_passed(facts.policy.idle_days, facts.uploads.latest(file.path), facts.today)
}

fn is_abandoned(file: File, ledger: Ledger, facts: Facts) -> Bool {
  claim result == is_unused(file, ledger, facts)

  is_idle(time.date(file.stamp.modified.moment()), facts.policy, facts.today)
    and is_idle(facts.uploads.latest(file.path), facts.policy, facts.today)
    and is_idle(ledger.returned_on.get(file.path), facts.policy, facts.today)
    and is_idle(ledger.stamp_returned_on.get(file.stamp), facts.policy, facts.today)
}

spec fn starts_today(bundle: Bundle, facts: Facts) -> Bool {
  is_new(bundle) and bundle.opened_on == facts.today and bundle.terms == facts.policy
}

spec fn is_opened(group: [Int], opened: [Bundle], facts: Facts) -> Bool {
  any bundle in opened {
    every at in group {
      facts.sightings.get(at) is some(seen) and bundle.files.has(seen.file)
    }
  }
}

fn open_abandoned_bundles(edit ledger: Ledger, survey: Survey, facts: Facts) -> List<Bundle> {
  claim identical(ledger, Ledger {
    ..old ledger,
    bundles: ledger.bundles,
    bundle_count: ledger.bundle_count,
  })

  claim ledger.bundles == old ledger.bundles + result
  claim every bundle in result { starts_today(bundle, facts) }
  claim every bundle in result { is_divided(bundle.files, bundle.shares, facts.uploads) }
  claim every bundle in result {
    every file in bundle.files { is_unused(file, ledger, facts) }
  }

  claim every bundle in result { are_uncovered(bundle.files, ledger.keeps, facts.uploads) }
  claim every group in survey.groups {
    if every at in group {
      survey.is_tracked.get(at) == false
        and facts.sightings.get(at) is some(seen)
        and is_unused(seen.file, ledger, facts)
        and every subject, _ in ledger.keeps { not is_covered(seen.file, subject, facts.uploads) }
    } {
      is_opened(group, result, facts)
    }
  }

  var opened = List<Bundle>()
  for group in survey.groups {
    if group.any(at => survey.is_tracked[at]) { continue }
    files = Files.of(group.map(at => facts.sightings[at].file)) else panic("a group has a file")
    if not files.all(file => is_abandoned(file, ledger, facts)) { continue }
    if has_covered_file(files, ledger.keeps, facts.uploads) { continue }

    ledger.bundle_count += 1
    opened.push(Bundle {
      number: ledger.bundle_count,
      opened_on: facts.today,
      terms: facts.policy,
      shares: divide(files, facts.uploads, []),
      files,
    })
  }

  ledger.bundles.extend(opened)
  opened
}

// Leaves the ledger as it has to be saved before any file is touched. So it doesn't yet count a
// bundle as held or as gone.
pub fn review(edit ledger: Ledger, facts: Facts) -> Plan {
  claim every step in result.steps { is_timely(step, ledger.absences, facts.today) }
  claim identical(ledger.absences, old ledger.absences)
    and ledger.notice_count == old ledger.notice_count

  // The steps are about the ledger's own bundles, and no claim or edit is passed over.
  claim are_steps_for(old ledger.bundles, result.steps, facts)
  claim every step in result.steps { heeds_use(step, facts) }

  // A bundle with a covered file returns, no file goes on notice under a keep that's in force, and
  // each such keep stays.
  claim every step in result.steps { heeds_keeps(step, old ledger.keeps, facts) }
  claim every bundle in result.opened {
    every file in bundle.files { not is_spared(file, old ledger.keeps, facts) }
  }

  claim retains_keeps(old ledger.keeps, ledger.keeps, facts.today)

  // A bundle that returns leaves the ledger, and one that goes on notice starts from nothing.
  claim ledger.bundles == still_open(result.steps) + result.opened
  claim every bundle in result.opened { starts_today(bundle, facts) }

  claim has_no_new_dates(old ledger.bundles, ledger.bundles)

  // Every share follows today's upload list.
  claim every step in result.steps {
    is_divided(step.bundle.files, step.bundle.shares, facts.uploads)
  }

  claim are_divided(ledger.bundles, facts.uploads)

  // Each return is recorded, and so is each file that's in holding but in no bundle.
  claim every step in result.steps { is_recorded(step, ledger, facts) }
  claim every seen in facts.sightings {
    seen.held_in is none
      or is_in_bundle(seen, old ledger.bundles)
      or ledger.has_returned(seen.file, facts.today)
  }

  // No return is forgotten before its idle period is over.
  claim every path: Text {
    is_remembered((old ledger).returned_on.get(path), ledger.returned_on.get(path), facts)
  }

  claim every stamp: Stamp {
    is_remembered(
      (old ledger).stamp_returned_on.get(stamp),
      ledger.stamp_returned_on.get(stamp),
      facts,
    )
  }

  // Until then, no file with that path or that stamp goes on notice.
  claim every bundle in result.opened {
    every file in bundle.files { is_unused(file, ledger, facts) }
  }

  // The period ends on time. Only a return starts it again, and once it's over for a group of files
  // that are in no bundle and under no keep, they go on notice.
  claim renews_only(old ledger, ledger, result.steps, result.strays, facts)
  claim every group in related_groups(facts.sightings, facts.projects) {
    if every at in group {
      facts.sightings.get(at) is some(seen)
        and not is_in_bundle(seen, old ledger.bundles)
        and is_unused(seen.file, ledger, facts)
        and not is_spared(seen.file, old ledger.keeps, facts)
    } {
      is_opened(group, result.opened, facts)
    }
  }

  survey = Survey(ledger.bundles, facts.sightings, facts.projects)
  steps = judge_open_bundles(ledger, survey, facts)
  ledger.bundles = still_open(steps)
  strays = survey.strays()
  record_returns(edit ledger, steps, strays, survey, facts)
  ledger.keeps.retain((_, term) => term.is_in_force(facts.today))
  opened = open_abandoned_bundles(edit ledger, survey, facts)
  kept = keeps.tally(ledger.keeps, facts.sightings, facts.uploads)
  Plan { steps, opened, strays, kept, projects: facts.projects }
}
