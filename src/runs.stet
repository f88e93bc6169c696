// The commands that look at the drive.
import io
import time { Date }
import ./absences { Absences }
import ./bundles { are_divided }
import ./changes { has_no_new_holding, has_true_dates }
import ./drive
import ./drive_paths { is_too_deep }
import ./homecoming
import ./ledger { Ledger, Moves }
import ./notices
import ./office { Refusal }
import ./origins { HeldFolders }
import ./report { warn }
import ./review { Facts, Plan, Step, is_timely }

fn check_holding(folder: io.Folder) {
  foreign = drive.foreign_holding_folders(folder)
  if foreign.is_empty() { return }
  fail Refusal {
    message: "{foreign.join(" and ")} {if foreign.size == 1 { "belongs" } else { "belong" }} "
      + "to neither you nor the drive's owner. Look for planted files there, and change the owner",
  }
}

// Decides what's to be done on `day`, and prints it.
fn make_plan(edit ledger: Ledger, folder: io.Folder, office_path: Path, day: Date) -> Plan {
  (uploads, policy) = (office.load_uploads(office_path), office.load_policy(office_path))
  scan = drive.scan(folder)
  for at, name in scan.skipped_folders {
    cause = scan.unread_folders[at]
    fault = if is_too_deep(cause) { "is too deep" } else { "can't be read" }
    warn("skipped {name}, {if cause == name { "which" } else { "since {cause}" }} {fault}")
  }

  // A held project is still one, even if what marked it has gone.
  var projects = copy scan.projects
  for _, root in ledger.held_projects { projects.add(root) }

  facts = Facts {
    sightings: scan.sightings,
    projects,
    skipped_folders: scan.skipped_folders,
    uploads,
    policy,
    today: day,
  }

  plan = review.review(edit ledger, facts)
  for kept in plan.kept {
    if kept.file_count == 0 { warn("the keep on {kept.subject.title()} covers no file") }
  }

  io.write_stdout(report.describe(plan))
  plan
}

pub fn preview(drive_path: Path, office_path: Path, later_day: Date?) {
  // A preview changes nothing.
  claim never uses files except [files.read, io.lock]

  _lock = io.lock("{office_path}/", shared: true)
  today = office.today()
  day = later_day else today
  if day < today { fail Refusal { message: "{day} has passed" } }

  var ledger = office.load_ledger(office_path, today)
  folder = io.Folder.open_to_read(drive_path)
  office.adopt_drive(edit ledger, drive_path, office_path)
  check_holding(folder)
  _ = make_plan(edit ledger, folder, office_path, day)
}

// Holds or removes a bundle. Returns false, having removed nothing, if somebody has touched it
// since the scan.
fn advance(
  folder: io.Folder,
  step: Step,
  edit held_folders: HeldFolders,
  absences: ProofOnly<Absences>,
  day: ProofOnly<Date>,
) -> Bool {
  proved require is_timely(step, absences, day)

  if step.verdict is :hold {
    origins.refresh(edit held_folders, folder, step.bundle)
    drive.hold_bundle(folder, step.bundle)
  }

  if not drive.is_held_unchanged(folder, step.bundle) { return false }
  if step.verdict is :remove { drive.remove_bundle(folder, step.bundle, absences, day) }
  true
}

// Holds and removes what's due. Returns what came of that, and what couldn't be done.
fn advance_due_bundles(
  folder: io.Folder,
  plan: Plan,
  edit held_folders: HeldFolders,
  absences: ProofOnly<Absences>,
  day: ProofOnly<Date>,
) -> (Moves, Set<Text>) {
  proved require every step in plan.steps { is_timely(step, absences, day) }

  // A bundle counts as held only if all of it was seen in holding. If it wasn't, it returns to use.
  claim every number in result.0.held {
    any drive.is_held_unchanged(_, bundle) returned is_held { is_held and bundle.number == number }
  }

  claim every drive.is_held_unchanged(_, bundle) returned is_held {
    is_held
      or (result.0.closed.has(bundle.number)
        and every file in bundle.files { result.0.returning.has(file) })
  }

  var moves = Moves {}, problems = Set<Text>()
  for step in plan.steps {
    if step.verdict is not (:hold | :remove) { continue }
    bundle = step.bundle
    has_advanced = advance(folder, step, edit held_folders, absences, day) catch e {
      problems.add(
        "couldn't {if step.verdict is :hold { "hold" } else { "remove" }} {bundle.label()}: {e}"
      )
      continue
    }

    if not has_advanced {
      warn("{bundle.label()} was edited just now, so it returns to use")
      edited = drive.rescan_bundle(folder, bundle) catch e {
        problems.add("couldn't see how {bundle.label()} was edited: {e}")
        []
      }

      moves.returning.append(bundle.files + edited)
    }

    if has_advanced and step.verdict is :hold {
      moves.held.add(bundle.number)
    } else {
      moves.closed.add(bundle.number)
    }
  }

  (moves, problems)
}

pub fn apply(drive_path: Path, office_path: Path) {
  // The shares that are saved follow the upload list that this run has read.
  claim before office.save(_, saved, _) {
    last office.load_uploads returned uploads and are_divided(saved.bundles, uploads)
  }

  // The moves that are recorded are those that were made, and the clock was read after them.
  claim before Ledger.record_moves(_, moves, day) {
    last advance_due_bundles returned made
      and identical(made.0, moves)
      and last office.today returned now
      and day >= now
      and after advance_due_bundles returned _ { office.today called }
  }

  // Nothing else is saved as newly held, and what was edited in mid-run is saved as returning.
  claim before office.save(_, saved, _) {
    last office.load_ledger returned loaded and every bundle in saved.bundles {
      has_no_new_holding(bundle, loaded.bundles)
        or any advance_due_bundles returned made { made.0.held.has(bundle.number) }
    }
  }

  claim before office.save(_, saved, day) {
    every advance_due_bundles returned made {
      every file in made.0.returning { saved.has_returned(file, day) }
    }
  }

  claim if succeeds {
    after advance_due_bundles returned _ { office.save returned _ }
  }

  _lock = io.lock("{office_path}/")
  today = office.today()
  var ledger = office.load_ledger(office_path, today)
  folder = io.Folder.open_to_edit(drive_path)
  office.adopt_drive(edit ledger, drive_path, office_path)
  check_holding(folder)

  // A killed run may not have synced its last removal. With the folder gone too, a power cut can't
  // bring back a file that the ledger is about to forget.
  if ledger.bundles.any(bundle => bundle.is_being_removed) { drive.tidy_holding(folder) }
  plan = make_plan(edit ledger, folder, office_path, today)
  origins.update(edit ledger, folder, plan)
  var first = homecoming.plan(ledger, folder, plan)
  ledger.routes = first.routes

  // The ledger is saved on both sides of the moves, so the next run can go on from any point.
  office.save(office_path, edit ledger, today)

  // This also undoes a killed run's moves to holding, which it may not have synced.
  first.carry_out(folder)
  spec planned = ledger
  (moves, failures) = advance_due_bundles(
    folder,
    plan,
    edit ledger.held_folders,
    proof_only(ledger.absences),
    proof_only(today),
  )
  prove every loaded: Ledger, on: Date {
    if has_true_dates(loaded, planned, on) { has_true_dates(loaded, ledger, on) }
  } by {
    changes.dates_stay_true(loaded, planned, ledger, on)
  }

  // The moves may have taken until another day. If the clock went back instead, that mustn't start
  // a period early.
  finished_on = max(office.today(), today)
  ledger.record_moves(moves, finished_on)

  // This finds another route for whatever was overtaken the first time.
  var second = homecoming.plan(ledger, folder, plan)
  spec moved = ledger
  ledger.routes = second.routes
  prove every loaded: Ledger, on: Date {
    if has_true_dates(loaded, moved, on) { has_true_dates(loaded, ledger, on) }
  } by {
    changes.dates_stay_true(loaded, moved, ledger, on)
  }

  office.save(office_path, edit ledger, finished_on)
  second.carry_out(folder)
  drive.tidy_holding(folder)

  problems = first.problems.union(failures).union(second.problems).union(second.overtaken)
  for problem in problems { warn(problem) }

  io.write_stdout(report.describe_outbox(notices.undelivered(ledger.bundles)))
  if not problems.is_empty() {
    fail Refusal { message: "not all was done, and the next run will try again" }
  }
}
