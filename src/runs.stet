// The commands that look at the drive.
import io
import time { Date }
import ./advances { advance_due_bundles }
import ./bundles { are_divided }
import ./changes { has_no_new_holding }
import ./drive
import ./drive_paths { is_too_deep }
import ./homecoming { Setbacks }
import ./ledger { Ledger }
import ./notices
import ./office { Refusal }
import ./origins
import ./report { warn }
import ./review { Facts, Plan }

fn check_holding(folder: io.Folder) {
  foreign = drive.foreign_holding_folders(folder)
  if foreign.is_empty() { return }
  fail Refusal {
    message: "{foreign.join(" and ")} {if foreign.size == 1 { "belongs" } else { "belong" }} "
      + "to neither you nor the drive's owner. Look for planted files there, and change the owner",
  }
}

// Decides what's to be done on `day`, and prints it.
fn make_plan(edit ledger: Ledger, folder: io.Folder, office_path: Path, day: Date) -> Plan {
  (uploads, policy) = (office.load_uploads(office_path), office.load_policy(office_path))
  scan = drive.scan(folder)
  for at, name in scan.skipped_folders {
    cause = scan.unread_folders[at]
    fault = if is_too_deep(cause) { "is too deep" } else { "can't be read" }
    warn("skipped {name}, {if cause == name { "which" } else { "since {cause}" }} {fault}")
  }

  // A held project is still one, even if what marked it has gone.
  var projects = copy scan.projects
  for _, root in ledger.held_projects { projects.add(root) }

  facts = Facts {
    sightings: scan.sightings,
    projects,
    skipped_folders: scan.skipped_folders,
    uploads,
    policy,
    today: day,
  }

  plan = review.review(edit ledger, facts)
  for kept in plan.kept {
    if kept.file_count == 0 { warn("the keep on {kept.subject.title()} covers no file") }
  }

  io.write_stdout(report.describe(plan))
  plan
}

pub fn preview(drive_path: Path, office_path: Path, later_day: Date?) {
  // A preview changes nothing.
  claim never uses files except [files.read, io.lock]

  _lock = io.lock("{office_path}/", shared: true)
  today = office.today()
  day = later_day else today
  if day < today { fail Refusal { message: "{day} has passed" } }

  var ledger = office.load_ledger(office_path, today)
  folder = io.Folder.open_to_read(drive_path)
  office.adopt_drive(edit ledger, drive_path, office_path)
  check_holding(folder)
  _ = make_plan(edit ledger, folder, office_path, day)
}

// Empties holding of what doesn't belong there. The ledger is saved before any file is touched, so
// that the next run can go on from any point.
fn save_and_return(
  edit ledger: Ledger,
  folder: io.Folder,
  office_path: Path,
  plan: Plan,
  day: Date,
) -> Setbacks {
  returning = homecoming.plan(ledger, folder, plan)
  ledger.routes = returning.routes
  office.save(office_path, edit ledger, day)
  returning.carry_out(folder)
}

pub fn apply(drive_path: Path, office_path: Path) {
  // The shares that are saved follow the upload list that this run has read.
  claim before office.save(_, saved, _) {
    last office.load_uploads returned uploads and are_divided(saved.bundles, uploads)
  }

  // The moves that are recorded are those that were made, and the clock was read after them.
  claim before Ledger.record_moves(_, moves, day) {
    last advance_due_bundles returned made
      and identical(made.0, moves)
      and last office.today returned now
      and day >= now
      and after advance_due_bundles returned _ { office.today called }
  }

  // Nothing else is saved as newly held, and what was edited in mid-run is saved as returning.
  claim before office.save(_, saved, _) {
    last office.load_ledger returned loaded and every bundle in saved.bundles {
      has_no_new_holding(bundle, loaded.bundles)
        or any advance_due_bundles returned made { made.0.held.has(bundle.number) }
    }
  }

  claim before office.save(_, saved, day) {
    every advance_due_bundles returned made {
      every file in made.0.returning { saved.has_returned(file, day) }
    }
  }

  claim if succeeds {
    after advance_due_bundles returned _ { office.save returned _ }
  }

  _lock = io.lock("{office_path}/")
  today = office.today()
  var ledger = office.load_ledger(office_path, today)
  folder = io.Folder.open_to_edit(drive_path)
  office.adopt_drive(edit ledger, drive_path, office_path)
  check_holding(folder)

  // A killed run may not have synced its last removal. With the folder gone too, a power cut can't
  // bring back a file that the ledger is about to forget.
  if ledger.bundles.any(bundle => bundle.is_being_removed) { drive.tidy_holding(folder) }
  plan = make_plan(edit ledger, folder, office_path, today)
  origins.update(edit ledger, folder, plan)

  // This also undoes a killed run's moves to holding, which it may not have synced. What's
  // overtaken here is no problem yet, since the return below finds it another route.
  var problems = save_and_return(edit ledger, folder, office_path, plan, today).failures

  (moves, failures) = advance_due_bundles(
    folder,
    plan,
    edit ledger.held_folders,
    proof_only(ledger.absences),
    proof_only(today),
  )
  problems.add_all(failures)

  // The moves may have taken until another day. If the clock went back instead, that mustn't start
  // a period early.
  finished_on = max(office.today(), today)
  ledger.record_moves(moves, finished_on)

  // This also brings back what couldn't be held whole, or was edited just now. It's the last try.
  problems.add_all(save_and_return(edit ledger, folder, office_path, plan, finished_on).all())
  drive.tidy_holding(folder)

  for problem in problems { warn(problem) }
  io.write_stdout(report.describe_outbox(notices.undelivered(ledger.bundles)))
  if not problems.is_empty() {
    fail Refusal { message: "not all was done, and the next run will try again" }
  }
}
