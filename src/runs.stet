// The commands that look at the drive.
import io
import printf
import time { Date }
import ./drive
import ./ledger { Ledger }
import ./notices
import ./office { Refusal }
import ./report
import ./review { Facts, Plan }

pub fn today() -> Date { time.date(Clock.now()) }

// Refuses a drive that's not the ledger's, or that would let members into the office.
fn check_drive(edit ledger: Ledger, drive_path: Path, office_path: Path) {
  if io.is_within(office_path, drive_path) or io.is_within(drive_path, office_path) {
    fail Refusal { message: "the office and the drive can't be inside one another" }
  }

  full_path = io.real_path(drive_path)
  if ledger.drive is some(known) and known != full_path {
    fail Refusal { message: "this office looks after {known}, and not {full_path}" }
  }

  ledger.drive = full_path
}

// Decides what's to be done on `day`, and prints it.
fn make_plan(edit ledger: Ledger, folder: io.Folder, office_path: Path, day: Date) -> Plan {
  (uploads, policy) = (office.load_uploads(office_path), office.load_policy(office_path))
  scan = drive.scan(folder)
  for name in scan.unreadable_folders {
    io.print_error(
      "lost-property: skipped {printf.replace_control_chars(name)}, which can't be read"
    )
  }

  plan =
    review.review(edit ledger, Facts { sightings: scan.sightings, uploads, policy, today: day })
  io.write_stdout(report.describe(plan))
  plan
}

pub fn preview(drive_path: Path, office_path: Path, later_day: Date?) {
  // A preview changes nothing.
  claim never uses files except [files.read, io.lock]

  _lock = io.lock("{office_path}/", shared: true)
  now = today()
  day = later_day else now
  if day < now { fail Refusal { message: "{day} has passed" } }

  var ledger = office.load_ledger(office_path, now)
  folder = io.Folder.open_to_read(drive_path)
  check_drive(edit ledger, drive_path, office_path)
  _ = make_plan(edit ledger, folder, office_path, day)
}

pub fn apply(drive_path: Path, office_path: Path) {
  _lock = io.lock("{office_path}/")
  day = today()
  var ledger = office.load_ledger(office_path, day)
  folder = io.Folder.open_to_edit(drive_path)
  check_drive(edit ledger, drive_path, office_path)
  _ = make_plan(edit ledger, folder, office_path, day)

  office.save(office_path, edit ledger, day)
  io.write_stdout(report.describe_outbox(notices.undelivered(ledger.bundles)))
}
