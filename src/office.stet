// The front desk's own folder, which has the upload list, the policy, the ledger and the outbox.
import io
import json
import time { Date }
import ./bundles { Policy, are_divided, are_notices_issued }
import ./changes { has_true_dates }
import ./ledger { Ledger, has_dated_notices, has_only_new_notices }
import ./notices { Notice }
import ./owners { Uploads }

// Why a command can't go ahead, in words for the person who ran it.
pub data Refusal { message: Text }

pub fn today() -> Date {
  claim last Clock.now returned now and result == time.date(now)

  time.date(Clock.now())
}

pub fn load_uploads(office: Path) -> Uploads {
  text = io.read_text("{office}/uploads.csv")
  Uploads.parse(text) catch e { fail Refusal { message: "uploads.csv: {e}" } }
}

pub fn load_policy(office: Path) -> Policy {
  saved = io.read("{office}/policy.json") catch io.Error { reason: :missing, .. } {
    return Policy {}
  }

  json.decode_strict<Policy>(saved) catch e { fail Refusal { message: "policy.json: {e}" } }
}

fn read_ledger(office: Path) -> Ledger {
  saved = io.read("{office}/ledger.json") catch io.Error { reason: :missing, .. } {
    return Ledger {}
  }

  json.decode_saved<Ledger>(saved) catch e { fail Refusal { message: "ledger.json: {e}" } }
}

fn latest_notice_in_outbox(office: Path) -> Size {
  names = io.list_names("{office}/outbox") catch io.Error { reason: :missing, .. } { return 0 }
  names.filter_map(name => notices.number_in_file_name(name)).max() else 0
}

pub fn load_ledger(office: Path, day: Date) -> Ledger {
  var ledger = read_ledger(office)
  ledger.date_older_notices()

  // The ledger may have been lost, or restored from a backup. If a notice that's under way had its
  // number used again, its delivery would start the clock of somebody who hasn't been told.
  ledger.notice_count = max(ledger.notice_count, latest_notice_in_outbox(office))

  // A period that was started on too early a date would end too soon.
  if ledger.latest_day is some(latest) and day < latest {
    fail Refusal {
      message: "today is {day} by the clock, but ledger.json was saved on {latest}. "
        + "Correct the clock, or else the ledger's latest_day",
    }
  }

  ledger
}

// Makes this the ledger's drive. It's refused if the ledger has another, or if it would let members
// into the office.
pub fn adopt_drive(edit ledger: Ledger, drive_path: Path, office_path: Path) {
  if io.is_within(office_path, drive_path) or io.is_within(drive_path, office_path) {
    fail Refusal { message: "the office and the drive can't be inside one another" }
  }

  full_path = io.real_path(drive_path)
  if ledger.drive is some(known) and known != full_path {
    fail Refusal { message: "this office looks after {known}, and not {full_path}" }
  }

  ledger.drive = full_path
}

fn place_of(outbox: Path, notice: Notice) -> Path { "{outbox}/{notice.file_name()}" }

// Makes the outbox hold exactly these notices.
fn fill_outbox(outbox: Path, pending: [Notice]) {
  claim never uses files except [files.read, io.make_private_folders, io.remove, io.save, io.sync]

  // A file has the text of the very notice whose name it has.
  claim before io.save(path, contents, _) {
    any notice in pending {
      path == place_of(outbox, notice) and contents == notice.text().bytes
    }
  }

  io.make_private_folders(outbox)
  wanted = Set.of(pending.map(notice => notice.file_name()))
  for name in io.list_names(outbox) {
    if notices.number_in_file_name(name) is not none and not wanted.has(name) {
      io.remove("{outbox}/{name}")
    }
  }

  for notice in pending {
    (path, text) = (place_of(outbox, notice), notice.text())
    written = io.read(path) catch io.Error { reason: :missing, .. } { [] }
    if written != text.bytes { io.save(path, text) }
  }

  io.sync(outbox)  // A run that was killed may have written a notice without syncing its name.
}

// The ledger is saved first, so that no notice goes out under a number that it doesn't know.
fn write(office: Path, ledger: Ledger) {
  proved require are_notices_issued(ledger.bundles)
  claim never uses files except [io.save_private, fill_outbox]
  claim if succeeds { io.save_private returned _ }
  claim before fill_outbox(_, pending) {
    io.save_private returned _
      and notices.tell_everyone(pending, ledger.bundles)
      and every notice in pending { notice.is_private(ledger.bundles) }
  }

  io.save_private("{office}/ledger.json", json.pretty(json.encode(ledger)) + "\n")
  fill_outbox("{office}/outbox", notices.undelivered(ledger.bundles))
}

pub fn save(office: Path, edit ledger: Ledger, day: Date) {
  claim never uses files except [write]
  claim if succeeds {
    last write(_, written) returned _ and identical(written, ledger)
  }

  claim identical(ledger.absences, old ledger.absences)
    and identical(ledger.keeps, old ledger.keeps)
  claim has_only_new_notices(old ledger, ledger) and has_dated_notices(old ledger, ledger, day)
  claim every loaded: Ledger, on: Date {
    if has_true_dates(loaded, old ledger, on) { has_true_dates(loaded, ledger, on) }
  }

  claim every uploads: Uploads {
    if are_divided(old ledger.bundles, uploads) { are_divided(ledger.bundles, uploads) }
  }

  ledger.issue_notices(day)
  if ledger.latest_day is none or (ledger.latest_day is some(latest) and latest < day) {
    ledger.latest_day = day
  }

  write(office, ledger)
}
