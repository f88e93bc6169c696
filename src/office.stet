// The front desk's own folder, which has the upload list, the policy, the ledger and the outbox.
import io
import json
import time { Date }
import ./bundles { Policy }
import ./ledger { Ledger }
import ./notices { Notice }
import ./owners { Uploads }

// Why a command can't go ahead, in words for the person who ran it.
pub data Refusal { message: Text }

pub fn today() -> Date { time.date(Clock.now()) }

pub fn load_uploads(office: Path) -> Uploads {
  text = io.read_text("{office}/uploads.csv")
  Uploads.parse(text) catch e { fail Refusal { message: "uploads.csv: {e}" } }
}

pub fn load_policy(office: Path) -> Policy {
  saved = io.read("{office}/policy.json") catch io.Error { reason: :missing, .. } {
    return Policy {}
  }

  json.decode_strict<Policy>(saved) catch e { fail Refusal { message: "policy.json: {e}" } }
}

pub fn load_ledger(office: Path, day: Date) -> Ledger {
  saved = io.read("{office}/ledger.json") catch io.Error { reason: :missing, .. } {
    return Ledger {}
  }

  ledger = json.decode_saved<Ledger>(saved) catch e { fail Refusal { message: "ledger.json: {e}" } }

  // A period that was started on too early a date would end too soon.
  if ledger.latest_day is some(latest) and day < latest {
    fail Refusal {
      message: "today is {day} by the clock, but ledger.json was saved on {latest}. "
        + "Correct the clock, or else the ledger's latest_day",
    }
  }

  ledger
}

// Makes the outbox hold exactly these notices.
fn fill_outbox(outbox: Path, pending: [Notice]) {
  io.make_private_folders(outbox)
  wanted = Set.of(pending.map(notice => notice.file_name()))
  for name in io.list_names(outbox) {
    if notices.is_file_name(name) and not wanted.has(name) { io.remove("{outbox}/{name}") }
  }

  for notice in pending {
    (name, text) = (notice.file_name(), notice.text())
    written = io.read("{outbox}/{name}") catch io.Error { reason: :missing, .. } { [] }
    if written != text.bytes { io.save("{outbox}/{name}", text) }
  }

  io.sync(outbox)  // A run that was killed may have written a notice without syncing its name.
}

// The ledger is saved first, so that no notice goes out under a number that it doesn't know.
pub fn save(office: Path, edit ledger: Ledger, day: Date) {
  ledger.issue_notices()
  if ledger.latest_day is none or (ledger.latest_day is some(latest) and latest < day) {
    ledger.latest_day = day
  }

  io.save_private("{office}/ledger.json", json.pretty(json.encode(ledger)) + "\n")
  fill_outbox("{office}/outbox", notices.undelivered(ledger.bundles))
}
