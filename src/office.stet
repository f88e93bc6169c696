// The front desk's own folder, which has the upload list, the policy and the ledger.
import io
import json
import time { Date }
import ./bundles { Policy }
import ./ledger { Ledger }
import ./owners { Uploads }

// Why a command can't go ahead, in words for the person who ran it.
pub data Refusal { message: Text }

pub fn load_uploads(office: Path) -> Uploads {
  text = io.read_text("{office}/uploads.csv")
  Uploads.parse(text) catch e { fail Refusal { message: "uploads.csv: {e}" } }
}

pub fn load_policy(office: Path) -> Policy {
  saved = io.read("{office}/policy.json") catch io.Error { reason: :missing, .. } {
    return Policy {}
  }

  json.decode_strict<Policy>(saved) catch e { fail Refusal { message: "policy.json: {e}" } }
}

pub fn load_ledger(office: Path, today: Date) -> Ledger {
  saved = io.read("{office}/ledger.json") catch io.Error { reason: :missing, .. } {
    return Ledger {}
  }

  ledger = json.decode_saved<Ledger>(saved) catch e { fail Refusal { message: "ledger.json: {e}" } }

  // A period that was started on too early a date would end too soon.
  if ledger.latest_day is some(latest) and today < latest {
    fail Refusal {
      message: "today is {today} by the clock, but ledger.json was saved on {latest}. "
        + "Correct the clock, or else the ledger's latest_day",
    }
  }

  ledger
}
