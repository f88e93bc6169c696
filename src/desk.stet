// The commands that record what the front desk has heard. Each returns its reply.
import io
import time { Date }
import ./ledger { Ledger }
import ./office { Refusal }

fn record<E>(office_path: Path, change: fn(edit Ledger, Date) -> Text fails E) -> Text {
  _lock = io.lock("{office_path}/")
  today = office.today()
  var ledger = office.load_ledger(office_path, today)
  reply = change(edit ledger, today)
  office.save(office_path, edit ledger, today)
  reply
}

fn notice_number(ledger: Ledger, label: Str) -> Int {
  if label.upper_ascii().strip_prefix("N")?.to_int() is some(number)
      and 1 <= number <= ledger.notice_count {
    return number
  }

  fail Refusal { message: "there's no notice {label}" }
}

pub fn delivered(office_path: Path, label: Str) -> Text {
  record(office_path, (edit ledger, today) => {
    number = notice_number(ledger, label)
    started = ledger.record_delivery(number, today)
    if started == 0 { return "No bundle was waiting for N{number}." }
    "N{number} is delivered, which starts the clock for {started.with_noun("bundle", "bundles")}."
  })
}
