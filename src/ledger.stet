// All that the command remembers between runs, and what the front desk can record in it.
import json { Json }
import time { Date }
import ./absences { Absences }
import ./bundles { Bundle, Delivery, File, Stamp }
import ./owners { Recipient }

pub data Ledger {
  drive: Text? = none,       // the full path of the drive that the bundles are on
  latest_day: Date? = none,  // when it was last saved, to notice a clock that has gone back
  bundle_count: Size = 0,    // how many bundles and notices have ever been numbered
  notice_count: Size = 0,
  bundles: List<Bundle> = [],
  absences: Absences = Absences {},

  // The files that recently returned to use: by path, and by stamp, which a move doesn't change.
  returned_on: Map<Text, Date> = Map(),
  stamp_returned_on: Map<Stamp, Date> = Map(),
}

pub Ledger is Json { is_saved = true }

// Sees that one notice covers all that each recipient has yet to be told. It keeps its number until
// there's something to add, so that nobody is sent the same news twice.
pub fn Ledger.issue_notices(edit self) {
  var latest_notices = Map<Recipient, Set<Int?>>()
  for bundle in @bundles {
    for share in bundle.shares {
      if share.delivery is not none { continue }
      latest_notices.get_or_insert(share.recipient, Set()).add(share.notices.last())
    }
  }

  var issued = Map<Recipient, Int>()
  for recipient, latest in latest_notices {
    if latest.size == 1 and not latest.has(none) { continue }
    @notice_count += 1
    issued[recipient] = @notice_count
  }

  for edit bundle in @bundles {
    for edit share in bundle.shares {
      if share.delivery is none and issued.get(share.recipient) is some(number) {
        share.notices.push(number)
      }
    }
  }
}

// Starts the clock for whatever the notice listed, unless it's running already. Returns how many
// clocks it started.
pub fn Ledger.record_delivery(edit self, notice: Int, today: Date) -> Int {
  var started = 0
  for edit bundle in @bundles {
    for edit share in bundle.shares {
      if share.delivery is none and share.notices.has(notice) {
        share.delivery = Delivery { notice, day: today }
        started += 1
      }
    }
  }

  started
}

// Has whatever relied on the notice wait for a new one. Returns how many bundles that is.
pub fn Ledger.record_bounce(edit self, notice: Int) -> Int {
  var stopped = 0
  for edit bundle in @bundles {
    for edit share in bundle.shares {
      relied_on_it = if share.delivery is some(delivery) {
        delivery.notice == notice
      } else {
        share.notices.has(notice)
      }

      if relied_on_it {
        (share.notices, share.delivery) = ([], none)
        stopped += 1
      }
    }
  }

  stopped
}

// Claims the bundles that have `name` as their label or as a file's path, and returns their labels.
pub fn Ledger.record_claim(edit self, name: Str, today: Date) -> List<Text> {
  path = owners.path_key(name)
  var claimed = List<Text>()
  for edit bundle in @bundles {
    is_labeled = bundle.label().equals_no_case_ascii(name)
    if is_labeled or bundle.files.any(file => owners.path_key(file.path) == path) {
      bundle.claimed_on = today
      claimed.push(bundle.label())
    }
  }

  claimed
}

// Each stamp's day of return is what it was, or else today.
pub spec fn keeps_returns(earlier: Ledger, later: Ledger, today: Date) -> Bool {
  every stamp: Stamp {
    later.stamp_returned_on.get(stamp) == earlier.stamp_returned_on.get(stamp)
      or later.stamp_returned_on.get(stamp) == today
  }
}

pub fn Ledger.restart_idle_period(edit self, files: [File], today: Date) {
  claim every file in files { @stamp_returned_on.get(file.stamp) == today }
  claim keeps_returns(old self, self, today)

  for file in files {
    @returned_on[file.path] = today
    @stamp_returned_on[file.stamp] = today
  }
}
