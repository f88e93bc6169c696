// A bundle's way through notice and holding to removal, and the rule for when it may move on.
import json { Json }
import system { FileTime }
import time { Date }
import ./absences { Absence, Absences, days_left, days_present, is_away, is_present }
import ./owners { Attribution, Recipient, Uploads, belongs_to }

// The upper limit is all the days that a Date can name.
pub type Days = Int where 1 <= it <= 3_652_425

pub data Policy { idle_days: Days = 90, notice_days: Days = 14, holding_days: Days = 30 }
pub Policy is Json

// What's compared to tell whether a file has been edited.
pub data Stamp { size: Int, modified: FileTime }

// `path` is where the file belongs on the drive, even while it's in holding.
pub data File { path: Text, stamp: Stamp }

pub data Delivery { notice: Int, day: Date }

// One recipient's part in a bundle: their files, and the notices that have listed them.
pub data Share {
  recipient: Recipient,
  paths: List<Text>,
  notices: List<Int> = [],
  delivery: Delivery? = none,
}

pub fn Share.waits_for(self, notice: Int) -> Bool { @delivery is none and @notices.has(notice) }

pub type Files = List<File> where not it.is_empty()

// With nobody to tell, there would be nobody to wait for.
pub type Shares = List<Share> where not it.is_empty()

pub data Bundle {
  number: Int,
  opened_on: Date,
  terms: Policy,  // the policy on that day, since its notices promise those periods
  files: Files,
  shares: Shares,
  held_on: Date? = none,  // when the last of its files reached the holding folder
  claimed_on: Date? = none,
  is_kept: Bool = false,  // a keep has covered one of its files, even if that keep has gone
  is_being_removed: Bool = false,  // if so, a file that has gone without trace isn't a sign of use
}

pub Bundle is Json

pub fn Bundle.label(self) -> Text { "B{@number}" }

pub fn Bundle.waits_for(self, notice: Int) -> Bool { @shares.any(share => share.waits_for(notice)) }

spec fn is_told_of(recipient: Recipient, file: File, shares: [Share]) -> Bool {
  any share in shares { share.recipient == recipient and share.paths.has(file.path) }
}

// A member's share has only what they uploaded, and the front desk's only what nobody did. No file
// is left out, and nor is any of its uploaders.
pub spec fn is_divided(files: [File], shares: [Share], uploads: Uploads) -> Bool {
  (every share in shares {
    every path in share.paths {
      belongs_to(Attribution { path, uploaders: uploads.uploaders(path) }, share.recipient)
    }
  })
    and every file in files {
      (every name in uploads.uploaders(file.path) { is_told_of(:member(name), file, shares) })
        and (not uploads.uploaders(file.path).is_empty() or is_told_of(:front_desk, file, shares))
    }
}

pub spec fn are_divided(bundles: [Bundle], uploads: Uploads) -> Bool {
  opaque

  every bundle in bundles { is_divided(bundle.files, bundle.shares, uploads) }
}

// The share has no notice yet, or has those of a share that listed all its files to its recipient.
pub spec fn is_carried_over(share: Share, earlier: [Share]) -> Bool {
  (share.notices.is_empty() and share.delivery is none) or any told in earlier {
    told.recipient == share.recipient
      and told.notices == share.notices
      and told.delivery == share.delivery
      and every path in share.paths { told.paths.has(path) }
  }
}

// It's the same bundle, with the same dates, terms and claim, and is still kept if it was. It has
// gained no file and no delivery, and has lost no file unless its removal had begun.
pub spec fn continues(earlier: Bundle, later: Bundle) -> Bool {
  later.number == earlier.number
    and later.opened_on == earlier.opened_on
    and later.terms == earlier.terms
    and later.held_on == earlier.held_on
    and later.claimed_on == earlier.claimed_on
    and (later.is_kept or not earlier.is_kept)
    and (earlier.is_being_removed or later.files == earlier.files)
    and (every file in later.files { earlier.files.has(file) })
    and every share in later.shares { is_carried_over(share, earlier.shares) }
}

// No clock has started for it.
pub spec fn is_new(bundle: Bundle) -> Bool {
  bundle.held_on is none
    and bundle.claimed_on is none
    and not bundle.is_being_removed
    and every share in bundle.shares { share.notices.is_empty() and share.delivery is none }
}

// All of the recipient's shares that are still to be delivered have this as their latest notice.
pub spec fn is_latest_notice(number: Int?, recipient: Recipient, bundles: [Bundle]) -> Bool {
  every bundle in bundles {
    every share in bundle.shares {
      share.recipient != recipient or share.delivery is not none or share.notices.last() == number
    }
  }
}

// One notice covers all that each recipient has yet to be told.
pub spec fn are_notices_issued(bundles: [Bundle]) -> Bool {
  every bundle in bundles {
    every share in bundle.shares {
      share.delivery is not none
        or (not share.notices.is_empty()
          and is_latest_notice(share.notices.last(), share.recipient, bundles))
    }
  }
}

pub type Delay = undelivered | away | days_left(Int)
pub data Wait { recipient: Recipient, delay: Delay }
pub type Use = claimed | kept | edited
pub type Verdict = return_to_use(Use) | wait(List<Wait>) | hold | remove

// The recipient has had their notice for this many whole days, and is here today to act on it.
spec fn has_known_for(share: Share, days: Int, away: [Absence], today: Date) -> Bool {
  share.delivery is some(delivery)
    and days_present(away, delivery.day, today) >= days
    and is_present(away, today.day_number())
}

spec fn has_had_time(bundle: Bundle, share: Share, away: [Absence], today: Date) -> Bool {
  terms = bundle.terms
  held_on = bundle.held_on else return has_known_for(share, terms.notice_days, away, today)
  has_known_for(share, terms.notice_days + terms.holding_days, away, today)
    and days_present(away, held_on, today) >= terms.holding_days
}

// The bundle is neither claimed nor kept, and its present stage has run its course for everyone.
pub spec fn is_due(bundle: Bundle, absences: Absences, today: Date) -> Bool {
  bundle.claimed_on is none and not bundle.is_kept and every share in bundle.shares {
    has_had_time(bundle, share, absences.of(share.recipient), today)
  }
}

// Returns what keeps the bundle at its present stage for one recipient, if anything does.
fn Bundle.delay(self, share: Share, away: [Absence], today: Date) -> Delay? {
  claim (result is none) == has_had_time(self, share, away, today)

  delivery = share.delivery else return :undelivered
  if is_away(away, today.day_number()) { return :away }

  left = if @held_on is some(held_on) {
    // Both periods are counted again from the delivery, since an owner, a bounce or an absence may
    // come to light after the bundle has entered holding.
    both_periods = @terms.notice_days + @terms.holding_days
    max(
      days_left(both_periods, away, delivery.day, today),
      days_left(@terms.holding_days, away, held_on, today),
    )
  } else {
    days_left(@terms.notice_days, away, delivery.day, today)
  }

  if left > 0 { :days_left(left) } else { none }
}

pub fn Bundle.verdict(self, is_edited: Bool, absences: Absences, today: Date) -> Verdict {
  claim (result is :return_to_use(_)) == (is_edited or @claimed_on is not none or @is_kept)
  claim (result is :hold) == (not is_edited and @held_on is none and is_due(self, absences, today))
  claim (result is :remove)
    == (not is_edited and @held_on is not none and is_due(self, absences, today))

  // Whatever the absences, nobody loses a file sooner than the calendar led them to expect.
  claim if result is :remove {
    @held_on is some(held_on) and time.days_between(held_on, today) > @terms.holding_days
  }

  claim if result is :remove {
    every share in @shares {
      share.delivery is some(delivery)
        and time.days_between(delivery.day, today) > @terms.notice_days + @terms.holding_days
    }
  }

  if @claimed_on is not none { return :return_to_use(:claimed) }
  if @is_kept { return :return_to_use(:kept) }
  if is_edited { return :return_to_use(:edited) }

  waits = @shares.filter_map(share => {
    delay = try @delay(share, absences.of(share.recipient), today)
    Wait { recipient: share.recipient, delay }
  })

  if not waits.is_empty() { return :wait(waits) }

  if @held_on is none { :hold } else { :remove }
}
