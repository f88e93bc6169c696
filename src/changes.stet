// How the ledger that a command saves may differ from the one that it loaded. main.stet claims
// these of every command, so one that's added later has to keep them too.
import time { Date }
import ./absences { Absences, is_present }
import ./bundles { Bundle, Delivery, Share, continues, is_new }
import ./keeps { Keeps, has_ended }
import ./ledger { Ledger, has_same_portions, is_waited_for }
import ./owners { Recipient }

// Each bundle has the same files, and each of its shares the same recipient and paths.
pub spec fn has_same_owners(loaded: [Bundle], saved: [Bundle]) -> Bool {
  saved.size == loaded.size and every at, bundle in saved {
    bundle.files == loaded[at].files
      and bundle.shares.size == loaded[at].shares.size
      and every i, share in bundle.shares {
        share.recipient == loaded[at].shares[i].recipient
          and share.paths == loaded[at].shares[i].paths
      }
  }
}

// Each bundle that was claimed or kept still is.
pub spec fn retains_claims(loaded: [Bundle], saved: [Bundle]) -> Bool {
  saved.size == loaded.size and every at, bundle in loaded {
    (bundle.claimed_on is none or saved[at].claimed_on is not none)
      and (not bundle.is_kept or saved[at].is_kept)
  }
}

spec fn covers(told: Share, share: Share) -> Bool {
  told.recipient == share.recipient and every path in share.paths { told.paths.has(path) }
}

// The share's delivery was there already, or is dated today and is of a notice that it had. Either
// way, its recipient's share had all these files. And it has gained no notice that's an old one.
spec fn is_told_truly(share: Share, earlier: [Share], notice_count: Int, today: Date) -> Bool {
  (share.delivery is none and every number in share.notices { number > notice_count })
    or any told in earlier {
      covers(told, share)
        and (every number in share.notices { number > notice_count or told.notices.has(number) })
        and (share.delivery is none
          or share.delivery == told.delivery
          or (share.delivery is some(delivery)
            and delivery.day == today
            and told.notices.has(delivery.notice)))
    }
}

spec fn is_dated_truly(bundle: Bundle, loaded: [Bundle], notice_count: Int, today: Date) -> Bool {
  ((bundle.held_on is none or bundle.held_on == today)
      and every share in bundle.shares { is_told_truly(share, [], notice_count, today) })
    or any earlier in loaded {
      bundle.number == earlier.number
        and bundle.terms == earlier.terms
        and (earlier.claimed_on is none or bundle.claimed_on is not none)
        and (bundle.held_on == earlier.held_on or bundle.held_on == today)
        and every share in bundle.shares {
          is_told_truly(share, earlier.shares, notice_count, today)
        }
    }
}

// This takes just the bundles, so that a change to the rest of the ledger needs no proof.
spec fn are_dated_truly(saved: [Bundle], loaded: [Bundle], notice_count: Int, today: Date) -> Bool {
  opaque

  every bundle in saved { is_dated_truly(bundle, loaded, notice_count, today) }
}

// No bundle has a new date but today's, and one with a clock that was running keeps its terms and
// its claim.
pub spec fn has_true_dates(loaded: Ledger, saved: Ledger, today: Date) -> Bool {
  saved.notice_count >= loaded.notice_count
    and are_dated_truly(saved.bundles, loaded.bundles, loaded.notice_count, today)
}

// Each share that was waiting for the notice has it from `day`. Nothing else has changed, and so no
// clock that was running has.
pub spec fn adds_only_delivery(loaded: Ledger, saved: Ledger, notice: Int, day: Date) -> Bool {
  identical(saved, Ledger { ..loaded, bundles: saved.bundles })
    and has_same_portions(loaded.bundles, saved.bundles)
    and every at, bundle in loaded.bundles {
      every i, share in bundle.shares {
        later = saved.bundles[at].shares[i]
        if share.delivery is none and share.notices.has(notice) {
          later.notices == share.notices and later.delivery == Delivery { notice, day }
        } else {
          later == share
        }
      }
    }
}

// The day is today, or an earlier one that starts no clock before its notice was written.
pub spec fn is_possible_day(loaded: Ledger, notice: Int, day: Date, today: Date) -> Bool {
  day == today
    or (day < today
      and not (is_waited_for(notice, loaded.bundles) and loaded.is_before_notice(notice, day)))
}

// Every bundle goes on from one that was there, or has no clock running.
pub spec fn has_no_new_dates(earlier: [Bundle], later: [Bundle]) -> Bool {
  every bundle in later {
    is_new(bundle) or any open in earlier { continues(open, bundle) }
  }
}

pub proof fn no_new_dates_are_true(loaded: Ledger, saved: Ledger, today: Date) {
  about has_true_dates
  claim if (saved.bundles == loaded.bundles or has_no_new_dates(loaded.bundles, saved.bundles))
      and saved.notice_count == loaded.notice_count {
    has_true_dates(loaded, saved, today)
  }
}

pub proof fn dates_stay_true(loaded: Ledger, between: Ledger, saved: Ledger, today: Date) {
  claim if has_true_dates(loaded, between, today)
      and has_no_new_dates(between.bundles, saved.bundles)
      and saved.notice_count == between.notice_count {
    has_true_dates(loaded, saved, today)
  }

  prove every open: Bundle, bundle: Bundle {
    if continues(open, bundle)
        and is_dated_truly(open, loaded.bundles, loaded.notice_count, today) {
      is_dated_truly(bundle, loaded.bundles, loaded.notice_count, today)
    }
  }
}

// The bundle isn't in holding, or has been since the day that the loaded ledger gave.
pub spec fn has_no_new_holding(bundle: Bundle, loaded: [Bundle]) -> Bool {
  bundle.held_on is none or any earlier in loaded {
    earlier.number == bundle.number and earlier.held_on == bundle.held_on
  }
}

// Whoever was away on a day up to today still was.
pub spec fn retains_days_away(loaded: Absences, saved: Absences, today: Date) -> Bool {
  every recipient: Recipient, day: Int {
    day > today.day_number()
      or is_present(loaded.of(recipient), day)
      or not is_present(saved.of(recipient), day)
  }
}

// Each keep that's in force is still there, with the same last day.
pub spec fn retains_keeps(loaded: Keeps, saved: Keeps, today: Date) -> Bool {
  every subject, term in loaded { has_ended(term, today) or saved.get(subject) == term }
}
