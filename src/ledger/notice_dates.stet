// When notices were written, and so how early they can have been delivered.
part of ledger

pub spec fn is_waited_for(notice: Int, bundles: [Bundle]) -> Bool {
  any bundle in bundles {
    any share in bundle.shares { share.delivery is none and share.notices.has(notice) }
  }
}

// Each new notice is dated today, and each that a bundle was waiting for keeps its day.
pub spec fn has_dated_notices(earlier: Ledger, later: Ledger, today: Date) -> Bool {
  every notice: Int {
    if earlier.notice_count < notice <= later.notice_count {
      later.notice_written_on.get(notice) == today
    } else {
      later.notice_written_on.get(notice) == earlier.notice_written_on.get(notice)
        or not is_waited_for(notice, earlier.bundles)
    }
  }
}

fn awaited_notices(bundles: [Bundle]) -> Set<Int> {
  claim every notice: Int { result.has(notice) or not is_waited_for(notice, bundles) }

  Set.of(bundles.flat_map(bundle => {
    bundle.shares.filter(share => share.delivery is none).flat_map(share => share.notices)
  }))
}

// The ledger shows that the notice hadn't been written by that day.
pub spec fn Ledger.is_before_notice(self, notice: Int, day: Date) -> Bool {
  (@notice_written_on.get(notice) is some(written_on) and day < written_on)
    or any bundle in @bundles {
      any share in bundle.shares {
        share.notices.has(notice)
          and (day < bundle.opened_on
            or (share.delivery is none and bundle.held_on is some(held_on) and day < held_on))
      }
    }
}

// Returns the first day on which the notice can have existed, or none if no bundle is waiting for
// it.
pub fn Ledger.earliest_delivery(self, notice: Int) -> Date? {
  claim (result is not none) == is_waited_for(notice, @bundles)
  claim if result is some(earliest) {
    every day: Date { (day < earliest) == @is_before_notice(notice, day) }
  }

  if not @bundles.any(bundle => bundle.waits_for(notice)) { return none }

  // The bundles' own dates count too, for a ledger that doesn't say when it was last saved. A
  // bundle waits for no notice as it enters holding, so one that it waits for there came later.
  var days = @bundles.filter_map(bundle => {
    if not bundle.shares.any(share => share.notices.has(notice)) { return none }
    held_on = if bundle.waits_for(notice) { bundle.held_on } else { none }
    max(bundle.opened_on, held_on else bundle.opened_on)
  })

  if @notice_written_on.get(notice) is some(written_on) { days.push(written_on) }
  days.max()
}

// A notice that has no day counts as written when the ledger was last saved. That's then recorded
// like any other, so a later save doesn't move it.
pub fn Ledger.date_older_notices(edit self) {
  claim identical(self, Ledger { ..old self, notice_written_on: @notice_written_on })
  claim every notice: Int {
    if (old @notice_written_on).get(notice) is some(written_on) {
      @notice_written_on.get(notice) == written_on
    } else if is_waited_for(notice, @bundles) {
      @notice_written_on.get(notice) is some(day) and (@latest_day is none or @latest_day == day)
    }
  }

  for notice in awaited_notices(@bundles) {
    if @notice_written_on.has(notice) { continue }
    day = @latest_day else @earliest_delivery(notice)
    @notice_written_on[notice] = day else panic("a bundle is waiting for it")
  }
}
