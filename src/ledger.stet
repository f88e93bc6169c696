// All that the command remembers between runs, and what the front desk can record in it.
import json { Json }
import time { Date }
import ./absences { Absences }
import ./bundles {
  Bundle, Delivery, File, Share, Stamp, are_divided, are_notices_issued, is_latest_notice,
}
import ./changes { has_true_dates }
import ./keeps { Keeps, are_uncovered, has_covered_file }
import ./origins { HeldFolders, Origin }
import ./owners { Recipient, Uploads }
import ./routes { Routes }

pub data Ledger {
  drive: Text? = none,       // the full path of the drive that the bundles are on
  latest_day: Date? = none,  // when it was last saved, to notice a clock that has gone back
  bundle_count: Size = 0,    // how many bundles and notices have ever been numbered
  notice_count: Size = 0,
  bundles: List<Bundle> = [],
  absences: Absences = Absences {},

  // The files that recently returned to use: by path, and by stamp, which a move doesn't change.
  returned_on: Map<Text, Date> = Map(),
  stamp_returned_on: Map<Stamp, Date> = Map(),

  // A bundle leaves the ledger before its files go back, so its origin is kept apart from it.
  // That's saved in two fields, this and `held_projects`, since they came in different versions.
  held_folders: HeldFolders = Map(),

  // One that's past its last day stays here until the next review.
  keeps: Keeps = Map(),

  // The days of the notices that bundles are waiting for. Earlier versions didn't record them.
  notice_written_on: Map<Int, Date> = Map(),

  held_projects: Map<Int, Text> = Map(),

  // Where the files that are leaving holding are bound for.
  routes: Routes = Map(),
}

pub Ledger is Json { is_saved = true }

// It's empty if an earlier version held the bundle, or the ledger was lost.
pub fn Ledger.origin_of(self, number: Int) -> Origin {
  Origin { folders: @held_folders.get(number) else Map(), project: @held_projects.get(number) }
}

pub fn Ledger.set_origin(edit self, number: Int, take origin: Origin) {
  Origin { folders, project } = take origin
  @held_folders[number] = folders
  if project is some(root) { @held_projects[number] = root }
}

pub fn Ledger.retain_origins(edit self, numbers: Set<Int>) {
  @held_folders.retain((number, _) => numbers.has(number))
  @held_projects.retain((number, _) => numbers.has(number))
}

// Each bundle has the same recipients with the same files, and only their notices and deliveries
// may differ.
pub spec fn has_same_portions(earlier: [Bundle], later: [Bundle]) -> Bool {
  later.size == earlier.size and every at, bundle in earlier {
    later[at] == Bundle { ..bundle, shares: later[at].shares }
      and later[at].shares.size == bundle.shares.size
      and every i, share in bundle.shares {
        later[at].shares[i].recipient == share.recipient
          and later[at].shares[i].paths == share.paths
      }
  }
}

// A share that's still to be delivered may gain one notice, with a number that has never been used.
spec fn is_after_issue(earlier: Share, later: Share, notice_count: Int) -> Bool {
  later == earlier
    or (earlier.delivery is none
      and later.notices.last() is some(number)
      and number > notice_count
      and later.delivery is none
      and later.notices == earlier.notices + [number])
}

// Only notices with new numbers have been added.
pub spec fn has_only_new_notices(earlier: Ledger, later: Ledger) -> Bool {
  later.notice_count >= earlier.notice_count
    and has_same_portions(earlier.bundles, later.bundles)
    and every at, bundle in earlier.bundles {
      every i, share in bundle.shares {
        is_after_issue(share, later.bundles[at].shares[i], earlier.notice_count)
      }
    }
}

spec fn are_gathered(shares: [Share], latest_notices: Map<Recipient, Set<Int?>>) -> Bool {
  every share in shares {
    share.delivery is not none
      or (latest_notices.get(share.recipient) is some(latest) and latest.has(share.notices.last()))
  }
}

// Returns those whom no one notice tells all that they have yet to be told.
fn recipients_with_news(bundles: [Bundle]) -> List<Recipient> {
  claim every bundle in bundles {
    every share in bundle.shares {
      share.delivery is not none
        or result.has(share.recipient)
        or (not share.notices.is_empty()
          and is_latest_notice(share.notices.last(), share.recipient, bundles))
    }
  }

  var latest_notices = Map<Recipient, Set<Int?>>()
  for at, bundle in bundles {
    invariant every done in bundles[..at] { are_gathered(done.shares, latest_notices) }

    for i, share in bundle.shares {
      invariant every done in bundles[..at] { are_gathered(done.shares, latest_notices) }
      invariant are_gathered(bundle.shares[..i], latest_notices)

      if share.delivery is not none { continue }
      latest_notices.get_or_insert(share.recipient, Set()).add(share.notices.last())
    }
  }

  latest_notices.filter_map((recipient, latest) => {
    if latest.size == 1 and not latest.has(none) { none } else { recipient }
  })
}

spec fn has_gained(earlier: Share, later: Share, issued: Map<Recipient, Int>) -> Bool {
  if earlier.delivery is none and issued.get(earlier.recipient) is some(number) {
    later.delivery is none and later.notices == earlier.notices + [number]
  } else {
    later == earlier
  }
}

fn add_notices(edit bundles: List<Bundle>, issued: Map<Recipient, Int>) {
  claim has_same_portions(old bundles, bundles)
  claim every at, bundle in old bundles {
    every i, share in bundle.shares { has_gained(share, bundles[at].shares[i], issued) }
  }

  for at, edit bundle in bundles {
    invariant every k in at..bundles.size { bundles[k] == (old bundles)[k] }

    spec before = bundle.shares
    for i, edit share in bundle.shares {
      invariant every j in 0..i { has_gained(before[j], bundle.shares[j], issued) }
      invariant every j in i..before.size { bundle.shares[j] == before[j] }

      if share.delivery is none and issued.get(share.recipient) is some(number) {
        share.notices.push(number)
      }
    }
  }
}

pub spec fn is_waited_for(notice: Int, bundles: [Bundle]) -> Bool {
  any bundle in bundles {
    any share in bundle.shares { share.delivery is none and share.notices.has(notice) }
  }
}

// Each new notice is dated today, and each that a bundle was waiting for keeps its day.
pub spec fn has_dated_notices(earlier: Ledger, later: Ledger, today: Date) -> Bool {
  every notice: Int {
    if earlier.notice_count < notice <= later.notice_count {
      later.notice_written_on.get(notice) == today
    } else {
      later.notice_written_on.get(notice) == earlier.notice_written_on.get(notice)
        or not is_waited_for(notice, earlier.bundles)
    }
  }
}

fn awaited_notices(bundles: [Bundle]) -> Set<Int> {
  claim every notice: Int { result.has(notice) or not is_waited_for(notice, bundles) }

  Set.of(bundles.flat_map(bundle => {
    bundle.shares.filter(share => share.delivery is none).flat_map(share => share.notices)
  }))
}

// Sees that one notice covers all that each recipient has yet to be told. It keeps its number until
// there's something to add, so that nobody is sent the same news twice.
pub fn Ledger.issue_notices(edit self, today: Date) {
  claim identical(self, Ledger {
    ..old self,
    bundles: @bundles,
    notice_count: @notice_count,
    notice_written_on: @notice_written_on,
  })

  claim has_only_new_notices(old self, self)
  claim are_notices_issued(@bundles)
  claim has_dated_notices(old self, self, today)

  awaited = awaited_notices(@bundles)
  @notice_written_on.retain((number, _) => awaited.has(number))

  var issued = Map<Recipient, Int>()
  recipients = recipients_with_news(@bundles)
  for at, recipient in recipients {
    invariant every done in recipients[..at] { issued.has(done) }
    invariant every _, number in issued { number > old @notice_count }

    @notice_count += 1
    issued[recipient] = @notice_count
    @notice_written_on[@notice_count] = today
  }

  add_notices(edit @bundles, issued)
}

// The ledger shows that the notice hadn't been written by that day.
pub spec fn Ledger.is_before_notice(self, notice: Int, day: Date) -> Bool {
  (@notice_written_on.get(notice) is some(written_on) and day < written_on)
    or any bundle in @bundles {
      any share in bundle.shares {
        share.notices.has(notice)
          and (day < bundle.opened_on
            or (share.delivery is none and bundle.held_on is some(held_on) and day < held_on))
      }
    }
}

fn waits_for(bundle: Bundle, notice: Int) -> Bool {
  bundle.shares.any(share => share.delivery is none and share.notices.has(notice))
}

// Returns the first day on which the notice can have existed, or none if no bundle is waiting for
// it.
pub fn Ledger.earliest_delivery(self, notice: Int) -> Date? {
  claim (result is not none) == is_waited_for(notice, @bundles)
  claim if result is some(earliest) {
    every day: Date { (day < earliest) == @is_before_notice(notice, day) }
  }

  if not @bundles.any(bundle => waits_for(bundle, notice)) { return none }

  // The bundles' own dates count too, for a ledger that doesn't say when it was last saved. A
  // bundle waits for no notice as it enters holding, so one that it waits for there came later.
  var days = @bundles.filter_map(bundle => {
    if not bundle.shares.any(share => share.notices.has(notice)) { return none }
    held_on = if waits_for(bundle, notice) { bundle.held_on } else { none }
    max(bundle.opened_on, held_on else bundle.opened_on)
  })

  if @notice_written_on.get(notice) is some(written_on) { days.push(written_on) }
  days.max()
}

// A notice that has no day counts as written when the ledger was last saved. That's then recorded
// like any other, so a later save doesn't move it.
pub fn Ledger.date_older_notices(edit self) {
  claim identical(self, Ledger { ..old self, notice_written_on: @notice_written_on })
  claim every notice: Int {
    if (old @notice_written_on).get(notice) is some(written_on) {
      @notice_written_on.get(notice) == written_on
    } else if is_waited_for(notice, @bundles) {
      @notice_written_on.get(notice) is some(day) and (@latest_day is none or @latest_day == day)
    }
  }

  for notice in awaited_notices(@bundles) {
    if @notice_written_on.has(notice) { continue }
    day = @latest_day else @earliest_delivery(notice)
    @notice_written_on[notice] = day else panic("a bundle is waiting for it")
  }
}

spec fn after_delivery(share: Share, notice: Int, day: Date) -> Share {
  if share.delivery is not none or not share.notices.has(notice) { return share }
  Share { ..share, delivery: Delivery { notice, day } }
}

// Starts the clock from `day` for whatever the notice listed, unless it's running already. Returns
// how many clocks it started.
pub fn Ledger.record_delivery(edit self, notice: Int, day: Date) -> Int {
  claim identical(self, Ledger { ..old self, bundles: @bundles })
  claim has_same_portions(old @bundles, @bundles)
  claim every at, bundle in old @bundles {
    every i, share in bundle.shares { @bundles[at].shares[i] == after_delivery(share, notice, day) }
  }

  var started = 0
  for at, edit bundle in @bundles {
    invariant every k in at..@bundles.size { @bundles[k] == (old @bundles)[k] }

    spec before = bundle.shares
    for i, edit share in bundle.shares {
      invariant every j in 0..i { bundle.shares[j] == after_delivery(before[j], notice, day) }
      invariant every j in i..before.size { bundle.shares[j] == before[j] }

      if share.delivery is none and share.notices.has(notice) {
        share.delivery = Delivery { notice, day }
        started += 1
      }
    }
  }

  started
}

spec fn after_bounce(share: Share, notice: Int) -> Share {
  is_awaited = share.delivery is none and share.notices.has(notice)
  if share.delivery?.notice != notice and not is_awaited { return share }
  Share { ..share, notices: [], delivery: none }
}

// Has whatever relied on the notice wait for a new one. Returns how many bundles that is.
pub fn Ledger.record_bounce(edit self, notice: Int) -> Int {
  claim identical(self, Ledger { ..old self, bundles: @bundles })
  claim has_same_portions(old @bundles, @bundles)
  claim every at, bundle in old @bundles {
    every i, share in bundle.shares { @bundles[at].shares[i] == after_bounce(share, notice) }
  }

  var stopped = 0
  for at, edit bundle in @bundles {
    invariant every k in at..@bundles.size { @bundles[k] == (old @bundles)[k] }

    spec before = bundle.shares
    for i, edit share in bundle.shares {
      invariant every j in 0..i { bundle.shares[j] == after_bounce(before[j], notice) }
      invariant every j in i..before.size { bundle.shares[j] == before[j] }

      relied_on_it = if share.delivery is some(delivery) {
        delivery.notice == notice
      } else {
        share.notices.has(notice)
      }

      if relied_on_it {
        (share.notices, share.delivery) = ([], none)
        stopped += 1
      }
    }
  }

  stopped
}

pub spec fn is_named(bundle: Bundle, name: Str) -> Bool {
  bundle.label().equals_no_case_ascii(name)
    or any file in bundle.files { owners.path_key(file.path) == owners.path_key(name) }
}

// Claims the bundles that have `name` as their label or as a file's path, and returns their labels.
pub fn Ledger.record_claim(edit self, name: Str, today: Date) -> List<Text> {
  claim identical(self, Ledger { ..old self, bundles: @bundles })
  claim @bundles.size == old @bundles.size
  claim every at, bundle in old @bundles {
    @bundles[at]
      == if is_named(bundle, name) { Bundle { ..bundle, claimed_on: today } } else { bundle }
  }

  path = owners.path_key(name)
  var claimed = List<Text>()
  for edit bundle in @bundles {
    is_labeled = bundle.label().equals_no_case_ascii(name)
    if is_labeled or bundle.files.any(file => owners.path_key(file.path) == path) {
      bundle.claimed_on = today
      claimed.push(bundle.label())
    }
  }

  claimed
}

// Marks the bundles that have a covered file, so that they return even if the keep is gone by then.
pub fn Ledger.mark_kept_bundles(edit self, uploads: Uploads) {
  claim identical(self, Ledger { ..old self, bundles: @bundles })
  claim @bundles.size == old @bundles.size
  claim every at, bundle in old @bundles {
    @bundles[at] == Bundle {
      ..bundle,
      is_kept: bundle.is_kept or not are_uncovered(bundle.files, @keeps, uploads),
    }
  }

  for edit bundle in @bundles {
    if has_covered_file(bundle.files, @keeps, uploads) { bundle.is_kept = true }
  }
}

pub spec fn Ledger.has_returned(self, file: File, day: Date) -> Bool {
  @returned_on.get(file.path) == day and @stamp_returned_on.get(file.stamp) == day
}

pub fn Ledger.restart_idle_period(edit self, files: [File], today: Date) {
  claim every file in files { @has_returned(file, today) }
  claim every path: Text {
    @returned_on.get(path) == (old @returned_on).get(path)
      or any file in files { file.path == path }
  }

  claim every stamp: Stamp {
    @stamp_returned_on.get(stamp) == (old @stamp_returned_on).get(stamp)
      or any file in files { file.stamp == stamp }
  }

  claim identical(self, Ledger {
    ..old self,
    returned_on: @returned_on,
    stamp_returned_on: @stamp_returned_on,
  })

  for file in files {
    @returned_on[file.path] = today
    @stamp_returned_on[file.stamp] = today
  }
}

// What came of holding and removing bundles, by their numbers.
pub data Moves {
  held: Set<Int> = Set(),
  closed: Set<Int> = Set(),    // removed, or found edited at the last moment
  returning: List<File> = [],  // the files of those that were edited
}

pub fn Ledger.record_moves(edit self, moves: Moves, today: Date) {
  claim identical(@absences, old @absences) and @notice_count == old @notice_count
  claim identical(@keeps, old @keeps)
  claim every uploads: Uploads {
    if are_divided(old @bundles, uploads) { are_divided(@bundles, uploads) }
  }

  claim every loaded: Ledger {
    if has_true_dates(loaded, old self, today) { has_true_dates(loaded, self, today) }
  }

  claim every file in moves.returning { @has_returned(file, today) }
  claim every bundle in @bundles {
    not moves.closed.has(bundle.number) and any earlier in old @bundles {
      bundle
        == if moves.held.has(earlier.number) {
          Bundle { ..earlier, held_on: today }
        } else {
          earlier
        }
    }
  }

  @bundles.retain(bundle => not moves.closed.has(bundle.number))
  for edit bundle in @bundles {
    if moves.held.has(bundle.number) { bundle.held_on = today }
  }

  @restart_idle_period(moves.returning, today)
}
