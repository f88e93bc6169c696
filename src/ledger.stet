// All that the command remembers between runs. This file has the saved format, and its parts in
// ledger/ have the changes that are made to it.
part ledger/deliveries, ledger/marks, ledger/moves, ledger/notice_dates, ledger/numbering

import json { Json }
import time { Date }
import ./absences { Absences }
import ./bundles {
  Bundle, Delivery, File, Share, Stamp, are_divided, are_notices_issued, is_latest_notice,
}
import ./changes { has_true_dates }
import ./keeps { Keeps, are_uncovered, has_covered_file }
import ./origins { HeldFolders, Origin }
import ./owners { Recipient, Uploads }
import ./routes { Routes }

pub data Ledger {
  drive: Text? = none,       // the full path of the drive that the bundles are on
  latest_day: Date? = none,  // when it was last saved, to notice a clock that has gone back
  bundle_count: Size = 0,    // how many bundles and notices have ever been numbered
  notice_count: Size = 0,
  bundles: List<Bundle> = [],
  absences: Absences = Absences {},

  // The files that recently returned to use: by path, and by stamp, which a move doesn't change.
  returned_on: Map<Text, Date> = Map(),
  stamp_returned_on: Map<Stamp, Date> = Map(),

  // A bundle leaves the ledger before its files go back, so its origin is kept apart from it.
  // That's saved in two fields, this and `held_projects`, since they came in different versions.
  held_folders: HeldFolders = Map(),

  // One that's past its last day stays here until the next review.
  keeps: Keeps = Map(),

  // The days of the notices that bundles are waiting for. Earlier versions didn't record them.
  notice_written_on: Map<Int, Date> = Map(),

  held_projects: Map<Int, Text> = Map(),

  // Where the files that are leaving holding are bound for.
  routes: Routes = Map(),
}

pub Ledger is Json { is_saved = true }

// It's empty if an earlier version held the bundle, or the ledger was lost.
pub fn Ledger.origin_of(self, number: Int) -> Origin {
  Origin { folders: @held_folders.get(number) else Map(), project: @held_projects.get(number) }
}

pub fn Ledger.set_origin(edit self, number: Int, take origin: Origin) {
  Origin { folders, project } = take origin
  @held_folders[number] = folders
  if project is some(root) { @held_projects[number] = root }
}

pub fn Ledger.retain_origins(edit self, numbers: Set<Int>) {
  @held_folders.retain((number, _) => numbers.has(number))
  @held_projects.retain((number, _) => numbers.has(number))
}

// Each bundle has the same recipients with the same files, and only their notices and deliveries
// may differ.
pub spec fn has_same_portions(earlier: [Bundle], later: [Bundle]) -> Bool {
  later.size == earlier.size and every at, bundle in earlier {
    later[at] == Bundle { ..bundle, shares: later[at].shares }
      and later[at].shares.size == bundle.shares.size
      and every i, share in bundle.shares {
        later[at].shares[i].recipient == share.recipient
          and later[at].shares[i].paths == share.paths
      }
  }
}
