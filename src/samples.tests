// Small values that the tests of several modules start from.
import system { FileTime }
import time { Date }
import ./bundles { Bundle, File, Policy, Share, Shares, Stamp }
import ./owners { Recipient }

pub fn day(n: Int) -> Date { Date.from_day_number(20_000 + n) }

pub fn stamp_on(n: Int) -> Stamp {
  Stamp { size: 1, modified: FileTime.of(day(n).start_of_day()) }
}

// A bundle that was opened on day 0, with one file for each recipient.
pub fn new_bundle(number: Int, owned: [(Recipient, Str)]) -> Bundle {
  files = owned.map(((_, path)) => File { path, stamp: stamp_on(-100) })
  shares = Shares.of(owned.map(((recipient, path)) => Share { recipient, paths: [path] }))
    else panic("a bundle has a file")
  Bundle { number, opened_on: day(0), terms: Policy {}, files, shares }
}
