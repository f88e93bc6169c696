// How the ledger that a command saves may differ from the one that it loaded. main.stet claims
// these of every command, so one that's added later has to keep them too.
import ./bundles { Bundle }

// Each bundle has the same files, and each of its shares the same recipient and paths.
pub spec fn has_same_owners(loaded: [Bundle], saved: [Bundle]) -> Bool {
  saved.size == loaded.size and every at, bundle in saved {
    bundle.files == loaded[at].files
      and bundle.shares.size == loaded[at].shares.size
      and every i, share in bundle.shares {
        share.recipient == loaded[at].shares[i].recipient
          and share.paths == loaded[at].shares[i].paths
      }
  }
}
