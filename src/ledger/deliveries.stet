// Deliveries start a share's clock, and bounces stop it.
part of ledger

spec fn after_delivery(share: Share, notice: Int, day: Date) -> Share {
  if share.delivery is not none or not share.notices.has(notice) { return share }
  Share { ..share, delivery: Delivery { notice, day } }
}

// Starts the clock from `day` for whatever the notice listed, unless it's running already. Returns
// how many clocks it started.
pub fn Ledger.record_delivery(edit self, notice: Int, day: Date) -> Int {
  claim identical(self, Ledger { ..old self, bundles: @bundles })
  claim has_same_portions(old @bundles, @bundles)
  claim every at, bundle in old @bundles {
    every i, share in bundle.shares { @bundles[at].shares[i] == after_delivery(share, notice, day) }
  }

  var started = 0
  for at, edit bundle in @bundles {
    invariant every k in at..@bundles.size { @bundles[k] == (old @bundles)[k] }

    spec before = bundle.shares
    for i, edit share in bundle.shares {
      invariant every j in 0..i { bundle.shares[j] == after_delivery(before[j], notice, day) }
      invariant every j in i..before.size { bundle.shares[j] == before[j] }

      if share.waits_for(notice) {
        share.delivery = Delivery { notice, day }
        started += 1
      }
    }
  }

  started
}

spec fn after_bounce(share: Share, notice: Int) -> Share {
  is_awaited = share.delivery is none and share.notices.has(notice)
  if share.delivery?.notice != notice and not is_awaited { return share }
  Share { ..share, notices: [], delivery: none }
}

// Has whatever relied on the notice wait for a new one. Returns how many bundles that is.
pub fn Ledger.record_bounce(edit self, notice: Int) -> Int {
  claim identical(self, Ledger { ..old self, bundles: @bundles })
  claim has_same_portions(old @bundles, @bundles)
  claim every at, bundle in old @bundles {
    every i, share in bundle.shares { @bundles[at].shares[i] == after_bounce(share, notice) }
  }

  var stopped = 0
  for at, edit bundle in @bundles {
    invariant every k in at..@bundles.size { @bundles[k] == (old @bundles)[k] }

    spec before = bundle.shares
    for i, edit share in bundle.shares {
      invariant every j in 0..i { bundle.shares[j] == after_bounce(before[j], notice) }
      invariant every j in i..before.size { bundle.shares[j] == before[j] }

      if share.delivery?.notice == notice or share.waits_for(notice) {
        (share.notices, share.delivery) = ([], none)
        stopped += 1
      }
    }
  }

  stopped
}
