// Gives a number to each notice that has something new to say.
part of ledger

// A share that's still to be delivered may gain one notice, with a number that has never been used.
spec fn is_after_issue(earlier: Share, later: Share, notice_count: Int) -> Bool {
  later == earlier
    or (earlier.delivery is none
      and later.notices.last() is some(number)
      and number > notice_count
      and later.delivery is none
      and later.notices == earlier.notices + [number])
}

// Only notices with new numbers have been added.
pub spec fn has_only_new_notices(earlier: Ledger, later: Ledger) -> Bool {
  later.notice_count >= earlier.notice_count
    and has_same_portions(earlier.bundles, later.bundles)
    and every at, bundle in earlier.bundles {
      every i, share in bundle.shares {
        is_after_issue(share, later.bundles[at].shares[i], earlier.notice_count)
      }
    }
}

spec fn are_gathered(shares: [Share], latest_notices: Map<Recipient, Set<Int?>>) -> Bool {
  every share in shares {
    share.delivery is not none
      or (latest_notices.get(share.recipient) is some(latest) and latest.has(share.notices.last()))
  }
}

// Returns those whom no one notice tells all that they have yet to be told.
fn recipients_with_news(bundles: [Bundle]) -> List<Recipient> {
  claim every bundle in bundles {
    every share in bundle.shares {
      share.delivery is not none
        or result.has(share.recipient)
        or (not share.notices.is_empty()
          and is_latest_notice(share.notices.last(), share.recipient, bundles))
    }
  }

  var latest_notices = Map<Recipient, Set<Int?>>()
  for at, bundle in bundles {
    invariant every done in bundles[..at] { are_gathered(done.shares, latest_notices) }

    for i, share in bundle.shares {
      invariant every done in bundles[..at] { are_gathered(done.shares, latest_notices) }
      invariant are_gathered(bundle.shares[..i], latest_notices)

      if share.delivery is not none { continue }
      latest_notices.get_or_insert(share.recipient, Set()).add(share.notices.last())
    }
  }

  latest_notices.filter_map((recipient, latest) => {
    if latest.size == 1 and not latest.has(none) { none } else { recipient }
  })
}

spec fn has_gained(earlier: Share, later: Share, issued: Map<Recipient, Int>) -> Bool {
  if earlier.delivery is none and issued.get(earlier.recipient) is some(number) {
    later.delivery is none and later.notices == earlier.notices + [number]
  } else {
    later == earlier
  }
}

fn add_notices(edit bundles: List<Bundle>, issued: Map<Recipient, Int>) {
  claim has_same_portions(old bundles, bundles)
  claim every at, bundle in old bundles {
    every i, share in bundle.shares { has_gained(share, bundles[at].shares[i], issued) }
  }

  for at, edit bundle in bundles {
    invariant every k in at..bundles.size { bundles[k] == (old bundles)[k] }

    spec before = bundle.shares
    for i, edit share in bundle.shares {
      invariant every j in 0..i { has_gained(before[j], bundle.shares[j], issued) }
      invariant every j in i..before.size { bundle.shares[j] == before[j] }

      if share.delivery is none and issued.get(share.recipient) is some(number) {
        share.notices.push(number)
      }
    }
  }
}

// Sees that one notice covers all that each recipient has yet to be told. It keeps its number until
// there's something to add, so that nobody is sent the same news twice.
pub fn Ledger.issue_notices(edit self, today: Date) {
  claim identical(self, Ledger {
    ..old self,
    bundles: @bundles,
    notice_count: @notice_count,
    notice_written_on: @notice_written_on,
  })

  claim has_only_new_notices(old self, self)
  claim are_notices_issued(@bundles)
  claim has_dated_notices(old self, self, today)

  awaited = awaited_notices(@bundles)
  @notice_written_on.retain((number, _) => awaited.has(number))

  var issued = Map<Recipient, Int>()
  recipients = recipients_with_news(@bundles)
  for at, recipient in recipients {
    invariant every done in recipients[..at] { issued.has(done) }
    invariant every _, number in issued { number > old @notice_count }

    @notice_count += 1
    issued[recipient] = @notice_count
    @notice_written_on[@notice_count] = today
  }

  add_notices(edit @bundles, issued)
}
