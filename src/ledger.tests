import ./samples { day, new_bundle }

// Ann has the notice N1 and Bob has N2, both about B1. A day later B2 turns up, and Ann gets N3
// about both.
fn after_two_runs() -> Ledger {
  var ledger = Ledger {}
  ledger.bundles.push(new_bundle(1, [(:member("ann"), "a"), (:member("bob"), "b")]))
  ledger.issue_notices(day(0))
  ledger.bundles.push(new_bundle(2, [(:member("ann"), "x/c")]))
  ledger.issue_notices(day(1))
  ledger
}

fn Ledger.notice_lists(self) -> List<List<Int>> {
  @bundles.flat_map(bundle => bundle.shares.map(share => share.notices))
}

fn Ledger.delivery_days(self) -> List<Date?> {
  @bundles.flat_map(bundle => bundle.shares.map(share => share.delivery?.day))
}

test "a new notice is issued only to someone who has something new to hear" {
  var ledger = after_two_runs()
  ledger.issue_notices(day(2))
  expect ledger.notice_lists() == [[1, 3], [2], [3]]
}

test "a notice's day is remembered while a bundle waits for it, even if it's been replaced" {
  var ledger = after_two_runs()
  ledger.issue_notices(day(2))
  expect ledger.notice_written_on == Map.of_pairs([(1, day(0)), (2, day(0)), (3, day(1))])

  _ = ledger.record_delivery(1, day(3))
  _ = ledger.record_bounce(2)
  ledger.issue_notices(day(3))
  expect ledger.notice_written_on == Map.of_pairs([(3, day(1)), (4, day(3))])
}

test "a delivery counts only for what that notice listed, and the first one stands" {
  var ledger = after_two_runs()
  expect ledger.record_delivery(1, day(1)) == 1
  expect ledger.delivery_days() == [day(1), none, none]
  expect ledger.record_delivery(3, day(5)) == 1
  expect ledger.record_delivery(3, day(9)) == 0
  expect ledger.delivery_days() == [day(1), none, day(5)]
}

test "a bounce undoes a delivery, and only a new notice makes up for it" {
  var ledger = after_two_runs()
  _ = ledger.record_delivery(1, day(1))
  expect ledger.record_bounce(1) == 1
  _ = ledger.record_delivery(each(1, 3), day(2))
  expect ledger.delivery_days()[0] is none

  ledger.issue_notices(day(2))
  expect ledger.notice_lists()[0] == [4]
}

test "a bounce leaves alone what another notice delivered" {
  var ledger = after_two_runs()
  _ = ledger.record_delivery(3, day(1))
  expect ledger.record_bounce(1) == 0
  expect ledger.delivery_days() == [day(1), none, day(1)]
}

test "a bundle is claimed by its label or by any of its files" {
  var ledger = after_two_runs()
  expect ledger.record_claim(each("B2", "b2", "x/c", "./x/c"), day(3)) == ["B2"]
  expect ledger.record_claim(each("B3", "c", ""), day(4)) == []
  expect ledger.bundles.map(bundle => bundle.claimed_on) == [none, day(3)]
}
