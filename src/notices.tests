import ./ledger { Ledger }
import ./samples { day, new_bundle }

fn issued(take bundles: List<Bundle>) -> Ledger {
  var ledger = Ledger { bundles }
  ledger.issue_notices(day(0))
  ledger
}

test "one notice lists a member's files, and only counts the rest" {
  shared_bundle = new_bundle(1, [(:member("ann"), "a"), (:member("bob"), "b"), (:front_desk, "c")])
  held = Bundle { ..new_bundle(2, [(:member("ann"), "two\nlines")]), held_on: day(1) }
  notices = undelivered(issued([shared_bundle, held]).bundles)

  expect notices.map(notice => notice.file_name())
    == ["N1-for-ann.txt", "N2-for-bob.txt", "N3-front-desk.txt"]
  expect notices[0].text() == """
    To: ann
    Subject: Lost property notice N1

    {for_member}

    Bundle B1 may enter holding 14 days after you get this, and be removed 30 days after that.
      a
      and 2 related files, not listed here

    Bundle B2 is in holding. It may be removed 44 days after you get this.
      two\u{fffd}lines

    """
}

test "a notice that has been delivered isn't written again" {
  var ledger = issued([new_bundle(1, [(:member("ann"), "a"), (:member("bob"), "b")])])
  _ = ledger.record_delivery(1, day(0))
  expect undelivered(ledger.bundles).map(notice => notice.number) == [2]
}

test "any member's notice has a plain file name" (member: owners.Member) {
  name = Notice { number: 7, recipient: :member(member), items: [] }.file_name()
  expect number_in_file_name(name) == 7 and not name.has('/') and name.size < 200
}

expect number_in_file_name("Notes-for-me.txt") is none
expect number_in_file_name("N1-for-ann.txt.sent") is none
