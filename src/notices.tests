import server/scenarios { read_file, remove_file, write_file }
import ./ledger { Ledger }
import ./samples { day, new_bundle }
import ./scene { apply_after, files_in, first_plan, leave_file, output_of, with_drive }

fn issued(take bundles: List<Bundle>) -> Ledger {
  var ledger = Ledger { bundles }
  ledger.issue_notices(day(0))
  ledger
}

test "one notice lists a member's files, and only counts the rest" {
  shared_bundle = new_bundle(1, [(:member("ann"), "a"), (:member("bob"), "b"), (:front_desk, "c")])
  held = Bundle { ..new_bundle(2, [(:member("ann"), "two\nlines")]), held_on: day(1) }
  notices = undelivered(issued([shared_bundle, held]).bundles)

  expect notices.map(notice => notice.file_name())
    == ["N1-for-ann.txt", "N2-for-bob.txt", "N3-front-desk.txt"]
  expect notices[0].text() == """
    To: ann
    Subject: Lost property notice N1

    {for_member}

    Bundle B1 may enter holding 14 days after you get this, and be removed 30 days after that.
      a
      and 2 related files, not listed here

    Bundle B2 is in holding. It may be removed 44 days after you get this.
      two\u{fffd}lines

    """
}

test "a notice that has been delivered isn't written again" {
  var ledger = issued([new_bundle(1, [(:member("ann"), "a"), (:member("bob"), "b")])])
  _ = ledger.record_delivery(1, day(0))
  expect undelivered(ledger.bundles).map(notice => notice.number) == [2]
}

test "any member's notice has a plain file name" (member: owners.Member) {
  name = Notice { number: 7, recipient: :member(member), items: [] }.file_name()
  expect number_in_file_name(name) == 7 and not name.has('/') and name.size < 200
}

expect number_in_file_name("Notes-for-me.txt") is none
expect number_in_file_name("N1-for-ann.txt.sent") is none

test "each member gets one notice, with only their own filenames" with scenarios {
  with_drive(() => {
    expect output_of("apply drive") == first_plan + """
      Notices to deliver, in the outbox:
        N1-front-desk.txt
        N2-for-bob.txt
        N3-for-ann.txt

      """

    names = ["scan.png", "pitch v2.pdf", "pitch.odp", "rota"]
    listed = files_in("office/outbox").map((_, text) => names.filter(name => text.contains(name)))
    expect listed == [["scan.png"], ["pitch v2.pdf"], ["pitch.odp"]]
  })
}

test "a later notice takes the place of one that hasn't been delivered" with scenarios {
  with_drive(() => {
    _ = output_of("apply drive")
    write_file("office/outbox/mailer.log", "")
    leave_file("x/memo", "", 100)
    _ = output_of("apply drive")

    outbox = files_in("office/outbox")
    expect outbox.keys().sorted()
      == ["N2-for-bob.txt", "N3-for-ann.txt", "N4-front-desk.txt", "mailer.log"]
    expect outbox.get("N4-front-desk.txt") is some(text)
      and text.contains("scan.png")
      and text.contains("x/memo")
  })
}

test "the front desk stands in for a member who's taken off the list" with scenarios {
  with_drive(() => {
    _ = apply_after(0)
    write_file("office/uploads.csv", "path,member,date\n")
    _ = apply_after(0)
    expect files_in("office/outbox").keys() == ["N4-front-desk.txt"]
  })
}

test "a notice from before the ledger was lost starts nobody's clock" with scenarios {
  with_drive(() => {
    _ = apply_after(0)
    for path in ["office/ledger.json", "drive/scan.png"] { remove_file(path) }
    _ = apply_after(0)
    expect output_of("delivered N2") == "No bundle was waiting for N2.\n"
  })
}

test "whichever older ledger comes back, no number in the outbox goes to another notice"
    with scenarios {
  with_drive(() => {
    var backups = List<Text?>()
    for folder in ["a", "b", "c"] {
      backups.push(read_file("office/ledger.json"))
      leave_file("{folder}/memo", folder, 100)
      _ = apply_after(0)
    }

    sent =
      Map.of_pairs(files_in("office/outbox").map((name, text) => (Text(name.cut('-').0), text)))
    if backups[each(0..3)] is some(backup) {
      write_file("office/ledger.json", backup)
    } else {
      remove_file("office/ledger.json")
    }

    if each(false, true) { _ = output_of("away ann 2020-01-01 2020-01-01") }
    for folder in ["d", "e", "f"] {
      leave_file("{folder}/memo", folder, 100)
      _ = apply_after(0)
      for name, text in files_in("office/outbox") {
        if sent.get(name.cut('-').0) is some(earlier) { expect text == earlier }
      }
    }
  })
}
