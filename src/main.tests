import file_details
import server/scenarios { main_host, move_clock, run_command, write_file }
import ./scene {
  apply_after, date_in, deliver_all, files_in, first_plan, leave_file, output_of, paths_on_drive,
  reach_holding, refusal, with_drive,
}

test "a preview shows the abandoned bundles, and changes nothing" with scenarios {
  with_drive(() => {
    before = (files_in("drive"), files_in("office"))
    expect output_of("preview drive") == first_plan
    expect (files_in("drive"), files_in("office")) == before
  })
}

test "a preview can look ahead, but not back" with scenarios {
  with_drive(() => {
    leave_file("memo", "", 80)
    expect not output_of("preview drive --on {date_in(10)}").contains("memo")
    expect output_of("preview drive --on {date_in(11)}").contains("memo")
    expect run_command("preview drive --on {date_in(-1)}") == refusal("{date_in(-1)} has passed")
  })
}

test "the policy sets the idle period" with scenarios {
  with_drive(() => {
    write_file("office/policy.json", `{"idle_days": 300}`)
    expect output_of("preview drive") == "Nothing is abandoned.\n"
  })
}

test "links, the server's own files and unreadable folders are left alone" with scenarios {
  with_drive(() => {
    for path in [".snapshots/a", ".settings", "lost+found/a", "Lost property/B01/a", "own/a"] {
      leave_file(path, "", 500)
    }

    main_host().run_function(() => {
      file_details.make_symlink("../office", "drive/shortcut")
      file_details.chmod("drive/own", 0)
    })

    outcome = run_command("preview drive --on {date_in(500)}")
    expect outcome.stdout == first_plan
    expect outcome.stderr == "lost-property: skipped own, which can't be read\n"
  })
}

const ledger_with_empty_bundle = `{"bundles": [{"number": 1, "opened_on": "2027-01-01", `
  + `"terms": {}, "files": [], "shares": [{"recipient": "front_desk", "paths": []}]}]}`

test "a damaged file in the office is refused" with scenarios {
  with_drive(() => {
    (name, contents) = each(
      ("uploads.csv", "path,member\n"),
      ("policy.json", `{"notice_days": 0}`),
      ("policy.json", `{"notice_day": 60}`),
      ("ledger.json", `{"bundles": [`),
      ("ledger.json", ledger_with_empty_bundle),
    )
    write_file("office/{name}", contents)
    outcome = run_command("preview drive")
    expect outcome.exit_code == 1 and outcome.stderr.starts_with("lost-property: {name}: ")
  })
}

test "an office on the drive is refused" with scenarios {
  with_drive(() => {
    expect run_command("--office drive/talks preview drive")
      == refusal("the office and the drive can't be inside one another")
  })
}

test "each member gets one notice, with only their own filenames" with scenarios {
  with_drive(() => {
    expect output_of("apply drive") == first_plan + """
      Notices to deliver, in the outbox:
        N1-front-desk.txt
        N2-for-bob.txt
        N3-for-ann.txt

      """

    names = ["scan.png", "pitch v2.pdf", "pitch.odp", "rota"]
    listed = files_in("office/outbox").map((_, text) => names.filter(name => text.contains(name)))
    expect listed == [["scan.png"], ["pitch v2.pdf"], ["pitch.odp"]]
  })
}

test "a later notice takes the place of one that hasn't been delivered" with scenarios {
  with_drive(() => {
    _ = output_of("apply drive")
    write_file("office/outbox/mailer.log", "")
    leave_file("x/memo", "", 100)
    _ = output_of("apply drive")

    outbox = files_in("office/outbox")
    expect outbox.keys().sorted()
      == ["N2-for-bob.txt", "N3-for-ann.txt", "N4-front-desk.txt", "mailer.log"]
    expect outbox.get("N4-front-desk.txt") is some(text)
      and text.contains("scan.png")
      and text.contains("x/memo")
  })
}

test "another drive is refused" with scenarios {
  with_drive(() => {
    _ = output_of("apply drive")
    expect run_command("apply drive/talks")
      == refusal("this office looks after /here/drive, and not /here/drive/talks")
  })
}

test "a clock that has gone back is refused" with scenarios {
  with_drive(() => {
    _ = output_of("apply drive")
    move_clock(-48h)
    outcome = run_command("apply drive")
    expect outcome.exit_code == 1 and outcome.stderr.contains("Correct the clock")
  })
}

const all_in_place: List<Text> = ["rota.txt", "scan.png", "talks/pitch v2.pdf", "talks/pitch.odp"]

const all_held: List<Text> = [
  "Lost property/B1/scan.png",
  "Lost property/B2/talks/pitch v2.pdf",
  "Lost property/B2/talks/pitch.odp",
  "rota.txt",
]

test "a bundle goes through notice and holding, and is removed on the first day allowed"
    with scenarios {
  with_drive(() => {
    _ = apply_after(0)
    expect output_of("delivered N3") == "N3 is delivered, which starts the clock for 1 bundle.\n"
    expect output_of("delivered n3") == "No bundle was waiting for N3.\n"
    deliver_all()
    expect files_in("office/outbox").is_empty()

    expect apply_after(14) == """
      Wait:
        B1 (1 file; the front desk), on notice: the front desk has 1 more day
        B2 (2 files; bob, ann), on notice: bob has 1 more day; ann has 1 more day

      """
    expect paths_on_drive() == all_in_place
    expect apply_after(1) == first_plan.replace("Go on notice", "Enter holding")
    expect apply_after(30).starts_with("Wait:") and paths_on_drive() == all_held
    expect apply_after(1) == first_plan.replace("Go on notice", "Remove for good")
    expect paths_on_drive() == ["rota.txt"]
    expect apply_after(0) == "Nothing is abandoned.\n"
  })
}

test "runs that come late and in a burst skip no stage" with scenarios {
  with_drive(() => {
    for days in [0, 300, 0] { _ = apply_after(days) }
    expect paths_on_drive() == all_in_place
    deliver_all()
    for days in [300, 0, 0] { _ = apply_after(days) }
    expect paths_on_drive() == all_held
  })
}

test "a bundle that can't be moved stays whole, and holds up no other" with scenarios {
  with_drive(() => {
    for path in ["a.app/first", "a.app/locked/second"] { leave_file(path, "", 100) }
    main_host().run_function(() => file_details.chmod("drive/a.app/locked", 0o555))
    _ = apply_after(0)
    deliver_all()
    move_clock(24h * 15)

    outcome = run_command("apply drive")
    expect outcome.exit_code == 1 and outcome.stderr.contains("couldn't hold B1")
    expect files_in("drive/a.app").size == 2 and files_in("drive/Lost property").size == 3
  })
}

test "if the ledger is lost, all that was held goes back" with scenarios {
  with_drive(() => {
    reach_holding()
    scenarios.remove_file("office/ledger.json")
    expect apply_after(100).contains("scan.png: in holding, but in no bundle")
    expect paths_on_drive() == all_in_place
  })
}

test "a notice that was never written can't be delivered" with scenarios {
  with_drive(() => {
    _ = apply_after(0)
    label = each("N4", "N0", "B1", "1")
    expect run_command("delivered {label}") == refusal("there's no notice {label}")
  })
}

test "an absence stops the clock until the member is back" with scenarios {
  with_drive(() => {
    reach_holding()
    expect output_of("away ANN {date_in(1)} 9999-12-31")
      == "ann is away from {date_in(1)} through 9999-12-31.\n"
    expect apply_after(100).contains("B2 (2 files; bob, ann), in holding: ann is away\n")

    _ = output_of("back Ann")
    expect apply_after(30).contains("ann has 1 more day")
    expect apply_after(1).starts_with("Remove for good:\n  B2")
  })
}

test "a notice that bounces late stops a removal" with scenarios {
  with_drive(() => {
    reach_holding()
    expect output_of("bounced N3")
      == "N3 didn't arrive, so the outbox has a new notice for 1 bundle.\n"
    expect files_in("office/outbox").keys() == ["N4-for-ann.txt"]
    expect apply_after(500).contains("the notice to ann isn't delivered")

    deliver_all()
    expect apply_after(44).contains("ann has 1 more day")
    expect apply_after(1).starts_with("Remove for good:\n  B2")
  })
}

test "the front desk stands in for a member who's taken off the list" with scenarios {
  with_drive(() => {
    _ = apply_after(0)
    write_file("office/uploads.csv", "path,member,date\n")
    _ = apply_after(0)
    expect files_in("office/outbox").keys() == ["N4-front-desk.txt"]
  })
}

test "the desk is told of its mistakes" with scenarios {
  with_drive(() => {
    _ = apply_after(0)
    expect run_command("claim B9") == refusal("B9 isn't on notice or in holding")
    expect run_command("bounced N9") == refusal("there's no notice N9")
    expect run_command("away ann 2027-02-02 2027-02-01")
      == refusal("the absence ends before it starts")
    expect run_command("away ' ' 2027-02-01 2027-02-01")
      == refusal("a member's name can't be blank")
    expect run_command("away ann 2027-02-30 2027-03-01").exit_code == 2
    expect run_command("back ann") == refusal("ann has announced no absence after today")
    expect output_of("away anne 2027-02-01 2027-02-01").contains("Check the name")
  })
}

test "a notice from before the ledger was lost starts nobody's clock" with scenarios {
  with_drive(() => {
    _ = apply_after(0)
    for path in ["office/ledger.json", "drive/scan.png"] { scenarios.remove_file(path) }
    _ = apply_after(0)
    expect output_of("delivered N2") == "No bundle was waiting for N2.\n"
  })
}

test "whichever older ledger comes back, no number in the outbox goes to another notice"
    with scenarios {
  with_drive(() => {
    var backups = List<Text?>()
    for folder in ["a", "b", "c"] {
      backups.push(scenarios.read_file("office/ledger.json"))
      leave_file("{folder}/memo", folder, 100)
      _ = apply_after(0)
    }

    sent =
      Map.of_pairs(files_in("office/outbox").map((name, text) => (Text(name.cut('-').0), text)))
    if backups[each(0..3)] is some(backup) {
      write_file("office/ledger.json", backup)
    } else {
      scenarios.remove_file("office/ledger.json")
    }

    if each(false, true) { _ = output_of("away ann 2020-01-01 2020-01-01") }
    for folder in ["d", "e", "f"] {
      leave_file("{folder}/memo", folder, 100)
      _ = apply_after(0)
      for name, text in files_in("office/outbox") {
        if sent.get(name.cut('-').0) is some(earlier) { expect text == earlier }
      }
    }
  })
}

test "the notice that follows a bounce goes by the corrected upload list" with scenarios {
  with_drive(() => {
    _ = apply_after(0)
    write_file("office/uploads.csv", "path,member,date\ntalks/pitch.odp,Anna,{date_in(-200)}\n")
    _ = output_of("bounced N3")
    told = files_in("office/outbox").filter((_, text) => text.contains("pitch.odp"))
    expect told.map((_, text) => Text(text.cut('\n').0)) == ["To: anna"]
  })
}

test "a bounce stops the clock even if the upload list can't be read" with scenarios {
  with_drive(() => {
    reach_holding()
    write_file("office/uploads.csv", "path,member\n")
    expect output_of("bounced N3").contains("The upload list can't be read")
    expect files_in("office/outbox").keys() == ["N4-for-ann.txt"]
  })
}
