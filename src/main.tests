import file_details
import server/scenarios { main_host, move_clock, run_command, write_file }
import ./scene { date_in, files_in, leave_file, output_of, refusal }

fn with_drive(story: fn()) {
  scenarios.run(main, autostart: false, () => {
    scene.set_up()
    story()
  })
}

const first_plan = """
  Go on notice:
    B1 (1 file; the front desk)
      scan.png
    B2 (2 files; bob, ann)
      talks/pitch v2.pdf
      talks/pitch.odp

  """

test "a preview shows the abandoned bundles, and changes nothing" with scenarios {
  with_drive(() => {
    before = (files_in("drive"), files_in("office"))
    expect output_of("preview drive") == first_plan
    expect (files_in("drive"), files_in("office")) == before
  })
}

test "a preview can look ahead, but not back" with scenarios {
  with_drive(() => {
    leave_file("memo", "", 80)
    expect not output_of("preview drive --on {date_in(10)}").contains("memo")
    expect output_of("preview drive --on {date_in(11)}").contains("memo")
    expect run_command("preview drive --on {date_in(-1)}") == refusal("{date_in(-1)} has passed")
  })
}

test "the policy sets the idle period" with scenarios {
  with_drive(() => {
    write_file("office/policy.json", `{"idle_days": 300}`)
    expect output_of("preview drive") == "Nothing is abandoned.\n"
  })
}

test "links, the server's own files and unreadable folders are left alone" with scenarios {
  with_drive(() => {
    for path in [".snapshots/a", ".settings", "lost+found/a", "Lost property/B01/a", "own/a"] {
      leave_file(path, "", 500)
    }

    main_host().run_function(() => {
      file_details.make_symlink("../office", "drive/shortcut")
      file_details.chmod("drive/own", 0)
    })

    outcome = run_command("preview drive --on {date_in(500)}")
    expect outcome.stdout == first_plan
    expect outcome.stderr == "lost-property: skipped own, which can't be read\n"
  })
}

test "a damaged file in the office is refused" with scenarios {
  with_drive(() => {
    (name, contents) = each(
      ("uploads.csv", "path,member\n"),
      ("policy.json", `{"notice_days": 0}`),
      ("policy.json", `{"notice_day": 60}`),
      ("ledger.json", `{"bundles": [`),
    )
    write_file("office/{name}", contents)
    outcome = run_command("preview drive")
    expect outcome.exit_code == 1 and outcome.stderr.starts_with("lost-property: {name}: ")
  })
}

test "an office on the drive is refused" with scenarios {
  with_drive(() => {
    expect run_command("--office drive/talks preview drive")
      == refusal("the office and the drive can't be inside one another")
  })
}

test "each member gets one notice, with only their own filenames" with scenarios {
  with_drive(() => {
    expect output_of("apply drive") == first_plan + """
      Notices to deliver, in the outbox:
        N1-front-desk.txt
        N2-for-bob.txt
        N3-for-ann.txt

      """

    names = ["scan.png", "pitch v2.pdf", "pitch.odp", "rota"]
    listed = files_in("office/outbox").map((_, text) => names.filter(name => text.contains(name)))
    expect listed == [["scan.png"], ["pitch v2.pdf"], ["pitch.odp"]]
  })
}

test "a later notice takes the place of one that hasn't been delivered" with scenarios {
  with_drive(() => {
    _ = output_of("apply drive")
    write_file("office/outbox/mailer.log", "")
    leave_file("x/memo", "", 100)
    _ = output_of("apply drive")

    outbox = files_in("office/outbox")
    expect outbox.keys().sorted()
      == ["N2-for-bob.txt", "N3-for-ann.txt", "N4-front-desk.txt", "mailer.log"]
    expect outbox.get("N4-front-desk.txt") is some(text)
      and text.contains("scan.png")
      and text.contains("x/memo")
  })
}

test "another drive is refused" with scenarios {
  with_drive(() => {
    _ = output_of("apply drive")
    expect run_command("apply drive/talks")
      == refusal("this office looks after /here/drive, and not /here/drive/talks")
  })
}

test "a clock that has gone back is refused" with scenarios {
  with_drive(() => {
    _ = output_of("apply drive")
    move_clock(-48h)
    outcome = run_command("apply drive")
    expect outcome.exit_code == 1 and outcome.stderr.contains("Correct the clock")
  })
}
