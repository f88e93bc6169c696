// Previews, and a bundle's way through notice and holding to removal.
import file_details
import server/scenarios { main_host, move_clock, remove_file, run_command, write_file }
import ./scene {
  apply_after, date_in, deliver_all, files_in, first_plan, leave_file, output_of, paths_on_drive,
  reach_holding, refusal, with_drive, with_files,
}

test "a preview shows the abandoned bundles, and changes nothing" with scenarios {
  with_drive(() => {
    before = (files_in("drive"), files_in("office"))
    expect output_of("preview drive") == first_plan
    expect (files_in("drive"), files_in("office")) == before
  })
}

test "a preview can look ahead, but not back" with scenarios {
  with_drive(() => {
    leave_file("memo", "", 80)
    expect not output_of("preview drive --on {date_in(10)}").contains("memo")
    expect output_of("preview drive --on {date_in(11)}").contains("memo")
    expect run_command("preview drive --on {date_in(-1)}") == refusal("{date_in(-1)} has passed")
  })
}

test "links, the server's own files and unreadable folders are left alone" with scenarios {
  with_drive(() => {
    for path in [".snapshots/a", ".settings", "lost+found/a", "Lost property/B01/a", "own/a"] {
      leave_file(path, "", 500)
    }

    main_host().run_function(() => {
      file_details.make_symlink("../office", "drive/shortcut")
      file_details.chmod("drive/own", 0)
    })

    outcome = run_command("preview drive --on {date_in(500)}")
    expect outcome.stdout == first_plan
    expect outcome.stderr == "lost-property: skipped own, which can't be read\n"
  })
}

const all_in_place: List<Text> = ["rota.txt", "scan.png", "talks/pitch v2.pdf", "talks/pitch.odp"]

const all_held: List<Text> = [
  "Lost property/B1/scan.png",
  "Lost property/B2/talks/pitch v2.pdf",
  "Lost property/B2/talks/pitch.odp",
  "rota.txt",
]

test "a bundle goes through notice and holding, and is removed on the first day allowed"
    with scenarios {
  with_drive(() => {
    _ = apply_after(0)
    expect output_of("delivered N3") == "N3 is delivered, which starts the clock for 1 bundle.\n"
    expect output_of("delivered n3") == "No bundle was waiting for N3.\n"
    deliver_all()
    expect files_in("office/outbox").is_empty()

    expect apply_after(14) == """
      Wait:
        B1 (1 file; the front desk), on notice: the front desk has 1 more day
        B2 (2 files; bob, ann), on notice: bob has 1 more day; ann has 1 more day

      """
    expect paths_on_drive() == all_in_place
    expect apply_after(1) == first_plan.replace("Go on notice", "Enter holding")
    expect apply_after(30).starts_with("Wait:") and paths_on_drive() == all_held
    expect apply_after(1) == first_plan.replace("Go on notice", "Remove for good")
    expect paths_on_drive() == ["rota.txt"]
    expect apply_after(0) == "Nothing is abandoned.\n"
  })
}

test "runs that come late and in a burst skip no stage" with scenarios {
  with_drive(() => {
    for days in [0, 300, 0] { _ = apply_after(days) }
    expect paths_on_drive() == all_in_place
    deliver_all()
    for days in [300, 0, 0] { _ = apply_after(days) }
    expect paths_on_drive() == all_held
  })
}

test "a bundle that can't be moved stays whole, and holds up no other" with scenarios {
  with_drive(() => {
    for path in ["a.app/first", "a.app/locked/second"] { leave_file(path, "", 100) }
    main_host().run_function(() => file_details.chmod("drive/a.app/locked", 0o555))
    _ = apply_after(0)
    deliver_all()
    move_clock(24h * 15)

    outcome = run_command("apply drive")
    expect outcome.exit_code == 1 and outcome.stderr.contains("couldn't hold B1")
    expect files_in("drive/a.app").size == 2 and files_in("drive/Lost property").size == 3
  })
}

test "if the ledger is lost, all that was held goes back" with scenarios {
  with_drive(() => {
    reach_holding()
    remove_file("office/ledger.json")
    expect apply_after(100).contains("scan.png: in holding, but in no bundle")
    expect paths_on_drive() == all_in_place
  })
}

test "the latest upload counts, and only hidden names at the top are left alone" with scenarios {
  with_files(["a/plan.odt", "b/tax.pdf", "c/.hidden", ".snapshots/x", "lost+found/y"], () => {
    rows = "a/plan.odt,Ann,2098-12-01\na/plan.odt,Bob,2020-01-01\nb/tax.pdf,Bob,2098-12-02\n"
    write_file("office/uploads.csv", "path,member,date\n{rows}")
    write_file("office/policy.json", `{"idle_days": 30}`)
    expect output_of("preview drive --on 2099-01-01") == """
      Go on notice:
        B1 (1 file; ann, bob)
          a/plan.odt
        B2 (1 file; the front desk)
          c/.hidden

      """
  })
}
