// A claim or an edit brings a whole bundle back.
import server/scenarios { move_clock, run_command }
import ./scene {
  apply_after, files_in, leave_file, output_of, paths_on_drive, reach_holding, with_drive,
}

test "a claim on the last day brings the whole bundle back, and restarts its clock" with scenarios {
  with_drive(() => {
    reach_holding()
    move_clock(24h * 31)
    expect output_of("claim {each("B2", "talks/pitch.odp")}")
      == "B2 is claimed, and returns to use at the next apply.\n"

    expect apply_after(0).starts_with("Return to use:\n  B2 (2 files; bob, ann): claimed\n")
    expect paths_on_drive() == ["rota.txt", "talks/pitch v2.pdf", "talks/pitch.odp"]
    expect apply_after(90) == "Nothing is abandoned.\n"
    expect apply_after(1).starts_with("Go on notice:\n  B3 (2 files; bob, ann)\n")
  })
}

test "a new version brings a whole bundle back from holding" with scenarios {
  with_drive(() => {
    reach_holding()
    leave_file("talks/pitch.odp", "rewritten", 0)
    move_clock(24h * 31)
    outcome = run_command("apply drive")

    expect outcome.exit_code == 0
    expect outcome.stdout.starts_with("Return to use:\n  B2 (2 files; bob, ann): edited\n")
    expect outcome.stderr.contains("is now talks/pitch (returned).odp")
    expect files_in("drive/talks") == Map.of_pairs([
      ("pitch.odp", "rewritten"),
      ("pitch (returned).odp", "by ann"),
      ("pitch v2.pdf", "by bob"),
    ])
  })
}

test "a new version saves a held file, even if its name has dots or is a number" with scenarios {
  with_drive(() => {
    (held, fresh) = each(
      ("x/01.02.2020 minutes.odt", "x/05.01.2027 minutes.odt"),
      ("x/2024.xls", "x/2024 final.xls"),
    )
    leave_file(held, "old", 200)
    reach_holding()
    leave_file(fresh, "new", 0)
    _ = apply_after(31)
    expect files_in("drive/x").values().sorted() == ["new", "old"]
  })
}
