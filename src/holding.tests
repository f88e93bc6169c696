// Holding is only used while it belongs to the drive's owner or to whoever runs the command.
import server/scenarios { move_clock, run_command }
import ./scene { apply_after, deliver_all, files_in, give_to, leave_file, with_drive }

const bob: u16 = 1002

test "a file isn't held in folders that a member made" with scenarios {
  with_drive(() => {
    _ = apply_after(0)
    deliver_all()
    leave_file("Lost property/B1/.keep", "", 0)
    for folder in ["Lost property", "Lost property/B1"] { give_to(bob, folder) }
    move_clock(24h * 15)

    outcome = run_command("apply drive")
    expect files_in("drive/Lost property").keys() == ["B1/.keep"]
    expect outcome.exit_code == 1 and outcome.stderr.contains("Lost property")
  })
}

test "a file that a member planted in holding stays there" with scenarios {
  with_drive(() => {
    leave_file("Lost property/B9/talks/invoice.pdf", "planted", 0)
    give_to(bob, "Lost property/B9")

    outcome = run_command("apply drive")
    expect not files_in("drive/talks").has("invoice.pdf")
    expect outcome.exit_code == 1 and outcome.stderr.contains("Lost property/B9")
  })
}
