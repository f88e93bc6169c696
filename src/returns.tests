// A file that has returned to use gets its whole idle period, wherever it goes, and no more.
import server/scenarios { remove_file, run_command, write_file }
import ./main
import ./scene { apply_after, date_in, leave_file, move_on_drive, output_of }

const nothing_abandoned = "Nothing is abandoned.\n"

// The drive has only Ann's a/x.txt, which is on notice as B1. Her notice was delivered today.
fn with_file_on_notice(story: fn()) {
  scenarios.run(main.main, autostart: false, () => {
    leave_file("a/x.txt", "mine", 200)
    write_file("office/uploads.csv", "path,member,date\na/x.txt,Ann,{date_in(-200)}\n")
    _ = apply_after(0)
    _ = output_of("delivered N1")
    story()
  })
}

// The plan of a run that only puts one file on notice, as B2.
fn plan_to_notify(owner: Str, path: Str) -> Text {
  "Go on notice:\n  B2 (1 file; {owner})\n    {path}\n"
}

test "a claimed file is spared after its folder is renamed" with scenarios {
  with_file_on_notice(() => {
    _ = apply_after(15)
    _ = output_of("claim B1")
    _ = apply_after(0)
    move_on_drive("a", "ann keep")

    for _ in 16..=105 { expect apply_after(1) == nothing_abandoned }
    expect apply_after(1).starts_with(plan_to_notify("the front desk", "ann keep/x.txt"))
  })
}

test "a claimed file is spared after it comes back under another name" with scenarios {
  with_file_on_notice(() => {
    _ = apply_after(15)
    leave_file("a/x.txt", "somebody else's", 0)
    _ = output_of("claim B1")
    expect run_command("apply drive").stderr
      == "lost-property: a/x.txt is taken, so the held file is now a/x (returned).txt\n"
    remove_file("drive/a/x.txt")

    for _ in 16..=105 { expect apply_after(1) == nothing_abandoned }
    expect apply_after(1).starts_with(plan_to_notify("the front desk", "a/x (returned).txt"))
  })
}
