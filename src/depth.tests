// A folder that's more than 100 names from the top of the drive is skipped, except in holding.
import server/scenarios { run_command }
import ./scene { leave_file, with_drive }

fn nested(depth: Int) -> Text { "d" + "/d".repeat(depth - 1) }

test "a runaway folder is skipped with a warning" with scenarios {
  with_drive(() => {
    leave_file("{nested(120)}/x.txt", "", 200)
    outcome = run_command("preview drive")
    expect outcome.exit_code == 0 and not outcome.stdout.contains("x.txt")
    expect outcome.stderr == "lost-property: skipped {nested(101)}, which is too deep\n"
  })
}
