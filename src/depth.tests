// A folder that's more than 100 names from the top of the drive is skipped, except in holding.
import server/scenarios { CommandResult, move_clock, read_file, remove_file, run_command }
import ./older_ledgers { replace_in_ledger }
import ./scene {
  deliver_all, files_in, leave_file, make_on_drive, move_on_drive, output_of, reach_holding, run_on,
  with_drive,
}

fn nested(depth: Int) -> Text { "d" + "/d".repeat(depth - 1) }

test "a runaway folder is skipped with a warning" with scenarios {
  with_drive(() => {
    leave_file("{nested(120)}/x.txt", "", 200)
    outcome = run_command("preview drive")
    expect outcome.exit_code == 0 and not outcome.stdout.contains("x.txt")
    expect outcome.stderr == "lost-property: skipped {nested(101)}, which is too deep\n"
  })
}

// Takes whatever is on the drive a stage further. Returns whether anything was too deep.
fn advance() -> Bool {
  move_clock(24h * 31)
  outcome = run_command("apply drive")
  expect outcome.exit_code == 0
  deliver_all()
  outcome.stderr.contains("too deep")
}

test "a file goes through every stage just if its folder is within the limit" with scenarios {
  with_drive(() => {
    depth = each(99..=102)
    path = "{nested(depth)}/x.txt"
    leave_file(path, "deep", 200)
    for _ in 0..2 { expect advance() == (depth > 100) }
    expect files_in("drive").has(if depth > 100 { path } else { "Lost property/B1/{path}" })

    is_claimed = depth <= 100 and each(false, true)
    if is_claimed { _ = output_of("claim B1") }
    expect advance() == (depth > 100)
    expect files_in("drive").filter_map((place, text) => if text == "deep" { place } else { none })
      == if depth > 100 or is_claimed { [path] } else { [] }
  })
}

test "a folder that's too deep leaves its project whole, at any stage" with scenarios {
  with_drive(() => {
    (root, own_file) = each(("site", ".git/HEAD"), ("site", "HEAD"), ("site.app", "Info.plist"))
    make_on_drive("{root}/objects")
    for path in [own_file, "README"] { leave_file("{root}/{path}", "", 200) }
    for _ in 0..each(0..=2) { _ = advance() }

    leave_file("{root}/{nested(100)}/old", "", 200)
    for _ in 0..3 { expect advance() }
    expect files_in("drive/{root}").size == 3
  })
}

test "a deeper file that's in holding already comes back, even if it's due" with scenarios {
  with_drive(() => {
    // This leaves things as an earlier version would have, if the file had been that deep.
    folder = nested(each(101, 130))
    leave_file("d/x.txt", "deep", 200)
    reach_holding()
    move_on_drive("Lost property/B1/d/x.txt", "Lost property/B1/{folder}/x.txt")
    replace_in_ledger("d/x.txt", "{folder}/x.txt")

    if each(true, false) { make_on_drive(folder) }
    if each(true, false) { remove_file("office/ledger.json") }
    _ = advance()
    expect read_file("drive/{folder}/x.txt") == "deep"
  })
}

test "a preview shows a file at the limit, and only warns of a deeper one" with scenarios {
  deep = nested(101)
  (paths, stdout, warning): (List<Text>, Text, Text) = each(
    (
      ["{nested(100)}/x.txt"],
      "Go on notice:\n  B1 (1 file; the front desk)\n    {nested(100)}/x.txt\n",
      "",
    ),
    (
      ["{deep}/x.txt", "d/y.txt"],
      "Go on notice:\n  B1 (1 file; the front desk)\n    d/y.txt\n",
      "lost-property: skipped {deep}, which is too deep\n",
    ),
    (
      ["site/.git/HEAD", "site/index.html", "site/{nested(100)}/x.txt"],
      "Nothing is abandoned.\n",
      "lost-property: skipped site, since site/{nested(100)} is too deep\n",
    ),
    (
      ["Lost property/B9/{deep}/x.txt"],
      "Return to use:\n  {deep}/x.txt: in holding, but in no bundle\n",
      "",
    ),
  )
  expect run_on(paths, "preview drive --on 2099-01-01") == CommandResult { stdout, stderr: warning }
}
