// The office's own files, and the drive and the clock that it will work with.
import server/scenarios { move_clock, run_command, write_file }
import ./scene { output_of, refusal, with_drive }

test "the policy sets the idle period" with scenarios {
  with_drive(() => {
    write_file("office/policy.json", `{"idle_days": 300}`)
    expect output_of("preview drive") == "Nothing is abandoned.\n"
  })
}

const ledger_with_empty_bundle = `{"bundles": [{"number": 1, "opened_on": "2027-01-01", `
  + `"terms": {}, "files": [], "shares": [{"recipient": "front_desk", "paths": []}]}]}`

test "a damaged file in the office is refused" with scenarios {
  with_drive(() => {
    (name, contents) = each(
      ("uploads.csv", "path,member\n"),
      ("policy.json", `{"notice_days": 0}`),
      ("policy.json", `{"notice_day": 60}`),
      ("ledger.json", `{"bundles": [`),
      ("ledger.json", ledger_with_empty_bundle),
    )
    write_file("office/{name}", contents)
    outcome = run_command("preview drive")
    expect outcome.exit_code == 1 and outcome.stderr.starts_with("lost-property: {name}: ")
  })
}

test "an office on the drive is refused" with scenarios {
  with_drive(() => {
    expect run_command("--office drive/talks preview drive")
      == refusal("the office and the drive can't be inside one another")
  })
}

test "another drive is refused" with scenarios {
  with_drive(() => {
    _ = output_of("apply drive")
    expect run_command("apply drive/talks")
      == refusal("this office looks after /here/drive, and not /here/drive/talks")
  })
}

test "a clock that has gone back is refused" with scenarios {
  with_drive(() => {
    _ = output_of("apply drive")
    move_clock(-48h)
    outcome = run_command("apply drive")
    expect outcome.exit_code == 1 and outcome.stderr.contains("Correct the clock")
  })
}
