// A file whose name has been taken comes back under one that its owner will know.
import server/scenarios { run_command, write_file }
import ./main
import ./scene { files_in }

// Returns the name under which a held file comes back, if its own is taken.
fn returned_name(name: Str) -> Text {
  var names = List<Text>()
  scenarios.run(main.main, autostart: false, () => {
    write_file("office/uploads.csv", "path,member,date\n")
    write_file("drive/Lost property/B9/a/{name}", "old")
    write_file("drive/a/{name}", "newer")
    outcome = run_command("apply drive")
    names = files_in("drive/a").filter_map((path, text) => if text == "old" { path } else { none })
    expect outcome.exit_code == 0 and outcome.stderr.contains("is now a/{names[0]}\n")
  })

  names[0]
}

test "a name with a dot comes back whole" with scenarios {
  (name, expected) = each(
    ("Dr. Smith interview transcript 2023", "Dr. Smith interview transcript 2023 (returned)"),
    (".env", ".env (returned)"),
    ("minutes 2023.01.15", "minutes 2023.01.15 (returned)"),
    ("backup.tar.gz", "backup.tar (returned).gz"),
  )
  expect returned_name(name) == expected
}
