// A file whose name has been taken comes back under one that its owner will know.
import server/scenarios { run_command, write_file }
import ./main
import ./scene { files_in }

// Returns the name under which a held file comes back, if its own is taken.
fn returned_name(name: Str) -> Text {
  var names = List<Text>()
  scenarios.run(main.main, autostart: false, () => {
    write_file("office/uploads.csv", "path,member,date\n")
    write_file("drive/Lost property/B9/a/{name}", "old")
    write_file("drive/a/{name}", "newer")
    outcome = run_command("apply drive")
    names = files_in("drive/a").filter_map((path, text) => if text == "old" { path } else { none })
    shown = system.raw_name_bytes(names[0]).utf8_lossy()
    expect outcome.exit_code == 0 and outcome.stderr.contains("is now a/{shown}\n")
  })

  names[0]
}

test "a name with a dot comes back whole" with scenarios {
  (name, expected) = each(
    ("Dr. Smith interview transcript 2023", "Dr. Smith interview transcript 2023 (returned)"),
    (".env", ".env (returned)"),
    ("minutes 2023.01.15", "minutes 2023.01.15 (returned)"),
    ("backup.tar.gz", "backup.tar (returned).gz"),
  )
  expect returned_name(name) == expected
}

table Start | text: Str {
  word      | "notes"
  hidden    | ".profile"
  dotted    | "Dr. No v1.2"
  accented  | "été"
}

// What follows the last dot, and whether the mark goes before it.
table End | text: Str                        | is_extension: Bool {
  nothing | ""                               | false
  dot     | "."                              | false
  number  | ".15"                            | false
  words   | ". Smith"                        | false
  spaced  | ".txt old"                       | false
  plain   | ".txt"                           | true
  digit   | ".7z"                            | true
  foreign | ".文"                            | true
  long    | ".sublime-workspace-of-the-desk" | true
}

// What a name is padded with, and its bytes on the disk. The last is a byte that isn't UTF-8.
table Filler | text: Str    | bytes: Int {
  letter     | "1"          | 1
  wide       | "€"          | 3
  invalid    | "\u{10FEFF}" | 1
}

type Length = Int where 0 <= it <= 255

test "any name keeps all of itself that fits beside the mark" (
  start: Start,
  end: End,
  filler: Filler,
  room: Length,
) with scenarios {
  fixed = start.text.size + end.text.size
  count = max(255 - room - fixed, 0) / filler.bytes
  kept = min(count, (255 - " (returned)".size - fixed) / filler.bytes)
  (before, after) = if end.is_extension { ("", end.text) } else { (end.text, "") }

  // A name with no extension is shortened at its end, so its padding goes there.
  name = "{start.text}{before}{filler.text.repeat(count)}{after}"
  expect returned_name(name) == "{start.text}{before}{filler.text.repeat(kept)} (returned){after}"
}

// An extension may be too long to leave room for anything else.
expect spare_file_name("ab.{"x".repeat(252)}", 10) == "a (returned 10).{"x".repeat(239)}"

expect spare_file_name("é".repeat(127), 1).size <= 255
