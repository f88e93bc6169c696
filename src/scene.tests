// Helpers for the tests that run the real main on a simulated machine.
import file_details
import io
import system { FileTime }
import time { Date }
import server/scenarios { CommandResult, main_host, move_clock, run_command, write_file }
import ./main
import ./people { act_as }

pub fn date_in(days: Int) -> Date { time.date(Clock.now() + 24h * days) }

// Saves a file on the drive, as if that had happened so many days ago.
pub fn leave_file(path: Str, contents: Str, days_ago: Int) {
  write_file("drive/{path}", contents)
  then = FileTime.of(Clock.now() - 24h * days_ago)
  main_host().run_function(() => {
    file = system.any_path("drive/{path}")
    file_details.set_times(file, then, then)
    io.sync(file)  // Otherwise a power cut would undo its age.
  })
}

// Renames a file or a folder on the drive, as a member would. Files keep their times.
pub fn move_on_drive(from: Str, to: Str) {
  main_host().run_function(() => {
    io.make_folders(system.any_path("drive/{to}".cut_last('/').0))
    io.rename(system.any_path("drive/{from}"), system.any_path("drive/{to}"))
  })
}

pub fn copy_with_time(from: Str, to: Str) {
  main_host().run_function(() => {
    io.make_folders(system.any_path("drive/{to}".cut_last('/').0))
    file_details.copy_new(system.any_path("drive/{from}"), system.any_path("drive/{to}"))
  })
}

pub fn make_on_drive(folder: Str) {
  main_host().run_function(() => io.make_folders(system.any_path("drive/{folder}")))
}

// Makes a link that leads off the drive, to the office.
pub fn link_on_drive(path: Str) {
  main_host().run_function(() => {
    file_details.make_symlink("/here/office", system.any_path("drive/{path}"))
    io.sync_parent(system.any_path("drive/{path}"))
  })
}

pub fn delete(folder: Str) {
  main_host().run_function(() => io.Folder.open_to_edit("drive").remove_tree(folder))
}

// Ann has a pitch in two files, one of them with Bob's edits. A scan has no known owner, and the
// rota's date keeps it in use throughout.
fn set_up() {
  leave_file("talks/pitch.odp", "by ann", 200)
  leave_file("talks/pitch v2.pdf", "by bob", 150)
  leave_file("scan.png", "by someone", 300)
  leave_file("rota.txt", "in use", -1000)
  write_file(
    "office/uploads.csv",
    """
      path,member,date
      talks/pitch.odp,Ann,{date_in(-200)}
      talks/pitch v2.pdf,Bob,{date_in(-150)}
      """,
  )
}

// What the first run on that drive prints.
pub const first_plan = """
  Go on notice:
    B1 (1 file; the front desk)
      scan.png
    B2 (2 files; bob, ann)
      talks/pitch v2.pdf
      talks/pitch.odp

  """

pub fn with_drive(story: fn()) {
  scenarios.run(main.main, autostart: false, () => {
    set_up()
    story()
  })
}

// The drive has just these files, which are abandoned and not in the upload list. Root runs the
// commands.
pub fn with_files(paths: [Str], story: fn()) {
  scenarios.run(main.main, autostart: false, () => {
    act_as(:root)
    for path in paths { leave_file(path, path, 200) }
    write_file("office/uploads.csv", "path,member,date\n")
    story()
  })
}

// Runs a command on a drive that has just these files, saved today, and these rows of uploads.
pub fn run_on(paths: [Text], arguments: Str, rows: Str = "") -> CommandResult {
  var outcome = CommandResult {}
  scenarios.run(main.main, autostart: false, () => {
    for path in paths { write_file("drive/{path}", path) }
    write_file("office/uploads.csv", "path,member,date\n{rows}")
    outcome = run_command(arguments)
  })

  outcome
}

// Runs a command that has to succeed quietly, and returns what it printed.
pub fn output_of(arguments: Str) -> Text {
  outcome = run_command(arguments)
  expect outcome.exit_code == 0 and outcome.stderr == ""
  outcome.stdout
}

pub fn refusal(message: Str) -> CommandResult {
  CommandResult { exit_code: 1, stderr: "lost-property: {message}\n" }
}

// The contents of every file below a folder, by its path from there.
pub fn files_in(folder: Str) -> Map<Text, Text> {
  main_host().edit_disk(disk => Map.of_pairs(disk.files.filter_map((path, contents) => {
    (Text(try path.strip_prefix("{folder}/")), contents.utf8_lossy())
  })))
}

// A power cut in the middle of a move may leave a file under both its names, so repeats are
// dropped.
pub fn contents_in(folder: Str) -> Set<Text> { Set.of(files_in(folder).values()) }

pub fn has_doubled_file() -> Bool { files_in("drive").size > contents_in("drive").size }

pub fn expect_refusal(command: Str, message: Str) {
  before = (files_in("drive"), files_in("office"))
  expect run_command(command) == refusal(message)
  expect (files_in("drive"), files_in("office")) == before
}

pub fn deliver_all() {
  for name, _ in files_in("office/outbox") { _ = output_of("delivered {name.cut('-').0}") }
}

pub fn apply_after(days: Int) -> Text {
  move_clock(24h * days)
  output_of("apply drive")
}

// Takes the bundles of `set_up` as far as their first day in holding.
pub fn reach_holding() {
  _ = apply_after(0)
  deliver_all()
  _ = apply_after(15)
}

pub fn paths_on_drive() -> List<Text> { files_in("drive").keys().sorted() }

pub fn apply_with_faults() {
  simulate(() => { _ = run_command("apply drive") })
}
