// A file that has returned to use gets its whole idle period, wherever it goes, and no more.
import server/scenarios { move_clock, remove_file, run_command, write_file }
import ./main
import ./older_ledgers { ledger_without_stamps }
import ./pauses { at_each_point_before_first_save }
import ./scene {
  apply_after, copy_with_time, date_in, leave_file, move_on_drive, output_of, paths_on_drive,
}

const nothing_abandoned = "Nothing is abandoned.\n"

// The drive has only Ann's a/x.txt, which is on notice as B1. Her notice was delivered today.
fn with_file_on_notice(story: fn()) {
  scenarios.run(main.main, autostart: false, () => {
    leave_file("a/x.txt", "mine", 200)
    write_file("office/uploads.csv", "path,member,date\na/x.txt,Ann,{date_in(-200)}\n")
    _ = apply_after(0)
    _ = output_of("delivered N1")
    story()
  })
}

// The plan of a run that only puts one file on notice, as B2.
fn plan_to_notify(owner: Str, path: Str) -> Text {
  "Go on notice:\n  B2 (1 file; {owner})\n    {path}\n"
}

test "a claimed file is spared after its folder is renamed" with scenarios {
  with_file_on_notice(() => {
    _ = apply_after(15)
    _ = output_of("claim B1")
    _ = apply_after(0)
    move_on_drive("a", "ann keep")

    for _ in 16..=105 { expect apply_after(1) == nothing_abandoned }
    expect apply_after(1).starts_with(plan_to_notify("the front desk", "ann keep/x.txt"))
  })
}

test "a claimed file is spared after it comes back under another name" with scenarios {
  with_file_on_notice(() => {
    _ = apply_after(15)
    leave_file("a/x.txt", "somebody else's", 0)
    _ = output_of("claim B1")
    expect run_command("apply drive").stderr
      == "lost-property: a/x.txt is taken, so the held file is now a/x (returned).txt\n"
    remove_file("drive/a/x.txt")

    for _ in 16..=105 { expect apply_after(1) == nothing_abandoned }
    expect apply_after(1).starts_with(plan_to_notify("the front desk", "a/x (returned).txt"))
  })
}

table Cause          | is_held: Bool {
  claim_on_notice    | false
  claim_in_holding   | true
  edit_on_notice     | false
  edit_in_holding    | true
  move_on_notice     | false
  move_from_holding  | true
  fetched_and_edited | true
  related_file       | false
  name_taken         | true
  lost_ledger        | true
}

// Has the file that's on notice return to use, ten days after it was given cause to. It's then the
// only one on the drive.
fn return_to_use(cause: Cause) {
  if cause.is_held { _ = apply_after(15) }
  place = paths_on_drive()[0]
  match cause {
    :claim_on_notice | :claim_in_holding => _ = output_of("claim B1")
    :edit_on_notice | :edit_in_holding => leave_file(place, "edited", 0)
    :move_on_notice | :move_from_holding => move_on_drive(place, "b/y.txt")
    :fetched_and_edited => {
      move_on_drive(place, "a/x.txt")
      leave_file("a/x.txt", "edited", 0)
    }
    :related_file => leave_file("a/x v2.txt", "newcomer", 0)
    :name_taken => leave_file("a/x.txt", "newcomer", 0)
    :lost_ledger => remove_file("office/ledger.json")
  }

  move_clock(24h * 10)
  outcome = run_command("apply drive")
  expect outcome.exit_code == 0 and outcome.stdout.starts_with("Return to use:")
  if cause is :related_file { remove_file("drive/a/x v2.txt") }
  if cause is :name_taken { remove_file("drive/a/x.txt") }
}

// Three of these fit in the idle period.
type Gap = Int where 0 <= it <= 30

table Folder | prefix: Str {
  top        | ""
  original   | "a/"
  deep       | "ann/keep/"
}

// Some days pass, the file is moved or copied, and then the command may be run.
data Move { days: Gap, to: Folder, is_copy: Bool, skips_run: Bool }

test "however a file returned and wherever it goes, it has exactly its idle period" (
  cause: Cause,
  moves: [Move; 3],
) with scenarios {
  with_file_on_notice(() => {
    return_to_use(cause)
    var path = paths_on_drive()[0]
    for i, move in moves {
      move_clock(24h * move.days)
      next = "{move.to.prefix}{["plan.txt", "x.old", "notes"][i]}"
      if move.is_copy { copy_with_time(path, next) } else { move_on_drive(path, next) }
      path = next
      if not move.skips_run { expect apply_after(0) == nothing_abandoned }
    }

    expect apply_after(90 - moves.sum(move => Int(move.days))) == nothing_abandoned
    plan = apply_after(1)
    expect plan.starts_with("Go on notice:")
    expect plan.lines().filter_map(line => Text(try line.strip_prefix("    "))).sorted()
      == paths_on_drive()
  })
}

test "a file that's replaced in the middle of a run is spared after a move" with scenarios {
  with_file_on_notice(() => {
    is_held = each(false, true)
    if is_held { _ = apply_after(15) }
    move_clock(24h * 31)
    was_replaced = at_each_point_before_first_save(() => {
      leave_file(paths_on_drive()[0], "from a backup", 300)
    })

    if not was_replaced { return }
    move_on_drive("a", "ann keep")
    expect apply_after(90) == nothing_abandoned
    expect apply_after(1).starts_with(plan_to_notify("the front desk", "ann keep/x.txt"))
  })
}

test "a ledger that has no stamps spares its paths, and owners go by path" with scenarios {
  scenarios.run(main.main, autostart: false, () => {
    uploads = "path,member,date\na/x.txt,Ann,2020-01-01\n"
    write_file("office/uploads.csv", uploads)
    write_file("office/ledger.json", ledger_without_stamps)
    leave_file("a/x.txt", "mine", 0)
    expect output_of("preview drive --on 2099-04-01") == nothing_abandoned
    expect output_of("preview drive --on 2099-04-02") == plan_to_notify("ann", "a/x.txt")

    leave_file("b/x.txt", "another size", 0)
    expect output_of("preview drive --on 2099-01-02") == plan_to_notify("the front desk", "b/x.txt")
    move_on_drive("b/x.txt", "a/x v2.txt")
    expect output_of("preview drive --on 2099-04-01") == nothing_abandoned
    remove_file("drive/a/x v2.txt")

    move_on_drive("a", "ann keep")
    expect output_of("preview drive --on 2099-04-02")
      == plan_to_notify("the front desk", "ann keep/x.txt")
    write_file("office/uploads.csv", "{uploads}ann keep/x.txt,Ann,2020-01-01\n")
    expect output_of("preview drive --on 2099-04-02") == plan_to_notify("ann", "ann keep/x.txt")
  })
}
