// Holding is only used while it belongs to the drive's owner or to whoever runs the command.
import server/scenarios { move_clock, run_command }
import ./pauses { at_each_point }
import ./people { Person, give_to }
import ./scene {
  apply_after, copy_with_time, date_in, deliver_all, files_in, leave_file, make_on_drive,
  move_on_drive, output_of, paths_on_drive, with_drive,
}

test "a file isn't held in folders that a member made" with scenarios {
  with_drive(() => {
    _ = apply_after(0)
    deliver_all()
    leave_file("Lost property/B1/.keep", "", 0)
    for folder in ["Lost property", "Lost property/B1"] { give_to(Person.bob.user, folder) }
    move_clock(24h * 15)

    outcome = run_command("apply drive")
    expect files_in("drive/Lost property").keys() == ["B1/.keep"]
    expect outcome.exit_code == 1 and outcome.stderr.contains("Lost property")
  })
}

test "a file that a member planted in holding stays there" with scenarios {
  with_drive(() => {
    leave_file("Lost property/B9/talks/invoice.pdf", "planted", 0)
    give_to(Person.bob.user, "Lost property/B9")

    outcome = run_command("apply drive")
    expect not files_in("drive/talks").has("invoice.pdf")
    expect outcome.exit_code == 1 and outcome.stderr.contains("Lost property/B9")
  })
}

// What the next run does with B2, and how many files it then has in holding.
table Move | held_after: Int {
  enter    | 2
  go_back  | 0
  removal  | 0
}

fn get_ready_for(move: Move) {
  _ = apply_after(0)
  deliver_all()
  if move is not :enter { _ = apply_after(15) }
  if move is :go_back { _ = output_of("claim B2") }
  move_clock(24h * 31)
}

test "a run goes ahead just if the runner or the drive's owner has each holding folder"
    with scenarios {
  set_time_limit(120s)
  with_drive(() => {
    move = each(Move.all)
    get_ready_for(move)
    make_on_drive("Lost property/B2")
    (runner, landlord, bob) = (Person.root.user, Person.desk.user, Person.bob.user)
    drives_owner = each(runner, landlord)
    owners = [
      ("Lost property", each(runner, landlord, bob)),
      ("Lost property/B2", each(runner, landlord, bob)),
    ]

    give_to(drives_owner, "")
    for (folder, user) in owners { give_to(user, folder) }

    before = (files_in("drive"), files_in("office"))
    outcomes = [run_command("preview drive"), run_command("apply drive")]
    if owners.first_where(((_, user)) => user != runner and user != drives_owner) is some(foreign) {
      for outcome in outcomes {
        expect outcome.exit_code == 1 and outcome.stdout == ""
        expect outcome.stderr.starts_with("lost-property: {foreign.0} belongs to neither")
      }

      expect (files_in("drive"), files_in("office")) == before
    } else {
      expect outcomes.all(outcome => outcome.exit_code == 0 and outcome.stderr == "")
      expect files_in("drive/Lost property/B2").size == move.held_after
    }
  })
}

test "whenever a member swaps in a folder of their own, no file enters or leaves it"
    with scenarios {
  set_time_limit(120s)
  with_drive(() => {
    move = each(Move.all)
    get_ready_for(move)
    swapped = each("Lost property", "Lost property/B2")
    planted = at_each_point(300, _ => {
      // His folder has copies of what the real one had, so that no last look can tell them apart.
      make_on_drive(swapped)
      move_on_drive(swapped, ".aside/real")
      make_on_drive(swapped)
      for path, _ in files_in("drive/.aside/real") {
        copy_with_time(".aside/real/{path}", "{swapped}/{path}")
      }

      give_to(Person.bob.user, swapped)
      files_in("drive/{swapped}")
    })

    if planted is some(files) { expect files_in("drive/{swapped}") == files }
  })
}

test "the desk's commands work while a member owns the holding folder" with scenarios {
  with_drive(() => {
    get_ready_for(:removal)
    give_to(Person.bob.user, "Lost property")
    for command in [
      "claim B2",
      "bounced N1",
      "delivered N4",
      "away ann {date_in(1)} 2099-01-01",
      "back ann",
    ] {
      _ = output_of(command)
    }

    give_to(Person.root.user, "Lost property")
    _ = apply_after(0)
    expect paths_on_drive().has("talks/pitch.odp")
  })
}

test "a file that's planted in holding isn't moved among the server's own" with scenarios {
  with_drive(() => {
    leave_file("Lost property/B9/.ssh/authorized_keys", "planted", 0)
    _ = apply_after(0)
    expect files_in("drive/.ssh").is_empty()
  })
}
