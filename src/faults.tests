// What happens when a run is cut short, or somebody acts in the middle of it.
import file_details
import system
import server/scenarios {
  check_all_or_nothing, check_concurrent, main_host, move_clock, read_file, run_command,
}
import ./pauses { at_each_point_before_first_save, at_each_point_when }
import ./scene {
  apply_after, apply_with_faults, contents_in, date_in, deliver_all, files_in, has_doubled_file,
  leave_file, move_on_drive, output_of, paths_on_drive, reach_holding, with_drive,
}

test "whatever fails, the notices get written" with scenarios {
  with_drive(() => {
    apply_with_faults()
    _ = apply_after(0)
    expect files_in("office/outbox").keys().sorted()
      == ["N1-front-desk.txt", "N2-for-bob.txt", "N3-for-ann.txt"]
  })
}

test "whatever fails on the way to holding, nothing is lost or removed early" with scenarios {
  with_drive(() => {
    before = contents_in("drive")
    _ = apply_after(0)
    deliver_all()
    move_clock(24h * 15)
    apply_with_faults()
    expect contents_in("drive") == before

    // A second name looks like a new file, so the bundle returns to use with both.
    if has_doubled_file() {
      expect run_command("apply drive").stdout.starts_with("Return to use:")
      expect contents_in("drive") == before
      return
    }

    // If any file didn't get there, the holding period can't have started.
    is_all_held = files_in("drive/talks").is_empty()
    _ = apply_after(31)
    expect files_in("drive/talks").is_empty()
    expect is_all_held or files_in("drive/Lost property/B2").size == 2
    _ = apply_after(31)
    expect paths_on_drive() == ["rota.txt"]
  })
}

test "whatever fails, a claimed bundle comes back whole" with scenarios {
  with_drive(() => {
    before = files_in("drive")
    reach_holding()
    for label in ["B1", "B2"] { _ = output_of("claim {label}") }
    move_clock(24h * 31)
    apply_with_faults()
    expect contents_in("drive") == Set.of(before.values())

    // A file that has both names comes back beside itself.
    is_doubled = has_doubled_file()
    expect run_command("apply drive").exit_code == 0
    var after = files_in("drive")
    if is_doubled { after.retain((path, _) => not path.contains("(returned)")) }
    expect after == before
    expect apply_after(90) == "Nothing is abandoned.\n"
  })
}

test "whatever fails, the next run finishes a removal" with scenarios {
  with_drive(() => {
    reach_holding()
    move_clock(24h * 31)
    apply_with_faults()
    _ = apply_after(0)
    expect paths_on_drive() == ["rota.txt"]
  })
}

fn set_mode(path: Str, mode: u32) {
  main_host().run_function(() => file_details.chmod(system.any_path("drive/{path}"), mode))
}

fn fail_to_remove_b2() {
  reach_holding()
  move_clock(24h * 31)
  set_mode("Lost property/B2/talks", 0o555)
  expect run_command("apply drive").stderr.contains("couldn't remove B2")
  set_mode("Lost property/B2/talks", 0o755)
}

test "a claim after a failed removal brings back what's left" with scenarios {
  with_drive(() => {
    fail_to_remove_b2()
    expect output_of("claim B2").ends_with(" Its removal had begun, so some of it may be gone.\n")
    expect apply_after(0).starts_with("Return to use:\n  B2 (2 files; bob, ann): claimed\n")
    expect paths_on_drive() == ["rota.txt", "talks/pitch v2.pdf", "talks/pitch.odp"]
  })
}

test "a keep after a failed removal warns as a claim does, and brings back what's left"
    with scenarios {
  with_drive(() => {
    fail_to_remove_b2()
    expect output_of("keep drive rota.txt") == "Kept rota.txt for good.\n"
    (command, title) = each(("keep drive talks", "talks"), ("keep-member bob", "the files of bob"))
    expect output_of(command)
      == "Kept {title} for good. Its removal had begun, so some of it may be gone.\n"
    expect apply_after(0).starts_with("Return to use:\n  B2 (2 files; bob, ann): kept\n")
    expect paths_on_drive() == ["rota.txt", "talks/pitch v2.pdf", "talks/pitch.odp"]
  })
}

test "a file that's rescued after a failed removal saves the rest of its bundle" with scenarios {
  with_drive(() => {
    fail_to_remove_b2()
    move_on_drive("Lost property/B2/talks/pitch.odp", "ann keep/slides.odp")
    expect apply_after(0).starts_with("Return to use:\n  B2 (2 files; bob, ann): edited\n")
    expect paths_on_drive() == ["ann keep/slides.odp", "rota.txt", "talks/pitch v2.pdf"]
    expect apply_after(90) == "Nothing is abandoned.\n"
  })
}

test "whatever fails, a claim that was confirmed is kept" with scenarios {
  with_drive(() => {
    reach_holding()
    check_all_or_nothing("claim B2", reads: ["preview drive"])
  })
}

test "whatever fails, a delivery, a bounce or an absence is recorded whole or not at all"
    with scenarios {
  set_time_limit(120s)
  with_drive(() => {
    _ = apply_after(0)
    for label in ["N1", "N2"] { _ = output_of("delivered {label}") }
    command = each("delivered N3", "bounced N2", "away bob 2020-01-01 2099-01-01")
    check_all_or_nothing(command, reads: ["preview drive"])
  })
}

test "whatever fails, a delivery with a day is recorded whole or not at all" with scenarios {
  with_drive(() => {
    _ = apply_after(0)
    move_clock(24h * 7)
    check_all_or_nothing("delivered N3 --on {date_in(-7)}", reads: ["preview drive"])
  })
}

test "a delivery with a day acts as if it ran before or after another command" with scenarios {
  with_drive(() => {
    _ = apply_after(0)
    move_clock(24h * 20)
    other = each(Text("delivered N1 --on {date_in(-1)}"), "bounced N1", "apply drive")
    check_concurrent("delivered N1 --on {date_in(-20)}", other)
  })
}

test "whatever fails, a keep or a release is recorded whole or not at all" with scenarios {
  set_time_limit(120s)
  with_drive(() => {
    reach_holding()
    _ = output_of("keep drive rota.txt")
    command = each("keep drive talks", "keep-member ann", "release rota.txt")
    check_all_or_nothing(command, reads: ["preview drive"])
  })
}

test "whatever fails, a bundle comes back after a keep that has ended" with scenarios {
  with_drive(() => {
    reach_holding()
    _ = output_of("keep-member ann --until {date_in(0)}")
    move_clock(24h * 31)
    apply_with_faults()
    expect run_command("apply drive").exit_code == 0
    expect contents_in("drive/talks") == Set.of(["by ann", "by bob"])
  })
}

test "an edit between the scan and the removal saves the whole bundle" with scenarios {
  with_drive(() => {
    reach_holding()
    move_clock(24h * 31)
    was_edited = at_each_point_before_first_save(() => {
      leave_file("Lost property/B2/talks/pitch.odp", "edited", 0)
    })

    if was_edited {
      expect files_in("drive/talks").values().sorted() == ["by bob", "edited"]
    }
  })
}

test "a file that's taken between the scan and its move or removal saves its bundle"
    with scenarios {
  with_drive(() => {
    _ = apply_after(0)
    deliver_all()
    is_held = each(false, true)
    if is_held { _ = apply_after(15) }
    move_clock(24h * 31)
    was_taken = at_each_point_before_first_save(() => {
      move_on_drive("{if is_held { "Lost property/B2/" } else { "" }}talks/pitch.odp", "ann/mine")
    })

    if not was_taken { return }
    expect files_in("drive/talks").values() == ["by bob"]
      and read_file("drive/ann/mine") == "by ann"
    plan = apply_after(90)
    expect not plan.contains("talks/") and not plan.contains("ann/mine")
  })
}

test "holding counts from the end of the run, and never from before its start" with scenarios {
  with_drive(() => {
    _ = apply_after(0)
    deliver_all()
    move_clock(24h * 15)
    jump = each(-10, 1)
    (_, has_jumped) = at_each_point_when(
      120,
      () => files_in("drive/Lost property").size == 1,
      () => { move_clock(24h * jump) },
    )

    if not has_jumped { return }
    if jump < 0 { move_clock(24h * -jump) }  // The clock is put right.
    expect apply_after(30).contains("bob has 1 more day")
    expect apply_after(1).starts_with("Remove for good:")
  })
}

test "two commands at once act as if one ran after the other" with scenarios {
  with_drive(() => {
    reach_holding()
    move_clock(24h * 31)
    (first, second) = each(
      ("apply drive", "claim B2"),
      ("claim B2", "apply drive"),
      ("apply drive", "keep drive talks"),
      ("keep drive talks", "keep-member ann"),
      ("apply drive", "apply drive"),
      ("preview drive", "apply drive"),
      ("bounced N3", "away bob 2020-01-01 2099-01-01"),
    )
    check_concurrent(first, second)
  })
}

test "a held bundle isn't removed while its folder can't be read" with scenarios {
  with_drive(() => {
    reach_holding()
    leave_file("talks/pitch v3.odp", "new", 0)
    set_mode("talks", 0)
    move_clock(24h * 31)
    _ = run_command("apply drive")

    set_mode("talks", 0o755)
    _ = apply_after(0)
    expect files_in("drive/talks").values().sorted() == ["by ann", "by bob", "new"]
  })
}

test "whichever folder hides an edit, at any stage, its project is left whole" with scenarios {
  set_time_limit(120s)
  with_drive(() => {
    root = each("work/site", "work/site.app")
    for path in [".git/HEAD", "README", "src/old"] { leave_file("{root}/{path}", path, 200) }
    for days in [0, 15][..each(0..=2)] {
      _ = apply_after(days)
      deliver_all()
    }

    hidden = each(Text("work"), Text(root), "{root}/.git", "{root}/src", "{root}/new/deep")
    leave_file("{if hidden == "work" { root } else { hidden[..] }}/fresh", "fresh", 0)
    set_mode(hidden, each(0, 0o300, 0o400))
    for _ in 0..3 {
      move_clock(24h * 31)
      _ = run_command("apply drive")
      deliver_all()
    }

    set_mode(hidden, 0o755)
    _ = apply_after(0)
    expect contents_in("drive/work") == Set.of([".git/HEAD", "README", "src/old", "fresh"])
  })
}
