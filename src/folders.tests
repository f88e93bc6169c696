// A folder that's made again for a returning file is as private as the old one was.
import server/scenarios { main_host, move_clock, read_file, remove_file, run_command }
import ./older_ledgers { forget_held_folders }
import ./pauses { at_each_point, at_each_point_when }
import ./people { Person, Rights, act_as, anns, give_to, rights_of, set_rights, teams }
import ./scene {
  apply_after, apply_with_faults, delete, deliver_all, files_in, leave_file, make_on_drive,
  output_of, paths_on_drive, reach_holding, run_on, with_files,
}

test "a private folder that was deleted comes back private, and its owner's" with scenarios {
  with_files(["ann/tax.pdf"], () => {
    set_rights("ann", anns)
    reach_holding()
    delete("ann")
    _ = output_of("claim B1")
    _ = apply_after(0)
    expect paths_on_drive() == ["ann/tax.pdf"] and rights_of("ann") == anns
  })
}

// The bits of the mode that apply to someone. `groups` has a bit for each Person's group.
fn Rights.given_to(self, person: Person, groups: Int) -> Int {
  is_in_group = Person.all.any(other => other.group == @group and ((groups >> Int(other)) & 1) == 1)
  digit = if person.user == @user { 64 } else if is_in_group { 8 } else { 1 }
  @mode / digit % 8
}

// Tries everybody but the runner, in every set of groups.
fn Rights.lets_in_more_than(self, earlier: Rights, runner: Person) -> Bool {
  for person in Person.all {
    for groups in 0..16 {
      gained = @given_to(person, groups) & ~earlier.given_to(person, groups)
      if person != runner and gained != 0 { return true }
    }
  }

  false
}

fn warns_of(stderr: Str, folder: Str) -> Bool {
  stderr.lines().any(line => line.contains(" {folder} ") and line.contains("check who may use"))
}

data Sample { owner: Person, group_of: Person, mode: Mode }

// `needed` is what the runner has to have in a folder of their own, or nothing would be held.
fn Sample.rights(self, runner: Person, needed: Int) -> Rights {
  mode = if @owner == runner { @mode | needed } else { @mode }
  Rights { user: @owner.user, group: @group_of.group, mode }
}

test "any folder comes back as it was, or else as open as it can be, with a warning" (
  outer: Sample,
  inner: Sample,
  is_root: Bool,
  is_outer_deleted: Bool,
) with scenarios {
  paths: List<Text> = ["top/a.app/x/1", "top/a.app/y/2"]
  with_files(paths.map(path => path[..]), () => {
    runner = if is_root { Person.root } else { Person.desk }
    folders = [
      ("top/a.app", outer.rights(runner, if is_outer_deleted { 0o500 } else { 0o700 })),
      ("top/a.app/x", inner.rights(runner, 0o700)),
      ("top/a.app/y", inner.rights(runner, 0o700)),
    ]

    for (folder, rights) in folders { set_rights(folder, rights) }
    give_to(runner.user, "")
    act_as(runner)
    reach_holding()

    act_as(:root)
    altered = Rights { ..anns, user: outer.owner.user }
    set_rights("top/a.app", altered)
    for (folder, _) in folders[1..] { delete(folder) }
    if is_outer_deleted { delete("top") }
    act_as(runner)
    _ = output_of("claim B1")
    outcome = run_command("apply drive")
    expect outcome.exit_code == 0 and paths_on_drive() == paths

    for (folder, earlier) in folders {
      rights = rights_of(folder) else panic("the files are back")
      is_settable = is_root or (earlier.user, earlier.group) == (runner.user, runner.group)
      if folder == "top/a.app" and not is_outer_deleted {
        expect rights == altered and not warns_of(outcome.stderr, folder)
      } else if is_settable {
        expect rights == earlier and not warns_of(outcome.stderr, folder)
      } else {
        expect warns_of(outcome.stderr, folder) and not rights.lets_in_more_than(earlier, runner)
        expect (rights.mode & 0o1000) == (earlier.mode & 0o1000)
        for bit in [0o1, 0o2, 0o4, 0o10, 0o20, 0o40] {
          wider = Rights { ..rights, mode: rights.mode | bit }
          expect wider == rights or wider.lets_in_more_than(earlier, runner)
        }
      }
    }
  })
}

// Ann's file is in holding and claimed, and both of its folders have been deleted.
fn with_deleted_folders(story: fn()) {
  with_files(["ann/tax/2020.pdf"], () => {
    set_rights("ann", teams)
    set_rights("ann/tax", anns)
    reach_holding()
    delete("ann")
    _ = output_of("claim B1")
    story()
  })
}

fn expect_nobody_let_in() {
  for (folder, earlier) in [("ann", teams), ("ann/tax", anns)] {
    if rights_of(folder) is some(rights) { expect not rights.lets_in_more_than(earlier, :root) }
  }
}

test "at no point of a run does a folder let in somebody new" with scenarios {
  with_deleted_folders(() => { _ = at_each_point(300, _ => expect_nobody_let_in()) })
}

test "whatever fails, nobody new is let in, and the folders come back or are warned of"
    with scenarios {
  with_deleted_folders(() => {
    stderr = simulate(() => run_command("apply drive")).stderr
    expect_nobody_let_in()

    expect run_command("apply drive").exit_code == 0
    expect paths_on_drive().has("ann/tax/2020.pdf")
    expect rights_of("ann") == teams or warns_of(stderr, "ann")
    expect rights_of("ann/tax") == anns or warns_of(stderr, "ann/tax")
    expect_nobody_let_in()
  })
}

test "folders that aren't known come back private to the runner, with a warning" with scenarios {
  with_deleted_folders(() => {
    if each(true, false) { remove_file("office/ledger.json") } else { forget_held_folders() }

    outcome = run_command("apply drive")
    expect outcome.exit_code == 0 and paths_on_drive() == ["ann/tax/2020.pdf"]
    for folder in ["ann", "ann/tax"] {
      expect rights_of(folder) == Rights { user: 0, group: 0, mode: 0o700 }
      expect warns_of(outcome.stderr, folder)
    }
  })
}

test "a folder is remembered until its file is back, and no longer" with scenarios {
  with_deleted_folders(() => {
    // The runner can't put anything in this folder of their own.
    make_on_drive("ann")
    set_rights("ann", Rights { user: 0, group: 0, mode: 0o500 })
    main_host().edit_disk(disk => { disk.ignores_modes = false })
    for _ in 0..2 { expect run_command("apply drive").exit_code == 1 }
    act_as(:root)
    delete("ann")
    _ = apply_after(0)
    expect rights_of("ann") == teams and rights_of("ann/tax") == anns

    _ = apply_after(0)
    expect read_file("office/ledger.json") is some(ledger) and not ledger.contains("\"ann/tax\"")
  })
}

test "whatever fails on the way to holding, the folder is remembered" with scenarios {
  with_files(["ann/tax.pdf"], () => {
    _ = apply_after(0)
    deliver_all()
    set_rights("ann", anns)
    move_clock(24h * 15)
    apply_with_faults()
    if files_in("drive/ann").is_empty() { delete("ann") }

    _ = output_of("claim B1")
    expect run_command("apply drive").exit_code == 0 and rights_of("ann") == anns
  })
}

test "a folder that's closed while earlier bundles are being held comes back closed"
    with scenarios {
  with_files(["a/first", "z/last"], () => {
    _ = apply_after(0)
    deliver_all()
    move_clock(24h * 15)
    (_, was_closed) = at_each_point_when(
      120,
      () => not files_in("drive/a").is_empty(),
      () => { set_rights("z", anns) },
    )

    if not was_closed { return }
    delete("z")
    _ = output_of("claim B2")
    _ = apply_after(0)
    expect rights_of("z") == anns
  })
}

test "a folder that's made for two bundles lets in nobody whom either knew it to keep out" (
  first: Sample,
  second: Sample,
) with scenarios {
  with_files(["x/old"], () => {
    views = [first.rights(:root, 0), second.rights(:root, 0)]
    set_rights("x", views[0])
    reach_holding()
    leave_file("x/other", "", 300)
    set_rights("x", views[1])
    reach_holding()

    delete("x")
    for label in ["B1", "B2"] { _ = output_of("claim {label}") }
    outcome = run_command("apply drive")
    expect outcome.exit_code == 0 and paths_on_drive() == ["x/old", "x/other"]
    rights = rights_of("x") else panic("the files are back")
    expect views.all(view => not rights.lets_in_more_than(view, :root))
    expect warns_of(outcome.stderr, "x") == (views[0] != views[1])
    if first.owner == second.owner { expect rights.user == first.owner.user }
  })
}

test "a folder that's made during the run is used as it is, unless it's another member's"
    with scenarios {
  set_time_limit(120s)
  with_deleted_folders(() => {
    made = Rights { user: each(1001, 1002), group: 2002, mode: 0o755 }
    (outcome, was_made) = at_each_point_when(
      150,
      () => rights_of("ann") is none,
      () => {
        make_on_drive("ann")
        set_rights("ann", made)
      },
    )

    expect outcome.exit_code == 0
    expect rights_of("ann") == if was_made { made } else { teams }
    if was_made and made.user != teams.user {
      expect outcome.stderr
        == "lost-property: ann is taken, so the held files go to ann (returned)\n"
      expect rights_of("ann (returned)") == teams and rights_of("ann (returned)/tax") == anns
      expect paths_on_drive() == ["ann (returned)/tax/2020.pdf"]
    } else {
      expect outcome.stderr == "" and rights_of("ann/tax") == anns
    }
  })
}

test "a stray's missing folder is warned of, and the run succeeds" with scenarios {
  outcome = run_on(["Lost property/B9/ann/tax.pdf"], "apply drive")
  expect outcome.exit_code == 0 and warns_of(outcome.stderr, "ann")
  expect outcome.stdout == "Return to use:\n  ann/tax.pdf: in holding, but in no bundle\n"
}
