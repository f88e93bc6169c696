import file_details
import io
import server/scenarios {
  CommandResult, main_host, move_clock, remove_file, run_command, write_file,
}
import ./main
import ./older_ledgers { ledger_from_before_keeps }
import ./samples { day, stamp_on }
import ./scene {
  apply_after, date_in, deliver_all, expect_refusal, files_in, leave_file, make_on_drive,
  move_on_drive, output_of, paths_on_drive, reach_holding, with_drive,
}

fn is_covered_by(subject: Subject, path: Str, rows: Str = "") -> Bool {
  uploads = Uploads.parse("path,member,date\n{rows}") catch _ { panic("the rows are valid") }
  keeps: Keeps = Map.of_pairs([(subject, Term.for_good)])
  has_covered_file([File { path, stamp: stamp_on(0) }], keeps, uploads)
}

expect path_named(each("a/b", "a/b/", "/a/b", "./a/b/")) == "a/b"

test "a path covers that file, or all that's below that folder" {
  expect is_covered_by(:path("House"), each("House", "House/a", "House/b/c"))
  expect not is_covered_by(:path("House"), each("Housework/a", "House.txt", "house/a", "a/House/b"))
}

test "a path covers a file however their accents are spelled" {
  spellings = ["caf\u{e9}", "cafe\u{301}"]
  expect is_covered_by(:path(path_named(spellings[each(0, 1)])), "{spellings[each(0, 1)]}/menu")
}

test "a member's keep covers just the paths that they uploaded" {
  rows = "a,Ann,{day(0)}\nboth,Bob,{day(0)}\nboth,ANN,{day(0)}\nb,Bob,{day(0)}\n"
  expect is_covered_by(:member("ann"), each("a", "both"), rows)
  expect not is_covered_by(:member("ann"), each("b", "ann", "ann/c", "a/c"), rows)
}

test "a keep is in force through its last day" {
  expect Term.through(day(5)).is_in_force(day(each(0, 5)))
  expect not Term.through(day(5)).is_in_force(day(6))
  expect Term.for_good.is_in_force(day(1_000_000))
}

test "paths are listed before members, and each in byte order" {
  subjects: List<Subject> = [
    :member("bob"),
    :path("z"),
    :path("a/b"),
    :member("ann"),
    :path("a b"),
    :path("Z"),
  ]
  keeps: Keeps = Map.of(subjects, subject => (subject, Term.for_good))
  expect tally(keeps, [], Uploads.empty()).map(kept => kept.subject.title())
    == ["Z", "a b", "a/b", "z", "the files of ann", "the files of bob"]
}

// The rest run the commands that make and release keeps.

test "a kept folder stays off notice, with whatever arrives in it" with scenarios {
  with_drive(() => {
    expect output_of("keep drive {each("talks", "talks/", "/talks", "./talks")}")
      == "Kept talks for good.\n"
    for path in ["talks/old/memo", "talks2/memo"] { leave_file(path, "", 200) }
    plan = apply_after(500)
    expect not plan.contains("talks/") and plan.contains("talks2/memo")
    expect plan.contains("Kept:\n  talks (3 files): for good\nNotices to deliver")
  })
}

test "keeping a path again replaces its last day, and overlapping keeps stand alone"
    with scenarios {
  with_drive(() => {
    _ = output_of("keep drive talks{each("", " --until {date_in(0)}", " --until {date_in(50)}")}")
    expect output_of("keep drive talks --until {date_in(10)}")
      == "Kept talks through {date_in(10)}.\n"
    inner = each(5, 20)
    _ = output_of("keep drive talks/pitch.odp --until {date_in(inner)}")
    _ = output_of("away ann {date_in(0)} {date_in(30)}")

    expect not apply_after(max(inner, 10)).contains("pitch v2")
    expect apply_after(1).starts_with("Go on notice:\n  B2 (2 files; bob, ann)\n")
  })
}

test "what a keep covered needs a new notice and both periods, however late the next run is"
    with scenarios {
  with_drive(() => {
    _ = apply_after(0)
    deliver_all()
    if each(false, true) { _ = apply_after(15) }
    _ = output_of("keep drive {each("talks", "talks/pitch.odp")} --until {date_in(0)}")

    expect apply_after(400).starts_with("Return to use:\n  B2 (2 files; bob, ann): kept\n")
    expect files_in("drive/talks").size == 2
    expect not apply_after(90).contains("talks/")
    expect apply_after(1).starts_with("Go on notice:\n  B3 (2 files; bob, ann)\n")
    expect apply_after(100).contains("on notice: the notice to bob isn't delivered")
  })
}

test "a held file can be kept after its folder has gone, with or without the ledger"
    with scenarios {
  with_drive(() => {
    reach_holding()
    main_host().run_function(() => io.remove("drive/talks"))
    if each(false, true) { remove_file("office/ledger.json") }
    _ = output_of("keep drive {each("talks", "talks/pitch.odp")}")
    expect run_command("apply drive").exit_code == 0 and files_in("drive/talks").size == 2
    expect not apply_after(500).contains("pitch v2")
  })
}

test "a path can be kept however its accents are spelled, and if it's an empty folder"
    with scenarios {
  with_drive(() => {
    spellings = ["caf\u{e9}", "cafe\u{301}"]
    folder = "{spellings[each(0, 1)]}/{spellings[each(0, 1)]}"
    make_on_drive(folder)
    expect output_of("keep drive {spellings[each(0, 1)]}/{spellings[0]}")
      == "Kept caf\u{e9}/caf\u{e9} for good.\n"
    leave_file("{folder}/menu", "", 200)
    expect not apply_after(0).contains("menu")
  })
}

test "a path can be kept while the upload list is damaged" with scenarios {
  with_drive(() => {
    write_file("office/uploads.csv", "path,member\n")
    expect output_of("keep drive talks") == "Kept talks for good.\n"
  })
}

test "a path that's neither on the drive nor held can't be kept" with scenarios {
  with_drive(() => {
    reach_holding()
    main_host().run_function(() => file_details.make_symlink(".", "drive/link"))
    path = each(
      "talk",
      "Talks",
      "talks/pitch",
      "talks/.",
      "talks//pitch.odp",
      "rota.txt/a",
      "link",
      "link/rota.txt",
    )
    expect_refusal("keep drive {path}", "there's no file or folder {path} on the drive")
  })
}

test "the drive's top, what's above it and holding can't be kept" with scenarios {
  with_drive(() => {
    reach_holding()
    for path in ["", "/", ".", "./", "/."] {
      expect_refusal("keep drive '{path}'", "the top of the drive can't be kept")
    }

    for path in ["..", "../drive/talks", "talks/..", "talks/../rota.txt"] {
      expect_refusal("keep drive {path}", "{path} can't be kept, since it goes through ..")
    }

    for path in ["Lost property", "/Lost property/", "Lost property/B1/scan.png"] {
      expect_refusal(
        "keep drive '{path}'",
        "{path} can't be kept. Name a held file by its own path",
      )
    }
  })
}

test "a keep on another drive, or with a last day that has passed, is refused" with scenarios {
  with_drive(() => {
    _ = output_of(each("apply drive", "keep drive talks"))
    expect_refusal(
      "keep drive/talks pitch.odp",
      "this office looks after /here/drive, and not /here/drive/talks",
    )
    expect_refusal("keep drive talks --until {date_in(-1)}", "{date_in(-1)} has passed")
  })
}

test "a folder that can't be read can be kept, but not what may be in it" with scenarios {
  with_drive(() => {
    main_host().run_function(() => file_details.chmod("drive/talks", 0))
    outcome = run_command("keep drive talks/pitch.odp")
    expect outcome.exit_code == 1 and outcome.stderr.contains("couldn't look for talks/pitch.odp")
    expect output_of("keep drive talks") == "Kept talks for good.\n"
  })
}

test "the list has the keeps that are in force on its day, and counts held files" with scenarios {
  with_drive(() => {
    reach_holding()
    leave_file("Zoo/two\nlines", "", -1000)
    _ = output_of("keep drive talks/pitch.odp --until {date_in(1)}")
    for path in ["talks", "'Zoo/two\nlines'"] { _ = output_of("keep drive {path}") }

    expect output_of("preview drive --on {date_in(1)}") == """
      Return to use:
        B2 (2 files; bob, ann): kept
          talks/pitch v2.pdf
          talks/pitch.odp
      Wait:
        B1 (1 file; the front desk), in holding: the front desk has 30 more days
      Kept:
        Zoo/two\u{fffd}lines (1 file): for good
        talks (2 files): for good
        talks/pitch.odp (1 file): through {date_in(1)}

      """
    expect output_of("preview drive --on {date_in(2)}").ends_with("talks (2 files): for good\n")
  })
}

test "a keep doesn't follow a move, and is warned of once it covers no file" with scenarios {
  with_drive(() => {
    for path in ["talks", "scan.png"] { _ = output_of("keep drive {path}") }
    expect apply_after(0)
      == "Nothing is abandoned.\nKept:\n  scan.png (1 file): for good\n  talks (2 files): for good\n"

    move_on_drive("talks", "lectures")
    outcome = run_command(each("preview drive", "apply drive"))
    expect outcome.exit_code == 0
    expect outcome.stderr == "lost-property: the keep on talks covers no file\n"
    expect outcome.stdout.starts_with("Go on notice:\n  B1 (2 files; the front desk)\n")
    expect outcome.stdout.contains("  talks (0 files): for good\n")
  })
}

// Leaves Ann and Bob with what they had, and adds these rows to the upload list.
fn list_also(rows: [(Str, Str)]) {
  all_rows = [("talks/pitch.odp", "Ann"), ("talks/pitch v2.pdf", "Bob")] + rows
  lines = all_rows.map(((path, member)) => "{path},{member},{date_in(-500)}\n")
  write_file("office/uploads.csv", "path,member,date\n{lines.join("")}")
}

test "a member's keep covers what the upload list gives them at each run" with scenarios {
  with_drive(() => {
    expect output_of("keep-member ANN") == "Kept the files of ann for good.\n"
    expect apply_after(0).contains("Kept:\n  the files of ann (1 file): for good\n")
    deliver_all()
    expect apply_after(15).starts_with("Enter holding:\n  B1 (1 file; the front desk)\n")

    list_also([("scan.png", "Ann")])
    expect apply_after(31) == """
      Return to use:
        B1 (1 file; ann): kept
          scan.png
      Kept:
        the files of ann (2 files): for good

      """

    write_file("office/uploads.csv", "path,member,date\n")
    outcome = run_command("apply drive")
    expect outcome.stdout.starts_with("Go on notice:\n  B2 (2 files; the front desk)\n")
    expect outcome.stderr == "lost-property: the keep on the files of ann covers no file\n"
  })
}

test "a bundle that a member's keep has covered returns, even if the list changes again"
    with scenarios {
  with_drive(() => {
    reach_holding()
    is_seen_by_bounce = each(false, true)
    if not is_seen_by_bounce { list_also([("scan.png", "Ann")]) }
    _ = output_of("keep-member ann --until {date_in(3)}")
    if is_seen_by_bounce {
      list_also([("scan.png", "Ann")])
      _ = output_of("bounced N2")
    }

    list_also([])
    expect apply_after(400).starts_with("Return to use:\n  B1 (1 file; the front desk): kept\n")
  })
}

test "a file that's listed under a keep returns, even if no run comes before the keep ends"
    with scenarios {
  with_drive(() => {
    reach_holding()
    _ = output_of("keep-member ann --until {date_in(3)}")
    list_also([("scan.png", "Ann")])
    expect apply_after(400).starts_with("Return to use:\n  B1 (1 file; ann): kept\n")
  })
}

test "a member's keep doesn't cover a file that the list has taken from them" with scenarios {
  with_drive(() => {
    reach_holding()
    write_file("office/uploads.csv", "path,member,date\nrota.txt,Ann,{date_in(-500)}\n")
    _ = output_of("keep-member ann")
    expect not apply_after(0).contains("Return to use")
  })
}

test "a member's keep is refused for a stranger, or with a last day that has passed"
    with scenarios {
  with_drive(() => {
    expect_refusal("keep-member Anne", "the upload list doesn't have Anne")
    expect_refusal("keep-member ' '", "a member's name can't be blank")
    expect_refusal("keep-member ann --until {date_in(-1)}", "{date_in(-1)} has passed")
  })
}

test "a notice says what the desk can keep, and names no keep" with scenarios {
  with_drive(() => {
    list_also([("rota.txt", "Cyril")])
    for command in ["keep drive scan.png", "keep-member cyril"] { _ = output_of(command) }
    _ = apply_after(0)
    outbox = files_in("office/outbox")
    expect outbox.size == 2
    for _, text in outbox {
      expect text.contains("can also keep a folder, or all of your files, for longer")
      expect not text.contains("scan") and not text.contains("cyril")
    }
  })
}

test "released files may go on notice at once, unless another keep covers them" with scenarios {
  with_drive(() => {
    for command in ["keep drive talks", "keep-member ann"] { _ = output_of(command) }
    var releases = [
      ("release /talks/", "Released talks.\n"),
      ("release-member Ann", "Released the files of ann.\n"),
    ]
    if each(false, true) { releases.reverse() }
    for (command, reply) in releases {
      expect not apply_after(0).contains("pitch")
      expect output_of(command) == reply
    }

    plan = apply_after(0)
    expect plan.starts_with("Go on notice:\n  B2 (2 files; bob, ann)\n")
      and not plan.contains("Kept")
  })
}

test "a keep can be released once its folder or its member has gone" with scenarios {
  with_drive(() => {
    for command in ["keep drive talks", "keep-member ann"] { _ = output_of(command) }
    move_on_drive("talks", "lectures")
    write_file("office/uploads.csv", "path,member,date\n")
    for command in ["release talks", "release-member ann"] { _ = output_of(command) }
    expect not apply_after(0).contains("Kept")
  })
}

test "a release goes by the upload list as it is then" with scenarios {
  with_drive(() => {
    reach_holding()
    _ = output_of("keep-member ann")
    is_listed_in_time = each(false, true)
    if is_listed_in_time { list_also([("scan.png", "Ann")]) }
    _ = output_of("release-member ann")
    list_also([("scan.png", "Ann")])
    expect apply_after(31).contains("B1 (1 file; ann): kept") == is_listed_in_time
  })
}

test "what has no keep of its own in force can't be released" with scenarios {
  with_drive(() => {
    _ = output_of("keep drive talks")
    for command in ["keep drive scan.png", "keep-member bob"] {
      _ = output_of("{command} --until {date_in(0)}")
    }

    move_clock(24h)
    (command, title) = each(
      ("release talks/pitch.odp", "talks/pitch.odp"),
      ("release scan.png", "scan.png"),
      ("release-member talks", "the files of talks"),
      ("release-member ann", "the files of ann"),
      ("release-member bob", "the files of bob"),
    )
    expect_refusal(command, "can't release {title}, with no keep of its own in force")
  })
}

test "the house rules are kept for good, and Ann's files through their last day" with scenarios {
  scenarios.run(main.main, autostart: false, () => {
    write_file(
      "office/uploads.csv",
      """
        path,member,date
        ann/pitch.odp,Ann,2020-01-01
        ann/pitch v2.pdf,Bob,2020-01-01
        bob/tax.pdf,Bob,2020-01-01

        """,
    )
    for path, contents in Map.of_pairs([
      ("House/rules.pdf", "a"),
      ("House/wifi/code.txt", "bb"),
      ("Housework/list.txt", "ccc"),
      ("ann/pitch.odp", "dddd"),
      ("ann/pitch v2.pdf", "eeeee"),
      ("bob/tax.pdf", "ffffff"),
    ]) {
      write_file("drive/{path}", contents)
    }

    expect output_of("keep drive House/") == "Kept House for good.\n"
    expect output_of("keep-member Ann --until 2099-06-30")
      == "Kept the files of ann through 2099-06-30.\n"
    expect_refusal("keep drive Huose", "there's no file or folder Huose on the drive")
    expect output_of("preview drive --on 2099-06-30") == """
      Go on notice:
        B1 (1 file; the front desk)
          Housework/list.txt
        B2 (1 file; bob)
          bob/tax.pdf
      Kept:
        House (2 files): for good
        the files of ann (1 file): through 2099-06-30

      """
    expect output_of("preview drive --on 2099-07-01") == """
      Go on notice:
        B1 (1 file; the front desk)
          Housework/list.txt
        B2 (2 files; bob, ann)
          ann/pitch v2.pdf
          ann/pitch.odp
        B3 (1 file; bob)
          bob/tax.pdf
      Kept:
        House (2 files): for good

      """
  })
}

test "an older ledger's bundle returns after a keep that was released at once" with scenarios {
  scenarios.run(main.main, autostart: false, () => {
    write_file(
      "office/uploads.csv",
      "path,member,date\na/x.txt,Ann,2020-01-01\na/x v2.txt,Bob,2020-01-01\n",
    )
    write_file("office/ledger.json", ledger_from_before_keeps)
    write_file("drive/Lost property/B1/a/x.txt", "mine")
    write_file("drive/Lost property/B1/a/x v2.txt", "mine too")

    expect output_of("keep drive a/x.txt") == "Kept a/x.txt for good.\n"
    expect output_of("release a/x.txt") == "Released a/x.txt.\n"
    expect run_command("apply drive") == CommandResult {
      stdout: "Return to use:\n  B1 (2 files; bob, ann): kept\n    a/x v2.txt\n    a/x.txt\n",
      stderr: "lost-property: a had to be made again, and may not be as it was, "
        + "so check who may use it\n",
    }

    expect paths_on_drive() == ["a/x v2.txt", "a/x.txt"]
  })
}
