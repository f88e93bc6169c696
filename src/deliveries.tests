// Deliveries, which may be typed in after the day on which they happened, and bounces.
import time { Date }
import server/scenarios { move_clock, read_file, run_command, write_file }
import ./main
import ./older_ledgers {
  forget_when_it_was_saved, forget_when_notices_were_written, ledger_from_before_days,
  ledger_with_new_owner,
}
import ./scene {
  apply_after, date_in, deliver_all, expect_refusal, files_in, leave_file, output_of,
  paths_on_drive, reach_holding, refusal, with_drive,
}

fn deliver(label: Str, days_ago: Int) -> Text {
  output_of("delivered {label} --on {date_in(-days_ago)}")
}

fn expect_too_early(label: Str, day: Date, earliest: Date) {
  expect_refusal(
    "delivered {label} --on {day}",
    "{label} can't have been delivered on {day}, since it wasn't written before {earliest}",
  )
}

test "the clock runs from the day that's given, for members and the front desk alike"
    with scenarios {
  with_drive(() => {
    _ = apply_after(0)
    if each(false, true) { forget_when_notices_were_written() }
    _ = apply_after(7)
    for label in ["N1", "N2", "N3"] {
      expect deliver(label, 7)
        == "{label} was delivered on {date_in(-7)}, which starts the clock for 1 bundle.\n"
    }

    expect files_in("office/outbox").is_empty()
    expect apply_after(7) == """
      Wait:
        B1 (1 file; the front desk), on notice: the front desk has 1 more day
        B2 (2 files; bob, ann), on notice: bob has 1 more day; ann has 1 more day

      """
    _ = apply_after(1)
    expect files_in("drive/Lost property").size == 3
  })
}

test "an overdue bundle moves at the next apply, and still gets the whole holding period"
    with scenarios {
  with_drive(() => {
    _ = apply_after(0)
    move_clock(24h * 100)
    _ = deliver("N1", 100)
    expect paths_on_drive().has("scan.png")
    expect apply_after(0).starts_with("Enter holding:\n  B1")
    expect apply_after(30).contains("in holding: the front desk has 1 more day")
    expect apply_after(1).starts_with("Remove for good:\n  B1")
  })
}

test "a bundle in holding gets both periods from that day, without the days away" with scenarios {
  with_drive(() => {
    reach_holding()
    _ = output_of("bounced N3")
    move_clock(24h * 10)
    _ = output_of("away ann {date_in(-9)} {date_in(-5)}")
    _ = deliver("N4", 8)
    expect apply_after(39).contains("in holding: ann has 1 more day")
    expect apply_after(1).starts_with("Remove for good:\n  B2")
  })
}

test "a clock that's running keeps its day, whichever notice is typed in next" with scenarios {
  with_drive(() => {
    _ = apply_after(0)
    leave_file("x/memo", "", 100)
    _ = apply_after(2)
    move_clock(24h * 8)

    // N4 has taken the place of N1, which was handed over all the same.
    _ = deliver("N1", 5)
    expect deliver("N1", each(0, 10, 500)) == "No bundle was waiting for N1.\n"
    days_ago = each(0, 8)
    expect deliver("N4", days_ago)
      == "N4 was delivered on {date_in(-days_ago)}, which starts the clock for 1 bundle.\n"

    plan = apply_after(0)
    expect plan.contains("B1 (1 file; the front desk), on notice: the front desk has 10 more days")
    left = if days_ago == 0 { 14 } else { 7 }
    expect plan.contains("B3 (1 file; the front desk), on notice: the front desk has {left} more")
  })
}

test "a day after today is refused, whether or not a bundle is waiting" with scenarios {
  with_drive(() => {
    _ = apply_after(0)
    if each(false, true) { _ = output_of("delivered N1") }
    expect_refusal("delivered N1 --on {date_in(1)}", "{date_in(1)} is after today")
  })
}

test "a day before the notice was written is refused, whatever it was written for" with scenarios {
  with_drive(() => {
    _ = apply_after(0)
    if each(false, true) {
      for label in ["N1", "N2", "N3"] { _ = output_of("delivered {label}") }
    }

    _ = apply_after(15)
    move_clock(24h * 50)
    match each(0..3) {
      0 => _ = output_of("bounced N3")
      1 => leave_file("x/memo", "", 100)
      else => {
        uploads = read_file("office/uploads.csv") else panic("it was set up")
        write_file("office/uploads.csv", "{uploads}\nscan.png,Cyril,{date_in(-300)}\n")
      }
    }

    _ = apply_after(0)
    _ = apply_after(5)
    for days in [-6, -70, -365] { expect_too_early("N4", date_in(days), date_in(-5)) }
    expect deliver("N4", 5).starts_with("N4 was delivered on {date_in(-5)}")
  })
}

test "with no day for its last save, a notice can't have come before its bundles went on notice"
    with scenarios {
  with_drive(() => {
    _ = apply_after(0)
    leave_file("x/memo", "", 100)
    _ = apply_after(3)
    _ = apply_after(4)
    forget_when_notices_were_written()
    forget_when_it_was_saved()
    expect_too_early("N4", date_in(-5), date_in(-4))
    expect_too_early("N1", date_in(-8), date_in(-7))
    for (label, days_ago) in [("N1", 7), ("N4", 4)] {
      expect deliver(label, days_ago).ends_with("for 1 bundle.\n")
    }
  })
}

test "nor can it have come before a bundle that waits for it entered holding" with scenarios {
  with_drive(() => {
    reach_holding()
    _ = output_of("bounced N3")
    _ = apply_after(7)
    forget_when_notices_were_written()
    forget_when_it_was_saved()
    expect_too_early("N4", date_in(-8), date_in(-7))
    expect deliver("N4", 7).ends_with("for 1 bundle.\n")
  })
}

test "whatever saves an older ledger later, its notices stay dated by its last save before that"
    with scenarios {
  with_drive(() => {
    _ = apply_after(0)
    _ = apply_after(5)
    forget_when_notices_were_written()
    move_clock(24h * 3)
    _ = output_of(each("preview drive", "apply drive", "claim B1", "delivered N1", "bounced N2"))
    _ = apply_after(2)
    expect_too_early("N3", date_in(-6), date_in(-5))
    expect deliver("N3", 5).ends_with("for 1 bundle.\n")
  })
}

test "today is accepted even if a clock that ran ahead dated the notice" with scenarios {
  with_drive(() => {
    _ = apply_after(30)
    forget_when_it_was_saved()
    move_clock(24h * -30)
    expect deliver("N1", 0).ends_with("for 1 bundle.\n")
  })
}

test "the help describes the option" with scenarios {
  with_drive(() => {
    expect output_of(each("--help", "delivered --help")).contains("--on DATE")
  })
}

fn with_older_office(story: fn()) {
  scenarios.run(main.main, autostart: false, () => {
    rows = ["a/x.txt,Ann", "a/x v2.txt,Bob", "b/tax.pdf,Ann"].map(row => "{row},2020-01-01\n")
    write_file("office/uploads.csv", "path,member,date\n{rows.join("")}")
    write_file("office/ledger.json", ledger_from_before_days)
    story()
  })
}

test "an older ledger's notice is delivered on a day, and a bounce takes that back" with scenarios {
  with_older_office(() => {
    expect output_of("delivered N2 --on 2020-06-03")
      == "N2 was delivered on 2020-06-03, which starts the clock for 2 bundles.\n"
    expect output_of("delivered N2 --on 2020-06-05") == "No bundle was waiting for N2.\n"
    expect output_of("delivered N1") == "N1 is delivered, which starts the clock for 1 bundle.\n"
    expect output_of("bounced N2")
      == "N2 didn't arrive, so the outbox has a new notice for 2 bundles.\n"
  })
}

test "a mistake in the day or the notice leaves the notice to be recorded" with scenarios {
  with_older_office(() => {
    expect_refusal("delivered N1 --on 2099-01-01", "2099-01-01 is after today")
    expect_refusal("delivered N9 --on 2020-06-03", "there's no notice N9")
    outcome = run_command("delivered N1 --on 2020-06-31")
    expect outcome.exit_code == 2 and outcome.stdout == ""
    expect output_of("delivered N1 --on 2020-06-02")
      == "N1 was delivered on 2020-06-02, which starts the clock for 1 bundle.\n"
  })
}

test "an older ledger's notice to a new owner can't be delivered before its last save"
    with scenarios {
  with_older_office(() => {
    write_file("office/uploads.csv", "path,member,date\na/x.txt,Bob,2020-01-01\n")
    write_file("office/ledger.json", ledger_with_new_owner)
    for day in ["2020-06-26", "2020-08-14"] {
      expect_refusal(
        "delivered N2 --on {day}",
        "N2 can't have been delivered on {day}, since it wasn't written before 2020-08-15",
      )
    }

    expect output_of("delivered N2 --on 2020-08-15")
      == "N2 was delivered on 2020-08-15, which starts the clock for 1 bundle.\n"
  })
}

test "a notice that was never written can't be delivered" with scenarios {
  with_drive(() => {
    _ = apply_after(0)
    label = each("N4", "N0", "B1", "1")
    expect run_command("delivered {label}") == refusal("there's no notice {label}")
  })
}

test "a notice that bounces late stops a removal" with scenarios {
  with_drive(() => {
    reach_holding()
    expect output_of("bounced N3")
      == "N3 didn't arrive, so the outbox has a new notice for 1 bundle.\n"
    expect files_in("office/outbox").keys() == ["N4-for-ann.txt"]
    expect apply_after(500).contains("the notice to ann isn't delivered")

    deliver_all()
    expect apply_after(44).contains("ann has 1 more day")
    expect apply_after(1).starts_with("Remove for good:\n  B2")
  })
}

test "the notice that follows a bounce goes by the corrected upload list" with scenarios {
  with_drive(() => {
    _ = apply_after(0)
    write_file("office/uploads.csv", "path,member,date\ntalks/pitch.odp,Anna,{date_in(-200)}\n")
    _ = output_of("bounced N3")
    told = files_in("office/outbox").filter((_, text) => text.contains("pitch.odp"))
    expect told.map((_, text) => Text(text.cut('\n').0)) == ["To: anna"]
  })
}

test "a bounce stops the clock even if the upload list can't be read" with scenarios {
  with_drive(() => {
    reach_holding()
    write_file("office/uploads.csv", "path,member\n")
    expect output_of("bounced N3").contains("The upload list can't be read")
    expect files_in("office/outbox").keys() == ["N4-for-ann.txt"]
  })
}
