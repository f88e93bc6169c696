import system { FileTime }
import ./owners { Recipient }
import ./samples { day, stamp_on }

fn seen(path: Str, modified: Int = -100, held_in: Int? = none) -> Sighting {
  Sighting { file: File { path, stamp: stamp_on(modified) }, held_in }
}

fn held(path: Str, modified: Int = -100) -> Sighting { seen(path, modified, held_in: 1) }

fn facts_on(today: Int, take sightings: List<Sighting>, rows: Str = "") -> Facts {
  uploads = Uploads.parse("path,member,date\n{rows}") catch _ { panic("the rows are valid") }
  Facts {
    sightings,
    projects: Projects.find([]),
    skipped_folders: [],
    uploads,
    policy: Policy {},
    today: day(today),
  }
}

fn Plan.verdicts(self) -> List<Verdict> { @steps.map(step => step.verdict) }

fn Plan.opened_paths(self) -> List<List<Text>> {
  @opened.map(bundle => bundle.files.map(file => file.path))
}

// The files a and b are in B1, whose notice was delivered on day 0, and have been held since
// day 15.
fn holding_ledger(rows: Str = "") -> Ledger {
  var ledger = Ledger {}
  _ = review(edit ledger, facts_on(0, [seen("a"), seen("b")], rows))
  ledger.issue_notices(day(0))
  _ = ledger.record_delivery(1, day(0))
  ledger.bundles[0].held_on = day(15)
  ledger
}

test "a group goes on notice only when all of it has been idle for the whole period" {
  var ledger = Ledger {}
  files = [seen("a", -91), seen("b", -90), seen("c", -200), seen("c v2", -1), seen("d", -300)]
  expect review(edit ledger, facts_on(0, files, "d,ann,{day(-90)}")).opened_paths() == [["a"]]
}

test "a file from the far future waits, and one from the far past doesn't" {
  var ledger = Ledger {}
  files = [("future", Int.max_value()), ("past", Int.min_value())].map(((path, seconds)) => {
    Sighting {
      file: File { path, stamp: Stamp { size: 0, modified: FileTime.from_seconds(seconds) } },
    }
  })

  expect review(edit ledger, facts_on(0, files)).opened_paths() == [["past"]]
}

test "an untouched bundle is removed, whatever happens to unrelated files" {
  var ledger = holding_ledger()
  plan = review(edit ledger, facts_on(46, [held("a"), held("b"), seen("c", 45), seen("x/a", 45)]))
  expect plan.verdicts() == [:remove] and ledger.bundles[0].is_being_removed
}

test "any kind of edit returns the whole bundle" {
  var ledger = holding_ledger()
  facts = each(
    facts_on(46, [held("a"), held("b", 20)]),
    facts_on(46, [held("a"), held("b", -500)]),
    facts_on(46, [held("a")]),
    facts_on(46, [held("a"), seen("b")]),
    facts_on(46, [held("a"), seen("elsewhere/renamed")]),
    facts_on(46, [held("a"), held("b"), seen("b", 20)]),
    facts_on(46, [held("a"), held("b"), seen("b v2", -500)]),
    facts_on(46, [held("a"), held("b"), held("b copy", 20)]),
    facts_on(46, [held("a"), held("b")], "b,ann,{day(-5)}"),
  )
  plan = review(edit ledger, facts)
  expect plan.verdicts() == [:return_to_use(:edited)]
  expect ledger.bundles.is_empty()
}

test "however bundles divide a package, they only go on if one has all of it" {
  numbers = [each(1..=3), each(1..=3), each(1..=3)]
  paths = ["x.app/a/1", "x.app/b/2", "x.app/3"]
  var ledger = Ledger { bundle_count: 3 }
  for number in Set.of(numbers) {
    owned =
      [0, 1, 2].filter(at => numbers[at] == number).map(at => (Recipient.front_desk, paths[at]))
    ledger.bundles.push(samples.new_bundle(number, owned))
  }

  verdicts = review(edit ledger, facts_on(1, paths.map(path => seen(path)))).verdicts()
  expect verdicts.all(verdict => (verdict == :return_to_use(:edited)) == (verdicts.size > 1))
}

test "after a claim, the idle period starts again" {
  var ledger = holding_ledger()
  _ = ledger.record_claim("a", day(46))
  expect review(edit ledger, facts_on(46, [held("a"), held("b")])).verdicts()
    == [:return_to_use(:claimed)]
  expect review(edit ledger, facts_on(136, [seen("a"), seen("b")])).opened.is_empty()
  expect review(edit ledger, facts_on(137, [seen("a"), seen("b")])).opened_paths() == [["a", "b"]]
}

test "a match needs both the size and the exact time" {
  var ledger = holding_ledger()
  _ = ledger.record_claim("B1", day(20))
  same = stamp_on(-100)
  others = [
    File { path: "same/c", stamp: same },
    File { path: "larger/c", stamp: Stamp { ..same, size: same.size + 1 } },
    File {
      path: "later/c",
      stamp: Stamp { ..same, modified: FileTime.from_seconds(same.modified.seconds, 1) },
    },
  ].map(file => Sighting { file })

  expect review(edit ledger, facts_on(20, others + [held("a"), held("b")])).opened_paths()
    == [["larger/c"], ["later/c"]]
}

test "a match has no effect on a bundle that's on notice or in holding" {
  var ledger = Ledger {}
  _ = review(edit ledger, facts_on(0, [seen("a"), seen("x/twin")]))
  ledger.issue_notices(day(0))
  _ = ledger.record_delivery(1, day(0))
  _ = ledger.record_claim("x/twin", day(15))
  expect review(edit ledger, facts_on(15, [seen("a"), seen("x/twin")])).verdicts()
    == [:hold, :return_to_use(:claimed)]
  expect review(edit ledger, facts_on(16, [seen("a"), seen("x/twin")])).verdicts() == [:hold]

  ledger.bundles[0].held_on = day(16)
  expect review(edit ledger, facts_on(47, [held("a"), seen("x/twin")])).verdicts() == [:remove]
}

test "another file at the path that returned is spared, but only there" {
  var ledger = holding_ledger()
  _ = ledger.record_claim("B1", day(20))
  _ = review(edit ledger, facts_on(20, [held("a"), held("b"), seen("a", -500)]))
  expect review(edit ledger, facts_on(109, [seen("a", -500)])).opened.is_empty()
  expect review(edit ledger, facts_on(110, [seen("x/a", -500)])).opened_paths() == [["x/a"]]
}

test "a return is forgotten once its idle period is over" {
  var ledger = holding_ledger()
  for today in [20, 111] { _ = review(edit ledger, facts_on(today, [])) }
  expect ledger.returned_on.is_empty() and ledger.stamp_returned_on.is_empty()
}

test "an owner who turns up late gets a notice, and the others keep their time" {
  both_anns = "a,ann,{day(-100)}\nb,ann,{day(-100)}\n"
  var ledger = holding_ledger(both_anns)
  plan = review(edit ledger, facts_on(46, [held("a"), held("b")], "{both_anns}b,bob,{day(-99)}"))
  expect plan.verdicts()
    == [:wait([bundles.Wait { recipient: :member("bob"), delay: :undelivered }])]
}

test "an owner who gains a file is told again" {
  var ledger = holding_ledger("a,ann,{day(-100)}")
  plan = review(
    edit ledger,
    facts_on(46, [held("a"), held("b")], "a,ann,{day(-100)}\nb,ann,{day(-100)}"),
  )
  expect plan.verdicts()
    == [:wait([bundles.Wait { recipient: :member("ann"), delay: :undelivered }])]
}

test "a shorter policy doesn't shorten what was promised" {
  var ledger = holding_ledger()
  policy = Policy { idle_days: 1, notice_days: 1, holding_days: 1 }
  facts = Facts { ..facts_on(45, [held("a"), held("b")]), policy }
  expect review(edit ledger, facts).verdicts() is [:wait(_)]
}

test "a removal that was cut short goes on with what's left" {
  var ledger = holding_ledger()
  _ = review(edit ledger, facts_on(46, [held("a"), held("b")]))
  expect review(edit ledger, facts_on(47, [held("b")])).verdicts() == [:remove]
  expect review(edit ledger, facts_on(48, [])).steps.is_empty() and ledger.bundles.is_empty()
}

test "a removal that was cut short ends if a missing file has turned up" {
  var ledger = holding_ledger()
  _ = review(edit ledger, facts_on(46, [held("a"), held("b")]))
  left = each(List<Sighting>(), [held("b")])
  rescued = each(seen("a"), seen("a", -500), seen("elsewhere/renamed"))
  plan = review(edit ledger, facts_on(47, left + [rescued]))
  expect plan.verdicts() == [:return_to_use(:edited)] and plan.opened.is_empty()
}

test "a file in holding that the ledger doesn't know goes back to use" {
  var ledger = Ledger {}
  plan = review(edit ledger, facts_on(0, [held("a")]))
  expect plan.strays == [held("a")] and plan.opened.is_empty()
}

test "a kept file and those grouped with it stay off notice, through the keep's last day" {
  var ledger = Ledger {}
  ledger.keeps[each(keeps.Subject.path("x/a"), :member("ann"))] = :through(day(5))
  files = [seen("x/a"), seen("x/a v2", -200), seen("x/b", -300)]
  rows = "x/a,ann,{day(-100)}\nx/a v2,bob,{day(-100)}"
  expect review(edit ledger, facts_on(5, files, rows)).opened_paths() == [["x/b"]]
  expect review(edit ledger, facts_on(6, files, rows)).opened_paths() == [["x/a", "x/a v2"]]
  expect ledger.keeps.is_empty()
}

test "a bundle with a covered file returns whole, even if the keep has ended by then" {
  var ledger = holding_ledger()
  subject = each(keeps.Subject.path("b"), :member("ann"))
  ledger.keeps[subject] = each(keeps.Term.for_good, :through(day(20)))
  rows = "b,ann,{day(-100)}"
  plan = review(edit ledger, facts_on(46, [held("a"), held("b")], rows))
  expect plan.verdicts() == [:return_to_use(:kept)] and ledger.bundles.is_empty()

  ledger.keeps.clear()
  expect review(edit ledger, facts_on(136, [seen("a"), seen("b")], rows)).opened.is_empty()
  expect review(edit ledger, facts_on(137, [seen("a"), seen("b")], rows)).opened.size == 1
}

test "a bundle returns if a kept file is grouped with it, and not for any other" {
  var ledger = holding_ledger()
  (path, verdict) = each(("b v2", Verdict.return_to_use(:edited)), ("c", :remove))
  ledger.keeps[:path(path)] = :for_good
  expect review(edit ledger, facts_on(46, [held("a"), held("b"), seen(path, -500)])).verdicts()
    == [verdict]
}
