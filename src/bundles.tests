import ./samples { day }

fn share_of(name: owners.Member, delivered: Int?) -> Share {
  delivery = delivered.map(n => Delivery { notice: 1, day: day(n) })
  Share { recipient: :member(name), paths: ["a"], notices: [1], delivery }
}

fn bundle_of(shares: Shares, held: Int? = none) -> Bundle {
  held_on = held.map(n => day(n))
  Bundle { ..samples.new_bundle(1, [(:front_desk, "a")]), shares, held_on }
}

fn ann_away(from: Int, until: Int) -> Absences {
  var absences = Absences {}
  absences.add("ann", Absence { from: day(from), until: day(until) })
  absences
}

fn waits_for(name: owners.Member, delay: Delay) -> Verdict {
  :wait([Wait { recipient: :member(name), delay }])
}

test "notice runs from the last delivery" {
  bundle = bundle_of([share_of("ann", 0), share_of("bob", 10)])
  expect bundle.verdict(false, Absences {}, day(24)) == waits_for("bob", :days_left(1))
  expect bundle.verdict(false, Absences {}, day(25)) == :hold
}

test "a notice that isn't delivered never runs out" {
  bundle = bundle_of([share_of("ann", 0), share_of("bob", none)], held: each(none, some(15)))
  expect bundle.verdict(false, Absences {}, day(9000)) == waits_for("bob", :undelivered)
}

test "a run that comes years late still gives the whole holding period" {
  expect bundle_of([share_of("ann", 0)]).verdict(false, Absences {}, day(900)) == :hold

  held = bundle_of([share_of("ann", 0)], held: 900)
  expect held.verdict(false, Absences {}, day(930)) == waits_for("ann", :days_left(1))
  expect held.verdict(false, Absences {}, day(931)) == :remove
}

test "a notice that's delivered during holding gets both periods" {
  held = bundle_of([share_of("ann", 40)], held: 15)
  expect held.verdict(false, Absences {}, day(84)) == waits_for("ann", :days_left(1))
  expect held.verdict(false, Absences {}, day(85)) == :remove
}

test "days away are made up, and nothing moves while an owner is away" {
  held = bundle_of([share_of("ann", 0)], held: 15)
  expect held.verdict(false, ann_away(20, 29), day(46)) == waits_for("ann", :days_left(10))
  expect held.verdict(false, ann_away(1, 14), day(46)) == waits_for("ann", :days_left(13))
  expect held.verdict(false, ann_away(100, 100), day(100)) == waits_for("ann", :away)
  expect held.verdict(false, ann_away(101, 200), day(100)) == :remove
}

test "a claim or an edit wins even when removal is overdue" {
  held = bundle_of([share_of("ann", 0)], held: 15)
  claimed = Bundle { ..held, claimed_on: day(99) }
  expect held.verdict(true, Absences {}, day(99)) == :return_to_use(:edited)
  expect claimed.verdict(false, Absences {}, day(99)) == :return_to_use(:claimed)
}

test "a keep wins when removal is overdue, yields to a claim and outranks an edit" {
  kept = Bundle { ..bundle_of([share_of("ann", 0)], held: each(none, some(15))), is_kept: true }
  claimed = Bundle { ..kept, claimed_on: day(99) }
  is_edited = each(false, true)
  expect kept.verdict(is_edited, Absences {}, day(99)) == :return_to_use(:kept)
  expect claimed.verdict(is_edited, Absences {}, day(99)) == :return_to_use(:claimed)
}
