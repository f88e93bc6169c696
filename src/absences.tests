fn march(day: Int) -> Date { Date.of(2027, 3, day) else panic("that's a day in March") }
fn away(from: Int, until: Int) -> Absence { Absence { from: march(from), until: march(until) } }

test "only whole days count" {
  expect days_left(3, [], march(10), march(each(1, 10, 11))) == 3
  expect days_left(3, [], march(10), march(13)) == 1
  expect days_left(3, [], march(10), march(each(14, 31))) == 0
}

test "a day away is left out once, however many absences cover it" {
  absences = [away(14, 16), away(1, 11), away(15, 15)]
  expect days_left(10, absences, march(10), march(20)) == 5
}

test "coming back withdraws only the days that are still to come" {
  var absences = Absences {}
  for absence in [away(1, 2), away(8, 20), away(25, 30)] { absences.add("ann", absence) }
  absences.add("bob", away(8, 20))
  absences.end("ann", march(10))

  expect absences.of(:member("ann")) == [away(1, 2), away(8, 10)]
  expect absences.of(:member("bob")) == [away(8, 20)]
  expect absences.of(each(Recipient.front_desk, :member("cy"))).is_empty()
}
