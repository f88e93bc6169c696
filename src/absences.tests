import server/scenarios
import ./scene { apply_after, date_in, output_of, reach_holding, with_drive }

fn march(day: Int) -> Date { Date.of(2027, 3, day) else panic("that's a day in March") }
fn away(from: Int, until: Int) -> Absence { Absence { from: march(from), until: march(until) } }

test "only whole days count" {
  expect days_left(3, [], march(10), march(each(1, 10, 11))) == 3
  expect days_left(3, [], march(10), march(13)) == 1
  expect days_left(3, [], march(10), march(each(14, 31))) == 0
}

test "a day away is left out once, however many absences cover it" {
  absences = [away(14, 16), away(1, 11), away(15, 15)]
  expect days_left(10, absences, march(10), march(20)) == 5
}

test "coming back withdraws only the days that are still to come" {
  var absences = Absences {}
  for absence in [away(1, 2), away(8, 20), away(25, 30)] { absences.add("ann", absence) }
  absences.add("bob", away(8, 20))
  absences.end("ann", march(10))

  expect absences.of(:member("ann")) == [away(1, 2), away(8, 10)]
  expect absences.of(:member("bob")) == [away(8, 20)]
  expect absences.of(each(Recipient.front_desk, :member("cy"))).is_empty()
}

test "an absence stops the clock until the member is back" with scenarios {
  with_drive(() => {
    reach_holding()
    expect output_of("away ANN {date_in(1)} 9999-12-31")
      == "ann is away from {date_in(1)} through 9999-12-31.\n"
    expect apply_after(100).contains("B2 (2 files; bob, ann), in holding: ann is away\n")

    _ = output_of("back Ann")
    expect apply_after(30).contains("ann has 1 more day")
    expect apply_after(1).starts_with("Remove for good:\n  B2")
  })
}

test "an absence that's still to come can be withdrawn" with scenarios {
  with_drive(() => {
    expect output_of("away ANN 2099-01-01 2099-02-01")
      == "ann is away from 2099-01-01 through 2099-02-01.\n"
    expect output_of("back Ann") == "ann is no longer away on any day after today.\n"
  })
}
