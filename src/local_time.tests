import ./helpers/plans { plan_for }

fn start_in(district: District, day: Str) -> Text {
  plan = plan_for("Water", day: day, district: district)
  "{start_of(plan.details)}"
}

test "half past six in the evening is by the venue's own clocks" {
  expect start_in(:maipu, "2027-03-10").starts_with("2027-03-10T21:30")
  expect start_in(:maipu, "2027-07-10").starts_with("2027-07-10T22:30")
  expect start_in(each(:natales, :coyhaique), "2027-07-10").starts_with("2027-07-10T21:30")
  expect start_in(:isla_de_pascua, "2027-07-10").starts_with("2027-07-11T00:30")
}

test "a session can run past the last day that there is" {
  late = time.TimeOfDay.of(23, 30, 0) else never
  hours = hours_of(plan_for("Water", at: "23:30", day: "9999-12-31").details)
  expect hours.starts_at == late and (hours.ends_at.hour, hours.ends_at.minute) == (1, 30)
}

// Pages and mail give the day that was posted, beside the real start.
test "the clocks never skip a start into the next day" {
  clocks = clocks_in(each(:maipu, :isla_de_pascua, :coyhaique, :punta_arenas))
  var after = start_of(plan_for("Water", day: "2027-01-01").details)
  for _ in 0..200 {
    after = clocks.next_change(after) else break
    (last, next) = (clocks.to_local(after - 1ms), clocks.to_local(after))
    expect next.date == last.date or (last.time.hour, next.time.hour) == (23, 1)
  }
}
