import ./helpers/plans { details_on }

fn start_in(district: District, day: Str) -> Text {
  "{start_of(Details { ..details_on(day), district })}"
}

test "half past six in the evening is by the venue's own clocks" {
  expect start_in(:maipu, "2027-03-10").starts_with("2027-03-10T21:30")
  expect start_in(:maipu, "2027-07-10").starts_with("2027-07-10T22:30")
  expect start_in(each(:natales, :coyhaique), "2027-07-10").starts_with("2027-07-10T21:30")
  expect start_in(:isla_de_pascua, "2027-07-10").starts_with("2027-07-11T00:30")
}

test "a session can run past the last day that there is" {
  late = time.TimeOfDay.of(23, 30, 0) else never
  hours = hours_of(Details { ..details_on("9999-12-31"), starts_at: late })
  expect hours.starts_at == late and (hours.ends_at.hour, hours.ends_at.minute) == (1, 30)
}

// Pages and mail give the day that was posted, beside the real start.
test "the clocks never skip a start into the next day" {
  clocks = clocks_in(each(:maipu, :isla_de_pascua, :coyhaique, :punta_arenas))
  var after = start_of(details_on("2027-01-01"))
  for _ in 0..200 {
    after = clocks.next_change(after) else break
    (last, next) = (clocks.to_local(after - 1ms), clocks.to_local(after))
    expect next.date == last.date or (last.time.hour, next.time.hour) == (23, 1)
  }
}
