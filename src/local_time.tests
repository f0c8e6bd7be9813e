import ./hosting { details_on }

fn start_in(district: District, day: Str) -> Text {
  "{start_of(Details { ..details_on(day), district })}"
}

test "half past six in the evening is by the venue's own clocks" {
  expect start_in(:maipu, "2027-03-10").starts_with("2027-03-10T21:30")
  expect start_in(:maipu, "2027-07-10").starts_with("2027-07-10T22:30")
  expect start_in(each(:natales, :coyhaique), "2027-07-10").starts_with("2027-07-10T21:30")
  expect start_in(:isla_de_pascua, "2027-07-10").starts_with("2027-07-11T00:30")
}
