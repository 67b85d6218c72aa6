fn at(text: Str) -> Moment { time.parse(text) else panic("not a time") }

expect "{date(at("2027-03-01T22:59:59Z"))}" == "2027-03-01"
expect "{date(at("2027-03-01T23:00:00Z"))}" == "2027-03-02"
expect start_of_day(at("2027-03-01T23:30:00Z")) == at("2027-03-01T23:00:00Z")

test "6:45 in Lagos is 5:45 in UTC" {
  wall = at("2027-07-01T06:45:00Z")
  expect moment(time.date(wall), time.time_of_day(wall)) == at("2027-07-01T05:45:00Z")
}

expect clock_text(time.time_of_day(at("2027-03-01T00:05:00Z"))) == "12:05 am"
expect clock_text(time.time_of_day(at("2027-03-01T12:00:00Z"))) == "12:00 pm"
expect clock_text(time.time_of_day(at("2027-03-01T18:30:00Z"))) == "6:30 pm"
expect day_text(time.date(at("2027-03-01T09:00:00Z"))) == "Monday 1 March 2027"
expect day_text(time.date(at("2027-12-26T09:00:00Z"))) == "Sunday 26 December 2027"
