pub fn day(text: Str) -> Date { Date.parse(text) else panic("that isn't a date") }

test "an allowance is rounded down" {
  expect allowance(100, 10, 3) == 3
  expect allowance(119, 10, 3) == 3 and allowance(120, 10, 3) == 4
  expect allowance(29, 10, 3) == 0
  expect allowance(100, 10, 0) == 0 and allowance(100, 0, 3) == 0
}

test "the turns are the stock divided by the weeks left, rounded down" {
  turns = [9, 10, 19, 20, 29].map(stock => Share(stock, 10, 3, by_turns: true).turns())
  expect turns == [0, 1, 1, 2, 2]
  expect Share(500, 37, 45, by_turns: true).total() == 13
}

test "there are no turns with one each, no takers, no weeks or the setting off" {
  expect Share(30, 10, 3, by_turns: true).turns() == 0
  expect Share(59, 10, 3, by_turns: true).total() == 3
  expect Share(25, 10, 0, by_turns: true).total() == 0
  expect Share(25, 0, 3, by_turns: true).total() == 0
  expect Share(25, 10, 3).total() == 0
}

// March 1, 2027 is a Monday.
test "a week counts if it begins before the flight" {
  today = day(each("2027-03-01", "2027-03-04", "2027-03-07"))
  expect weeks_left(today, day("2027-03-08")) == 1
  expect weeks_left(today, day("2027-03-09")) == 2
  expect weeks_left(today, day("2027-03-15")) == 2
  expect weeks_left(today, day("2027-11-01")) == 35
}

test "no weeks are left on the day of the flight, or after it" {
  expect weeks_left(day("2027-03-03"), day("2027-03-04")) == 1
  expect weeks_left(day(each("2027-03-04", "2027-03-05", "9999-12-31")), day("2027-03-04")) == 0
}

test "the weeks left are the Mondays that a calendar has for the days left" (start: u16, days: u8) {
  today = Date.from_day_number(start)
  first_flight = Date.from_day_number(Int(start) + days)
  days_left = today.through(first_flight).filter(date => date < first_flight)
  expect weeks_left(today, first_flight) == Set.of(days_left.map(date => date.monday())).size
}
