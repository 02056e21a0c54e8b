test "one minute too many takes a whole bus more" {
  expect buses_for(60, 10) == 6
  expect buses_for(61, 10) == 7
  expect buses_for(20, 60) == 1
}

test "rest is a share of the trip, rounded up, or else the minimum" {
  expect RestRule {}.after(30) == 5
  expect RestRule {}.after(80) == 8
  expect RestRule {}.after(81) == 9
}

test "no bus leaves at the very end of a period" {
  hour = Period.written(:weekday, "06:00-07:00")
  expect Line { period: hour, round_trip: 40, gap: 10 }.departures() == 6
  expect Line { period: hour, round_trip: 40, gap: 25 }.departures() == 3
}
