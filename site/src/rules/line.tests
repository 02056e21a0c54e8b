test "one minute too many takes a whole bus more" {
  expect buses_for(60, 10) == 6
  expect buses_for(61, 10) == 7
  expect buses_for(20, 60) == 1
}

test "rest is a share of the trip, rounded up, or else the minimum" {
  expect RestRule {}.after(30) == 5
  expect RestRule {}.after(80) == 8
  expect RestRule {}.after(81) == 9
}
