fn at(hour: Int) -> TimeOfDay { TimeOfDay.of(hour, 0, 0) else panic("that's an hour") }

test "a period may run past midnight, up to 04:00" {
  expect Period.written(:saturday, "22:00-01:30").minutes() == 210
  expect Period.written(:saturday, "22:00-01:30").hours() == "22:00–01:30"
  expect Period.written(:saturday, "04:00-04:00").minutes() == 1440
}

test "a period can't be empty, backward or in two service days" {
  expect Period.between(:weekday, at(9), at(9)) is none
  expect Period.between(:weekday, at(9), at(6)) is none
  expect Period.between(:weekday, at(3), at(5)) is none
}

test "periods that only touch, or are on different days, don't overlap" {
  morning = Period.written(:weekday, "06:00-09:00")
  expect morning.overlaps(Period.written(:weekday, "08:59-12:00"))
  expect not morning.overlaps(Period.written(:weekday, "09:00-12:00"))
  expect not morning.overlaps(Period.written(:sunday, "06:00-09:00"))
}

test "every minute reads back from the clock" {
  for minute in 0..minutes_a_day { expect minute_of(time_of(minute)) == minute }
}
