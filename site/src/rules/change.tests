import ./helpers { a_change, a_line }

fn after(change: Change, lines: [Line]) -> List<Line> {
  var timetable = Timetable()
  for line in lines { timetable.add(line) }

  change.applied_to(timetable).lines.sorted_by(line => (Int(line.period.day), line.period.start))
}

const daytime = a_line("06:00-22:00", 54, 20)

test "a line that's altered is split at the edges of the hours" {
  expect after(a_change(:more_often(10), hours: "07:00-19:00"), [daytime])
    == [a_line("06:00-07:00", 54, 20), a_line("07:00-19:00", 54, 10), a_line("19:00-22:00", 54, 20)]
  expect after(a_change(:less_often(30), hours: "18:00-23:00"), [daytime])
    == [a_line("06:00-18:00", 54, 20), a_line("18:00-22:00", 54, 30)]
  expect after(a_change(:stop, hours: "12:00-14:00"), [daytime])
    == [a_line("06:00-12:00", 54, 20), a_line("14:00-22:00", 54, 20)]
}

test "a line that isn't altered stays whole" {
  // 1% off 54 minutes is rounded up to 54 again.
  action = each(Action.less_often(15), :less_often(20), :more_often(20), :traffic(-1), :extend(5))
  expect after(a_change(action, hours: "12:00-14:00"), [daytime]) == [daytime]
}

test "a change doesn't reach another day, or a line that only touches its hours" {
  expect after(a_change(:stop, day: :sunday), [daytime]) == [daytime]
  expect after(a_change(:stop, hours: each("04:00-06:00", "22:00-04:00")), [daytime]) == [daytime]
  expect after(a_change(:stop, day: none), [daytime]) == []
}

test "lines that end up alike aren't merged" {
  lines = [a_line("06:00-07:00", 54, 20), a_line("07:00-08:00", 54, 10)]
  expect after(a_change(:more_often(10)), lines) == [a_line("06:00-07:00", 54, 10), lines[1]]
}

test "a new line has the round trip of the latest earlier line, or the next, or the longest" {
  // They're out of order, and the longest round trip is on the shortest line.
  (evening, morning) = (a_line("16:00-19:00", 80, 15), a_line("06:00-09:00", 70, 15))
  saturday = a_line("10:00-10:05", 95, 15, day: :saturday)
  change = a_change(:extend(30), hours: "05:00-21:00", day: none)
  expect after(change, [evening, saturday, morning]) == [
    a_line("05:00-06:00", 70, 30),
    morning,
    a_line("09:00-16:00", 70, 30),
    evening,
    a_line("19:00-21:00", 80, 30),
    a_line("05:00-10:00", 95, 30, day: :saturday),
    saturday,
    a_line("10:05-21:00", 95, 30, day: :saturday),
    a_line("05:00-21:00", 95, 30, day: :sunday),
  ]
  expect after(a_change(:extend(30), hours: "14:00-15:00"), [evening, morning])[1]
    == a_line("14:00-15:00", 70, 30)
  expect after(change, []) == []
}

test "traffic is rounded up, and can take a round trip as far as 720 minutes" {
  (before, percent, expected) = each((74, -15, 63), (1, -50, 1), (54, 1, 55), (400, 80, 720))
  expect after(a_change(:traffic(percent)), [a_line("06:00-10:00", before, 10)])
    == [a_line("06:00-10:00", expected, 10)]
}

test "only a line that the change reaches can be made too long" {
  line = a_line("06:00-10:00", 400, 10)
  expect a_change(:traffic(81)).makes_too_long(line)
  expect after(a_change(:traffic(81), hours: "10:00-12:00"), [line]) == [line]
}
