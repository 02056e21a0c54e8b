import ./helpers { Piece, a_line, a_plan, a_route, plan_in_pieces, schedule_of }
import ./line { Line }
import ./run { runs_of }

// The two routes meet, and a round trip of 40 minutes takes 45 with its rest.
fn runs(north: List<Line>, south: List<Line>) -> List<Run> {
  runs_of(a_plan([
    (a_route("N", "Centro", "Norte"), north),
    (a_route("S", "Centro", "Sur"), south),
  ]))
}

fn told(peak: Peak) -> Text {
  "{peak.buses} at {peak.period.hours()} {peak.period.day.phrase}"
}

test "buses that finish one route's period are reused by another's" {
  schedule = Schedule(runs([a_line("06:00-09:00", 40, 15)], [a_line("09:00-12:00", 40, 10)]))
  expect told(schedule.busiest()) == "5 at 09:40–12:00 on weekdays"
}

// N's last bus leaves at 08:56, and is rested a minute after S's fifth has left.
test "one minute of overlap sizes the fleet" {
  schedule = Schedule(runs([a_line("06:11-09:00", 40, 15)], [a_line("09:00-12:00", 40, 10)]))
  expect told(schedule.busiest()) == "6 at 09:40–09:41 on weekdays"
}

test "the busiest moment may be on a Sunday night" {
  night = a_line("23:00-04:00", 40, 5, day: :sunday)
  busiest = Schedule(runs([a_line("23:00-04:00", 40, 15)], [night])).busiest()
  expect told(busiest) == "9 at 23:40–04:00 on Sundays"
}

test "of two moments that are as busy, the earlier is named" {
  rush_hours = runs([a_line("17:00-19:00", 40, 10), a_line("06:00-09:00", 40, 10)], [])
  expect told(Schedule(rush_hours).busiest()) == "5 at 06:40–09:00 on weekdays"
}

test "a pair lasts only while both of its routes have their full numbers" {
  staggered = Schedule(runs([a_line("06:00-10:00", 40, 10)], [a_line("08:00-12:00", 40, 10)]))
  expect staggered.workday(:weekday).pairs.map(pair => pair.stretch.hours()) == ["08:40–10:00"]
  expect [119, 200, 279, 280, 359, 360, 365, 420, 515].map(
    minute => staggered.buses_at(:weekday, minute)
  ) == [0, 5, 9, 9, 9, 9, 8, 5, 0]
}

test "a line that ends before its first bus is back gets one bus for each departure" {
  expect Schedule(runs([a_line("06:30-07:00", 90, 10)], [])).fleet() == 3
}

// At 09:40, six of N's buses are still busy, and nine of S's.
test "a bus isn't free for another route until it's back and rested" {
  handover = runs([a_line("06:00-09:00", 120, 15)], [a_line("09:00-12:00", 40, 5)])
  expect Schedule(handover).fleet() == 15
}

test "a plan with no lines needs no buses" { expect Schedule([]).fleet() == 0 }

test "the night's buses add to the next morning's, and only Sunday follows Saturday" {
  (night, morning) = (each(Day.all), each(Day.all))
  late = a_line("02:00-04:00", 54, 10, day: night)
  early = a_line("04:00-05:00", 25, 5, day: morning)
  expect Schedule(runs([late], [early])).fleet()
    == if night is :saturday and morning is not :sunday { 6 } else { 9 }
}

test "the busiest time has the whole fleet out" (pieces: [Piece; 12]) {
  schedule = schedule_of(plan_in_pieces(pieces))
  period = schedule.busiest().period
  for minute in period.start..period.end {
    expect schedule.buses_at(period.day, minute) == schedule.fleet()
  }
}

test "a schedule that's reused for other lines is the same as a new one" (
  pieces: [Piece; 12],
  more: [Piece; 2],
) {
  (fewer, all) = (runs_of(plan_in_pieces(pieces)), runs_of(plan_in_pieces(pieces[..] + more[..])))
  expect Schedule(fewer).with_runs(all) == Schedule(all)
  expect Schedule(all).with_runs(fewer) == Schedule(fewer)
}
