import ./helpers { Entry, a_line, a_plan, a_route, plan_from }
import ./line { Line }
import ./run { runs_of }

// The two routes meet, and a round trip of 40 minutes takes 45 with its rest.
fn runs(north: List<Line>, south: List<Line>) -> List<Run> {
  runs_of(a_plan([
    (a_route("N", "Centro", "Norte"), north),
    (a_route("S", "Centro", "Sur"), south),
  ]))
}

test "buses that finish one route's period are reused by another's" {
  busiest =
    Schedule(runs([a_line("06:00-09:00", 40, 15)], [a_line("09:00-12:00", 40, 10)])).busiest()
  expect busiest.buses() == 5 and busiest.period.hours() == "09:00–12:00"
}

test "one minute of overlap sizes the fleet" {
  busiest =
    Schedule(runs([a_line("06:00-09:01", 40, 15)], [a_line("09:00-12:00", 40, 10)])).busiest()
  expect busiest.buses() == 8 and busiest.period.hours() == "09:00–09:01"
}

test "the busiest moment may be on a Sunday night" {
  night = a_line("23:00-04:00", 40, 5, day: :sunday)
  busiest = Schedule(runs([a_line("23:00-04:00", 40, 15)], [night])).busiest()
  expect busiest.buses() == 9 and busiest.period == night.period
}

test "of two moments that are as busy, the earlier is named" {
  rush_hours = runs([a_line("17:00-19:00", 40, 10), a_line("06:00-09:00", 40, 10)], [])
  expect Schedule(rush_hours).busiest().period.hours() == "06:00–09:00"
}

test "a pair lasts only while both of its lines run" {
  staggered = runs([a_line("06:00-10:00", 40, 10)], [a_line("08:00-12:00", 40, 10)])
  expect spans_of(staggered, :weekday).map(span => span.buses()) == [0, 5, 9, 5, 0]
}

test "a line that ends before its first bus is back gets one bus for each departure" {
  expect Schedule(runs([a_line("06:30-07:00", 90, 10)], [])).fleet() == 3
}

// At 09:40, six of N's buses are still busy, and nine of S's.
test "a bus isn't free for another route until it's back and rested" {
  handover = runs([a_line("06:00-09:00", 120, 15)], [a_line("09:00-12:00", 40, 5)])
  expect Schedule(handover).fleet() == 15
}

test "a plan with no lines needs no buses" { expect Schedule([]).fleet() == 0 }

test "a day's spans follow one another, with no minute twice" (entries: [Entry; 12], day: Day) {
  var reached = 0
  for span in spans_of(runs_of(plan_from(entries)), day) {
    expect span.period.start == reached
    reached = span.period.end
  }

  expect reached == minutes_a_day
}
