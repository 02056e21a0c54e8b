// The owner's worked cases for the count.
import ./budget { Budget }
import ./example { example_plan }
import ./helpers { a_line, a_plan, a_route }
import ./ledger { shares_of }
import ./line { Line }
import ./period { Day, Period }
import ./plan { Plan }
import ./run { runs_of }
import ./schedule { Schedule }

// Each list is a route's lines. They're all 20 km, and meet at Centro.
fn from_centro(routes: List<List<Line>>) -> Plan {
  a_plan(List.filled_by(routes.size, at => (a_route("{at}", "Centro", "Sur {at}"), routes[at])))
}

fn schedule_of(plan: Plan) -> Schedule { Schedule(runs_of(plan)) }

fn fleet_and_minutes(plan: Plan, day: Day = :weekday) -> (Int, Int) {
  (Budget.of_plan(plan).fleet, schedule_of(plan).workday(day).paid_minutes)
}

fn buses_shown(plan: Plan) -> List<Int> {
  shares_of(schedule_of(plan), Budget.of_plan(plan), plan.assumptions).map(share => share.buses)
}

test "a long route that hands over to a frequent one needs 15 buses, at 09:40" {
  plan = from_centro([[a_line("06:00-09:00", 120, 15)], [a_line("09:00-12:00", 40, 5)]])
  (schedule, budget) = (schedule_of(plan), Budget.of_plan(plan))
  expect fleet_and_minutes(plan) == (15, 3_216)
  expect schedule.busiest().period.hours().starts_with("09:40")
  expect schedule.workday(:weekday).rosters.map(roster => roster.buses_at(340)) == [6, 9]
  expect (budget.paid_hours, budget.total) == (15_249, 13_340_511)
}

test "two trips of an hour, or a pair's four of half an hour, are paid 120 minutes" {
  expect fleet_and_minutes(from_centro([[a_line("06:00-07:30", 54, 60)]])) == (1, 120)
  line = a_line("06:00-07:30", 25, 60)
  expect fleet_and_minutes(from_centro([[line], [line]])) == (1, 120)
}

test "three departures take three buses" {
  plan = from_centro([[a_line("06:30-07:00", 90, 10)]])
  expect buses_shown(plan) == [3] and fleet_and_minutes(plan) == (3, 297)
}

test "sixteen hours cost the same as one line or as sixteen" {
  line = a_line("06:00-22:00", 60, 25)
  plan = from_centro([[line]])
  budget = Budget.of_plan(plan)
  expect schedule_of(plan).workday(:weekday).rosters[0].lines[0].count == 39
  expect fleet_and_minutes(plan) == (3, 2_898)
  expect (budget.paid_hours, budget.kilometers) == (13_742, 208_026)

  hours =
    List.filled_by(16, at => Period { day: :weekday, start: 120 + 60 * at, end: 180 + 60 * at })
  expect Budget.of_plan(from_centro([hours.map(period => Line { ..line, period })])) == budget
}

test "a route that eases off shows 10 buses and then 5" {
  plan = from_centro([[a_line("06:00-09:00", 63, 7), a_line("09:00-12:00", 63, 15)]])
  expect buses_shown(plan) == [10, 5] and fleet_and_minutes(plan) == (10, 2_743)
}

test "a pair still saves its bus as its lines finish" {
  plan = from_centro([
    [a_line("05:30-09:00", 74, 10), a_line("09:00-16:00", 64, 15)],
    [a_line("05:30-09:00", 58, 10), a_line("09:00-16:00", 48, 20)],
  ])
  schedule = schedule_of(plan)
  expect fleet_and_minutes(plan) == (15, 6_540)
  expect schedule.fleet_without_pairs() == 16 and schedule.buses_at(:weekday, 300) == 15
}

test "Saturday's last buses size the fleet on Sunday, and are paid for on Saturday" {
  late = a_line("02:00-04:00", 54, 10, day: :saturday)
  plan = from_centro([[late], [a_line("04:00-05:00", 25, 5, day: :sunday)]])
  expect schedule_of(plan).busiest().period == Period.written(:sunday, "04:25-04:30")
  expect fleet_and_minutes(plan, day: :saturday) == (9, 720)
  expect fleet_and_minutes(plan, day: :sunday) == (9, 360)
  expect Budget.of_plan(from_centro([[late], [a_line("04:00-05:00", 25, 5)]])).fleet == 6
}

test "the example needs a 27th bus for two minutes, while R5's last one rests" {
  var plan = example_plan()
  budget = Budget.of_plan(plan)
  expect budget.fleet == 27
  expect schedule_of(plan).busiest().period == Period.written(:weekday, "07:15-07:17")
  expect schedule_of(plan).workday(:weekday).buses.count(buses => buses == 27) == 2
  expect (budget.paid_hours, budget.kilometers, budget.total) == (113_030, 1_460_283, 48_388_332)

  plan.put_lines("R5", [a_line("05:00-06:00", 70, 30)], replaced: a_line("05:00-06:30", 70, 30))
  expect Budget.of_plan(plan).fleet == 26
}

fn totals(routes: List<List<Line>>) -> List<Int> {
  budget = Budget.of_plan(from_centro(routes))
  [budget.fleet, budget.paid_hours, budget.kilometers, budget.total]
}

test "two school trips that leave together take two buses" {
  (morning, afternoon) = (a_line("07:00-07:10", 50, 120), a_line("14:00-14:10", 50, 120))
  expect totals([[morning], [morning]]) == [2, 522, 10_668, 1_583_723]
  expect totals([[morning, afternoon], [morning, afternoon]]) == [2, 1_044, 21_336, 1_806_645]
}

test "routes pair once each makes two trips, in one line or in two" {
  (once, twice) = (a_line("07:00-07:10", 50, 120), a_line("07:00-09:10", 50, 120))
  expect totals([[once], [twice]]) == [2, 1_091, 16_002, 1_726_784]
  expect totals([[twice], [twice]]) == [1, 1_044, 21_336, 1_353_045]
  expect totals([[once, a_line("07:10-09:10", 50, 120)], [twice]]) == [1, 1_044, 21_336, 1_353_045]
}
