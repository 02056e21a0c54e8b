// The owner's worked cases for the count.
import ./budget { Budget, Difference }
import ./example { example_plan }
import ./forecast { Forecast }
import ./helpers { a_change, a_line, a_plan, a_route, figures, from_centro, schedule_of }
import ./improvements { improvements_on }
import ./ledger { shares_of }
import ./line { Line }
import ./period { Day, Period }
import ./plan { Plan }
import ./route { Route }
import ./run { runs_of }

fn fleet_and_minutes(plan: Plan, day: Day = :weekday) -> (Int, Int) {
  (Budget.of_plan(plan).fleet, schedule_of(plan).workday(day).paid_minutes)
}

fn buses_shown(plan: Plan) -> List<Int> {
  shares_of(schedule_of(plan), Budget.of_plan(plan), plan.assumptions).map(share => share.buses)
}

test "a long route that hands over to a frequent one needs 15 buses, at 09:40" {
  plan = from_centro([[a_line("06:00-09:00", 120, 15)], [a_line("09:00-12:00", 40, 5)]])
  (schedule, budget) = (schedule_of(plan), Budget.of_plan(plan))
  expect fleet_and_minutes(plan) == (15, 3_216)
  expect schedule.busiest().period.hours().starts_with("09:40")
  expect schedule.workday(:weekday).rosters.map(roster => roster.buses_at(340)) == [6, 9]
  expect (budget.paid_hours, budget.total) == (15_249, 13_340_511)
}

test "two trips of an hour, or a pair's four of half an hour, are paid 120 minutes" {
  expect fleet_and_minutes(from_centro([[a_line("06:00-07:30", 54, 60)]])) == (1, 120)
  line = a_line("06:00-07:30", 25, 60)
  expect fleet_and_minutes(from_centro([[line], [line]])) == (1, 120)
}

test "three departures take three buses" {
  plan = from_centro([[a_line("06:30-07:00", 90, 10)]])
  expect buses_shown(plan) == [3] and fleet_and_minutes(plan) == (3, 297)
}

test "sixteen hours cost the same as one line or as sixteen" {
  line = a_line("06:00-22:00", 60, 25)
  plan = from_centro([[line]])
  budget = Budget.of_plan(plan)
  expect schedule_of(plan).workday(:weekday).rosters[0].lines[0].count == 39
  expect fleet_and_minutes(plan) == (3, 2_898)
  expect (budget.paid_hours, budget.kilometers) == (13_742, 208_026)

  hours =
    List.filled_by(16, at => Period { day: :weekday, start: 120 + 60 * at, end: 180 + 60 * at })
  expect Budget.of_plan(from_centro([hours.map(period => Line { ..line, period })])) == budget
}

test "a route that eases off shows 10 buses and then 5" {
  plan = from_centro([[a_line("06:00-09:00", 63, 7), a_line("09:00-12:00", 63, 15)]])
  expect buses_shown(plan) == [10, 5] and fleet_and_minutes(plan) == (10, 2_743)
}

test "a pair still saves its bus as its lines finish" {
  plan = from_centro([
    [a_line("05:30-09:00", 74, 10), a_line("09:00-16:00", 64, 15)],
    [a_line("05:30-09:00", 58, 10), a_line("09:00-16:00", 48, 20)],
  ])
  schedule = schedule_of(plan)
  expect fleet_and_minutes(plan) == (15, 6_540)
  expect schedule.fleet_without_pairs() == 16 and schedule.buses_at(:weekday, 300) == 15
}

test "Saturday's last buses size the fleet on Sunday, and are paid for on Saturday" {
  late = a_line("02:00-04:00", 54, 10, day: :saturday)
  plan = from_centro([[late], [a_line("04:00-05:00", 25, 5, day: :sunday)]])
  expect schedule_of(plan).busiest().period == Period.written(:sunday, "04:25-04:30")
  expect fleet_and_minutes(plan, day: :saturday) == (9, 720)
  expect fleet_and_minutes(plan, day: :sunday) == (9, 360)
  expect Budget.of_plan(from_centro([[late], [a_line("04:00-05:00", 25, 5)]])).fleet == 6
}

test "the example needs a 27th bus for two minutes, while R5's last one rests" {
  var plan = example_plan()
  budget = Budget.of_plan(plan)
  expect budget.fleet == 27
  expect schedule_of(plan).busiest().period == Period.written(:weekday, "07:15-07:17")
  expect schedule_of(plan).workday(:weekday).buses.count(buses => buses == 27) == 2
  expect (budget.paid_hours, budget.kilometers, budget.total) == (113_030, 1_460_283, 48_388_332)

  plan.put_lines("R5", [a_line("05:00-06:00", 70, 30)], replaced: a_line("05:00-06:30", 70, 30))
  expect Budget.of_plan(plan).fleet == 26
}

fn totals(routes: List<List<Line>>) -> List<Int> { figures(Budget.of_plan(from_centro(routes))) }

test "two school trips that leave together take two buses" {
  (morning, afternoon) = (a_line("07:00-07:10", 50, 120), a_line("14:00-14:10", 50, 120))
  expect totals([[morning], [morning]]) == [2, 522, 10_668, 1_583_723]
  expect totals([[morning, afternoon], [morning, afternoon]]) == [2, 1_044, 21_336, 1_806_645]
}

test "routes pair once each makes two trips, in one line or in two" {
  (once, twice) = (a_line("07:00-07:10", 50, 120), a_line("07:00-09:10", 50, 120))
  expect totals([[once], [twice]]) == [2, 1_091, 16_002, 1_726_784]
  expect totals([[twice], [twice]]) == [1, 1_044, 21_336, 1_353_045]
  expect totals([[once, a_line("07:10-09:10", 50, 120)], [twice]]) == [1, 1_044, 21_336, 1_353_045]
}

test "pairs follow a terminal that's moved, in a schedule that's reused as in a new one" {
  ends = [("Centro", "Norte"), ("Mercado", "Este"), ("Puerto", "Oeste"), ("Playa", "Sur")]
  var plan = a_plan(List.filled_by(4, at => {
    (a_route(["A", "B", "C", "D"][at], ends[at].0, ends[at].1), [a_line("06:00-09:00", 40, 10)])
  }))

  var reused = schedule_of(plan)
  expect figures(Budget.of_plan(plan)) == [20, 16_691, 384_048, 17_788_844]
  for (at, terminal, expected) in [
    (1, "Centro", [19, 16_027, 384_048, 17_267_117]),
    (2, "Centro", [19, 16_027, 384_048, 17_267_117]),
    (2, "Playa", [18, 15_362, 384_048, 16_745_288]),
  ] {
    route = copy plan.services[at].route
    plan.change_route(route, Route { ..route, from: terminal })
    reused = reused.with_runs(runs_of(plan))
    expect figures(Budget.of_plan(plan)) == expected
    expect figures(Budget(reused, plan.assumptions)) == expected
  }
}

test "a lone trip that gets its neighbor's gap makes two trips, and then pairs" {
  var plan = from_centro([[a_line("07:00-08:30", 25, 120)], [a_line("07:00-08:30", 25, 60)]])
  expect figures(Budget.of_plan(plan)) == [2, 854, 16_002, 1_702_468]
  first = improvements_on(:weekday, schedule_of(plan), plan.assumptions)[0]
  expect (first.runs, first.gap) == (runs_of(plan)[..1], 60)
  expect first.source is :new_pair
  expect (first.adds.fleet, first.adds.paid_hours, first.adds.total) == (-1, -285, -398_158)
  first.proposal().adopt(edit plan)
  expect figures(Budget.of_plan(plan)) == [1, 569, 21_336, 1_304_310]
}

test "a stop that leaves a lone trip parts its pair, and so adds a bus" {
  line = a_line("07:00-09:10", 50, 120)
  plan = from_centro([[line], [line]])
  stop = a_change(:stop, hours: "08:00-10:00", routes: ["A"])
  forecast = Forecast(plan, [stop], schedule_of(plan))
  expect forecast.before.fleet == 1
  expect forecast.effects[0].adds
    == Difference { fleet: 1, paid_hours: 71, kilometers: -5_334, total: 376_202 }
}
