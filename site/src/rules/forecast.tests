// These are mostly the owner's worked cases for scenarios.
import ./example { example_plan }
import ./helpers {
  a_change, a_line, a_route, council_package, example_with_package, figures, from_centro,
  schedule_of,
}
import ./line { Line }
import ./period { clock }
import ./plan { Refusal }
import ./scenario { Scenario }
import ./stages { TooLong }

fn forecast_of(plan: Plan, changes: [Change]) -> Forecast {
  Forecast(plan, changes, schedule_of(plan))
}

fn Forecast.rows(self) -> List<(Int, Int, Int, Int)> {
  @effects.map(it => (it.adds.fleet, it.adds.paid_hours, it.adds.kilometers, it.adds.total))
}

fn Forecast.new_lines(self) -> List<Line> { @coming.map(it => it.line) }

fn one_route() -> Plan { from_centro([[a_line("06:00-22:00", 54, 20)]]) }

const ten_minutes = a_change(:more_often(10), hours: "07:00-19:00")

test "ten minutes from 07:00 to 19:00 makes three lines of one, and takes three more buses" {
  forecast = forecast_of(one_route(), [ten_minutes])
  expect figures(forecast.before) == [3, 13_656, 256_032, 7_280_270]
  expect forecast.rows() == [(3, 10_383, 192_024, 5_474_669)]
  expect forecast.new_lines()
    == [a_line("06:00-07:00", 54, 20), a_line("07:00-19:00", 54, 10), a_line("19:00-22:00", 54, 20)]

  idle = a_change(:less_often(15), hours: "12:00-14:00")
  expect not forecast_of(one_route(), [idle]).effects[0].alters
  expect plan_after(one_route(), [idle]) == one_route()
}

test "the order of two changes matters" {
  cut = a_change(:less_often(30), hours: "18:00-22:00")
  forecast = forecast_of(one_route(), [ten_minutes, cut])
  expect forecast.rows()[1] == (0, -1_943, -37_338, -792_130)
  expect forecast.new_lines()[2..] == [a_line("18:00-19:00", 54, 30), a_line("19:00-22:00", 54, 30)]
  expect forecast.after.total == 11_962_809

  swapped = forecast_of(one_route(), [cut, ten_minutes])
  expect swapped.effects.map(it => it.adds.total) == [-440_920, 5_578_948]
  expect swapped.new_lines().has(a_line("18:00-19:00", 54, 10))
  expect swapped.after.total == 12_418_298
}

test "a stop at midday leaves two lines" {
  forecast = forecast_of(one_route(), [a_change(:stop, hours: "12:00-14:00")])
  expect forecast.new_lines() == [a_line("06:00-12:00", 54, 20), a_line("14:00-22:00", 54, 20)]
  expect forecast.rows() == [(0, -1_707, -32_004, -683_233)]
}

test "a peak route is extended through the day, and then to Sundays" {
  plan = from_centro([[a_line("06:00-09:00", 70, 15), a_line("16:00-19:00", 80, 15)]])
  forecast = forecast_of(plan, [
    a_change(:extend(30), hours: "05:00-21:00"),
    a_change(:extend(60), hours: "08:00-14:00", day: :sunday),
  ])
  expect forecast.rows() == [(0, 9_084, 106_680, 2_625_671), (0, 758, 7_434, 195_793)]
  expect forecast.going == []
    and forecast.new_lines() == [
      a_line("05:00-06:00", 70, 30),
      a_line("09:00-16:00", 70, 30),
      a_line("19:00-21:00", 80, 30),
      a_line("08:00-14:00", 80, 60, day: :sunday),
    ]
}

test "Extend names a route that has no lines, even if a change above took them away" {
  plan = from_centro([[a_line("06:00-09:00", 70, 15)], []])
  extend = a_change(:extend(30))
  changes = [Change { ..extend, routes: ["A"] }, extend, a_change(:stop), extend]
  forecast = forecast_of(plan, changes)
  expect forecast.effects.map(it => it.skipped.join(" ")) == ["", "B", "", "A B"]
  expect forecast.effects.map(it => it.alters) == [true, false, true, false]
}

test "lighter traffic saves a route two buses, and loses its pair" {
  plan = from_centro([[a_line("06:00-10:00", 74, 10)], [a_line("06:00-10:00", 58, 10)]])
  forecast = forecast_of(plan, [a_change(:traffic(-15), routes: ["A"])])
  expect forecast.before.fleet == 15 and forecast.rows() == [(-1, -1_214, 0, -578_156)]
  expect (forecast.schedule.runs[0].line.round_trip, forecast.schedule.runs[0].rest()) == (63, 7)
}

test "a round trip of over 720 minutes is named, and isn't priced or adopted" {
  line = a_line("06:00-10:00", 400, 10)
  var plan = from_centro([[line]])
  expect forecast_of(plan, [a_change(:traffic(80))]).new_lines()[0].round_trip == 720

  // A later change doesn't mend it.
  changes = [a_change(:less_often(10)), a_change(:traffic(81)), a_change(:stop)]
  plan.put_scenario(Scenario { name: "Jams", changes })
  before = copy plan
  named = TooLong { position: 1, lines: [RouteLine { route: "A", line }] }
  expect (forecast_of(plan, changes).effects.is_empty() catch failure { failure == named })
  expect adopt_scenario(edit plan, before.scenarios[0]) fails TooLong { .. }
  expect plan == before
}

test "the example city gets ten minutes on weekdays, or all week" {
  forecast = forecast_of(example_plan(), [ten_minutes])
  expect forecast.rows() == [(10, 37_959, 558_656, 17_753_416)]
  expect (forecast.going.size, forecast.coming.size) == (10, 16)
  all_week = forecast_of(example_plan(), [a_change(:more_often(10), day: none)])
  expect all_week.effects[0].adds.total == 29_904_718
}

test "the example city's package is priced, and adopted at that price" {
  var plan = example_with_package()
  forecast = forecast_of(plan, council_package.changes)
  expect forecast.rows() == [
    (0, 12_275, 167_914, 3_925_217),
    (0, 1_474, 19_328, 458_084),
    (0, -427, -7_068, -156_022),
    (-1, -4_808, 0, -946_901),
  ]
  expect figures(forecast.after) == [26, 121_544, 1_640_457, 51_668_710]
  busiest = forecast.schedule.busiest().period
  expect busiest.day == :weekday and clock(busiest.start) == "14:15"
  expect (forecast.going.size, forecast.coming.size) == (9, 12)
  expect forecast.new_lines().has(a_line("08:00-18:00", 62, 30, day: :sunday))

  plan.put_scenario(Scenario { name: "Other" })
  expect Budget.of_plan(plan).total == 48_388_332
  adopt_scenario(edit plan, council_package)
  expect Budget.of_plan(plan) == forecast.after and plan.scenarios == [Scenario { name: "Other" }]
  expect adopt_scenario(edit plan, council_package) fails Refusal.gone
}

test "all routes includes one that's added later, and no route alters nothing" {
  var plan = one_route()
  plan.add_route(a_route("B", "Este", "Oeste"))
  plan.put_lines("B", [a_line("08:00-09:00", 30, 30)])
  expect forecast_of(plan, [ten_minutes]).going.map(it => it.route) == ["A", "B"]
  expect plan_after(plan, [a_change(:stop, routes: [])]) == plan
}
