// A slow, plain budget, which walks through the week a minute at a time. It's written from
// README.md, and calls none of the code that it checks.
import ./assumptions { Assumptions, Pesos }
import ./budget { Budget }
import ./helpers { Entry, plan_from }
import ./line { Line }
import ./period { Day }
import ./plan { Plan }
import ./route { Route }
import ./run { runs_of }
import ./schedule { Schedule }

// `lap` is a round trip and its rest.
data ModelLine { route: Route, line: Line, lap: Int }

fn rounded_up(amount: Int, unit: Int) -> Int { (amount + unit - 1) / unit }

fn lines_of(plan: Plan) -> List<ModelLine> {
  rule = plan.assumptions.rest
  plan.services.flat_map(service => service.timetable.lines.map(line => {
    rest = max(rule.minimum, rounded_up(line.round_trip * rule.percent, 100))
    ModelLine { route: service.route, line, lap: line.round_trip + rest }
  }))
}

fn alone(it: ModelLine) -> Int { rounded_up(it.lap, it.line.gap) }

// Tries every way of pairing.
fn fewest_buses(lines: [ModelLine]) -> Int {
  first = lines.first() else return 0
  var fewest = alone(first) + fewest_buses(lines[1..])
  for at in 1..lines.size {
    other = lines[at]
    do_meet = [first.route.from, first.route.to].any(
      end => end == other.route.from or end == other.route.to
    )
    if not do_meet or other.line.gap != first.line.gap { continue }
    together = rounded_up(first.lap + other.lap, first.line.gap)
    fewest = min(fewest, together + fewest_buses(lines[1..at] + lines[at + 1..]))
  }

  fewest
}

data Year { fleet: Int = 0, unpaired_fleet: Int = 0, bus_minutes: Int = 0, tenths_of_km: Int = 0 }

fn walk_through(plan: Plan) -> Year {
  (lines, holidays) = (lines_of(plan), plan.assumptions.holidays)
  var year = Year {}
  for (day, days) in [(Day.weekday, 261 - holidays), (:saturday, 52), (Day.sunday, 52 + holidays)] {
    today = lines.filter(it => it.line.period.day == day)
    for minute in 0..1440 {
      running = today.filter(it => it.line.period.start <= minute < it.line.period.end)
      buses = fewest_buses(running)
      year.fleet = max(year.fleet, buses)
      year.unpaired_fleet = max(year.unpaired_fleet, running.sum(alone))
      year.bus_minutes += buses * days
      for it in running {
        is_leaving = (minute - it.line.period.start) % it.line.gap == 0
        if is_leaving { year.tenths_of_km += it.route.distance.units * days }
      }
    }
  }

  year
}

fn cost(quantity: Int, price: Pesos) -> Int { (quantity * price.units + 50) / 100 }

test "any plan, at any prices, costs what a walk through its week does" (
  entries: [Entry; 10],
  assumed: Assumptions,
) {
  var plan = plan_from(entries)
  plan.assumptions = assumed
  year = walk_through(plan)
  hours = rounded_up(year.bus_minutes, 60)
  other_hours = rounded_up(hours * assumed.extra_time, 100)
  kilometers = rounded_up(rounded_up(year.tenths_of_km, 10) * (100 + assumed.empty_running), 100)
  spares = rounded_up(year.fleet * assumed.spares, 100)
  amounts: List<Int> = [
    cost(hours, assumed.wage_per_hour),
    cost(other_hours, assumed.wage_per_hour),
    cost(kilometers, assumed.fuel_per_km),
    cost(kilometers, assumed.upkeep_per_km),
    cost(year.fleet, assumed.bus_per_year),
    cost(spares, assumed.bus_per_year),
  ]

  budget = Budget.of_plan(plan)
  expect (budget.fleet, budget.spares) == (year.fleet, spares)
  expect (budget.paid_hours, budget.kilometers) == (hours + other_hours, kilometers)
  expect budget.charges.map(charge => charge.amount()) == amounts
  expect budget.total == rounded_up(amounts.sum() * (100 + assumed.overhead), 100)

  // The sheet explains the fleet by these two.
  schedule = Schedule(runs_of(plan))
  expect schedule.fleet_without_pairs() == year.unpaired_fleet
  expect schedule.fleet_without_reuse() == plan.services.sum(service => {
    lines_of(plan).filter(it => it.route == service.route).map(alone).max() else 0
  })
}
