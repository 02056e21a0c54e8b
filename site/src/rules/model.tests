// A slow, plain budget, which walks through the week a minute at a time. It's written from
// README.md, and calls none of the code that it checks.
import ./assumptions { Assumptions, Pesos }
import ./budget { Budget }
import ./helpers { Entry, Piece, plan_from, plan_in_pieces }
import ./line { Line }
import ./period { Day, Minute, Period }
import ./plan { Plan }
import ./route { Route }
import ./run { runs_of }
import ./schedule { Schedule }

// `lap` is a round trip and its rest.
data ModelLine { route: Route, line: Line, lap: Int, departures: List<Int> }

fn rounded_up(amount: Int, unit: Int) -> Int { (amount + unit - 1) / unit }

// Each route's lines on one kind of day.
fn routes_on(plan: Plan, day: Day) -> List<List<ModelLine>> {
  rule = plan.assumptions.rest
  plan.services.map(service => {
    var lines = service.timetable.lines.filter(line => line.period.day == day).map(line => {
      rest = max(rule.minimum, rounded_up(line.round_trip * rule.percent, 100))
      ModelLine { route: service.route, line, lap: line.round_trip + rest, departures: [] }
    })

    send_buses(edit lines)
    lines
  })
}

fn send_buses(edit lines: List<ModelLine>) {
  var latest: (Int, Int)? = none
  for minute in 0..1440 {
    at = lines.find_where(it => is_in_period(it, minute)) else {
      latest = none
      continue
    }

    gap = lines[at].line.gap
    if latest is some((left, its_gap)) and minute - left < min(gap, its_gap) { continue }
    lines[at].departures.push(minute)
    latest = (minute, gap)
  }
}

fn is_in_period(it: ModelLine, minute: Int) -> Bool {
  it.line.period.start <= minute < it.line.period.end
}

fn busy(it: ModelLine, minute: Int) -> Int {
  it.departures.count(left => left <= minute < left + it.lap)
}

fn full_number(it: ModelLine) -> Int { rounded_up(it.lap, it.line.gap) }

fn route_buses(lines: [ModelLine], minute: Int) -> Int {
  out = lines.sum(it => busy(it, minute))
  if not lines.any(it => is_in_period(it, minute)) { return out }
  latest = lines.filter_map(it => it.departures.filter(left => left <= minute).max()).max()
    else panic("a bus has left")
  out + Int(lines.any(it => it.departures.any(left => latest < left + it.lap <= minute)))
}

// Walks out from the line for as long as its route has service, and counts the buses that leave.
fn is_lone(it: ModelLine, lines: [ModelLine]) -> Bool {
  var start: Int = it.line.period.start, end: Int = it.line.period.end
  while lines.any(other => is_in_period(other, start - 1)) { start -= 1 }
  while lines.any(other => is_in_period(other, end)) { end += 1 }

  lines.sum(other => other.departures.count(left => start <= left < end)) == 1
}

// Tries every way of pairing.
fn most_pairs(lines: [ModelLine]) -> Int {
  first = lines.first() else return 0
  var most = most_pairs(lines[1..])
  for other in lines[1..] {
    do_meet = [first.route.from, first.route.to].any(
      end => end == other.route.from or end == other.route.to
    )
    if other.route == first.route or not do_meet or other.line.gap != first.line.gap { continue }
    together = rounded_up(first.lap + other.lap, first.line.gap)
    if together == full_number(first) + full_number(other) { continue }
    left = lines.filter(it => it.route != first.route and it.route != other.route)
    most = max(most, 1 + most_pairs(left))
  }

  most
}

// The lists have the buses at each minute of two days, which is as long as any can be out.
data ModelDay { by_route: List<List<Int>>, unpaired: List<Int>, paired: List<Int> }

fn walk_through_day(routes: [List<ModelLine>]) -> ModelDay {
  by_route = routes.map(lines => List.filled_by(2880, minute => route_buses(lines, minute)))
  unpaired = List.filled_by(2880, minute => by_route.sum(buses => buses[minute]))
  with_a_frequency = routes.map(lines => lines.filter(it => not is_lone(it, lines)))
  paired = List.filled_by(2880, minute => {
    var ready = List<ModelLine>()
    for at, lines in with_a_frequency {
      for it in lines {
        if by_route[at][minute] != full_number(it) or minute < it.line.period.start { continue }
        if is_in_period(it, minute) or it.departures.any(left => minute < left + it.lap) {
          ready.push(it)
        }
      }
    }

    unpaired[minute] - most_pairs(ready)
  })

  ModelDay { by_route, unpaired, paired }
}

// `days` has a weekday's buses, a Saturday's and a Sunday's.
fn most_at_once(days: [List<Int>]) -> Int {
  var most = 0
  for (yesterday, today) in [(0, 0), (0, 1), (0, 2), (1, 2), (2, 0), (2, 1), (2, 2)] {
    for minute in 0..1440 {
      most = max(most, days[yesterday][1440 + minute] + days[today][minute])
    }
  }

  most
}

fn days_a_year(plan: Plan, day: Day) -> Int {
  [261 - plan.assumptions.holidays, 52, 52 + plan.assumptions.holidays][Int(day)]
}

fn trips_and_rests(plan: Plan, day: Day) -> Int {
  routes_on(plan, day).flatten().sum(it => it.departures.size * it.lap)
}

data Year { fleet: Int, unpaired_fleet: Int, own_peaks: Int, bus_minutes: Int, tenths_of_km: Int }

fn walk_through(plan: Plan) -> Year {
  days = Day.all.map(day => walk_through_day(routes_on(plan, day)))
  Year {
    fleet: most_at_once(days.map(it => it.paired)),
    unpaired_fleet: most_at_once(days.map(it => it.unpaired)),
    own_peaks: List
      .filled_by(plan.services.size, at => most_at_once(days.map(it => it.by_route[at])))
      .sum(),
    bus_minutes: Day.all.sum(day => {
      max(days[Int(day)].paired.sum(), trips_and_rests(plan, day)) * days_a_year(plan, day)
    }),
    tenths_of_km: Day.all.sum(day => {
      lines = routes_on(plan, day).flatten()
      lines.sum(it => it.departures.size * it.route.distance.units) * days_a_year(plan, day)
    }),
  }
}

fn cost(quantity: Int, price: Pesos) -> Int { (quantity * price.units + 50) / 100 }

fn expect_the_same_budget(take plan: Plan, assumed: Assumptions) {
  plan.assumptions = assumed
  year = walk_through(plan)
  hours = rounded_up(year.bus_minutes, 60)
  other_hours = rounded_up(hours * assumed.extra_time, 100)
  kilometers = rounded_up(rounded_up(year.tenths_of_km, 10) * (100 + assumed.empty_running), 100)
  spares = rounded_up(year.fleet * assumed.spares, 100)
  amounts: List<Int> = [
    cost(hours, assumed.wage_per_hour),
    cost(other_hours, assumed.wage_per_hour),
    cost(kilometers, assumed.fuel_per_km),
    cost(kilometers, assumed.upkeep_per_km),
    cost(year.fleet, assumed.bus_per_year),
    cost(spares, assumed.bus_per_year),
  ]

  budget = Budget.of_plan(plan)
  expect (budget.fleet, budget.spares) == (year.fleet, spares)
  expect (budget.paid_hours, budget.kilometers) == (hours + other_hours, kilometers)
  expect budget.charges.map(charge => charge.amount()) == amounts
  expect budget.total == rounded_up(amounts.sum() * (100 + assumed.overhead), 100)

  // The sheet explains the fleet by these two.
  schedule = Schedule(runs_of(plan))
  expect schedule.fleet_without_pairs() == year.unpaired_fleet
  expect schedule.fleet_without_reuse() == year.own_peaks
}

test "any plan, at any prices, costs what a walk through its week does" (
  entries: [Entry; 10],
  assumed: Assumptions,
) {
  expect_the_same_budget(plan_from(entries), assumed)
}

test "short lines, late at night and early in the morning, cost what a walk through their week does" (
  pieces: [Piece; 20],
  assumed: Assumptions,
) {
  expect_the_same_budget(plan_in_pieces(pieces), each(Assumptions {}, assumed))
}

// The next three are about the harm of a wrong count, and don't look at how buses wait or pair.
test "the fleet has every bus that's busy, and at most one more for each route" (
  pieces: [Piece; 12],
) {
  plan = plan_in_pieces(pieces)
  most_busy = most_at_once(Day.all.map(day => {
    lines = routes_on(plan, day).flatten()
    List.filled_by(2880, minute => lines.sum(it => busy(it, minute)))
  }))

  unpaired = Schedule(runs_of(plan)).fleet_without_pairs()
  expect most_busy <= unpaired <= most_busy + plan.services.size
}

test "paid hours cover every trip and its rest" (pieces: [Piece; 12]) {
  plan = plan_in_pieces(pieces)
  worked = Day.all.sum(day => trips_and_rests(plan, day) * days_a_year(plan, day))
  expect Budget.of_plan(plan).charges[0].quantity * 60 >= worked
}

test "splitting lines in two changes no total" (pieces: [Piece; 20], offset: Minute) {
  var plan = plan_in_pieces(pieces)
  (budget, whole) = (Budget.of_plan(plan), Schedule(runs_of(plan)))
  for run in whole.runs {
    period = run.line.period
    if period.minutes() == 1 { continue }
    cut = period.start + 1 + offset % (period.minutes() - 1)
    halves = [Period { ..period, end: cut }, Period { ..period, start: cut }]
    lines = halves.map(half => Line { ..run.line, period: half })
    plan.put_lines(run.route.name, lines, replaced: run.line)
  }

  split = Schedule(runs_of(plan))
  expect Budget.of_plan(plan) == budget
  expect split.fleet_without_pairs() == whole.fleet_without_pairs()
  expect split.fleet_without_reuse() == whole.fleet_without_reuse()
}
