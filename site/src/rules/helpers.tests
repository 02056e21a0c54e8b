// Short ways to write a plan in a test, and to count it.
import ./assumptions { Assumptions }
import ./budget { Budget }
import ./change { Action, Change }
import ./example { example_plan }
import ./line { Gap, Line, RestRule, RoundTrip }
import ./period { Day, Hours, Period }
import ./plan { Plan }
import ./route { Distance, Overlap, Route }
import ./run { Run, runs_of }
import ./scenario { Scenario }
import ./schedule { Schedule }
import ./suggestions { next_color }
import ./workday { Workday }

pub fn a_route(name: Str, from: Str, to: Str, distance: Distance = 20) -> Route {
  Route { name, from, to, distance }
}

pub fn a_line(hours: Str, round_trip: RoundTrip, gap: Gap, day: Day = :weekday) -> Line {
  Line { period: Period.written(day, hours), round_trip, gap }
}

pub fn a_plan(services: [(Route, List<Line>)]) -> Plan {
  var plan = Plan("Test plan")
  for (route, lines) in services {
    plan.add_route(Route { ..route, color: next_color(plan) })
    plan.put_lines(route.name, lines)
  }

  plan
}

// Each list is a route's lines. The routes are A, B and C, are all 20 km, and meet at Centro.
pub fn from_centro(routes: List<List<Line>>) -> Plan {
  a_plan(
    List.filled_by(
      routes.size,
      at => (a_route(["A", "B", "C"][at], "Centro", "Sur {at}"), routes[at]),
    )
  )
}

pub fn schedule_of(plan: Plan) -> Schedule { Schedule(runs_of(plan)) }

pub fn figures(budget: Budget) -> List<Int> {
  [budget.fleet, budget.paid_hours, budget.kilometers, budget.total]
}

// Each line by itself, and then each pair.
pub fn groups_of(workday: Workday) -> List<List<Run>> {
  var groups = List<List<Run>>()
  for run in workday.runs { groups.push([run]) }
  for pair in workday.pairs { groups.push([pair.first, pair.second]) }

  groups
}

pub fn a_change(
  action: Action,
  hours: Str = "04:00-04:00",
  day: Day? = :weekday,
  routes: List<Text>? = none,
) -> Change {
  period = Period.written(:weekday, hours)
  Change { routes, day, hours: Hours { start: period.start, end: period.end }, action }
}

// A plan that's small enough to price by hand. With rest, the round trips take 45, 45, 66 and 55
// minutes. On weekdays N and S are paired on 9 buses, and then N has 4. On Sundays S has 2.
pub fn small_town() -> Plan {
  a_plan([
    (
      a_route("N", "Centro", "Norte", distance: 12.5),
      [a_line("06:00-09:00", 40, 10), a_line("09:00-16:00", 60, 20)],
    ),
    (
      a_route("S", "Centro", "Sur", distance: 10),
      [a_line("06:00-09:00", 40, 10), a_line("08:00-18:00", 50, 30, day: :sunday)],
    ),
  ])
}

// No figure here is a starting one, and no two are the same, so a mix-up changes the budget.
pub const own_assumptions = Assumptions {
  rest: RestRule { minimum: 7, percent: 15 },
  wage_per_hour: 123.45,
  extra_time: 17,
  fuel_per_km: 13.07,
  upkeep_per_km: 3.31,
  empty_running: 9,
  bus_per_year: 515_000.50,
  spares: 35,
  overhead: 13,
  holidays: 11,
}

// A second plan to price by hand, with its own prices and with service on every kind of day. With
// rest, the round trips take 71, 44, 53 and 58 minutes. On weekdays M and P are paired on 10 buses.
// M has 3 on a Saturday night, and P has 2 on Sundays.
pub fn port_town() -> Plan {
  var plan = a_plan([
    (
      a_route("M", "Muelle", "Mercado", distance: 11.3),
      [a_line("20:00-01:30", 61, 25, day: :saturday), a_line("06:00-09:25", 37, 10)],
    ),
    (
      a_route("P", "Playa", "Muelle", distance: 16.7),
      [a_line("06:00-09:25", 46, 10), a_line("08:00-18:00", 50, 45, day: :sunday)],
    ),
  ])
  plan.assumptions = own_assumptions
  plan
}

// A has a morning line and B has none. They meet at a terminal that's spelled in two ways.
pub fn two_routes() -> Plan {
  a_plan([
    (a_route("A", "Zócalo", "Norte"), [a_line("06:00-09:00", 60, 10)]),
    (a_route("B", " zocalo", "Sur"), []),
  ])
}

// Three of Saturday's buses are still out at 04:25 on Sunday, when S has six.
pub fn late_and_early() -> Plan {
  a_plan([
    (a_route("N", "Centro", "Norte"), [a_line("02:00-04:00", 54, 10, day: :saturday)]),
    (a_route("S", "Centro", "Sur"), [a_line("04:00-05:00", 25, 5, day: :sunday)]),
  ])
}

// With rest, every round trip takes an hour. Weekdays need 5 buses. On Sundays N and S have 2 each,
// so one is parked, and either of them could use it to run every 20 minutes.
pub fn rivals_for_a_bus() -> Plan {
  sunday = a_line("08:00-18:00", 54, 30, day: :sunday)
  a_plan([
    (a_route("N", "Centro", "Norte"), [a_line("06:00-09:00", 54, 12), sunday]),
    (a_route("S", "Playa", "Sur"), [sunday]),
  ])
}

// The longest trip and the shortest gap, at the highest prices. The route starts from Centro.
pub fn dearest(to: Str) -> Plan {
  var plan = a_plan([
    (a_route("Periférico", "Centro", to, distance: 999.9), [a_line("04:00-04:00", 720, 1)]),
  ])
  plan.assumptions.rest.percent = 100
  plan.assumptions.wage_per_hour = 10_000
  plan.assumptions.fuel_per_km = 10_000
  plan.assumptions.bus_per_year = 100_000_000
  plan
}

// The owner's worked scenario for the example city.
pub const council_package = Scenario {
  name: "Council",
  changes: [
    a_change(:more_often(10), hours: "07:00-19:00", routes: ["R1", "R2"]),
    a_change(:extend(30), hours: "08:00-18:00", day: :sunday, routes: ["R4"]),
    a_change(:stop, hours: "06:00-06:30", routes: ["R5"]),
    a_change(:traffic(-15), day: none, routes: ["R1"]),
  ],
}

pub fn example_with_package() -> Plan {
  var plan = example_plan()
  plan.put_scenario(council_package)
  plan
}

pub type OneOfFour = Int where 0 <= it <= 3
pub type ShortTrip = Int where 10 <= it <= 100

// A line to generate. It has few choices, so that lines often meet and match.
pub data Entry {
  route: OneOfFour,
  day: OneOfFour,
  hours: OneOfFour,
  gap: OneOfFour,
  round_trip: ShortTrip,
}

pub fn plan_from(entries: [Entry]) -> Plan {
  var plan = a_plan([
    (a_route("0", "Centro", "Norte", distance: 12.3), []),
    (a_route("1", "Sur", "Centro", distance: 7.7), []),
    (a_route("2", "Norte", "Sur", distance: 31), []),
    (a_route("3", "Sur", "Playa", distance: 0.1), []),
  ])
  for entry in entries {
    hours = ["04:00-09:00", "06:30-14:05", "09:00-04:00", "14:05-20:00"][entry.hours]
    day = [Day.weekday, :weekday, :saturday, :sunday][entry.day]
    line = a_line(hours, entry.round_trip, [10, 12, 20, 20][entry.gap], day: day)

    // A line that overlaps an earlier one is refused, as it is on the page.
    plan.put_lines("{entry.route}", [line]) catch Overlap(_) { continue }
  }

  plan
}

pub type ShortWhile = Int where 1 <= it <= 150

// A short line to generate, for what happens where lines begin and end.
pub data Piece {
  route: OneOfFour,
  day: OneOfFour,
  start: OneOfFour,
  minutes: ShortWhile,
  gap: OneOfFour,
  round_trip: ShortTrip,
}

// Each line follows its route's last, at once or after a break, or comes at the end of the day.
// The first ones start at 04:00, when the night's buses are still out.
pub fn plan_in_pieces(pieces: [Piece]) -> Plan {
  var plan = plan_from([]), reached = Map<(Int, Day), Int>()
  for piece in pieces {
    day = [Day.weekday, :weekday, :saturday, :sunday][piece.day]
    after = reached.get((piece.route, day)) else 0
    start = [after, after, after + 7, max(after, 1340)][piece.start]
    if start >= 1440 { continue }
    period = Period { day, start, end: min(start + piece.minutes, 1440) }
    line = Line { period, round_trip: piece.round_trip, gap: [20, 20, 24, 60][piece.gap] }
    plan.put_lines("{piece.route}", [line])
    reached[(piece.route, day)] = period.end
  }

  plan
}

// Forty routes from five hubs, with six lines each, whose periods and gaps seldom line up.
pub fn big_city() -> Plan {
  a_plan(List.filled_by(40, number => {
    (trip, past) = (45 + number * 7 % 60, (number % 4 * 15).zero_pad(2))
    gap = [8, 10, 12, 15, 20][number / 3 % 5]
    lines: List<Line> = [
      a_line("05:{past}-09:00", trip + 10, gap),
      a_line("09:00-16:{past}", trip, gap * 2),
      a_line("16:{past}-20:00", trip + 12, gap),
      a_line("20:00-23:{past}", trip - 8, gap * 3),
      a_line("06:{past}-22:00", trip, gap * 2, day: :saturday),
      a_line("07:{past}-21:00", trip - 5, gap * 3, day: :sunday),
    ]
    (a_route("{number}", "Hub {number % 5}", "Colonia {number}"), lines)
  }))
}
