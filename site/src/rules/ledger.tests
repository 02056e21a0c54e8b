import ./assumptions { Holidays }
import ./helpers {
  Entry, Piece, a_line, a_plan, a_route, own_assumptions, plan_from, plan_in_pieces, schedule_of,
  small_town,
}
import ./plan { Plan }

fn shares(plan: Plan) -> List<Share> {
  shares_of(schedule_of(plan), Budget.of_plan(plan), plan.assumptions)
}

test "each line of a pair is charged for four and a half buses" {
  // That's 18 × 45 minutes, plus 70 of waiting, less half of the 140 saved, × 254 days × 1.12.
  expect shares(small_town()).map(share => share.paid_hours) == [3_841, 7_909, 3_841, 1_316]
  expect shares(small_town()).map(share => share.kilometers) == [60_008, 70_009, 48_006, 12_390]
}

test "a pairing is told once, though another route starts and stops during it" {
  var plan = small_town()
  plan.add_route(a_route("E", "Este", "Oeste"))
  plan.put_lines("E", [a_line("07:00-08:00", 30, 30)])
  pairings = shares(plan)[0].pairings
  expect pairings.map(it => "{it.partner.name} {it.stretch.hours()}") == ["S 06:40–09:00"]
}

test "a line that sends no bus costs nothing, even while it's paired" {
  (early, empty) = (a_line("05:00-06:05", 25, 60), a_line("06:05-06:50", 25, 60))
  all = shares(a_plan([
    (a_route("N", "Centro", "Norte"), [early, empty]),
    (a_route("S", "Centro", "Sur"), [a_line("06:00-12:00", 25, 60)]),
  ]))
  expect all[1].pairings.size == 1 and (all[1].paid_hours, all[1].cost) == (0, 0)
}

// N's long trip is paired until 13:40, long after its short one has ended at 10:25.
test "a line that has finished isn't credited with what an earlier one saves" {
  (long, short) = (a_line("06:00-10:05", 200, 240), a_line("10:10-10:15", 10, 60))
  all = shares(a_plan([
    (a_route("N", "Centro", "Norte"), [long, short]),
    (a_route("S", "Centro", "Sur"), [a_line("06:00-16:00", 10, 240)]),
  ]))

  expect all[0].pairings.last()?.stretch.hours() == "10:25–13:40"

  // That's 15 minutes × 254 days × 1.12.
  expect all[1].paid_hours == 71
}

test "the shares add up to the budget" (
  entries: List<Entry>,
  pieces: [Piece; 20],
  assumptions: Assumptions,
) {
  var plan = each(plan_from(entries), plan_in_pieces(pieces))
  plan.assumptions = assumptions
  (budget, all) = (Budget.of_plan(plan), shares(plan))
  expect all.sum(share => share.paid_hours) == budget.paid_hours
  expect all.sum(share => share.kilometers) == budget.kilometers
  expect all.sum(share => share.cost) + cost_of(budget, [:buses, :spares]) + budget.overhead
    == budget.total
}

// True if `share` is `weight / whole` of `total`, rounded one way or the other.
fn is_in_proportion(share: Int, total: Int, weight: Int, whole: Int) -> Bool {
  if whole == 0 { share == 0 } else { (share * whole - total * weight).abs() < whole }
}

// A line's half minutes in a day, by a walk through them.
fn time_taken(run: Run, workday: Workday, all: [Share]) -> Int {
  roster = workday.roster_of(run)
  own = roster.departures_of(run).trips()
  var halves = 2 * own.sum(trip => trip.rested - trip.leaves)
  if workday.paid_minutes > workday.counted_minutes { return halves }

  trips = roster.lines.flat_map(line => line.trips())
  told = all.filter(share => roster.runs.has(share.run)).flat_map(share => share.pairings)
  for minute in run.line.period.start..roster.buses.size {
    latest = trips.last_where(trip => trip.leaves <= minute) else continue
    if own.has(latest) {
      halves += 2 * (roster.buses_at(minute) - trips.count(trip => trip.is_busy(minute)))
    }

    if not told.any(pairing => pairing.stretch.has(minute)) { continue }
    under_way = roster.lines.filter(it => it.is_under_way(minute)).flat_map(it => it.trips())
    if own.has(under_way.last_where(trip => trip.leaves <= minute) else latest) { halves -= 1 }
  }

  halves
}

test "each line's hours follow its buses, and its kilometers its trips" (
  entries: [Entry; 12],
  pieces: [Piece; 20],
  holidays: Holidays,
) {
  var plan = each(plan_from(entries), plan_in_pieces(pieces))
  plan.assumptions = Assumptions { ..own_assumptions, holidays }
  (budget, all) = (Budget.of_plan(plan), shares(plan))
  schedule = schedule_of(plan)
  var times = List<Int>(), distances = List<Int>()
  for share in all {
    (run, day) = (share.run, share.run.line.period.day)
    days = [261 - holidays, 52, 52 + holidays][Int(day)]
    times.push(time_taken(run, schedule.workday(day), all) * days)
    trips = schedule.workday(day).roster_of(run).departures_of(run).trips()
    distances.push(trips.size * run.route.distance.units * days)
  }

  // The pairings that are told account for all the hours that the budget saves.
  expect times.sum().ceil_div(120) == budget.charges[0].quantity
  for at, share in all {
    expect is_in_proportion(share.paid_hours, budget.paid_hours, times[at], times.sum())
    expect is_in_proportion(share.kilometers, budget.kilometers, distances[at], distances.sum())

    // In cents. Rounding is worth at most an hour, a kilometer and four pesos.
    priced = share.paid_hours * 12_345 + share.kilometers * 1_638
    expect (share.cost * 100 - priced).abs() <= 12_345 + 1_638 + 400
  }
}
