// Each line's share of the budget. The buses themselves aren't shared out, since all routes use
// them.
import ./assumptions { Assumptions }
import ./budget { Budget, Item }
import ./line { RouteLine }
import ./period { Day, Stretch }
import ./roster { Roster }
import ./route { Route }
import ./run { Run }
import ./schedule { Schedule }
import ./workday { Workday }

pub data Pairing { partner: Route, stretch: Stretch }

// `buses` is before pairing, and `cost` is for drivers, fuel and upkeep.
pub data Share {
  run: Run,
  buses: Int,
  pairings: List<Pairing>,
  paid_hours: Int,
  kilometers: Int,
  cost: Int,
}

pub fn shares_of(schedule: Schedule, budget: Budget, assumed: Assumptions) -> List<Share> {
  by_day = Day.all.map(day => usages_of(schedule.workday(day)))
  usages = schedule.runs.map(run => by_day[Int(run.line.period.day)][run.route_line()])
  by_time = usages.map(it => it.half_bus_minutes * assumed.days_a_year(it.day))
  by_distance = usages.map(it => it.tenths_of_km * assumed.days_a_year(it.day))
  hours = split(budget.paid_hours, by_time)
  wages = split(cost_of(budget, [:driving, :extra_time]), by_time)
  kilometers = split(budget.kilometers, by_distance)
  running = split(cost_of(budget, [:fuel, :upkeep]), by_distance)
  List.filled_by(usages.size, at => Share {
    run: schedule.runs[at],
    buses: usages[at].buses,
    pairings: usages[at].pairings,
    paid_hours: hours[at],
    kilometers: kilometers[at],
    cost: wages[at] + running[at],
  })
}

// What a line takes in a day. Time is counted in half buses, so that the two routes of a pair can
// split the bus that they save.
data Usage {
  day: Day,
  buses: Int,
  tenths_of_km: Int,
  half_bus_minutes: Int,
  pairings: List<Pairing> = [],
}

fn usages_of(workday: Workday) -> Map<RouteLine, Usage> {
  // On a day that's paid for just its trips and rests, so is each line.
  is_paid_as_counted = workday.paid_minutes == workday.counted_minutes
  var usages = Map<RouteLine, Usage>()
  for roster in workday.rosters {
    paired = workday.pairs.filter(it => it.has_route(roster.route().name)).map(it => it.stretch)
    saved = minutes_credited(roster.value, paired)
    for at, line in roster.lines {
      besides = if is_paid_as_counted {
        2 * minutes_waited(roster.value, at) - saved[at]
      } else {
        0
      }

      usages[line.run.route_line()] = Usage {
        day: line.run.line.period.day,
        buses: roster.buses_shown(line.run),
        tenths_of_km: line.tenths_of_km(),
        half_bus_minutes: 2 * line.busy_minutes() + besides,
      }
    }
  }

  for pair in workday.pairs {
    usages[pair.first.route_line()].pair_with(pair.second.route, pair.stretch)
    usages[pair.second.route_line()].pair_with(pair.first.route, pair.stretch)
  }

  usages
}

// A line pays for a bus that's waiting, for as long as it has sent its route's latest one.
fn minutes_waited(roster: Roster, at: Size) -> Int {
  if roster.lines[at].count == 0 { return 0 }
  start = roster.lines[at].first
  end = roster.lines[at + 1..].first_where(line => line.count > 0)?.first else roster.buses.size
  roster.buses[start..end].sum(count => Int(count))
    - roster.trips.sum(trip => trip.rested.clamp(start, end) - trip.leaves.clamp(start, end))
}

// Each paired minute goes to a line that's paying for a bus then, so no share can be negative.
fn minutes_credited(roster: Roster, paired: [Stretch]) -> List<Int> {
  var minutes = List.filled(roster.lines.size, 0)
  for stretch in paired {
    for minute in stretch.start..stretch.end {
      payer = roster.lines.find_last_where(line => line.first <= minute < line.finish())
        else roster.lines.find_last_where(line => line.count > 0 and line.first <= minute)
        else panic("a route that's paired has sent a bus")
      minutes[payer] += 1
    }
  }

  minutes
}

fn Usage.pair_with(edit self, partner: Route, stretch: Stretch) {
  for edit pairing in @pairings {
    if pairing.partner == partner and pairing.stretch.end == stretch.start {
      pairing.stretch.end = stretch.end
      return
    }
  }

  @pairings.push(Pairing { partner, stretch })
}

fn cost_of(budget: Budget, items: [Item]) -> Int {
  budget.charges.filter(charge => items.has(charge.item)).sum(charge => charge.amount())
}

type Whole = Decimal(0)

// Whole shares that add up to the total.
fn split(total: Int, weights: [Int]) -> List<Int> {
  if total == 0 { return List.filled(weights.size, 0) }
  shares = Whole.units(total).split_by_weights(weights) else panic("a total comes from some line")
  shares.map(share => share.units)
}
