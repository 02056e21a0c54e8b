// Each line's share of the budget. The buses themselves aren't shared out, since all routes use
// them.
import ./assumptions { Assumptions }
import ./budget { Budget, Item, yearly_minutes, yearly_tenths_of_km }
import ./period { Period }
import ./route { Route }
import ./run { Run, RunId }
import ./schedule { Schedule }

pub data Pairing { partner: Route, period: Period }

// `cost` is for drivers, fuel and upkeep.
pub data Share { run: Run, pairings: List<Pairing>, paid_hours: Int, kilometers: Int, cost: Int }

pub fn shares_of(schedule: Schedule, budget: Budget, assumed: Assumptions) -> List<Share> {
  usages = usages_of(schedule, assumed)
  by_time = usages.map(usage => usage.half_bus_minutes)
  by_distance = schedule.runs.map(run => yearly_tenths_of_km(run, assumed))
  hours = split(budget.paid_hours, by_time)
  wages = split(cost_of(budget, [:driving, :extra_time]), by_time)
  kilometers = split(budget.kilometers, by_distance)
  running = split(cost_of(budget, [:fuel, :upkeep]), by_distance)
  List.filled_by(usages.size, at => Share {
    run: schedule.runs[at],
    pairings: usages[at].pairings,
    paid_hours: hours[at],
    kilometers: kilometers[at],
    cost: wages[at] + running[at],
  })
}

// Time is counted in half buses, so that the two lines of a pair can split the bus that they save.
data Usage { half_bus_minutes: Int = 0, pairings: List<Pairing> = [] }

// There's one for each run, in the same order.
fn usages_of(schedule: Schedule, assumed: Assumptions) -> List<Usage> {
  var usages: Map<RunId, Usage> = Map.of(schedule.runs, run => (run.id(), Usage {}))
  for span in schedule.spans {
    minutes = yearly_minutes(span, assumed)
    for circuit in span.circuits {
      for run in circuit.runs() {
        usages[run.id()].half_bus_minutes += 2 * run.buses_alone() * minutes
      }

      second = circuit.second else continue
      usages[circuit.first.id()].pair_with(second.route, span.period, minutes)
      usages[second.id()].pair_with(circuit.first.route, span.period, minutes)
    }
  }

  usages.values()
}

fn Usage.pair_with(edit self, partner: Route, period: Period, minutes_a_year: Int) {
  @half_bus_minutes -= minutes_a_year
  for edit pairing in @pairings {
    if pairing.partner == partner and pairing.period.end == period.start {
      pairing.period.end = period.end
      return
    }
  }

  @pairings.push(Pairing { partner, period })
}

fn cost_of(budget: Budget, items: [Item]) -> Int {
  budget.charges.filter(charge => items.has(charge.item)).sum(charge => charge.amount())
}

type Whole = Decimal(0)

// Whole shares that add up to the total.
fn split(total: Int, weights: [Int]) -> List<Int> {
  if total == 0 { return List.filled(weights.size, 0) }
  shares = Whole.units(total).split_by_weights(weights) else panic("a total comes from some line")
  shares.map(share => share.units)
}
