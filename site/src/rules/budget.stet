// What a schedule takes in a year, and what that costs.
import ./assumptions { Assumptions, Pesos }
import ./line { Percent }
import ./plan { Plan }
import ./run { Run, runs_of }
import ./schedule { Schedule, Span }

pub table Item | label: Str                 | unit: Str | units: Str {
  driving      | "Drivers on the road"      | "hour"    | "hours"
  extra_time   | "Drivers’ other paid time" | "hour"    | "hours"
  fuel         | "Fuel"                     | "km"      | "km"
  upkeep       | "Upkeep and tires"         | "km"      | "km"
  buses        | "Buses in service"         | "bus"     | "buses"
  spares       | "Spare buses"              | "bus"     | "buses"
}

// Quantities are whole, so that anyone can check a printed row with a calculator.
pub data Charge { item: Item, quantity: Int, price: Pesos }

// In whole pesos, as every total is.
pub fn Charge.amount(self) -> Int {
  claim -50 < result * 100 - @quantity * @price.units <= 50

  (@quantity * @price.units + 50).floor_div(100)
}

pub data Budget {
  fleet: Int,
  spares: Int,
  paid_hours: Int,
  kilometers: Int,
  charges: List<Charge>,
  overhead: Int,
  total: Int,
}

pub fn Budget.of_plan(plan: Plan) -> Budget { Budget(Schedule(runs_of(plan)), plan.assumptions) }

pub fn Budget.new(schedule: Schedule, assumed: Assumptions) -> Budget {
  // No moment needs a bus that isn't paid for.
  claim every span in schedule.spans { span.buses() <= result.fleet }
  claim result.fleet == schedule.fleet()
  claim result.charges.has(Charge {
    item: :buses,
    quantity: result.fleet,
    price: assumed.bus_per_year,
  })

  claim result.total == result.charges.sum(charge => charge.amount()) + result.overhead

  fleet = schedule.fleet()
  spares = part_of(fleet, assumed.spares)
  bus_minutes = schedule.spans.sum(span => span.buses() * yearly_minutes(span, assumed))
  road_hours = bus_minutes.ceil_div(60)
  extra_hours = part_of(road_hours, assumed.extra_time)
  service_km = schedule.runs.sum(run => yearly_tenths_of_km(run, assumed)).ceil_div(10)
  kilometers = service_km + part_of(service_km, assumed.empty_running)
  charges: List<Charge> = [
    Charge { item: :driving, quantity: road_hours, price: assumed.wage_per_hour },
    Charge { item: :extra_time, quantity: extra_hours, price: assumed.wage_per_hour },
    Charge { item: :fuel, quantity: kilometers, price: assumed.fuel_per_km },
    Charge { item: :upkeep, quantity: kilometers, price: assumed.upkeep_per_km },
    Charge { item: :buses, quantity: fleet, price: assumed.bus_per_year },
    Charge { item: :spares, quantity: spares, price: assumed.bus_per_year },
  ]
  subtotal = charges.sum(charge => charge.amount())
  overhead = part_of(subtotal, assumed.overhead)
  paid_hours = road_hours + extra_hours
  Budget { fleet, spares, paid_hours, kilometers, charges, overhead, total: subtotal + overhead }
}

pub fn yearly_minutes(span: Span, assumed: Assumptions) -> Int {
  span.period.minutes() * assumed.days_a_year(span.period.day)
}

pub fn yearly_tenths_of_km(run: Run, assumed: Assumptions) -> Int {
  run.line.departures() * run.route.distance.units * assumed.days_a_year(run.line.period.day)
}

// It's rounded up, since nobody can buy part of a spare bus.
fn part_of(whole: Int, percent: Percent) -> Int { (whole * percent).ceil_div(100) }

// How much more one budget has than another.
pub data Difference { fleet: Int = 0, paid_hours: Int = 0, kilometers: Int = 0, total: Int = 0 }

pub fn Budget.minus(self, other: Budget) -> Difference {
  Difference {
    fleet: @fleet - other.fleet,
    paid_hours: @paid_hours - other.paid_hours,
    kilometers: @kilometers - other.kilometers,
    total: @total - other.total,
  }
}
