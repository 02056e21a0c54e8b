// What a schedule takes in a year, and what that costs.
import ./assumptions { Assumptions, Pesos }
import ./line { Percent }
import ./period { Day }
import ./plan { Plan }
import ./run { runs_of }
import ./schedule { Schedule, is_enough }
import ./workday { trips_and_rests }

pub table Item | label: Str                 | unit: Str | units: Str {
  driving      | "Drivers on the road"      | "hour"    | "hours"
  extra_time   | "Drivers’ other paid time" | "hour"    | "hours"
  fuel         | "Fuel"                     | "km"      | "km"
  upkeep       | "Upkeep and tires"         | "km"      | "km"
  buses        | "Buses in service"         | "bus"     | "buses"
  spares       | "Spare buses"              | "bus"     | "buses"
}

// Quantities are whole, so that anyone can check a printed row with a calculator.
pub data Charge { item: Item, quantity: Int, price: Pesos }

// In whole pesos, as every total is.
pub fn Charge.amount(self) -> Int {
  claim -50 < result * 100 - @quantity * @price.units <= 50

  (@quantity * @price.units + 50).floor_div(100)
}

pub data Budget {
  fleet: Int,
  spares: Int,
  paid_hours: Int,
  kilometers: Int,
  charges: List<Charge>,
  overhead: Int,
  total: Int,
}

pub fn Budget.of_plan(plan: Plan) -> Budget { Budget(Schedule(runs_of(plan)), plan.assumptions) }

pub fn Budget.new(schedule: Schedule, assumed: Assumptions) -> Budget {
  // No moment needs a bus that isn't paid for.
  claim is_enough(result.fleet, schedule)
  claim result.fleet == schedule.fleet()
  claim result.spares == share_rounded_up(result.fleet, assumed.spares)

  // A driver is paid while a bus is counted, and each departure is a whole round trip.
  spec on_the_road = minutes_out(schedule, assumed).ceil_div(60)
  spec other_time = share_rounded_up(on_the_road, assumed.extra_time)
  spec in_service = tenths_driven(schedule, assumed).ceil_div(10)
  claim result.paid_hours == on_the_road + other_time
  claim result.kilometers == in_service + share_rounded_up(in_service, assumed.empty_running)

  // Each item is charged once, at the planner's own price.
  claim result.charges.size == 6
    and result.charges[0].is_for(:driving, on_the_road, assumed.wage_per_hour)
    and result.charges[1].is_for(:extra_time, other_time, assumed.wage_per_hour)
    and result.charges[2].is_for(:fuel, result.kilometers, assumed.fuel_per_km)
    and result.charges[3].is_for(:upkeep, result.kilometers, assumed.upkeep_per_km)
    and result.charges[4].is_for(:buses, result.fleet, assumed.bus_per_year)
    and result.charges[5].is_for(:spares, result.spares, assumed.bus_per_year)

  claim result.overhead
    == share_rounded_up(result.charges.sum(charge => charge.amount()), assumed.overhead)
  claim result.total == result.charges.sum(charge => charge.amount()) + result.overhead

  // Whatever is entered, every trip is paid for in full, with its rest and its kilometers.
  claim result.charges[0].quantity * 60
    >= Day.all.sum(day => trips_and_rests(schedule.workday(day).rosters) * assumed.days_a_year(day))
  claim result.paid_hours * 60 >= minutes_out(schedule, assumed)
  claim result.kilometers * 10 >= tenths_driven(schedule, assumed)

  fleet = schedule.fleet()
  spares = part_of(fleet, assumed.spares)
  bus_minutes = Day.all.sum(day => schedule.workday(day).paid_minutes * assumed.days_a_year(day))
  prove every day: Day {
    trips_and_rests(schedule.workday(day).rosters) * assumed.days_a_year(day)
      <= schedule.workday(day).paid_minutes * assumed.days_a_year(day)
  }

  road_hours = bus_minutes.ceil_div(60)
  extra_hours = part_of(road_hours, assumed.extra_time)
  tenths = Day.all.sum(day => schedule.workday(day).tenths_of_km * assumed.days_a_year(day))
  service_km = tenths.ceil_div(10)
  kilometers = service_km + part_of(service_km, assumed.empty_running)
  charges: List<Charge> = [
    Charge { item: :driving, quantity: road_hours, price: assumed.wage_per_hour },
    Charge { item: :extra_time, quantity: extra_hours, price: assumed.wage_per_hour },
    Charge { item: :fuel, quantity: kilometers, price: assumed.fuel_per_km },
    Charge { item: :upkeep, quantity: kilometers, price: assumed.upkeep_per_km },
    Charge { item: :buses, quantity: fleet, price: assumed.bus_per_year },
    Charge { item: :spares, quantity: spares, price: assumed.bus_per_year },
  ]
  subtotal = charges.sum(charge => charge.amount())
  overhead = part_of(subtotal, assumed.overhead)
  paid_hours = road_hours + extra_hours
  Budget { fleet, spares, paid_hours, kilometers, charges, overhead, total: subtotal + overhead }
}

spec fn minutes_out(schedule: Schedule, assumed: Assumptions) -> Int {
  Day.all.sum(day => schedule.workday(day).paid_minutes * assumed.days_a_year(day))
}

spec fn tenths_driven(schedule: Schedule, assumed: Assumptions) -> Int {
  Day.all.sum(day => schedule.workday(day).tenths_of_km * assumed.days_a_year(day))
}

spec fn share_rounded_up(whole: Int, percent: Int) -> Int {
  claim (result - 1) * 100 < whole * percent <= result * 100

  (whole * percent + 99).floor_div(100)
}

spec fn Charge.is_for(self, item: Item, quantity: Int, price: Pesos) -> Bool {
  @item == item and @quantity == quantity and @price == price
}

// It's rounded up, since nobody can buy part of a spare bus.
fn part_of(whole: Int, percent: Percent) -> Int { (whole * percent).ceil_div(100) }

// How much more one budget has than another.
pub data Difference { fleet: Int = 0, paid_hours: Int = 0, kilometers: Int = 0, total: Int = 0 }

pub fn Budget.minus(self, other: Budget) -> Difference {
  Difference {
    fleet: @fleet - other.fleet,
    paid_hours: @paid_hours - other.paid_hours,
    kilometers: @kilometers - other.kilometers,
    total: @total - other.total,
  }
}
