// The prices and working rules behind a budget. The defaults are only examples.
import ./line { Percent, RestRule }
import ./period { Day }

pub type Pesos = Decimal(2)
pub type Rate = Pesos where 0 <= it <= 10_000, "Give pesos from 0 to 10,000."
pub type BusPrice = Pesos where 0 <= it <= 100_000_000, "Give pesos from 0 to 100,000,000."

const weekdays_a_year = 261
const weeks_a_year = 52

pub type Holidays = Int where 0 <= it <= weekdays_a_year, "Give whole days, from 0 to 261."

pub data Assumptions {
  rest: RestRule = RestRule {},
  wage_per_hour: Rate = 95,
  extra_time: Percent = 12,  // Signing on, meals and driving from the depot.
  fuel_per_km: Rate = 10.50,
  upkeep_per_km: Rate = 4.20,
  empty_running: Percent = 5,  // Kilometers to and from the depot.
  bus_per_year: BusPrice = 420_000,
  spares: Percent = 10,
  overhead: Percent = 8,
  holidays: Holidays = 7,  // Weekdays that get Sunday's service.
}

pub fn Assumptions.days_a_year(self, day: Day) -> Int {
  // The weekdays are what's left of the year (see every_day_is_counted).
  claim if day is :saturday { result == 52 }
  claim if day is :sunday { result == 52 + @holidays }

  match day {
    :weekday => weekdays_a_year - @holidays
    :saturday => weeks_a_year
    :sunday => weeks_a_year + @holidays
  }
}

pub proof fn every_day_is_counted(assumptions: Assumptions) {
  claim Day.all.sum(day => assumptions.days_a_year(day)) == 365
}
