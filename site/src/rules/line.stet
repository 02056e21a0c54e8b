// A line item of the budget, and the whole buses that it takes.
import ./period { Period }

// These limits are far beyond any city bus, and are there to catch a slip of the keyboard.
pub const max_gap = 240

pub type Gap = Int where 1 <= it <= max_gap, "Give whole minutes, from 1 to 240."
pub type RoundTrip = Int where 1 <= it <= 720, "Give whole minutes, from 1 to 720."
pub type RestMinutes = Int where 0 <= it <= 120, "Give whole minutes, from 0 to 120."
pub type Percent = Int where 0 <= it <= 100, "Give a whole number, from 0 to 100."

// During `period` a bus leaves every `gap` minutes, and is back `round_trip` minutes later.
pub data Line { period: Period, round_trip: RoundTrip, gap: Gap }

// One line of a plan, by its route's name. No two of a plan's lines have the same.
pub data RouteLine { route: Text, line: Line }

// After each round trip, a bus rests for a share of that trip, and never less than a minimum.
pub data RestRule { minimum: RestMinutes = 5, percent: Percent = 10 }

pub fn RestRule.after(self, round_trip: RoundTrip) -> Int {
  claim result >= @minimum and result * 100 >= round_trip * @percent
  claim result == @minimum or (result - 1) * 100 < round_trip * @percent

  max(@minimum, (round_trip * @percent).ceil_div(100))
}

// `cycle` is the time from a bus's departure until it has rested and can leave again.
pub fn buses_for(cycle: Int, gap: Gap) -> Int {
  // The first bus is ready when its turn comes round, and with one bus fewer it wouldn't be.
  claim (result - 1) * gap < cycle <= result * gap

  cycle.ceil_div(gap)
}
