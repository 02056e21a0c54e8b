// How many buses are out at each minute of the week, and the busiest of those minutes.
import ./period { Day, Minute, Period, minutes_a_day }
import ./run { Run }
import ./workday { Workday }

pub type Schedule { pub readonly runs: List<Run>, workdays: List<Frozen<Workday>> }

pub fn Schedule.new(runs: [Run]) -> Schedule {
  claim result.runs == runs

  Schedule { runs, workdays: Day.all.map(day => Frozen.of(Workday(runs_on(day, runs)))) }
}

// The same as Schedule(runs), but much quicker if few of them have changed.
pub fn Schedule.with_runs(self, runs: [Run]) -> Schedule {
  workdays = Day.all.map(day => {
    (earlier, today) = (@workdays[Int(day)], runs_on(day, runs))
    if earlier.runs == today { earlier } else { Frozen.of(earlier.with_runs(today)) }
  })

  Schedule { runs, workdays }
}

fn runs_on(day: Day, runs: [Run]) -> List<Run> { runs.filter(run => run.line.period.day == day) }

pub fn Schedule.workday(self, day: Day) -> read Workday { @workdays[Int(day)].value }

// Of the days that this one may follow, the one that has the most buses still out.
pub fn Schedule.night_before(self, day: Day, minute: Size) -> Day {
  day.may_follow().max_by(it => @workday(it).buses[minutes_a_day + minute])
    else panic("every day follows some other")
}

pub fn Schedule.buses_at(self, day: Day, minute: Size) -> Int {
  Int(@workday(day).buses[minute])
    + @workday(@night_before(day, minute)).buses[minutes_a_day + minute]
}

// A rested bus serves any route, so the fleet is sized by the busiest minute, and not by adding up
// each route's own.
pub fn Schedule.fleet(self) -> Int {
  most_at_once(@workday(:weekday).buses, @workday(:saturday).buses, @workday(:sunday).buses)
}

// Takes the buses that each kind of day has out, minute by minute.
pub fn most_at_once(weekday: [i32], saturday: [i32], sunday: [i32]) -> Int {
  var most: i32 = 0
  for minute in 0..minutes_a_day { most = max(most, most_at(minute, weekday, saturday, sunday)) }

  most
}

// The most at one time of day, whichever day it is, and whichever came before it.
pub fn most_at(minute: Minute, weekday: [i32], saturday: [i32], sunday: [i32]) -> i32 {
  late = minutes_a_day + minute
  still_out = max(weekday[late], sunday[late])
  max(
    still_out + max(weekday[minute], saturday[minute]),
    max(still_out, saturday[late]) + sunday[minute],
  )
}

// The first stretch with this many buses out, when no minute has more.
pub data Peak { period: Period, buses: Int }

pub fn Schedule.peak_on(self, day: Day) -> Peak {
  out = List.filled_by(minutes_a_day, minute => @buses_at(day, minute))
  start = out.find_max_by(buses => buses) else panic("a day has minutes")
  var end = start + 1
  while end < minutes_a_day and out[end] == out[start] { end += 1 }

  Peak { period: Period { day, start, end }, buses: out[start] }
}

pub fn Schedule.busiest(self) -> Peak {
  Day.all.map(day => @peak_on(day)).max_by(peak => peak.buses) else panic("there are days")
}

// The buses that it would take if each route kept its own all week.
pub fn Schedule.fleet_without_reuse(self) -> Int {
  @runs.group_by(run => run.route.name).keys().sum(name => {
    own = Day.all.map(day => @workday(day).buses_of(name))
    most_at_once(own[0], own[1], own[2])
  })
}

pub fn Schedule.fleet_without_pairs(self) -> Int {
  most_at_once(
    @workday(:weekday).unpaired,
    @workday(:saturday).unpaired,
    @workday(:sunday).unpaired,
  )
}
