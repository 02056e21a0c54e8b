// How many buses are out at each minute of the week, and the busiest of those minutes.
import ./period { Day, Minute, Period, minutes_a_day }
import ./run { Run }
import ./workday { Workday, lines_settle_the_day }

pub type Schedule { pub readonly runs: List<Run>, workdays: List<Frozen<Workday>> }
  claim @workdays.size == 3 and every day: Day {
    @workdays[Int(day)].runs == @runs.filter(run => run.line.period.day == day)
  }

pub fn Schedule.new(runs: [Run]) -> Schedule {
  claim result.runs == runs

  Schedule { runs, workdays: Day.all.map(day => Frozen.of(Workday(runs_on(day, runs)))) }
}

// The same as Schedule(runs), but much quicker if few of them have changed.
pub fn Schedule.with_runs(self, runs: [Run]) -> Schedule {
  claim if Schedule(runs) returns fresh { fresh == result }

  workdays = Day.all.map(day => {
    (earlier, today) = (@workdays[Int(day)], runs_on(day, runs))
    if earlier.runs == today { earlier } else { Frozen.of(earlier.with_runs(today)) }
  })

  schedule = Schedule { runs, workdays }
  prove if Schedule(runs) returns fresh { fresh == schedule } by {
    if Schedule(runs) returns other { lines_settle_the_week(other, schedule) }
  }

  schedule
}

proof fn lines_settle_the_week(one: Schedule, other: Schedule) {
  claim if one.runs == other.runs { one == other }

  if one.runs == other.runs {
    lines_settle_the_day(one.workday(:weekday), other.workday(:weekday))
    lines_settle_the_day(one.workday(:saturday), other.workday(:saturday))
    lines_settle_the_day(one.workday(:sunday), other.workday(:sunday))
  }
}

fn runs_on(day: Day, runs: [Run]) -> List<Run> { runs.filter(run => run.line.period.day == day) }

pub fn Schedule.workday(self, day: Day) -> read Workday { @workdays[Int(day)].value }

// Of the days that this one may follow, the one that has the most buses still out.
pub fn Schedule.night_before(self, day: Day, minute: Size) -> Day {
  day.may_follow().max_by(it => @workday(it).buses[minutes_a_day + minute])
    else panic("every day follows some other")
}

pub fn Schedule.buses_at(self, day: Day, minute: Size) -> Int {
  require minute < minutes_a_day
  claim every night: Day {
    if can_follow(night, day) { out_at(self, night, day, minute) <= result }
  }

  claim any night: Day {
    can_follow(night, day) and out_at(self, night, day, minute) == result
  }

  Int(@workday(day).buses[minute])
    + @workday(@night_before(day, minute)).buses[minutes_a_day + minute]
}

// A rested bus serves any route, so the fleet is sized by the busiest minute, and not by adding up
// each route's own.
pub fn Schedule.fleet(self) -> Int {
  claim is_enough(result, self)
  claim any minute in 0..minutes_a_day {
    any yesterday: Day {
      any today: Day {
        can_follow(yesterday, today) and out_at(self, yesterday, today, minute) == result
      }
    }
  }

  most_at_once(@workday(:weekday).buses, @workday(:saturday).buses, @workday(:sunday).buses)
}

pub spec fn is_enough(fleet: Int, schedule: Schedule) -> Bool {
  every yesterday: Day {
    every today: Day {
      every minute in 0..minutes_a_day {
        if can_follow(yesterday, today) { out_at(schedule, yesterday, today, minute) <= fleet }
      }
    }
  }
}

spec fn can_follow(yesterday: Day, today: Day) -> Bool {
  yesterday is not :saturday or today is :sunday
}

spec fn out_at(schedule: Schedule, yesterday: Day, today: Day, minute: Int) -> Int {
  require 0 <= minute < minutes_a_day

  Int(schedule.workday(yesterday).buses[1440 + minute]) + schedule.workday(today).buses[minute]
}

// Takes the buses that each kind of day has out, minute by minute.
pub fn most_at_once(weekday: [i32], saturday: [i32], sunday: [i32]) -> Int {
  claim every minute in 0..minutes_a_day { most_at(minute, weekday, saturday, sunday) <= result }
  claim any minute in 0..minutes_a_day { most_at(minute, weekday, saturday, sunday) == result }

  var most = most_at(0, weekday, saturday, sunday)
  for minute in 1..minutes_a_day { most = max(most, most_at(minute, weekday, saturday, sunday)) }

  most
}

// The most at one time of day, whichever day it is, and whichever came before it.
pub fn most_at(minute: Minute, weekday: [i32], saturday: [i32], sunday: [i32]) -> i32 {
  late = minutes_a_day + minute
  still_out = max(weekday[late], sunday[late])
  max(
    still_out + max(weekday[minute], saturday[minute]),
    max(still_out, saturday[late]) + sunday[minute],
  )
}

// The first stretch with this many buses out, when no minute has more.
pub data Peak { period: Period, buses: Int }

pub fn Schedule.peak_on(self, day: Day) -> Peak {
  out = List.filled_by(minutes_a_day, minute => @buses_at(day, minute))
  start = out.find_max_by(buses => buses) else panic("a day has minutes")
  var end = start + 1
  while end < minutes_a_day and out[end] == out[start] { end += 1 }

  Peak { period: Period { day, start, end }, buses: out[start] }
}

pub fn Schedule.busiest(self) -> Peak {
  Day.all.map(day => @peak_on(day)).max_by(peak => peak.buses) else panic("there are days")
}

// The buses that it would take if each route kept its own all week.
pub fn Schedule.fleet_without_reuse(self) -> Int {
  @runs.group_by(run => run.route.name).keys().sum(name => {
    own = Day.all.map(day => @workday(day).buses_of(name))
    most_at_once(own[0], own[1], own[2])
  })
}

pub fn Schedule.fleet_without_pairs(self) -> Int {
  most_at_once(
    @workday(:weekday).unpaired,
    @workday(:saturday).unpaired,
    @workday(:sunday).unpaired,
  )
}
