// A circuit is the buses that one route, or a pair, has out at some minute.
import ./departures { Departures }
import ./pair { Pair }
import ./period { Day, Minute, minutes_a_day }
import ./roster { Roster }
import ./run { Run }
import ./schedule { Schedule }

// `day` is the one that its buses left on, and `minute` is counted from the start of that.
pub data Circuit { rosters: List<Frozen<Roster>>, pair: Pair?, day: Day, minute: Size }

// Those that are left from the night before come first.
pub fn circuits_at(schedule: Schedule, day: Day, minute: Minute) -> List<Circuit> {
  sent_on(schedule.night_before(day, minute), schedule, minutes_a_day + minute)
    + sent_on(day, schedule, minute)
}

fn sent_on(day: Day, schedule: Schedule, minute: Size) -> List<Circuit> {
  workday = schedule.workday(day)
  pairs = workday.pairs.filter(pair => pair.stretch.has(minute))
  var circuits = List<Circuit>()
  for roster in workday.rosters {
    if roster.buses_at(minute) == 0 { continue }
    pair = pairs.first_where(it => it.has_route(roster.route().name)) else {
      circuits.push(Circuit { rosters: [roster], pair: none, day, minute })
      continue
    }

    if pair.first.route == roster.route() {
      circuits.push(Circuit {
        rosters: [roster, workday.roster_of(pair.second)],
        pair,
        day,
        minute,
      })
    }
  }

  circuits
}

pub fn Circuit.buses(self) -> Int {
  @rosters.sum(roster => roster.buses_at(@minute)) - Int(@pair is not none)
}

pub fn Circuit.is_overnight(self) -> Bool { @minute >= minutes_a_day }

// True if its buses are only finishing, and no more are due to leave.
pub fn Circuit.is_finishing(self) -> Bool {
  not @rosters.any(roster => roster.is_in_period(@minute))
}

// A pair's two lines, or else the route's latest.
pub fn Circuit.runs(self) -> List<Run> {
  if @pair is some(pair) { return [pair.first, pair.second] }
  latest = @rosters[0].lines.last_where(line => line.is_under_way(@minute))
    else panic("a bus is out for some line")
  [latest.run]
}

// The lines whose periods are over, and whose buses aren't all free yet.
pub fn Circuit.ended_lines(self) -> List<Departures> {
  @rosters.flat_map(roster => {
    roster.lines.filter(line => line.is_under_way(@minute) and not line.is_in_period(@minute))
  })
}
