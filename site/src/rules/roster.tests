import ./helpers { Piece, a_line, a_plan, a_route, plan_in_pieces }
import ./line { Line }
import ./run { runs_of }

fn roster_of(lines: List<Line>) -> Roster {
  Roster(runs_of(a_plan([(a_route("N", "Centro", "Norte"), lines)])))
}

fn buses_after_six(lines: List<Line>, minutes: [Size]) -> List<Int> {
  minutes.map(minute => roster_of(lines).buses_at(120 + minute))
}

fn shown(lines: List<Line>) -> List<Int> {
  roster = roster_of(lines)
  roster.runs.map(run => roster.buses_shown(run))
}

test "buses join one by one, and each is counted until it has rested" {
  minutes: List<Size> = [0, 9, 10, 20, 98, 99, 109, 118, 119]
  expect buses_after_six([a_line("06:00-06:30", 90, 10)], minutes) == [1, 1, 2, 3, 3, 2, 1, 1, 0]
}

test "a rested bus waits to leave, but only during the route's periods" {
  expect buses_after_six([a_line("06:00-07:40", 25, 60)], [29, 30, 59, 60, 99, 100])
    == [1, 1, 1, 1, 1, 0]
}

test "only one bus waits, however many have rested" {
  // Buses leave at 06:00, 06:05 and 06:10, and are rested half an hour later.
  lines: List<Line> = [a_line("06:00-06:10", 25, 5), a_line("06:10-08:00", 25, 60)]
  expect buses_after_six(lines, [29, 30, 35, 40, 70]) == [3, 3, 2, 1, 1]
}

test "a bus that's rested at the very minute of a departure isn't kept waiting" {
  expect buses_after_six([a_line("06:00-08:00", 25, 10)], [29, 30, 31]) == [3, 3, 3]
}

test "a line shows its full number, or the most that its route has if that's fewer" {
  expect shown([a_line("06:30-07:00", 90, 10)]) == [3]
  expect shown([a_line("06:00-09:00", 63, 7), a_line("09:00-12:00", 63, 15)]) == [10, 5]
}

test "a route can pair while it has exactly the full number of a line that's under way" {
  roster = roster_of([a_line("05:30-09:00", 74, 10), a_line("09:00-16:00", 64, 15)])

  // The buses of 07:50 and 08:50 are rested 82 minutes later.
  expect roster.windows.map(it => "{it.stretch.hours()} every {it.runs[0].line.gap}")
    == ["06:50–09:12 every 10", "10:12–16:00 every 15"]
}

test "one minute that's counted by itself has what the roster has" (pieces: [Piece; 12]) {
  runs = runs_of(plan_in_pieces(pieces))
  for own in runs.group_by(run => (run.route.name, run.line.period.day)).values() {
    roster = Roster(own)
    for minute in 0..=roster.buses.size {
      expect buses_at_one_minute(roster.lines, minute) == roster.buses_at(minute)
    }
  }
}
