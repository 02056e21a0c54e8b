import ./helpers { a_line, a_plan, a_route }
import ./period { clock }
import ./run { runs_of }

fn times(lines: List<Line>) -> List<Text> {
  runs = runs_of(a_plan([(a_route("N", "Centro", "Norte"), lines)]))
  departures_of(runs).flat_map(line => line.trips()).map(trip => clock(trip.leaves))
}

test "a bus leaves as a period starts, and none at its very end" {
  expect times([a_line("06:00-07:00", 40, 25)]) == ["06:00", "06:25", "06:50"]
  expect times([a_line("06:00-07:00", 40, 10)]).size == 6
}

test "the next line's first bus follows by the shorter gap, whichever line was entered first" {
  all = times([a_line("09:00-12:00", 63, 15), a_line("06:00-09:00", 63, 7)])
  expect all.size == 38 and all[24..28] == ["08:48", "08:55", "09:02", "09:17"]
  expect times([a_line("06:00-06:35", 40, 30), a_line("06:35-07:00", 40, 10)])
    == ["06:00", "06:30", "06:40", "06:50"]
}

test "a line's first bus never leaves before its own period" {
  expect times([a_line("06:00-06:25", 40, 30), a_line("06:25-06:40", 40, 10)])
    == ["06:00", "06:25", "06:35"]
}

test "after a break, however short, a line starts afresh" {
  expect times([a_line("06:00-06:05", 40, 30), a_line("06:06-06:30", 40, 30)]) == ["06:00", "06:06"]
}

test "a line that sends no bus passes on the latest departure, with that one's gap" {
  (early, late) = (a_line("06:00-06:05", 40, 30), a_line("06:10-07:00", 40, 60))
  expect times([early, a_line("06:05-06:10", 40, each(10, 45)), late]) == ["06:00", "06:30"]
}
