import ./helpers { a_line, a_plan, a_route, from_centro }
import ./offer { links_among }
import ./line { Line }
import ./run { runs_of }
import ./sweep { matches_through }

fn workday_of(routes: List<List<Line>>) -> Workday { Workday(runs_of(from_centro(routes))) }

fn told(workday: Workday) -> List<Text> {
  workday.pairs.map(it => "{it.first.route.name}+{it.second.route.name} {it.stretch.hours()}")
}

test "a pair saves a bus from when both routes have their full numbers, until one has fewer" {
  workday = workday_of([
    [a_line("05:30-09:00", 74, 10), a_line("09:00-16:00", 64, 15)],
    [a_line("05:30-09:00", 58, 10), a_line("09:00-16:00", 48, 20)],
  ])
  expect told(workday) == ["A+B 06:50–09:12"]
  expect workday.rosters.map(roster => roster.buses_at(300)) == [9, 7]
  expect workday.buses[300] == 15 and workday.buses.max() == 15 and workday.unpaired.max() == 16
  expect workday.paid_minutes == 6_540
}

test "a pair that's counted for 90 minutes is paid for all four of its trips" {
  line = a_line("06:00-07:30", 25, 60)
  workday = workday_of([[line], [line]])
  expect workday.buses.max() == 1 and workday.buses.sum() == 90 and workday.paid_minutes == 120
}

test "a line that's finishing can pair with one that has just begun" {
  workday = workday_of([[a_line("06:00-07:10", 25, 60)], [a_line("07:10-09:00", 25, 60)]])
  expect told(workday) == ["A+B 07:10–07:30"]
}

// From 07:10 to 07:30, both of the first route's lines are under way, and each has a partner.
test "a route is in one pair at a time, and never with itself" {
  both: List<Line> = [a_line("06:00-07:10", 25, 60), a_line("07:10-07:50", 25, 70)]
  workday = workday_of([both, [a_line("06:00-07:30", 25, 60)], [a_line("05:50-07:50", 25, 70)]])
  expect ["B", "C"].any(either => {
    told(workday) == ["A+B 06:00–07:10", "A+{either} 07:10–07:30", "A+C 07:30–07:50"]
  })

  expect told(workday_of([[a_line("06:00-07:10", 25, 60), a_line("07:10-09:00", 25, 60)]])) == []
}

test "the longest trip, at the day's last minute, is counted to the end of its rest" {
  var plan = a_plan([(a_route("N", "Centro", "Norte"), [a_line("03:59-04:00", 720, 240)])])
  plan.assumptions.rest.percent = 100
  expect Workday(runs_of(plan)).buses.sum() == 1_440
}

test "no line of a lone trip's stretch pairs, but the route's other stretches do" {
  (lone, empty) = (a_line("06:00-06:05", 25, 60), a_line("06:05-06:50", 25, 60))
  workday =
    workday_of([[lone, empty, a_line("06:51-08:00", 25, 60)], [a_line("06:00-12:00", 25, 60)]])
  expect told(workday) == ["A+B 06:51–08:21"]
}

type Few = Int where 0 <= it <= 2
data Spoke { hub: Few, hours: Few, slack: Few }

test "the districts' pairs end in the order that they would if the city were matched at once" (
  spokes: [Spoke; 12],
) {
  workday = Workday(runs_of(a_plan(List.filled_by(spokes.size, at => {
    hours = ["06:00-09:00", "06:00-07:30", "06:50-09:00"][spokes[at].hours]
    line = a_line(hours, [42, 40, 37][spokes[at].slack], 10)
    (a_route("{at}", "Hub {spokes[at].hub}", "Sur {at}"), [line])
  }))))

  windows = windows_in(workday.rosters)
  at_once = matches_through(windows.map(window => window.stretch), links_among(windows))
  expect workday.pairs_as_they_end() == pairs_among(windows, at_once)
}
