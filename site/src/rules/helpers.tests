// Short ways to write a plan in a test.
import ./line { Gap, Line, RoundTrip }
import ./period { Day, Period }
import ./plan { Plan }
import ./route { Distance, Route }

pub fn a_route(name: Str, from: Str, to: Str, distance: Distance = 20) -> Route {
  Route { name, from, to, distance }
}

pub fn a_line(hours: Str, round_trip: RoundTrip, gap: Gap, day: Day = :weekday) -> Line {
  Line { period: Period.written(day, hours), round_trip, gap }
}

pub fn a_plan(services: [(Route, List<Line>)]) -> Plan {
  var plan = Plan("Test plan")
  for (route, lines) in services {
    plan.add_route(Route { ..route, color: plan.next_color() })
    plan.put_lines(route.name, lines)
  }

  plan
}
