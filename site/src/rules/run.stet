// A run is a line together with all that's needed to give it buses.
import ./line { Gap, Line, RestRule, RouteLine, buses_for }
import ./plan { Plan, Service }
import ./route { Route, name_key }

pub type Run {
  pub readonly route: Route,
  pub line: Line,
  pub readonly rest_rule: RestRule,

  // The keys of the route's terminals, which are compared far more often than they change.
  from_key: Text,
  to_key: Text,
}
  claim @from_key == name_key(@route.from) and @to_key == name_key(@route.to)

pub fn Run.new(route: Route, line: Line, rest_rule: RestRule) -> Run {
  Run { route, line, rest_rule, from_key: name_key(route.from), to_key: name_key(route.to) }
}

pub fn runs_of(plan: Plan) -> List<Run> {
  claim result.map(run => run.terms()) == terms_of(plan.services, plan.assumptions.rest)
  claim result.size == plan.services.sum(service => service.timetable.lines.size)
  claim every service in plan.services {
    every line in service.timetable.lines {
      any run in result {
        run.route == service.route and run.line == line and run.rest_rule == plan.assumptions.rest
      }
    }
  }

  plan.services.flat_map(service => {
    (route, rest_rule) = (service.route, plan.assumptions.rest)
    (from_key, to_key) = (name_key(route.from), name_key(route.to))
    service.timetable.lines.map(line => Run { route, line, rest_rule, from_key, to_key })
  })
}

// All that tells one run from another.
pub spec data Terms { route: Route, line: Line, rest_rule: RestRule }

pub spec fn Run.terms(self) -> Terms { Terms { route: @route, line: @line, rest_rule: @rest_rule } }

pub spec fn terms_of(services: [Service], rest_rule: RestRule) -> [Terms] {
  services.flat_map(service => service.timetable.lines.map(line => Terms {
    route: service.route,
    line,
    rest_rule,
  }))
}

pub fn Run.route_line(self) -> RouteLine { RouteLine { route: @route.name, line: @line } }

pub fn Run.with_gap(self, gap: Gap) -> Run { Run { ..self, line: Line { ..@line, gap } } }

pub fn Run.rest(self) -> Int { @rest_rule.after(@line.round_trip) }

pub fn Run.cycle(self) -> Int { @line.round_trip + @rest() }

pub fn Run.buses_alone(self) -> Int {
  spec trip_and_rest = @line.round_trip + @rest_rule.after(@line.round_trip)
  claim (result - 1) * @line.gap < trip_and_rest <= result * @line.gap

  buses_for(@cycle(), @line.gap)
}

pub fn Run.shared_terminal(self, other: Run) -> Text? {
  claim (result is not none) == share_a_terminal(@route, other.route)

  if other.ends_at(@from_key) { return @route.from }
  if other.ends_at(@to_key) { return @route.to }
  none
}

// Lines share a terminal if they get the same number for one, from the same `numbers`.
pub fn Run.number_terminals(self, edit numbers: Map<Text, Int>) -> (Int, Int) {
  (number_for(@from_key, edit numbers), number_for(@to_key, edit numbers))
}

fn number_for(key: Str, edit numbers: Map<Text, Int>) -> Int {
  // No key has a space at its end, so each blank gets a number of its own.
  numbers.get_or_insert(if key == "" { "{numbers.size} " } else { key }, numbers.size)
}

fn Run.ends_at(self, key: Str) -> Bool { key != "" and (@from_key == key or @to_key == key) }

pub spec fn share_a_terminal(one: Route, other: Route) -> Bool {
  are_one_place(one.from, other.from)
    or are_one_place(one.from, other.to)
    or are_one_place(one.to, other.from)
    or are_one_place(one.to, other.to)
}

// A blank names no place, so two routes can't meet there.
spec fn are_one_place(terminal: Str, other: Str) -> Bool {
  name_key(terminal) != "" and name_key(terminal) == name_key(other)
}
