// All that a planner enters, and the ways to change it.
import json { Json }
import ./assumptions { Assumptions }
import ./change { Change }
import ./line { Gap, Line }
import ./route { Color, Route, Timetable, color_count, name_key }
import ./scenario { Scenario }

pub data Service { route: Route, timetable: Timetable }

// `gone` means that what was to be changed isn't there any more, as when another tab changed it.
pub type Refusal = blank | name_taken | gone

pub data RouteLine { route: Route, line: Line }

// The change at this position would take these lines' round trips over 720 minutes.
pub data TooLong { position: Size, lines: List<RouteLine> }

// A route is known by its name, so no two have the same.
pub type Plan {
  pub title: Text,
  pub assumptions: Assumptions,
  pub readonly services: List<Service>,
  pub readonly scenarios: List<Scenario> = [],
}
  // allow(slow-guard): A city has a few hundred routes at most.
  claim every later in 0..@services.size {
    every earlier in 0..later { @services[earlier].route.name != @services[later].route.name }
  }

pub Plan is Json { omits_defaults = true }

pub fn Plan.new(title: Str) -> Plan { Plan { title, assumptions: Assumptions {}, services: [] } }

// Reads a saved plan, which anyone may have edited by hand. Plan's own claims are tested as it's
// decoded, and this adds the rest of what the forms refuse.
pub fn read_plan(saved: Str) -> Plan? {
  claim if result is some(plan) { is_well_named(plan.services) }

  plan = try json.try_decode<Plan>(saved)
  var seen = Set<Text>()
  for service in plan.services {
    if service.route.has_a_blank() or not seen.add(name_key(service.route.name)) { return none }
  }

  routes = plan.route_names()
  var scenarios_seen = Set<Text>()
  for scenario in plan.scenarios {
    if scenario.is_blank() or not scenarios_seen.add(name_key(scenario.name)) { return none }
    if not scenario.keeps_to(routes) { return none }
  }

  plan
}

// Every route has a name and two terminals, and no two names differ only in their spelling.
spec fn is_well_named(services: [Service]) -> Bool {
  services.all(service => not service.route.has_a_blank())
    and services.all_distinct(service => name_key(service.route.name))
}

pub fn Plan.add_route(edit self, route: Route) {
  spec is_taken = any other in old @services { name_key(other.route.name) == name_key(route.name) }
  claim fails == (route.has_a_blank() or is_taken)
  claim if succeeds {
    @services.size == old @services.size + 1
      and @services.last() is some(added)
      and added.route == route
      and added.timetable.lines.is_empty()
  } else {
    identical(self, old self)
  }

  claim every service in old @services { @services.has(service) }
  claim @title == old @title and @assumptions == old @assumptions
  claim if is_well_named(old @services) { is_well_named(@services) }

  if route.has_a_blank() { fail Refusal.blank }
  if @services.any(other => are_alike(other.route.name, route.name)) { fail Refusal.name_taken }
  @services.push(Service { route, timetable: Timetable() })
}

// `replaced` is the route as the planner saw it.
pub fn Plan.change_route(edit self, replaced: Route, route: Route) {
  // Nothing is overwritten that the planner hasn't seen.
  claim if succeeds {
    @services.map(it => it.route)
      == (old @services).map(it => if it.route == replaced { route } else { it.route })
  } else {
    identical(self, old self)
  }

  spec is_as_seen = any it in old @services { it.route == replaced }
  spec is_taken = any it in old @services {
    it.route != replaced and name_key(it.route.name) == name_key(route.name)
  }

  claim succeeds == (is_as_seen and not route.has_a_blank() and not is_taken)
  claim @services.map(it => it.timetable) == (old @services).map(it => it.timetable)
  claim @title == old @title and @assumptions == old @assumptions
  claim if is_well_named(old @services) { is_well_named(@services) }

  if route.has_a_blank() { fail Refusal.blank }
  position = @services.find_where(service => service.route == replaced) else fail Refusal.gone
  for at, other in @services {
    if at != position and are_alike(other.route.name, route.name) { fail Refusal.name_taken }
  }

  @services[position].route = route
  @scenarios = @scenarios.map(scenario => scenario.following(replaced.name, route.name))
}

pub fn Plan.remove_route(edit self, name: Str) {
  claim every service in old @services { @services.has(service) == (service.route.name != name) }
  claim every service in @services { (old @services).has(service) }
  claim @title == old @title and @assumptions == old @assumptions
  claim if is_well_named(old @services) { is_well_named(@services) }

  _ = @services.remove(@position_of(name))
  @scenarios = @scenarios.map(scenario => scenario.following(name, none))
}

// Adds lines to a route, in place of `replaced` if that's given. It adds all of them or none.
pub fn Plan.put_lines(edit self, name: Str, lines: [Line], replaced: Line? = none) {
  claim if fails { identical(self, old self) }
  claim @title == old @title and @assumptions == old @assumptions

  // No other line is lost, and none is made up.
  claim @services.size == old @services.size
  claim every at in 0..@services.size {
    (before, after) = ((old @services)[at], @services[at])
    if succeeds and before.route.name == name {
      after.route == before.route and every line: Line {
        is_kept = before.timetable.lines.has(line) and replaced != line
        after.timetable.lines.has(line) == (is_kept or lines.has(line))
      }
    } else {
      after == before
    }
  }

  position = @position_of(name)
  var timetable = @services[position].timetable
  if replaced is some(line) and not timetable.remove(line) { fail Refusal.gone }
  for line in lines { timetable.add(line) }
  @services[position].timetable = timetable
}

pub fn Plan.remove_line(edit self, name: Str, line: Line) { @put_lines(name, [], replaced: line) }

pub spec fn Plan.has_line(self, name: Str, line: Line) -> Bool {
  any service in @services {
    service.route.name == name and service.timetable.lines.has(line)
  }
}

pub fn Plan.set_gap(edit self, name: Str, line: Line, gap: Gap) {
  claim succeeds == (old self).has_line(name, line)

  // Nothing changes but that line's gap.
  claim @title == old @title and @assumptions == old @assumptions
  claim @services.size == old @services.size
  claim every at in 0..@services.size {
    (route, lines) = ((old @services)[at].route, (old @services)[at].timetable.lines)
    @services[at].route == route
      and @services[at].timetable.lines.size == lines.size
      and every index in 0..lines.size {
        is_chosen = route.name == name and lines[index] == line
        @services[at].timetable.lines[index]
          == if is_chosen { Line { ..line, gap } } else { lines[index] }
      }
  }

  position = @position_of(name)
  if not @services[position].timetable.set_gap(line, gap) { fail Refusal.gone }
}

// Adds a scenario, or puts it in place of `replaced`, which is one as the planner saw it.
pub fn Plan.put_scenario(edit self, scenario: Scenario, replaced: Scenario? = none) {
  if scenario.is_blank() { fail Refusal.blank }
  position = if replaced is some(earlier) {
    @scenarios.find(earlier) else fail Refusal.gone
  } else {
    @scenarios.size
  }

  if not scenario.keeps_to(@route_names()) { fail Refusal.gone }
  for at, other in @scenarios {
    if at != position and are_alike(other.name, scenario.name) { fail Refusal.name_taken }
  }

  if replaced is none { @scenarios.push(scenario) } else { @scenarios[position] = scenario }
}

pub fn Plan.remove_scenario(edit self, scenario: Scenario) {
  _ = @scenarios.remove(@scenarios.find(scenario) else fail Refusal.gone)
}

// The plan as it is, and then as it would be after each of the changes.
pub fn Plan.stages(self, changes: [Change]) -> List<Plan> {
  var stages: List<Plan> = [copy self]
  for position, change in changes {
    lines = stages[position].made_too_long(change)
    if not lines.is_empty() { fail TooLong { position, lines } }
    stages.push(stages[position].with_change(change))
  }

  stages
}

pub fn Plan.after(self, changes: [Change]) -> Plan { @stages(changes)[changes.size] }

fn Plan.made_too_long(self, change: Change) -> List<RouteLine> {
  @services.filter(service => change.has_route(service.route.name)).flat_map(service => {
    lines = service.timetable.lines.filter(line => change.makes_too_long(line))
    lines.map(line => RouteLine { route: service.route, line })
  })
}

fn Plan.with_change(self, change: Change) -> Plan {
  var plan = copy self
  for edit service in plan.services {
    if change.has_route(service.route.name) {
      service.timetable = change.applied_to(service.timetable)
    }
  }

  plan
}

// Puts the scenario's result in the plan, and removes the scenario.
pub fn Plan.adopt(edit self, scenario: Scenario) {
  var adopted = @after(scenario.changes)
  adopted.remove_scenario(scenario)
  self = adopted
}

// The color that the fewest routes have.
pub fn Plan.next_color(self) -> Color {
  colors = List.filled_by(color_count, index => index + 1)
  colors.min_by(color => @services.count(service => service.route.color == color))
    else panic("there are colors")
}

// Each terminal once, as it was first spelled.
pub fn Plan.terminals(self) -> List<Text> {
  var seen = Set<Text>(), terminals = List<Text>()
  for service in @services {
    for terminal in [service.route.from, service.route.to] {
      if seen.add(name_key(terminal)) { terminals.push(terminal) }
    }
  }

  terminals
}

fn Plan.route_names(self) -> Set<Text> { Set.of(@services.map(service => service.route.name)) }

fn Plan.position_of(self, name: Str) -> Size {
  @services.find_where(service => service.route.name == name) else fail Refusal.gone
}

fn are_alike(name: Str, other: Str) -> Bool { name_key(name) == name_key(other) }
