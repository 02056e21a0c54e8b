// All that a planner enters, and the ways to change it.
import json { Json }
import ./assumptions { Assumptions }
import ./line { Gap, Line }
import ./route { Route, Timetable, name_key }
import ./scenario { Scenario }

pub data Service { route: Route, timetable: Timetable }

// `gone` means that what was to be changed isn't there any more, as when another tab changed it.
pub type Refusal = blank | name_taken | gone

// A route is known by its name, so no two have the same.
pub type Plan {
  pub title: Text,
  pub assumptions: Assumptions,
  pub readonly services: List<Service>,
  pub readonly scenarios: List<Scenario> = [],
}
  // allow(slow-guard): A city has a few hundred routes at most.
  claim every later in 0..@services.size {
    every earlier in 0..later { @services[earlier].route.name != @services[later].route.name }
  }

pub Plan is Json { omits_defaults = true }

pub fn Plan.new(title: Str) -> Plan { Plan { title, assumptions: Assumptions {}, services: [] } }

// Every route has a name and two terminals, and no two names differ only in their spelling.
pub spec fn is_well_named(services: [Service]) -> Bool {
  services.all(service => not service.route.has_a_blank())
    and services.all_distinct(service => name_key(service.route.name))
}

// Scenarios are named as routes are, and choose only routes that are there.
pub spec fn Plan.has_sound_scenarios(self) -> Bool {
  @scenarios.all(scenario => not scenario.is_blank() and has_routes_of(scenario, @services))
    and @scenarios.all_distinct(scenario => name_key(scenario.name))
}

spec fn has_routes_of(scenario: Scenario, services: [Service]) -> Bool {
  every name: Text {
    if scenario.chooses(name) { services.any(service => service.route.name == name) }
  }
}

spec fn all_follow(before: [Scenario], after: [Scenario], route: Str, new_name: Text?) -> Bool {
  after.size == before.size and every at, it in after { it.follows(before[at], route, new_name) }
}

pub fn Plan.add_route(edit self, route: Route) {
  spec is_taken = any other in old @services { name_key(other.route.name) == name_key(route.name) }
  claim fails == (route.has_a_blank() or is_taken)
  claim if succeeds {
    @services.size == old @services.size + 1
      and @services.last() is some(added)
      and added.route == route
      and added.timetable.lines.is_empty()
  } else {
    identical(self, old self)
  }

  claim every service in old @services { @services.has(service) }
  claim @title == old @title and @assumptions == old @assumptions
  claim if is_well_named(old @services) { is_well_named(@services) }
  claim @scenarios == old @scenarios
  claim if (old self).has_sound_scenarios() { @has_sound_scenarios() }

  if route.has_a_blank() { fail Refusal.blank }
  if @services.any(other => are_alike(other.route.name, route.name)) { fail Refusal.name_taken }
  @services.push(Service { route, timetable: Timetable() })
}

// `replaced` is the route as the planner saw it.
pub fn Plan.change_route(edit self, replaced: Route, route: Route) {
  // Nothing is overwritten that the planner hasn't seen.
  claim if succeeds {
    @services.map(it => it.route)
      == (old @services).map(it => if it.route == replaced { route } else { it.route })
  } else {
    identical(self, old self)
  }

  spec is_as_seen = any it in old @services { it.route == replaced }
  spec is_taken = any it in old @services {
    it.route != replaced and name_key(it.route.name) == name_key(route.name)
  }

  claim succeeds == (is_as_seen and not route.has_a_blank() and not is_taken)
  claim @services.map(it => it.timetable) == (old @services).map(it => it.timetable)
  claim @title == old @title and @assumptions == old @assumptions
  claim if is_well_named(old @services) { is_well_named(@services) }
  claim if succeeds {
    all_follow(old @scenarios, @scenarios, replaced.name, route.name)
  }

  claim if (old self).has_sound_scenarios() { @has_sound_scenarios() }

  if route.has_a_blank() { fail Refusal.blank }
  position = @services.find_where(service => service.route == replaced) else fail Refusal.gone
  for at, other in @services {
    if at != position and are_alike(other.route.name, route.name) { fail Refusal.name_taken }
  }

  @services[position].route = route
  @scenarios = @scenarios.map(scenario => scenario.following(replaced.name, route.name))
}

pub fn Plan.remove_route(edit self, name: Str) {
  claim every service in old @services { @services.has(service) == (service.route.name != name) }
  claim every service in @services { (old @services).has(service) }
  claim @title == old @title and @assumptions == old @assumptions
  claim if is_well_named(old @services) { is_well_named(@services) }
  claim if succeeds { all_follow(old @scenarios, @scenarios, name, none) }
  claim if (old self).has_sound_scenarios() { @has_sound_scenarios() }

  _ = @services.remove(@position_of(name))
  @scenarios = @scenarios.map(scenario => scenario.following(name, none))
}

// Adds lines to a route, in place of `replaced` if that's given. It adds all of them or none.
pub fn Plan.put_lines(edit self, name: Str, lines: [Line], replaced: Line? = none) {
  claim if fails { identical(self, old self) }
  claim @title == old @title and @assumptions == old @assumptions
  claim @scenarios == old @scenarios

  // No other line is lost, and none is made up.
  claim @services.size == old @services.size
  claim every at in 0..@services.size {
    (before, after) = ((old @services)[at], @services[at])
    if succeeds and before.route.name == name {
      after.route == before.route and every line: Line {
        is_kept = before.timetable.lines.has(line) and replaced != line
        after.timetable.lines.has(line) == (is_kept or lines.has(line))
      }
    } else {
      after == before
    }
  }

  position = @position_of(name)
  var timetable = @services[position].timetable
  if replaced is some(line) and not timetable.remove(line) { fail Refusal.gone }
  for line in lines { timetable.add(line) }
  @services[position].timetable = timetable
}

pub fn Plan.remove_line(edit self, name: Str, line: Line) { @put_lines(name, [], replaced: line) }

pub spec fn Plan.has_line(self, name: Str, line: Line) -> Bool {
  any service in @services {
    service.route.name == name and service.timetable.lines.has(line)
  }
}

// For a line that the planner changes by hand, to a gap that may be longer.
pub fn Plan.set_gap(edit self, name: Str, line: Line, gap: Gap) {
  claim succeeds == (old self).has_line(name, line)

  // Nothing changes but that line's gap.
  claim @title == old @title and @assumptions == old @assumptions
  claim @scenarios == old @scenarios
  claim @services.size == old @services.size
  claim every at in 0..@services.size {
    (route, lines) = ((old @services)[at].route, (old @services)[at].timetable.lines)
    @services[at].route == route
      and @services[at].timetable.lines.size == lines.size
      and every index in 0..lines.size {
        is_chosen = route.name == name and lines[index] == line
        @services[at].timetable.lines[index]
          == if is_chosen { Line { ..line, gap } } else { lines[index] }
      }
  }

  position = @position_of(name)
  if not @services[position].timetable.set_gap(line, gap) { fail Refusal.gone }
}

// Gives the routes other lines, all at once. `timetables` has one for each route.
pub fn Plan.with_timetables(self, timetables: [Timetable]) -> Plan {
  proved require timetables.size == @services.size
  claim result.differs_only_in_lines(self)
  claim every at, service in result.services { service.timetable == timetables[at] }

  services = List.filled_by(@services.size, at => Service {
    route: @services[at].route,
    timetable: timetables[at],
  })

  Plan { title: @title, assumptions: @assumptions, services, scenarios: @scenarios }
}

pub spec fn Plan.differs_only_in_lines(self, other: Plan) -> Bool {
  @title == other.title
    and @assumptions == other.assumptions
    and @scenarios == other.scenarios
    and @services.size == other.services.size
    and every at, service in @services { service.route == other.services[at].route }
}

// Adds a scenario, or puts it in place of `replaced`, which is one as the planner saw it.
pub fn Plan.put_scenario(edit self, scenario: Scenario, replaced: Scenario? = none) {
  claim @services == old @services and @title == old @title and @assumptions == old @assumptions
  claim if fails { identical(self, old self) } else { @scenarios.has(scenario) }
  claim every other in old @scenarios { replaced == other or @scenarios.has(other) }
  claim if (old self).has_sound_scenarios() { @has_sound_scenarios() }

  if scenario.is_blank() { fail Refusal.blank }
  position = if replaced is some(earlier) {
    @scenarios.find(earlier) else fail Refusal.gone
  } else {
    @scenarios.size
  }

  if not scenario.keeps_to(@route_names()) { fail Refusal.gone }
  for at, other in @scenarios {
    if at != position and are_alike(other.name, scenario.name) { fail Refusal.name_taken }
  }

  if replaced is none { @scenarios.push(scenario) } else { @scenarios[position] = scenario }
}

pub fn Plan.remove_scenario(edit self, scenario: Scenario) {
  claim succeeds == (old @scenarios).has(scenario)
  claim @services == old @services and @title == old @title and @assumptions == old @assumptions
  claim if succeeds {
    is_without(scenario, old @scenarios, @scenarios)
  } else {
    identical(self, old self)
  }

  claim if (old self).has_sound_scenarios() { @has_sound_scenarios() }

  _ = @scenarios.remove(@scenarios.find(scenario) else fail Refusal.gone)
}

pub spec fn is_without(scenario: Scenario, before: [Scenario], after: [Scenario]) -> Bool {
  before.find(scenario) is some(at) and after == before[..at] + before[at + 1..]
}

pub fn Plan.route_names(self) -> Set<Text> { Set.of(@services.map(service => service.route.name)) }

fn Plan.position_of(self, name: Str) -> Size {
  @services.find_where(service => service.route.name == name) else fail Refusal.gone
}

fn are_alike(name: Str, other: Str) -> Bool { name_key(name) == name_key(other) }
