// Takes a plan through a list of changes, each of which applies to the result of those above it.
import ./change { Change }
import ./line { RouteLine }
import ./plan { Plan, is_well_named, is_without }
import ./scenario { Scenario }

// The change at this position would take these lines' round trips over 720 minutes.
pub data TooLong { position: Size, lines: List<RouteLine> }

// The plan as it is, and then as it would be after each of the changes.
pub fn stages_of(plan: Plan, changes: [Change]) -> List<Plan> {
  claim if succeeds {
    result.size == changes.size + 1
      and result[0] == plan
      and result.all(stage => stage.differs_only_in_lines(plan))
      and every at, change in changes { makes(change, result[at], result[at + 1]) }
  } else {
    changes.any(change => change.action is :traffic(percent) and percent > 0)
  }

  var stages: List<Plan> = [copy plan]
  for position, change in changes {
    lines = made_too_long(stages[position], change)
    if not lines.is_empty() { fail TooLong { position, lines } }
    stages.push(with_change(stages[position], change))
  }

  stages
}

spec fn makes(change: Change, earlier: Plan, later: Plan) -> Bool {
  later.services.size == earlier.services.size and every at, service in earlier.services {
    (before, after) = (service.timetable.lines, later.services[at].timetable.lines)
    if change.routes is some(names) and not names.has(service.route.name) {
      after == before
    } else {
      change.turns(before, after) and change.spares_the_rest(before, after)
    }
  }
}

pub fn plan_after(plan: Plan, changes: [Change]) -> Plan { stages_of(plan, changes)[changes.size] }

fn made_too_long(plan: Plan, change: Change) -> List<RouteLine> {
  claim every it: RouteLine {
    result.has(it)
      == (change.has_route(it.route)
        and change.makes_too_long(it.line)
        and plan.services.any(
          service => service.route.name == it.route and service.timetable.lines.has(it.line)
        ))
  }

  plan.services.filter(service => change.has_route(service.route.name)).flat_map(service => {
    lines = service.timetable.lines.filter(line => change.makes_too_long(line))
    lines.map(line => RouteLine { route: service.route.name, line })
  })
}

fn with_change(plan: Plan, change: Change) -> Plan {
  claim makes(change, plan, result) and result.differs_only_in_lines(plan)

  plan.with_timetables(plan.services.map(service => {
    if change.has_route(service.route.name) {
      change.applied_to(service.timetable)
    } else {
      service.timetable
    }
  }))
}

// Puts the scenario's result in the plan, and removes the scenario.
pub fn adopt_scenario(edit plan: Plan, scenario: Scenario) {
  claim if succeeds {
    is_without(scenario, old plan.scenarios, plan.scenarios)
  } else {
    identical(plan, old plan)
  }

  claim plan.title == old plan.title and plan.assumptions == old plan.assumptions
  claim if plan_after(old plan, scenario.changes) returns priced
      and (old plan.scenarios).has(scenario) {
    succeeds and plan.services == priced.services
  }

  claim if is_well_named(old plan.services) { is_well_named(plan.services) }
  claim if (old plan).has_sound_scenarios() { plan.has_sound_scenarios() }

  var adopted = plan_after(plan, scenario.changes)
  adopted.remove_scenario(scenario)
  plan = adopted
}
