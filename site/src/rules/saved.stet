// Reads back a plan that was saved, in the browser or in a file.
import json
import ./plan { Plan, is_well_named }
import ./route { name_key }

// Anyone may have edited it by hand. Plan's own claims are tested as it's
// decoded, and this adds the rest of what the forms refuse.
pub fn read_plan(saved: Str) -> Plan? {
  claim if result is some(plan) { is_well_named(plan.services) and plan.has_sound_scenarios() }
  claim if json.try_decode<Plan>(saved) is some(plan)
      and is_well_named(plan.services)
      and plan.has_sound_scenarios() {
    result == plan
  }

  plan = try json.try_decode<Plan>(saved)
  var seen = Set<Text>()
  for at, service in plan.services {
    invariant is_well_named(plan.services[..at])
    invariant every key: Text {
      seen.has(key) == plan.services[..at].any(it => name_key(it.route.name) == key)
    }

    if service.route.has_a_blank() or not seen.add(name_key(service.route.name)) { return none }
  }

  if are_scenarios_sound(plan) { plan } else { none }
}

fn are_scenarios_sound(plan: Plan) -> Bool {
  claim result == plan.has_sound_scenarios()

  routes = plan.route_names()
  keys = plan.scenarios.map(scenario => name_key(scenario.name))
  for at, scenario in plan.scenarios {
    if scenario.is_blank() or keys[..at].has(keys[at]) { return false }
    if not scenario.keeps_to(routes) { return false }
  }

  true
}

// The page doesn't call this. It shows that a plan whose names keep the rules can be opened again.
pub fn reads_back(plan: Plan) -> Bool {
  claim if is_well_named(plan.services) and plan.has_sound_scenarios() { result }

  read_plan(json.encode(plan)) == plan
}
