import json
import ./helpers { a_change, a_route, small_town }
import ./plan { Plan, Refusal }
import ./saved { read_plan }

const cuts = Scenario {
  name: "Cuts",
  changes: [
    a_change(:stop, hours: "07:00-08:00", routes: ["N", "S"]),
    a_change(:less_often(30), day: none, routes: ["S"]),
    a_change(:traffic(-15)),
  ],
}

fn with_cuts() -> Plan {
  var plan = small_town()
  plan.put_scenario(cuts)
  plan
}

fn routes_chosen(plan: Plan) -> List<Text> {
  plan.scenarios[0].changes.map(change => change.routes.map(names => names.join(" ")) else "all")
}

test "a scenario's name can't be blank, or like another's" {
  var plan = with_cuts()
  expect plan.put_scenario(Scenario { name: each("", " ", "\u{301}") }) fails Refusal.blank
  expect plan.put_scenario(Scenario { name: " cúts" }) fails Refusal.name_taken
  expect plan == with_cuts()

  plan.put_scenario(Scenario { name: "More" })
  expect plan.put_scenario(Scenario { name: "more" }, replaced: cuts) fails Refusal.name_taken
  plan.put_scenario(Scenario { ..cuts, name: "CUTS" }, replaced: cuts)
  expect plan.scenarios.map(it => it.name) == ["CUTS", "More"]
}

test "a scenario that has changed isn't overwritten, and a route that has gone can't be chosen" {
  var plan = with_cuts()
  plan.remove_route("S")
  expect plan.put_scenario(Scenario { name: "Cuts" }, replaced: cuts) fails Refusal.gone
  expect plan.remove_scenario(cuts) fails Refusal.gone
  expect plan.put_scenario(Scenario { ..cuts, name: "Other" }) fails Refusal.gone
}

test "a renamed route stays chosen, and a removed one drops out for good" {
  var plan = with_cuts()
  plan.change_route(small_town().services[1].route, a_route("Sur", "Centro", "Sur"))
  expect routes_chosen(plan) == ["N Sur", "Sur", "all"]
  plan.remove_route("Sur")
  plan.add_route(a_route("Sur", "Centro", "Sur"))
  expect routes_chosen(plan) == ["N", "", "all"]

  // A change with no route mustn't come back as one for all of them.
  expect read_plan(json.encode(plan)) == plan
}

test "scenarios are saved with the plan, and are read by the same rules as the forms have" {
  var plan = with_cuts()
  plan.put_scenario(Scenario { name: "More" })
  saved = json.encode(plan)
  expect read_plan(saved) == plan
  (good, bad) = each(
    (`"More"`, `" "`),
    (`"More"`, `"cuts"`),
    (`["N","S"]`, `["N","X"]`),
    (`"traffic":-15`, `"traffic":-51`),
    (`"traffic":-15`, `"traffic":101`),
    (`"less_often":30`, `"less_often":0`),
    (`"start":180,"end":240`, `"start":240,"end":240`),
  )
  expect read_plan(saved.replace(good, bad)) is none
}
