// The budget and a scenario, with their print styles. test/print.mjs checks how they're split into
// sheets of paper.
import test_tabs { BrowserTab, css }
import ../page { open_scenarios, open_with }
import ../rules/helpers { a_change, a_line, a_plan, a_route, dearest, port_town }
import ../rules/plan { Plan }
import ../rules/scenario { Scenario }

with test_tabs

// A4 is narrower than Letter. This is its width in pixels, inside margins of a centimeter.
const paper_width = 718

fn show_on_paper(tab: BrowserTab) {
  tab.resize(paper_width, 1000)
  tab.set_printing(true)
}

test "the printout has all that the sheet says, and nothing else" {
  tab = open_with(port_town())
  tab.click("Remove route P")
  tab.click("Budget")
  expect tab.is_visible("Undo that")
  sheet = tab.texts(css(".sheet :is(h2, h3, p, th, td, dt, dd)")).filter(text => text != "")
  show_on_paper(tab)

  // The brackets mark the headings that are buttons.
  expect tab.screen().replace("[", "").replace("]", "") == "at /\n{sheet.join(" ")}"
}

fn one_route(name: Str) -> Plan {
  var plan =
    a_plan([(a_route(name, "Centro", "Sur"), [a_line("05:00-23:00", 180, 2, day: :saturday)])])
  plan.title = name
  plan
}

test "no figure is cut off, or pushed over the paper's edge by a long name" {
  set_time_limit(120s)
  var plan = each(
    port_town(),
    one_route("Circuito Ciudad Universitaria – Central de Autobuses por Periférico"),
    one_route("Troncal".repeat(20)),
    dearest("Sur"),
  )
  routes = plan.services.map(service => service.route.name)
  changes = [a_change(:traffic(-50), day: none, routes: routes), a_change(:extend(1), day: none)]
  plan.put_scenario(Scenario { name: plan.title, changes })
  tab = open_with(plan)
  tab.click(each("Budget", "Scenarios"))
  show_on_paper(tab)
  for box in tab.bounding_boxes(css(".sheet :is(h2, p, th, td, dd)")) {
    expect box.x >= 0.0 and (box.x + box.width).round() <= F64(paper_width)
  }

  expect not tab.overflows_horizontally(css(".sheet :is(h2, p, th, td, dd)"))
}

test "a scenario that can't be priced prints the reason" {
  var plan = dearest("Sur")
  plan.put_scenario(Scenario { name: "Jams", changes: [a_change(:traffic(1))] })
  tab = open_scenarios(plan)
  show_on_paper(tab)
  expect tab.screen().contains("over 720 minutes: Periférico, 04:00–04:00 on weekdays.")
}
