import test_tabs { BrowserTab, css, open_tab, role }
import ../page { open_scenarios, rows, small_town_totals, totals }
import ../rules/helpers { a_change, example_with_package, small_town }

with test_tabs

fn save_as(tab: BrowserTab, name: Str) {
  tab.type("Name", name)
  tab.click("Save scenario")
}

fn open_name(tab: BrowserTab) -> List<Text> { tab.texts(css(".scenario h2")) }

test "one table has the plan's totals and each scenario's, and follows the prices" {
  var plan = example_with_package()
  plan.put_scenario(Scenario {
    name: "The plan",
    changes: [a_change(:more_often(10), hours: "07:00-19:00")],
  })

  tab = open_scenarios(plan)
  expect rows(tab, ".comparison") == [
    "The plan | 27 | 113,030 | 1,460,283 | $48,388,332",
    "Council | 26 −1 | 121,544 +8,514 | 1,640,457 +180,174 | $51,668,710 +$3,280,378",
    "The plan | 37 +10 | 150,989 +37,959 | 2,018,939 +558,656 | $66,141,748 +$17,753,416",
  ]
  expect open_name(tab) == ["Council"]
  tab.click(role(:button, "The plan"))
  expect open_name(tab) == ["The plan"]

  // Administration was 8% of 47,841,398.
  tab.click("Budget")
  tab.type("Administration", "0")
  tab.click("Scenarios")
  expect rows(tab, ".comparison")[1].contains("$47,841,398")
}

test "a scenario is added, renamed and removed, and Undo takes back each step" {
  tab = open_scenarios(small_town())
  tab.click("Add a scenario")
  save_as(tab, " Cuts ")
  tab.click("Add a scenario")
  save_as(tab, " ")
  expect tab.is_visible("A scenario needs a name.")
  save_as(tab, "CÚTS")
  expect tab.is_visible("Another scenario is already called CÚTS.")
  save_as(tab, "More")
  tab.click("Rename this scenario")
  save_as(tab, "Most")
  expect open_name(tab) == ["Most"]
  tab.click("Remove this scenario")
  expect open_name(tab) == ["Cuts"] and totals(tab) == small_town_totals

  for names in ["Cuts Most", "Cuts More", "Cuts", ""] {
    tab.click("Undo")
    expect tab.texts(css(".comparison button")).join(" ") == names
  }

  expect tab.is_visible("Price a whole package")
}

test "a question is kept as a scenario, with its routes, days and hours" {
  tab = open_tab("/")
  tab.click("What if?")
  tab.type("Days", "Weekdays")
  tab.type("Hours", "A period")
  for route in ["R1", "R2"] {
    tab.type("Routes", route)
    tab.click(role(:option, route))
  }

  tab.press("escape")
  for step in ["Keep as a scenario", "Save scenario"] { tab.click(step) }
  expect rows(tab, ".comparison") == [
    "The plan | 27 | 113,030 | 1,460,283 | $48,388,332",
    "A bus every 10 minutes | 27 0 | 125,305 +12,275 | 1,628,197 +167,914 | $52,313,549 +$3,925,217",
  ]
}
