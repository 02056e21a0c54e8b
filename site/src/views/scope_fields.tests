// The Routes field, in What if? and in a scenario's form.
import test_tabs { BrowserTab, css, open_tab, role }
import ../page { open_scenarios, totals }
import ../rules/budget { Budget }
import ../rules/example { example_plan }
import ../rules/helpers { a_change }
import ../rules/plan { Plan, read_plan }
import ../rules/scenario { Scenario }

with test_tabs

const request = "Choose a route from the list, or clear the text in Routes."

fn ask() -> BrowserTab {
  tab = open_tab("/")
  tab.click("What if?")
  tab
}

// The form is for More often, every 10 minutes, on routes that are yet to be chosen.
fn add_a_change() -> BrowserTab {
  var plan = example_plan()
  plan.put_scenario(Scenario { name: "Package" })
  tab = open_scenarios(plan)
  for step in ["Add a change", "All routes"] { tab.click(step) }

  tab
}

fn chips(tab: BrowserTab) -> List<Text> {
  tab.texts(css(".routes .chip")).map(chip => chip.replace("×", "").trim())
}

fn answer(tab: BrowserTab) -> List<Text> { tab.texts(css(".answer h3")) }

fn saved_plan(tab: BrowserTab) -> Plan {
  read_plan(tab.stored(:local, "plan") else "") else panic("a plan has been saved")
}

fn every_ten_minutes(routes: List<Text>?) -> Plan {
  example_plan().after([a_change(:more_often(10), day: none, routes: routes)])
}

test "leaving the field chooses the route whose name is typed there" {
  tab = ask()
  if each(true, false) {
    tab.type("Routes", "R4")
    tab.press("tab")
  } else {
    tab.type("Routes", " r4 ")
    tab.click(css(".question"))
  }

  expect answer(tab) == ["It would take 2 more buses, and $6.53 M more a year."]
  expect chips(tab) == ["R4"] and tab.value("Routes") == ""
  expect tab.has_text(css(".answer"), "on 4 lines")
  tab.click("Put this in the plan")
  expect totals(tab) == ["29", "131,034", "1,698,219", "$54.92 M"]
  expect saved_plan(tab) == every_ten_minutes(["R4"])
  expect Budget.of_plan(saved_plan(tab)).total == 54_920_214
}

test "other text stays, and nothing is priced until it's cleared" {
  (tab, text) = (ask(), each("R99", "R"))
  tab.type("Routes", text)
  tab.press("tab")
  expect tab.value("Routes") == text and tab.is_visible(request)
  expect tab.count(css(".answer, .stats, .bars")) == 0
  tab.type("Routes", "")
  expect tab.attribute("Routes", "placeholder") == "All routes" and not tab.is_visible(request)
  expect answer(tab) == ["It would take 10 more buses, and $29.90 M more a year."]
}

test "a change is saved with a route that was typed, and not while other text is there" {
  tab = add_a_change()
  tab.type("Routes", "R1")
  tab.click(role(:option, "R1"))
  tab.type("Routes", "R99")
  for key in ["enter", "tab"] { tab.press(key) }
  expect tab.is_visible(request) and tab.is_disabled("Save change")
  tab.type("Routes", "R2")
  tab.press("tab")
  tab.click("Save change")
  expect tab.has_text(css(".change-list"), "on R1 and R2,")
  expect tab.texts(css(".adds dd")) == ["0", "+28,234", "+411,068", "+$9,422,924"]
}
