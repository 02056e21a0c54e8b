import test_tabs { css, open_tab, wait }
import ./page { open_scenarios, open_with, rows, small_town_totals, totals }
import ./rules/helpers { a_change, big_city, dearest, example_with_package, small_town }
import ./rules/scenario { Scenario }

with test_tabs

test "a first visit shows the example, whose morning pairs take 15 and 11 buses, and R5 one" {
  expect totals(open_tab("/"))[0] == "27"
}

test "the totals are those of the saved plan" {
  expect totals(open_with(small_town())) == small_town_totals
}

test "a city of 240 lines can be changed, searched and listed in full" {
  set_time_limit(120s)
  tab = open_with(big_city())
  tab.click("Shorten the gap of 0, 05:00–09:00")
  tab.click("No extra bus")
  expect tab.is_visible("With buses that would be parked")
  tab.click("Budget")
  expect tab.count(css(".ledger tbody tr")) == 240
    and not tab.overflows_horizontally(css(".ledger"))
}

test "every screen fits a phone and a tablet" {
  set_time_limit(120s)
  tab = open_with(example_with_package())
  width = each(360, 800)
  tab.resize(width, 740)
  for item in Screen.all {
    tab.click(item.label)
    expect not tab.overflows_horizontally(css("html"))
    for box in tab.bounding_boxes(css("td button, .toolbar button, .change button, [role=tab]")) {
      expect box.x + box.width <= F64(width)
    }
  }
}

test "every screen copes with the longest trip and the highest prices" {
  set_time_limit(120s)
  var plan = dearest("Centro")
  plan.put_scenario(Scenario { name: "All week", changes: [a_change(:extend(1), day: none)] })
  tab = open_with(plan)
  for item in Screen.all { tab.click(item.label) }
  expect totals(tab)[0] == "1,440"
}

test "no screen breaks under random use" {
  set_time_limit(180s)
  tab = open_with(small_town())
  tab.click(Screen.all[each(0..5)].label)
  tab.run_random_steps(60)
}

test "a scenario doesn't break under random use" {
  set_time_limit(180s)
  open_scenarios(example_with_package()).run_random_steps(60)
}

test "the keyboard can find out what the small figures beside the totals are" {
  tab = open_with(small_town())
  tab.press_in("Lengthen the gap of S, 06:00–09:00", "enter")
  tab.focus("Save a copy")
  wait(1s)  // The page has to scroll back to the top first.
  tab.press("tab")
  wait(1s)
  expect tab.is_visible("From your latest change")
}

test "on every screen, whatever has a tooltip can be reached with Tab" {
  tab = open_with(example_with_package())
  tab.click("Shorten the gap of R1, 05:30–09:00")
  for item in Screen.all {
    tab.click(item.label)
    expect tab.count(css("[data-tip], [title]"))
      == tab.count(css(`[data-tip]:is(button, [tabindex="0"])`))
  }
}

test "the example in README.md runs as shown" {
  tab = open_tab("/")
  for control in ["New", "An empty plan", "Add a route"] { tab.click(control) }
  tab.type("Number or short name", "R1")
  tab.type("Kilometers, there and back", "20")
  tab.type("One terminal", "Centro")
  tab.type("The other terminal", "Norte")
  tab.click("Save route")

  expect tab.is_checked("Weekdays")
  tab.type("From", "06:00")
  tab.type("Until", "22:00")
  tab.type("Round trip, in minutes", "54")
  tab.type("Minutes between buses", "20")
  tab.click("Save line")
  expect totals(tab) == ["3", "13,656", "256,032", "$7.28 M"]
  tab.click("Budget")
  expect rows(tab, ".costs").last() == "Total for the year | $7,280,270"

  tab.click("What if?")
  expect tab.is_visible("It would take 3 more buses, and $6.83 M more a year.")
  tab.click("Put this in the plan")
  expect totals(tab) == ["6", "27,311", "512,064", "$14.11 M"]
}
