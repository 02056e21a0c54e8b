import json
import test_tabs { BrowserTab }
import ../page { open_with, small_town_totals, totals }
import ../rules/assumptions { Assumptions }
import ../rules/helpers { small_town }
import ../rules/line { RestRule }
import ../rules/plan { Plan }

with test_tabs

fn enter(entries: [(Str, Str)]) -> BrowserTab {
  tab = open_with(small_town())
  tab.click("Budget")
  for (label, text) in entries {
    tab.type(label, text)
    tab.press("tab")
  }

  tab
}

test "each field saves and shows its own assumption" {
  entries = [
    ("Share of a round trip", "1"),
    ("Shortest rest", "2"),
    ("An hour, with benefits", "3.25"),
    ("Other paid time", "4"),
    ("Fuel, per km", "5.50"),
    ("Upkeep, per km", "6.75"),
    ("Empty running", "7"),
    ("A bus for a year", "800.00"),
    ("Spare buses", "29"),
    ("Administration", "10"),
    ("Weekday holidays", "11"),
  ]
  tab = enter(entries)
  saved = json.decode<Plan>(tab.stored(:local, "plan") else "")
  expect saved.assumptions == Assumptions {
    rest: RestRule { minimum: 2, percent: 1 },
    wage_per_hour: 3.25,
    extra_time: 4,
    fuel_per_km: 5.50,
    upkeep_per_km: 6.75,
    empty_running: 7,
    bus_per_year: 800,
    spares: 29,
    overhead: 10,
    holidays: 11,
  }

  for (label, text) in entries { expect tab.value(label) == text }
}

test "one more minute of rest takes one more bus" {
  expect totals(enter([("Shortest rest", "6")]))[0] == "10"
}

test "a price that's negative, blank or not a number changes nothing" {
  tab = enter([("Fuel, per km", each("-1", "", "mucho"))])
  expect totals(tab) == small_town_totals and tab.value("Fuel, per km") == "10.50"
}
