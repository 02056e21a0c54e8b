import test_tabs { BrowserTab, css, open_tab, role, wait }
import ../page { open_scenarios, rows, totals }
import ../rules/example { example_plan }
import ../rules/helpers { a_change, a_line, a_plan, a_route, example_with_package }
import ../rules/line { Line }

with test_tabs

// The plan has a route A with these lines, and a route B with none.
fn open_changes(
  changes: List<Change>,
  lines: List<Line> = [a_line("06:00-22:00", 54, 20)],
) -> BrowserTab {
  var plan = a_plan([(a_route("A", "Centro", "Sur"), lines), (a_route("B", "Este", "Oeste"), [])])
  plan.put_scenario(Scenario { name: "Package", changes })
  open_scenarios(plan)
}

fn figures(tab: BrowserTab) -> List<Text> {
  tab.texts(css(".adds dd")).chunks(4).map(row => row.join("; "))
}

fn costs(tab: BrowserTab) -> List<Text> { tab.texts(css(".adds div:last-child dd")) }

fn remarks(tab: BrowserTab) -> List<Text> { tab.texts(css(".remark")) }

fn set_hours(tab: BrowserTab, from: Str, until: Str) {
  tab.type("Hours", "A period")
  tab.type("From", from)
  tab.type("Until", until)
}

fn start_change(tab: BrowserTab, action: Str, routes: [Str], days: Str) {
  tab.click("Add a change")
  tab.type("Action", action)
  tab.type("Days", days)
  tab.click("All routes")
  for route in routes {
    tab.type("Routes", route)
    tab.click(role(:option, route))
  }

  tab.focus("Days")
}

const package_figures: List<Text> = [
  "0; +12,275; +167,914; +$3,925,217",
  "0; +1,474; +19,328; +$458,084",
  "0; −427; −7,068; −$156,022",
  "−1; −4,808; 0; −$946,901",
]

test "a package is entered change by change, adopted at its totals, and brought back by one Undo" {
  set_time_limit(120s)
  var plan = example_plan()
  for name in ["Council", "Other"] { plan.put_scenario(Scenario { name }) }

  tab = open_scenarios(plan)
  today = totals(tab)
  start_change(tab, "More often", ["R1", "R2"], "Weekdays")
  set_hours(tab, "07:00", "19:00")
  tab.click("Save change")
  start_change(tab, "Extend", ["R4"], "Sundays")
  set_hours(tab, "08:00", "18:00")
  tab.type("Minutes between buses", "30")
  tab.click("Save change")
  start_change(tab, "Stop", ["R5"], "Weekdays")
  set_hours(tab, "06:00", "06:30")
  tab.click("Save change")
  start_change(tab, "Traffic", ["R1"], "Every day")
  tab.type("Percent, -50 to 100", "-15")
  tab.click("Save change")
  expect figures(tab) == package_figures and totals(tab) == today
  expect tab.texts(css(".words")) == [
    "1. More often: at most 10 minutes between buses on R1 and R2, on weekdays, 07:00–19:00",
    "2. Extend: a bus every 30 minutes where there’s none on R4, on Sundays, 08:00–18:00",
    "3. Stop: no service on R5, on weekdays, 06:00–06:30",
    "4. Traffic: round trips 15% shorter on R1, every day, all day",
  ]

  tab.click("Adopt")
  expect rows(tab, ".comparison")[0] == "The plan | 26 | 121,544 | 1,640,457 | $51,668,710"
  expect tab.texts(css(".comparison button")) == ["Other"]
  tab.click("Undo")
  expect totals(tab) == today and figures(tab) == package_figures
}

test "changes are reordered by the keys or the mouse, edited and removed" {
  tab = open_changes([
    a_change(:more_often(10), hours: "07:00-19:00"),
    a_change(:less_often(30), hours: "18:00-22:00"),
  ])
  expect costs(tab) == ["+$5,474,669", "−$792,130"]
  (first, last) = (
    css(".change-list > li:first-of-type > button"),
    css(".change-list > li:last-of-type > button"),
  )
  tab.focus(first)
  for key in ["space", "down", "space"] { tab.press(key) }
  expect costs(tab) == ["−$440,920", "+$5,578,948"] and tab.is_focused(last)
  tab.drag(last, first)
  expect costs(tab) == ["+$5,474,669", "−$792,130"]

  tab.click("Remove change 1")
  tab.click("Edit change 1")
  tab.type("Minutes between buses", "15")
  tab.click("Save change")
  expect costs(tab) == ["$0"] and remarks(tab) == ["This alters nothing."]
}

test "hours that pass 04:00 are refused, and so are numbers beyond the limits" {
  tab = open_changes([a_change(:traffic(5))])
  tab.click("Edit change 1")
  for percent in ["-51", "101", "1.5"] {
    tab.type("Percent, -50 to 100", percent)
    tab.click("Save change")
    expect tab.is_visible("Edit a change")
  }

  tab.type("Action", "Stop")
  set_hours(tab, "03:00", "05:00")
  expect tab.is_visible(wording.period_rule) and tab.is_disabled("Save change")
  set_hours(tab, "12:00", "14:00")
  tab.click("Save change")
  expect figures(tab) == ["0; −1,707; −32,004; −$683,233"]
}

test "Extend names the route that it skips, and the same change can be there twice" {
  expect remarks(open_changes([a_change(:extend(30)), a_change(:extend(30))])) == [
    "It skips B, which has no lines to take a round trip from.",
    "This alters nothing. It skips B, which has no lines to take a round trip from.",
  ]
}

test "a round trip of over 720 minutes is named, and stops pricing and Adopt until it's mended" {
  tab = open_changes([a_change(:traffic(81))], lines: [a_line("06:00-10:00", 400, 10)])
  expect remarks(tab) == ["This takes a round trip over 720 minutes: A, 06:00–10:00 on weekdays."]
  expect tab.is_disabled("Adopt") and figures(tab) == []
  expect rows(tab, ".comparison")[1] == "Package | – | – | – | Can’t be priced"
  tab.click("Edit change 1")
  tab.type("Percent, -50 to 100", "+80")
  tab.click("Save change")
  expect remarks(tab) == [] and figures(tab).size == 1 and not tab.is_disabled("Adopt")
}

test "a scenario follows a renamed route into a copy, and loses a removed one until Undo" {
  set_time_limit(120s)
  office = open_scenarios(example_with_package())
  for step in ["Service", "Change route R4"] { office.click(step) }
  office.type("Number or short name", "Palmas")
  for step in ["Save route", "Save a copy"] { office.click(step) }

  tab = open_tab("/", browser: "home")
  tab.add_file("copy.json", "application/json", office.downloads()[0].body)
  tab.type(css("input[type=file]"), "copy.json")
  tab.click("Scenarios")
  expect figures(tab) == package_figures and tab.has_text(css(".change-list"), "on Palmas,")

  for step in ["Service", "Remove route R5", "Add a route"] { tab.click(step) }
  for (field, text) in [
    ("Number or short name", "R5"),
    ("One terminal", "Este"),
    ("The other terminal", "Oeste"),
    ("Kilometers, there and back", "20"),
  ] {
    tab.type(field, text)
  }

  for step in ["Save route", "Morning"] { tab.click(step) }
  tab.type("Round trip, in minutes", "70")
  for step in ["Save line", "Scenarios"] { tab.click(step) }
  expect costs(tab)[2] == "$0" and remarks(tab) == ["This alters nothing."]
  expect tab.has_text(css(".change-list"), "no service on routes that have since been removed")

  // Saving it as it stands mustn't stop every route.
  tab.click("Edit change 3")
  expect not tab.is_checked("All routes") and tab.is_disabled("Save change")
  for step in ["Cancel", "Undo", "Undo", "Undo"] { tab.click(step) }
  expect figures(tab) == package_figures
}

test "a form doesn't overwrite what another tab has done to its scenario" {
  tab = open_scenarios(example_with_package())
  other = open_tab("/")
  tab.click("Edit change 2")
  for step in ["Scenarios", "Remove change 1"] { other.click(step) }
  tab.click("Save change")
  expect tab.is_visible(wording.changed_elsewhere)
  tab.click("Cancel")
  expect costs(tab).size == 3 and costs(tab) == costs(other)
}

test "pressing Adopt or Remove twice doesn't take the next scenario too" {
  var plan = example_with_package()
  plan.put_scenario(Scenario { name: "Strike", changes: [a_change(:stop)] })
  tab = open_scenarios(plan)
  tab.press_in(each("Adopt", "Remove this scenario"), "enter")
  tab.press("enter")
  expect tab.texts(css(".comparison button")) == ["Strike"]
}

test "a price that's changed in another tab is shown before it's adopted" {
  tab = open_scenarios(example_with_package())
  other = open_tab("/")
  other.click("Budget")
  other.type("Administration", "0")
  other.press("enter")
  expect rows(tab, ".comparison")[1].contains("$47,841,398")
  tab.click("Adopt")
  expect rows(other, ".costs").last() == "Total for the year | $47,841,398"
}

test "a double click on Remove takes one of two changes that are the same" {
  var plan = example_plan()
  traffic = a_change(:traffic(10), day: none)
  plan.put_scenario(Scenario { name: "Jams", changes: [traffic, traffic] })
  tab = open_scenarios(plan)
  tab.double_click("Remove change 1")
  expect costs(tab) == ["+$2,650,995"] and tab.has_text(css(".verdict"), "take 3 more buses")
  tab.click("Undo that")
  expect tab.has_text(css(".verdict"), "take 5 more buses, and $5.27 M more")
}

test "whichever changes are alike, pressing Remove twice takes just that one" {
  set_time_limit(120s)
  changes = [10, each(10, 20), each(10, 20)].map(percent => a_change(:traffic(percent)))
  tab = open_changes(changes)
  all = tab.texts(css(".words"))
  for at in 0..changes.size {
    remove = role(:button, "Remove change {at + 1}")  // Its tooltip has the same words.
    for by_mouse in [true, false] {
      if by_mouse {
        tab.double_click(remove)
      } else {
        tab.press_in(remove, "enter")
        tab.press("enter")
      }

      left = (changes[..at] + changes[at + 1..]).map(wording.change)
      expect tab.texts(css(".words")) == ["1. {left[0]}", "2. {left[1]}"]
      wait(1s)
      tab.press_in("Undo", "enter")
      expect tab.texts(css(".words")) == all
    }
  }
}
