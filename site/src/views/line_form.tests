import test_tabs { BrowserTab, css, open_tab, role }
import ../page { open_with, rows, small_town_totals, totals }
import ../rules/helpers { port_town, small_town }

with test_tabs

fn begin_line_on_south(from: Str, until: Str) -> BrowserTab {
  tab = open_with(small_town())
  tab.click("Add a line to S")
  tab.type("From", from)
  tab.type("Until", until)
  tab.type("Round trip, in minutes", "40")
  tab
}

test "a midday line reuses the morning's buses, and costs what the form said" {
  tab = begin_line_on_south("12:00", "13:00")

  // That's 280 minutes and 6 trips of 10 km, on 254 days.
  expect tab.texts(css(".outcome p")) == [
    "With 5 min of rest after each trip, this line takes 5 buses by itself.",
    "For the whole plan: no extra bus, and $390,198 more a year.",
  ]
  tab.click("Save line")
  expect totals(tab) == ["9", "18,234", "206,415", "$9.68 M"]
}

test "the form's quote has the planner's own rest and prices" {
  tab = open_with(port_town())
  tab.click("Add a line to P")
  tab.type("From", "12:00")
  tab.type("Until", "13:00")
  tab.type("Round trip, in minutes", "53")

  // That's 6 trips of 61 minutes and 16.7 km, on 250 days. A longer line would take 7 buses.
  expect tab.texts(css(".outcome p")) == [
    "With 8 min of rest after each trip, this line takes 6 buses by itself.",
    "For the whole plan: no extra bus, and $754,247 more a year.",
  ]
}

test "a line that overlaps another, runs backward or has no day is refused with the reason" {
  tab = begin_line_on_south("08:30", "10:00")
  expect tab.is_visible(
    "S already has a line at 06:00–09:00 on weekdays, and the two would overlap."
  )
  expect tab.is_disabled("Save line")
  tab.type("From", "11:00")
  expect tab.has_text(css(".outcome"), "has to end after it starts")
  tab.click("Midday")
  expect tab.is_enabled("Save line") and tab.value("Until") == "16:00"
  tab.click(role(:checkbox, "Weekdays"))
  expect tab.is_visible("Tick at least one kind of day.") and tab.is_disabled("Save line")
}

test "a gap that isn't whole minutes isn't saved, and Cancel forgets the form" {
  tab = begin_line_on_south("12:00", "13:00")
  tab.type("Minutes between buses", each("0", "", "7.5"))
  tab.click("Save line")
  tab.click("Cancel")
  expect totals(tab) == small_town_totals
  tab.click("Add a line to S")
  expect tab.value("Round trip, in minutes") == ""
}

test "a line for the weekend goes on both days, and the page turns to it" {
  tab = begin_line_on_south("22:00", "01:00")
  for day in Day.all { tab.click(role(:checkbox, day.label)) }
  tab.click("Save line")
  expect tab.is_visible("The peak is 5 buses, at 22:40–01:00, out of a fleet of 9.")
  tab.click("Sundays")
  expect rows(tab, ".lines").size == 2
}

test "changing a line replaces it" {
  tab = open_with(small_town())
  tab.click("Change N, 09:00–16:00")
  tab.type("Minutes between buses", "6")
  tab.click("Save line")
  expect rows(tab, ".lines")[1].starts_with("09:00–16:00 | 60 min + 6 rest | 6 min | 11 |")
  expect rows(tab, ".lines").size == 3 and totals(tab)[0] == "11"
}

test "a line that another tab has removed isn't brought back by an open form" {
  tab = open_with(small_town())
  tab.click("Change N, 09:00–16:00")
  open_tab("/").click("Remove N, 09:00–16:00")
  expect tab.has_text(css(".outcome"), "another tab") and tab.is_disabled("Save line")
}

test "a toast takes back its own removal, and never a later change" {
  tab = open_with(small_town())
  tab.click("Remove N, 06:00–09:00")
  expect totals(tab)[0] == "5"
  tab.click("Undo that")
  expect totals(tab) == small_town_totals
  tab.click("Remove N, 06:00–09:00")
  tab.click("Shorten the gap of N, 09:00–16:00")
  tab.click("Undo that")
  expect tab.is_visible("19 min") and tab.has_text(css(".toasts"), "has changed since")
}

test "a double click on Remove takes one line, though the next moves up under it" {
  tab = open_with(small_town())
  tab.double_click("Remove N, 06:00–09:00")
  expect rows(tab, ".lines").size == 2
}
