import test_tabs { css, open_tab }
import ../page { open_with, rows, small_town_totals, totals }
import ../rules/helpers { a_line, a_plan, a_route, small_town }

with test_tabs

test "each line shows its rest, its buses, its pairing and its cost" {
  tab = open_with(small_town())
  expect rows(tab, ".lines") == [
    "06:00–09:00 | 40 min + 5 rest | 10 min | 5 saves 1 with S, 06:40–09:00 | $1,246,990",
    "09:00–16:00 | 60 min + 6 rest | 20 min | 4 | $1,780,507",
    "06:00–09:00 | 40 min + 5 rest | 10 min | 5 saves 1 with N, 06:40–09:00 | $1,070,567",
  ]
  tab.click("Sundays")
  expect rows(tab, ".lines") == ["08:00–18:00 | 50 min + 5 rest | 30 min | 2 | $307,173"]
  expect tab.is_visible("N doesn’t run on Sundays.")
}

test "a longer gap can break a pair and cost a bus, and Undo brings it back" {
  tab = open_with(small_town())
  expect tab.is_disabled("Undo") and tab.count(css(".totals .change")) == 0
  tab.click("Lengthen the gap of S, 06:00–09:00")
  expect totals(tab)[0] == "10"

  // That's 148 more minutes, and one trip fewer, on each of 254 days.
  expect tab.texts(css(".totals .change")) == ["+1", "+701", "−2,667", "+$483,181"]
  tab.click("Undo")
  expect totals(tab) == small_town_totals
  tab.click("Redo")
  expect totals(tab)[0] == "10"
  tab.press("ctrl+z")
  expect totals(tab) == small_town_totals
}

test "a gap can't go below a minute" {
  tab = open_with(a_plan([(a_route("A", "Centro", "Sur"), [a_line("06:00-09:00", 40, 2)])]))
  tab.click("Shorten the gap of A, 06:00–09:00")
  expect tab.is_disabled("Shorten the gap of A, 06:00–09:00") and totals(tab)[0] == "45"
}

test "two tabs keep each other's changes, and Undo can't erase the other's" {
  first = open_with(small_town())
  second = open_tab("/")
  first.click("Shorten the gap of N, 09:00–16:00")
  second.click("Shorten the gap of N, 09:00–16:00")
  expect first.is_visible("18 min") and first.is_disabled("Undo")
  first.reload()
  expect first.is_visible("18 min")
}

test "lines are in order of time, and a pairing for part of a line gives its hours" {
  var plan = small_town()
  plan.put_lines("S", [a_line("12:00-13:00", 40, 20), a_line("05:00-06:00", 40, 30)])
  tab = open_with(plan)
  expect tab.texts(css(".buses")) == [
    "5 saves 1 with S, 06:40–09:00",
    "4 saves 1 with S, 12:40–13:00",
    "2",
    "5 saves 1 with N, 06:40–09:00",
    "3 saves 1 with N, 12:40–13:00",
  ]
}

test "a short line shows the buses that it sends, and a pairing for all of a line needs no hours" {
  hourly = a_line("12:00-15:00", 25, 60)
  tab = open_with(a_plan([
    (a_route("N", "Centro", "Norte"), [a_line("06:30-07:00", 90, 10), hourly]),
    (a_route("S", "Centro", "Sur"), [hourly]),
  ]))
  expect tab.texts(css(".buses")) == ["3", "1 saves 1 with S", "1 saves 1 with N"]
  tab.click("Budget")
  expect rows(tab, ".ledger")[0].starts_with("N | Weekdays | 06:30–07:00 | 90 + 9 | 10 | 3 |")
}
