import test_tabs { css }
import ../page { open_with, rows, small_town_totals, totals }
import ../rules/helpers { a_line, a_plan, a_route, port_town, small_town }

with test_tabs

test "improvements are listed with their price, for the day that's chosen" {
  tab = open_with(small_town())
  tab.click("No extra bus")

  // These are 4 and 7 more trips of 12.5 km a weekday, and the second has a fifth bus for 7 hours.
  expect rows(tab, ".improvements") == [
    "N 09:00–16:00 Centro – Norte | 20 → 17 min | +289 | +$241,358 | Adopt",
    "N 09:00–16:00 Centro – Norte | 20 → 15 min | +1,996 | +$575,272 | Adopt",
  ]
  expect (tab.count(css(".now span")), tab.count(css(".proposed span"))) == (4 + 4, 4 + 5)
  tab.click("Saturdays")
  expect tab.count(css("p", text: "There are none on Saturdays.")) == 2
}

test "adopting one costs what it said, keeps the fleet, and takes it off the list" {
  tab = open_with(small_town())
  tab.click("No extra bus")
  tab.double_click("Adopt N, 09:00–16:00 every 17 min")
  expect totals(tab)[0] == small_town_totals[0]
  expect tab.texts(css(".totals .change")) == ["+289", "+13,335", "+$241,358"]
  expect rows(tab, ".improvements")
    == ["N 09:00–16:00 Centro – Norte | 17 → 15 min | +1,707 | +$333,914 | Adopt"]
}

test "an improvement is quoted and adopted at the planner's own prices" {
  tab = open_with(port_town())
  tab.click("No extra bus")
  tab.click("Sundays")

  // That's 7 more trips of 16.7 km, on each of 63 days.
  expect rows(tab, ".improvements")[0]
    == "P 08:00–18:00 Playa – Muelle | 45 → 29 min | +25 | +$152,063 | Adopt"
  tab.click("Adopt P, 08:00–18:00 every 29 min")
  expect tab.texts(css(".totals .change")) == ["+25", "+8,027", "+$152,063"]
}

test "both lines of a pair change in one step" {
  line = a_line("06:00-09:00", 40, 20)
  tab = open_with(a_plan([
    (a_route("N", "Centro", "Norte"), [line]),
    (a_route("S", "Centro", "Sur"), [line]),
  ]))
  tab.click("No extra bus")
  tab.click("Adopt N, 06:00–09:00 and S, 06:00–09:00 every 18 min")
  tab.click("Service")
  expect tab.texts(css(".stepper strong")) == ["18 min", "18 min"] and totals(tab)[0] == "5"
  tab.click("Undo")
  expect tab.texts(css(".stepper strong")) == ["20 min", "20 min"]
}

test "an improvement that frees a bus comes first, and says so" {
  var plan = small_town()
  plan.set_gap("S", a_line("06:00-09:00", 40, 10), 11)
  tab = open_with(plan)
  tab.click("No extra bus")
  expect rows(tab, ".improvements")[0]
    .ends_with("1 bus fewer | 11 → 10 min | −701 | −$483,181 | Adopt")
}

test "a lone trip that could pair heads the first list" {
  tab = open_with(a_plan([
    (a_route("A", "Centro", "Norte"), [a_line("07:00-08:30", 25, 120)]),
    (a_route("B", "Centro", "Sur"), [a_line("07:00-08:30", 25, 60)]),
  ]))
  tab.click("No extra bus")
  expect rows(tab, `table[aria-label*="already out"]`)[0]
    == "A 07:00–08:30 Centro – Norte 1 bus fewer | 120 → 60 min | −285 | −$398,158 | Adopt"
  tab.click("Adopt A, 07:00–08:30 every 60 min")
  expect totals(tab) == ["1", "569", "21,336", "$1.30 M"]
}
