import test_tabs { BrowserTab, css, open_tab, role }
import ../page { open_with, small_town_totals, totals }
import ../rules/helpers { a_line, a_plan, a_route, port_town, small_town }

with test_tabs

fn ask() -> BrowserTab {
  tab = open_with(small_town())
  tab.click("What if?")
  tab
}

fn answer(tab: BrowserTab) -> Text { tab.texts(css(".answer h3"))[0] }

// At ten minutes, N's midday takes 7 buses and 42 trips, and S's Sunday 6 buses and 60 trips.
const ten_minute_totals: List<Text> = ["9", "25,540", "285,201", "$11.68 M"]

test "the ten-minute question is answered without changing the plan, until it's adopted" {
  tab = ask()
  expect answer(tab) == "It would take no extra bus, and $2.39 M more a year."
  expect tab.texts(css(".stats dd:not(.muted)")) == ten_minute_totals
  expect tab.texts(css(".stats dd.muted"))
    == ["as now", "from 16,907", "from 190,413", "from $9.29 M"]
  expect totals(tab) == small_town_totals
  tab.click("Put this in the plan")
  expect totals(tab) == ten_minute_totals
    and tab.is_visible("Adopted a bus every 10 minutes on 2 lines.")
  expect answer(tab) == "Nothing more." and tab.is_disabled("Put this in the plan")
}

test "the answer is at the planner's own prices" {
  tab = open_with(port_town())
  tab.click("What if?")

  // M's Saturday takes 8 buses and 33 trips, and P's Sunday 6 buses and 60 trips.
  quoted: List<Text> = ["10", "17,194", "250,174", "$15.18 M"]
  expect tab.texts(css(".stats dd:not(.muted)")) == quoted
  tab.click("Put this in the plan")
  expect totals(tab) == quoted
}

test "the question can be about some routes and days" {
  tab = ask()
  tab.type("Minutes between buses", "5")
  tab.type("Routes", "S")
  tab.click(role(:option, "S"))
  expect answer(tab).starts_with("It would take 5 more buses")
  tab.type("Days", "Sundays")
  expect answer(tab).starts_with("It would take 2 more buses")
  tab.type("Days", "Saturdays")
  expect answer(tab) == "There are no lines to change."
}

test "the first screen's answer leads to the same question, whatever was asked last" {
  tab = ask()
  tab.type("Days", "Sundays")
  tab.type("Hours", "A period")
  tab.click("Service")
  tab.click("A bus every 10 minutes on every line? It takes no extra bus, and $2.39 M more a year.")
  expect answer(tab) == "It would take no extra bus, and $2.39 M more a year."
}

test "each bar is as tall as its price, and picks its gap" {
  tab = ask()
  expect tab.texts(css(".bars small"))[..4]
    == ["9 more buses", "6 more buses", "3 more buses", "no extra bus"]
  prices = tab.texts(css(".bars strong"))
  expect (prices[0], prices[3], prices[7]) == ("+$13.99 M", "+$2.39 M", "$0")
  bars = tab.bounding_boxes(css(".bar"))
  expect (bars[3].height / bars[0].height).to_fixed(2) == "0.17"
  tab.click(css(".bars button:first-child"))
  expect tab.is_visible("every 5 minutes")
}

test "the answer, the bars and adopting all follow the hours" {
  tab = open_with(a_plan([(a_route("A", "Centro", "Sur"), [a_line("06:00-22:00", 54, 20)])]))
  tab.click("What if?")
  tab.type("Hours", "A period")
  expect (tab.value("From"), tab.value("Until")) == ("07:00", "19:00")
  quoted: List<Text> = ["6", "24,039", "448,056", "$12.75 M"]
  expect answer(tab) == "It would take 3 more buses, and $5.47 M more a year."
  expect tab.texts(css(".stats dd:not(.muted)")) == quoted
  expect tab.texts(css(".bars strong"))[3] == "+$5.47 M"
  tab.click("Put this in the plan")
  expect totals(tab) == quoted
  tab.click("Service")
  expect tab.texts(css(".stepper strong")) == ["20 min", "10 min", "20 min"]
  tab.click("Undo")
  expect tab.texts(css(".stepper strong")) == ["20 min"]
}

test "hours that pass 04:00 are refused, and hours with no service change nothing" {
  tab = ask()
  tab.type("Hours", "A period")
  tab.type("From", "03:00")
  tab.type("Until", "05:00")
  expect tab.is_visible(wording.period_rule) and tab.count(css(".answer, .bars")) == 0
  tab.type("From", "04:00")
  expect answer(tab) == "There are no lines to change."
}

test "the example's ten minutes cost the same on the first screen and here" {
  tab = open_tab("/")
  expect tab.has_text(css(".usual-question"), "$29.90 M more")
  tab.click("What if?")
  expect answer(tab).ends_with("$29.90 M more a year.")
}
