import test_tabs { css, open_tab }
import ./page { open_with, small_town_totals, totals }
import ./rules/helpers { big_city, small_town }

with test_tabs

test "a first visit shows the example, whose morning pairs take 15 and 11 buses" {
  expect totals(open_tab("/"))[0] == "26"
}

test "the totals are those of the saved plan" {
  expect totals(open_with(small_town())) == small_town_totals
}

test "a city of 240 lines can be changed, searched and listed in full" {
  set_time_limit(120s)
  tab = open_with(big_city())
  tab.click("Shorten the gap of 0, 05:00–09:00")
  tab.click("No extra bus")
  expect tab.is_visible("With buses that would be parked")
  tab.click("Budget")
  expect tab.count(css(".ledger tbody tr")) == 240
    and not tab.overflows_horizontally(css(".ledger"))
}
