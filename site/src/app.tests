import test_tabs { open_tab }
import ./page { open_with, small_town_totals, totals }
import ./rules/helpers { small_town }

with test_tabs

test "a first visit shows the example, whose morning pairs take 15 and 11 buses" {
  expect totals(open_tab("/"))[0] == "26"
}

test "the totals are those of the saved plan" {
  expect totals(open_with(small_town())) == small_town_totals
}
