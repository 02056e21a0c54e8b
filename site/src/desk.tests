import test_tabs { css }
import ./page { open_with }
import ./rules/helpers { small_town }

with test_tabs

test "a toast doesn't take back the second of two changes that cancel out" {
  tab = open_with(small_town())
  tab.click("Remove N, 06:00–09:00")
  tab.click("Shorten the gap of N, 09:00–16:00")
  tab.click("Lengthen the gap of N, 09:00–16:00")
  tab.click("Undo that")
  expect tab.texts(css(".stepper strong")) == ["20 min", "10 min"]
}
