import test_tabs { BrowserTab, css, open_tab, wait }
import ../page { open_with, rows, saved_plan, totals }
import ../rules/budget { Budget }
import ../rules/example { example_plan }
import ../rules/helpers { a_line, big_city, rivals_for_a_bus, schedule_of }
import ../rules/improvements { improvements_on }
import ../rules/plan { Plan }

with test_tabs

const r2_every_18 = "R2, 09:00–16:00 every 18 min"
const r2_every_15 = "R2, 09:00–16:00 every 15 min"
const r4_every_21 = "R4, 09:30–17:00 every 21 min"
const tick_first_list = "Tick all: With the buses that are already out"
const tick_second_list = "Tick all: With buses that would be parked"

fn open_lists(plan: Plan, day: Str = "Weekdays") -> BrowserTab {
  tab = open_with(plan)
  tab.click("No extra bus")
  tab.click(day)
  tab
}

fn tick(tab: BrowserTab, names: [Str]) {
  for name in names { tab.click("Select {name}") }
}

fn bar(tab: BrowserTab) -> List<Text> { tab.texts(css(".ticked-bar dd")) }

fn has_no_ticks(tab: BrowserTab) -> Bool {
  bar(tab) == ["0", "0", "$0"]
    and tab.count(css(".improvements input:checked")) == 0
    and tab.is_disabled("Adopt ticked")
}

fn saved_cost(tab: BrowserTab) -> Int { Budget.of_plan(saved_plan(tab)).total }

test "two ticked rows are priced together, adopted together and undone in one step" {
  tab = open_lists(example_plan())
  (lists, before) = (rows(tab, ".improvements"), totals(tab))
  expect has_no_ticks(tab)
  tick(tab, [r2_every_18])
  expect bar(tab) == ["1", "−57", "+$105,934"]
  tick(tab, [r4_every_21])
  expect bar(tab) == ["2", "−134", "+$494,347"]
  expect (rows(tab, ".improvements"), totals(tab)) == (lists, before)
  expect saved_plan(tab) == example_plan() and tab.is_disabled("Undo")

  tab.click("Adopt ticked")
  expect tab.is_visible("Adopted shorter gaps on 2 lines.") and has_no_ticks(tab)
  expect totals(tab) == ["27", "112,896", "1,492,287", "$48.88 M"] and saved_cost(tab) == 48_882_679
  expect tab.texts(css(".totals .change")) == ["−134", "+32,004", "+$494,347"]
  expect rows(tab, ".improvements").any(row => row.contains("18 → 15 min"))
  tab.click("Undo")
  expect saved_plan(tab) == example_plan() and saved_cost(tab) == 48_388_332
  expect tab.is_disabled("Undo") and has_no_ticks(tab)
}

test "the bar counts pairs afresh, and isn't the sum of its rows" {
  tab = open_lists(example_plan())
  tick(tab, ["R1, 19:30–22:30 every 15 min", "R2, 19:30–23:00 every 15 min"])
  expect bar(tab) == ["2", "+1,796", "+$585,662"]
  tab.click("Adopt ticked")
  expect totals(tab) == ["27", "114,826", "1,485,566", "$48.97 M"] and saved_cost(tab) == 48_973_994
}

test "two rows of one line count as two rows, and change one line" {
  tab = open_lists(example_plan())
  tick(tab, each([r2_every_18, r2_every_15], [r2_every_15, r2_every_18]))
  expect bar(tab) == ["2", "+1,900", "+$586,171"]
  tick(tab, [r2_every_15])
  expect bar(tab) == ["1", "−57", "+$105,934"]
  tick(tab, [r2_every_15])
  tab.click("Adopt ticked")

  var expected = example_plan()
  expected.set_gap("R2", a_line("09:00-16:00", 48, 20), 15)
  expect saved_plan(tab) == expected and tab.is_visible("Adopted shorter gaps on 1 line.")
}

test "a pair and one of its lines can both be ticked" {
  tab = open_lists(example_plan(), day: "Sundays")
  tick(tab, ["R1, 07:00–21:00 and R2, 07:00–22:00 every 28 min", "R1, 07:00–21:00 every 20 min"])
  expect bar(tab) == ["2", "+1,835", "+$480,564"]
  tab.click("Adopt ticked")
  expect totals(tab) == ["27", "114,865", "1,478,694", "$48.87 M"] and saved_cost(tab) == 48_868_896
}

test "Tick all takes in its own list, and Clear ticks clears both" {
  tab = open_lists(example_plan(), day: "Saturdays")
  tab.click(tick_first_list)
  expect bar(tab) == ["1", "+56", "+$42,148"]
  tab.click(tick_second_list)
  expect bar(tab) == ["5", "+3,393", "+$1,069,320"]
  tab.click("Clear ticks")
  expect has_no_ticks(tab)

  for button in [tick_second_list, tick_first_list, tick_first_list] { tab.click(button) }
  tab.click("Adopt ticked")
  expect tab.is_visible("Adopted shorter gaps on 4 lines.")
  expect totals(tab) == ["27", "116,423", "1,505,710", "$49.46 M"] and saved_cost(tab) == 49_457_652
}

test "Tick all takes in rows that are out of sight" {
  set_time_limit(120s)
  plan = big_city()
  listed = improvements_on(:weekday, schedule_of(plan), plan.assumptions).size
  tab = open_lists(plan)
  for button in [tick_first_list, tick_second_list] { tab.click(button) }
  expect bar(tab)[0] == "{listed}" and rows(tab, ".improvements").size < listed
}

test "sorting keeps the ticks, and so does choosing the same day again" {
  tab = open_lists(example_plan())
  tick(tab, [r2_every_18, r4_every_21])
  tab.click(css(`table[aria-label*="already out"] th button`, text: "Line"))
  tab.click("Weekdays")
  expect rows(tab, ".improvements")[..3].map(row => row.first_bytes(2)) == ["R2", "R4", "R5"]
  expect tab.is_checked("Select {r2_every_18}") and tab.is_checked("Select {r4_every_21}")
  expect bar(tab) == ["2", "−134", "+$494,347"]
}

test "a row's own Adopt changes only that row, and clears the ticks" {
  tab = open_lists(example_plan())
  tick(tab, [r2_every_18, r4_every_21])
  tab.click("Adopt {r4_every_21}")

  var expected = example_plan()
  expected.set_gap("R4", a_line("09:30-17:00", 56, 30), 21)
  expect saved_plan(tab) == expected and saved_cost(tab) == 48_776_831 and has_no_ticks(tab)
}

type Interruption = other_day | other_screen | reload | title | undo | other_tab

test "ticks don't outlast their day, their screen or their plan" {
  set_time_limit(180s)
  tab = open_lists(example_plan())
  tab.click("Adopt R5, 21:30–23:30 every 15 min")
  tick(tab, [r2_every_18, r4_every_21, r2_every_15])
  expect bar(tab)[0] == "3"
  match each(Interruption.all) {
    :other_day => for day in ["Sundays", "Weekdays"] { tab.click(day) }
    :other_screen => for screen in ["Budget", "No extra bus"] { tab.click(screen) }
    :reload => {
      tab.reload()
      tab.click("No extra bus")
    }
    :title => {
      tab.type("Title of the plan", "Plan 2027")
      tab.press("enter")
    }
    :undo => tab.press("ctrl+z")
    :other_tab => open_tab("/").click("Shorten the gap of R1, 05:30–09:00")
  }

  expect has_no_ticks(tab) and not tab.is_checked("Select {r2_every_18}")
}

test "the keyboard ticks a row, unticks it and adopts" {
  tab = open_lists(example_plan())
  tab.focus("Adopt R5, 05:00–06:30 every 26 min")
  for key in ["tab", "space"] { tab.press(key) }
  expect tab.is_focused("Select {r4_every_21}") and bar(tab) == ["1", "−76", "+$388,499"]
  tab.press("space")
  expect has_no_ticks(tab)
  tab.press("space")
  tab.press_in("Adopt ticked", "enter")
  expect saved_cost(tab) == 48_776_831
}

test "rows that together need another bus are priced, and can't be adopted until they fit" {
  tab = open_lists(rivals_for_a_bus(), day: "Sundays")
  tab.click(tick_second_list)
  expect bar(tab)[0] == "2" and tab.is_disabled("Adopt ticked")
  expect tab.texts(css(".ticked-bar p"))
    == ["Together these need 1 more bus. Untick some to fit the fleet of 5."]
  tick(tab, ["N, 08:00–18:00 every 20 min"])
  expect tab.count(css(".ticked-bar p")) == 0
  tab.click("Adopt ticked")
  expect tab.is_visible("Adopted shorter gaps on 1 line.") and totals(tab)[0] == "5"
}

test "the bar stays in view, and neither covers the focus nor is covered by a toast" {
  set_time_limit(120s)
  tab = open_lists(example_plan())
  (width, height) = each((1280, 720), (720, 600), (360, 740))
  tab.resize(width, height)
  tab.press_in("Adopt {r2_every_18}", "enter")
  tab.press_in(tick_second_list, "enter")
  expect tab.count(css(".ticked-bar p")) == 1

  tab.focus("Adopt R3, 05:00–10:00 every 14 min")
  for _ in 0..10 { tab.press("tab") }
  wait(1s)  // The page has to scroll first.
  box = tab.bounding_box(css(".ticked-bar"))
  expect box.y + box.height <= F64(height) and box.x + box.width <= F64(width)
  expect not tab.overflows_horizontally(css(".ticked-bar"))
  for other in [tab.bounding_box(css(".improvements :focus")), tab.bounding_box(css(".toast"))] {
    expect other.y + other.height <= box.y
  }
}

test "on paper, the lists have their figures and nothing to tick" {
  tab = open_lists(example_plan())
  controls = ["Select {r2_every_18}", tick_first_list, "Adopt ticked"]
  expect controls.all(control => tab.is_visible(control))
  tab.resize(718, 1000)
  tab.set_printing(true)
  expect not controls.any(control => tab.is_visible(control))
  expect tab.screen().contains("Central de Autobuses 20 → 18 min −57 +$105,934")
}
