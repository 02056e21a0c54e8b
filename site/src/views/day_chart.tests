import test_tabs { BrowserTab, css }
import ../page { open_with }
import ../rules/helpers { a_line, big_city, late_and_early, small_town }

with test_tabs

// Measures each block as drawn: its minutes since 04:00, and the buses at its bottom and its top.
fn measure_blocks(tab: BrowserTab, hours: F64, fleet: F64) -> List<Text> {
  plot = tab.bounding_box(css(".plot"))
  tab.bounding_boxes(css(".block")).map(box => {
    (left, bottom) = (box.x - plot.x, plot.y + plot.height - box.y - box.height)
    across = [left, left + box.width].map(x => (x / plot.width * hours * 60.0).to_fixed(0))
    up = [bottom, bottom + box.height].map(y => (y / plot.height * fleet).to_fixed(0))
    "minutes {across.join("-")}, buses {up.join("-")}"
  })
}

test "each block is drawn at its hours, as tall as its buses, and on top of the others" {
  var plan = small_town()
  plan.put_lines("S", [a_line("12:00-01:00", 50, 30)])
  tab = open_with(plan)
  expect measure_blocks(tab, 22.0, 9.0) == [
    "minutes 120-160, buses 0-4",
    "minutes 300-720, buses 0-5",
    "minutes 720-766, buses 0-3",
    "minutes 160-300, buses 0-9",
    "minutes 120-160, buses 1-8",
    "minutes 480-1260, buses 0-6",
    "minutes 300-335, buses 4-9",
    "minutes 1260-1285, buses 0-1",
  ]
  expect tab.texts(css(".block")) == ["N", "N", "N", "N + S", "S", "S", "S", "S"]
  expect tab.texts(css(".finishing")) == ["N", "S", "S"]
}

test "the cursor starts at the peak, and counts the buses wherever it's put" {
  tab = open_with(small_town())
  expect tab.texts(css(".cursor")) == ["06:40 · 9"]
  tab.type("Time of day", "420")
  expect tab.texts(css(".cursor")) == ["11:00 · 4"]
  tab.type("Time of day", "1200")
  expect tab.texts(css(".cursor")) == ["23:59 · 0"]
}

test "each kind of day has its own peak" {
  tab = open_with(small_town())
  expect tab.is_visible("The peak is 9 buses, at 06:40–09:05, and it sizes the fleet.")
  tab.click("Sundays")
  expect tab.is_visible("The peak is 2 buses, at 08:30–18:00, out of a fleet of 9.")
  tab.click("Saturdays")
  expect tab.is_visible("Nothing runs on Saturdays yet.") and tab.count(css(".block")) == 0
}

test "the axes' labels line up with the blocks, and a pair has both routes' colors" {
  tab = open_with(small_town())
  expect tab.texts(css(".block.color-1.partner-2")) == ["N + S"]

  // The label is on the longest step, which has N's four buses until 16:00.
  midday = tab.bounding_boxes(css(".block.color-1.partner-1 .label"))[1]
  hour = tab.bounding_box(css(".hour-tick", text: "16:00"))
  count = tab.bounding_box(css(".bus-tick", text: "4"))
  expect (hour.x + hour.width / 2.0 - midday.x - midday.width).abs() < 1.0
  expect (count.y + count.height / 2.0 - midday.y).abs() < 1.0
}

test "a quiet day is drawn against the whole fleet" {
  tab = open_with(small_town())
  tab.click("Sundays")
  expect tab.is_visible("Fleet: 9")
    and measure_blocks(tab, 20.0, 9.0)
      == ["minutes 240-840, buses 0-2", "minutes 840-865, buses 0-1"]
}

test "the night's buses step down one by one, under the morning's" {
  tab = open_with(late_and_early())
  tab.click("Sundays")
  expect measure_blocks(tab, 20.0, 9.0)
    == ["minutes 0-50, buses 0-5", "minutes 0-60, buses 0-9", "minutes 60-85, buses 0-5"]
  expect (tab.attribute(css(".finishing.color-1"), "style") else "").contains("#outline0")
  expect tab.attribute(css("#outline0 polygon"), "points")
    == "0,0 0.2,0 0.2,0.2 0.4,0.2 0.4,0.4 0.6,0.4 0.6,0.6 0.8,0.6 0.8,0.8 1,0.8 1,1 0,1"
}

test "a picked route keeps its colors, in a pair too, and the rest are muted" {
  tab = open_with(small_town())
  standing_out = css(".block:not(.dimmed)")
  tab.type("Pick out a route", "S")
  expect tab.texts(standing_out) == ["N + S", "S", "S"] and tab.count(css(".dimmed")) == 3
  expect tab.texts(css(".name-tag")) == ["S"] and tab.count(css(".outlines polygon")) == 3

  tab.press_in("Pick out a route", "up")
  expect tab.texts(standing_out) == ["N", "N", "N", "N + S"]
    and tab.texts(css(".name-tag")) == ["N"]
  tab.click("Sundays")
  expect tab.count(standing_out) == 0
    and tab.texts(css(".picker small")) == ["N doesn’t run on Sundays."]

  tab.click("Remove route N")
  expect tab.count(css(".dimmed, .name-tag")) == 0 and tab.value("Pick out a route") == ""
}

test "among forty routes, the picked one is named just above its buses" {
  set_time_limit(120s)
  tab = open_with(big_city())
  tab.type("Pick out a route", "23")
  tag = tab.bounding_box(css(".name-tag", text: "23"))
  expect tab.bounding_boxes(css(".block:not(.dimmed)")).any(box => {
    box.x < tag.x + tag.width
      and tag.x < box.x + box.width
      and box.y <= tag.y + tag.height + 7.0 <= box.y + box.height + 2.0
  })

  tab.type("Pick out a route", "None")
  expect tab.count(css(".dimmed, .name-tag")) == 0
}
