import test_tabs { BrowserTab, css, open_tab, wait }
import ../page { open_with }
import ../rules/helpers { late_and_early, small_town }

with test_tabs

// How far along the track each bus in a lane is drawn, in percent.
fn measure_lane(tab: BrowserTab, lane: Str) -> List<Int> {
  track = tab.bounding_box(css(".track"))
  middles = tab.bounding_boxes(css(".bus.{lane}")).map(box => box.x + box.width / 2.0 - track.x)
  middles.map(x => (x / track.width * 100.0).round().to_int_clamped(-999, 999)).sorted()
}

test "a pair is drawn round its shared terminal, with its nine buses ten minutes apart" {
  tab = open_with(small_town())
  expect tab.texts(css(".terminals span")) == ["Norte", "Centro", "Sur"]
  expect tab.is_visible("40 + 5 rest + 40 + 5 rest = 90 min. Apart, they’d take 10.")
  expect tab.texts(css(".moment .title strong")) == ["9 buses"]
  tab.type("Time of day", "170")
  tab.click("Play the day")
  wait(250ms)
  tab.click("Pause")

  // The buses left 2, 12, 22 … 82 minutes ago, and cover 2.5% of the track in a minute.
  expect measure_lane(tab, "resting") == [50]
  expect measure_lane(tab, "leftward")[..2] == [20, 45]
  expect measure_lane(tab, "rightward")[..2] == [5, 30]
  expect tab.count(css(".bus")) == 9
}

test "at midday one route is out, and the other buses are parked" {
  tab = open_with(small_town())
  tab.type("Time of day", "420")
  expect tab.is_visible("4 buses out, 5 parked") and tab.is_visible("60 + 6 rest = 66 min.")
  expect measure_lane(tab, "rightward") == [0, 67]
  expect measure_lane(tab, "leftward") == [67] and measure_lane(tab, "resting") == [0]
}

test "playing goes round from the last bus to the first, until it's paused" {
  tab = open_with(small_town())
  tab.type("Time of day", "760")
  tab.click("Play the day")
  wait(1050ms)
  tab.click("Pause")
  wait(5s)
  expect tab.is_visible("At 06:04")
}

test "buses that are finishing are drawn where they've got to, with the reason" {
  tab = open_with(small_town())
  tab.click("Remove route N")
  tab.type("Time of day", "310")
  expect tab.is_visible("3 buses out, 2 parked") and tab.is_visible("finishing")
  expect tab.texts(css(".still-out")) == [
    "Still out from S, 06:00–09:00: 2 finishing a trip and 1 resting. The last is free at 09:35.",
  ]

  // They left 40, 30 and 20 minutes ago.
  expect measure_lane(tab, "resting") == [0] and measure_lane(tab, "leftward") == [50, 100]
  expect tab.count(css(".bus")) == 3
}

test "the example opens on the bus that makes its peak 27" {
  tab = open_tab("/")
  expect tab.texts(css(".moment .route-badge"))[0] == "R5"
  expect tab.is_visible("At 07:15") and tab.count(css(".bus")) == 27
  expect tab.texts(css(".still-out"))
    == ["Still out from R5, 05:00–06:30: 1 resting. It’s free at 07:17."]
}

test "Sunday morning has Saturday's last buses, on the screen and on the sheet" {
  tab = open_with(late_and_early())
  tab.click("Sundays")
  expect tab.is_visible("At 04:25") and tab.is_visible("9 buses out, 0 parked")
  expect tab.texts(css(".moment .title strong")) == ["3 buses", "6 buses"]
  expect tab.texts(css(".still-out")) == [
    "Still out from N, 02:00–04:00 on Saturdays, the night before: 2 finishing a trip and 1 "
      + "resting. The last is free at 04:50.",
  ]
  tab.click("Budget")
  expect tab.is_visible(
    "The busiest time is 04:25–04:30 on Sundays, with 9 buses out. "
      + "At 04:25, that includes 3 from the night before."
  )
}
