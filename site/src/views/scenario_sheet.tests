import test_tabs { css }
import ../page { open_scenarios, rows }
import ../rules/helpers { a_change, example_with_package, small_town }

with test_tabs

test "the sheet has the changes, the budget, the busiest time and the lines that go and come" {
  tab = open_scenarios(example_with_package())
  expect tab.texts(css(".sheet .stats dd")).join(" ")
    == "26 from 27 121,544 from 113,030 1,640,457 from 1,460,283 $51,668,710 from $48,388,332"
  expect rows(tab, ".change-rows") == [
    "1. More often: at most 10 minutes between buses on R1 and R2, on weekdays, 07:00–19:00 | 0 | +12,275 | +167,914 | +$3,925,217",
    "2. Extend: a bus every 30 minutes where there’s none on R4, on Sundays, 08:00–18:00 | 0 | +1,474 | +19,328 | +$458,084",
    "3. Stop: no service on R5, on weekdays, 06:00–06:30 | 0 | −427 | −7,068 | −$156,022",
    "4. Traffic: round trips 15% shorter on R1, every day, all day | −1 | −4,808 | 0 | −$946,901",
    "All changes together | −1 | +8,514 | +180,174 | +$3,280,378",
  ]
  expect rows(tab, ".items") == [
    "Drivers on the road | $9,587,305 | $10,309,495 | +$722,190",
    "Drivers’ other paid time | $1,150,545 | $1,237,185 | +$86,640",
    "Fuel | $15,332,972 | $17,224,799 | +$1,891,827",
    "Upkeep and tires | $6,133,189 | $6,889,919 | +$756,730",
    "Buses in service | $11,340,000 | $10,920,000 | −$420,000",
    "Spare buses | $1,260,000 | $1,260,000 | $0",
    "Administration, 8% | $3,584,321 | $3,827,312 | +$242,991",
    "Total for the year | $48,388,332 | $51,668,710 | +$3,280,378",
  ]
  times = tab.texts(css(".busiest p"))
  expect times[0] == "Before: 07:15–07:17 on weekdays, with 27 buses out."
  expect times[1].starts_with("After: 14:15–")
    and times[1].ends_with("weekdays, with 26 buses out.")
  expect tab.is_visible("Lines that go: 9") and tab.is_visible("Lines that come: 12")
  expect rows(tab, ".line-rows") == [
    "R1 | Weekdays | 05:30–09:00 | 74 + 8 | 10",
    "R1 | Weekdays | 09:00–16:00 | 64 + 7 | 15",
    "R1 | Weekdays | 16:00–19:30 | 76 + 8 | 12",
    "R1 | Weekdays | 19:30–22:30 | 56 + 6 | 20",
    "R1 | Saturdays | 06:00–22:00 | 60 + 6 | 15",
    "R1 | Sundays | 07:00–21:00 | 56 + 6 | 30",
    "R2 | Weekdays | 09:00–16:00 | 48 + 5 | 20",
    "R2 | Weekdays | 16:00–19:30 | 54 + 6 | 12",
    "R5 | Weekdays | 05:00–06:30 | 70 + 7 | 30",

    "R1 | Weekdays | 05:30–09:00 | 63 + 7 | 10",
    "R1 | Weekdays | 09:00–16:00 | 55 + 6 | 10",
    "R1 | Weekdays | 16:00–19:00 | 65 + 7 | 10",
    "R1 | Weekdays | 19:00–19:30 | 65 + 7 | 12",
    "R1 | Weekdays | 19:30–22:30 | 48 + 5 | 20",
    "R1 | Saturdays | 06:00–22:00 | 51 + 6 | 15",
    "R1 | Sundays | 07:00–21:00 | 48 + 5 | 30",
    "R2 | Weekdays | 09:00–16:00 | 48 + 5 | 10",
    "R2 | Weekdays | 16:00–19:00 | 54 + 6 | 10",
    "R2 | Weekdays | 19:00–19:30 | 54 + 6 | 12",
    "R4 | Sundays | 08:00–18:00 | 62 + 7 | 30",
    "R5 | Weekdays | 05:00–06:00 | 70 + 7 | 30",
  ]
}

test "the spreadsheet has every row, as plain numbers, even if nothing is left running" {
  var plan = small_town()
  plan.put_scenario(Scenario {
    name: "Strike",
    changes: [a_change(:stop, day: none), a_change(:stop)],
  })

  tab = open_scenarios(plan)
  expect tab.is_visible("After: no buses run.") and tab.is_visible("Lines that come: none")
  expect rows(tab, ".change-rows")[1].contains("all day. This alters nothing.")
  tab.click("Spreadsheet")
  expect tab.downloads()[0].name == "Test plan - Strike.csv"
  expect tab.downloads()[0].body.utf8_lossy().replace(`"`, "").lines() == [
    "change,buses,paid_hours,kilometers,yearly_cost,remark",
    "1. Stop: no service on all routes, every day, all day,-9,-16907,-190413,-9293656,",
    "2. Stop: no service on all routes, on weekdays, all day,0,0,0,0,This alters nothing.",
    "All changes together,-9,-16907,-190413,-9293656,",
    "",
    "item,before,after,difference",
    "Buses,9,0,-9",
    "Paid hours,16907,0,-16907",
    "Kilometers,190413,0,-190413",
    "Yearly cost,9293656,0,-9293656",
    "",
    "item,before,after,difference",
    "Drivers on the road,1434025,0,-1434025",
    "Drivers’ other paid time,172140,0,-172140",
    "Fuel,1999337,0,-1999337",
    "Upkeep and tires,799735,0,-799735",
    "Buses in service,3780000,0,-3780000",
    "Spare buses,420000,0,-420000",
    "Administration, 8%,688419,0,-688419",
    "Total for the year,9293656,0,-9293656",
    "",
    "busiest_time,days,period,buses",
    "Before,Weekdays,06:40–09:05,9",
    "After,,,0",
    "",
    "line,route,days,period,round_trip,rest,gap",
    "Goes,N,Weekdays,06:00–09:00,40,5,10",
    "Goes,N,Weekdays,09:00–16:00,60,6,20",
    "Goes,S,Weekdays,06:00–09:00,40,5,10",
    "Goes,S,Sundays,08:00–18:00,50,5,30",
  ]
}

test "the spreadsheet has the lines that come, and the new busiest time" {
  tab = open_scenarios(example_with_package())
  tab.click("Spreadsheet")
  written = tab.downloads()[0].body.utf8_lossy().replace(`"`, "").lines()
  expect written.has("Fuel,15332972,17224799,1891827")
    and written.has("Comes,R4,Sundays,08:00–18:00,62,7,30")
  expect written.any(row => row.starts_with("After,Weekdays,14:15"))
  expect ["Goes,", "Comes,"].map(fate => written.count(row => row.starts_with(fate))) == [9, 12]
}

test "no heading of a scenario's sheet sorts" {
  tab = open_scenarios(example_with_package())
  expect tab.count(css(".sheet th")) == 19 and tab.count(css(".sheet th button")) == 0
}
