import test_tabs { css }
import ../page { open_with, rows }
import ../rules/example { example_plan }
import ../rules/helpers { a_line, a_route, port_town, small_town }
import ../rules/plan { Plan }

with test_tabs

test "the sheet has the budget that was worked out by hand" {
  tab = open_with(small_town())
  tab.type("Title of the plan", " Plan 2027 ")
  tab.click("Budget")
  expect tab.texts(css(".sheet h2")) == ["Plan 2027"]
  expect rows(tab, ".costs") == [
    "Drivers on the road | 15,095 hours | $95.00 | $1,434,025",
    "Drivers’ other paid time | 1,812 hours | $95.00 | $172,140",
    "Fuel | 190,413 km | $10.50 | $1,999,337",
    "Upkeep and tires | 190,413 km | $4.20 | $799,735",
    "Buses in service | 9 buses | $420,000.00 | $3,780,000",
    "Spare buses | 1 bus | $420,000.00 | $420,000",
    "Administration, 8% | $688,419",
    "Total for the year | $9,293,656",
  ]
  expect rows(tab, ".ledger") == [
    "N | Weekdays | 06:00–09:00 | 40 + 5 | 10 | *5 | 3,841 | 60,008 | $1,246,990",
    "N | Weekdays | 09:00–16:00 | 60 + 6 | 20 | 4 | 7,909 | 70,009 | $1,780,507",
    "S | Weekdays | 06:00–09:00 | 40 + 5 | 10 | *5 | 3,841 | 48,006 | $1,070,567",
    "S | Sundays | 08:00–18:00 | 50 + 5 | 30 | 2 | 1,316 | 12,390 | $307,173",
  ]
  expect tab.has_text(css(".basis"), "254 weekdays, 52 Saturdays, and 59 Sundays")
}

test "the sheet has a planner's own prices, and states each of their assumptions" {
  tab = open_with(port_town())
  tab.click("Budget")
  expect rows(tab, ".costs") == [
    "Drivers on the road | 10,850 hours | $123.45 | $1,339,433",
    "Drivers’ other paid time | 1,845 hours | $123.45 | $227,765",
    "Fuel | 185,253 km | $13.07 | $2,421,257",
    "Upkeep and tires | 185,253 km | $3.31 | $613,187",
    "Buses in service | 10 buses | $515,000.50 | $5,150,005",
    "Spare buses | 4 buses | $515,000.50 | $2,060,002",
    "Administration, 13% | $1,535,515",
    "Total for the year | $13,347,164",
  ]
  expect tab.texts(css(".stats dd")) == ["11", "0", "−1", "+4", "14"]
  expect tab.texts(css(".ledger th")).join(" | ")
    == "Route | Days | Period | Trip + rest | Gap | Buses | Hours | Km | To run"
  expect rows(tab, ".ledger") == [
    "M | Weekdays | 06:00–09:25 | 37 + 7 | 10 | *5 | 4,600 | 64,665 | $1,627,089",
    "M | Saturdays | 20:00–01:30 | 61 + 10 | 25 | 3 | 1,053 | 8,967 | $276,827",
    "P | Weekdays | 06:00–09:25 | 46 + 7 | 10 | *6 | 5,570 | 95,566 | $2,253,035",
    "P | Sundays | 08:00–18:00 | 50 + 8 | 45 | 2 | 1,472 | 16,055 | $444,691",
  ]
  expect tab.texts(css(".basis")) == [
    "The year has 250 weekdays, 52 Saturdays, and 63 Sundays and holidays. Rest is 15% of a round "
      + "trip, and at least 7 min. Other paid time adds 17% to the hours, empty running adds 9% to "
      + "the kilometers, and spares add 35% to the fleet. A bus is counted until it’s back and "
      + "rested. It’s then free for any route, with no time allowed for crossing town. A pair’s "
      + "departures may need moving to share buses.",
  ]
}

test "the fleet is explained from each route's peak down to the buses that are paid for" {
  var plan = small_town()
  plan.add_route(a_route("E", "Este", "Oeste"))
  plan.put_lines("E", [a_line("12:00-14:00", 40, 15)])
  tab = open_with(plan)
  tab.click("Budget")
  expect tab.is_visible("The busiest time is 06:40–09:05 on weekdays, with 9 buses out.")
  expect tab.texts(css(".stats dd")) == ["13", "−3", "−1", "+1", "10"]
}

test "an empty plan has a budget of nothing, and no busiest time" {
  tab = open_with(Plan(""))
  tab.click("Budget")
  expect rows(tab, ".costs")[7] == "Total for the year | $0" and tab.count(css(".stats")) == 0
}

test "the spreadsheet has the same figures, as plain numbers" {
  tab = open_with(small_town())
  tab.click("Budget")
  tab.click("Spreadsheet")
  written = tab.downloads()[0].body.utf8_lossy().replace(`"`, "").lines()
  expect written.has("Fuel,190413,km,10.50,1999337")
    and written.has("Total for the year,,,,9293656")
  expect written.has("N,Weekdays,06:00–09:00,40,5,10,5,S 06:40–09:00,3841,60008,1246990")
}

test "the spreadsheet has every row, at a planner's own prices" {
  tab = open_with(port_town())
  tab.click("Budget")
  tab.click("Spreadsheet")
  expect tab.downloads()[0].body.utf8_lossy().replace(`"`, "").lines() == [
    "item,quantity,unit,price,amount",
    "Drivers on the road,10850,hours,123.45,1339433",
    "Drivers’ other paid time,1845,hours,123.45,227765",
    "Fuel,185253,km,13.07,2421257",
    "Upkeep and tires,185253,km,3.31,613187",
    "Buses in service,10,buses,515000.50,5150005",
    "Spare buses,4,buses,515000.50,2060002",
    "Administration, 13%,,,,1535515",
    "Total for the year,,,,13347164",
    "",
    "route,days,period,round_trip,rest,gap,buses,paired_with,paid_hours,kilometers,running_cost",
    "M,Weekdays,06:00–09:25,37,7,10,5,P 06:50–09:25,4600,64665,1627089",
    "M,Saturdays,20:00–01:30,61,10,25,3,,1053,8967,276827",
    "P,Weekdays,06:00–09:25,46,7,10,6,M 06:50–09:25,5570,95566,2253035",
    "P,Sundays,08:00–18:00,50,8,45,2,,1472,16055,444691",
  ]
}

test "a heading sorts the lines" {
  tab = open_with(example_plan())
  tab.click("Budget")
  tab.click(css(".ledger th button", text: "To run"))
  sorted = rows(tab, ".ledger")
  (first, last) = (sorted[0], sorted[sorted.size - 1])
  expect first.starts_with("R4 | Saturdays | 08:00–18:00") and first.ends_with("| $361,075")
  expect last.starts_with("R3 | Weekdays | 10:00–21:00") and last.ends_with("| $4,162,792")
}
