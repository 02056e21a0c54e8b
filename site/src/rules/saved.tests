import ./helpers { a_line, two_routes }

test "a saved plan reads back, unless it has been edited to break a rule" {
  var plan = two_routes()
  plan.put_lines("A", [a_line("09:00-16:00", 50, 20)])
  saved = json.encode(plan)
  expect read_plan(saved) == plan
  expect read_plan(saved.replace(`"name":"B"`, `"name":"A"`)) is none
  expect read_plan(saved.replace(`"start":300`, `"start":299`)) is none
  expect read_plan(saved.replace(`"gap":10`, `"gap":0`)) is none
}

test "a plan that the first release saved still opens, and is saved as it was" {
  saved = `{"title":"Test plan","assumptions":{"rest":{"minimum":5,"percent":10},`
    + `"wage_per_hour":95.00,"extra_time":12,"fuel_per_km":10.50,"upkeep_per_km":4.20,`
    + `"empty_running":5,"bus_per_year":420000.00,"spares":10,"overhead":8,"holidays":7},`
    + `"services":[{"route":{"name":"A","from":"Zócalo","to":"Norte","distance":20.0,"color":1},`
    + `"timetable":{"lines":[{"period":{"day":"weekday","start":120,"end":300},"round_trip":60,`
    + `"gap":10}]}},{"route":{"name":"B","from":" zocalo","to":"Sur","distance":20.0,"color":2},`
    + `"timetable":{"lines":[]}}]}`
  expect read_plan(saved) == two_routes()
  expect json.encode(two_routes()) == saved
}

test "a saved plan can't have a name or a terminal that's blank" {
  saved = json.encode(two_routes())
  written = each(`"A"`, `"Zócalo"`, `"Norte"`)

  // The last two are a lone accent and a soft hyphen, which are ignored when names are compared.
  blank = each("", "  ", `\t`, "\u{a0}", "\u{301}", "\u{ad}")
  expect read_plan(saved.replace(written, "\"{blank}\"")) is none
  expect read_plan(saved.replace(written, "\"x{blank}\"")) is not none
}

test "a saved plan can't have two routes whose names are only spelled differently" {
  saved = json.encode(two_routes())
  expect read_plan(saved.replace(`"B"`, each(`"a"`, `"Á"`, `" A "`))) is none
  expect read_plan(saved.replace(`"B"`, `"A2"`)) is not none
}

test "a saved plan's numbers have the same limits as the forms" {
  saved = json.encode(two_routes())
  (field, now, furthest, too_far) = each(
    ("distance", "20.0", "0.1", "0.0"),
    ("distance", "20.0", "999.9", "1000.0"),
    ("start", "120", "0", "-1"),
    ("start", "120", "299", "300"),
    ("end", "300", "1440", "1441"),
    ("round_trip", "60", "1", "0"),
    ("round_trip", "60", "720", "721"),
    ("gap", "10", "240", "241"),
    ("minimum", "5", "0", "-1"),
    ("minimum", "5", "120", "121"),
    ("overhead", "8", "100", "101"),
    ("wage_per_hour", "95.00", "0.00", "-0.01"),
    ("fuel_per_km", "10.50", "10000.00", "10000.01"),
    ("bus_per_year", "420000.00", "100000000.00", "100000000.01"),
    ("holidays", "7", "261", "262"),
  )
  key = "\"{field}\":"
  expect read_plan(saved.replace(key + now, key + furthest)) is not none
  expect read_plan(saved.replace(key + now, key + too_far)) is none
}
