import ./helpers { a_line, a_plan, a_route }
import ./route { Overlap }

const morning = a_line("06:00-09:00", 60, 10)
const midday = a_line("09:00-16:00", 50, 20)

fn two_routes() -> Plan {
  a_plan([(a_route("A", "Zócalo", "Norte"), [morning]), (a_route("B", " zocalo", "Sur"), [])])
}

test "if one of several lines overlaps, none is added" {
  var plan = two_routes()
  clashing = a_line("08:00-08:30", 60, 5)
  expect plan.put_lines("A", [midday, clashing]) fails Overlap { .. }
  expect plan == two_routes()
}

test "a line doesn't clash with the one that it replaces" {
  var plan = two_routes()
  longer = a_line("06:00-10:00", 60, 10)
  plan.put_lines("A", [longer], replaced: morning)
  expect plan.services[0].timetable.lines == [longer]
}

test "what has gone can't be changed" {
  var plan = two_routes()
  plan.remove_line("A", morning)
  expect plan.set_gap("A", morning, 5) fails Refusal.gone
  expect plan.put_lines("A", [midday], replaced: morning) fails Refusal.gone
  plan.remove_route("A")
  expect plan.remove_route("A") fails Refusal.gone
}

test "a route keeps its lines when it's renamed, but can't take another's name" {
  var plan = two_routes()
  first = two_routes().services[0].route
  expect plan.add_route(a_route("b", "Este", "Oeste")) fails Refusal.name_taken
  expect plan.change_route(first, a_route("b", "Este", "Oeste")) fails Refusal.name_taken
  plan.change_route(first, a_route("a", "Este", "Oeste"))
  expect plan.services[0].route.name == "a" and plan.services[0].timetable.lines == [morning]
}

test "a terminal is the same whatever its case, accents and spaces" {
  expect two_routes().terminals() == ["Zócalo", "Norte", "Sur"]
  expect name_key(" Central  de AUTOBUSES") == name_key("Central de Autobuses")
}

test "a new route gets a color that's free" {
  var plan = two_routes()
  expect plan.next_color() == 3
  plan.remove_route("A")
  expect plan.next_color() == 1
}

test "a saved plan reads back, unless it has been edited to break a rule" {
  var plan = two_routes()
  plan.put_lines("A", [midday])
  saved = json.encode(plan)
  expect read_plan(saved) == plan
  expect read_plan(saved.replace(`"name":"B"`, `"name":"A"`)) is none
  expect read_plan(saved.replace(`"start":300`, `"start":299`)) is none
  expect read_plan(saved.replace(`"gap":10`, `"gap":0`)) is none
}

test "a plan that the first release saved still opens, and is saved as it was" {
  saved = `{"title":"Test plan","assumptions":{"rest":{"minimum":5,"percent":10},`
    + `"wage_per_hour":95.00,"extra_time":12,"fuel_per_km":10.50,"upkeep_per_km":4.20,`
    + `"empty_running":5,"bus_per_year":420000.00,"spares":10,"overhead":8,"holidays":7},`
    + `"services":[{"route":{"name":"A","from":"Zócalo","to":"Norte","distance":20.0,"color":1},`
    + `"timetable":{"lines":[{"period":{"day":"weekday","start":120,"end":300},"round_trip":60,`
    + `"gap":10}]}},{"route":{"name":"B","from":" zocalo","to":"Sur","distance":20.0,"color":2},`
    + `"timetable":{"lines":[]}}]}`
  expect read_plan(saved) == two_routes()
  expect json.encode(two_routes()) == saved
}

test "a saved plan can't have a name or a terminal that's blank" {
  saved = json.encode(two_routes())
  written = each(`"A"`, `"Zócalo"`, `"Norte"`)

  // The last two are a lone accent and a soft hyphen, which are ignored when names are compared.
  blank = each("", "  ", `\t`, "\u{a0}", "\u{301}", "\u{ad}")
  expect read_plan(saved.replace(written, "\"{blank}\"")) is none
  expect read_plan(saved.replace(written, "\"x{blank}\"")) is not none
}

test "a saved plan can't have two routes whose names are only spelled differently" {
  saved = json.encode(two_routes())
  expect read_plan(saved.replace(`"B"`, each(`"a"`, `"Á"`, `" A "`))) is none
  expect read_plan(saved.replace(`"B"`, `"A2"`)) is not none
}

test "a saved plan's numbers have the same limits as the forms" {
  saved = json.encode(two_routes())
  (field, now, furthest, too_far) = each(
    ("distance", "20.0", "0.1", "0.0"),
    ("distance", "20.0", "999.9", "1000.0"),
    ("start", "120", "0", "-1"),
    ("start", "120", "299", "300"),
    ("end", "300", "1440", "1441"),
    ("round_trip", "60", "1", "0"),
    ("round_trip", "60", "720", "721"),
    ("gap", "10", "240", "241"),
    ("minimum", "5", "0", "-1"),
    ("minimum", "5", "120", "121"),
    ("overhead", "8", "100", "101"),
    ("wage_per_hour", "95.00", "0.00", "-0.01"),
    ("fuel_per_km", "10.50", "10000.00", "10000.01"),
    ("bus_per_year", "420000.00", "100000000.00", "100000000.01"),
    ("holidays", "7", "261", "262"),
  )
  key = "\"{field}\":"
  expect read_plan(saved.replace(key + now, key + furthest)) is not none
  expect read_plan(saved.replace(key + now, key + too_far)) is none
}
