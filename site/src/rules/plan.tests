import ./helpers { a_line, a_route, two_routes }
import ./route { Overlap }

const morning = a_line("06:00-09:00", 60, 10)
const midday = a_line("09:00-16:00", 50, 20)

test "if one of several lines overlaps, none is added" {
  var plan = two_routes()
  clashing = a_line("08:00-08:30", 60, 5)
  expect plan.put_lines("A", [midday, clashing]) fails Overlap { .. }
  expect plan == two_routes()
}

test "a line doesn't clash with the one that it replaces" {
  var plan = two_routes()
  longer = a_line("06:00-10:00", 60, 10)
  plan.put_lines("A", [longer], replaced: morning)
  expect plan.services[0].timetable.lines == [longer]
}

test "what has gone can't be changed" {
  var plan = two_routes()
  plan.remove_line("A", morning)
  expect plan.set_gap("A", morning, 5) fails Refusal.gone
  expect plan.put_lines("A", [midday], replaced: morning) fails Refusal.gone
  plan.remove_route("A")
  expect plan.remove_route("A") fails Refusal.gone
}

test "a route keeps its lines when it's renamed, but can't take another's name" {
  var plan = two_routes()
  first = two_routes().services[0].route
  expect plan.add_route(a_route("b", "Este", "Oeste")) fails Refusal.name_taken
  expect plan.change_route(first, a_route("b", "Este", "Oeste")) fails Refusal.name_taken
  plan.change_route(first, a_route("a", "Este", "Oeste"))
  expect plan.services[0].route.name == "a" and plan.services[0].timetable.lines == [morning]
}
