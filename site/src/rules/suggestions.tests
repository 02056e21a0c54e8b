import ./helpers { two_routes }

test "a terminal is the same whatever its case, accents and spaces" {
  expect known_terminals(two_routes()) == ["Zócalo", "Norte", "Sur"]
  expect name_key(" Central  de AUTOBUSES") == name_key("Central de Autobuses")
}

test "a new route gets a color that's free" {
  var plan = two_routes()
  expect next_color(plan) == 3
  plan.remove_route("A")
  expect next_color(plan) == 1
}
