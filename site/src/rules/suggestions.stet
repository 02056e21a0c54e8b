// What a route's form starts with or offers, given the routes that are there.
import ./plan { Plan }
import ./route { Color, color_count, name_key }

// The color that the fewest routes have.
pub fn next_color(plan: Plan) -> Color {
  colors = List.filled_by(color_count, index => index + 1)
  colors.min_by(color => plan.services.count(service => service.route.color == color))
    else panic("there are colors")
}

// Each terminal once, as it was first spelled.
pub fn known_terminals(plan: Plan) -> List<Text> {
  var seen = Set<Text>(), terminals = List<Text>()
  for service in plan.services {
    for terminal in [service.route.from, service.route.to] {
      if seen.add(name_key(terminal)) { terminals.push(terminal) }
    }
  }

  terminals
}
