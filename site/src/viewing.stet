// The day, the moment, the route and the scenario that the planner is looking at.
import ./desk
import ./rules/period { Day, Minute, minutes_a_day }
import ./rules/route { Route }
import ./rules/scenario { Scenario }

const midnight = 20 * 60

pub var day = Day.weekday

// Until a time is picked, the page follows the day's busiest moment.
var picked: Minute? = none

live counts = List.filled_by(minutes_a_day, minute => desk.schedule.buses_at(@day, minute))
pub live peak = desk.schedule.peak_on(@day)

// The chart stops at midnight, or at the next even hour after the day's last bus.
pub live day_end: Minute = max(midnight, @service_end.ceil_div(120) * 120)
live service_start = @counts.find_where(count => count > 0) else 0
live service_end = @counts.find_last_where(count => count > 0).map(last => last + 1) else 0

pub live minute: Minute = min(@picked else @peak.period.start, @day_end - 1)
pub live buses = @counts[@minute]

var route_name = ""

// The one that stands out in the chart, for as long as there's a route of that name.
pub live route: Route? = desk.plan.services.first_where(it => it.route.name == @route_name)?.route

pub fn pick_route(name: Str) { @route_name = name }

var scenario_name = ""

// If the chosen one has gone, the first is open in its place.
pub live scenario: Scenario? =
  desk.plan.scenarios.first_where(it => it.name == @scenario_name) else desk.plan.scenarios.first()

pub fn show_scenario(name: Str) { @scenario_name = name }

pub fn show_day(day: Day) { (@day, @picked) = (day, none) }

pub fn pick(minute: Minute) { @picked = minute }

// Moves on a minute, and goes back to the day's first bus after its last.
pub fn advance() {
  @picked = if @minute + 1 < @service_end { @minute + 1 } else { @service_start }
}
