// The day and the moment that the planner is looking at.
import ./desk
import ./rules/period { Day, Minute }

const midnight = 20 * 60

pub var day = Day.weekday

// Until a time is picked, the page follows the day's busiest moment.
var picked: Minute? = none

pub live spans = desk.schedule.spans.filter(span => span.period.day == @day)
pub live peak = @spans.max_by(span => span.buses()) else panic("every day has a span")

// The chart stops at midnight, or at the next even hour after the day's last line.
pub live day_end: Minute = max(midnight, @service_end.ceil_div(120) * 120)
live service_start = @spans.first_where(span => span.buses() > 0)?.period.start else 0
live service_end = @spans.last_where(span => span.buses() > 0)?.period.end else 0

pub live minute: Minute = min(@picked else @peak.period.start, @day_end - 1)

pub live span =
  @spans.first_where(span => span.period.has(@day, @minute)) else panic("every minute has a span")

pub fn show_day(day: Day) { (@day, @picked) = (day, none) }

pub fn pick(minute: Minute) { @picked = minute }

// Moves on a minute, and goes back to the day's first bus after its last.
pub fn advance() {
  @picked = if @minute + 1 < @service_end { @minute + 1 } else { @service_start }
}
