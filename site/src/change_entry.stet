// What has been typed in the form for a change.
import ./hours_entry { HoursEntry }
import ./rules/change { Action, Change, Traffic }
import ./rules/line { Gap }
import ./rules/period { Day }
import ./wording

pub table Kind | label: Str   | hint: Str {
  more_often   | "More often" | "Longer gaps are shortened to this one."
  less_often   | "Less often" | "Shorter gaps are lengthened to this one."
  stop         | "Stop"       | "The service is removed, and the route stays."
  extend       | "Extend"     | "Each stretch without service gets a line."
  traffic      | "Traffic"    | "Round trips get longer, or shorter if it’s below 0."
}

pub data ChangeEntry {
  kind: Kind = :more_often,
  gap: Gap? = 10,
  percent: Traffic? = none,
  day: Day? = none,
  hours: HoursEntry = HoursEntry {},
  is_for_all_routes: Bool = true,
  routes: List<Text> = [],
  has_route_text: Bool = false,
}

pub type Outcome = unfinished | refused(reason: Text) | ready(Change)

pub fn ChangeEntry.of_change(change: Change) -> ChangeEntry {
  entry = ChangeEntry {
    day: change.day,
    hours: HoursEntry.of_hours(change.hours),
    is_for_all_routes: change.routes is none,
    routes: change.routes else [],
  }

  match change.action {
    :more_often(gap) => ChangeEntry { ..entry, kind: :more_often, gap }
    :less_often(gap) => ChangeEntry { ..entry, kind: :less_often, gap }
    :stop => ChangeEntry { ..entry, kind: :stop }
    :extend(gap) => ChangeEntry { ..entry, kind: :extend, gap }
    :traffic(percent) => ChangeEntry { ..entry, kind: :traffic, percent }
  }
}

pub fn ChangeEntry.outcome(self) -> Outcome {
  hours = @hours.hours() else return :refused(@hours.problem())
  if not @is_for_all_routes and @has_route_text { return :refused(wording.route_not_chosen) }
  if not @is_for_all_routes and @routes.is_empty() {
    return :refused("Choose at least one route, or tick “All routes”.")
  }

  action = @action() else return :unfinished
  routes: List<Text>? = if @is_for_all_routes { none } else { @routes }
  :ready(Change { routes, day: @day, hours, action })
}

fn ChangeEntry.action(self) -> Action? {
  match @kind {
    :more_often => :more_often(try @gap)
    :less_often => :less_often(try @gap)
    :stop => :stop
    :extend => :extend(try @gap)
    :traffic => :traffic(try @percent)
  }
}

test "a change that's opened and saved is the same change" (change: Change) {
  outcome = ChangeEntry.of_change(change).outcome()
  if change.routes is some([]) {
    expect outcome is :refused(_)
  } else {
    expect outcome == :ready(change)
  }
}
