// How figures and changes are written on the page.
import ./rules/assumptions { Pesos }
import ./rules/budget { Difference }
import ./rules/change { Action, Change }
import ./rules/forecast { Effect }
import ./rules/line { RouteLine }
import ./rules/period { all_day }
import ./rules/run { Run }
import ./rules/schedule { Peak }

pub const changed_elsewhere = "This was changed in another tab. Cancel, and start again."

pub const period_rule =
  "A period has to end after it starts, and by 04:00, when the next day begins."

pub const route_not_chosen = "Choose a route from the list, or clear the text in Routes."

pub fn buses(count: Int) -> Text { count.with_noun("bus", "buses") }

pub fn route_names(runs: [Run]) -> Text { runs.map(run => run.route.name).join(" + ") }

pub fn line_name(run: Run) -> Text { "{run.route.name}, {run.line.period.hours()}" }

pub fn every_gap(gap: Int) -> Text {
  if gap == 1 { "every minute" } else { "every {gap} minutes" }
}

pub fn peak(peak: Peak) -> Text {
  if peak.buses == 0 { return "no buses run" }
  "{peak.period.hours()} {peak.period.day.phrase}, with {buses(peak.buses)} out"
}

pub fn number(count: Int) -> Text { count.with_commas() }

pub fn signed(amount: Int, write: fn(Int) -> Text) -> Text {
  if amount == 0 { return write(0) }
  if amount < 0 { "−{write(-amount)}" } else { "+{write(amount)}" }
}

pub fn pesos(amount: Int) -> Text { "${amount.with_commas()}" }

pub fn price(price: Pesos) -> Text { with_two_places(price.units) }

fn with_two_places(hundredths: Int) -> Text {
  "{pesos(hundredths / 100)}.{(hundredths % 100).zero_pad(2)}"
}

// A sum as people say it, to the nearest hundredth of a million once it's that large.
pub fn round_pesos(amount: Int) -> Text {
  if amount < 1_000_000 { return pesos(amount) }
  "{with_two_places((amount + 5_000) / 10_000)} M"
}

pub fn extra_buses(added: Int) -> Text {
  if added == 0 { return "no extra bus" }
  if added < 0 { "{buses(-added)} fewer" } else { added.with_noun("more bus", "more buses") }
}

pub fn extra_cost(added: Int) -> Text {
  if added == 0 { return "no extra cost" }
  "{round_pesos(added.abs())} {if added < 0 { "less" } else { "more" }} a year"
}

pub fn effect(adds: Difference) -> Text {
  "{extra_buses(adds.fleet)}, and {extra_cost(adds.total)}"
}

pub fn change(change: Change) -> Text {
  routes = match change.routes {
    none => "all routes"
    some([]) => "routes that have since been removed"
    some(names) => listed(names)
  }

  // A period's day makes no difference to its hours.
  hours = if change.hours == all_day { "all day" } else { change.hours.on(:weekday).hours() }
  "{action(change.action)} on {routes}, {change.day?.phrase else "every day"}, {hours}"
}

fn action(action: Action) -> Text {
  match action {
    :more_often(gap) => "More often: at most {minutes(gap)} between buses"
    :less_often(gap) => "Less often: at least {minutes(gap)} between buses"
    :stop => "Stop: no service"
    :extend(gap) => "Extend: a bus {every_gap(gap)} where there’s none"
    :traffic(percent) =>
      "Traffic: round trips {percent.abs()}% {if percent < 0 { "shorter" } else { "longer" }}"
  }
}

fn minutes(count: Int) -> Text { count.with_noun("minute", "minutes") }

fn listed(names: [Text]) -> Text {
  if names.size < 2 { return names.join("") }
  "{names[..names.size - 1].join(", ")} and {names[names.size - 1]}"
}

// What a change's figures don't say, which is usually nothing.
pub fn remark(effect: Effect) -> Text {
  var sentences = List<Text>()
  if not effect.alters { sentences.push("This alters nothing.") }
  if not effect.skipped.is_empty() {
    which = if effect.skipped.size == 1 { "which has" } else { "which have" }
    sentences.push("It skips {listed(effect.skipped)}, {which} no lines to take a round trip from.")
  }

  sentences.join(" ")
}

pub fn too_long(lines: [RouteLine]) -> Text {
  names = lines.map(it => "{it.route}, {it.line.period.hours()} {it.line.period.day.phrase}")
  "This takes a round trip over 720 minutes: {names.join("; ")}."
}

expect listed(["A", "B", "C"]) == "A, B and C"
expect effect(Difference { fleet: -1, total: -500 }) == "1 bus fewer, and $500 less a year"
expect effect(Difference { fleet: 2 }) == "2 more buses, and no extra cost"
expect round_pesos(999_999) == "$999,999"
expect round_pesos(1_045_000) == "$1.05 M"
expect round_pesos(1_999_995_000) == "$2,000.00 M"
