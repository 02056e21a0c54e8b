// Answers the question that planners are asked: what would a bus every so many minutes cost?
import ../desk
import ../figure { Figure }
import ../hours_entry { HoursEntry }
import ../rules/budget { Budget, Difference }
import ../rules/change { Change }
import ../rules/chart { percent }
import ../rules/forecast { budget_after }
import ../rules/line { Gap }
import ../rules/period { Day, Hours }
import ../rules/route_ids { RouteId }
import ../rules/scenario { Scenario }
import ../rules/stages { plan_after }
import ../wording { round_pesos, signed }
import ./editor
import ./scope_fields { DaysField, HoursField, RoutesField }

const usual_gap = 10
const usual_change = Change { routes: none, day: none, action: :more_often(usual_gap) }
const compared_gaps: List<Gap> = [5, 6, 8, 10, 12, 15, 20, 30]

var gap: Gap = usual_gap
var day: Day? = none
var entry = HoursEntry {}
var route_ids: List<RouteId> = []

// A route that has since been removed, or renamed in another tab, drops out of the choice.
live chosen_routes = desk.route_names.filter(name => @route_ids.has(desk.route_ids.for_name(name)))

fn change_for(gap: Gap, hours: Hours) -> Change {
  routes: List<Text>? = if @chosen_routes.is_empty() { none } else { @chosen_routes }
  Change { routes, day: @day, hours, action: :more_often(gap) }
}

fn price(change: Change) -> Budget {
  budget_after(desk.plan, [change], desk.schedule) catch _ { panic("a gap lengthens no trip") }
}

// The answer that most people come for, which is on the first screen and leads to this one.
pub view UsualQuestion(on.ask) {
  live adds = price(usual_change).minus(desk.budget)

  fn ask() {
    (@gap, @day, @entry, @route_ids) = (usual_gap, none, HoursEntry {}, [])
    on.ask()
  }

  if desk.schedule.runs.all(run => run.line.gap <= usual_gap) { return }
  <button class="link usual-question" on.click={ask()}>
    "A bus {wording.every_gap(usual_gap)} on every line? It takes {wording.effect(@adds)}."
  </button>
}

pub view WhatIf() {
  var has_route_text = false
  live chosen_hours = @entry.hours()

  <section class="panel">
    <h2 class="question">
      "What would it cost to run a bus " <em>{wording.every_gap(@gap)}</em>"?"
    </h2>
    <Question has_route_text={edit @has_route_text}/>
    match @chosen_hours {
      _ if @has_route_text => <p class="danger" role="alert">{wording.route_not_chosen}</p>
      some(hours) => <Answer change={change_for(@gap, hours)}/>
      none => <p class="danger" role="alert">{@entry.problem()}</p>
    }
  </section>
  if not @has_route_text and @chosen_hours is some(hours) {
    <section class="panel">
      <hgroup>
        <h2>"The price of a shorter wait"</h2>
        <p>"What each gap would add to the yearly cost, on the same routes, days and hours."</p>
      </hgroup>
      <PriceBars hours={hours}/>
    </section>
  }
}

view Question(edit has_route_text: Bool) {
  <div class="choices">
    <label>"Minutes between buses" <input type="range" min="2" max="30" value={edit @gap}/></label>
    <DaysField day={edit @day}/>
    <HoursField entry={edit @entry}/>
    <RoutesField
      id="routes"
      chosen={@chosen_routes}
      has_text={edit @has_route_text}
      placeholder="All routes"
      on.change={@route_ids = value.map(name => desk.route_ids.for_name(name))}
    />
  </div>
}

view Answer(change: Change) {
  live after = price(change)
  live runs =
    desk.schedule.runs.filter(run => change.has_route(run.route.name) and change.reaches(run.line))
  live shortened = @runs.count(run => run.line.gap > @gap)
  live lines = @shortened.with_noun("line", "lines")

  fn keep() {
    name = "A bus {wording.every_gap(@gap)}"
    editor.open(:new_scenario(Scenario { name, changes: [change] }))
  }

  fn adopt() {
    (name, shown) = ("a bus {wording.every_gap(@gap)} on {@lines}", change)
    desk.adopt_as_shown(name, plan => plan = plan_after(plan, [shown]))
  }

  <header class="answer">
    <hgroup role="status">
      if @runs.is_empty() {
        <h3>"There are no lines to change."</h3>
        <p>"Add some under Service, or choose other routes, days or hours."</p>
      } else if @shortened == 0 {
        <h3>"Nothing more."</h3>
        <p>"Those lines already run at least that often."</p>
      } else {
        <h3>"It would take {wording.effect(@after.minus(desk.budget))}."</h3>
        <p>"That shortens the gap on {@lines}, and keeps the hours of service as they are."</p>
      }
    </hgroup>
    <div class="row">
      <button on.click={keep()}>"Keep as a scenario"</button>
      <button class="primary" disabled={@shortened == 0} on.click={adopt()}>
        "Put this in the plan"
      </button>
    </div>
  </header>
  <Shifts after={@after}/>
}

view Shifts(after: Budget) {
  <dl class="stats">
    for figure in Figure.all {
      (now, then) = (figure.of(desk.budget), figure.of(after))
      <div>
        <dt>{figure.in_answer}</dt>
        <dd>{figure.in_brief(then)}</dd>
        <dd class="muted">
          if now == then { "as now" } else { "from {figure.in_brief(now)}" }
        </dd>
      </div>
    }
  </dl>
}

view PriceBars(hours: Hours) {
  live differences: List<Difference> =
    compared_gaps.map(it => price(change_for(it, hours)).minus(desk.budget))
  live tallest = max(1, @differences.map(adds => adds.total).max() else 0)

  <div class="bars">
    for index, compared in compared_gaps key index {
      adds = @differences[index]
      <button class="plain" aria-pressed={compared == @gap} on.click={@gap = compared}>
        <span class="column">
          <strong>{signed(adds.total, round_pesos)}</strong>
          <span class="bar" style.--length="{percent(max(0, adds.total), @tallest)}%"></span>
        </span>
        <span class="gap">
          <b>"{compared} min"</b>
          <small>{wording.extra_buses(adds.fleet)}</small>
        </span>
      </button>
    }
  </div>
}
