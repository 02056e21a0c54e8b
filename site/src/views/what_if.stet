// Answers the question that planners are asked: what would a bus every so many minutes cost?
import text_search
import widgets/combobox { MultiSelect, Option }
import ../desk
import ../rules/budget { Budget, Difference }
import ../rules/chart { percent }
import ../rules/line { Gap }
import ../rules/period { Day }
import ../rules/proposal { Proposal }
import ../rules/run { Run }
import ../wording { number, round_pesos, signed }

pub const usual_gap = 10
const compared_gaps: List<Gap> = [5, 6, 8, 10, 12, 15, 20, 30]

var gap: Gap = usual_gap
var day: Day? = none
var route_names: List<Text> = []

live route_options =
  desk.plan.services.map(it => Option { value: it.route.name, label: it.route.name })

// A route that has since been removed or renamed drops out of the choice.
live chosen_routes = @route_options.filter(option => @route_names.has(option.value))
live runs = desk.schedule.runs.filter(run => is_chosen(run))
live proposal = Proposal(@runs, @gap)

pub fn ask_the_usual() { (@gap, @day, @route_names) = (usual_gap, none, []) }

fn is_chosen(run: Run) -> Bool {
  (@day is none or @day == run.line.period.day)
    and (@chosen_routes.is_empty() or @route_names.has(run.route.name))
}

pub view WhatIf() {
  <section class="panel">
    <h2 class="question">
      "What would it cost to run a bus " <em>{wording.every_gap(@gap)}</em>"?"
    </h2>
    <Question/>
    <Answer after={desk.budget_with(@proposal)}/>
  </section>
  <section class="panel">
    <hgroup>
      <h2>"The price of a shorter wait"</h2>
      <p>"What each gap would add to the yearly cost, on the same routes and days."</p>
    </hgroup>
    <PriceBars/>
  </section>
}

view Question() {
  var search = ""

  <div class="choices">
    <label>"Minutes between buses" <input type="range" min="2" max="30" value={edit @gap}/></label>
    <label>
      "Days"
      <select value={edit @day}>
        <option value="">"Every day"</option>
        for choice in Day.all { <option value={choice.name}>{choice.label}</option> }
      </select>
    </label>
    <div class="routes">
      <label for="routes">"Routes"</label>
      <MultiSelect
        id="routes"
        placeholder={if @chosen_routes.is_empty() { "All routes" } else { "" }}
        chosen={@chosen_routes}
        options={@route_options.filter(option => text_search.contains(option.label, @search))}
        on.search={@search = value}
        on.change={@route_names = value.map(option => option.value)}
      />
    </div>
  </div>
}

view Answer(after: Budget) {
  live lines = @proposal.runs.size.with_noun("line", "lines")

  <header class="answer">
    <hgroup role="status">
      if @runs.is_empty() {
        <h3>"There are no lines to change."</h3>
        <p>"Add some under Service, or choose other routes or days."</p>
      } else if @proposal.runs.is_empty() {
        <h3>"Nothing more."</h3>
        <p>"Those lines already run at least that often."</p>
      } else {
        <h3>"It would take {wording.effect(after.minus(desk.budget))}."</h3>
        <p>"That shortens the gap on {@lines}, and keeps the hours of service as they are."</p>
      }
    </hgroup>
    <button
      class="primary"
      disabled={@proposal.runs.is_empty()}
      on.click={desk.adopt(copy @proposal, "a bus {wording.every_gap(@gap)} on {@lines}")}
    >
      "Put this in the plan"
    </button>
  </header>
  <dl class="stats">
    <Shift label="Buses at the peak" before={desk.budget.fleet} after={after.fleet} write={number}/>
    <Shift
      label="Paid driver hours"
      before={desk.budget.paid_hours}
      after={after.paid_hours}
      write={number}
    />
    <Shift
      label="Kilometers"
      before={desk.budget.kilometers}
      after={after.kilometers}
      write={number}
    />
    <Shift label="Yearly cost" before={desk.budget.total} after={after.total} write={round_pesos}/>
  </dl>
}

view Shift(label: Str, before: Int, after: Int, write: fn(Int) -> Text) {
  <div>
    <dt>{label}</dt>
    <dd>{write(after)}</dd>
    <dd class="muted">
      if before == after { "as now" } else { "from {write(before)}" }
    </dd>
  </div>
}

view PriceBars() {
  live changes: List<Difference> =
    compared_gaps.map(it => desk.budget_with(Proposal(@runs, it)).minus(desk.budget))
  live tallest = max(1, @changes.map(change => change.total).max() else 0)

  <div class="bars">
    for index, compared in compared_gaps key index {
      change = @changes[index]
      <button class="plain" aria-pressed={compared == @gap} on.click={@gap = compared}>
        <span class="column">
          <strong>{signed(change.total, round_pesos)}</strong>
          <span class="bar" style.--length="{percent(max(0, change.total), @tallest)}%"></span>
        </span>
        <span class="gap">
          <b>"{compared} min"</b>
          <small>{wording.fleet_change(change.fleet)}</small>
        </span>
      </button>
    }
  </div>
}
