// The dialog that adds or changes a line, and prices it while it's being typed.
import widgets/dialog
import ../desk
import ../line_entry { LineEntry }
import ../rules/budget { Budget }
import ../rules/line { Line }
import ../rules/period { Day, Period }
import ../rules/route { Route }
import ../rules/run { Run }
import ../viewing
import ../wording
import ./badge { Badge }

table Preset | label: Str | hours: Str {
  morning    | "Morning"  | "06:00-09:00"
  midday     | "Midday"   | "09:00-16:00"
  evening    | "Evening"  | "16:00-20:00"
  night      | "Night"    | "20:00-23:00"
  all_day    | "All day"  | "06:00-23:00"
}

// `replaced` is the line that's being changed, or none for a new one.
pub view LineForm(route: Route, replaced: Line?, on.close) {
  var entry = replaced.map(LineEntry.of_line) else LineEntry { days: [viewing.day], gap: 10 }
  live outcome = @entry.outcome(desk.plan, route.name, replaced)
  live title = if replaced is none { "Add a line" } else { "Change a line" }

  fn save() {
    :ready(lines, _, _) = copy @outcome else return
    desk.put_lines(route.name, lines, replaced)
    if not @entry.days.has(viewing.day) { viewing.show_day(@entry.days[0]) }
    on.close()
  }

  <dialog.AlertDialog aria-label={@title} on.close={on.close()}>
    <form on.submit={save()}>
      <hgroup>
        <h2>{@title}</h2>
        <p><Badge route={route}/>" {route.terminals()}"</p>
      </hgroup>
      <When entry={edit @entry}/>
      <div class="field-pair">
        <label>
          "Round trip, in minutes"
          <input inputmode="numeric" required value={edit @entry.round_trip}/>
        </label>
        <label>
          "Minutes between buses"
          <input inputmode="numeric" required value={edit @entry.gap}/>
        </label>
      </div>
      <div class="outcome" role="status">
        match @outcome {
          :unfinished => <p class="muted">
            "Fill these in to see the price. Leave rest out of the round trip, since it’s added for you."
          </p>
          :refused(reason) => <p class="danger">{reason}</p>
          :ready(lines, buses, budget) => <Quote
            run={Run(route, lines[0], desk.plan.assumptions.rest)}
            buses={buses}
            budget={budget}
          />
        }
      </div>
      <footer>
        <button type="button" on.click={on.close()}>"Cancel"</button>
        <button class="primary" disabled={@outcome is :refused(_)}>"Save line"</button>
      </footer>
    </form>
  </dialog.AlertDialog>
}

view When(edit entry: LineEntry) {
  <div class="row days" role="group" aria-label="Days">
    for day in Day.all {
      <label>
        <input
          type="checkbox"
          checked={@entry.days.has(day)}
          on.change={@entry.set_day(day, checked)}
        />
        {day.label}
      </label>
    }
  </div>
  <div class="field-pair">
    <label>"From" <input type="time" required autofocus value={edit @entry.from}/></label>
    <label>"Until" <input type="time" required value={edit @entry.to}/></label>
  </div>
  <div class="row presets" role="group" aria-label="Usual periods">
    for preset in Preset.all {
      <button
        type="button"
        class="small"
        on.click={@entry.set_hours(Period.written(viewing.day, preset.hours))}
      >
        {preset.label}
      </button>
    }
  </div>
}

view Quote(run: Run, buses: Int, budget: Budget) {
  <p>
    "With {run.rest()} min of rest after each trip, this line takes "
    <strong>{wording.buses(buses)}</strong>
    " by itself."
  </p>
  <p>"For the whole plan: " <strong>{wording.effect(budget.minus(desk.budget))}</strong>"."</p>
}
