// The list of shorter gaps that the fleet can already run.
import fields
import extra/data_table { column }
import ../desk
import ../rules/chart { percent }
import ../rules/improvements { Improvement, improvements_on }
import ../rules/proposal { Proposal }
import ../viewing
import ../wording { signed }
import ./badge { Badge }
import ./day_picker { DayPicker }
import ./ticked_bar { TickedBar }

pub view NoExtraBus() {
  live found = improvements_on(viewing.day, desk.schedule, desk.plan.assumptions)
  live already_out = listing(@found.filter(it => it.source is not :parked_buses))
  live parked = listing(@found.filter(it => it.source is :parked_buses))

  fn clear_ticks() {
    @already_out.table.clear_selection()
    @parked.table.clear_selection()
  }

  // Ticks are for one day of one plan, though a row of the same name may be listed afterward.
  task start_afresh {
    restart on desk.plan, viewing.day

    clear_ticks()
  }

  <section class="panel">
    <header>
      <hgroup>
        <h2>"Shorter waits {viewing.day.phrase}, with no extra bus"</h2>
        <p>
          "Each fits the fleet of {desk.budget.fleet} by itself. Adopt one or tick several, and the rest are worked out again."
        </p>
      </hgroup>
      <DayPicker/>
    </header>
    <Group title="With the buses that are already out" list={@already_out}>
      "These use up slack at the terminal, or make a new pair. Drivers keep their full rest. Paid hours may change, since buses start and finish at other times."
    </Group>
    <Group title="With buses that would be parked" list={@parked}>
      "These put buses to work outside the peak, and each of those needs a driver."
    </Group>
    <TickedBar ticked={@already_out.ticked + @parked.ticked} on.clear={clear_ticks()}/>
  </section>
}

// The fields that the table sorts by.
data Row { position: Int, name: Text, gap: Int, hours: Int, cost: Int }
Row is fields.Fields

live columns = [
  column("name", "Line", cell_class: "wrap"),
  column(
    "departures",
    "An hour’s departures",
    width: 196,
    cell_class: "wide-only",
    has_data: false,
  ),
  column("gap", "A bus every", width: 130),
  column("hours", "Paid hours a year", width: 160),
  column("cost", "Cost a year", width: 140),
  data_table.actions_column("Adopt", width: 86),
]

// One of the two lists, with its order and its ticks.
helper listing(found: List<Improvement>) {
  pub live improvements = found
  live rows = List.filled_by(found.size, position => row_for(found[position], position))

  pub live table = data_table.table(
    @rows,
    row => row.name,
    @columns,
    default_sort: "cost",
    is_paged: false,
    selectable: true,
  )

  pub live ticked: List<Proposal> =
    @table.selected_rows().map(row => found[row.position].proposal())
}

view Group(title: Str, list: listing, children: view()) {
  <header class="group">
    <hgroup>
      <h3>{title}</h3>
      <p>children()</p>
    </hgroup>
    if not list.improvements.is_empty() {
      <button
        class="small screen-only"
        aria-label="Tick all: {title}"
        on.click={list.table.select_all()}
      >
        "Tick all"
      </button>
    }
  </header>
  if list.improvements.is_empty() {
    <p>"There are none {viewing.day.phrase}."</p>
    return
  }
  <data_table.Table table={list.table} label={title} class="improvements">
    view cell(row, field) {
      improvement = list.improvements.get(row.position) else return
      <Cell improvement={improvement} field={field}/>
    }
  </data_table.Table>
}

fn row_for(improvement: Improvement, position: Int) -> Row {
  Row {
    position,
    name: name_of(improvement),
    gap: improvement.gap,
    hours: improvement.adds.paid_hours,
    cost: improvement.adds.total,
  }
}

fn name_of(improvement: Improvement) -> Text {
  "{improvement.runs.map(wording.line_name).join(" and ")} every {improvement.gap} min"
}

view Cell(improvement: Improvement, field: Str) {
  (runs, gap, adds) = (improvement.runs, improvement.gap, improvement.adds)

  match field {
    "name" => <span class="names">
      for run in runs key run.route.name {
        <span><Badge route={run.route}/>" {run.line.period.hours()} "</span>
      }
      if runs is [run] { <small class="muted">{run.route.terminals()}</small> }
      if adds.fleet < 0 {
        <span class="badge success">{wording.extra_buses(adds.fleet)}</span>
      }
    </span>
    "departures" => <div class="color-{runs[0].route.color}" aria-hidden="true">
      <Departures gap={runs[0].line.gap} class="now"/>
      <Departures gap={gap} class="proposed"/>
    </div>
    "gap" => <span>"{runs[0].line.gap} → " <strong>"{gap} min"</strong></span>
    "hours" => "{signed(adds.paid_hours, wording.number)}"
    "cost" => <span class.success={adds.total < 0}>{signed(adds.total, wording.pesos)}</span>
    else => <button
      class="small"
      aria-label="Adopt {name_of(improvement)}"
      on.click={desk.adopt_row(improvement.proposal(), name_of(improvement))}
    >
      "Adopt"
    </button>
  }
}

view Departures(gap: Int, ...div) {
  <div class="departures" ...>
    for departure in 0..=60 / gap { <span style.left="{percent(departure * gap, 60)}%"></span> }
  </div>
}
