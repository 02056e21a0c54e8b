// A scenario, laid out to be printed for the council.
import extra/data_table { column }
import ../desk
import ../figure { Figure }
import ../report { LineRow }
import ../rules/forecast { Forecast }
import ../rules/scenario { Scenario }
import ../scenario_report { ItemRow, change_rows, item_rows, line_rows, spreadsheet }
import ../wording { pesos, signed }
import ./before_and_after { BeforeAndAfter }
import ./plan_files { download }
import ./sheet { Sheet, one_page }

live assumed = desk.plan.assumptions
live busiest = desk.schedule.busiest()

pub view ScenarioSheet(scenario: Scenario, forecast: Forecast) {
  fn download_it() {
    download(
      spreadsheet(scenario.changes, forecast, @assumed, @busiest),
      "csv",
      part: scenario.name,
    )
  }

  <Sheet
    class="scenario-sheet"
    kicker="A scenario for {desk.title}, in Mexican pesos a year"
    title={scenario.name}
    is_print_main={false}
    on.download={download_it()}
  >
    <dl class="stats">
      for figure in Figure.all {
        <div>
          <dt>{figure.label}</dt>
          <dd>{figure.total(forecast.after)}</dd>
          <dd class="muted">"from {figure.total(forecast.before)}"</dd>
        </div>
      }
    </dl>
    <BeforeAndAfter before={desk.schedule} after={forecast.schedule}/>
    <Changes scenario={scenario} forecast={forecast}/>
    <Items forecast={forecast}/>
    <Busiest forecast={forecast}/>
    <Lines title="Lines that go" rows={line_rows(forecast.going, @assumed.rest)}/>
    <Lines title="Lines that come" rows={line_rows(forecast.coming, @assumed.rest)}/>
  </Sheet>
}

view Changes(scenario: Scenario, forecast: Forecast) {
  live columns = [column("change", "Change", sortable: false, cell_class: "wrap")]
    + Figure.all.map(it => column(it.name, it.label, sortable: false))
  live page = one_page(change_rows(scenario.changes, forecast), row => row.change, @columns)

  <hgroup>
    <h3>"The changes"</h3>
    <p>"Each row is what its change adds, given those above it."</p>
  </hgroup>
  <data_table.Table table={@page.table} label="What each change adds" class="change-rows summed">
    view cell(row, field) {
      match Figure.from_name(field) {
        some(figure) => "{figure.added(row.adds())}"
        none => <span>
          {row.change} if row.remark != "" { ". " <em>{row.remark}</em> }
        </span>
      }
    }
  </data_table.Table>
}

view Items(forecast: Forecast) {
  live columns = [
    column("item", "Item", sortable: false),
    column("before", "Before", sortable: false),
    column("after", "After", sortable: false),
    column("difference", "Difference", sortable: false),
  ]
  live table = data_table.table(item_rows(forecast, @assumed), row => row.item, @columns)

  <hgroup><h3>"The yearly budget"</h3></hgroup>
  <data_table.Table table={@table} label="Costs" class="items summed">
    view cell(row, field) { {item_cell(row, field)} }
  </data_table.Table>
}

fn item_cell(row: ItemRow, field: Str) -> Text {
  match field {
    "item" => row.item
    "before" => pesos(row.before)
    "after" => pesos(row.after)
    else => signed(row.difference, pesos)
  }
}

view Busiest(forecast: Forecast) {
  <hgroup class="busiest">
    <h3>"The busiest time"</h3>
    <p>"Before: {wording.peak(@busiest)}."</p>
    <p>"After: {wording.peak(forecast.schedule.busiest())}."</p>
  </hgroup>
}

view Lines(title: Str, rows: List<LineRow>) {
  live columns = [
    column("route", "Route", sortable: false),
    column("days", "Days", sortable: false),
    column("period", "Period", sortable: false),
    column("round_trip", "Trip + rest, min", sortable: false),
    column("gap", "Gap, min", sortable: false),
  ]
  live page = one_page(rows, row => row.id(), @columns)

  <hgroup>
    <h3>"{title}: {if rows.is_empty() { "none" } else { wording.number(rows.size) }}"</h3>
  </hgroup>
  if rows.is_empty() { return }
  <data_table.Table table={@page.table} label={title} cards={false} class="line-rows pin-first">
    view cell(row, field) {
      if field == "round_trip" {
        "{row.trip_and_rest()}"
      } else {
        "{@page.table.cell_text(row, field)}"
      }
    }
  </data_table.Table>
}
