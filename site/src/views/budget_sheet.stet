// The yearly budget, laid out to be printed.
import icons { Icon }
import extra/data_table { Query, column }
import ../desk
import ../report { CostRow, LineRow, cost_rows, line_rows, spreadsheet }
import ../rules/assumptions { Assumptions }
import ../rules/period { clock }
import ../wording { number, pesos, signed }
import ./plan_files { download }

live costs = cost_rows(desk.budget, desk.plan.assumptions)
live lines = line_rows(desk.plan, desk.shares)

pub view BudgetSheet() {
  <article class="panel sheet">
    <header>
      <hgroup>
        <p class="kicker">"Yearly budget, in Mexican pesos"</p>
        <h2>{desk.title}</h2>
      </hgroup>
      <div class="row screen-only">
        <button on.click={download(spreadsheet(@costs, @lines), "csv")}>
          <Icon name={icons.sheet}/>"Spreadsheet"
        </button>
        <button class="primary" on.click={Window.print()}>
          <Icon name={icons.printer}/>"Print"
        </button>
      </div>
    </header>
    <Costs/>
    if desk.budget.fleet > 0 {
      <Fleet/>
      <Lines/>
    }
    <p class="muted basis">{basis(desk.plan.assumptions)}</p>
  </article>
}

view Costs() {
  live columns = [
    column("item", "Item", sortable: false),
    column("quantity", "Quantity", sortable: false),
    column("price", "Each", sortable: false),
    column("amount", "A year", sortable: false),
  ]
  live table = data_table.table(@costs, row => row.item, @columns)

  <data_table.Table table={@table} label="Costs" class="costs">
    view cell(row, field) { {cost_cell(row, field)} }
  </data_table.Table>
}

fn cost_cell(row: CostRow, field: Str) -> Text {
  match field {
    "item" => row.item
    "quantity" => row.quantity.map(quantity => "{number(quantity)} {row.unit}") else ""
    "price" => row.price.map(wording.price) else ""
    else => pesos(row.amount)
  }
}

view Fleet() {
  (fleet, busiest) = (desk.budget.fleet, desk.schedule.busiest().period)
  (apart, unpaired) = (desk.schedule.fleet_without_reuse(), desk.schedule.fleet_without_pairs())
  from_the_night = fleet - desk.schedule.workday(busiest.day).buses[busiest.start]

  <hgroup>
    <h3>"The fleet"</h3>
    <p>
      "The busiest time is {busiest.hours()} {busiest.day.phrase}, with {wording.buses(fleet)} out."
      if from_the_night > 0 {
        " At {clock(busiest.start)}, that includes {from_the_night} from the night before."
      }
    </p>
  </hgroup>
  <dl class="stats">
    <div><dt>"Each route’s own peak"</dt><dd>{number(apart)}</dd></div>
    <div><dt>"Reused across periods"</dt><dd>{signed(unpaired - apart, number)}</dd></div>
    <div><dt>"Saved by pairing"</dt><dd>{signed(fleet - unpaired, number)}</dd></div>
    <div><dt>"Spares"</dt><dd>{signed(desk.budget.spares, number)}</dd></div>
    <div><dt>"Buses to pay for"</dt><dd>{number(fleet + desk.budget.spares)}</dd></div>
  </dl>
}

view Lines() {
  live columns = [
    column("route", "Route"),
    column("days", "Days"),
    column("period", "Period"),
    column("round_trip", "Trip + rest"),
    column("gap", "Gap"),
    column("buses", "Buses"),
    column("paid_hours", "Hours"),
    column("kilometers", "Km"),
    column("running_cost", "To run"),
  ]

  // One page has every row, so that they're all printed.
  var sort = ""
  live query = Query { sort: @sort, page_size: max(1, @lines.size) }
  live table = data_table.table(
    @lines,
    row => "{row.days} {row.period} {row.route}",
    @columns,
    @query,
    on.query: @sort = value.sort,
  )

  <hgroup>
    <h3>"Line by line"</h3>
    <p>
      "A year’s paid hours and kilometers, with their drivers, fuel and upkeep. A * marks a line that pairs with another, so that the two need one bus fewer."
    </p>
  </hgroup>
  <data_table.Table table={@table} label="Lines" cards={false} class="ledger pin-first">
    view cell(row, field) { {line_cell(row, field) else @table.cell_text(row, field)} }
  </data_table.Table>
}

fn line_cell(row: LineRow, field: Str) -> Text? {
  match field {
    "round_trip" => "{row.round_trip} + {row.rest}"
    "buses" => if row.paired_with == "" { "{row.buses}" } else { "*{row.buses}" }
    "paid_hours" => number(row.paid_hours)
    "kilometers" => number(row.kilometers)
    "running_cost" => pesos(row.running_cost)
    else => none
  }
}

// The assumptions that the tables don't show, so that a printout stands by itself.
pub fn basis(assumed: Assumptions) -> Text {
  "The year has {assumed.days_a_year(:weekday)} weekdays, {assumed.days_a_year(:saturday)} "
    + "Saturdays, and {assumed.days_a_year(:sunday)} Sundays and holidays. "
    + "Rest is {assumed.rest.percent}% of a round trip, and at least {assumed.rest.minimum} min. "
    + "Other paid time adds {assumed.extra_time}% to the hours, empty running adds "
    + "{assumed.empty_running}% to the kilometers, and spares add {assumed.spares}% to the fleet. "
    + "A bus is counted until it’s back and rested. It’s then free for any route, with no time "
    + "allowed for crossing town. A pair’s departures may need moving to share buses."
}
