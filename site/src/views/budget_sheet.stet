// The yearly budget, laid out to be printed.
import extra/data_table { column }
import ../desk
import ../report { CostRow, ShareRow, cost_rows, share_rows, spreadsheet }
import ../rules/period { clock }
import ../wording { number, pesos, signed }
import ./plan_files { download }
import ./sheet { Sheet, one_page }

live costs = cost_rows(desk.budget, desk.plan.assumptions)
live lines = share_rows(desk.plan, desk.shares)

pub view BudgetSheet() {
  <Sheet
    kicker="Yearly budget, in Mexican pesos"
    title={desk.title}
    is_print_main={true}
    on.download={download(spreadsheet(@costs, @lines), "csv")}
  >
    <Costs/>
    if desk.budget.fleet > 0 {
      <Fleet/>
      <Lines/>
    }
  </Sheet>
}

view Costs() {
  live columns = [
    column("item", "Item", sortable: false),
    column("quantity", "Quantity", sortable: false),
    column("price", "Each", sortable: false),
    column("amount", "A year", sortable: false),
  ]
  live table = data_table.table(@costs, row => row.item, @columns)

  <data_table.Table table={@table} label="Costs" class="costs">
    view cell(row, field) { {cost_cell(row, field)} }
  </data_table.Table>
}

fn cost_cell(row: CostRow, field: Str) -> Text {
  match field {
    "item" => row.item
    "quantity" => row.quantity.map(quantity => "{number(quantity)} {row.unit}") else ""
    "price" => row.price.map(wording.price) else ""
    else => pesos(row.amount)
  }
}

view Fleet() {
  peak = desk.schedule.busiest()
  (fleet, busiest) = (desk.budget.fleet, peak.period)
  (apart, unpaired) = (desk.schedule.fleet_without_reuse(), desk.schedule.fleet_without_pairs())
  from_the_night = fleet - desk.schedule.workday(busiest.day).buses[busiest.start]

  <hgroup>
    <h3>"The fleet"</h3>
    <p>
      "The busiest time is {wording.peak(peak)}."
      if from_the_night > 0 {
        " At {clock(busiest.start)}, that includes {from_the_night} from the night before."
      }
    </p>
  </hgroup>
  <dl class="stats">
    <div><dt>"Each route’s own peak"</dt><dd>{number(apart)}</dd></div>
    <div><dt>"Reused across periods"</dt><dd>{signed(unpaired - apart, number)}</dd></div>
    <div><dt>"Saved by pairing"</dt><dd>{signed(fleet - unpaired, number)}</dd></div>
    <div><dt>"Spares"</dt><dd>{signed(desk.budget.spares, number)}</dd></div>
    <div><dt>"Buses to pay for"</dt><dd>{number(fleet + desk.budget.spares)}</dd></div>
  </dl>
}

view Lines() {
  live columns = [
    column("route", "Route"),
    column("days", "Days"),
    column("period", "Period"),
    column("round_trip", "Trip + rest"),
    column("gap", "Gap"),
    column("buses", "Buses"),
    column("paid_hours", "Hours"),
    column("kilometers", "Km"),
    column("running_cost", "To run"),
  ]
  live page = one_page(@lines, row => row.line.value.id(), @columns)

  <hgroup>
    <h3>"Line by line"</h3>
    <p>
      "A year’s paid hours and kilometers, with their drivers, fuel and upkeep. A * marks a line that pairs with another, so that the two need one bus fewer."
    </p>
  </hgroup>
  <data_table.Table table={@page.table} label="Lines" cards={false} class="ledger pin-first">
    view cell(row, field) {
      {line_cell(row, field) else @page.table.cell_text(row, field)}
    }
  </data_table.Table>
}

fn line_cell(row: ShareRow, field: Str) -> Text? {
  match field {
    "round_trip" => row.line.value.trip_and_rest()
    "buses" => if row.paired_with == "" { "{row.buses}" } else { "*{row.buses}" }
    "paid_hours" => number(row.paid_hours)
    "kilometers" => number(row.kilometers)
    "running_cost" => pesos(row.running_cost)
    else => none
  }
}
