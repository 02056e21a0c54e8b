// The rows of the yearly budget, for the printed sheet and for a spreadsheet.
import csv
import fields
import format
import ./rules/assumptions { Assumptions, Pesos }
import ./rules/budget { Budget }
import ./rules/ledger { Share }
import ./rules/line { RestRule, RouteLine }
import ./rules/plan { Plan }

pub data CostRow {
  item: Text,
  quantity: Int? = none,
  unit: Text = "",
  price: Pesos? = none,
  amount: Int,
}

pub CostRow is fields.Fields, csv.Csv

pub fn cost_rows(budget: Budget, assumed: Assumptions) -> List<CostRow> {
  // Each charge has a row, and then come administration and the total.
  claim result.map(row => row.amount)
    == budget.charges.map(charge => charge.amount()) + [budget.overhead, budget.total]
  claim every at in 0..budget.charges.size {
    (row, charge) = (result[at], budget.charges[at])
    row.item == charge.item.label and row.quantity == charge.quantity and row.price == charge.price
  }

  var rows = budget.charges.map(charge => CostRow {
    item: charge.item.label,
    quantity: charge.quantity,
    unit: if charge.quantity == 1 { charge.item.unit } else { charge.item.units },
    price: charge.price,
    amount: charge.amount(),
  })

  rows.push(CostRow { item: "Administration, {assumed.overhead}%", amount: budget.overhead })
  rows.push(CostRow { item: "Total for the year", amount: budget.total })
  rows
}

// The cells that describe a line, on either sheet.
pub data LineRow { route: Text, days: Text, period: Text, round_trip: Int, rest: Int, gap: Int }
pub LineRow is fields.Fields, csv.Csv

pub fn LineRow.new(it: RouteLine, rule: RestRule) -> LineRow {
  LineRow {
    route: it.route,
    days: it.line.period.day.label,
    period: it.line.period.hours(),
    round_trip: it.line.round_trip,
    rest: rule.after(it.line.round_trip),
    gap: it.line.gap,
  }
}

pub fn LineRow.id(self) -> Text { "{@days} {@period} {@route}" }

pub fn LineRow.trip_and_rest(self) -> Text { "{@round_trip} + {@rest}" }

// A line, and then its share of the budget.
pub data ShareRow {
  line: format.Flat<LineRow>,
  buses: Int,
  paired_with: Text,
  paid_hours: Int,
  kilometers: Int,
  running_cost: Int,
}

pub ShareRow is fields.Fields, csv.Csv

// By route, and then by day and time.
pub fn share_rows(plan: Plan, shares: [Share]) -> List<ShareRow> {
  plan.services.flat_map(service => {
    own = shares.filter(share => share.run.route == service.route)
    own
      .sorted_by(share => (Int(share.run.line.period.day), share.run.line.period.start))
      .map(share_row)
  })
}

fn share_row(share: Share) -> ShareRow {
  ShareRow {
    line: format.Flat(LineRow(share.run.route_line(), share.run.rest_rule)),
    buses: share.buses,
    paired_with: share.pairings.map(it => "{it.partner.name} {it.stretch.hours()}").join("; "),
    paid_hours: share.paid_hours,
    kilometers: share.kilometers,
    running_cost: share.cost,
  }
}

pub fn spreadsheet(costs: [CostRow], lines: [ShareRow]) -> Text {
  stacked([as_csv(costs), as_csv(lines)])
}

// The tables, one under the other. The mark at the start tells Excel that it's UTF-8.
pub fn stacked(tables: [Text]) -> Text { "\u{feff}{tables.join("\r\n")}" }

pub fn as_csv<T: csv.Csv>(rows: [T]) -> Text {
  var writer = csv.Writer.for_people(',')
  writer.write_header<T>()
  for row in rows {
    writer.write_record(row) catch _ { panic("a row has only plain cells") }
  }

  writer.take_text()
}
