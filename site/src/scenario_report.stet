// The rows of a scenario's sheet, for paper and for a spreadsheet.
import csv
import fields
import format
import ./figure { Figure }
import ./report { LineRow, as_csv, cost_rows }
import ./rules/assumptions { Assumptions }
import ./rules/budget { Difference }
import ./rules/change { Change }
import ./rules/forecast { Forecast }
import ./rules/line { RestRule, RouteLine }
import ./rules/schedule { Peak }
import ./wording

pub data ChangeRow {
  change: Text,
  buses: Int,
  paid_hours: Int,
  kilometers: Int,
  yearly_cost: Int,
  remark: Text,
}

pub ChangeRow is fields.Fields, csv.Csv

// Each change, and then all of them together.
pub fn change_rows(changes: [Change], forecast: Forecast) -> List<ChangeRow> {
  var rows = List<ChangeRow>()
  for at, effect in forecast.effects {
    words = "{at + 1}. {wording.change(changes[at])}"
    rows.push(change_row(words, effect.adds, wording.remark(effect)))
  }

  rows.push(change_row("All changes together", forecast.after.minus(forecast.before), ""))
  rows
}

fn change_row(change: Str, adds: Difference, remark: Str) -> ChangeRow {
  (paid_hours, kilometers) = (adds.paid_hours, adds.kilometers)
  ChangeRow { change, buses: adds.fleet, paid_hours, kilometers, yearly_cost: adds.total, remark }
}

pub fn ChangeRow.adds(self) -> Difference {
  Difference {
    fleet: @buses,
    paid_hours: @paid_hours,
    kilometers: @kilometers,
    total: @yearly_cost,
  }
}

pub data ItemRow { item: Text, before: Int, after: Int, difference: Int }
pub ItemRow is fields.Fields, csv.Csv

fn item_row(item: Str, before: Int, after: Int) -> ItemRow {
  ItemRow { item, before, after, difference: after - before }
}

// They're the Budget's own rows, so the total comes last.
pub fn item_rows(forecast: Forecast, assumed: Assumptions) -> List<ItemRow> {
  (before, after) = (cost_rows(forecast.before, assumed), cost_rows(forecast.after, assumed))
  List.filled_by(before.size, at => item_row(before[at].item, before[at].amount, after[at].amount))
}

pub data PeakRow { busiest_time: Text, days: Text = "", period: Text = "", buses: Int }
pub PeakRow is csv.Csv

// With no buses, there's no time to name.
fn peak_row(when: Str, peak: Peak) -> PeakRow {
  (period, buses) = (peak.period, peak.buses)
  if buses == 0 { return PeakRow { busiest_time: when, buses } }
  PeakRow { busiest_time: when, days: period.day.label, period: period.hours(), buses }
}

pub fn line_rows(lines: [RouteLine], rule: RestRule) -> List<LineRow> {
  lines.map(it => LineRow(it, rule))
}

// The spreadsheet has one table of lines, whose first column says whether each goes or comes.
data FateRow { line: Text, cells: format.Flat<LineRow> }
FateRow is csv.Csv

fn fate_rows(fate: Str, lines: [RouteLine], rule: RestRule) -> List<FateRow> {
  line_rows(lines, rule).map(row => FateRow { line: fate, cells: format.Flat(row) })
}

// `busiest` is the plan's own busiest time.
pub fn spreadsheet(
  changes: [Change],
  forecast: Forecast,
  assumed: Assumptions,
  busiest: Peak,
) -> Text {
  totals = Figure.all.map(it => item_row(it.label, it.of(forecast.before), it.of(forecast.after)))
  report.stacked([
    as_csv(change_rows(changes, forecast)),
    as_csv(totals),
    as_csv(item_rows(forecast, assumed)),
    as_csv([peak_row("Before", busiest), peak_row("After", forecast.schedule.busiest())]),
    as_csv(
      fate_rows("Goes", forecast.going, assumed.rest)
        + fate_rows("Comes", forecast.coming, assumed.rest)
    ),
  ])
}
