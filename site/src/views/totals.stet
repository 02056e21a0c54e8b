// The plan's four totals, lit like a bus's destination sign.
import ../desk
import ../wording

pub view Totals() {
  <dl class="totals" aria-label="Totals">
    <Total label="Buses at the peak" figure={desk.budget.fleet.with_commas()}/>
    <Total label="Paid driver hours a year" figure={desk.budget.paid_hours.with_commas()}/>
    <Total label="Kilometers a year" figure={desk.budget.kilometers.with_commas()}/>
    <Total label="Yearly cost, in pesos" figure={wording.round_pesos(desk.budget.total)}/>
  </dl>
}

view Total(label: Str, figure: Str) {
  <div>
    <dt>{label}</dt>
    <dd class="figure">{figure}</dd>
  </div>
}
