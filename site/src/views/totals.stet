// The plan's four totals, lit like a bus's destination sign.
import ../desk
import ../wording { number, round_pesos, signed }

pub view Totals() {
  (now, change) = (desk.budget, desk.last_change)

  <dl class="totals" aria-label="Totals">
    <Total label="Buses at the peak" figure={now.fleet} change={change.fleet} write={number}/>
    <Total
      label="Paid driver hours a year"
      figure={now.paid_hours}
      change={change.paid_hours}
      write={number}
    />
    <Total
      label="Kilometers a year"
      figure={now.kilometers}
      change={change.kilometers}
      write={number}
    />
    <Total
      label="Yearly cost, in pesos"
      figure={now.total}
      change={change.total}
      write={round_pesos}
    />
  </dl>
}

view Total(label: Str, figure: Int, change: Int, write: fn(Int) -> Text) {
  <div>
    <dt>{label}</dt>
    <dd class="figure">{write(figure)}</dd>
    if change != 0 {
      <dd class="change" class.less={change < 0} tabindex="0" data-tip="From your latest change">
        {signed(change, write)}
      </dd>
    }
  </div>
}
