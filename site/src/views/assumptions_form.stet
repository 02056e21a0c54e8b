// The prices and working rules, each of which is saved as it's entered.
import ../desk { assume }
import ../rules/assumptions { Rate }
import ../rules/line { Percent }

live assumed = desk.plan.assumptions

pub view AssumptionsForm() {
  <aside class="panel screen-only">
    <hgroup>
      <h2>"Assumptions"</h2>
      <p>"They start out as examples, so put in your city’s own."</p>
    </hgroup>
    <Drivers/>
    <h3>"Kilometers"</h3>
    <RateField
      label="Fuel, per km"
      rate={@assumed.fuel_per_km}
      on.change={assume(it => it.fuel_per_km = value)}
    />
    <RateField
      label="Upkeep, per km"
      rate={@assumed.upkeep_per_km}
      on.change={assume(it => it.upkeep_per_km = value)}
    />
    <PercentField
      label="Empty running"
      percent={@assumed.empty_running}
      on.change={assume(it => it.empty_running = value)}
    />
    <FleetAndYear/>
  </aside>
}

view Drivers() {
  <h3>"Rest at the terminal"</h3>
  <PercentField
    label="Share of a round trip"
    percent={@assumed.rest.percent}
    on.change={assume(it => it.rest.percent = value)}
  />
  <Field label="Shortest rest" unit="min">
    <input
      aria-label="Shortest rest"
      inputmode="numeric"
      value={@assumed.rest.minimum}
      on.change={assume(it => it.rest.minimum = value)}
    />
  </Field>
  <h3>"Drivers"</h3>
  <RateField
    label="An hour, with benefits"
    rate={@assumed.wage_per_hour}
    on.change={assume(it => it.wage_per_hour = value)}
  />
  <PercentField
    label="Other paid time"
    percent={@assumed.extra_time}
    on.change={assume(it => it.extra_time = value)}
  />
  <small class="muted">"That’s signing on, meals and driving from the depot."</small>
}

view FleetAndYear() {
  <h3>"Buses"</h3>
  <Field label="A bus for a year" unit="MXN">
    <input
      aria-label="A bus for a year"
      inputmode="decimal"
      value={@assumed.bus_per_year}
      on.change={assume(it => it.bus_per_year = value)}
    />
  </Field>
  <small class="muted">"That’s its lease or depreciation, insurance and parking."</small>
  <PercentField
    label="Spare buses"
    percent={@assumed.spares}
    on.change={assume(it => it.spares = value)}
  />
  <h3>"The year"</h3>
  <PercentField
    label="Administration"
    percent={@assumed.overhead}
    on.change={assume(it => it.overhead = value)}
  />
  <Field label="Weekday holidays" unit="days">
    <input
      aria-label="Weekday holidays"
      inputmode="numeric"
      value={@assumed.holidays}
      on.change={assume(it => it.holidays = value)}
    />
  </Field>
  <small class="muted">"A holiday gets Sunday’s service."</small>
}

view RateField(label: Str, rate: Rate, on.change: Rate) {
  <Field label={label} unit="MXN">
    <input aria-label={label} inputmode="decimal" value={rate} on.change={on.change(value)}/>
  </Field>
}

view PercentField(label: Str, percent: Percent, on.change: Percent) {
  <Field label={label} unit="%">
    <input aria-label={label} inputmode="numeric" value={percent} on.change={on.change(value)}/>
  </Field>
}

view Field(label: Str, unit: Str, children: view()) {
  <label>
    <span>{label}</span>
    <span class="input">children() <span class="unit">{unit}</span></span>
  </label>
}
