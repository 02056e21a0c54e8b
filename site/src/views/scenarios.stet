// Every scenario beside the plan, and the one that's open. They're priced only on this screen.
import fields
import icons { Icon }
import extra/data_table { column }
import ../desk
import ../figure { Figure }
import ../rules/budget { Budget }
import ../rules/forecast { budget_after }
import ../rules/scenario { Scenario }
import ../viewing
import ./editor
import ./open_scenario { OpenScenario }

pub view Scenarios() {
  if desk.plan.scenarios.is_empty() {
    <section class="panel empty">
      <Icon name={icons.layers}/>
      <h2>"Price a whole package"</h2>
      <p>
        "A scenario is a list of changes, such as ten minutes by day, Sunday service, and a cut to pay for it. The plan stays as it is until you adopt one."
      </p>
      <AddScenario class="primary"/>
    </section>
    return
  }

  <section class="panel screen-only">
    <header>
      <hgroup>
        <h2>"Scenarios beside the plan"</h2>
        <p>"Each is priced by itself, from the plan as it is now. Choose one to open it."</p>
      </hgroup>
      <AddScenario/>
    </header>
    <Comparison/>
  </section>

  // Once one is adopted or removed, the focus mustn't be left on the next one's button.
  if viewing.scenario is some(scenario) { <OpenScenario key={scenario.name} scenario={scenario}/> }
}

view AddScenario(...button) {
  <button on.click={editor.open(:new_scenario(Scenario { name: "" }))} ...>
    <Icon name={icons.plus}/>"Add a scenario"
  </button>
}

// The plan's own row has a blank name, which no scenario can.
data Row { name: Text }
Row is fields.Fields

live columns = [column("name", "Scenario", sortable: false, cell_class: "wrap")]
  + Figure.all.map(it => column(it.name, it.label, numeric: true, has_data: false))

view Comparison() {
  live rows = [Row { name: "" }] + desk.plan.scenarios.map(it => Row { name: it.name })
  live table = data_table.table(@rows, row => ":{row.name}", @columns, is_paged: false)

  // A scenario that can't be priced has none.
  live budgets = Map.of(desk.plan.scenarios, scenario => (scenario.name, price(scenario)))

  <data_table.Table table={@table} label="Scenarios" class="comparison">
    view cell(row, field) {
      match Figure.from_name(field) {
        none => <Name name={row.name}/>
        some(figure) => if row.name == "" {
          <strong>{figure.total(desk.budget)}</strong>
        } else {
          <Total figure={figure} budget={@budgets.get(row.name) else none}/>
        }
      }
    }
  </data_table.Table>
}

fn price(scenario: Scenario) -> Budget? {
  budget_after(desk.plan, scenario.changes, desk.schedule) catch _ { none }
}

view Name(name: Str) {
  if name == "" {
    <strong>"The plan"</strong>
    return
  }
  <button
    class="link name"
    aria-current={viewing.scenario?.name == name}
    on.click={viewing.show_scenario(name)}
  >
    {name}
  </button>
}

view Total(figure: Figure, budget: Budget?) {
  match budget {
    some(after) => <span class="total">
      {figure.total(after)} " "
      <small class="muted">{figure.added(after.minus(desk.budget))}</small>
    </span>
    none => if figure is :yearly_cost { <span class="danger">"Can’t be priced"</span> } else { "–" }
  }
}
