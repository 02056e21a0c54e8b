// The scenario that's open, with its changes and what each of them adds.
import icons { Icon }
import extra/sortable { Sortable }
import ../desk
import ../figure { Figure }
import ../rules/change { Change }
import ../rules/forecast { Effect, Forecast }
import ../rules/scenario { Scenario }
import ../rules/stages { TooLong, adopt_scenario }
import ../wording
import ./editor
import ./icon_button { IconButton }
import ./scenario_sheet { ScenarioSheet }

type Price = priced(Forecast) | too_long(TooLong)

fn price_of(scenario: Scenario) -> Price {
  Price.priced(Forecast(desk.plan, scenario.changes, desk.schedule)) catch e { :too_long(e) }
}

pub view OpenScenario(scenario: Scenario) {
  live price = price_of(scenario)

  // On paper the sheet takes its place, if there is one.
  <section
    class="panel scenario"
    class.screen-only={@price is :priced(_)}
    aria-label="Scenario {scenario.name}"
  >
    <header>
      <Title scenario={scenario}/>
      <div class="row">
        <button on.click={editor.open(:change(scenario, none))}>
          <Icon name={icons.plus}/>"Add a change"
        </button>
        <button
          class="primary"
          disabled={@price is :too_long(_)}
          on.click={desk.adopt_as_shown(scenario.name, plan => adopt_scenario(edit plan, scenario))}
        >
          "Adopt"
        </button>
      </div>
    </header>
    <p class="muted verdict" role="status">
      match @price {
        _ if scenario.changes.is_empty() => "It has no changes yet."
        :priced(it) => {
          "It would take {wording.effect(it.after.minus(it.before))}. "
          "Each row is what its change adds, given those above it."
        }
        :too_long(it) => "It can’t be priced or adopted until change {it.position + 1} is mended."
      }
    </p>
    <Changes scenario={scenario} price={@price}/>
  </section>
  if @price is :priced(forecast) { <ScenarioSheet scenario={scenario} forecast={forecast}/> }
}

view Title(scenario: Scenario) {
  fn remove() {
    desk.remove_scenario(scenario)
    desk.announce("Removed scenario {scenario.name}.")
  }

  <div class="title">
    <h2>{scenario.name}</h2>
    <IconButton
      icon={icons.pencil}
      label="Rename this scenario"
      on.click={editor.open(:scenario_name(scenario))}
    />
    <IconButton icon={icons.trash_2} label="Remove this scenario" on.click={remove()}/>
  </div>
}

// An id goes with its change as that's moved, so that the focus does too.
data Row { id: Text, position: Int, change: Change }

fn rows_of(changes: [Change]) -> List<Row> {
  words = changes.map(wording.change)
  List.filled_by(changes.size, position => {
    alike_above = words[..position].count(it => it == words[position])
    Row { id: "{alike_above} {words[position]}", position, change: changes[position] }
  })
}

view Changes(scenario: Scenario, price: Price) {
  live rows = rows_of(scenario.changes)

  fn reorder(move: sortable.Move<Text>) {
    var moved = copy @rows
    move.apply(edit moved, row => row.id)
    desk.put_scenario(Scenario { ..scenario, changes: moved.map(row => row.change) }, scenario)
  }

  if @rows.is_empty() { return }
  <Sortable
    items={@rows}
    id={row => row.id}
    name={row => wording.change(row.change)}
    label="Changes"
    class="change-list"
    by_handle_only={true}
    on.move={reorder(value)}
  >
    view row(row) {
      <div class="change">
        <div class="words">
          <p>"{row.position + 1}. {wording.change(row.change)}"</p>
          <Remarks price={price} position={row.position}/>
        </div>
        if price is :priced(forecast) and forecast.effects.get(row.position) is some(effect) {
          <Adds effect={effect}/>
        }

        // A change that's like a removed one takes over its id, and mustn't get its second press.
        <ChangeButtons key={@rows.size} scenario={scenario} position={row.position}/>
      </div>
    }
  </Sortable>
}

view Remarks(price: Price, position: Int) {
  match price {
    :priced(forecast) => {
      effect = forecast.effects.get(position) else return
      if wording.remark(effect) != "" { <p class="remark warning">{wording.remark(effect)}</p> }
    }
    :too_long(it) => if it.position == position {
      <p class="remark danger">{wording.too_long(it.lines)}</p>
    }
  }
}

view Adds(effect: Effect) {
  <dl class="adds">
    for figure in Figure.all {
      <div><dt>{figure.label}</dt><dd>{figure.added(effect.adds)}</dd></div>
    }
  </dl>
}

view ChangeButtons(scenario: Scenario, position: Int) {
  fn remove() {
    var edited = copy scenario
    _ = edited.changes.remove(position)
    desk.put_scenario(edited, scenario)
    desk.announce("Removed a change from {scenario.name}.")
  }

  <div class="buttons">
    <IconButton
      icon={icons.pencil}
      label="Edit change {position + 1}"
      on.click={editor.open(:change(scenario, position))}
    />
    <IconButton icon={icons.trash_2} label="Remove change {position + 1}" on.click={remove()}/>
  </div>
}
