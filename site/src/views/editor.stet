// The form that's open, if any.
import ../rules/line { Line }
import ../rules/route { Route }
import ../rules/scenario { Scenario }
import ./change_form { ChangeForm }
import ./line_form { LineForm }
import ./route_form { RouteForm }
import ./scenario_form { ScenarioForm }

pub type Form =
  | route(Route?)
  | line(Route, Line?)
  | new_scenario(Scenario)
  | scenario_name(Scenario)
  | change(Scenario, Int?)

var form: Form? = none

pub fn open(form: Form) { @form = form }

pub view Editor(on.save_scenario) {
  match @form {
    some(:route(route)) => <RouteForm
      replaced={route}
      on.add={open(:line(value, none))}
      on.close={@form = none}
    />
    some(:line(route, line)) => <LineForm route={route} replaced={line} on.close={@form = none}/>
    some(:new_scenario(scenario) | :scenario_name(scenario)) => <ScenarioForm
      scenario={scenario}
      is_new={@form is some(:new_scenario(_))}
      on.save={on.save_scenario()}
      on.close={@form = none}
    />
    some(:change(scenario, position)) => <ChangeForm
      scenario={scenario}
      position={position}
      on.close={@form = none}
    />
    none => {}
  }
}
