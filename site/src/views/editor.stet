// The form that's open, if any.
import ../rules/line { Line }
import ../rules/route { Route }
import ./line_form { LineForm }
import ./route_form { RouteForm }

pub type Form = route(Route?) | line(Route, Line?)

var form: Form? = none

pub fn open(form: Form) { @form = form }

pub view Editor() {
  match @form {
    some(:route(route)) => <RouteForm
      replaced={route}
      on.add={open(:line(value, none))}
      on.close={@form = none}
    />
    some(:line(route, line)) => <LineForm route={route} replaced={line} on.close={@form = none}/>
    none => {}
  }
}
