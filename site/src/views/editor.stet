// The form that's open, if any.
import ../rules/line { Line }
import ../rules/route { Route }
import ./line_form { LineForm }

pub type Form = line(Route, Line?)

var form: Form? = none

pub fn open(form: Form) { @form = form }

pub view Editor() {
  match @form {
    some(:line(route, line)) => <LineForm route={route} replaced={line} on.close={@form = none}/>
    none => {}
  }
}
