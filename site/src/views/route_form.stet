// The dialog that adds or changes a route.
import text_search
import unicode
import widgets/combobox { Combobox }
import widgets/dialog
import ../desk
import ../rules/route { Distance, Route, name_key }
import ../rules/suggestions { known_terminals, next_color }
import ../wording

// `replaced` is the route that's being changed, or none for a new one.
pub view RouteForm(replaced: Route?, on.add: Route, on.close) {
  var name: Text = replaced?.name else ""
  var from: Text = replaced?.from else ""
  var to: Text = replaced?.to else ""
  var distance: Distance? = replaced?.distance
  var problem = ""
  live title = if replaced is none { "Add a route" } else { "Change a route" }

  fn save() {
    route = Route {
      name: unicode.trim(@name),
      from: unicode.trim(@from),
      to: unicode.trim(@to),
      distance: @distance else return,
      color: replaced?.color else next_color(desk.plan),
    }

    desk.put_route(route, replaced) catch refusal {
      @problem = match refusal {
        :blank => "A route needs a name and two terminals."
        :name_taken => "Another route is already called {route.name}."
        :gone => wording.changed_elsewhere
      }

      return
    }

    if replaced is none { on.add(route) } else { on.close() }
  }

  <dialog.AlertDialog aria-label={@title} on.close={on.close()}>
    <form on.submit={save()} on.input={@problem = ""}>
      <hgroup>
        <h2>{@title}</h2>
        <p>
          "Routes that end at the same terminal can share buses. For a loop, give its terminal twice."
        </p>
      </hgroup>
      <div class="field-pair">
        <label>"Number or short name" <input required autofocus value={edit @name}/></label>
        <label>
          "Kilometers, there and back" <input inputmode="decimal" required value={edit @distance}/>
        </label>
        <TerminalField label="One terminal" text={edit @from}/>
        <TerminalField label="The other terminal" text={edit @to}/>
      </div>
      if @problem != "" { <p class="danger" role="alert">{@problem}</p> }
      <footer>
        <button type="button" on.click={on.close()}>"Cancel"</button>
        <button class="primary">"Save route"</button>
      </footer>
    </form>
  </dialog.AlertDialog>
}

view TerminalField(label: Str, edit text: Text) {
  // The search takes n for ñ, so someone who types "pena" is offered the Peña that's there.
  live known =
    known_terminals(desk.plan).filter(it => text_search.contains(name_key(it), name_key(@text)))

  <label>
    {label}
    <Combobox
      aria-label={label}
      required
      text={@text}
      options={@known}
      on.input={@text = value}
      on.pick={@text = value}
    >
      view row(terminal) { {terminal} }
    </Combobox>
  </label>
}
