// The dialog that names a new scenario, or renames one.
import unicode
import widgets/dialog
import ../desk
import ../rules/scenario { Scenario }
import ../viewing
import ../wording

pub view ScenarioForm(scenario: Scenario, is_new: Bool, on.save, on.close) {
  var name: Text = scenario.name
  var problem = ""
  live title = if is_new { "Name the scenario" } else { "Rename a scenario" }

  fn save() {
    named = Scenario { ..scenario, name: unicode.trim(@name) }
    desk.put_scenario(named, if is_new { none } else { scenario }) catch refusal {
      @problem = match refusal {
        :blank => "A scenario needs a name."
        :name_taken => "Another scenario is already called {named.name}."
        :gone => wording.changed_elsewhere
      }

      return
    }

    viewing.show_scenario(named.name)
    on.save()
    on.close()
  }

  <dialog.AlertDialog aria-label={@title} on.close={on.close()}>
    <form on.submit={save()} on.input={@problem = ""}>
      <h2>{@title}</h2>
      <label>"Name" <input required autofocus value={edit @name}/></label>
      if @problem != "" { <p class="danger" role="alert">{@problem}</p> }
      <footer>
        <button type="button" on.click={on.close()}>"Cancel"</button>
        <button class="primary">"Save scenario"</button>
      </footer>
    </form>
  </dialog.AlertDialog>
}
