// The dialog that adds a change to a scenario, or edits one.
import widgets/dialog
import ../change_entry { ChangeEntry, Kind }
import ../desk
import ../rules/scenario { Scenario }
import ../wording
import ./scope_fields { DaysField, HoursField, RoutesField }

// `position` is that of the change that's being edited, or none for a new one.
pub view ChangeForm(scenario: Scenario, position: Int?, on.close) {
  var entry = position.map(at => ChangeEntry.of_change(scenario.changes[at])) else ChangeEntry {}
  var has_gone = false
  live outcome = @entry.outcome()
  live title = if position is none { "Add a change" } else { "Edit a change" }

  fn save() {
    :ready(change) = copy @outcome else return
    var edited = copy scenario
    if position is some(at) { edited.changes[at] = change } else { edited.changes.push(change) }
    desk.put_scenario(edited, scenario) catch _ {
      @has_gone = true
      return
    }

    on.close()
  }

  <dialog.AlertDialog aria-label={@title} on.close={on.close()}>
    <form on.submit={save()}>
      <h2>{@title}</h2>
      <ActionFields entry={edit @entry}/>
      <Scope entry={edit @entry}/>
      <div class="outcome" role="status">
        match @outcome {
          _ if @has_gone => <p class="danger">{wording.changed_elsewhere}</p>
          :unfinished => <p class="muted">"Fill in the number to finish this change."</p>
          :refused(reason) => <p class="danger">{reason}</p>
          :ready(change) => <p>"{wording.change(change)}."</p>
        }
      </div>
      <footer>
        <button type="button" on.click={on.close()}>"Cancel"</button>
        <button class="primary" disabled={@outcome is :refused(_)}>"Save change"</button>
      </footer>
    </form>
  </dialog.AlertDialog>
}

view ActionFields(edit entry: ChangeEntry) {
  <div class="field-pair">
    <label>
      "Action"
      <select autofocus value={edit @entry.kind}>
        for kind in Kind.all { <option value={kind.name}>{kind.label}</option> }
      </select>
    </label>
    match @entry.kind {
      :stop => {}
      // A phone's numeric keys may have no minus.
      :traffic => <label>"Percent, -50 to 100" <input required value={edit @entry.percent}/></label>
      else => <label>
        "Minutes between buses" <input inputmode="numeric" required value={edit @entry.gap}/>
      </label>
    }
  </div>
  <small class="muted hint">{@entry.kind.hint}</small>
}

view Scope(edit entry: ChangeEntry) {
  <DaysField day={edit @entry.day}/>
  <HoursField entry={edit @entry.hours}/>
  <label><input type="checkbox" checked={edit @entry.is_for_all_routes}/>"All routes"</label>
  if not @entry.is_for_all_routes {
    <RoutesField
      id="change-routes"
      chosen={@entry.routes}
      has_text={edit @entry.has_route_text}
      placeholder="Choose some"
      on.change={@entry.routes = value}
    />
  }
}
