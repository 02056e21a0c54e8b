// The fields that choose a change's days, hours and routes.
import text_search
import widgets/combobox { MultiSelect, Option }
import ../desk
import ../hours_entry { HoursEntry }
import ../rules/period { Day }
import ../rules/route { name_key }

pub view DaysField(edit day: Day?) {
  <label>
    "Days"
    <select value={edit @day}>
      <option value="">"Every day"</option>
      for choice in Day.all { <option value={choice.name}>{choice.label}</option> }
    </select>
  </label>
}

pub view HoursField(edit entry: HoursEntry) {
  <div class="hours">
    <label>
      "Hours"
      <select value={edit @entry.span}>
        <option value="all_day">"All day"</option>
        <option value="period">"A period"</option>
      </select>
    </label>
    if @entry.span is :period {
      <div class="field-pair">
        <label>"From" <input type="time" required value={edit @entry.from}/></label>
        <label>"Until" <input type="time" required value={edit @entry.to}/></label>
      </div>
    }
  </div>
}

// `placeholder` says what it means to choose none. While `has_text` is true, the field shows more
// than what's chosen, so the choice mustn't be used.
pub view RoutesField(
  id: HtmlName,
  chosen: List<Text>,
  edit has_text: Bool,
  placeholder: Str,
  on.change: List<Text>,
) {
  var search = ""
  live found = desk.route_names.filter(name => text_search.contains(name_key(name), @search))
  live named = desk.route_names.first_where(name => name_key(name) == @search)

  // MultiSelect keeps its own text, which only a new key clears.
  var times_cleared = 0

  fn note(text: Str) {
    @search = name_key(text)
    @has_text = @search != ""
  }

  // The text doesn't outlast the field.
  task start_blank { note("") }

  fn choose_what_is_typed() {
    name = copy (@named else return)
    if not chosen.has(name) { on.change(chosen + [name]) }
    note("")
    @times_cleared += 1
  }

  // Choosing may bring back the control that Tab should go to, so it comes first.
  fn tab_away() {
    if @named is none { return }
    choose_what_is_typed()
    Window.focus(id)
  }

  <div class="routes">
    <label for={id}>"Routes"</label>
    <MultiSelect
      key={@times_cleared}
      id={id}
      placeholder={if chosen.is_empty() { placeholder } else { "" }}
      chosen={chosen.map(as_option)}
      options={@found.map(as_option)}
      on.search={note(value)}
      on.blur={choose_what_is_typed()}
      on.keydown.tab={tab_away()}
      on.change={on.change(value.map(option => option.value))}
    />
  </div>
}

fn as_option(name: Text) -> Option { Option { value: name, label: name } }
