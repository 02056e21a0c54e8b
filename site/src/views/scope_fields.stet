// The fields that choose a change's days, hours and routes.
import text_search
import widgets/combobox { MultiSelect, Option }
import ../desk
import ../hours_entry { HoursEntry }
import ../rules/period { Day }

pub view DaysField(edit day: Day?) {
  <label>
    "Days"
    <select value={edit @day}>
      <option value="">"Every day"</option>
      for choice in Day.all { <option value={choice.name}>{choice.label}</option> }
    </select>
  </label>
}

pub view HoursField(edit entry: HoursEntry) {
  <div class="hours">
    <label>
      "Hours"
      <select value={edit @entry.span}>
        <option value="all_day">"All day"</option>
        <option value="period">"A period"</option>
      </select>
    </label>
    if @entry.span is :period {
      <div class="field-pair">
        <label>"From" <input type="time" required value={edit @entry.from}/></label>
        <label>"Until" <input type="time" required value={edit @entry.to}/></label>
      </div>
    }
  </div>
}

// `placeholder` says what it means to choose none.
pub view RoutesField(id: HtmlName, chosen: List<Text>, placeholder: Str, on.change: List<Text>) {
  var search = ""
  live found = desk.route_names.filter(name => text_search.contains(name, @search))

  <div class="routes">
    <label for={id}>"Routes"</label>
    <MultiSelect
      id={id}
      placeholder={if chosen.is_empty() { placeholder } else { "" }}
      chosen={chosen.map(as_option)}
      options={@found.map(as_option)}
      on.search={@search = value}
      on.change={on.change(value.map(option => option.value))}
    />
  </div>
}

fn as_option(name: Text) -> Option { Option { value: name, label: name } }
