import ../rules/period { Day }
import ../viewing

pub view DayPicker() {
  <div class="segmented" role="group" aria-label="Kind of day">
    for day in Day.all {
      <button aria-pressed={day == viewing.day} on.click={viewing.show_day(day)}>
        {day.label}
      </button>
    }
  </div>
}
