// The hours that have been chosen for a change.
import time { TimeOfDay }
import ./rules/period { Hours, all_day, time_of }
import ./wording

pub type Span = all_day | period

// Until other times are typed, a period is from 07:00 to 19:00.
pub data HoursEntry {
  span: Span = :all_day,
  from: TimeOfDay? = time_of(3 * 60),
  to: TimeOfDay? = time_of(15 * 60),
}

pub fn HoursEntry.of_hours(hours: Hours) -> HoursEntry {
  if hours == all_day { return HoursEntry {} }
  HoursEntry { span: :period, from: time_of(hours.start), to: time_of(hours.end) }
}

pub fn HoursEntry.hours(self) -> Hours? {
  if @span is :all_day { all_day } else { Hours.between(try @from, try @to) }
}

// Why there are no hours, when there are none.
pub fn HoursEntry.problem(self) -> Text {
  if @from is none or @to is none {
    "Give both times, or choose all day."
  } else {
    wording.period_rule
  }
}
