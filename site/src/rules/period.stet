// Kinds of day, and periods within them.
import time { TimeOfDay }

pub const minutes_a_day = 1440

// A trip and its rest take a day at most, so every bus is free by the end of the next one.
pub const minutes_counted = 2 * minutes_a_day

// A service day runs from 04:00 to 04:00, so that the last buses of a Saturday night count as
// Saturday's.
const day_begins_at = 4 * 60

pub table Day | label: Str  | phrase: Str {
  weekday     | "Weekdays"  | "on weekdays"
  saturday    | "Saturdays" | "on Saturdays"
  sunday      | "Sundays"   | "on Sundays"
}

// The days that can come just before this one. A holiday can fall on any weekday, and counts as a
// Sunday.
pub fn Day.may_follow(self) -> List<Day> {
  if self is :sunday { [:weekday, :saturday, :sunday] } else { [:weekday, :sunday] }
}

// Minutes since the service day began.
pub type Minute = Int where 0 <= it <= minutes_a_day

// A period includes its start and leaves out its end.
pub data Period { day: Day, start: Minute, end: Minute } where start < end

// Returns none unless `from` comes before `to` within one service day.
pub fn Period.between(day: Day, from: TimeOfDay, to: TimeOfDay) -> Period? {
  spec last_minute = (minute_of(to) - 1).floor_mod(1440)
  claim (result is not none) == (minute_of(from) <= last_minute)
  claim if result is some(period) {
    period.day == day and period.start == minute_of(from) and period.end == last_minute + 1
  }

  start = minute_of(from)
  end = if minute_of(to) == 0 { minutes_a_day } else { minute_of(to) }
  if start < end { Period { day, start, end } } else { none }
}

pub fn Period.minutes(self) -> Int { @end - @start }

pub fn Period.has(self, day: Day, minute: Int) -> Bool { @day == day and @start <= minute < @end }

pub fn Period.overlaps(self, other: Period) -> Bool {
  claim result == any minute in @start..@end { other.has(@day, minute) }

  @day == other.day and @start < other.end and other.start < @end
}

pub fn Period.hours(self) -> Text { "{clock(@start)}–{clock(@end)}" }

// A period's times, on whichever day.
pub data Hours { start: Minute, end: Minute } where start < end

pub const all_day = Hours { start: 0, end: minutes_a_day }

// Accepts just the times that a line's period does.
pub fn Hours.between(from: TimeOfDay, to: TimeOfDay) -> Hours? {
  claim every day: Day {
    Period.between(day, from, to) == if result is some(hours) { hours.on(day) } else { none }
  }

  period = try Period.between(:weekday, from, to)
  Hours { start: period.start, end: period.end }
}

pub fn Hours.on(self, day: Day) -> Period { Period { day, start: @start, end: @end } }

// Unlike a period, a stretch can go on past the end of its day.
pub data Stretch { start: Int, end: Int } where 0 <= start < end <= minutes_counted

pub fn Stretch.has(self, minute: Int) -> Bool { @start <= minute < @end }

pub fn Stretch.covers(self, other: Stretch) -> Bool { @start <= other.start and other.end <= @end }

pub fn Stretch.hours(self) -> Text { "{clock(@start)}–{clock(@end)}" }

pub fn minute_of(time_of_day: TimeOfDay) -> Minute {
  spec hour = if time_of_day.hour < 4 { time_of_day.hour + 24 } else { time_of_day.hour }
  claim result == (hour - 4) * 60 + time_of_day.minute

  (time_of_day.hour * 60 + time_of_day.minute - day_begins_at).floor_mod(minutes_a_day)
}

pub fn time_of(minute: Size) -> TimeOfDay {
  TimeOfDay.from_ms_since_midnight((minute + day_begins_at) % minutes_a_day * 60_000)
}

pub fn clock(minute: Size) -> Text {
  "{time_of(minute).hour.zero_pad(2)}:{time_of(minute).minute.zero_pad(2)}"
}

// Reads a period that's written in the source, such as "06:00-09:30".
pub fn Period.written(day: Day, hours: Str) -> Period {
  (from, some(to)) = hours.cut('-') else panic("a period has two times")
  start = TimeOfDay.parse(from) else panic("a period starts with a time")
  end = TimeOfDay.parse(to) else panic("a period ends with a time")
  Period.between(day, start, end) else panic("a period ends after it starts")
}
