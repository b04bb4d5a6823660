// Real dates, as numbers that are easy to count in days and in weeks.
import time
import ./rides { Day, Effort }

// 31 December 9999, where `time.Date` ends.
pub const last_date = 2_932_899

// Days since Monday 29 December 1969, so `date / 7` is its week and `date % 7` is its `Day`.
pub type Date = Int where 0 <= it <= last_date, "Choose a date from 1970 on."

pub type WeekNumber = Int where 0 <= it <= last_date / 7

pub data DatedRide { key date: Date, effort: Effort }

// A diary has this week and the next twelve.
pub const weeks_in_diary = 13

pub fn of(day: time.Date) -> Date? { Date.of(day.day_number() + 3) }

pub fn on_calendar(date: Date) -> time.Date { time.Date.from_day_number(date - 3) }

pub fn weekday(date: Date) -> Day { Day.all[date % 7] }

pub fn monday_of(date: Date) -> Date { date / 7 * 7 }

pub fn next_monday(today: Date) -> Date { monday_of(today) + 7 }

// The last date in the diary, which is a Sunday.
pub fn last_in_diary(today: Date) -> Date { monday_of(today) + 7 * weeks_in_diary - 1 }

// As in "5 March".
pub fn day_and_month(date: Date) -> Text {
  day = on_calendar(date)
  "{day.day} {time.month_names[day.month - 1]}"
}

// As in "Friday 5 March".
pub fn long(date: Date) -> Text { "{weekday(date).label} {day_and_month(date)}" }

// As in "Fri 5 Mar".
pub fn short(date: Date) -> Text {
  day = on_calendar(date)
  "{weekday(date).short} {day.day} {time.month_names[day.month - 1].first_bytes(3)}"
}

// As in "Friday 5 March, light".
pub fn DatedRide.summary(self) -> Text { "{long(@date)}, {@effort.name}" }

// As in "Tue 9 Mar, Fri 12 Mar".
pub fn listed(all: [Date]) -> Text { all.map(date => short(date)).join(", ") }
