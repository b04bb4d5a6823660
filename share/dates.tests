// A date in 2027, when scenes take place.
pub fn on(month: Int, day: Int) -> Date {
  of(time.Date.of(2027, month, day) else panic("no such date")) else panic("that's after 1970")
}

pub fn march(day: Int) -> Date { on(3, day) }

test "a date is written with its weekday" {
  expect long(march(5)) == "Friday 5 March" and short(on(12, 26)) == "Sun 26 Dec"
}

test "every day of a week has the same next Monday, and the same end to its diary" {
  today = march(each(1..=7))
  expect monday_of(today) == march(1) and next_monday(today) == march(8)
  expect last_in_diary(today) == on(5, 30)
}

test "a date is the same on the calendar and back" (date: Date) {
  expect of(on_calendar(date)) == date
  expect Int(weekday(date)) == time.days_between(on_calendar(date).monday(), on_calendar(date))
}

expect "{on_calendar(last_date)}" == "9999-12-31"
