// Choosing one of the diary's dates, from today on.
import calls
import time
import ../../share/dates
import ../../share/dates { Date }
import ./layout { Field }

pub view DateField(label: Str, today: Date, ...input) {
  <Field
    label={label}
    type="date"
    min="{dates.on_calendar(today)}"
    max="{dates.on_calendar(dates.last_in_diary(today))}"
    required
    ...
  />
}

pub fn chosen_date(day: time.Date) -> Date {
  dates.of(day) else fail calls.invalid("That date is over.")
}
