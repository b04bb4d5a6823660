// The stable's date. It's saved, so that it never goes back and a query needn't read the clock.
import calls
import logging
import settings
import settings { Given }
import tasks
import time
import tzdata
import zone { Zone }
import server/backend { Tx, User }
import server/rules
import ../share/dates
import ./state { State, database }

const longest_jump = 7  // days

// The date that whoever runs the server has confirmed. It's a setting, and isn't saved.
pub data Confirmation { date: dates.Date? }

pub fn zone_from_settings() -> Zone {
  expected: Literal = "a time zone's name, such as America/Los_Angeles"
  settings.parsed("TIME_ZONE", name => tzdata.load(name), expected) else Zone.new_utc()
}

pub fn confirmation_from_settings() -> Confirmation {
  expected: Literal = "a date, such as 2027-03-11"
  Confirmation {
    date: settings.parsed("CONFIRM_DATE", text => dates.of(try time.Date.parse(text)), expected),
  }
}

export query today(_user: User, db: State) -> dates.Date { db.today }

// A change that depends on the date begins with this, in case `follow_clock` is late.
pub fn catch_up(edit db: State, tx: Tx) {
  claim db.today >= old db.today and identical(db, State { ..old db, today: db.today })

  on_clock = date_at(tx.now)
  if not needs_confirming(db.today, on_clock) { db.today = max(db.today, on_clock) }
}

// The dates that a jump passes over are charged for good, and the clock may just be wrong. A first
// start has no date to jump from.
fn needs_confirming(today: dates.Date, on_clock: dates.Date) -> Bool {
  today != 0 and on_clock - today > longest_jump and Given<Confirmation>.get().date != on_clock
}

fn how_to_confirm(today: dates.Date, on_clock: dates.Date) -> LogLine {
  (saved, later) = (dates.on_calendar(today), dates.on_calendar(on_clock))
  "the stable's date is {saved}, but the clock says {later}, which is over {longest_jump} days later. If the clock is wrong, put it right. If it's right, start the server with CONFIRM_DATE={later}, which charges the rides in between for good."
}

fn date_at(now: Moment) -> dates.Date {
  dates.of(Given<Zone>.get().to_local(now).date) else panic("the clock is after 1970")
}

// Whether a date is in the diary, from today on.
pub fn is_ahead(db: State, date: dates.Date) -> Bool {
  db.today <= date <= dates.last_in_diary(db.today)
}

pub fn check_ahead(db: State, date: dates.Date) {
  if is_ahead(db, date) { return }
  if date < db.today { fail calls.invalid("That date is over.") }
  last = dates.long(dates.last_in_diary(db.today))
  fail calls.invalid("That date is outside the diary, which ends on {last}.")
}

pub fn catch_up_at_start() {
  (today, on_clock) = (database.state().today, date_at(Clock.now()))
  if needs_confirming(today, on_clock) {
    fail settings.invalid("CONFIRM_DATE", how_to_confirm(today, on_clock))
  }

  save_new_date()
}

// Turns the date until the server stops, and is run again if it fails. `jobs.daily` wouldn't do:
// once a wrong clock is put right, it waits for the next midnight, even if one has passed
// meanwhile.
pub fn follow_clock() {
  var was_on_clock = database.state().today

  // It looks as each second begins, so that it's on time at midnight.
  while tasks.sleep(1s - 1ms * (Clock.now().ms() % 1_000)) is :woke {
    (today, on_clock) = (database.state().today, date_at(Clock.now()))
    if needs_confirming(today, on_clock) {
      if on_clock != was_on_clock { logging.error(how_to_confirm(today, on_clock)) }
    } else if on_clock > today {
      save_new_date()
    }

    was_on_clock = on_clock
  }
}

fn save_new_date() {
  database.change(rules.no_caller(), (db, tx) => catch_up(edit db, tx))
}
