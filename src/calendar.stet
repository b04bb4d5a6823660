// The stable's date. It's saved, so that it never goes back and a query needn't read the clock.
import calls
import settings
import settings { Given }
import time
import tzdata
import zone { Zone }
import server/backend { Tx, User }
import server/jobs
import server/rules
import ../share/dates
import ./state { Confirmation, State, database }

pub fn zone_from_settings() -> Zone {
  expected: Literal = "a time zone's name, such as America/Los_Angeles"
  settings.parsed("TIME_ZONE", name => tzdata.load(name), expected) else Zone.new_utc()
}

pub fn confirmation_from_settings() -> Confirmation {
  expected: Literal = "a date, such as 2027-03-11"
  Confirmation {
    date: settings.parsed("CONFIRM_DATE", text => dates.of(try time.Date.parse(text)), expected),
  }
}

export query today(_user: User, db: State) -> dates.Date { db.today }

// A change that depends on the date begins with this, in case midnight's is late.
pub fn catch_up(edit db: State, tx: Tx) {
  claim db.today >= old db.today and identical(db, State { ..old db, today: db.today })

  db.today = max(db.today, date_at(tx.now))
}

fn date_at(now: Moment) -> dates.Date {
  dates.of(Given<Zone>.get().to_local(now).date) else panic("the clock is after 1970")
}

// Whether a date is in the diary, from today on.
pub fn is_ahead(db: State, date: dates.Date) -> Bool {
  db.today <= date <= dates.last_in_diary(db.today)
}

pub fn check_ahead(db: State, date: dates.Date) {
  if is_ahead(db, date) { return }
  if date < db.today { fail calls.invalid("That date is over.") }
  last = dates.long(dates.last_in_diary(db.today))
  fail calls.invalid("That date is outside the diary, which ends on {last}.")
}

pub fn catch_up_at_start() {
  database.change(rules.no_caller(), (db, tx) => catch_up(edit db, tx))
}

pub fn catch_up_each_midnight() {
  jobs.daily(database, "new date", Given<Zone>.get(), (db, tx) => catch_up(edit db, tx))
}
