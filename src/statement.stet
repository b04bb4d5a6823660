// What a member pays and receives for a month's rides.
import calls
import time
import server/backend { User }
import ../share/dates
import ../share/dates { Date }
import ../share/money { Dollars, Price }
import ./access
import ./account
import ./charges
import ./sides { is_rider, is_side, owed }
import ./state { State }

// One arrangement's charges. It has nothing of the horse but its name, so a past rider may see it.
pub data Line {
  key id: Text,
  horse: Text,
  other: Text,
  is_paying: Bool,
  price: Price,
  charged: List<Date>,
  total: Dollars,
}

pub data Statement {
  month: time.YearMonth,
  is_over: Bool,
  lines: List<Line>,
  to_pay: Dollars,
  to_receive: Dollars,
}

// This is for the present month, unless another is chosen.
export query for_month(user: User, db: State, chosen: time.YearMonth?) -> Statement {
  claim if succeeds {
    every line in result.lines { is_side(db, user.id, line.id) }
  }

  month = chosen else dates.on_calendar(db.today).year_month()
  (some(first), some(last)) = (dates.of(month.first_day()), dates.of(month.last_day()))
    else fail calls.not_found("There's no statement for that month.")
  if first > db.today { fail calls.not_found("That month hasn't begun.") }

  lines = lines_between(db, user, first, last)
  Statement {
    month,
    is_over: last < db.today,
    to_pay: lines.filter(line => line.is_paying).sum(line => line.total),
    to_receive: lines.filter(line => not line.is_paying).sum(line => line.total),
    lines,
  }
}

fn lines_between(db: State, user: User, first: Date, last: Date) -> List<Line> {
  claim every line in result {
    is_side(db, user.id, line.id)
      and line.is_paying == is_rider(db, user.id, line.id)
      and db.proposals.row(line.id)?.price == line.price
      and are_charged(db, line.id, first, last, line.charged)
      and line.total == line.price * line.charged.size
  }

  var lines = List<Line>()
  for id, saved in access.proposals(db, user) {
    if saved.status is not (:accepted | :ended) { continue }
    charged = charges.charged_dates(db, id, saved, first, min(last, db.today - 1))
    if charged.is_empty() { continue }
    horse = db.horse_of(saved)
    lines.push(Line {
      id,
      horse: horse.profile.name,
      other: account.name_of(db, db.other_side(saved, user.id)),
      is_paying: not access.owns(user, horse),
      price: saved.price,
      total: saved.price * charged.size,
      charged,
    })
  }

  lines
}

// Whether these are just the dates in this range that are over and owed for, each listed once.
spec fn are_charged(db: State, id: Text, first: Date, last: Date, listed: [Date]) -> Bool {
  (every date: Date {
    listed.has(date)
      == (first <= date <= last and date < db.today and owed(db, id, date) is not none)
  }) and every i in 1..listed.size { listed[i - 1] < listed[i] }
}
