// Which of an arrangement's rides are charged. The statement, My week and the mail all ask here.
// For a date that isn't over, each answer is what it will be as things stand.
import ../share/dates { Date }
import ./sides { owed }
import ./state { Proposal, State }

// Whose accounts can put an arrangement on hold.
pub data Sides { rider_id: Str, owner_id: Text }

pub fn sides_of(db: State, proposal: Proposal) -> Sides {
  owner_id = db.horses.read(proposal.horse_id, horse => copy horse.owner_id)
  Sides { rider_id: proposal.rider_id, owner_id: owner_id else panic("a horse is never removed") }
}

// A date is on hold if either side was disabled as it began, whether or not they are now.
pub fn is_on_hold(db: State, both: Sides, date: Date) -> Bool {
  db.is_disabled_at_start_of(both.rider_id, date) or db.is_disabled_at_start_of(both.owner_id, date)
}

pub fn charged_dates(
  db: State,
  id: Text,
  proposal: Proposal,
  first: Date,
  last: Int,
) -> List<Date> {
  claim if db.proposals.row(id) == proposal {
    every date: Date {
      result.has(date) == (first <= date <= last and owed(db, id, date) is not none)
    }
  }

  claim every i in 1..result.size { result[i - 1] < result[i] }

  ridden = db.read_diary(proposal.horse_id, diary => {
    diary.dates_of(:arrangement(id), max(first, diary.opened), last)
  })

  both = sides_of(db, proposal)
  ridden.filter(date => not is_on_hold(db, both, date))
}

pub fn is_charged(db: State, id: Text, proposal: Proposal, date: Date) -> Bool {
  claim if db.proposals.row(id) == proposal { result == (owed(db, id, date) is not none) }

  charged_dates(db, id, proposal, date, date).has(date)
}
