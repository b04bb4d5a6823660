// When a proposal's regular rides start, as its screen and the mail about its acceptance say.
import ../share/clashes { Clash }
import ../share/dates { Date, next_monday }
import ./charges { is_on_hold, sides_of }
import ./state { Proposal, State }

// A waiting proposal that doesn't fit has no first ride, and just gives its week.
pub type Start = first_ride(Date) | week_of(monday: Date)

// `clashes` are a waiting proposal's, with the diary.
pub fn start_of(db: State, id: Str, saved: Proposal, clashes: [Clash]) -> Start? {
  if not saved.status.is_open() { return none }
  if saved.status is :accepted { return :first_ride(try of_arrangement(db, id, saved)) }
  fits = clashes.is_empty() and db.horse_of(saved).week.workload().fits(saved.rides)
  if not fits { return :week_of(next_monday(db.today)) }
  :first_ride(
    try db.read_diary(saved.horse_id, diary => diary.first_ride_if_accepted(saved.rides, db.today))
  )
}

// The date of its first regular ride that's really on, unless that's over.
pub fn of_arrangement(db: State, id: Text, saved: Proposal) -> Date? {
  both = sides_of(db, saved)
  db.read_diary(saved.horse_id, diary => {
    diary.first_agreed_ride(:arrangement(id), db.today, date => not is_on_hold(db, both, date))
  })
}
