// Rides on single dates, outside the regular week. A rider requests one, and an owner just adds it.
import calls { Seen }
import server/backend { Tx, User }
import ../share/clashes { Clash }
import ../share/dates { Date, DatedRide }
import ./access
import ./access { Action }
import ./calendar
import ./history
import ./sides { is_owner, is_rider, is_side, may_see, ride_on }
import ./state { State }
import ./week { Booking, Holder }

pub data Request { key date: Date, ride: DatedRide, has_lapsed: Bool, clashes: List<Clash> }

// An arrangement's waiting requests, after any that have lapsed in the last week.
export query requests(user: User, db: State, id: Text) -> List<Request> {
  claim succeeds == is_side(db, user.id, id)

  horse_id = access.proposal(db, user, id).horse_id
  db.requests.all().under(id).from((id, db.today - 7)).map(row => {
    ride = DatedRide { date: row.key().1, effort: row.value() }
    has_lapsed = ride.date < db.today
    clashes = if has_lapsed { List<Clash>() } else { clashes_with(db, horse_id, ride) }
    Request { date: ride.date, ride, has_lapsed, clashes }
  })
}

// The page asks this as someone chooses a ride.
export query check(user: User, db: State, horse_id: Text, ride: DatedRide) -> List<Clash> {
  claim succeeds == may_see(db, user.id, horse_id)

  _ = access.horse(db, user, horse_id)
  if calendar.is_ahead(db, ride.date) { clashes_with(db, horse_id, ride) } else { [] }
}

fn clashes_with(db: State, horse_id: Str, ride: DatedRide) -> List<Clash> {
  db.read_diary(horse_id, diary => diary.clashes_with_extra(ride.date, ride.effort))
}

// The ride needn't fit, since the owner may want to make room for it.
export mutation request(user: User, edit db: State, edit tx: Tx, id: Text, ride: DatedRide) {
  claim identical(db.diaries, old db.diaries)

  calendar.catch_up(edit db, tx)
  horse_id = access.proposal_to(db, user, id, :request_extra).horse_id
  calendar.check_ahead(db, ride.date)
  waiting = db.requests.get((id, ride.date))
  if waiting == ride.effort or is_booked(db, horse_id, :arrangement(id), ride) { return }
  if waiting is not none {
    fail calls.invalid("You already have a request waiting for that date. Withdraw it first.")
  }

  db.requests.insert((id, ride.date), ride.effort)
  history.record(edit db, edit tx, id, :requested(ride))
}

export mutation withdraw(user: User, edit db: State, edit tx: Tx, id: Text, seen: Seen<DatedRide>) {
  claim succeeds == (is_rider(old db, user.id, id) and is_waiting(old db, id, seen.value, db.today))

  _ = close_request(edit db, tx, user, id, seen, :request_extra)
  history.record(edit db, edit tx, id, :withdrew_request(seen.value))
}

export mutation decline(user: User, edit db: State, edit tx: Tx, id: Text, seen: Seen<DatedRide>) {
  claim succeeds == (is_owner(old db, user.id, id) and is_waiting(old db, id, seen.value, db.today))

  _ = close_request(edit db, tx, user, id, seen, :answer_request)
  history.record(edit db, edit tx, id, :declined_request(seen.value))
}

// The screen may have shown that the ride fits, but it's the saved diary that decides.
export mutation accept(user: User, edit db: State, edit tx: Tx, id: Text, seen: Seen<DatedRide>) {
  spec saved = (old db).proposals.row(id)
  spec horse_id = saved?.horse_id else ""
  claim succeeds
    == (is_owner(old db, user.id, id)
      and is_waiting(old db, id, seen.value, db.today)
      and (old db).diaries.row(horse_id)?.has_room(seen.value.date, seen.value.effort) == true
      and (old tx).members.get(saved?.rider_id else "")?.disabled != true)
  claim if succeeds {
    ride_on(db, horse_id, seen.value.date)
      == Booking { holder: :arrangement(id), effort: seen.value.effort }
  }

  proposal = close_request(edit db, tx, user, id, seen, :answer_request)
  if tx.members.get(proposal.rider_id)?.disabled == true {
    fail calls.invalid("This rider has left the stable, so their request can't be accepted.")
  }

  book(edit db, proposal.horse_id, :arrangement(id), seen.value)
  history.record(edit db, edit tx, id, :accepted_request(seen.value))
}

export mutation add_own(user: User, edit db: State, edit tx: Tx, horse_id: Text, ride: DatedRide) {
  calendar.catch_up(edit db, tx)
  _ = access.own_horse(db, user, horse_id)
  calendar.check_ahead(db, ride.date)
  if not is_booked(db, horse_id, :owner, ride) { book(edit db, horse_id, :owner, ride) }
}

// Removes a request and returns its arrangement, if the user may do this, and it's still waiting as
// they saw it.
fn close_request(
  edit db: State,
  tx: Tx,
  user: User,
  id: Str,
  seen: Seen<DatedRide>,
  action: Action,
) -> state.Proposal {
  calendar.catch_up(edit db, tx)
  (proposal, date) = (access.proposal_to(db, user, id, action), seen.value.date)
  effort = db.requests.get((id, date)) else fail calls.invalid("That request is no longer waiting.")
  if date < db.today {
    fail calls.invalid("That request has lapsed, since its date is over.")
  }

  seen.check_unchanged(DatedRide { date, effort })
  db.requests.remove((id, date))
  proposal
}

fn is_booked(db: State, horse_id: Str, holder: Holder, ride: DatedRide) -> Bool {
  db.read_diary(
    horse_id,
    diary => diary.extra_on(ride.date) == Booking { holder, effort: ride.effort },
  )
}

fn book(edit db: State, horse_id: Str, holder: Holder, ride: DatedRide) {
  var diary = db.diary_of(horse_id)
  diary.add_extra(ride.date, Booking { holder, effort: ride.effort }) catch refusal {
    fail calls.invalid("That doesn't fit the diary. {refusal.reasons()}")
  }

  db.diaries.put(horse_id, diary)
}

// For claims: whether this very request is waiting, and hasn't lapsed.
pub spec fn is_waiting(db: State, id: Text, ride: DatedRide, today: Date) -> Bool {
  db.proposals.row(id)?.status == :accepted
    and db.requests.row((id, ride.date)) == ride.effort
    and ride.date >= today
}
