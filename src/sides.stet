// Who has a part in which proposals and rides, for claims. These read the rows for themselves, so
// that a slip in access.stet or charges.stet can't change what's proved.
import ../share/dates { Date }
import ../share/money { Price }
import ./state { State }
import ./week { Booking }

// Nobody is both sides, since `State.rules` doesn't let an owner propose days on their own horse.
pub spec fn is_rider(db: State, user_id: Str, id: Str) -> Bool {
  db.proposals.row(id)?.rider_id == user_id and not is_owner(db, user_id, id)
}

pub spec fn is_owner(db: State, user_id: Str, id: Str) -> Bool {
  db.proposals.row(id) is some(saved) and db.horses.row(saved.horse_id)?.owner_id == user_id
}

pub spec fn is_side(db: State, user_id: Str, id: Str) -> Bool {
  is_owner(db, user_id, id) or is_rider(db, user_id, id)
}

// Whether the user may learn anything of a horse's week, limit or present price.
pub spec fn may_see(db: State, user_id: Str, horse_id: Str) -> Bool {
  db.horses.row(horse_id) is some(saved)
    and (saved.is_listed
      or saved.owner_id == user_id
      or is_riding_or_waiting(db, user_id, horse_id))
}

pub spec fn is_riding_or_waiting(db: State, user_id: Str, horse_id: Str) -> Bool {
  any id: Text {
    db.proposals.row(id) is some(saved)
      and saved.rider_id == user_id
      and saved.horse_id == horse_id
      and saved.status is :waiting | :accepted
  }
}

pub spec fn is_waiting_for(db: State, user_id: Str, horse_id: Str) -> Bool {
  any id: Text {
    db.proposals.row(id) is some(saved)
      and saved.rider_id == user_id
      and saved.horse_id == horse_id
      and saved.status is :waiting
  }
}

pub spec fn ride_on(db: State, horse_id: Str, date: Date) -> Booking? {
  (try db.diaries.row(horse_id)).on(date)
}

// What an arrangement's rider owes for a date once it's over, or none if it isn't charged.
pub spec fn owed(db: State, id: Text, date: Date) -> Price? {
  saved = try db.proposals.row(id)
  (horse, diary) = (try db.horses.row(saved.horse_id), try db.diaries.row(saved.horse_id))
  is_ridden = date >= diary.opened and diary.on(date)?.holder == :arrangement(id)
  is_on_hold = db.is_disabled_at_start_of(saved.rider_id, date)
    or db.is_disabled_at_start_of(horse.owner_id, date)
  if is_ridden and not is_on_hold { saved.price } else { none }
}
