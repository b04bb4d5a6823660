// Who has a part in which proposals, for claims. These read the rows for themselves, so that a
// slip in access.stet can't change what's proved.
import ./state { State }

// Nobody is both sides, since `State.rules` doesn't let an owner propose days on their own horse.
pub spec fn is_rider(db: State, user_id: Str, id: Str) -> Bool {
  db.proposals.row(id)?.rider_id == user_id and not is_owner(db, user_id, id)
}

pub spec fn is_owner(db: State, user_id: Str, id: Str) -> Bool {
  db.proposals.row(id) is some(saved) and db.horses.row(saved.horse_id)?.owner_id == user_id
}

pub spec fn is_side(db: State, user_id: Str, id: Str) -> Bool {
  is_owner(db, user_id, id) or is_rider(db, user_id, id)
}

// Whether the user may learn anything of a horse's week, limit or present price.
pub spec fn may_see(db: State, user_id: Str, horse_id: Str) -> Bool {
  db.horses.row(horse_id) is some(saved)
    and (saved.is_listed
      or saved.owner_id == user_id
      or is_riding_or_waiting(db, user_id, horse_id))
}

pub spec fn is_riding_or_waiting(db: State, user_id: Str, horse_id: Str) -> Bool {
  any id: Text {
    db.proposals.row(id) is some(saved)
      and saved.rider_id == user_id
      and saved.horse_id == horse_id
      and saved.status is :waiting | :accepted
  }
}

pub spec fn is_waiting_for(db: State, user_id: Str, horse_id: Str) -> Bool {
  any id: Text {
    db.proposals.row(id) is some(saved)
      and saved.rider_id == user_id
      and saved.horse_id == horse_id
      and saved.status is :waiting
  }
}
