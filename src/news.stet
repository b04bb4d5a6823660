// Tells each side of a proposal when the other has done something.
import server/backend { Tx, User }
import ./access
import ./state { State }

// `entry_id` is the entry in the conversation that has just been added.
pub fn tell_other_side(edit db: State, edit tx: Tx, proposal_id: Str, entry_id: Str) {
  proposal = db.proposals.get(proposal_id) else panic("a proposal is saved before its entries")
  owner_id = db.horse_of(proposal).owner_id
  reader_id = if tx.user_id == owner_id { proposal.rider_id } else { owner_id }
  db.unread.put((reader_id, proposal_id), entry_id)
}

// How many of the user's proposals have something that they haven't seen.
export query count(user: User, db: State) -> Int { access.unread_count(db, user) }

// The page says which entry it showed last, so that a newer one isn't marked too.
export mutation mark_read(user: User, edit db: State, proposal_id: Text, entry_id: Text) {
  _ = access.proposal(db, user, proposal_id)
  if access.last_unread(db, user, proposal_id) == entry_id {
    db.unread.remove((user.id, proposal_id))
  }
}
