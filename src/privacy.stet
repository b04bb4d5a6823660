// Proves that a proposal, or a horse that's off the board, makes no difference to what an outsider
// is told. Nothing calls this code. `user` can have any role, so it covers staff too.
import server/backend { User }
import ../share/profile { Profile }
import ./access
import ./diary { Diary }
import ./history
import ./horses
import ./proposals
import ./sides { is_riding_or_waiting, is_waiting_for, may_see }
import ./state { Horse, Proposal, State }

type Outcome<T, E> = replied(T) | refused(E)

fn outcome<T, E>(call: fn() -> T fails E) -> Outcome<T, E> {
  :replied(call() catch refusal { return :refused(refusal) })
}

fn is_outsider(db: State, user: User, proposal: Proposal) -> Bool {
  proposal.rider_id != user.id and db.horses.get(proposal.horse_id)?.owner_id != user.id
}

// Asking for someone else's proposal or conversation is just like asking for one that isn't there.
pub fn refusal_hides_the_proposal(edit db: State, user: User, id: Text) -> ProofOnly<Bool>
    fails nothing {
  claim result

  hidden = db.proposals.get(id) else return proof_only(true)
  if not is_outsider(db, user, hidden) { return proof_only(true) }
  before =
    (outcome(() => proposals.one(user, db, id)), outcome(() => history.entries(user, db, id)))
  db.proposals.remove(id)
  after = (outcome(() => proposals.one(user, db, id)), outcome(() => history.entries(user, db, id)))
  proof_only(identical(before, after))
}

// A horse looks the same with someone else's proposal as without it. The days that an accepted one
// has in the horse's week are public, so this leaves those in place.
pub fn horse_hides_the_proposal(
  edit db: State,
  user: User,
  horse_id: Text,
  id: Text,
) -> ProofOnly<Bool> fails nothing {
  claim result

  hidden = db.proposals.get(id) else return proof_only(true)
  if not is_outsider(db, user, hidden) { return proof_only(true) }
  before = outcome(() => horses.one(user, db, horse_id))
  db.proposals.remove(id)
  prove is_riding_or_waiting(db, user.id, horse_id)
    == is_riding_or_waiting(old db, user.id, horse_id)
  prove is_waiting_for(db, user.id, horse_id) == is_waiting_for(old db, user.id, horse_id)
  after = outcome(() => horses.one(user, db, horse_id))
  proof_only(identical(before, after))
}

// Whether this horse is off the board, and the user has no part in it now.
fn is_hidden_from(db: State, user: User, horse_id: Str) -> Bool {
  claim result == (db.horses.has(horse_id) and not may_see(db, user.id, horse_id))

  db.horses.has(horse_id) and access.find_horse(db, user, horse_id) is none
}

// Takes all but a horse's name, drawing and owner from `other`, and keeps it off the board.
fn change_in_secret(edit db: State, horse_id: Str, other: Horse, diary: Diary) {
  db.diaries.put(horse_id, diary)
  _ = db.horses.update(horse_id, horse => {
    Profile { name, coat, marking, .. } = copy horse.profile
    horse.profile = Profile { ..other.profile, name, coat, marking }
    horse.price = other.price
    horse.week = other.week
  })
}

// A past rider's proposal is the same whatever a hidden horse's week, diary, limit, price and
// description are.
pub fn proposal_hides_the_horse(
  edit db: State,
  user: User,
  id: Text,
  other: Horse,
  diary: Diary,
) -> ProofOnly<Bool> fails nothing {
  claim result

  horse_id = db.proposals.get(id)?.horse_id else return proof_only(true)
  if not is_hidden_from(db, user, horse_id) { return proof_only(true) }
  before = outcome(() => proposals.one(user, db, id))
  change_in_secret(edit db, horse_id, other, diary)
  prove is_riding_or_waiting(db, user.id, horse_id)
    == is_riding_or_waiting(old db, user.id, horse_id)
  after = outcome(() => proposals.one(user, db, id))
  proof_only(identical(before, after))
}

// Asking for a hidden horse is just like asking for one that isn't there.
pub fn refusal_hides_the_horse(edit db: State, user: User, horse_id: Text) -> ProofOnly<Bool>
    fails nothing {
  claim result

  if not is_hidden_from(db, user, horse_id) { return proof_only(true) }
  before = outcome(() => horses.one(user, db, horse_id))
  db.horses.remove(horse_id)
  after = outcome(() => horses.one(user, db, horse_id))
  proof_only(identical(before, after))
}
