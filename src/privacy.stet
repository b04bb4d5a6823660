// Proves that a proposal makes no difference to what an outsider is told. Nothing calls this code.
// `user` can have any role, so it covers staff too.
import server/backend { User }
import ./history
import ./horses
import ./proposals
import ./sides { is_riding_or_waiting, is_waiting_for }
import ./state { Proposal, State }

type Outcome<T, E> = replied(T) | refused(E)

fn outcome<T, E>(call: fn() -> T fails E) -> Outcome<T, E> {
  :replied(call() catch refusal { return :refused(refusal) })
}

fn is_outsider(db: State, user: User, proposal: Proposal) -> Bool {
  proposal.rider_id != user.id and db.horses.get(proposal.horse_id)?.owner_id != user.id
}

// Asking for someone else's proposal or conversation is just like asking for one that isn't there.
pub fn refusal_hides_the_proposal(edit db: State, user: User, id: Text) -> ProofOnly<Bool>
    fails nothing {
  claim result

  hidden = db.proposals.get(id) else return proof_only(true)
  if not is_outsider(db, user, hidden) { return proof_only(true) }
  before =
    (outcome(() => proposals.one(user, db, id)), outcome(() => history.entries(user, db, id)))
  db.proposals.remove(id)
  after = (outcome(() => proposals.one(user, db, id)), outcome(() => history.entries(user, db, id)))
  proof_only(identical(before, after))
}

// A horse looks the same with someone else's proposal as without it. The days that an accepted one
// has in the horse's week are public, so this leaves those in place.
pub fn horse_hides_the_proposal(
  edit db: State,
  user: User,
  horse_id: Text,
  id: Text,
) -> ProofOnly<Bool> fails nothing {
  claim result

  hidden = db.proposals.get(id) else return proof_only(true)
  if not is_outsider(db, user, hidden) { return proof_only(true) }
  before = outcome(() => horses.one(user, db, horse_id))
  db.proposals.remove(id)
  prove is_riding_or_waiting(db, user.id, horse_id)
    == is_riding_or_waiting(old db, user.id, horse_id)
  prove is_waiting_for(db, user.id, horse_id) == is_waiting_for(old db, user.id, horse_id)
  after = outcome(() => horses.one(user, db, horse_id))
  proof_only(identical(before, after))
}
