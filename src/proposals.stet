// Proposing days, and what becomes of a proposal. One that has been accepted is an arrangement.
import calls { Seen }
import server/backend { Tx, User }
import ../share/clashes { Clash }
import ../share/dates { Date }
import ../share/money { Price }
import ../share/rides { Rides }
import ../share/workload { is_safe_to_add }
import ./access
import ./access { Action }
import ./account
import ./allowance { has_allowance }
import ./calendar
import ./diaries
import ./first_ride { Start, start_of }
import ./history
import ./horses
import ./horses { Horse, Nameplate }
import ./sides { is_owner, is_rider, is_side, is_waiting_for, may_see }
import ./state { Event, Message, State, Status }

// All that a decision depends on. The page sends back the terms that it showed, and the decision is
// refused if they've changed since.
pub data Terms { id: Text, rides: Rides, price: Price, status: Status, suggestion: Rides? }

// A proposal, as one of its two sides sees it.
pub data Proposal {
  terms: Terms,
  horse: Nameplate,
  details: Horse?,       // none if the user can no longer open the horse
  clashes: List<Clash>,  // why the diary has no room for it, if it's waiting
  starts: Start?,        // none if its rides have started, or it's on hold or closed
  rider: Text,
  changed_at: Moment,
  has_news: Bool,
  other_has_left: Bool,  // whether they're disabled now, unless it's closed
  allowed: List<Action>,
}

fn terms_of(id: Str, saved: state.Proposal) -> Terms {
  Terms {
    id,
    rides: saved.rides,
    price: saved.price,
    status: saved.status,
    suggestion: saved.suggestion,
  }
}

fn shown(db: State, user: User, id: Str, saved: state.Proposal) -> Proposal {
  claim result.terms == terms_of(id, saved)
  claim (result.details is not none) == may_see(db, user.id, saved.horse_id)

  (horse_id, clashes) = (saved.horse_id, clashes_of(db, id, saved))
  Proposal {
    terms: terms_of(id, saved),
    horse: horses.nameplate(db, user, horse_id, db.horse_of(saved)),
    details: access.find_horse(db, user, horse_id).map(it => horses.shown(db, user, horse_id, it)),
    starts: start_of(db, id, saved, clashes),
    clashes,
    rider: account.name_of(db, saved.rider_id),
    changed_at: saved.changed_at,
    has_news: access.last_unread(db, user, id) is not none,
    other_has_left: saved.status.is_open() and db.disabled.has(db.other_side(saved, user.id)),
    allowed: access.allowed(db, user, saved),
  }
}

fn clashes_of(db: State, id: Str, saved: state.Proposal) -> List<Clash> {
  if saved.status is not :waiting { return [] }
  diaries.clashes_with(db, saved.horse_id, db.horse_of(saved).week, :arrangement(id), saved.rides)
}

// The proposals that the user has made or been sent, with the latest to change first.
export query mine(user: User, db: State) -> List<Proposal> {
  claim succeeds and every item in result {
    is_side(db, user.id, item.terms.id)
      and is_current(db, item.terms)
      and has_due_details(db, user.id, item)
      and says_who_left(db, user.id, item)
  }

  var all = List<Proposal>()
  for id, saved in access.proposals(db, user) { all.push(shown(db, user, id, saved)) }
  all.sorted_by(proposal => proposal.changed_at).reversed()
}

export query one(user: User, db: State, id: Text) -> Proposal {
  claim succeeds == is_side(db, user.id, id)
  claim if succeeds { result.terms.id == id and is_current(db, result.terms) }
  claim if succeeds {
    has_due_details(db, user.id, result) and says_who_left(db, user.id, result)
  }

  shown(db, user, id, access.proposal(db, user, id))
}

// The rides needn't fit, since the owner may want to make room for them.
export mutation propose(
  user: User,
  edit db: State,
  edit tx: Tx,
  horse_id: Text,
  price: Seen<Price>,
  rides: Rides,
  note: Message = "",
) -> Text {
  claim succeeds
    == (not rides.is_empty()
      and may_propose(old db, user.id, horse_id, price.value)
      and has_allowance(old db, old tx, if note.is_blank() { 1 } else { 2 }))
  claim if succeeds {
    is_current(db, Terms {
      id: result,
      rides,
      price: price.value,
      status: :waiting,
      suggestion: none,
    }) and db.proposals.row(result)?.horse_id == horse_id
  }

  horse = access.horse_to_propose_on(db, user, horse_id)
  price.check_unchanged(
    horse.price,
    message: "The price has just changed. Check it, and try again.",
  )
  check_not_empty(rides)
  id = tx.new_id()
  db.proposals.insert(id, state.Proposal {
    horse_id,
    rider_id: user.id,
    rides,
    price: horse.price,
    changed_at: tx.now,
  })

  history.record(edit db, edit tx, id, :proposed(rides))
  if not note.is_blank() { history.record(edit db, edit tx, id, :said(note)) }
  id
}

export mutation revise(user: User, edit db: State, edit tx: Tx, seen: Seen<Terms>, rides: Rides) {
  claim succeeds
    == (is_at(old db, seen.value, :waiting)
      and is_rider(old db, user.id, seen.value.id)
      and not rides.is_empty()
      and (rides == seen.value.rides or has_allowance(old db, old tx, 1)))
  claim if succeeds { db.proposals.row(seen.value.id)?.rides == rides }

  proposal = decide_on(db, user, seen, :revise)
  check_not_empty(rides)
  if rides == proposal.rides { return }
  save(
    edit db,
    edit tx,
    seen.value.id,
    state.Proposal { ..proposal, rides, suggestion: none },
    :revised(rides),
  )
}

// An owner can't change what the rider asked for, but can offer days for the rider to take.
export mutation suggest(user: User, edit db: State, edit tx: Tx, seen: Seen<Terms>, rides: Rides) {
  claim succeeds
    == (is_at(old db, seen.value, :waiting)
      and is_owner(old db, user.id, seen.value.id)
      and not rides.is_empty()
      and rides != seen.value.rides
      and has_room(old db, seen.value.id, rides)
      and (rides == seen.value.suggestion or has_allowance(old db, old tx, 1)))
  claim if succeeds { is_current(db, Terms { ..seen.value, suggestion: rides }) }

  proposal = decide_on(db, user, seen, :suggest)
  check_not_empty(rides)
  if db.horse_of(proposal).week.workload().problems(rides).first() is some(problem) {
    fail calls.invalid("Suggest days that fit. {problem.sentence()}")
  }

  if rides == proposal.rides {
    fail calls.invalid("Those are the rides that were proposed.")
  }

  if rides == proposal.suggestion { return }
  save(
    edit db,
    edit tx,
    seen.value.id,
    state.Proposal { ..proposal, suggestion: rides },
    :suggested(rides),
  )
}

// The screen may have shown that the rides fit, but it's the saved week that decides.
export mutation accept(user: User, edit db: State, edit tx: Tx, seen: Seen<Terms>) {
  spec rider_id = (old db).proposals.row(seen.value.id)?.rider_id else ""
  claim succeeds
    == (is_at(old db, seen.value, :waiting)
      and is_owner(old db, user.id, seen.value.id)
      and has_room(old db, seen.value.id, seen.value.rides)
      and has_room_in_diary(old db, seen.value.id, db.today)
      and (old tx).members.get(rider_id)?.disabled != true)
  claim if succeeds { is_current(db, Terms { ..seen.value, status: :accepted }) }

  calendar.catch_up(edit db, tx)
  proposal = decide_on(db, user, seen, :accept)
  if tx.members.get(proposal.rider_id)?.disabled == true {
    fail calls.invalid("This rider has left the stable, so their proposal can't be accepted.")
  }

  var horse = db.horse_of(proposal)
  horse.week.book(:arrangement(seen.value.id), proposal.rides) catch refusal {
    fail calls.invalid("That doesn't fit {horse.profile.name}'s week now. {refusal.reasons()}")
  }

  var diary = db.diary_of(proposal.horse_id)
  diary.replan(horse.week, db.today) catch refusal {
    fail calls.invalid("That doesn't fit {horse.profile.name}'s diary. {refusal.reasons()}")
  }

  db.diaries.put(proposal.horse_id, diary)
  db.horses.put(proposal.horse_id, horse)
  save(edit db, edit tx, seen.value.id, state.Proposal { ..proposal, status: :accepted }, :accepted)
}

export mutation decline(user: User, edit db: State, edit tx: Tx, seen: Seen<Terms>) {
  claim succeeds
    == (is_at(old db, seen.value, :waiting) and is_owner(old db, user.id, seen.value.id))
  claim if succeeds { is_current(db, Terms { ..seen.value, status: :declined }) }

  proposal = decide_on(db, user, seen, :decline)
  save(edit db, edit tx, seen.value.id, state.Proposal { ..proposal, status: :declined }, :declined)
}

export mutation withdraw(user: User, edit db: State, edit tx: Tx, seen: Seen<Terms>) {
  claim succeeds
    == (is_at(old db, seen.value, :waiting) and is_rider(old db, user.id, seen.value.id))
  claim if succeeds { is_current(db, Terms { ..seen.value, status: :withdrawn }) }

  proposal = decide_on(db, user, seen, :withdraw)
  save(
    edit db,
    edit tx,
    seen.value.id,
    state.Proposal { ..proposal, status: :withdrawn },
    :withdrew,
  )
}

export mutation end(user: User, edit db: State, edit tx: Tx, seen: Seen<Terms>) {
  claim succeeds
    == (is_at(old db, seen.value, :accepted) and is_side(old db, user.id, seen.value.id))
  claim if succeeds { is_current(db, Terms { ..seen.value, status: :ended }) }

  calendar.catch_up(edit db, tx)
  proposal = decide_on(db, user, seen, :end)
  var horse = db.horse_of(proposal), diary = db.diary_of(proposal.horse_id)
  horse.week.release(:arrangement(seen.value.id))
  diary.release(:arrangement(seen.value.id), db.today)
  _ = db.requests.remove_range(:under(seen.value.id))
  db.diaries.put(proposal.horse_id, diary)
  db.horses.put(proposal.horse_id, horse)
  save(edit db, edit tx, seen.value.id, state.Proposal { ..proposal, status: :ended }, :ended)
}

// Returns the saved proposal, if the user may do this to it, and it's still as they saw it.
fn decide_on(db: State, user: User, seen: Seen<Terms>, action: Action) -> state.Proposal {
  saved = access.proposal_to(db, user, seen.value.id, action)
  seen.check_unchanged(terms_of(seen.value.id, saved))
  saved
}

fn save(edit db: State, edit tx: Tx, id: Str, proposal: state.Proposal, event: Event) {
  db.proposals.put(id, state.Proposal { ..proposal, changed_at: tx.now })
  history.record(edit db, edit tx, id, event)
}

fn check_not_empty(rides: Rides) {
  if rides.is_empty() { fail calls.invalid("Choose at least one day.") }
}

// ## What the claims mean
// These read the rows for themselves, so that a slip in access.stet or in `terms_of` can't change
// what's proved.

// Whether these are the proposal's saved terms.
pub spec fn is_current(db: State, terms: Terms) -> Bool {
  db.proposals.row(terms.id) is some(saved)
    and saved.rides == terms.rides
    and saved.price == terms.price
    and saved.status == terms.status
    and saved.suggestion == terms.suggestion
}

// Whether a proposal comes with its horse's details just if the user may see those.
pub spec fn has_due_details(db: State, user_id: Str, sent: Proposal) -> Bool {
  db.proposals.row(sent.terms.id) is some(saved)
    and (sent.details is not none) == may_see(db, user_id, saved.horse_id)
}

// Whether it says that the other side has left just if they're disabled, and it isn't closed.
pub spec fn says_who_left(db: State, user_id: Str, sent: Proposal) -> Bool {
  saved = db.proposals.row(sent.terms.id) else return false
  horse = db.horses.row(saved.horse_id) else return false
  other_id = if horse.owner_id == user_id { saved.rider_id } else { horse.owner_id }
  sent.other_has_left == (saved.status is :waiting | :accepted and db.disabled.has(other_id))
}

pub spec fn is_at(db: State, terms: Terms, status: Status) -> Bool {
  is_current(db, terms) and terms.status == status
}

pub spec fn has_room(db: State, id: Str, rides: Rides) -> Bool {
  db.proposals.row(id) is some(saved)
    and db.horses.row(saved.horse_id) is some(horse)
    and is_safe_to_add(horse.week.workload(), rides)
}

// Whether the diary could take the regular week with this proposal's rides in it.
pub spec fn has_room_in_diary(db: State, id: Text, today: Date) -> Bool {
  saved = db.proposals.row(id) else return false
  horse = db.horses.row(saved.horse_id) else return false
  diary = db.diaries.row(saved.horse_id) else return false
  diary.clashes_with_week(horse.week.with_rides(:arrangement(id), saved.rides), today).is_empty()
}

pub spec fn may_propose(db: State, user_id: Str, horse_id: Str, price: Price) -> Bool {
  horse = db.horses.row(horse_id) else return false
  horse.is_listed
    and horse.owner_id != user_id
    and horse.price == price
    and not is_waiting_for(db, user_id, horse_id)
}
