// Who may see and do what. Queries and mutations get their rows from these functions, and don't
// test the user themselves.
import calls
import server/backend { User }
import server/private_rows
import ../share/dates { Date }
import ./sides { is_riding_or_waiting, is_side, is_waiting_for }
import ./state { Entry, Horse, Proposal, State, Status }
import ./week { Holder }

// ## Horses

pub fn owns(user: User, saved: Horse) -> Bool { saved.owner_id == user.id }

// The horses on the user's board, by id. Their own are there even when they're hidden from others.
pub fn horses(db: State, user: User) -> Map<Text, Horse> {
  claim every id, saved in result {
    db.horses.row(id) == saved and (saved.is_listed or saved.owner_id == user.id)
  }

  var found = db.horses.all_with_key(it => it.is_listed, true).to_map()
  for row in db.horses.all_with_key(it => it.owner, user.id) { found[row.key()] = row.value() }
  found
}

// Off the board, a horse is only for its owner, and riders who are waiting or have an arrangement.
pub fn find_horse(db: State, user: User, id: Str) -> Horse? {
  saved = try db.horses.get(id)
  if saved.is_listed or owns(user, saved) or has_one_open(db, user, id) { saved } else { none }
}

pub fn horse(db: State, user: User, id: Str) -> Horse {
  find_horse(db, user, id) else fail calls.not_found("That horse isn't on the board.")
}

pub fn own_horses(db: State, user: User) -> Map<Text, Horse> {
  db.horses.all_with_key(it => it.owner, user.id).to_map()
}

pub fn own_horse(db: State, user: User, id: Str) -> Horse {
  saved = horse(db, user, id)
  if not owns(user, saved) { fail calls.forbidden("Only its owner can change a horse.") }
  saved
}

// Says why the user can't propose days on this horse, or none if they can.
pub fn proposing_refusal(db: State, user: User, id: Str, saved: Horse) -> Text? {
  claim (result is none)
    == (saved.owner_id != user.id and saved.is_listed and not is_waiting_for(db, user.id, id))

  name = saved.profile.name
  if owns(user, saved) { return "{name} is yours, so edit your own rides instead." }
  if not saved.is_listed { return "{name} isn't taking new proposals." }
  if has_one_waiting(db, user, id) {
    "You already have a proposal waiting for {name}."
  } else {
    none
  }
}

pub fn horse_to_propose_on(db: State, user: User, id: Str) -> Horse {
  saved = horse(db, user, id)
  if proposing_refusal(db, user, id, saved) is some(reason) { fail calls.forbidden(reason) }
  saved
}

// ## Proposals

pub type Side = owner | rider

pub type Action =
  | accept
  | decline
  | suggest
  | revise
  | withdraw
  | end
  | request_extra
  | answer_request

// Says why one side can't do something, or none if it can. The first row that matches wins.
table refusal(action: Action, side: Side, status: Status) -> Str? {
  :accept or :decline or :suggest           | :rider | _          => "Only the horse's owner can answer a proposal."
  :revise or :withdraw                      | :owner | _          => "Only the rider can change or withdraw their proposal."
  :request_extra                            | :owner | _          => "Only the rider can make or withdraw a request."
  :answer_request                           | :rider | _          => "Only the horse's owner can answer a request."
  _                                         | _      | :declined  => "This proposal has been declined."
  _                                         | _      | :withdrawn => "This proposal has been withdrawn."
  _                                         | _      | :ended     => "This arrangement has already ended."
  :end                                      | _      | :waiting   => "This proposal hasn't been accepted, so there's nothing to end."
  :request_extra or :answer_request         | _      | :waiting   => "This proposal hasn't been accepted, so it has no extra rides."
  :end or :request_extra or :answer_request | _      | :accepted  => none
  _                                         | _      | :accepted  => "This proposal has already been accepted."
  _                                         | _      | :waiting   => none
}

// Nobody is stuck in an arrangement.
claim every side: Side { refusal(:end, side, :accepted) is none }

pub fn side_of(db: State, user: User, saved: Proposal) -> Side? {
  if owns(user, db.horse_of(saved)) { return :owner }
  if saved.rider_id == user.id { :rider } else { none }
}

// The page offers just these.
pub fn allowed(db: State, user: User, saved: Proposal) -> List<Action> {
  side = side_of(db, user, saved) else return []
  Action.all.filter(action => refusal(action, side, saved.status) is none)
}

// Returns none unless the user is the proposal's rider, or its horse's owner.
pub fn find_proposal(db: State, user: User, id: Str) -> Proposal? {
  saved = try db.proposals.get(id)
  if side_of(db, user, saved) is none { none } else { saved }
}

pub fn proposal(db: State, user: User, id: Str) -> Proposal {
  find_proposal(db, user, id) else fail calls.not_found("You have no such proposal.")
}

pub fn proposal_to(db: State, user: User, id: Str, action: Action) -> Proposal {
  saved = proposal(db, user, id)
  side = side_of(db, user, saved) else panic("only its two sides can get a proposal")
  if refusal(action, side, saved.status) is some(reason) { fail calls.forbidden(reason) }
  saved
}

// The proposals that the user has made, and those for their horses, by id.
pub fn proposals(db: State, user: User) -> Map<Text, Proposal> { proposals_of(db, user.id) }

// Just those that the user has made.
pub fn own_proposals(db: State, user: User) -> Map<Text, Proposal> {
  db.proposals.all_with_key(it => it.rider, user.id).to_map()
}

// These are for mailing each one's other side, and not for showing to whoever is calling.
pub fn arrangements_of(db: State, member_id: Str) -> Map<Text, Proposal> {
  proposals_of(db, member_id).filter((_, saved) => saved.status is :accepted)
}

fn proposals_of(db: State, member_id: Str) -> Map<Text, Proposal> {
  claim every id, saved in result { db.proposals.row(id) == saved and is_side(db, member_id, id) }

  var found = db.proposals.all_with_key(it => it.rider, member_id).to_map()
  for horse_id in db.horses.all_with_key(it => it.owner, member_id).keys() {
    for row in db.proposals.all_with_key(it => it.horse, horse_id) {
      found[row.key()] = row.value()
    }
  }

  found
}

fn has_one_open(db: State, user: User, horse_id: Str) -> Bool {
  claim result == is_riding_or_waiting(db, user.id, horse_id)

  db.proposals.count_by(it => it.open, (user.id, horse_id)) > 0
}

fn has_one_waiting(db: State, user: User, horse_id: Str) -> Bool {
  claim result == is_waiting_for(db, user.id, horse_id)

  db.proposals.count_by(it => it.waiting, (user.id, horse_id)) > 0
}

// ## Real dates

// Says why the user can't call off this holder's ride, on a date from today on, or none if they
// can.
pub fn call_off_refusal(db: State, user: User, horse: Horse, holder: Holder, date: Date) -> Str? {
  if owns(user, horse) { return none }
  is_rider = holder is :arrangement(id) and db.proposals.get(id)?.rider_id == user.id
  if not is_rider { return "You can only call off your own rides." }
  if date > db.today { none } else { "Only the owner can call off a ride on its own day." }
}

// ## Conversations

// This is a query's only way into a conversation, as main.stet claims.
pub fn history_reader(db: State, user: User, proposal_id: Str) -> private_rows.Reader {
  claim if succeeds {
    result.owner == proposal_id
      and db.proposals.row(proposal_id) is some(saved)
      and (saved.rider_id == user.id or db.horses.row(saved.horse_id)?.owner_id == user.id)
  }

  _ = proposal(db, user, proposal_id)
  private_rows.read_as(proposal_id)
}

// A proposal's entries, by id.
pub fn history(db: State, user: User, proposal_id: Str) -> Map<Text, Entry> {
  reader = history_reader(db, user, proposal_id)
  var entries = Map<Text, Entry>()
  for row in db.history.all().under(proposal_id) {
    stored = row.value()
    entries[row.key().1] =
      stored.read(reader) else panic("an entry belongs to the proposal in its key")
  }

  entries
}

pub fn unread_count(db: State, user: User) -> Int { db.unread.count_under(user.id) }

pub fn last_unread(db: State, user: User, proposal_id: Str) -> Text? {
  db.unread.get((user.id, proposal_id))
}
