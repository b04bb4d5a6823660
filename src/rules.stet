// The tests that state_rules.stet makes of each row that a change touches. `was` is none for a row
// that's added, and `now` is none for one that's removed. The mutations don't use these, but make
// their own checks, so that a slip in either is caught by the other.
import ../share/dates { Date, DatedRide }
import ../share/rides { Day, Effort, Rides }
import ./naming
import ./state { Event, Horse, Proposal, State, UserName }
import ./week { Booking }

pub fn takes_free_name(db: State, was: UserName?, now: UserName?) -> Bool {
  name = now else return true
  if was is some(earlier) and naming.key(earlier) == naming.key(name) { return true }
  not naming.is_reserved(name) and db.names.count_by(it => it.key, naming.key(name)) <= 1
}

// Someone whose invitation is deleted has no name, and never had a ride.
pub fn spells_follow(db: State, member_id: Str) -> Bool {
  db.is_disabled_at_start_of(member_id, db.today + 1) == db.disabled.has(member_id)
    or not db.names.has(member_id)
}

pub fn stays_safe(was: Horse?, now: Horse?) -> Bool {
  // A proof starts from any rows at all, so this lets off a week that was unsafe already. None can
  // be, since every horse is tested when it's new.
  now?.week.is_safe() != false or was?.week.is_safe() == false
}

// A rider who ends an arrangement changes the horse's row too, but none of what its owner entered.
pub fn may_change_horse(user_id: Str, is_staff: Bool, was: Horse?, now: Horse?) -> Bool {
  horse = now else return false
  earlier = was else return horse.owner_id == user_id
  if horse.owner_id != earlier.owner_id { return false }
  if horse.owner_id == user_id { return true }
  is_taken_down = is_staff and not horse.is_listed
  has_same_listing(earlier, horse) and (horse.is_listed == earlier.is_listed or is_taken_down)
}

fn has_same_listing(a: Horse, b: Horse) -> Bool {
  a.profile == b.profile
    and a.price == b.price
    and a.week.limit == b.week.limit
    and a.week.rides_of(:owner) == b.week.rides_of(:owner)
}

// This lets off a horse that an older release saved, until it's given a diary.
pub fn diary_follows(before: State, after: State, id: Str) -> Bool {
  is_opened = after.diaries.has(id) and not before.diaries.has(id)
  has_same_week(after, id) or not (has_same_week(before, id) or is_opened)
}

fn has_same_week(db: State, id: Str) -> Bool {
  db.horses.get(id)?.week == db.diaries.read(id, diary => copy diary.regular)
}

// A date that's over keeps its ride. Only the owner opens a date of rest, from tomorrow on, and it
// only gets a ride that the rest hid. Anyone else can only drop a ride of their own, from tomorrow
// on.
pub spec fn may_change_date(
  before: State,
  after: State,
  user_id: Str,
  id: Text,
  date: Date,
) -> Bool {
  was = before.diaries.row(id) else return true
  now = after.diaries.row(id) else return false
  is_owner = before.horses.row(id)?.owner_id == user_id
  if was.is_resting(date) and not now.is_resting(date) {
    return is_owner and date > after.today and was.may_bring_back(date, now.on(date))
  }

  if date >= after.today and is_owner { return true }
  is_own = was.on(date)?.holder is some(:arrangement(proposal_id))
    and before.proposals.row(proposal_id)?.rider_id == user_id
  now.is_resting(date) == was.is_resting(date)
    and (now.on(date) == was.on(date) or (now.on(date) is none and is_own and date > after.today))
}

pub fn has_few_horses(db: State, was: Horse?, now: Horse?) -> Bool {
  (none, some(horse)) = (was, now) else return true
  db.horses.count_by(it => it.owner, horse.owner_id) <= 200
}

pub fn may_take_step(db: State, user_id: Str, was: Proposal?, now: Proposal?) -> Bool {
  proposal = now else return false
  horse = db.horses.get(proposal.horse_id) else return false
  (is_owner, is_rider) = (horse.owner_id == user_id, proposal.rider_id == user_id)
  match (was?.status, proposal.status) {
    (none, :waiting) => is_rider and not is_owner and proposal.price == horse.price
    (some(:waiting), :accepted | :declined) => is_owner
    (some(:waiting), :withdrawn) => is_rider
    (some(:accepted), :ended) => is_owner or is_rider
    (earlier, status) => earlier == status and (is_owner or is_rider)
  }
}

pub fn keeps_terms(user_id: Str, was: Proposal?, now: Proposal?) -> Bool {
  (some(earlier), some(proposal)) = (was, now) else return true
  proposal.horse_id == earlier.horse_id
    and proposal.rider_id == earlier.rider_id
    and proposal.price == earlier.price
    and (proposal.rides == earlier.rides
      or (proposal.status is :waiting and proposal.rider_id == user_id))
}

pub fn starts_on_the_board(db: State, was: Proposal?, now: Proposal?) -> Bool {
  (none, some(proposal)) = (was, now) else return true
  db.horses.get(proposal.horse_id)?.is_listed == true
}

pub fn may_suggest(db: State, user_id: Str, was: Proposal?, now: Proposal?) -> Bool {
  proposal = now else return true
  suggestion = proposal.suggestion else return true
  if was is some(earlier) and earlier.suggestion == suggestion { return true }
  horse = db.horses.get(proposal.horse_id) else return false
  horse.owner_id == user_id
    and proposal.status is :waiting
    and horse.week.workload().fits(suggestion)
}

// Only a proposal that begins to wait can be a second one, since its rider and horse never change.
pub fn waits_alone(db: State, id: Str, was: Proposal?, now: Proposal?) -> Bool {
  proposal = now else return true
  if proposal.status is not :waiting or was?.status == :waiting { return true }
  waiting = db.proposals.all_with_key(it => it.waiting, (proposal.rider_id, proposal.horse_id))
  waiting.to_map().all((other_id, _) => other_id == id)
}

pub fn may_change_request(db: State, user_id: Str, id: Str, was: Effort?, now: Effort?) -> Bool {
  if now is none { return is_side(db, user_id, id) }
  was is none
    and db.proposals.get(id) is some(proposal)
    and proposal.rider_id == user_id
    and proposal.status is :accepted
}

pub fn is_side(db: State, user_id: Str, proposal_id: Str) -> Bool {
  proposal = db.proposals.get(proposal_id) else return false
  proposal.rider_id == user_id or db.horses.get(proposal.horse_id)?.owner_id == user_id
}

// Whether a conversation's new entry describes what has just happened to its proposal.
pub fn took_place(event: Event, before: State, after: State, user_id: Str, id: Str) -> Bool {
  was = before.proposals.get(id)
  proposal = after.proposals.get(id) else return false
  is_owner = after.horses.get(proposal.horse_id)?.owner_id == user_id
  new_status = if was?.status == proposal.status { none } else { some(proposal.status) }
  match event {
    :proposed(rides) => was is none and proposal.rides == rides
    :revised(rides) => was is some(earlier) and earlier.rides != rides and proposal.rides == rides
    :suggested(rides) => was?.suggestion != rides and proposal.suggestion == rides
    :accepted => new_status == :accepted
    :declined => new_status == :declined
    :withdrew => new_status == :withdrawn
    :ended => new_status == :ended
    :said(_) => true
    :called_off(ride) => has_ride(before, id, ride) and not has_ride(after, id, ride)
    :rested(lost) => not lost.is_empty()
      and lost.all(ride => has_ride(before, id, ride) and not has_ride(after, id, ride))
    :cut_rest_short(back) => is_owner
      and not back.is_empty()
      and back.all(ride => not has_ride(before, id, ride) and has_ride(after, id, ride))
    :requested(ride) => not has_request(before, id, ride) and has_request(after, id, ride)
    :accepted_request(ride) =>
      is_owner and is_closed(before, after, id, ride) and has_ride(after, id, ride)
    :declined_request(ride) => is_owner and is_closed(before, after, id, ride)
    :withdrew_request(ride) => not is_owner and is_closed(before, after, id, ride)
  }
}

fn has_request(db: State, id: Str, ride: DatedRide) -> Bool {
  db.requests.get((id, ride.date)) == ride.effort
}

fn is_closed(before: State, after: State, id: Str, ride: DatedRide) -> Bool {
  has_request(before, id, ride) and not has_request(after, id, ride)
}

// Whether its horse's diary has this ride under the arrangement.
fn has_ride(db: State, id: Str, ride: DatedRide) -> Bool {
  horse_id = db.proposals.get(id)?.horse_id else return false
  booking = Booking { holder: :arrangement(id), effort: ride.effort }
  db.diaries.read(horse_id, diary => diary.on(ride.date) == booking) == true
}

pub fn is_never_limited(event: Event) -> Bool {
  event is :accepted | :declined | :withdrew | :ended | :called_off(_) | :rested(_)
    or event is :accepted_request(_) | :declined_request(_) | :withdrew_request(_)
}

pub fn week_follows(db: State, id: Str, was: Proposal?, now: Proposal?) -> Bool {
  agreed_rides(was) == agreed_rides(now)
    or (now is some(proposal) and is_in_step(db, proposal.horse_id, id))
}

pub fn arrangements_follow(db: State, horse_id: Str, was: Horse?, now: Horse?) -> Bool {
  Day.all.all(day => {
    (earlier, booking) = (was?.week.on(day), now?.week.on(day))
    earlier == booking
      or (is_accounted_for(db, horse_id, earlier) and is_accounted_for(db, horse_id, booking))
  })
}

pub fn are_all_valid(db: State) -> Bool {
  claim result == db.is_valid()

  db.horses.all().to_map().all((id, horse) => is_valid_horse(db, id, horse))
    and db.proposals.all().to_map().all((id, proposal) => is_in_step(db, proposal.horse_id, id))
}

fn is_valid_horse(db: State, id: Str, horse: Horse) -> Bool {
  horse.week.is_safe() and horse.week.days.all(booking => is_accounted_for(db, id, booking))
}

fn is_accounted_for(db: State, horse_id: Str, booking: Booking?) -> Bool {
  if booking?.holder is some(:arrangement(id)) { is_in_step(db, horse_id, id) } else { true }
}

// Whether the horse's week holds just the rides that are agreed under this proposal.
fn is_in_step(db: State, horse_id: Str, proposal_id: Str) -> Bool {
  horse = db.horses.get(horse_id) else return false
  proposal = db.proposals.get(proposal_id)
  proposal?.horse_id == horse_id
    and horse.week.rides_of(:arrangement(proposal_id)) == agreed_rides(proposal)
}

fn agreed_rides(proposal: Proposal?) -> Rides {
  if proposal is some(agreed) and agreed.status is :accepted { agreed.rides } else { Rides {} }
}
