// What members see of a horse's diary.
import server/backend { User }
import server/rules
import ../share/clashes { Clash }
import ../share/dates
import ../share/dates { Date }
import ../share/rides { Effort, Rides }
import ../share/workload { Limit }
import ./access
import ./charges
import ./diary { Diary }
import ./horses
import ./sides { may_see, owed }
import ./state { State, database }
import ./week { Booking, Holder, Week }

// A ride, as one member may see it. Only its two sides are told which arrangement it's under.
pub data Ride { key date: Date, effort: Effort, rider: Text, arrangement: Text?, is_extra: Bool }

pub data DiaryDay {
  key date: Date,
  ride: Ride?,
  is_resting: Bool,
  may_call_off: Bool,
  may_cut_short: Bool,  // whether the user may pick it as the first day back
}

pub data DiaryWeek { key monday: Date, points: Int, limit: Int, days: List<DiaryDay> }

pub fn shown(
  db: State,
  user: User,
  horse: state.Horse,
  diary: Diary,
  date: Date,
  booking: Booking,
) -> Ride {
  claim result.date == date and result.effort == booking.effort
  claim if booking.holder is :arrangement(id) and not sides.is_side(db, user.id, id) {
    result.rider == "Sharer" and result.arrangement is none
  }

  is_side = booking.holder is :arrangement(id) and access.find_proposal(db, user, id) is not none
  Ride {
    date,
    effort: booking.effort,
    rider: horses.rider_label(db, user, horse, booking.holder),
    arrangement: if is_side { booking.holder.proposal_id() } else { none },
    is_extra: diary.extra_on(date) is not none,
  }
}

fn day_of(db: State, user: User, horse: state.Horse, diary: Diary, date: Date) -> DiaryDay {
  booking = diary.on(date)
  DiaryDay {
    date,
    ride: booking.map(it => shown(db, user, horse, diary, date, it)),
    is_resting: diary.is_resting(date),
    may_call_off: date >= db.today
      and booking is some(it)
      and access.call_off_refusal(db, user, horse, it.holder, date) is none,
    may_cut_short: date > db.today and diary.is_resting(date) and access.owns(user, horse),
  }
}

export query weeks(user: User, db: State, horse_id: Text) -> List<DiaryWeek> {
  claim succeeds == may_see(db, user.id, horse_id)

  (horse, diary) = (access.horse(db, user, horse_id), db.diary_of(horse_id))
  mondays = List.filled_by(dates.weeks_in_diary, week => dates.monday_of(db.today) + 7 * week)
  mondays.map(monday => DiaryWeek {
    monday,
    points: diary.points_in(monday / 7),
    limit: diary.limit_in(monday / 7),
    days: List.filled_by(7, day => day_of(db, user, horse, diary, monday + day)),
  })
}

// One of a member's own rides. It has nothing of the horse but its name, so a past rider may see
// it.
pub data OwnRide { date: Date, effort: Effort, horse_id: Text, horse: Text, is_extra: Bool }

// The user's own rides from this Monday on, to the end of next week or of the whole diary.
export query mine(user: User, db: State, is_whole: Bool) -> List<OwnRide> {
  // A rider is shown each ride in those weeks that he has been charged for, or is going to be.
  spec end = db.today / 7 * 7 + if is_whole { 91 } else { 14 }
  claim succeeds and every id: Text {
    if db.proposals.row(id) is some(saved)
        and saved.rider_id == user.id
        and saved.status is :accepted | :ended {
      has_charged_rides(db, id, saved.horse_id, end - 1, result)
    }
  }

  last = if is_whole { dates.last_in_diary(db.today) } else { dates.next_monday(db.today) + 6 }
  var rides = List<OwnRide>()
  for id, horse in access.own_horses(db, user) { rides += rides_of(db, id, horse, :owner, last) }
  proposals = access.own_proposals(db, user)
  for id, saved in proposals {
    invariant every done_id, done in proposals {
      if not _rest.has(done_id) and done.status is :accepted | :ended {
        has_charged_rides(db, done_id, done.horse_id, last, rides)
      }
    }

    if saved.status is :accepted | :ended { rides += rides_under(db, id, saved, last) }
  }

  rides
}

// While the owner is disabled, an arrangement only shows the rides that are charged all the same.
fn rides_under(db: State, id: Text, saved: state.Proposal, last: Date) -> List<OwnRide> {
  claim if db.proposals.row(id) == saved { has_charged_rides(db, id, saved.horse_id, last, result) }

  horse = db.horse_of(saved)
  rides = rides_of(db, saved.horse_id, horse, :arrangement(id), last)
  is_owner_disabled = saved.status is :accepted and db.disabled.has(horse.owner_id)
  rides.filter(ride => not is_owner_disabled or charges.is_charged(db, id, saved, ride.date))
}

fn rides_of(
  db: State,
  horse_id: Str,
  horse: state.Horse,
  holder: Holder,
  last: Date,
) -> List<OwnRide> {
  db.read_diary(horse_id, diary => {
    diary.dates_of(holder, dates.monday_of(db.today), last).map(date => OwnRide {
      date,
      effort: diary.on(date)?.effort else panic("that date has a ride"),
      horse_id,
      horse: horse.profile.name,
      is_extra: diary.extra_on(date) is not none,
    })
  })
}

// Whether these have all of an arrangement's rides that are owed for, from this Monday to `last`.
spec fn has_charged_rides(
  db: State,
  id: Text,
  horse_id: Text,
  last: Int,
  rides: [OwnRide],
) -> Bool {
  every date: Date {
    if db.today / 7 * 7 <= date <= last and owed(db, id, date) is not none {
      any ride in rides { ride.date == date and ride.horse_id == horse_id }
    }
  }
}

// Why the diary couldn't take these regular rides. If they don't even fit the regular week, the
// page says that instead.
pub fn clashes_with(
  db: State,
  horse_id: Str,
  regular: Week,
  holder: Holder,
  rides: Rides,
) -> List<Clash> {
  if not regular.workload().fits(rides) { return [] }
  next = regular.with_rides(holder, rides)
  db.read_diary(horse_id, diary => diary.clashes_with_week(next, db.today))
}

// The page asks these two as someone chooses their rides.
export query check_proposal(user: User, db: State, horse_id: Text, rides: Rides) -> List<Clash> {
  claim succeeds == may_see(db, user.id, horse_id)

  clashes_with(db, horse_id, access.horse(db, user, horse_id).week, :arrangement("new"), rides)
}

export query check_edit(
  user: User,
  db: State,
  horse_id: Text,
  limit: Limit,
  own_rides: Rides,
) -> List<Clash> {
  var shared = Week { ..access.own_horse(db, user, horse_id).week, limit }
  shared.release(:owner)
  clashes_with(db, horse_id, shared, :owner, own_rides)
}

// An older release saved horses without diaries.
pub fn open_missing() {
  database.change(rules.no_caller(), (db, _) => {
    for id, horse in db.horses.all().to_map() {
      if not db.diaries.has(id) { db.diaries.insert(id, Diary(horse.week, db.today)) }
    }
  })
}
