// Taking rides out of the diary, and bringing back those that a rest took. That never touches the
// regular week or an arrangement's terms.
import calls { Seen }
import server/backend { Tx, User }
import server/private_rows
import ../share/clashes { Clash }
import ../share/dates { Date, DatedRide, monday_of }
import ./access
import ./calendar
import ./diaries
import ./diaries { Ride }
import ./diary { Diary }
import ./history
import ./horses
import ./sides { ride_on }
import ./state { Entry, Event, Horse, State }
import ./week { Booking }

// `seen` is the ride that the page quoted.
export mutation call_off(
  user: User,
  edit db: State,
  edit tx: Tx,
  horse_id: Text,
  seen: Seen<Ride>,
) {
  claim identical((db.horses, db.proposals), old (db.horses, db.proposals))
  claim if succeeds {
    seen.value.date >= db.today and every date: Date {
      ride_on(db, horse_id, date)
        == if date == seen.value.date { none } else { ride_on(old db, horse_id, date) }
    }
  }

  calendar.catch_up(edit db, tx)
  (horse, date) = (access.horse(db, user, horse_id), seen.value.date)
  calendar.check_ahead(db, date)
  var diary = db.diary_of(horse_id)
  booking = diary.on(date) else fail calls.invalid("That ride has already gone from the diary.")
  if access.call_off_refusal(db, user, horse, booking.holder, date) is some(reason) {
    fail calls.forbidden(reason)
  }

  seen.check_unchanged(diaries.shown(db, user, horse, diary, date, booking))
  diary.call_off(date)
  db.diaries.put(horse_id, diary)
  if booking.holder is :arrangement(id) {
    record_for(edit db, edit tx, horse_id, id, :called_off(DatedRide {
      date,
      effort: booking.effort,
    }))
  }
}

// The rides that a rest would call off.
export query quote_rest(
  user: User,
  db: State,
  horse_id: Text,
  first: Date,
  last: Date,
) -> List<Ride> {
  rides_between(db, user, horse_id, first, last)
}

fn rides_between(db: State, user: User, horse_id: Str, first: Date, last: Date) -> List<Ride> {
  claim if succeeds {
    db.horses.row(horse_id)?.owner_id == user.id and db.today <= first <= last
  }

  (horse, diary) = (access.own_horse(db, user, horse_id), db.diary_of(horse_id))
  calendar.check_ahead(db, first)
  calendar.check_ahead(db, last)
  if last < first { fail calls.invalid("A rest can't end before it starts.") }
  shown_between(db, user, horse, diary, first, last)
}

fn shown_between(
  db: State,
  user: User,
  horse: Horse,
  diary: Diary,
  first: Date,
  last: Date,
) -> List<Ride> {
  var rides = List<Ride>()
  for date in first..=last {
    if diary.on(date) is some(booking) {
      rides.push(diaries.shown(db, user, horse, diary, date, booking))
    }
  }

  rides
}

export mutation rest(
  user: User,
  edit db: State,
  edit tx: Tx,
  horse_id: Text,
  first: Date,
  last: Date,
  seen: Seen<List<Ride>>,
) {
  claim identical((db.horses, db.proposals), old (db.horses, db.proposals))
  claim if succeeds {
    db.diaries.row(horse_id) is some(diary)
      and every date in first..=last { diary.is_resting(date) }
  }

  claim every date: Date {
    first <= date <= last or ride_on(db, horse_id, date) == ride_on(old db, horse_id, date)
  }

  calendar.catch_up(edit db, tx)
  quoted = rides_between(db, user, horse_id, first, last)
  var diary = db.diary_of(horse_id)
  if diary.is_resting_throughout(first, last) { return }
  seen.check_unchanged(
    quoted,
    message: "The rides on those dates have just changed. Check them, and try again.",
  )
  losses = shares_between(diary, first, last)
  diary.rest(first, last)
  db.diaries.put(horse_id, diary)
  record_shares(edit db, edit tx, horse_id, losses, lost => :rested(lost))
}

// What cutting a rest short would do, from the first day back to the rest's last date.
pub data Reopening { first: Date, last: Date, rides: List<Ride>, left_off: List<CrowdedWeek> }

// A week's rides that can't come back, since their room has been used meanwhile. `points_short` is
// how much more room it needs for all of them, and is 0 if its limit isn't in the way.
pub data CrowdedWeek { key monday: Date, rides: List<LeftOff>, points_short: Int }

// `clashes` has what's in this ride's way, apart from its week's limit.
pub data LeftOff { ride: DatedRide, rider: Text, clashes: List<Clash> }

export query quote_cut_short(user: User, db: State, horse_id: Text, first: Date) -> Reopening {
  reopened(db, user, horse_id, first).0
}

// The quote, and the diary that it describes.
fn reopened(db: State, user: User, horse_id: Str, first: Date) -> (Reopening, Diary) {
  (horse, rested) = (access.own_horse(db, user, horse_id), db.diary_of(horse_id))
  if first <= db.today {
    fail calls.invalid("The first day back has to be after today.")
  }

  if not rested.is_resting(first) { fail calls.invalid("That date isn't a day of rest.") }
  last = rested.end_of_rest(first)
  var diary = copy rested
  diary.cut_short(first, last)
  var left_off = List<LeftOff>()
  for date in first..=last {
    for booking in rested.rides_but_for_rest(date) {
      if diary.on(date) == booking { continue }
      left_off.push(LeftOff {
        ride: DatedRide { date, effort: booking.effort },
        rider: horses.rider_label(db, user, horse, booking.holder),
        clashes: diary.clashes_with_extra(date, booking.effort)
          .filter(it => it is not :over_limit(_, _)),
      })
    }
  }

  rides = shown_between(db, user, horse, diary, first, last)
  (Reopening { first, last, rides, left_off: by_week(diary, left_off) }, diary)
}

fn by_week(diary: Diary, left_off: [LeftOff]) -> List<CrowdedWeek> {
  var weeks = Map<Date, List<LeftOff>>()
  for it in left_off { weeks.get_or_insert(monday_of(it.ride.date), []).push(it) }
  weeks.map((monday, rides) => {
    wanted = diary.points_in(monday / 7) + rides.sum(it => it.ride.effort.points)
    CrowdedWeek { monday, rides, points_short: max(0, wanted - diary.limit_in(monday / 7)) }
  })
}

export mutation cut_short(
  user: User,
  edit db: State,
  edit tx: Tx,
  horse_id: Text,
  seen: Seen<Reopening>,
) {
  spec was = old db.diaries.row(horse_id)
  claim identical((db.horses, db.proposals), old (db.horses, db.proposals))
  claim if succeeds {
    db.horses.row(horse_id)?.owner_id == user.id and seen.value.first > db.today
  }

  // Just the quoted dates open, and they reach to the end of the rest.
  claim if succeeds {
    was is some(rested)
      and db.diaries.row(horse_id) is some(diary)
      and not diary.is_resting(seen.value.last + 1)
      and every date: Date {
        if seen.value.first <= date <= seen.value.last {
          rested.is_resting(date) and not diary.is_resting(date)
        } else {
          diary.is_resting(date) == rested.is_resting(date) and diary.on(date) == rested.on(date)
        }
      }
  }

  calendar.catch_up(edit db, tx)
  (quoted, diary) = reopened(db, user, horse_id, seen.value.first)
  seen.check_unchanged(
    quoted,
    message: "Those dates or their rides have just changed. Check them, and try again.",
  )
  gains = shares_between(diary, quoted.first, quoted.last)
  prove every _, back in gains {
    every ride in back { ride_on(db, horse_id, ride.date) is none }
  }

  db.diaries.put(horse_id, diary)
  record_shares(edit db, edit tx, horse_id, gains, back => :cut_rest_short(back))
}

// Each arrangement's rides on these dates, by its id.
fn shares_between(diary: Diary, first: Date, last: Date) -> Map<Text, List<DatedRide>> {
  claim every id, rides in result { is_share(diary, first, last, id, rides) }

  var shares = Map<Text, List<DatedRide>>()
  for date in first..=last {
    invariant every id, rides in shares { is_share(diary, first, last, id, rides) }

    if diary.on(date) is some(booking) and booking.holder is :arrangement(id) {
      shares.get_or_insert(id, []).push(DatedRide { date, effort: booking.effort })
    }
  }

  shares
}

spec fn is_share(diary: Diary, first: Date, last: Date, id: Text, rides: [DatedRide]) -> Bool {
  not rides.is_empty() and every ride in rides {
    first <= ride.date <= last
      and diary.on(ride.date) == Booking { holder: :arrangement(id), effort: ride.effort }
  }
}

// Adds an entry to each of these arrangements, with just its own rides.
fn record_shares(
  edit db: State,
  edit tx: Tx,
  horse_id: Str,
  shares: Map<Text, List<DatedRide>>,
  event_for: fn(List<DatedRide>) -> Event,
) {
  for id, rides in shares {
    invariant tx.now == (old tx).now and tx.user_id == (old tx).user_id
    invariant every key: (Text, Text) {
      identical(db.history.row(key), (old db).history.row(key))
        or (db.proposals.row(key.0)?.horse_id == horse_id
          and entry_at(db, key) is some(entry)
          and entry.author_id == tx.user_id
          and entry.at == tx.now
          and shares.get(key.0) is some(share)
          and identical(entry.event, event_for(share)))
    }

    record_for(edit db, edit tx, horse_id, id, event_for(rides))
  }
}

spec fn entry_at(db: State, key: (Text, Text)) -> Entry? {
  stored = try db.history.row(key)
  stored.read(private_rows.read_as(key.0))
}

fn record_for(edit db: State, edit tx: Tx, horse_id: Str, id: Str, event: Event) {
  spec entry = Entry { author_id: old tx.user_id, at: old tx.now, event }
  claim every key: (Text, Text) {
    identical(db.history.row(key), (old db).history.row(key))
      or (key.0 == id and identical(entry_at(db, key), some(entry)))
  }

  // An entry in another horse's arrangement would be told to strangers.
  if db.proposals.get(id)?.horse_id != horse_id { panic("a diary has its own horse's rides") }
  history.record(edit db, edit tx, id, event)
}
