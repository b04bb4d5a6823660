// Taking rides out of the diary. That never touches the regular week or an arrangement's terms.
import calls { Seen }
import server/backend { Tx, User }
import ../share/dates { DatedRide }
import ./access
import ./calendar
import ./diaries
import ./diaries { Ride }
import ./history
import ./state { State }

// `seen` is the ride that the page quoted.
export mutation call_off(
  user: User,
  edit db: State,
  edit tx: Tx,
  horse_id: Text,
  seen: Seen<Ride>,
) {
  claim identical((db.horses, db.proposals), old (db.horses, db.proposals))

  calendar.catch_up(edit db, tx)
  (horse, date) = (access.horse(db, user, horse_id), seen.value.date)
  calendar.check_ahead(db, date)
  var diary = db.diary_of(horse_id)
  booking = diary.on(date) else fail calls.invalid("That ride has already gone from the diary.")
  if access.call_off_refusal(db, user, horse, booking.holder, date) is some(reason) {
    fail calls.forbidden(reason)
  }

  seen.check_unchanged(diaries.shown(db, user, horse, diary, date, booking))
  diary.call_off(date)
  db.diaries.put(horse_id, diary)
  if booking.holder is :arrangement(id) {
    history.record(edit db, edit tx, id, :called_off(DatedRide { date, effort: booking.effort }))
  }
}
