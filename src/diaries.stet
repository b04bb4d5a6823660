// What members see of a horse's diary.
import server/backend { User }
import server/rules
import ../share/dates
import ../share/dates { Date }
import ../share/rides { Effort }
import ./access
import ./diary { Diary }
import ./horses
import ./sides { may_see }
import ./state { State, database }

// A ride, as one member may see it. Only its two sides are told which arrangement it's under.
pub data Ride { key date: Date, effort: Effort, rider: Text, arrangement: Text?, is_extra: Bool }

pub data DiaryDay { key date: Date, ride: Ride?, is_resting: Bool }
pub data DiaryWeek { key monday: Date, points: Int, limit: Int, days: List<DiaryDay> }

pub fn ride_on(db: State, user: User, horse: state.Horse, diary: Diary, date: Date) -> Ride? {
  booking = try diary.on(date)
  is_side = booking.holder is :arrangement(id) and access.find_proposal(db, user, id) is not none
  Ride {
    date,
    effort: booking.effort,
    rider: horses.rider_label(db, user, horse, booking.holder),
    arrangement: if is_side { booking.holder.proposal_id() } else { none },
    is_extra: diary.extra_on(date) is not none,
  }
}

export query weeks(user: User, db: State, horse_id: Text) -> List<DiaryWeek> {
  claim succeeds == may_see(db, user.id, horse_id)

  (horse, diary) = (access.horse(db, user, horse_id), db.diary_of(horse_id))
  mondays = List.filled_by(dates.weeks_in_diary, week => dates.monday_of(db.today) + 7 * week)
  mondays.map(monday => DiaryWeek {
    monday,
    points: diary.points_in(monday / 7),
    limit: diary.limit_in(monday / 7),
    days: List.filled_by(7, day => DiaryDay {
      date: monday + day,
      ride: ride_on(db, user, horse, diary, monday + day),
      is_resting: diary.is_resting(monday + day),
    }),
  })
}

// An older release saved horses without diaries.
pub fn open_missing() {
  database.change(rules.no_caller(), (db, _) => {
    for id, horse in db.horses.all().to_map() {
      if not db.diaries.has(id) { db.diaries.insert(id, Diary(horse.week, db.today)) }
    }
  })
}
