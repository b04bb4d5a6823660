// The model's diary. Unlike the app's, it lists every ride, and checks them all after each change.
// Its dates are days since Monday 1 March, when a scene starts.
import ./model { Plan }

// This is enough for a run of `longest_run` days to look past the end of the diary.
const weeks = 26
pub const longest_run = 80

// `holder` is an arrangement's id, or "" for the owner.
pub data Ride { date: Int, holder: Text, points: Int, is_extra: Bool = false }

pub data Reopening {
  first: Int,
  last: Int,
  rides: List<Ride>,
  left_off: List<Ride>,
  points_short: List<Int>,  // for each week, how far over its limit it would be with those too
}

pub data Diary {
  rides: List<Ride> = [],
  limits: [Int; weeks],
  off: List<(Int, Text)> = [],
  resting: Set<Int> = Set(),
  hidden: List<Ride> = [],  // by rests
}

pub fn monday_of(date: Int) -> Int { date - date % 7 }

pub fn Diary.new(limit: Int, own: Plan, today: Int) -> Diary {
  var diary = Diary { limits: [limit; weeks] }
  diary.repeat("", own, monday_of(today))
  diary
}

pub fn Diary.repeat(edit self, holder: Str, plan: Plan, first: Int) {
  for date in first..7 * weeks {
    if plan[date % 7] == 0 or @off.has((date, Text(holder))) { continue }
    ride = Ride { date, holder, points: plan[date % 7] }
    if @resting.has(date) { @hidden.push(ride) } else { @rides.push(ride) }
  }
}

pub fn Diary.change(edit self, limit: Int, own: Plan, today: Int) {
  start = monday_of(today) + 7
  @retain(ride => ride.holder != "" or ride.is_extra or ride.date < start)
  @repeat("", own, start)
  for week in today / 7..weeks {
    if 7 * week >= start or limit > @limits[week] { @limits[week] = limit }
  }
}

pub fn Diary.retain(edit self, is_kept: fn(Ride) -> Bool) {
  @rides.retain(is_kept)
  @hidden.retain(is_kept)
}

pub fn Diary.call_off(edit self, ride: Ride) {
  @rides.retain(other => other != ride)
  if not ride.is_extra { @off.push((ride.date, ride.holder)) }
}

pub fn Diary.rest(edit self, first: Int, last: Int) {
  @hidden += @between(first, last)
  @rides.retain(ride => ride.date < first or ride.date > last)
  for date in first..=last { @resting.add(date) }
}

pub fn Diary.cut_short(edit self, first: Int) -> Reopening {
  var last = first - 1
  while @resting.swap_remove(last + 1) { last += 1 }
  due = @hidden.filter(ride => first <= ride.date <= last)
  @hidden.retain(ride => not due.has(ride))
  var left_off = List<Ride>()
  for ride in due.sorted_by(it => (it.is_extra, it.date)) {
    if @has_room_for(ride) {
      @rides.push(ride)
    } else {
      @call_off(ride)

      // An extra isn't missed if the same person now has the same ride then anyway.
      if not @rides.has(Ride { ..ride, is_extra: false }) { left_off.push(ride) }
    }
  }

  with_all = Diary { ..self, rides: @rides + left_off }
  Reopening {
    first,
    last,
    points_short: List.filled_by(weeks, week => max(0, with_all.points_in(week) - @limits[week])),
    rides: @between(first, last),
    left_off: left_off.sorted_by(it => it.date),
  }
}

pub fn Diary.between(self, first: Int, last: Int) -> List<Ride> {
  @rides.filter(ride => first <= ride.date <= last).sorted_by(ride => ride.date)
}

pub fn Diary.on(self, date: Int) -> Ride? { @rides.first_where(ride => ride.date == date) }

pub fn Diary.points_in(self, week: Int) -> Int {
  @rides.filter(ride => ride.date / 7 == week).sum(ride => ride.points)
}

pub fn Diary.has_room_for(self, ride: Ride) -> Bool {
  Diary { ..self, rides: @rides + [ride] }.is_safe()
}

pub fn Diary.is_safe(self) -> Bool {
  var points = [0; 7 * weeks]
  for ride in @rides {
    if points[ride.date] > 0 or @resting.has(ride.date) { return false }
    points[ride.date] = ride.points
  }

  for date in 1..points.size {
    if points[date - 1] == 3 and points[date] == 3 { return false }
  }

  for week, limit in @limits {
    if @points_in(week) > limit { return false }
  }

  true
}
