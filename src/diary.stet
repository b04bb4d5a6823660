// A horse's rides on real dates. The regular week fills the diary, so only what differs is saved,
// and nothing has to happen as the days pass.
import server/store
import ../share/clashes { Clash }
import ../share/dates { Date, next_monday }
import ../share/rides { Effort }
import ./week { Booking, Holder, Week }

pub type Diary {
  pub readonly opened: Date,  // The diary starts with this date's week.

  // The regular week as it stood in each week, from the first up to that of its latest change.
  earlier: List<Week> = [],
  pub readonly regular: Week,  // for every week after those

  // This has the holder, so that a later arrangement for the same weekday still gets its ride.
  called_off: Set<(Int, Holder)> = Set(),
  extras: Map<Int, Booking> = Map(),
  resting: Set<Int> = Set(),
}

pub Diary is store.Row

pub data WouldBreak { clashes: List<Clash> }

pub fn WouldBreak.reasons(self) -> Text { clashes.reasons(@clashes) }

pub fn Diary.new(regular: Week, today: Date) -> Diary { Diary { opened: today, regular } }

// ## Reading it

pub fn Diary.on(self, date: Int) -> Booking? {
  if @extra_on(date) is some(extra) { extra } else { @regular_on(date) }
}

pub fn Diary.extra_on(self, date: Int) -> Booking? {
  if @is_resting(date) { none } else { @extras.get(date) }
}

pub fn Diary.dates_of(self, holder: Holder, first: Date, last: Int) -> List<Date> {
  var found = List<Date>()
  for date in first..=last {
    if @on(date)?.holder == holder { found.push(date) }
  }

  found
}

pub fn Diary.is_resting(self, date: Int) -> Bool { @resting.has(date) }

pub fn Diary.is_resting_throughout(self, first: Date, last: Date) -> Bool {
  for date in first..=last {
    if not @is_resting(date) { return false }
  }

  true
}

pub fn Diary.limit_in(self, week: Int) -> Int { @plan_in(week).limit }

pub fn Diary.points_in(self, week: Int) -> Int {
  var points = 0
  for day in 0..7 { points += @on(7 * week + day)?.effort.points else 0 }
  points
}

// Whether this week's plan has a regular ride for this holder.
pub fn Diary.has_begun(self, holder: Holder, today: Date) -> Bool {
  not @plan_in(today / 7).rides_of(holder).is_empty()
}

fn Diary.plan_in(self, week: Int) -> read Week {
  index = week - @opened / 7
  if 0 <= index < @earlier.size { @earlier[index] } else { @regular }
}

fn Diary.regular_on(self, date: Int) -> Booking? { @given_by(@plan_in(date / 7), date) }

// The ride that this regular week would put on a date.
fn Diary.given_by(self, plan: Week, date: Int) -> Booking? {
  if date < @opened / 7 * 7 or @is_resting(date) { return none }
  booking = try plan.days[date % 7]
  if @called_off.has((date, booking.holder)) { none } else { booking }
}

fn Diary.is_hard(self, date: Int) -> Bool { @on(date)?.effort == :hard }

// ## Changing the regular week

// Every reason that a safe regular week couldn't take over from next Monday. It can only clash with
// the Sunday before, or in a week that has an extra ride.
pub fn Diary.clashes_with_week(self, next: Week, today: Date) -> List<Clash> {
  monday = next_monday(today)
  var found = List<Clash>()
  if @is_hard(monday - 1) and @given_by(next, monday)?.effort == :hard {
    found.push(:hard_dates(monday - 1))
  }

  for date in @extras.keys().filter(it => it >= monday).sorted() {
    for clash in @clashes_around(date, next, monday) {
      if not found.has(clash) { found.push(clash) }
    }
  }

  found
}

fn Diary.clashes_around(self, date: Date, next: Week, start: Date) -> List<Clash> {
  var found = List<Clash>()
  if @extra_on(date) is none { return found }
  if @given_by(next, date) is not none { found.push(:taken(date)) }
  for first in [date - 1, date] {
    if @effort_under(next, start, first) == :hard
        and @effort_under(next, start, first + 1) == :hard {
      found.push(:hard_dates(first))
    }
  }

  monday = date / 7 * 7
  var points = 0
  for day in 0..7 {
    points += @effort_under(next, start, monday + day)?.points else 0
  }

  if points > next.limit { found.push(:over_limit(monday, points - next.limit)) }
  found
}

// How hard a date's ride would be if `next` were the regular week from `start` on.
fn Diary.effort_under(self, next: Week, start: Date, date: Int) -> Effort? {
  if date < start or @extra_on(date) is not none {
    @on(date)?.effort
  } else {
    @given_by(next, date)?.effort
  }
}

// The new week's rides and a lower limit start next Monday, and a higher limit applies at once.
pub fn Diary.replan(edit self, next: Week, today: Date) {
  found = @clashes_with_week(next, today)
  if not found.is_empty() { fail WouldBreak { clashes: found } }
  this_week = @keep_weeks_so_far(today)
  @earlier[this_week].limit = max(@earlier[this_week].limit, next.limit)
  @regular = next
}

// Drops a holder's rides after today.
pub fn Diary.release(edit self, holder: Holder, today: Date) {
  this_week = @keep_weeks_so_far(today)
  for day in today % 7 + 1..7 {
    if @earlier[this_week].days[day]?.holder == holder { @earlier[this_week].days[day] = none }
  }

  @regular.release(holder)
  @extras.retain((date, extra) => date <= today or extra.holder != holder)
  @called_off.retain(((date, other)) => date <= today or other != holder)
}

// Saves the weeks up to this one as they are, and returns this one's position among them.
fn Diary.keep_weeks_so_far(edit self, today: Date) -> Int {
  this_week = today / 7 - @opened / 7
  if today < @opened or @earlier.size > this_week + 1 { panic("the date never goes back") }
  @earlier.grow_by(this_week + 1 - @earlier.size, @regular)
  this_week
}

// ## Changing single dates

pub fn Diary.call_off(edit self, date: Date) {
  if @regular_on(date) is some(booking) { @called_off.add((date, booking.holder)) }
  _ = @extras.swap_remove(date)
}

pub fn Diary.rest(edit self, first: Date, last: Date) {
  for date in first..=last { @resting.add(date) }
}

// Every reason that one more ride wouldn't fit.
pub fn Diary.clashes_with_extra(self, date: Date, effort: Effort) -> List<Clash> {
  if @is_resting(date) { return [:resting(date)] }
  var found = List<Clash>()
  if @on(date) is not none { found.push(:taken(date)) }
  if effort is :hard and @is_hard(date - 1) { found.push(:hard_dates(date - 1)) }
  if effort is :hard and @is_hard(date + 1) { found.push(:hard_dates(date)) }
  over = @points_in(date / 7) + effort.points - @limit_in(date / 7)
  if over > 0 { found.push(:over_limit(date / 7 * 7, over)) }
  found
}

pub fn Diary.add_extra(edit self, date: Date, extra: Booking) {
  found = @clashes_with_extra(date, extra.effort)
  if not found.is_empty() { fail WouldBreak { clashes: found } }
  @extras[date] = extra
}
