// A horse's rides on real dates. The regular week fills the diary, so only what differs is saved,
// and nothing has to happen as the days pass. This file reads a diary, and those in diary/ change
// it and prove that it stays safe.
part diary/regular_week, diary/single_dates, diary/cutting_short, diary/safety, diary/lemmas

import server/store
import ../share/clashes { Clash }
import ../share/dates { Date, WeekNumber, last_date, next_monday, weekday, weeks_in_diary }
import ../share/rides { Effort, Rides }
import ./week { Booking, Holder, Week }

const weekdays = [0, 1, 2, 3, 4, 5, 6]

pub type Diary {
  pub readonly opened: Date,  // The diary starts with this date's week.

  // The regular week as it stood in each week, from the first up to that of its latest change.
  earlier: List<Week> = [],
  pub readonly regular: Week,  // for every week after those

  // This has the holder, so that a later arrangement for the same weekday still gets its ride.
  called_off: Set<(Int, Holder)> = Set(),
  extras: Map<Date, Booking> = Map(),

  // A rest only hides its dates' rides, so that they can come back if it's cut short.
  resting: Set<Int> = Set(),
}

pub Diary is store.Row

pub data WouldBreak { clashes: List<Clash> }

pub fn WouldBreak.reasons(self) -> Text { clashes.reasons(@clashes) }

pub fn Diary.new(regular: Week, today: Date) -> Diary {
  claim if regular.is_safe() { result.is_safe() }
  claim result.opened == today and result.regular == regular

  diary = Diary { opened: today, regular }
  prove every week: WeekNumber {
    if regular.is_safe() { diary.is_within_limit(week) }
  } by {
    plain_week(diary, week)
  }

  diary
}

// ## One date's ride

// The ride that really takes place on a date.
pub fn Diary.on(self, date: Int) -> Booking? {
  if @extra_on(date) is some(extra) { extra } else { @regular_on(date) }
}

pub fn Diary.extra_on(self, date: Int) -> Booking? {
  if @is_resting(date) { none } else { @extras.get(try Date.of(date)) }
}

// The ride that a date has from its regular week, unless that's called off or it's a day of rest.
fn Diary.regular_on(self, date: Int) -> Booking? { @regular_under(@plan_in(date / 7), date) }

// The same, if `plan` were its regular week.
fn Diary.regular_under(self, plan: Week, date: Int) -> Booking? {
  if @is_resting(date) { none } else { @regular_but_for_rest(plan, date) }
}

// The same again, if it weren't a day of rest.
fn Diary.regular_but_for_rest(self, plan: Week, date: Int) -> Booking? {
  if date < @opened / 7 * 7 { return none }
  booking = try plan.days[date % 7]
  if @called_off.has((date, booking.holder)) { none } else { booking }
}

// The rides that a date would have but for a rest. It can have both a regular ride and an extra,
// since nothing that's agreed during a rest is checked against the rides that it hides.
pub fn Diary.rides_but_for_rest(self, date: Date) -> List<Booking> {
  regular = @regular_but_for_rest(@plan_in(date / 7), date)
  [regular, @extras.get(date)].filter_map(booking => booking)
}

fn Diary.is_hard(self, date: Int) -> Bool { @on(date)?.effort == :hard }

// ## One holder's dates

pub fn Diary.dates_of(self, holder: Holder, first: Date, last: Int) -> List<Date> {
  claim every date: Date {
    result.has(date) == (first <= date <= last and @on(date)?.holder == holder)
  }

  claim every i in 1..result.size { result[i - 1] < result[i] }

  var found = List<Date>()
  for date in first..=last {
    invariant every other: Date {
      found.has(other) == (first <= other < date and @on(other)?.holder == holder)
    }

    invariant every i in 1..found.size { found[i - 1] < found[i] }

    if @on(date)?.holder == holder { found.push(date) }
  }

  found
}

// The dates that the regular week gives this holder, but on which they have no ride.
pub fn Diary.dates_off(self, holder: Holder, first: Date, last: Date) -> List<Date> {
  var found = List<Date>()
  for date in first..=last {
    is_theirs = @plan_in(date / 7).days[date % 7]?.holder == holder
    if is_theirs and @on(date)?.holder != holder { found.push(date) }
  }

  found
}

// The date of an arrangement's first regular ride that counts, unless that's over.
pub fn Diary.first_agreed_ride(
  self,
  holder: Holder,
  today: Date,
  counts: fn(Date) -> Bool,
) -> Date? {
  // One that's in the first week is older than the diary.
  if @is_in_plan(holder, @opened) { return none }
  for date in reverse @opened..today {
    if not @is_in_plan(holder, date) { break }
    if @regular_on(date)?.holder == holder and counts(date) { return none }
  }

  ahead(today).first_where(date => @regular_on(date)?.holder == holder and counts(date))
}

// The date of a waiting proposal's first ride, if it were accepted today.
pub fn Diary.first_ride_if_accepted(self, rides: Rides, today: Date) -> Date? {
  ahead(next_monday(today)).first_where(date => rides.has(weekday(date)) and not @is_resting(date))
}

// Enough dates to reach a whole week beyond the diary's end, where no ride can be off.
fn ahead(first: Date) -> List<Date> {
  List.filled_by(7 * (weeks_in_diary + 1), days => first + days)
}

// Whether the regular week gave this holder any ride in this date's week.
fn Diary.is_in_plan(self, holder: Holder, date: Date) -> Bool {
  @plan_in(date / 7).days.any(booking => booking?.holder == holder)
}

// ## Rests

pub fn Diary.is_resting(self, date: Int) -> Bool { @resting.has(date) }

pub fn Diary.is_resting_throughout(self, first: Date, last: Date) -> Bool {
  claim result == every date in first..=last { @is_resting(date) }

  for date in first..=last {
    if not @is_resting(date) { return false }
  }

  true
}

// The last of the resting dates that follow this one without a gap.
pub fn Diary.end_of_rest(self, first: Date) -> Date {
  claim result >= first and not @is_resting(result + 1)
  claim every date in first + 1..=result { @is_resting(date) }

  var last = first
  while @is_resting(last + 1) {
    invariant last >= first and every date in first + 1..=last { @is_resting(date) }

    last += 1
  }

  last
}

// ## Weeks

// The regular week as it stood, or will stand, in this one.
fn Diary.plan_in(self, week: Int) -> read Week {
  first = @opened / 7
  if first <= week < first + @earlier.size { @earlier[week - first] } else { @regular }
}

pub fn Diary.limit_in(self, week: WeekNumber) -> Int { @plan_in(week).limit }

pub fn Diary.points_in(self, week: WeekNumber) -> Int {
  claim result == @week_score(week)

  weekdays.sum(day => @on(7 * week + day)?.effort.points else 0)
}
