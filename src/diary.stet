// A horse's rides on real dates. The regular week fills the diary, so only what differs is saved,
// and nothing has to happen as the days pass.
import server/store
import ../share/clashes { Clash }
import ../share/dates { Date, WeekNumber, next_monday, weekday, weeks_in_diary }
import ../share/rides { Effort, Rides }
import ./week { Booking, Holder, Week }

const weekdays = [0, 1, 2, 3, 4, 5, 6]

pub type Diary {
  pub readonly opened: Date,  // The diary starts with this date's week.

  // The regular week as it stood in each week, from the first up to that of its latest change.
  earlier: List<Week> = [],
  pub readonly regular: Week,  // for every week after those

  // This has the holder, so that a later arrangement for the same weekday still gets its ride.
  called_off: Set<(Int, Holder)> = Set(),
  extras: Map<Date, Booking> = Map(),

  // A rest only hides its dates' rides, so that they can come back if it's cut short.
  resting: Set<Int> = Set(),
}

pub Diary is store.Row

pub data WouldBreak { clashes: List<Clash> }

pub fn WouldBreak.reasons(self) -> Text { clashes.reasons(@clashes) }

pub fn Diary.new(regular: Week, today: Date) -> Diary {
  claim if regular.is_safe() { result.is_safe() }
  claim result.opened == today and result.regular == regular

  diary = Diary { opened: today, regular }
  prove every week: WeekNumber {
    if regular.is_safe() { diary.is_within_limit(week) }
  } by {
    plain_week(diary, week)
  }

  diary
}

// ## Reading it

pub fn Diary.on(self, date: Int) -> Booking? {
  if @extra_on(date) is some(extra) { extra } else { @regular_on(date) }
}

pub fn Diary.extra_on(self, date: Int) -> Booking? {
  if @is_resting(date) { none } else { @extras.get(try Date.of(date)) }
}

pub fn Diary.dates_of(self, holder: Holder, first: Date, last: Int) -> List<Date> {
  claim every date: Date {
    result.has(date) == (first <= date <= last and @on(date)?.holder == holder)
  }

  claim every i in 1..result.size { result[i - 1] < result[i] }

  var found = List<Date>()
  for date in first..=last {
    invariant every other: Date {
      found.has(other) == (first <= other < date and @on(other)?.holder == holder)
    }

    invariant every i in 1..found.size { found[i - 1] < found[i] }

    if @on(date)?.holder == holder { found.push(date) }
  }

  found
}

// The dates that the regular week gives this holder, but on which they have no ride.
pub fn Diary.dates_off(self, holder: Holder, first: Date, last: Date) -> List<Date> {
  var found = List<Date>()
  for date in first..=last {
    is_theirs = @plan_in(date / 7).days[date % 7]?.holder == holder
    if is_theirs and @on(date)?.holder != holder { found.push(date) }
  }

  found
}

pub fn Diary.is_resting(self, date: Int) -> Bool { @resting.has(date) }

pub fn Diary.is_resting_throughout(self, first: Date, last: Date) -> Bool {
  claim result == every date in first..=last { @is_resting(date) }

  for date in first..=last {
    if not @is_resting(date) { return false }
  }

  true
}

// The last of the resting dates that follow this one without a gap.
pub fn Diary.end_of_rest(self, first: Date) -> Date {
  claim result >= first and not @is_resting(result + 1)
  claim every date in first + 1..=result { @is_resting(date) }

  var last = first
  while @is_resting(last + 1) {
    invariant last >= first and every date in first + 1..=last { @is_resting(date) }

    last += 1
  }

  last
}

// The rides that a date would have but for a rest. It can have both a regular ride and an extra,
// since nothing that's agreed during a rest is checked against the rides that it hides.
pub fn Diary.booked_on(self, date: Date) -> List<Booking> {
  [@planned_by(@plan_in(date / 7), date), @extras.get(date)].filter_map(booking => booking)
}

pub fn Diary.limit_in(self, week: WeekNumber) -> Int { @plan_in(week).limit }

pub fn Diary.points_in(self, week: WeekNumber) -> Int {
  claim result == @week_score(week)

  weekdays.sum(day => @on(7 * week + day)?.effort.points else 0)
}

// The date of an arrangement's first regular ride that counts, unless that's over.
pub fn Diary.first_ride(self, holder: Holder, today: Date, counts: fn(Date) -> Bool) -> Date? {
  // One that's in the first week is older than the diary.
  if @is_in_plan(holder, @opened) { return none }
  for date in reverse @opened..today {
    if not @is_in_plan(holder, date) { break }
    if @regular_on(date)?.holder == holder and counts(date) { return none }
  }

  ahead(today).first_where(date => @regular_on(date)?.holder == holder and counts(date))
}

// The date of the first of these regular rides, if they were to start next Monday.
pub fn Diary.first_ride_of(self, rides: Rides, today: Date) -> Date? {
  ahead(next_monday(today)).first_where(date => rides.has(weekday(date)) and not @is_resting(date))
}

// Enough dates to reach a whole week beyond the diary's end, where no ride can be off.
fn ahead(first: Date) -> List<Date> {
  List.filled_by(7 * (weeks_in_diary + 1), days => first + days)
}

// Whether the regular week gave this holder any ride in this date's week.
fn Diary.is_in_plan(self, holder: Holder, date: Date) -> Bool {
  @plan_in(date / 7).days.any(booking => booking?.holder == holder)
}

fn Diary.plan_in(self, week: Int) -> read Week {
  first = @opened / 7
  if first <= week < first + @earlier.size { @earlier[week - first] } else { @regular }
}

fn Diary.regular_on(self, date: Int) -> Booking? { @given_by(@plan_in(date / 7), date) }

// The ride that this regular week would put on a date.
fn Diary.given_by(self, plan: Week, date: Int) -> Booking? {
  if @is_resting(date) { none } else { @planned_by(plan, date) }
}

// The same, but for a rest.
fn Diary.planned_by(self, plan: Week, date: Int) -> Booking? {
  if date < @opened / 7 * 7 { return none }
  booking = try plan.days[date % 7]
  if @called_off.has((date, booking.holder)) { none } else { booking }
}

fn Diary.is_hard(self, date: Int) -> Bool { @on(date)?.effort == :hard }

// ## Changing the regular week

// Every reason that a safe regular week couldn't take over from next Monday. It can only clash with
// the Sunday before, or in a week that has an extra ride.
pub fn Diary.clashes_with_week(self, next: Week, today: Date) -> List<Clash> {
  claim if @is_safe() and next.is_safe() { result.is_empty() == @would_be_safe(next, today) }

  monday = next_monday(today)
  var found = List<Clash>()
  starts_badly = @is_hard(monday - 1) and @on_under(next, monday, monday)?.effort == :hard
  if starts_badly { found.push(:hard_dates(monday - 1)) }
  ahead = @extras.keys().filter(date => date >= monday).sorted()
  for done, date in ahead {
    invariant found.is_empty()
      == (not starts_badly
        and every earlier in ahead[..done] { @is_clear_around(next, monday, earlier) })

    add_new(edit found, @clashes_around(next, monday, date))
  }

  prove found.is_empty()
    == (not starts_badly
      and every date: Date { date < monday or @is_clear_around(next, monday, date) })
  proof if @is_safe() and next.is_safe() { only_extras_clash(self, next, today, monday) }
  found
}

fn add_new(edit found: List<Clash>, more: [Clash]) {
  claim found.is_empty() == (old found.is_empty() and more.is_empty())

  for clash in more {
    if not found.has(clash) { found.push(clash) }
  }
}

fn Diary.clashes_around(self, next: Week, start: Date, date: Date) -> List<Clash> {
  claim result.is_empty() == @is_clear_around(next, start, date)

  var found = List<Clash>()
  if @extra_on(date) is none { return found }
  if @given_by(next, date) is not none { found.push(:taken(date)) }
  if @on_under(next, start, date)?.effort == :hard {
    if @on_under(next, start, date - 1)?.effort == :hard { found.push(:hard_dates(date - 1)) }
    if @on_under(next, start, date + 1)?.effort == :hard { found.push(:hard_dates(date)) }
  }

  week = date / 7
  over =
    weekdays.sum(day => @on_under(next, start, 7 * week + day)?.effort.points else 0) - next.limit
  if over > 0 { found.push(:over_limit(7 * week, over)) }
  found
}

// The ride that a date would have if `next` were the regular week from `start` on.
fn Diary.on_under(self, next: Week, start: Int, date: Int) -> Booking? {
  if date < start or @extra_on(date) is not none { @on(date) } else { @given_by(next, date) }
}

// The new week's rides and a lower limit start next Monday, and a higher limit applies at once.
pub fn Diary.replan(edit self, next: Week, today: Date) {
  spec was = old self
  spec monday = today / 7 * 7 + 7
  claim if was.is_safe() and next.is_safe() {
    @is_safe() and succeeds == was.would_be_safe(next, today)
  }

  claim @opened == was.opened and if succeeds { @regular == next }
  claim every date: Int { @is_resting(date) == was.is_resting(date) }
  claim every date: Int {
    @on(date) == if succeeds { was.on_under(next, monday, date) } else { was.on(date) }
  }

  claim if succeeds {
    every week: WeekNumber {
      week < @opened / 7
        or @limit_in(week)
          == if week < today / 7 {
            was.limit_in(week)
          } else if week == today / 7 {
            max(was.limit_in(week), next.limit)
          } else {
            next.limit
          }
    }
  }

  found = @clashes_with_week(next, today)
  if not found.is_empty() { fail WouldBreak { clashes: found } }
  this_week = @keep_weeks_so_far(today)
  @earlier[this_week].limit = max(@earlier[this_week].limit, next.limit)
  @regular = next
  prove every date: Int {
    @regular_on(date) == if date < monday { was.regular_on(date) } else { was.given_by(next, date) }
  }

  prove every date: Int { @on(date) == was.on_under(next, monday, date) }
  proof if was.is_safe() and next.is_safe() { new_week_is_safe(was, self, today) }
}

// Drops a holder's rides after today.
pub fn Diary.release(edit self, holder: Holder, today: Date) {
  spec was = old self
  claim if was.is_safe() { @is_safe() }
  claim @opened == was.opened
  claim every date: Int { @is_resting(date) == was.is_resting(date) }
  claim every date: Int { date > today or @on(date) == was.on(date) }
  claim if was.is_safe() {
    every date: Date {
      @on(date) == if date > today and was.on(date)?.holder == holder { none } else { was.on(date) }
    }
  }

  this_week = @keep_weeks_so_far(today)
  @earlier[this_week].release(holder, today % 7 + 1)
  @regular.release(holder)
  @extras.retain((date, extra) => date <= today or extra.holder != holder)
  @called_off.retain(((date, other)) => date <= today or other != holder)
  prove every date: Int {
    @extra_on(date) == without(was.extra_on(date), holder, date > today)
  }

  prove every date: Int {
    date < @opened / 7 * 7
      or @plan_in(date / 7).days[date % 7]
        == without(was.plan_in(date / 7).days[date % 7], holder, date > today)
  }

  prove every date: Int {
    @regular_on(date) == without(was.regular_on(date), holder, date > today)
  }

  proof if was.is_safe() { less_work_is_safe(was, self) }
}

// Saves the weeks up to this one as they are, and returns this one's position among them.
fn Diary.keep_weeks_so_far(edit self, today: Date) -> Int {
  claim result == today / 7 - @opened / 7 and result >= 0 and @earlier.size == result + 1
  claim identical(self, Diary { ..old self, earlier: @earlier })
  claim every week: Int { identical(@plan_in(week), (old self).plan_in(week)) }

  this_week = today / 7 - @opened / 7
  if today < @opened or @earlier.size > this_week + 1 { panic("the date never goes back") }
  @earlier.grow_by(this_week + 1 - @earlier.size, @regular)
  this_week
}

// ## Changing single dates

pub fn Diary.call_off(edit self, date: Date) {
  claim if (old self).is_safe() { @is_safe() }
  claim @opened == old @opened and @regular == old @regular
  claim every other: Int { @is_resting(other) == (old self).is_resting(other) }
  claim every other: Int {
    @on(other) == if other == date { none } else { (old self).on(other) }
  }

  // It leaves nothing on that date for the end of a later rest to bring back.
  claim if date >= @opened and not @is_resting(date) {
    every booking: Booking { not @may_bring_back(date, booking) }
  }

  if @regular_on(date) is some(booking) { @called_off.add((date, booking.holder)) }
  _ = @extras.swap_remove(date)
  proof if (old self).is_safe() { less_work_is_safe(old self, self) }
}

pub fn Diary.rest(edit self, first: Date, last: Date) {
  claim if (old self).is_safe() { @is_safe() }
  claim @opened == old @opened and @regular == old @regular
  claim every date: Int {
    @is_resting(date) == (first <= date <= last or (old self).is_resting(date))
  }

  claim every date: Int {
    @on(date) == if first <= date <= last { none } else { (old self).on(date) }
  }

  claim every date: Date, booking: Booking {
    @may_bring_back(date, booking) == (old self).may_bring_back(date, booking)
  }

  for date in first..=last {
    invariant every other: Int {
      @resting.has(other) == (first <= other < date or (old @resting).has(other))
    }

    @resting.add(date)
  }

  proof if (old self).is_safe() { less_work_is_safe(old self, self) }
}

// Opens these dates of rest, and brings back their rides. Other work may have taken a ride's room
// meanwhile, and then it stays off. Regular rides get the room first, and earlier dates.
pub fn Diary.cut_short(edit self, first: Date, last: Date) {
  spec was = old self
  require first >= @opened and @is_resting_throughout(first, last)
  claim if was.is_safe() { @is_safe() }
  claim @opened == was.opened and @regular == was.regular
  claim every date: Int {
    @is_resting(date) == (was.is_resting(date) and not (first <= date <= last))
  }

  claim every date: Int { first <= date <= last or @on(date) == was.on(date) }
  claim every date: Date {
    not (first <= date <= last) or was.may_bring_back(date, @on(date))
  }

  // No ride stays off that there's room for.
  claim every date: Date, booking: Booking {
    if first <= date <= last and was.may_bring_back(date, booking) {
      not @has_room(date, booking.effort)
    }
  }

  hidden_extras = copy @extras
  for date in first..=last {
    invariant if was.is_safe() { @is_safe() }
    invariant @opened == was.opened and @regular == was.regular and identical(@earlier, was.earlier)
    invariant every other: Int {
      @is_resting(other) == (was.is_resting(other) and not (first <= other < date))
    }

    invariant every other: Int { first <= other < date or @on(other) == was.on(other) }
    invariant every other: Date {
      other < date or @hidden_regular(other) == was.hidden_regular(other)
    }

    invariant every other: Date {
      not (first <= other < date) or @on(other) is none or @on(other) == was.hidden_regular(other)
    }

    invariant every other: Date {
      if first <= other < date and was.hidden_regular(other) is some(booking) {
        not @has_room(other, booking.effort)
      }
    }

    spec before = self
    @reopen(date)
    proof more_work_leaves_less_room(before, self, date)
  }

  for date in first..=last {
    invariant if was.is_safe() { @is_safe() }
    invariant @opened == was.opened and @regular == was.regular and identical(@earlier, was.earlier)
    invariant every other: Int {
      @is_resting(other) == (was.is_resting(other) and not (first <= other <= last))
    }

    invariant every other: Int { first <= other <= last or @on(other) == was.on(other) }
    invariant every other: Date {
      not (first <= other <= last) or was.may_bring_back(other, @on(other))
    }

    invariant every other: Date {
      if first <= other <= last and was.hidden_regular(other) is some(booking) {
        not @has_room(other, booking.effort)
      }
    }

    invariant every other: Date {
      if first <= other < date and hidden_extras.get(other) is some(extra) {
        not @has_room(other, extra.effort)
      }
    }

    extra = hidden_extras.get(date) else continue
    spec before = self
    @add_extra(date, extra) catch _ { continue }
    proof more_work_leaves_less_room(before, self, date)
  }
}

// Opens a date of rest with no extra, and with its regular ride if there's room for that.
fn Diary.reopen(edit self, date: Date) {
  spec was = old self
  require date >= @opened and @is_resting(date)
  claim if was.is_safe() { @is_safe() }
  claim @opened == was.opened and @regular == was.regular and identical(@earlier, was.earlier)
  claim every other: Int {
    @is_resting(other) == (other != date and was.is_resting(other))
  }

  claim every other: Int { other == date or @on(other) == was.on(other) }
  claim every other: Date {
    other == date or @hidden_regular(other) == was.hidden_regular(other)
  }

  claim @on(date) is none or @on(date) == was.hidden_regular(date)
  claim if was.hidden_regular(date) is some(booking) { not @has_room(date, booking.effort) }

  @resting.swap_remove(date)
  _ = @extras.swap_remove(date)
  hidden = @regular_on(date)

  // The ride is judged as any other would be, against the diary without it.
  if hidden is some(booking) { @called_off.add((date, booking.holder)) }
  proof if was.is_safe() { less_work_is_safe(was, self) }
  spec emptied = self
  if hidden is some(booking) and @clashes_with_extra(date, booking.effort).is_empty() {
    @called_off.swap_remove((date, booking.holder))
    proof if was.is_safe() { ride_with_room_is_safe(emptied, self, date, booking.effort) }
  }
}

// Every reason that one more ride wouldn't fit.
pub fn Diary.clashes_with_extra(self, date: Date, effort: Effort) -> List<Clash> {
  claim result.is_empty() == @has_room(date, effort)

  if @is_resting(date) { return [:resting(date)] }
  var found = List<Clash>()
  if @on(date) is not none { found.push(:taken(date)) }
  if effort is :hard and @is_hard(date - 1) { found.push(:hard_dates(date - 1)) }
  if effort is :hard and @is_hard(date + 1) { found.push(:hard_dates(date)) }
  over = @points_in(date / 7) + effort.points - @limit_in(date / 7)
  if over > 0 { found.push(:over_limit(date / 7 * 7, over)) }
  found
}

pub fn Diary.add_extra(edit self, date: Date, extra: Booking) {
  require date >= @opened
  claim if (old self).is_safe() { @is_safe() }
  claim @opened == old @opened and @regular == old @regular
  claim identical(@earlier, old @earlier)
  claim succeeds == (old self).has_room(date, extra.effort)
  claim every other: Int { @is_resting(other) == (old self).is_resting(other) }
  claim every other: Int {
    @on(other) == if succeeds and other == date { some(extra) } else { (old self).on(other) }
  }

  found = @clashes_with_extra(date, extra.effort)
  if not found.is_empty() { fail WouldBreak { clashes: found } }
  @extras[date] = extra
  prove every other: Int {
    @on(other) == if other == date { some(extra) } else { (old self).on(other) }
  }

  proof if (old self).is_safe() { ride_with_room_is_safe(old self, self, date, extra.effort) }
}

// ## What must never happen to a horse
// This is written out a second time, so that a slip in the checks above can't change what's proved.

pub spec fn Diary.is_safe(self) -> Bool {
  opaque

  @regular.is_safe()
    and (every date: Date { @is_safe_on(date) })
    and every week: WeekNumber { @is_within_limit(week) }
}

spec fn Diary.is_safe_on(self, date: Date) -> Bool {
  (@extra_on(date) is none or @regular_on(date) is none)
    and (@on(date) is none or (date >= @opened / 7 * 7 and not @is_resting(date)))
    and (score(@on(date)) < 3 or score(@on(date + 1)) < 3)
}

spec fn Diary.is_within_limit(self, week: WeekNumber) -> Bool {
  @week_score(week) <= @limit_in(week)
}

pub spec fn Diary.has_room(self, date: Date, effort: Effort) -> Bool {
  @on(date) is none
    and not @is_resting(date)
    and (effort is not :hard or (score(@on(date - 1)) < 3 and score(@on(date + 1)) < 3))
    and @week_score(date / 7) + score(Booking { holder: :owner, effort }) <= @limit_in(date / 7)
}

// Whether this is no ride, the date's agreed extra, or its regular ride if that wasn't called off.
pub spec fn Diary.may_bring_back(self, date: Date, ride: Booking?) -> Bool {
  booking = ride else return true
  @extras.get(date) == booking or @hidden_regular(date) == booking
}

spec fn Diary.hidden_regular(self, date: Date) -> Booking? {
  booking = try @plan_in(date / 7).days[date % 7]
  if @called_off.has((date, booking.holder)) { none } else { booking }
}

spec fn Diary.week_score(self, week: WeekNumber) -> Int {
  score(@on(7 * week))
    + score(@on(7 * week + 1))
    + score(@on(7 * week + 2))
    + score(@on(7 * week + 3))
    + score(@on(7 * week + 4))
    + score(@on(7 * week + 5))
    + score(@on(7 * week + 6))
}

// Whether the diary would be safe from next Monday on, and the night before, with this regular
// week.
pub spec fn Diary.would_be_safe(self, next: Week, today: Date) -> Bool {
  opaque

  monday = today / 7 * 7 + 7
  (every date: Date {
    date < monday or @extra_on(date) is none or @given_by(next, date) is none
  })
    and (every date: Date {
      date < monday - 1 or not @is_hard_pair_under(next, monday, date)
    })
    and every week: WeekNumber {
      week <= today / 7 or @week_score_under(next, monday, week) <= next.limit
    }
}

spec fn Diary.is_clear_around(self, next: Week, start: Int, date: Date) -> Bool {
  @extra_on(date) is none
    or (@given_by(next, date) is none
      and not @is_hard_pair_under(next, start, date - 1)
      and not @is_hard_pair_under(next, start, date)
      and @week_score_under(next, start, date / 7) <= next.limit)
}

spec fn Diary.is_hard_pair_under(self, next: Week, start: Int, first: Int) -> Bool {
  score(@on_under(next, start, first)) == 3 and score(@on_under(next, start, first + 1)) == 3
}

spec fn Diary.week_score_under(self, next: Week, start: Int, week: WeekNumber) -> Int {
  weekdays.sum(day => score(@on_under(next, start, 7 * week + day)))
}

spec fn without(ride: Booking?, holder: Holder, is_dropped: Bool) -> Booking? {
  if is_dropped and ride?.holder == holder { none } else { ride }
}

spec fn score(ride: Booking?) -> Int {
  match ride?.effort {
    none => 0
    some(:light) => 1
    some(:moderate) => 2
    some(:hard) => 3
  }
}

// A week with no extra ride has no more work than its plan.
proof fn plain_week(diary: Diary, week: WeekNumber) {
  claim if diary.plan_in(week).is_safe()
      and (every date in 7 * week..7 * week + 7 { diary.extra_on(date) is none }) {
    diary.is_within_limit(week)
  }

  plan = diary.plan_in(week)
  prove every day in 0..7 {
    diary.extra_on(7 * week + day) is not none
      or score(diary.on(7 * week + day)) <= score(plan.days[day])
  }

  safe_week_is_within_limit(plan)
}

proof fn less_work_is_safe(was: Diary, now: Diary) {
  require was.is_safe() and now.opened == was.opened and now.regular.is_safe()
  require every week: WeekNumber { now.limit_in(week) == was.limit_in(week) }
  require every date: Int {
    now.extra_on(date) is none or now.extra_on(date) == was.extra_on(date)
  }

  require every date: Int {
    now.regular_on(date) is none or now.regular_on(date) == was.regular_on(date)
  }

  claim now.is_safe()

  prove every date: Int { now.on(date) is none or now.on(date) == was.on(date) } by {
    prove if 0 <= date <= 2_932_899 { was.is_safe_on(date) }
  }

  prove every date: Date { now.is_safe_on(date) } by { prove was.is_safe_on(date) }
  prove every week: WeekNumber { now.is_within_limit(week) } by { prove was.is_within_limit(week) }
}

proof fn ride_with_room_is_safe(was: Diary, now: Diary, added: Date, effort: Effort) {
  require was.is_safe() and was.has_room(added, effort) and now.regular == was.regular
  require every week: WeekNumber { now.limit_in(week) == was.limit_in(week) }
  require now.extra_on(added) is none or now.regular_on(added) is none
  require every date: Int {
    date == added or now.regular_on(date) == was.regular_on(date)
  }

  require every date: Int {
    date == added or (now.on(date) == was.on(date) and now.extra_on(date) == was.extra_on(date))
  }

  require every date: Int { now.is_resting(date) == was.is_resting(date) }
  require now.on(added)?.effort == effort and now.opened == was.opened and added >= was.opened
  claim now.is_safe()

  prove every date: Date { now.is_safe_on(date) } by { prove was.is_safe_on(date) }
  prove every week: WeekNumber { now.is_within_limit(week) } by { prove was.is_within_limit(week) }
}

proof fn more_work_leaves_less_room(was: Diary, now: Diary, added: Date) {
  require every week: WeekNumber { now.limit_in(week) == was.limit_in(week) }
  require every date: Int { was.on(date) is none or now.on(date) == was.on(date) }
  require every date: Int {
    date == added or now.is_resting(date) == was.is_resting(date)
  }

  claim every date: Date, effort: Effort {
    if now.has_room(date, effort) and (date != added or not was.is_resting(date)) {
      was.has_room(date, effort)
    }
  }

  prove every week: WeekNumber { was.week_score(week) <= now.week_score(week) }
}

proof fn only_extras_clash(diary: Diary, next: Week, today: Date, monday: Date) {
  spec is_clear = not diary.is_hard_pair_under(next, monday, monday - 1)
    and every date: Date { date < monday or diary.is_clear_around(next, monday, date) }

  require next.is_safe() and monday == today / 7 * 7 + 7

  claim diary.would_be_safe(next, today) == is_clear

  if is_clear {
    prove every date: Date {
      date < monday - 1 or not diary.is_hard_pair_under(next, monday, date)
    } by {
      prove date < monday or diary.is_clear_around(next, monday, date)
      prove date < monday or date == 2_932_899 or diary.is_clear_around(next, monday, date + 1)
    }

    prove every week: WeekNumber {
      week <= today / 7 or diary.week_score_under(next, monday, week) <= next.limit
    } by {
      clear_week(diary, next, monday, week)
    }
  }
}

proof fn clear_week(diary: Diary, next: Week, monday: Date, week: WeekNumber) {
  claim if next.is_safe()
      and 7 * week >= monday
      and (every date: Date {
        date / 7 != week or diary.is_clear_around(next, monday, date)
      }) {
    diary.week_score_under(next, monday, week) <= next.limit
  }

  if 7 * week >= monday and every date in 7 * week..7 * week + 7 { diary.extra_on(date) is none } {
    prove every day in 0..7 {
      score(diary.on_under(next, monday, 7 * week + day)) <= score(next.days[day])
    }

    safe_week_is_within_limit(next)
  }
}

proof fn safe_week_is_within_limit(plan: Week) {
  claim if plan.is_safe() { weekdays.sum(day => score(plan.days[day])) <= plan.limit }
}

proof fn new_week_is_safe(was: Diary, now: Diary, today: Date) {
  spec monday = today / 7 * 7 + 7

  require was.is_safe()
    and now.opened == was.opened
    and now.regular.is_safe()
    and was.would_be_safe(now.regular, today)
  require every date: Int { now.extra_on(date) == was.extra_on(date) }
  require every date: Int {
    now.regular_on(date)
      == if date < monday { was.regular_on(date) } else { was.given_by(now.regular, date) }
  }

  require every date: Int { now.on(date) == was.on_under(now.regular, monday, date) }
  require every week: WeekNumber {
    week < was.opened / 7
      or now.limit_in(week)
        >= if week <= today / 7 { was.limit_in(week) } else { now.regular.limit }
  }

  claim now.is_safe()

  prove every date: Date { now.is_safe_on(date) } by { prove was.is_safe_on(date) }
  prove every week: WeekNumber { now.is_within_limit(week) } by {
    prove was.is_within_limit(week)
    prove week > today / 7 or now.week_score(week) == was.week_score(week)
    prove week <= today / 7
      or now.week_score(week) == was.week_score_under(now.regular, monday, week)
    prove week >= was.opened / 7 or every date in 7 * week..7 * week + 7 { now.on(date) is none }
  }
}
