// Changing single dates of a diary: extra rides, call-offs and rests.
part of diary

// Every reason that one more ride wouldn't fit.
pub fn Diary.clashes_with_extra(self, date: Date, effort: Effort) -> List<Clash> {
  claim result.is_empty() == @has_room(date, effort)

  if @is_resting(date) { return [:resting(date)] }
  var found = List<Clash>()
  if @on(date) is not none { found.push(:taken(date)) }
  if effort is :hard and @is_hard(date - 1) { found.push(:hard_dates(date - 1)) }
  if effort is :hard and @is_hard(date + 1) { found.push(:hard_dates(date)) }
  over = @points_in(date / 7) + effort.points - @limit_in(date / 7)
  if over > 0 { found.push(:over_limit(date / 7 * 7, over)) }
  found
}

pub fn Diary.add_extra(edit self, date: Date, extra: Booking) {
  require date >= @opened
  claim if (old self).is_safe() { @is_safe() }
  claim @opened == old @opened and @regular == old @regular
  claim identical(@earlier, old @earlier)
  claim succeeds == (old self).has_room(date, extra.effort)
  claim every other: Int { @is_resting(other) == (old self).is_resting(other) }
  claim every other: Int {
    @on(other) == if succeeds and other == date { some(extra) } else { (old self).on(other) }
  }

  found = @clashes_with_extra(date, extra.effort)
  if not found.is_empty() { fail WouldBreak { clashes: found } }
  @extras[date] = extra
  prove every other: Int {
    @on(other) == if other == date { some(extra) } else { (old self).on(other) }
  }

  proof if (old self).is_safe() { ride_with_room_is_safe(old self, self, date, extra.effort) }
}

pub fn Diary.call_off(edit self, date: Date) {
  claim if (old self).is_safe() { @is_safe() }
  claim @opened == old @opened and @regular == old @regular
  claim every other: Int { @is_resting(other) == (old self).is_resting(other) }
  claim every other: Int {
    @on(other) == if other == date { none } else { (old self).on(other) }
  }

  // It leaves nothing on that date for the end of a later rest to bring back.
  claim if date >= @opened and not @is_resting(date) {
    every booking: Booking { not @may_bring_back(date, booking) }
  }

  if @regular_on(date) is some(booking) { @called_off.add((date, booking.holder)) }
  _ = @extras.swap_remove(date)
  proof if (old self).is_safe() { less_work_is_safe(old self, self) }
}

pub fn Diary.rest(edit self, first: Date, last: Date) {
  claim if (old self).is_safe() { @is_safe() }
  claim @opened == old @opened and @regular == old @regular
  claim every date: Int {
    @is_resting(date) == (first <= date <= last or (old self).is_resting(date))
  }

  claim every date: Int {
    @on(date) == if first <= date <= last { none } else { (old self).on(date) }
  }

  claim every date: Date, booking: Booking {
    @may_bring_back(date, booking) == (old self).may_bring_back(date, booking)
  }

  for date in first..=last {
    invariant every other: Int {
      @resting.has(other) == (first <= other < date or (old @resting).has(other))
    }

    @resting.add(date)
  }

  proof if (old self).is_safe() { less_work_is_safe(old self, self) }
}
