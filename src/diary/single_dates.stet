// Changing single dates of a diary: extra rides, call-offs, rests and cutting a rest short.
part of diary

// Every reason that one more ride wouldn't fit.
pub fn Diary.clashes_with_extra(self, date: Date, effort: Effort) -> List<Clash> {
  claim result.is_empty() == @has_room(date, effort)

  if @is_resting(date) { return [:resting(date)] }
  var found = List<Clash>()
  if @on(date) is not none { found.push(:taken(date)) }
  if effort is :hard and @is_hard(date - 1) { found.push(:hard_dates(date - 1)) }
  if effort is :hard and @is_hard(date + 1) { found.push(:hard_dates(date)) }
  over = @points_in(date / 7) + effort.points - @limit_in(date / 7)
  if over > 0 { found.push(:over_limit(date / 7 * 7, over)) }
  found
}

pub fn Diary.add_extra(edit self, date: Date, extra: Booking) {
  require date >= @opened
  claim if (old self).is_safe() { @is_safe() }
  claim @opened == old @opened and @regular == old @regular
  claim identical(@earlier, old @earlier)
  claim succeeds == (old self).has_room(date, extra.effort)
  claim every other: Int { @is_resting(other) == (old self).is_resting(other) }
  claim every other: Int {
    @on(other) == if succeeds and other == date { some(extra) } else { (old self).on(other) }
  }

  found = @clashes_with_extra(date, extra.effort)
  if not found.is_empty() { fail WouldBreak { clashes: found } }
  @extras[date] = extra
  prove every other: Int {
    @on(other) == if other == date { some(extra) } else { (old self).on(other) }
  }

  proof if (old self).is_safe() { ride_with_room_is_safe(old self, self, date, extra.effort) }
}

pub fn Diary.call_off(edit self, date: Date) {
  claim if (old self).is_safe() { @is_safe() }
  claim @opened == old @opened and @regular == old @regular
  claim every other: Int { @is_resting(other) == (old self).is_resting(other) }
  claim every other: Int {
    @on(other) == if other == date { none } else { (old self).on(other) }
  }

  // It leaves nothing on that date for the end of a later rest to bring back.
  claim if date >= @opened and not @is_resting(date) {
    every booking: Booking { not @may_bring_back(date, booking) }
  }

  if @regular_on(date) is some(booking) { @called_off.add((date, booking.holder)) }
  _ = @extras.swap_remove(date)
  proof if (old self).is_safe() { less_work_is_safe(old self, self) }
}

pub fn Diary.rest(edit self, first: Date, last: Date) {
  claim if (old self).is_safe() { @is_safe() }
  claim @opened == old @opened and @regular == old @regular
  claim every date: Int {
    @is_resting(date) == (first <= date <= last or (old self).is_resting(date))
  }

  claim every date: Int {
    @on(date) == if first <= date <= last { none } else { (old self).on(date) }
  }

  claim every date: Date, booking: Booking {
    @may_bring_back(date, booking) == (old self).may_bring_back(date, booking)
  }

  for date in first..=last {
    invariant every other: Int {
      @resting.has(other) == (first <= other < date or (old @resting).has(other))
    }

    @resting.add(date)
  }

  proof if (old self).is_safe() { less_work_is_safe(old self, self) }
}

// Opens these dates of rest, and brings back their rides. Other work may have taken a ride's room
// meanwhile, and then it stays off. Regular rides get the room first, and earlier dates.
pub fn Diary.cut_short(edit self, first: Date, last: Date) {
  spec was = old self
  require first >= @opened and @is_resting_throughout(first, last)
  claim if was.is_safe() { @is_safe() }
  claim @opened == was.opened and @regular == was.regular
  claim every date: Int {
    @is_resting(date) == (was.is_resting(date) and not (first <= date <= last))
  }

  claim every date: Int { first <= date <= last or @on(date) == was.on(date) }
  claim every date: Date {
    not (first <= date <= last) or was.may_bring_back(date, @on(date))
  }

  // No ride stays off that there's room for.
  claim every date: Date, booking: Booking {
    if first <= date <= last and was.may_bring_back(date, booking) {
      not @has_room(date, booking.effort)
    }
  }

  hidden_extras = copy @extras
  for date in first..=last {
    invariant if was.is_safe() { @is_safe() }
    invariant @opened == was.opened and @regular == was.regular and identical(@earlier, was.earlier)
    invariant every other: Int {
      @is_resting(other) == (was.is_resting(other) and not (first <= other < date))
    }

    invariant every other: Int { first <= other < date or @on(other) == was.on(other) }
    invariant every other: Date {
      other < date or @hidden_regular(other) == was.hidden_regular(other)
    }

    invariant every other: Date {
      not (first <= other < date) or @on(other) is none or @on(other) == was.hidden_regular(other)
    }

    invariant every other: Date {
      if first <= other < date and was.hidden_regular(other) is some(booking) {
        not @has_room(other, booking.effort)
      }
    }

    spec before = self
    @reopen(date)
    proof more_work_leaves_less_room(before, self, date)
  }

  for date in first..=last {
    invariant if was.is_safe() { @is_safe() }
    invariant @opened == was.opened and @regular == was.regular and identical(@earlier, was.earlier)
    invariant every other: Int {
      @is_resting(other) == (was.is_resting(other) and not (first <= other <= last))
    }

    invariant every other: Int { first <= other <= last or @on(other) == was.on(other) }
    invariant every other: Date {
      not (first <= other <= last) or was.may_bring_back(other, @on(other))
    }

    invariant every other: Date {
      if first <= other <= last and was.hidden_regular(other) is some(booking) {
        not @has_room(other, booking.effort)
      }
    }

    invariant every other: Date {
      if first <= other < date and hidden_extras.get(other) is some(extra) {
        not @has_room(other, extra.effort)
      }
    }

    extra = hidden_extras.get(date) else continue
    spec before = self
    @add_extra(date, extra) catch _ { continue }
    proof more_work_leaves_less_room(before, self, date)
  }
}

// Opens a date of rest with no extra, and with its regular ride if there's room for that.
fn Diary.reopen(edit self, date: Date) {
  spec was = old self
  require date >= @opened and @is_resting(date)
  claim if was.is_safe() { @is_safe() }
  claim @opened == was.opened and @regular == was.regular and identical(@earlier, was.earlier)
  claim every other: Int {
    @is_resting(other) == (other != date and was.is_resting(other))
  }

  claim every other: Int { other == date or @on(other) == was.on(other) }
  claim every other: Date {
    other == date or @hidden_regular(other) == was.hidden_regular(other)
  }

  claim @on(date) is none or @on(date) == was.hidden_regular(date)
  claim if was.hidden_regular(date) is some(booking) { not @has_room(date, booking.effort) }

  @resting.swap_remove(date)
  _ = @extras.swap_remove(date)
  hidden = @regular_on(date)

  // The ride is judged as any other would be, against the diary without it.
  if hidden is some(booking) { @called_off.add((date, booking.holder)) }
  proof if was.is_safe() { less_work_is_safe(was, self) }
  spec emptied = self
  if hidden is some(booking) and @clashes_with_extra(date, booking.effort).is_empty() {
    @called_off.swap_remove((date, booking.holder))
    proof if was.is_safe() { ride_with_room_is_safe(emptied, self, date, booking.effort) }
  }
}
