// Cutting a rest short, which takes two passes over its dates.
part of diary

// Opens these dates of rest, and brings back their rides. Other work may have taken a ride's room
// meanwhile, and then it stays off. Regular rides get the room first, and earlier dates.
pub fn Diary.cut_short(edit self, first: Date, last: Date) {
  spec was = old self
  require first >= @opened and @is_resting_throughout(first, last)
  claim if was.is_safe() { @is_safe() }
  claim @opened == was.opened and @regular == was.regular
  claim every date: Int {
    @is_resting(date) == (was.is_resting(date) and not (first <= date <= last))
  }

  claim every date: Int { first <= date <= last or @on(date) == was.on(date) }
  claim every date: Date {
    not (first <= date <= last) or was.may_bring_back(date, @on(date))
  }

  // No ride stays off that there's room for.
  claim every date: Date, booking: Booking {
    if first <= date <= last and was.may_bring_back(date, booking) {
      not @has_room(date, booking.effort)
    }
  }

  hidden_extras = copy @extras
  @reopen_with_regular_rides(first, last)
  @bring_back_extras(hidden_extras, first, last)
}

// The first pass of `cut_short`, which leaves these dates with no extras.
fn Diary.reopen_with_regular_rides(edit self, first: Date, last: Date) {
  spec was = old self
  require first >= @opened and @is_resting_throughout(first, last)
  claim is_reopened(was, self, first, last)

  for date in first..=last {
    invariant is_reopened(was, self, first, date - 1)
    invariant every other: Date {
      other < date or @hidden_regular(other) == was.hidden_regular(other)
    }

    spec before = self
    @reopen(date)
    proof more_work_leaves_less_room(before, self, date)
  }
}

// Opens a date of rest with no extra, and with its regular ride if there's room for that.
fn Diary.reopen(edit self, date: Date) {
  spec was = old self
  require date >= @opened and @is_resting(date)
  claim if was.is_safe() { @is_safe() }
  claim @opened == was.opened and @regular == was.regular and identical(@earlier, was.earlier)
  claim every other: Int {
    @is_resting(other) == (other != date and was.is_resting(other))
  }

  claim every other: Int { other == date or @on(other) == was.on(other) }
  claim every other: Date {
    other == date or @hidden_regular(other) == was.hidden_regular(other)
  }

  claim @on(date) is none or @on(date) == was.hidden_regular(date)
  claim if was.hidden_regular(date) is some(booking) { not @has_room(date, booking.effort) }

  @resting.swap_remove(date)
  _ = @extras.swap_remove(date)
  hidden = @regular_on(date)

  // The ride is judged as any other would be, against the diary without it.
  if hidden is some(booking) { @called_off.add((date, booking.holder)) }
  proof if was.is_safe() { less_work_is_safe(was, self) }
  spec emptied = self
  if hidden is some(booking) and @clashes_with_extra(date, booking.effort).is_empty() {
    @called_off.swap_remove((date, booking.holder))
    proof if was.is_safe() { ride_with_room_is_safe(emptied, self, date, booking.effort) }
  }
}

// The second pass, which adds each of these dates' extras that there's still room for.
fn Diary.bring_back_extras(edit self, hidden: Map<Date, Booking>, first: Date, last: Date) {
  spec was = old self
  require first >= @opened
  claim has_extras_back(was, self, hidden, first, last)

  for date in first..=last {
    invariant has_extras_back(was, self, hidden, first, date - 1)

    extra = hidden.get(date) else continue
    spec before = self
    @add_extra(date, extra) catch _ { continue }
    proof more_work_leaves_less_room(before, self, date)
  }
}

// ## What each pass has done, once it has got as far as `last`

spec fn is_reopened(was: Diary, now: Diary, first: Date, last: Int) -> Bool {
  keeps_plans(was, now)
    and (every date: Int {
      now.is_resting(date) == (was.is_resting(date) and not (first <= date <= last))
    })
    and (every date: Int { first <= date <= last or now.on(date) == was.on(date) })
    and (every date: Date {
      not (first <= date <= last)
        or now.on(date) is none
        or now.on(date) == was.hidden_regular(date)
    })
    and every date: Date {
      if first <= date <= last and was.hidden_regular(date) is some(booking) {
        not now.has_room(date, booking.effort)
      }
    }
}

spec fn has_extras_back(
  was: Diary,
  now: Diary,
  hidden: Map<Date, Booking>,
  first: Date,
  last: Int,
) -> Bool {
  keeps_plans(was, now)
    and (every date: Int { now.is_resting(date) == was.is_resting(date) })
    and (every date: Int { first <= date <= last or now.on(date) == was.on(date) })
    and (every date: Date {
      now.on(date) == was.on(date) or now.on(date) == hidden.get(date)
    })
    and (every date: Date, effort: Effort {
      if now.has_room(date, effort) { was.has_room(date, effort) }
    })
    and every date: Date {
      if first <= date <= last and hidden.get(date) is some(extra) {
        not now.has_room(date, extra.effort)
      }
    }
}

// Whether it has the same regular weeks, and is safe if it was.
spec fn keeps_plans(was: Diary, now: Diary) -> Bool {
  (not was.is_safe() or now.is_safe())
    and now.opened == was.opened
    and now.regular == was.regular
    and identical(now.earlier, was.earlier)
}
