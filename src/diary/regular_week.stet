// Changing the regular week that fills a diary.
part of diary

// Every reason that a safe regular week couldn't take over from next Monday. It can only clash with
// the Sunday before, or in a week that has an extra ride.
pub fn Diary.clashes_with_week(self, next: Week, today: Date) -> List<Clash> {
  claim if @is_safe() and next.is_safe() { result.is_empty() == @would_be_safe(next, today) }

  monday = next_monday(today)
  var found = List<Clash>()
  starts_badly = @is_hard(monday - 1) and @on_under(next, monday, monday)?.effort == :hard
  if starts_badly { found.push(:hard_dates(monday - 1)) }
  ahead = @extras.keys().filter(date => date >= monday).sorted()
  for done, date in ahead {
    invariant found.is_empty()
      == (not starts_badly
        and every earlier in ahead[..done] { @is_clear_around(next, monday, earlier) })

    add_new(edit found, @clashes_around(next, monday, date))
  }

  prove found.is_empty()
    == (not starts_badly
      and every date: Date { date < monday or @is_clear_around(next, monday, date) })
  proof if @is_safe() and next.is_safe() { only_extras_clash(self, next, today, monday) }
  found
}

fn add_new(edit found: List<Clash>, more: [Clash]) {
  claim found.is_empty() == (old found.is_empty() and more.is_empty())

  for clash in more {
    if not found.has(clash) { found.push(clash) }
  }
}

fn Diary.clashes_around(self, next: Week, start: Date, date: Date) -> List<Clash> {
  claim result.is_empty() == @is_clear_around(next, start, date)

  var found = List<Clash>()
  if @extra_on(date) is none { return found }
  if @regular_under(next, date) is not none { found.push(:taken(date)) }
  if @on_under(next, start, date)?.effort == :hard {
    if @on_under(next, start, date - 1)?.effort == :hard { found.push(:hard_dates(date - 1)) }
    if @on_under(next, start, date + 1)?.effort == :hard { found.push(:hard_dates(date)) }
  }

  week = date / 7
  over =
    weekdays.sum(day => @on_under(next, start, 7 * week + day)?.effort.points else 0) - next.limit
  if over > 0 { found.push(:over_limit(7 * week, over)) }
  found
}

// The ride that a date would have if `next` were the regular week from `start` on.
fn Diary.on_under(self, next: Week, start: Int, date: Int) -> Booking? {
  if date < start or @extra_on(date) is not none { @on(date) } else { @regular_under(next, date) }
}

// The new week's rides and a lower limit start next Monday, and a higher limit applies at once.
pub fn Diary.replan(edit self, next: Week, today: Date) {
  spec was = old self
  spec monday = today / 7 * 7 + 7
  claim if was.is_safe() and next.is_safe() {
    @is_safe() and succeeds == was.would_be_safe(next, today)
  }

  claim @opened == was.opened and if succeeds { @regular == next }
  claim every date: Int { @is_resting(date) == was.is_resting(date) }
  claim every date: Int {
    @on(date) == if succeeds { was.on_under(next, monday, date) } else { was.on(date) }
  }

  claim if succeeds {
    every week: WeekNumber {
      week < @opened / 7
        or @limit_in(week)
          == if week < today / 7 {
            was.limit_in(week)
          } else if week == today / 7 {
            max(was.limit_in(week), next.limit)
          } else {
            next.limit
          }
    }
  }

  found = @clashes_with_week(next, today)
  if not found.is_empty() { fail WouldBreak { clashes: found } }
  this_week = @keep_weeks_so_far(today)
  @earlier[this_week].limit = max(@earlier[this_week].limit, next.limit)
  @regular = next
  prove every date: Int {
    @regular_on(date)
      == if date < monday { was.regular_on(date) } else { was.regular_under(next, date) }
  }

  prove every date: Int { @on(date) == was.on_under(next, monday, date) }
  proof if was.is_safe() and next.is_safe() { new_week_is_safe(was, self, today) }
}

// Drops a holder's rides after today.
pub fn Diary.release(edit self, holder: Holder, today: Date) {
  spec was = old self
  claim if was.is_safe() { @is_safe() }
  claim @opened == was.opened
  claim every date: Int { @is_resting(date) == was.is_resting(date) }
  claim every date: Int { date > today or @on(date) == was.on(date) }
  claim if was.is_safe() {
    every date: Date {
      @on(date) == if date > today and was.on(date)?.holder == holder { none } else { was.on(date) }
    }
  }

  this_week = @keep_weeks_so_far(today)
  @earlier[this_week].release(holder, today % 7 + 1)
  @regular.release(holder)
  @extras.retain((date, extra) => date <= today or extra.holder != holder)
  @called_off.retain(((date, other)) => date <= today or other != holder)
  prove every date: Int {
    @extra_on(date) == without(was.extra_on(date), holder, date > today)
  }

  prove every date: Int {
    date < @opened / 7 * 7
      or @plan_in(date / 7).days[date % 7]
        == without(was.plan_in(date / 7).days[date % 7], holder, date > today)
  }

  prove every date: Int {
    @regular_on(date) == without(was.regular_on(date), holder, date > today)
  }

  proof if was.is_safe() { less_work_is_safe(was, self) }
}

// Saves the weeks up to this one as they are, and returns this one's position among them.
fn Diary.keep_weeks_so_far(edit self, today: Date) -> Int {
  claim result == today / 7 - @opened / 7 and result >= 0 and @earlier.size == result + 1
  claim identical(self, Diary { ..old self, earlier: @earlier })
  claim every week: Int { identical(@plan_in(week), (old self).plan_in(week)) }

  this_week = today / 7 - @opened / 7
  if today < @opened or @earlier.size > this_week + 1 { panic("the date never goes back") }
  @earlier.grow_by(this_week + 1 - @earlier.size, @regular)
  this_week
}
