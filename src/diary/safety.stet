// What must never happen to a horse, for the diary's claims. This is written out a second time, so
// that a slip in the diary's own checks can't change what's proved.
part of diary

pub spec fn Diary.is_safe(self) -> Bool {
  opaque

  @regular.is_safe()
    and (every date: Date { @is_safe_on(date) })
    and every week: WeekNumber { @is_within_limit(week) }
}

spec fn Diary.is_safe_on(self, date: Date) -> Bool {
  (@extra_on(date) is none or @regular_on(date) is none)
    and (@on(date) is none or (date >= @opened / 7 * 7 and not @is_resting(date)))
    and (score(@on(date)) < 3 or score(@on(date + 1)) < 3)
}

spec fn Diary.is_within_limit(self, week: WeekNumber) -> Bool {
  @week_score(week) <= @limit_in(week)
}

pub spec fn Diary.has_room(self, date: Date, effort: Effort) -> Bool {
  @on(date) is none
    and not @is_resting(date)
    and (effort is not :hard or (score(@on(date - 1)) < 3 and score(@on(date + 1)) < 3))
    and @week_score(date / 7) + score(Booking { holder: :owner, effort }) <= @limit_in(date / 7)
}

// Whether this is no ride, the date's agreed extra, or its regular ride if that wasn't called off.
pub spec fn Diary.may_bring_back(self, date: Date, ride: Booking?) -> Bool {
  booking = ride else return true
  @extras.get(date) == booking or @hidden_regular(date) == booking
}

spec fn Diary.hidden_regular(self, date: Date) -> Booking? {
  booking = try @plan_in(date / 7).days[date % 7]
  if @called_off.has((date, booking.holder)) { none } else { booking }
}

spec fn Diary.week_score(self, week: WeekNumber) -> Int {
  score(@on(7 * week))
    + score(@on(7 * week + 1))
    + score(@on(7 * week + 2))
    + score(@on(7 * week + 3))
    + score(@on(7 * week + 4))
    + score(@on(7 * week + 5))
    + score(@on(7 * week + 6))
}

// Whether the diary would be safe from next Monday on, and the night before, with this regular
// week.
pub spec fn Diary.would_be_safe(self, next: Week, today: Date) -> Bool {
  opaque

  monday = today / 7 * 7 + 7
  (every date: Date {
    date < monday or @extra_on(date) is none or @regular_under(next, date) is none
  })
    and (every date: Date {
      date < monday - 1 or not @is_hard_pair_under(next, monday, date)
    })
    and every week: WeekNumber {
      week <= today / 7 or @week_score_under(next, monday, week) <= next.limit
    }
}

spec fn Diary.is_clear_around(self, next: Week, start: Int, date: Date) -> Bool {
  @extra_on(date) is none
    or (@regular_under(next, date) is none
      and not @is_hard_pair_under(next, start, date - 1)
      and not @is_hard_pair_under(next, start, date)
      and @week_score_under(next, start, date / 7) <= next.limit)
}

spec fn Diary.is_hard_pair_under(self, next: Week, start: Int, first: Int) -> Bool {
  score(@on_under(next, start, first)) == 3 and score(@on_under(next, start, first + 1)) == 3
}

spec fn Diary.week_score_under(self, next: Week, start: Int, week: WeekNumber) -> Int {
  weekdays.sum(day => score(@on_under(next, start, 7 * week + day)))
}

spec fn without(ride: Booking?, holder: Holder, is_dropped: Bool) -> Booking? {
  if is_dropped and ride?.holder == holder { none } else { ride }
}

spec fn score(ride: Booking?) -> Int {
  match ride?.effort {
    none => 0
    some(:light) => 1
    some(:moderate) => 2
    some(:hard) => 3
  }
}
