// Why each change keeps a diary safe. Only the prover reads these.
part of diary

// A week with no extra ride has no more work than its plan.
proof fn plain_week(diary: Diary, week: WeekNumber) {
  claim if diary.plan_in(week).is_safe()
      and (every date in 7 * week..7 * week + 7 { diary.extra_on(date) is none }) {
    diary.is_within_limit(week)
  }

  plan = diary.plan_in(week)
  prove every day in 0..7 {
    diary.extra_on(7 * week + day) is not none
      or score(diary.on(7 * week + day)) <= score(plan.days[day])
  }

  safe_week_is_within_limit(plan)
}

proof fn less_work_is_safe(was: Diary, now: Diary) {
  require was.is_safe() and now.opened == was.opened and now.regular.is_safe()
  require every week: WeekNumber { now.limit_in(week) == was.limit_in(week) }
  require every date: Int {
    now.extra_on(date) is none or now.extra_on(date) == was.extra_on(date)
  }

  require every date: Int {
    now.regular_on(date) is none or now.regular_on(date) == was.regular_on(date)
  }

  claim now.is_safe()

  prove every date: Int { now.on(date) is none or now.on(date) == was.on(date) } by {
    // `is_safe` only speaks of a Date, and no other number has an extra ride.
    prove if 0 <= date <= last_date { was.is_safe_on(date) }
  }

  prove every date: Date { now.is_safe_on(date) } by { prove was.is_safe_on(date) }
  prove every week: WeekNumber { now.is_within_limit(week) } by { prove was.is_within_limit(week) }
}

proof fn ride_with_room_is_safe(was: Diary, now: Diary, added: Date, effort: Effort) {
  require was.is_safe() and was.has_room(added, effort) and now.regular == was.regular
  require every week: WeekNumber { now.limit_in(week) == was.limit_in(week) }
  require now.extra_on(added) is none or now.regular_on(added) is none
  require every date: Int {
    date == added or now.regular_on(date) == was.regular_on(date)
  }

  require every date: Int {
    date == added or (now.on(date) == was.on(date) and now.extra_on(date) == was.extra_on(date))
  }

  require every date: Int { now.is_resting(date) == was.is_resting(date) }
  require now.on(added)?.effort == effort and now.opened == was.opened and added >= was.opened
  claim now.is_safe()

  prove every date: Date { now.is_safe_on(date) } by { prove was.is_safe_on(date) }
  prove every week: WeekNumber { now.is_within_limit(week) } by { prove was.is_within_limit(week) }
}

proof fn more_work_leaves_less_room(was: Diary, now: Diary, added: Date) {
  require every week: WeekNumber { now.limit_in(week) == was.limit_in(week) }
  require every date: Int { was.on(date) is none or now.on(date) == was.on(date) }
  require every date: Int {
    date == added or now.is_resting(date) == was.is_resting(date)
  }

  claim every date: Date, effort: Effort {
    if now.has_room(date, effort) and (date != added or not was.is_resting(date)) {
      was.has_room(date, effort)
    }
  }

  prove every week: WeekNumber { was.week_score(week) <= now.week_score(week) }
}

proof fn only_extras_clash(diary: Diary, next: Week, today: Date, monday: Date) {
  spec is_clear = not diary.is_hard_pair_under(next, monday, monday - 1)
    and every date: Date { date < monday or diary.is_clear_around(next, monday, date) }

  require next.is_safe() and monday == today / 7 * 7 + 7

  claim diary.would_be_safe(next, today) == is_clear

  if is_clear {
    prove every date: Date {
      date < monday - 1 or not diary.is_hard_pair_under(next, monday, date)
    } by {
      prove date < monday or diary.is_clear_around(next, monday, date)

      // The day after the last Date isn't one, so it has no extra ride to clash with.
      prove date < monday or date == last_date or diary.is_clear_around(next, monday, date + 1)
    }

    prove every week: WeekNumber {
      week <= today / 7 or diary.week_score_under(next, monday, week) <= next.limit
    } by {
      clear_week(diary, next, monday, week)
    }
  }
}

proof fn clear_week(diary: Diary, next: Week, monday: Date, week: WeekNumber) {
  claim if next.is_safe()
      and 7 * week >= monday
      and (every date: Date {
        date / 7 != week or diary.is_clear_around(next, monday, date)
      }) {
    diary.week_score_under(next, monday, week) <= next.limit
  }

  if 7 * week >= monday and every date in 7 * week..7 * week + 7 { diary.extra_on(date) is none } {
    prove every day in 0..7 {
      score(diary.on_under(next, monday, 7 * week + day)) <= score(next.days[day])
    }

    safe_week_is_within_limit(next)
  }
}

proof fn safe_week_is_within_limit(plan: Week) {
  claim if plan.is_safe() { weekdays.sum(day => score(plan.days[day])) <= plan.limit }
}

proof fn new_week_is_safe(was: Diary, now: Diary, today: Date) {
  spec monday = today / 7 * 7 + 7

  require was.is_safe()
    and now.opened == was.opened
    and now.regular.is_safe()
    and was.would_be_safe(now.regular, today)
  require every date: Int { now.extra_on(date) == was.extra_on(date) }
  require every date: Int {
    now.regular_on(date)
      == if date < monday { was.regular_on(date) } else { was.regular_under(now.regular, date) }
  }

  require every date: Int { now.on(date) == was.on_under(now.regular, monday, date) }
  require every week: WeekNumber {
    week < was.opened / 7
      or now.limit_in(week)
        >= if week <= today / 7 { was.limit_in(week) } else { now.regular.limit }
  }

  claim now.is_safe()

  prove every date: Date { now.is_safe_on(date) } by { prove was.is_safe_on(date) }
  prove every week: WeekNumber { now.is_within_limit(week) } by {
    prove was.is_within_limit(week)
    prove week > today / 7 or now.week_score(week) == was.week_score(week)
    prove week <= today / 7
      or now.week_score(week) == was.week_score_under(now.regular, monday, week)
    prove week >= was.opened / 7 or every date in 7 * week..7 * week + 7 { now.on(date) is none }
  }
}
