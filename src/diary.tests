import ../share/dates { march }
import ../share/rides { Day, Rides }

const bo = Holder.arrangement("bo")

fn week_with(limit: Int, own: [(Day, Effort)], his: [(Day, Effort)] = []) -> Week {
  var week = Week { limit }
  week.book(:owner, Rides.of(own))
  week.book(bo, Rides.of(his))
  week
}

// The days of March that have a ride.
fn Diary.ridden(self) -> List<Int> {
  List.filled_by(31, i => i + 1).filter(day => @on(march(day)) is not none)
}

fn sentences(clashes: [Clash]) -> List<Text> { clashes.map(clash => clash.sentence()) }

test "a diary starts with its whole first week, and nothing before it" {
  diary = Diary(week_with(10, [(:monday, :hard), (:sunday, :light)]), march(10))
  expect diary.ridden() == [8, 14, 15, 21, 22, 28, 29]
}

test "a new regular week starts next Monday, and the weeks before it stay as they were" {
  var diary = Diary(week_with(10, [(:monday, :hard)]), march(3))
  diary.replan(week_with(10, [(:tuesday, :light)]), march(15))
  diary.replan(week_with(10, [(:friday, :light)]), march(21))
  expect diary.ridden() == [1, 8, 15, 26]
}

test "a lower limit starts next Monday, and a higher one at once" {
  var diary = Diary(week_with(10, []), march(3))
  for (limit, this_week) in [(8, 10), (9, 10), (12, 12), (10, 12)] {
    diary.replan(week_with(limit, []), march(10))
    expect [1, 8, 15].map(day => diary.limit_in(march(day) / 7)) == [10, this_week, limit]
  }
}

test "an ending keeps today's ride, and drops the later ones and their extras" {
  var diary = Diary(week_with(10, [], [(:tuesday, :light), (:friday, :light)]), march(3))
  for day in [6, 13] {
    diary.add_extra(march(day), Booking { holder: bo, effort: :light })
  }

  diary.add_extra(march(14), Booking { holder: :owner, effort: :light })
  diary.release(bo, march(9))
  expect diary.ridden() == [2, 5, 6, 9, 14]
}

test "a call-off is of one holder's ride, and a rest is of everyone's" {
  var diary = Diary(week_with(10, [], [(:friday, :light)]), march(3))
  diary.call_off(march(12))
  diary.rest(march(19), march(19))
  expect diary.ridden() == [5, 26]
  diary.release(bo, march(3))
  diary.replan(week_with(10, [(:friday, :light)]), march(3))
  expect diary.ridden() == [12, 26]
  diary.call_off(march(12))
  diary.replan(week_with(10, [(:friday, :hard)]), march(3))
  expect diary.ridden() == [26]
}

test "a regular week is refused for each date and week that it would break" {
  var diary = Diary(week_with(10, [(:sunday, :hard)]), march(3))
  for day in [17, 12, 10] {
    diary.add_extra(march(day), Booking { holder: bo, effort: :hard })
  }

  next = week_with(9, [(:monday, :hard), (:wednesday, :light), (:saturday, :hard)])
  expect diary.replan(next, march(3)) fails e
    and sentences(e.clashes) == [
      "Sunday 7 March and Monday 8 March would be hard days in a row.",
      "Wednesday 10 March already has a ride.",
      "The week of 8 March would be 3 points over the limit.",
      "Friday 12 March and Saturday 13 March would be hard days in a row.",
      "Wednesday 17 March already has a ride.",
    ]
}

test "an extra ride has to fit round the rides before it and after it" {
  var diary = Diary(week_with(7, [(:monday, :hard)], [(:saturday, :hard)]), march(3))
  diary.rest(march(10), march(10))
  expect diary.clashes_with_extra(march(3), :light).is_empty()
  expect diary.clashes_with_extra(march(10), :light) == [:resting(march(10))]
  expect diary.clashes_with_extra(march(6), :light) == [:taken(march(6))]
  expect diary.clashes_with_extra(march(7), :hard)
    == [:hard_dates(march(6)), :hard_dates(march(7)), :over_limit(march(1), 2)]
}
