import random
import ../share/dates { march }
import ../share/rides { Day, Rides }
import ./model_diary { Ride }

const bo = Holder.arrangement("bo")

fn week_with(limit: Int, own: [(Day, Effort)], his: [(Day, Effort)] = []) -> Week {
  var week = Week { limit }
  week.book(:owner, Rides.of(own))
  week.book(bo, Rides.of(his))
  week
}

// The days of March that have a ride.
fn Diary.ridden(self) -> List<Int> {
  List.filled_by(31, i => i + 1).filter(day => @on(march(day)) is not none)
}

fn sentences(clashes: [Clash]) -> List<Text> { clashes.map(clash => clash.sentence()) }

test "a diary starts with its whole first week, and nothing before it" {
  diary = Diary(week_with(10, [(:monday, :hard), (:sunday, :light)]), march(10))
  expect diary.ridden() == [8, 14, 15, 21, 22, 28, 29]
}

test "a new regular week starts next Monday, and the weeks before it stay as they were" {
  var diary = Diary(week_with(10, [(:monday, :hard)]), march(3))
  diary.replan(week_with(10, [(:tuesday, :light)]), march(15))
  diary.replan(week_with(10, [(:friday, :light)]), march(21))
  expect diary.ridden() == [1, 8, 15, 26]
}

test "a lower limit starts next Monday, and a higher one at once" {
  var diary = Diary(week_with(10, []), march(3))
  for (limit, this_week) in [(8, 10), (9, 10), (12, 12), (10, 12)] {
    diary.replan(week_with(limit, []), march(10))
    expect [1, 8, 15].map(day => diary.limit_in(march(day) / 7)) == [10, this_week, limit]
  }
}

test "an ending keeps today's ride, and drops the later ones and their extras" {
  var diary = Diary(week_with(10, [], [(:tuesday, :light), (:friday, :light)]), march(3))
  for day in [6, 13] {
    diary.add_extra(march(day), Booking { holder: bo, effort: :light })
  }

  diary.add_extra(march(14), Booking { holder: :owner, effort: :light })
  diary.release(bo, march(9))
  expect diary.ridden() == [2, 5, 6, 9, 14]
}

test "a call-off is of one holder's ride, and a rest is of everyone's" {
  var diary = Diary(week_with(10, [], [(:friday, :light)]), march(3))
  diary.call_off(march(12))
  diary.rest(march(19), march(19))
  expect diary.ridden() == [5, 26]
  diary.release(bo, march(3))
  diary.replan(week_with(10, [(:friday, :light)]), march(3))
  expect diary.ridden() == [12, 26]
  diary.call_off(march(12))
  diary.replan(week_with(10, [(:friday, :hard)]), march(3))
  expect diary.ridden() == [26]
}

test "a regular week is refused for each date and week that it would break" {
  var diary = Diary(week_with(10, [(:sunday, :hard)]), march(3))
  for day in [17, 12, 10] {
    diary.add_extra(march(day), Booking { holder: bo, effort: :hard })
  }

  next = week_with(9, [(:monday, :hard), (:wednesday, :light), (:saturday, :hard)])
  expect diary.replan(next, march(3)) fails e
    and sentences(e.clashes) == [
      "Sunday 7 March and Monday 8 March would be hard days in a row.",
      "Wednesday 10 March already has a ride.",
      "The week of 8 March would be 3 points over the limit.",
      "Friday 12 March and Saturday 13 March would be hard days in a row.",
      "Wednesday 17 March already has a ride.",
    ]
}

test "an extra ride has to fit round the rides before it and after it" {
  var diary = Diary(week_with(7, [(:monday, :hard)], [(:saturday, :hard)]), march(3))
  diary.rest(march(10), march(10))
  expect diary.clashes_with_extra(march(3), :light).is_empty()
  expect diary.clashes_with_extra(march(10), :light) == [:resting(march(10))]
  expect diary.clashes_with_extra(march(6), :light) == [:taken(march(6))]
  expect diary.clashes_with_extra(march(7), :hard)
    == [:hard_dates(march(6)), :hard_dates(march(7)), :over_limit(march(1), 2)]
}

// ## Cutting a rest short

fn Diary.back_on(edit self, day: Int) { @cut_short(march(day), @end_of_rest(march(day))) }

test "cutting a rest short opens the dates up to the first gap, and brings back their rides" {
  var diary = Diary(week_with(10, [(:monday, :light)], [(:friday, :light)]), march(3))
  diary.add_extra(march(13), Booking { holder: bo, effort: :light })
  for (first, last) in [(8, 12), (11, 15), (16, 19), (21, 22)] {
    diary.rest(march(first), march(last))
  }

  expect diary.end_of_rest(march(9)) == march(19)
  diary.back_on(9)
  expect diary.ridden() == [1, 5, 12, 13, 15, 19, 26, 29]
  expect [8, 9, 19, 21].map(day => diary.is_resting(march(day))) == [true, false, false, true]
}

test "a ride that was called off stays off, and an ended arrangement gets nothing back" {
  var diary = Diary(week_with(10, [(:monday, :light)], [(:friday, :light)]), march(3))
  for day in [9, 13] {
    diary.add_extra(march(day), Booking { holder: bo, effort: :light })
  }

  for day in [8, 9] { diary.call_off(march(day)) }
  diary.rest(march(8), march(21))
  diary.release(bo, march(3))
  diary.back_on(8)
  expect diary.ridden() == [1, 15, 22, 29]
}

test "a hard ride stays off if a hard extra has been put before or after its rest" {
  var diary =
    Diary(week_with(21, [(:monday, :hard), (:wednesday, :hard), (:friday, :hard)]), march(3))
  diary.rest(march(8), march(12))
  for day in [7, 13] {
    diary.add_extra(march(day), Booking { holder: bo, effort: :hard })
  }

  diary.back_on(8)
  expect diary.ridden()[3..7] == [7, 10, 13, 15]
}

test "if there's not room for all, regular rides come back before extras, and earlier ones first" {
  (limit, expected) = each((6, "8, 9, 12"), (5, "9, 12"), (4, "8, 9"), (3, "9"))
  var diary = Diary(week_with(10, [(:tuesday, :light), (:friday, :moderate)]), march(3))
  diary.add_extra(march(8), Booking { holder: bo, effort: :light })
  diary.rest(march(8), march(12))
  diary.add_extra(march(14), Booking { holder: bo, effort: :moderate })
  diary.replan(week_with(limit, [(:tuesday, :light), (:friday, :moderate)]), march(3))
  diary.back_on(8)
  expect diary.ridden().filter(day => 8 <= day <= 12).map(day => "{day}").join(", ") == expected
}

test "an extra stays off if its date has since been given to a regular ride" {
  var diary = Diary(week_with(10, []), march(3))
  diary.add_extra(march(13), Booking { holder: bo, effort: :light })
  diary.rest(march(13), march(13))
  diary.replan(week_with(10, [(:saturday, :hard)]), march(3))
  diary.back_on(13)
  expect diary.rides_but_for_rest(march(13)) == [Booking { holder: :owner, effort: :hard }]
}

// In long_runs.tests, a rest's rides seldom lose their room. Here they often do.
test "in a crowded fortnight, the same rides come back as in the model" (seed: u32) {
  var rng = random.new(seed), diary = Diary(Week { limit: 8 }, march(1))
  var plain = model_diary.Diary(8, [0; 7], 0)
  for _ in 0..60 {
    (day, effort) = (7 + rng.below(14), Effort.all[rng.below(3)])
    date = march(1) + day
    match rng.below(6) {
      0 => {
        length = rng.below(5)
        diary.rest(date, date + length)
        plain.rest(day, day + length)
      }
      1 if diary.is_resting(date) => {
        diary.cut_short(date, diary.end_of_rest(date))
        _ = plain.cut_short(day)
      }
      2 => {
        plain.call_off(plain.on(day) else continue)
        diary.call_off(date)
      }
      3 => {
        (limit, other) = (6 + rng.below(4), (day + 2 + rng.below(4)) % 7)
        next = week_with(limit, [(Day.all[day % 7], effort), (Day.all[other], :hard)])
        diary.replan(next, march(1)) catch _ { continue }
        var plan = [0; 7]
        (plan[day % 7], plan[other]) = (effort.points, 3)
        plain.change(limit, plan, 0)
      }
      else => {
        diary.add_extra(date, Booking { holder: bo, effort }) catch _ { continue }
        plain.rides.push(Ride { date: day, holder: "bo", points: effort.points, is_extra: true })
      }
    }

    for checked in 7..28 {
      booking = diary.on(march(1) + checked)
      expect booking.map(it => (it.effort.points, it.holder == bo))
        == plain.on(checked).map(it => (it.points, it.is_extra))
    }
  }

  expect plain.is_safe()
}
