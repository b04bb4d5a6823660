// Cutting a rest short. Most of these end with what's owed for March.
import calls { Seen }
import server/scenarios { TestClient, checkpoint, kill, move_clock, set_peer, start, wait }
import ../share/dates { DatedRide, march }
import ../share/rides
import ./account { signed_in }
import ./days_off { Reopening }
import ./extras
import ./proposals
import ./helpers/mail { mailed, restore_mail }
import ./helpers/shown { bill, check_bo_owes, flags, later_events, points_of, rest_days, riding }
import ./helpers/stable { play_from_3_march, wait_days, wait_for_april }
import ./helpers/steps {
  accept_proposal, ann_accepts, arrange, back_on, bo_requests, call_off_on, end_arrangement,
  quote_for, read_news, rest_between, seen_by,
}

with scenarios

// The dates in each of an arrangement's entries about a rest that was cut short.
fn brought_back(member: TestClient, id: Str) -> List<Text> {
  later_events(member, id).filter_map(event => {
    :cut_rest_short(back) = event else return none
    some(dates.listed(back.map(ride => ride.date)))
  })
}

// As in "Thu 18 Mar You".
fn quoted_rides(seen: Seen<Reopening>) -> List<Text> {
  seen.value.rides.map(ride => "{dates.short(ride.date)} {ride.rider}")
}

test "the rest's later dates open and their rides come back, once however often it's sent" {
  play_from_3_march(it => {
    rest_between(it.ann, it.horse, march(8), march(21))
    wait_days(7)
    read_news(it.bo, it.agreed)
    (since, terms) = (checkpoint(), seen_by(it.bo, it.agreed).value)
    seen = quote_for(it.ann, it.horse, march(18))
    expect (seen.value.first, seen.value.last) == (march(18), march(21))
    expect quoted_rides(seen) == ["Thu 18 Mar You", "Fri 19 Mar Bo"]
    it.ann.send(Server.days_off.cut_short(it.horse, seen))
    expect it.ann.send(Server.days_off.cut_short(it.horse, seen)) fails e
      and e.message == "That date isn't a day of rest."

    expect points_of(it.cy, it.horse)[..3] == [0, 2, 7]
    expect rest_days(it.cy, it.horse) == [8, 9, 10, 11, 12, 13, 14, 15, 16, 17]
    expect brought_back(it.bo, it.agreed) == ["Fri 19 Mar"]
    expect it.bo.send(Server.proposals.one(it.agreed)).has_news
    expect mailed(since, "bo")
      == ["Ann cut short a rest for Juniper. That brings back your riding on Fri 19 Mar."]
    expect riding(it.cy, it.horse, 1) == "18 Owner, 19 Sharer"
    expect seen_by(it.bo, it.agreed).value == terms
    wait_for_april()
    check_bo_owes("2, 5, 19, 23, 26, 30", 150)
  })
}

test "picking a rest's first date removes it all, and those dates can be rested again" {
  play_from_3_march(it => {
    rest_between(it.ann, it.horse, march(8), march(21))
    back_on(it.ann, it.horse, march(8))
    kill()
    start([])
    expect points_of(it.ann, it.horse) == List.filled(13, 7)
      and rest_days(it.ann, it.horse).is_empty()
    rest_between(it.ann, it.horse, march(8), march(21))
    expect points_of(it.ann, it.horse)[..4] == [7, 0, 0, 7]
    back_on(it.ann, it.horse, march(8))
    wait_for_april()
    check_bo_owes("2, 5, 9, 12, 16, 19, 23, 26, 30", 225)
  })
}

test "overlapping rests are cut short together, and a later, separate one stays" {
  play_from_3_march(it => {
    for (first, last) in [(8, 14), (12, 18), (25, 26)] {
      rest_between(it.ann, it.horse, march(first), march(last))
    }

    // It's mailed even though he hasn't seen the rests.
    _ = mailed(checkpoint(), "bo")
    since = checkpoint()
    back_on(it.ann, it.horse, march(11))
    expect points_of(it.cy, it.horse)[1..4] == [2, 7, 5]
    expect rest_days(it.cy, it.horse) == [8, 9, 10, 25, 26]
    expect brought_back(it.bo, it.agreed) == ["Fri 12 Mar, Tue 16 Mar"]
    expect mailed(since, "bo").size == 1
    wait_for_april()
    check_bo_owes("2, 5, 12, 16, 19, 23, 30", 175)
  })
}

test "an agreed extra comes back, and a ride that was called off by itself doesn't" {
  play_from_3_march(it => {
    call_off_on(it.bo, it.horse, march(12))
    ann_accepts(it, bo_requests(it, march(13), :light))
    rest_between(it.ann, it.horse, march(8), march(14))
    back_on(it.ann, it.horse, march(8))
    expect riding(it.ann, it.horse, 1) == "8 You, 9 Bo, 11 You, 13 Bo"
    expect points_of(it.ann, it.horse)[1] == 7
    wait_for_april()
    check_bo_owes("2, 5, 9, 13, 16, 19, 23, 26, 30", 225)
  })
}

test "an arrangement that was accepted since gets its rides, and an ended one gets nothing" {
  play_from_3_march(it => {
    rest_between(it.ann, it.horse, march(8), march(21))
    accept_proposal(it.ann, it.waiting)
    end_arrangement(it.bo, it.agreed)
    _ = mailed(checkpoint(), "bo")
    since = checkpoint()
    back_on(it.ann, it.horse, march(15))
    expect points_of(it.ann, it.horse)[2] == 5
    expect brought_back(it.cy, it.waiting) == ["Wed 17 Mar"]
    expect mailed(since, "cy")
      == ["Ann cut short a rest for Juniper. That brings back your riding on Wed 17 Mar."]
    expect later_events(it.bo, it.agreed).last() == :ended and mailed(since, "bo").is_empty()
    wait_for_april()
    expect bill(signed_in("cy")) == "Ann: 17, 24, 31 = 75.00; pays 75.00, receives 0.00"
    expect bill(signed_in("bo")) == "Ann: 2 = 25.00; pays 25.00, receives 0.00"
  })
}

test "only the owner cuts a rest short, and only from a resting date after today" {
  play_from_3_march(it => {
    rest_between(it.ann, it.horse, march(8), march(21))
    wait_days(7)
    seen = quote_for(it.ann, it.horse, march(11))
    for (member, day, reason) in [
      (copy it.ann, 9, "The first day back has to be after today."),
      (copy it.ann, 10, "The first day back has to be after today."),
      (copy it.ann, 22, "That date isn't a day of rest."),
      (copy it.bo, 11, "Only its owner can change a horse."),
      (copy it.cy, 11, "Only its owner can change a horse."),
      (signed_in("admin"), 11, "Only its owner can change a horse."),
    ] {
      expect quote_for(member, it.horse, march(day)) fails e and e.message == reason
      forged = Seen.of(Reopening { ..seen.value, first: march(day) })
      expect member.send(Server.days_off.cut_short(it.horse, forged)) fails e
        and e.message == reason
    }

    it.ann.send(Server.days_off.cut_short(it.horse, seen))
    expect rest_days(it.ann, it.horse) == [8, 9, 10]
  })
}

test "a confirmation is refused once its first day back has begun" {
  play_from_3_march(it => {
    rest_between(it.ann, it.horse, march(4), march(5))
    seen = quote_for(it.ann, it.horse, march(4))
    move_clock(16h)
    expect it.ann.send(Server.days_off.cut_short(it.horse, seen)) fails e
      and e.message == "The first day back has to be after today."
  })
}

test "if no rides come back nobody is told, and a request for that date is no longer flagged" {
  play_from_3_march(it => {
    rest_between(it.ann, it.horse, march(13), march(14))
    saturday = bo_requests(it, march(13), :light)
    expect flags(it) == ["Saturday 13 March is a day of rest."]
    back_on(it.ann, it.horse, march(13))
    expect later_events(it.bo, it.agreed) == [:requested(saturday.value)] and flags(it) == [""]
    ann_accepts(it, saturday)
    expect points_of(it.ann, it.horse)[1] == 8
  })
}

test "a confirmation is refused if other dates would open, though the rides are the same" {
  play_from_3_march(it => {
    rest_between(it.ann, it.horse, march(8), march(12))
    seen = quote_for(it.ann, it.horse, march(11))
    rest_between(it.ann, it.horse, march(13), march(13))
    expect it.ann.send(Server.days_off.cut_short(it.horse, seen)) fails e
      and e.message.contains("have just changed")
  })
}

test "a ride whose room has been used is quoted as staying off, and isn't told or charged" {
  play_from_3_march(it => {
    rest_between(it.ann, it.horse, march(8), march(12))
    for (day, effort) in [(13, rides.Effort.hard), (14, :light)] {
      it.ann.send(Server.extras.add_own(it.horse, DatedRide { date: march(day), effort }))
    }

    seen = quote_for(it.ann, it.horse, march(8))
    expect quoted_rides(seen) == ["Mon 8 Mar You", "Tue 9 Mar Bo", "Thu 11 Mar You"]
    expect seen.value.left_off is [week]
      and (week.monday, week.points_short) == (march(8), 1)
      and week.rides is [friday]
      and (friday.ride.date, friday.rider, friday.clashes.size) == (march(12), "Bo", 0)
    it.ann.send(Server.days_off.cut_short(it.horse, seen))
    expect points_of(it.ann, it.horse)[1] == 10 and brought_back(it.bo, it.agreed) == ["Tue 9 Mar"]
    wait_for_april()
    check_bo_owes("2, 5, 9, 16, 19, 23, 26, 30", 200)
  })
}

test "each week is told the room that it needs, which is none if only a hard day is in the way" {
  play_from_3_march(it => {
    rest_between(it.ann, it.horse, march(8), march(18))
    for (day, effort) in [(7, rides.Effort.hard), (20, :hard), (21, :moderate)] {
      it.ann.send(Server.extras.add_own(it.horse, DatedRide { date: march(day), effort }))
    }

    expect quote_for(it.ann, it.horse, march(8)).value.left_off
        .map(week => (week.rides.map(off => off.ride.date), week.points_short))
      == [([march(8)], 0), ([march(16)], 2)]
  })
}

test "resting and cutting short by turns can't add entries without limit" {
  set_time_limit(5m)
  play_from_3_march(it => {
    for _ in 0..150 {
      rest_between(it.ann, it.horse, march(12), march(13))
      back_on(it.ann, it.horse, march(12))
    }

    rest_between(it.ann, it.horse, march(12), march(13))
    expect back_on(it.ann, it.horse, march(12)) fails e and e.message.contains("as you can today")
    expect rest_days(it.ann, it.horse) == [12, 13]

    // This one adds no entry.
    back_on(it.ann, it.horse, march(13))
    wait_days(1)
    back_on(it.ann, it.horse, march(12))
  })
}

test "late mails, in whatever order they come, don't mislead a rider about which rides are on" {
  play_from_3_march(it => {
    set_peer("smtp", :down)
    rest_between(it.ann, it.horse, march(15), march(23))
    wait(10m)
    back_on(it.ann, it.horse, march(18))
    wait(10m)
    rest_between(it.ann, it.horse, march(23), march(23))
    expect mailed(restore_mail(), "bo").sorted() == [
      "Ann cut short a rest for Juniper (your riding on Tue 23 Mar has since been called off). That brings back your riding on Fri 19 Mar, Tue 23 Mar.",
      "Ann is resting Juniper (your riding on Fri 19 Mar has since come back). That calls off your riding on Tue 16 Mar, Fri 19 Mar, Tue 23 Mar.",
      "Ann is resting Juniper. That calls off your riding on Tue 23 Mar.",
    ]
  })
}

test "a rest of the whole diary is cut short from tomorrow, with a ride on every date" {
  play_from_3_march(it => {
    for day in [rides.Day.wednesday, :saturday, :sunday] {
      _ = arrange(it.ann, it.bo, it.horse, [(day, :light)])
    }

    rest_between(it.ann, it.horse, march(3), dates.on(5, 30))
    seen = quote_for(it.ann, it.horse, march(4))
    expect seen.value.last == dates.on(5, 30) and seen.value.rides.size == 86
    it.ann.send(Server.days_off.cut_short(it.horse, seen))
    expect points_of(it.cy, it.horse) == [7] + List.filled(12, 10)
    expect rest_days(it.cy, it.horse) == [3] and brought_back(it.bo, it.agreed).size == 1
  })
}
