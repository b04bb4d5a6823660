import server/scenarios { checkpoint, start, wait }
import ../share/dates { march }
import ../share/rides { Rides }
import ./account { signed_in }
import ./horses
import ./proposals
import ./helpers/mail { mailed }
import ./helpers/shown { later_events, points_of, riding }
import ./helpers/stable { juniper, play_from_3_march, wait_days }
import ./helpers/steps {
  accept_proposal, arrange, ask, call_off_on, edit_juniper, end_arrangement, read_news,
  rest_between, ride_seen_by, seen_by, use_up_entries,
}

with scenarios

test "a call-off frees one date, and is told once however often it's sent" {
  play_from_3_march(it => {
    read_news(it.ann, it.agreed)
    (since, terms) = (checkpoint(), seen_by(it.bo, it.agreed).value)
    friday = ride_seen_by(it.bo, it.horse, march(5))
    it.bo.send(Server.days_off.call_off(it.horse, friday))
    expect it.bo.send(Server.days_off.call_off(it.horse, friday)) fails e
      and e.message == "That ride has already gone from the diary."
    expect later_events(it.ann, it.agreed)
      == [:called_off(DatedRide { date: march(5), effort: :light })]
    expect it.ann.send(Server.proposals.one(it.agreed)).has_news
    expect mailed(since, "ann") == ["Bo called off a ride on Juniper for Friday 5 March."]
    expect points_of(it.cy, it.horse)[..2] == [6, 7]
    expect riding(it.cy, it.horse, 0) == "1 Owner, 2 Sharer, 4 Owner"
    expect riding(it.cy, it.horse, 1) == "8 Owner, 9 Sharer, 11 Owner, 12 Sharer"
    expect seen_by(it.bo, it.agreed).value == terms

    // It's mailed even though she hasn't seen the last one.
    call_off_on(it.bo, it.horse, march(12))
    expect mailed(since, "ann").size == 2
  })
}

test "an owner calls off any ride from today on, and a rider his own from tomorrow on" {
  play_from_3_march(it => {
    for member in [copy it.ann, copy it.bo] {
      expect call_off_on(member, it.horse, march(2)) fails e and e.message == "That date is over."
    }

    for (member, day) in [(copy it.bo, 4), (copy it.cy, 5), (signed_in("admin"), 5)] {
      expect call_off_on(member, it.horse, march(day)) fails e
        and e.message == "You can only call off your own rides."
    }

    wait_days(6)
    expect call_off_on(it.bo, it.horse, march(9)) fails e
      and e.message == "Only the owner can call off a ride on its own day."
    for day in [9, 11] { call_off_on(it.ann, it.horse, march(day)) }
    expect riding(it.ann, it.horse, 0) == "8 You, 12 Bo"
      and later_events(it.bo, it.agreed).size == 1
  })
}

test "at 03:00 UTC on the 5th, a rider can call off that date in Los Angeles, but not in UTC" {
  zone_name = each("America/Los_Angeles", "UTC")
  play_from_3_march(it => {
    start(["TIME_ZONE={zone_name}"])
    wait(42h)
    reply =
      it.bo.post_call(Server.days_off.call_off(it.horse, ride_seen_by(it.bo, it.horse, march(5))))
    expect reply.status() == if zone_name == "UTC" { 403 } else { 200 }
  })
}

test "a call-off is refused if the ride isn't the one that was quoted, or is beyond the diary" {
  play_from_3_march(it => {
    quoted = ride_seen_by(it.ann, it.horse, march(8))
    far_off = Seen.of(Ride { ..quoted.value, date: dates.on(5, 31) })
    expect it.ann.send(Server.days_off.call_off(it.horse, far_off)) fails e
      and e.message == "That date is outside the diary, which ends on Sunday 30 May."
    edit_juniper(it.ann, it.horse, listing => { listing.own_rides = Rides.of([(:monday, :light)]) })
    expect it.ann.send(Server.days_off.call_off(it.horse, quoted)) fails e
      and e.code == "changed_elsewhere"
  })
}

test "a call-off makes no room in the regular week" {
  play_from_3_march(it => {
    for week in 0..13 { call_off_on(it.bo, it.horse, march(5) + 7 * week) }
    fridays = seen_by(it.ann, ask(it.bo, it.horse, [(:friday, :light)]))
    expect it.ann.send(Server.proposals.accept(fridays)) fails e
      and e.message.contains("Friday already has a ride.")
  })
}

test "an owner moves a hard ride back to Monday, once she has called off the Sunday before it" {
  play_from_3_march(it => {
    on_sundays = Rides.of([(:thursday, :light), (:sunday, :hard)])
    edit_juniper(it.ann, it.horse, listing => { listing.own_rides = on_sundays })
    wait_days(7)
    expect edit_juniper(it.ann, it.horse, listing => { listing = juniper() }) fails _
    call_off_on(it.ann, it.horse, march(14))
    edit_juniper(it.ann, it.horse, listing => { listing = juniper() })
    expect riding(it.ann, it.horse, 0) == "9 Bo, 11 You, 12 Bo"
    expect riding(it.ann, it.horse, 1) == "15 You, 16 Bo, 18 You, 19 Bo"
  })
}

// ## Rest

test "a rest calls off its rides, even after 300 entries, and those of a later arrangement" {
  set_time_limit(5m)
  play_from_3_march(it => {
    use_up_entries(it.ann, it.waiting)
    (since, terms) = (checkpoint(), seen_by(it.bo, it.agreed).value)
    quoted = Seen.of(it.ann.send(Server.days_off.quote_rest(it.horse, march(8), march(21))))
    for _ in 0..2 {
      it.ann.send(Server.days_off.rest(it.horse, march(8), march(21), quoted))
    }

    expect later_events(it.bo, it.agreed) is [:rested(lost)]
      and lost.map(ride => ride.date) == [9, 12, 16, 19].map(march)
    expect mailed(since, "bo") == [
      "Ann is resting Juniper. That calls off your riding on Tue 9 Mar, Fri 12 Mar, Tue 16 Mar, Fri 19 Mar.",
    ]
    expect seen_by(it.bo, it.agreed).value == terms and terms.status is :accepted
    accept_proposal(it.ann, it.waiting)
    expect points_of(it.cy, it.horse)[..4] == [7, 0, 0, 8]
    expect riding(it.cy, it.horse, 3).contains("24 You")
    call_off_on(it.ann, it.horse, march(5))
  })
}

test "rests may overlap, and each tells just the arrangements that lose rides" {
  play_from_3_march(it => {
    accept_proposal(it.ann, it.waiting)
    for (first, last) in [(9, 10), (10, 12), (3, 3), (11, 11)] {
      rest_between(it.ann, it.horse, march(first), march(last))
    }

    expect later_events(it.bo, it.agreed) == [
      :rested([DatedRide { date: march(9), effort: :moderate }]),
      :rested([DatedRide { date: march(12), effort: :light }]),
    ]
    expect later_events(it.cy, it.waiting)
      == [:rested([DatedRide { date: march(10), effort: :light }])]
    expect riding(it.ann, it.horse, 1) == "8 You"
  })
}

test "only the owner rests a horse, from today on and within the diary" {
  play_from_3_march(it => {
    for (member, first, last, reason) in [
      (copy it.bo, march(6), march(6), "Only its owner"),
      (signed_in("admin"), march(6), march(6), "Only its owner"),
      (copy it.ann, march(2), march(3), "That date is over."),
      (copy it.ann, march(7), march(6), "A rest can't end before it starts."),
      (copy it.ann, march(6), dates.on(5, 31), "That date is outside the diary"),
    ] {
      expect member.send(Server.days_off.quote_rest(it.horse, first, last)) fails e
        and e.message.starts_with(reason)
      expect member.send(Server.days_off.rest(it.horse, first, last, Seen.of([]))) fails e
        and e.message.starts_with(reason)
    }

    rest_between(it.ann, it.horse, march(3), dates.on(5, 30))
    expect points_of(it.bo, it.horse) == [5] + List.filled(12, 0)
  })
}

test "a rest is refused if it would call off a ride that wasn't quoted" {
  play_from_3_march(it => {
    quoted = Seen.of(it.ann.send(Server.days_off.quote_rest(it.horse, march(8), march(14))))
    _ = arrange(it.ann, it.bo, it.horse, [(:sunday, :light)])
    expect it.ann.send(Server.days_off.rest(it.horse, march(8), march(14), quoted)) fails e
      and e.message.contains("have just changed")
  })
}

test "a past rider who loses today's ride to a rest is told of that date alone" {
  play_from_3_march(it => {
    wait_days(6)
    end_arrangement(it.bo, it.agreed)
    it.ann.send(Server.horses.set_listed(it.horse, false))
    since = checkpoint()
    rest_between(it.ann, it.horse, march(9), march(21))
    expect later_events(it.bo, it.agreed)
      == [:ended, :rested([DatedRide { date: march(9), effort: :moderate }])]
    expect mailed(since, "bo")
      == ["Ann is resting Juniper. That calls off your riding on Tue 9 Mar."]
  })
}
