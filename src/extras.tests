import server/scenarios { checkpoint, set_peer, wait }
import ../share/dates { march }
import ./account { signed_in }
import ./diaries
import ./proposals
import ./helpers/mail { mailed, restore_mail }
import ./helpers/racing { Lag, race }
import ./helpers/shown { flags, later_events, points_of, riding }
import ./helpers/stable { play_from_3_march, wait_days }
import ./helpers/steps {
  ann_accepts, bo_requests, call_off_on, disable, edit_juniper, end_arrangement, read_news,
  rest_between, seen_by, use_up_entries,
}

with scenarios

test "a request that doesn't fit is flagged and refused until the owner makes room, or it lapses" {
  play_from_3_march(it => {
    sunday = bo_requests(it, march(7), :hard)
    hard_pair: Text = "Sunday 7 March and Monday 8 March would be hard days in a row."
    expect flags(it) == [hard_pair] and points_of(it.cy, it.horse)[0] == 7
    expect ann_accepts(it, sunday) fails e
      and e.message == "That doesn't fit the diary. {hard_pair}"
    call_off_on(it.ann, it.horse, march(8))
    expect flags(it) == [""]
    ann_accepts(it, sunday)
    expect points_of(it.cy, it.horse)[..2] == [10, 4]
      and riding(it.cy, it.horse, 0).ends_with("7 Sharer")

    saturday = bo_requests(it, march(6), :light)
    wait_days(3)
    expect flags(it) == ["The week of 1 March would be 1 point over the limit."]
    wait_days(1)
    expect flags(it) == ["Lapsed"]
    expect ann_accepts(it, saturday) fails e and e.message.contains("has lapsed")
    wait_days(7)
    expect flags(it).is_empty()
  })
}

test "a request is for a date in the diary from today on, and is checked against the Monday after" {
  play_from_3_march(it => {
    _ = (bo_requests(it, march(3), :light), bo_requests(it, dates.on(5, 30), :hard))
    expect flags(it) == ["", "Sunday 30 May and Monday 31 May would be hard days in a row."]
    expect bo_requests(it, dates.on(5, 31), :light) fails e
      and e.message.contains("outside the diary")
    expect bo_requests(it, march(2), :light) fails e and e.message == "That date is over."
  })
}

test "an extra ride stops a proposal and a lower limit, until it's called off" {
  play_from_3_march(it => {
    ann_accepts(it, bo_requests(it, march(13), :hard))
    reason = "The week of 8 March would be 1 point over the limit."
    expect clashes.reasons(it.cy.send(Server.proposals.one(it.waiting)).clashes) == reason
    accepting = Server.proposals.accept(seen_by(it.ann, it.waiting))
    expect it.ann.send(accepting) fails e and e.message.ends_with(reason)
    expect edit_juniper(it.ann, it.horse, listing => { listing.limit = 9 }) fails e
      and e.message.ends_with(reason)
    call_off_on(it.bo, it.horse, march(13))
    it.ann.send(accepting)
    edit_juniper(it.ann, it.horse, listing => { listing.limit = 9 })
    expect not riding(it.cy, it.horse, 0).contains("You")
      and riding(it.cy, it.horse, 1).contains("10 You")
  })
}

test "of two acceptances at once, just the one that there's room for succeeds" (lags: [Lag; 2]) {
  set_time_limit(5m)
  play_from_3_march(it => {
    requests = [6, 7].map(day => bo_requests(it, march(day), :moderate))
    replies = race(lags, i => it.ann.post_call(Server.extras.accept(it.agreed, requests[i])))
    expect replies.count(reply => reply.status() == 200) == 1
    this_week = copy it.ann.send(Server.diaries.weeks(it.horse))[0]
    expect (this_week.points, this_week.limit) == (9, 10)
  })
}

test "an owner adds her own extra under the same check, and nobody's goes on a day of rest" {
  play_from_3_march(it => {
    rest_between(it.ann, it.horse, march(8), march(21))
    resting = "That doesn't fit the diary. Saturday 13 March is a day of rest."
    expect ann_accepts(it, bo_requests(it, march(13), :light)) fails e and e.message == resting
    for (day, reason) in [(13, resting), (5, "already has a ride."), (2, "That date is over.")] {
      expect it.ann.send(Server.extras.add_own(it.horse, DatedRide {
        date: march(day),
        effort: :light,
      })) fails e and e.message.ends_with(reason)
    }

    adding = Server.extras.add_own(it.horse, DatedRide { date: march(7), effort: :hard })
    expect it.bo.send(adding) fails e and e.kind is :forbidden
    for _ in 0..2 { it.ann.send(adding) }
    expect points_of(it.cy, it.horse)[0] == 10
  })
}

test "only the rider requests or withdraws, only the owner answers, and nobody else sees it" {
  play_from_3_march(it => {
    seen = bo_requests(it, march(6), :light)
    for call in [Server.extras.accept(it.agreed, seen), Server.extras.decline(it.agreed, seen)] {
      expect it.bo.send(call) fails e and e.kind is :forbidden
    }

    for call in [
      Server.extras.request(it.agreed, seen.value),
      Server.extras.withdraw(it.agreed, seen),
    ] {
      expect it.ann.send(call) fails e and e.kind is :forbidden
    }

    expect it.cy.send(Server.extras.request(it.waiting, seen.value)) fails e
      and e.kind is :forbidden
    for other in [copy it.cy, signed_in("admin")] {
      expect other.send(Server.extras.requests(it.agreed)) fails e and e.kind is :not_found
      expect other.send(Server.extras.accept(it.agreed, seen)) fails e and e.kind is :not_found
    }
  })
}

test "a date has one waiting request, and an answer is to just the one that was seen" {
  play_from_3_march(it => {
    light = bo_requests(it, march(6), :light)
    expect bo_requests(it, march(6), :hard) fails e and e.message.contains("already have a request")
    it.bo.send(Server.extras.withdraw(it.agreed, light))
    _ = bo_requests(it, march(6), :hard)
    expect ann_accepts(it, light) fails e and e.code == "changed_elsewhere"
  })
}

test "a request can't be accepted once its rider has left, and an ending drops it" {
  play_from_3_march(it => {
    ann_accepts(it, bo_requests(it, march(13), :light))
    waiting = bo_requests(it, march(20), :light)
    disable("bo")
    expect ann_accepts(it, waiting) fails e and e.message.contains("has left")
    end_arrangement(it.ann, it.agreed)
    expect ann_accepts(it, waiting) fails e and e.message.contains("already ended")
    expect it.ann.send(Server.extras.requests(it.agreed)).is_empty()
    expect riding(it.ann, it.horse, 1) == "8 You, 11 You"
  })
}

test "each step adds one entry, each request and answer is mailed, and the limit of 300 only stops a request" {
  set_time_limit(5m)
  play_from_3_march(it => {
    read_news(it.ann, it.agreed)
    since = checkpoint()
    requests = [6, 6, 13, 20].map(day => bo_requests(it, march(day), :light))
    expect mailed(since, "ann")
      == [6, 13, 20].map(day => "Bo asked for an extra ride on Juniper for Saturday {day} March.")
    for member in [copy it.ann, copy it.bo] { use_up_entries(member, it.agreed) }
    expect bo_requests(it, march(27), :light) fails e and e.message.contains("as you can today")
    for _ in 0..2 {
      _ = it.ann.post_call(Server.extras.accept(it.agreed, requests[0]))
      _ = it.ann.post_call(Server.extras.decline(it.agreed, requests[2]))
      _ = it.bo.post_call(Server.extras.withdraw(it.agreed, requests[3]))
    }

    _ = bo_requests(it, march(6), :light)
    expect later_events(it.bo, it.agreed).filter(event => event is not :said(_)) == [
      :requested(requests[0].value),
      :requested(requests[2].value),
      :requested(requests[3].value),
      :accepted_request(requests[0].value),
      :declined_request(requests[2].value),
      :withdrew_request(requests[3].value),
    ]
    expect mailed(since, "bo") == [
      "Ann wrote to you about Juniper.",
      "Ann accepted your extra ride on Juniper for Saturday 6 March.",
      "Ann declined your extra ride on Juniper for Saturday 13 March.",
    ]
  })
}

test "a late mail doesn't say that an extra ride is on, if it has been called off" {
  play_from_3_march(it => {
    set_peer("smtp", :down)
    ann_accepts(it, bo_requests(it, march(6), :light))
    wait(20m)
    call_off_on(it.ann, it.horse, march(6))
    expect mailed(restore_mail(), "bo").sorted() == [
      "Ann accepted your extra ride on Juniper for Saturday 6 March (it has since been called off).",
      "Ann called off a ride on Juniper for Saturday 6 March.",
    ]
  })
}
