// These call the server directly, as anyone could.
import calls { Edit }
import server/scenarios { kill, start }
import ../share/rides { Day, Effort }
import ./account { joined, signed_in }
import ./horses { Listing }
import ./main { play }
import ./people { invited }
import ./helpers/racing { Lag, race }
import ./helpers/shown { week_of }
import ./helpers/stable { juniper, list_juniper }
import ./helpers/steps { accept_proposal, arrange, ask, end_arrangement, seen_by }

with scenarios

test "rides are in the week from when the owner accepts until either side ends them" {
  play(() => {
    (ann, bo) = (joined("ann"), joined("bo"))
    horse = list_juniper(ann)
    _ = arrange(ann, bo, horse, [(:tuesday, :light)])
    for side in [copy ann, copy bo] {
      id = ask(bo, horse, [(:saturday, :hard)])
      expect week_of(ann, horse) == "Mon hard, Tue light, Thu light"
      accept_proposal(ann, id)
      expect week_of(ann, horse) == "Mon hard, Tue light, Thu light, Sat hard"
      end_arrangement(side, id)
      expect week_of(ann, horse) == "Mon hard, Tue light, Thu light"
    }
  })
}

test "an acceptance is checked against what has been accepted since the proposal was seen" {
  (day, effort, reason) = each(
    (Day.friday, Effort.hard, "Friday and Saturday are hard days in a row."),
    (Day.saturday, Effort.light, "Saturday already has a ride."),
  )

  play(() => {
    ann = joined("ann")
    horse = list_juniper(ann)
    while_it_fit = seen_by(ann, ask(joined("bo"), horse, [(day, effort)]))
    _ = arrange(ann, joined("cy"), horse, [(:saturday, :hard)])
    expect ann.send(Server.proposals.accept(while_it_fit)) fails e
      and e.message == "That doesn't fit Juniper's week now. {reason}"
    expect week_of(ann, horse) == "Mon hard, Thu light, Sat hard"
  })
}

test "of five acceptances at once, just the three that there's room for succeed" (lags: [Lag; 5]) {
  set_time_limit(5m)
  play(() => {
    ann = joined("ann")
    horse = list_juniper(ann)
    days: List<Day> = [:tuesday, :wednesday, :friday, :saturday, :sunday]
    waiting = days.map(day => seen_by(ann, ask(joined(day.name), horse, [(day, :moderate)])))
    replies = race(lags, i => ann.post_call(Server.proposals.accept(waiting[i])))
    expect replies.count(reply => reply.status() == 200) == 3
    expect ann.send(Server.horses.one(horse)).load.rides.points() == 10
  })
}

test "if an acceptance races a withdrawal, one wins and the week agrees" (lags: [Lag; 2]) {
  set_time_limit(5m)
  play(() => {
    (ann, bo) = (joined("ann"), joined("bo"))
    horse = list_juniper(ann)
    seen = seen_by(ann, ask(bo, horse, [(:friday, :light)]))
    replies = race(lags, i => if i == 0 {
      ann.post_call(Server.proposals.accept(seen))
    } else {
      bo.post_call(Server.proposals.withdraw(seen))
    })

    worked = replies.map(reply => reply.status() == 200)
    expect worked[0] != worked[1] and week_of(ann, horse).contains("Fri") == worked[0]
  })
}

test "an acceptance is saved once, through a crash, a failed disk or a restart" {
  set_time_limit(5m)
  play(() => {
    (ann, bo) = (joined("ann"), joined("bo"))
    horse = list_juniper(ann)
    accepting = Server.proposals.accept(seen_by(ann, ask(bo, horse, [(:friday, :light)])))
    same_call = ann.with_header("idempotency-key", "accept-bo")
    _ = simulate(() => same_call.post_call(accepting))
    same_call.send(accepting)
    kill()
    start([])
    expect week_of(bo, horse) == "Mon hard, Thu light, Fri light"
  })
}

test "only the owner answers, only the rider withdraws, and nobody else finds the proposal" {
  play(() => {
    (ann, bo) = (joined("ann"), joined("bo"))
    horse = list_juniper(ann)
    agreed = seen_by(ann, arrange(ann, bo, horse, [(:tuesday, :light)]))
    waiting = seen_by(ann, ask(bo, horse, [(:friday, :light)]))
    expect bo.send(Server.proposals.accept(waiting)) fails e and e.kind is :forbidden
    expect bo.send(Server.proposals.decline(waiting)) fails e and e.kind is :forbidden
    expect ann.send(Server.proposals.withdraw(waiting)) fails e and e.kind is :forbidden
    for other in [joined("cy"), signed_in("admin")] {
      expect other.send(Server.proposals.mine()).is_empty()
      expect other.send(Server.proposals.one(waiting.value.id)) fails e and e.kind is :not_found
      expect other.send(Server.proposals.accept(waiting)) fails e and e.kind is :not_found
      expect other.send(Server.proposals.end(agreed)) fails e and e.kind is :not_found
      expect other.send(Server.horses.one(horse)).riders
        == ["Owner", "Sharer", "", "Owner", "", "", ""]
    }
  })
}

test "a step that comes too early or too late is refused, with the reason" {
  play(() => {
    (ann, bo) = (joined("ann"), joined("bo"))
    horse = list_juniper(ann)
    first = seen_by(ann, ask(bo, horse, [(:friday, :light)]))
    expect bo.send(Server.proposals.end(first)) fails e and e.message.contains("nothing to end")
    bo.send(Server.proposals.withdraw(first))
    expect ann.send(Server.proposals.accept(first)) fails e and e.message.contains("withdrawn")

    second = seen_by(ann, arrange(ann, bo, horse, [(:friday, :light)]))
    expect ann.send(Server.proposals.decline(second)) fails e
      and e.message.contains("already been accepted")
    ann.send(Server.proposals.end(second))
    expect bo.send(Server.proposals.end(second)) fails e and e.message.contains("already ended")
  })
}

test "a proposal needs a day, the present price, and someone else's horse that's on the board" {
  play(() => {
    (ann, bo) = (joined("ann"), joined("bo"))
    (horse, friday) = (list_juniper(ann), Rides.of([(:friday, :light)]))
    proposing = Server.proposals.propose(horse, Seen.of(25), friday)
    expect ann.send(proposing) fails e and e.message.contains("Juniper is yours")
    expect bo.send(Server.proposals.propose(horse, Seen.of(25), Rides {})) fails e
      and e.message == "Choose at least one day."
    expect bo.send(Server.proposals.propose(horse, Seen.of(20), friday)) fails e
      and e.message.contains("price has just changed")
    _ = bo.send(proposing)
    expect bo.send(proposing) fails e and e.message.contains("already have a proposal waiting")
    ann.send(Server.horses.set_listed(horse, false))
    expect bo.send(proposing) fails e and e.message == "Juniper isn't taking new proposals."
  })
}

test "an owner's edit can't squeeze out an arrangement, or change its price" {
  play(() => {
    (ann, bo) = (joined("ann"), joined("bo"))
    horse = list_juniper(ann)
    id = arrange(ann, bo, horse, [(:saturday, :hard)])
    for listing in [
      Listing { ..juniper(), limit: 6 },
      Listing { ..juniper(), limit: 2, own_rides: Rides {} },
      Listing { ..juniper(), own_rides: Rides.of([(:saturday, :light)]) },
      Listing { ..juniper(), own_rides: Rides.of([(:sunday, :hard)]) },
    ] {
      expect ann.send(Server.horses.update(horse, Edit.of(juniper(), listing))) fails e
        and e.message.starts_with("That week doesn't work.")
    }

    _ = ann.send(Server.horses.update(horse, Edit.of(juniper(), Listing {
      ..juniper(),
      price: 40,
    })))

    expect seen_by(bo, id).value.price == 25
      and week_of(bo, horse) == "Mon hard, Thu light, Sat hard"
  })
}

test "an owner can't accept days that the rider changed behind their back" {
  play(() => {
    (ann, bo) = (joined("ann"), joined("bo"))
    seen = seen_by(ann, ask(bo, list_juniper(ann), [(:friday, :light)]))
    bo.send(Server.proposals.revise(seen, Rides.of([(:friday, :hard)])))
    expect ann.send(Server.proposals.accept(seen)) fails e and e.code == "changed_elsewhere"
  })
}

test "only the rider changes days and only the owner suggests them, until they're accepted" {
  play(() => {
    (ann, bo) = (joined("ann"), joined("bo"))
    id = ask(bo, list_juniper(ann), [(:friday, :light)])
    (seen, sunday) = (seen_by(ann, id), Rides.of([(:sunday, :light)]))
    expect ann.send(Server.proposals.revise(seen, sunday)) fails e and e.kind is :forbidden
    expect bo.send(Server.proposals.suggest(seen, sunday)) fails e and e.kind is :forbidden
    expect bo.send(Server.proposals.revise(seen, Rides {})) fails e
      and e.message == "Choose at least one day."
    ann.send(Server.proposals.accept(seen))
    expect bo.send(Server.proposals.revise(seen_by(bo, id), sunday)) fails e
      and e.message == "This proposal has already been accepted."
  })
}

test "someone who has left has no horses on the board, and can't be given days" {
  play(() => {
    (ann, (bo, bo_id)) = (joined("ann"), invited("bo"))
    (hers, _) = (list_juniper(ann), list_juniper(bo))
    waiting = seen_by(ann, ask(bo, hers, [(:friday, :light)]))
    signed_in("admin").send(Server.people.set_disabled(bo_id, true))
    expect ann.send(Server.horses.board()).map(horse => horse.id) == [hers]
    expect ann.send(Server.proposals.accept(waiting)) fails e and e.message.contains("has left")
  })
}
