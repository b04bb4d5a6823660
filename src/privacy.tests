// Each of these plays a scene with a secret and without it, and fails if any route then sends an
// outsider something different.
import calls { Edit, Seen }
import test_tabs
import server/scenarios { TestClient, anonymous, checkpoint, last_as_reply, wait }
import server/two_worlds
import ../share/dates { DatedRide, march }
import ../share/profile { Profile }
import ../share/rides { Day, Rides }
import ./account { joined, signed_in }
import ./days_off
import ./extras
import ./horses { Listing }
import ./main { play }
import ./people
import ./proposals
import ./helpers/outsiders { pry }
import ./helpers/stable { juniper, list_juniper, wait_days }
import ./helpers/steps {
  arrange, ask, decline_proposal, end_arrangement, seen_by, withdraw_proposal,
}

with scenarios

// Cy wants a day on the same horse, and the admin can do all that staff can.
fn outsiders_to(horse_id: Str) -> List<TestClient> {
  cy = joined("cy")
  _ = ask(cy, horse_id, [(:friday, :light)])
  [cy, signed_in("admin"), anonymous()]
}

fn light_ride(day: Day) -> Rides { Rides.of([(day, :light)]) }

test "a rival rider, staff and visitors can't tell that a proposal is waiting" {
  set_time_limit(5m)
  two_worlds.run(play, worlds => {
    (horse, bo) = (list_juniper(joined("ann")), joined("bo"))
    outsiders = outsiders_to(horse)
    proposing = Server.proposals.propose(horse, Seen.of(25), light_ride(:friday), "Hello")
    _ = worlds.secretly(owner: bo, outsiders: outsiders, () => bo.post_call(proposing))
    pry(outsiders, horse)
  })
}

type Secret = other_days | suggestion | message | refusal

test "a rival rider, staff and visitors can't tell what happens to a waiting proposal" {
  set_time_limit(5m)
  secret = each(Secret.other_days, :suggestion, :message, :refusal)
  two_worlds.run(play, worlds => {
    (ann, bo) = (joined("ann"), joined("bo"))
    horse = list_juniper(ann)
    outsiders = outsiders_to(horse)
    seen = seen_by(bo, ask(bo, horse, [(:friday, :light)]))
    _ = worlds.secretly(owner: bo, outsiders: outsiders, () => match secret {
      :other_days => bo.post_call(Server.proposals.revise(seen, light_ride(:sunday)))
      :suggestion => ann.post_call(Server.proposals.suggest(seen, light_ride(:sunday)))
      :message => ann.post_call(Server.history.say(seen.value.id, "The tack room code is 1234."))
      :refusal => ann.post_call(Server.proposals.decline(seen))
    })

    pry(outsiders, horse)
  })
}

test "disabling and enabling a rider doesn't tell staff whether he has an arrangement" {
  set_time_limit(5m)
  two_worlds.run(play, worlds => {
    (ann, bo, cy, admin) = (joined("ann"), joined("bo"), joined("cy"), signed_in("admin"))
    horse = list_juniper(ann)
    from_bo = seen_by(ann, ask(bo, horse, [(:friday, :light)]))
    from_cy = seen_by(ann, ask(cy, horse, [(:friday, :light)]))
    _ = worlds.secretly_either(
      owner: ann,
      outsiders: [copy admin],
      () => ann.post_call(Server.proposals.accept(from_bo)),
      () => ann.post_call(Server.proposals.accept(from_cy)),
    )

    for is_disabled in [true, false, true] {
      admin.send(Server.people.set_disabled(people.id_of(admin, "bo"), is_disabled))
    }

    admin.send(Server.people.invite("Eve", "eve@example.com", :member))
    admin.send(Server.people.withdraw(people.id_of(admin, "eve")))
    pry([admin], horse)
  })
}

test "a rival rider, staff and visitors can't tell that an extra was requested, or declined" {
  set_time_limit(5m)
  is_declined = each(false, true)
  two_worlds.run(play, worlds => {
    (ann, bo) = (joined("ann"), joined("bo"))
    horse = list_juniper(ann)
    (id, outsiders) = (arrange(ann, bo, horse, [(:tuesday, :light)]), outsiders_to(horse))
    ride = DatedRide { date: march(13), effort: :hard }
    if is_declined { bo.send(Server.extras.request(id, ride)) }
    _ = worlds.secretly(owner: bo, outsiders: outsiders, () => if is_declined {
      ann.post_call(Server.extras.decline(id, Seen.of(ride)))
    } else {
      bo.post_call(Server.extras.request(id, ride))
    })

    pry(outsiders, horse)
  })
}

test "a rival rider, staff and visitors can't tell who had an extra ride, and is charged for it" {
  set_time_limit(5m)
  two_worlds.run(play, worlds => {
    (ann, bo, di) = (joined("ann"), joined("bo"), joined("di"))
    horse = list_juniper(ann)
    (his, hers) =
      (arrange(ann, bo, horse, [(:tuesday, :light)]), arrange(ann, di, horse, [(:sunday, :light)]))
    (ride, outsiders) = (DatedRide { date: march(2), effort: :light }, outsiders_to(horse))
    for (rider, id) in [(copy bo, copy his), (di, copy hers)] {
      rider.send(Server.extras.request(id, ride))
    }

    _ = worlds.secretly_either(
      owner: ann,
      outsiders: outsiders,
      () => ann.post_call(Server.extras.accept(his, Seen.of(ride))),
      () => ann.post_call(Server.extras.accept(hers, Seen.of(ride))),
    )

    wait_days(2)
    pry(outsiders, horse)
  })
}

test "a past rider can't tell that a horse that's off the board is rested" {
  set_time_limit(5m)
  two_worlds.run(play, worlds => {
    (ann, bo) = (joined("ann"), joined("bo"))
    horse = list_juniper(ann)
    ended = arrange(ann, bo, horse, [(:tuesday, :light)])
    wait_days(9)
    end_arrangement(bo, ended)
    ann.send(Server.horses.set_listed(horse, false))
    quoted = ann.send(Server.days_off.quote_rest(horse, march(10), march(21)))
    resting = Server.days_off.rest(horse, march(10), march(21), Seen.of(quoted))
    _ = worlds.secretly(owner: ann, outsiders: [copy bo], () => ann.post_call(resting))
    pry([bo], horse)
  })
}

test "others can't tell what an owner does to a horse that's off the board" {
  set_time_limit(5m)
  two_worlds.run(play, worlds => {
    ann = joined("ann")
    horse = list_juniper(ann)
    outsiders = [joined("cy"), signed_in("admin"), anonymous()]
    ann.send(Server.horses.set_listed(horse, false))
    repricing = Server.horses.update(horse, Edit.of(juniper(), Listing { ..juniper(), price: 40 }))
    _ = worlds.secretly(owner: ann, outsiders: outsiders, () => ann.post_call(repricing))
    for outsider in outsiders {
      _ = outsider.post_call(Server.proposals.propose(horse, Seen.of(25), light_ride(:friday)))
    }

    pry(outsiders, horse)
  })
}

test "past riders can't tell how an owner changes a horse that's off the board" {
  set_time_limit(5m)
  two_worlds.run(play, worlds => {
    (ann, bo, cy, di) = (joined("ann"), joined("bo"), joined("cy"), joined("di"))
    horse = list_juniper(ann)
    ended = arrange(ann, bo, horse, [(:friday, :light)])
    (declined, withdrawn) =
      (ask(cy, horse, [(:sunday, :light)]), ask(di, horse, [(:sunday, :light)]))
    ann.send(Server.horses.set_listed(horse, false))
    end_arrangement(ann, ended)
    decline_proposal(ann, declined)
    withdraw_proposal(di, withdrawn)
    profile = Profile { name: "Juniper", breed: "Morgan", level: :beginner, about: "She's lame." }
    changed = Listing { profile, price: 40, limit: 5, own_rides: light_ride(:sunday) }
    outsiders = [bo, cy, di]
    _ = worlds.secretly(
      owner: ann,
      outsiders: outsiders,
      () => ann.post_call(Server.horses.update(horse, Edit.of(juniper(), changed))),
    )

    for outsider in outsiders {
      _ = outsider.post_call(Server.proposals.propose(horse, Seen.of(25), light_ride(:friday)))
    }

    pry(outsiders, horse)
  })
}

test "a visitor can't tell that a horse is on the board" {
  set_time_limit(5m)
  two_worlds.run(play, worlds => {
    ann = joined("ann")
    _ = worlds.secretly(
      owner: ann,
      outsiders: [anonymous()],
      () => ann.post_call(Server.horses.add(juniper())),
    )
    pry([anonymous()], "")
  })
}

test "the two sides of an arrangement aren't sent each other's addresses" with test_tabs {
  play(() => {
    (ann, bo, since) = (joined("ann"), joined("bo"), checkpoint())
    horse = list_juniper(ann)
    id = arrange(ann, bo, horse, [(:friday, :light)])
    wait(1m)
    for (member, name, other) in [(ann, "ann", "bo"), (bo, "bo", "ann")] {
      tab = member.open_tab("/")
      for path in ["/horses/{horse}", "/proposals/{id}", "/proposals", "/my-week"] {
        tab.visit(path)
      }

      expect tab.received_text().contains("Juniper")
        and not tab.received_text().contains("{other}@")
      mail = last_as_reply(since.outgoing_calls("MAIL {name}@example.com"))
      expect mail.contains("Juniper") and not mail.contains("{other}@")
    }
  })
}

test "a message's text is never mailed or logged" {
  play(() => {
    (ann, bo) = (joined("ann"), joined("bo"))
    (horse, since) = (list_juniper(ann), checkpoint())
    id = bo.send(Server.proposals.propose(horse, Seen.of(25), light_ride(:friday), "my-note"))
    ann.send(Server.history.say(id, "my-reply"))
    wait(1m)
    since.check_places_reached(
      [("the horse's name", "Juniper"), ("a note", "my-note"), ("a message", "my-reply")],
      """
        the horse's name: mail to ann@example.com
        the horse's name: mail to bo@example.com
        a note: nowhere
        a message: nowhere
        """,
    )
  })
}
