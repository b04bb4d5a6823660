// Anyone can join, so no one account may fill the board, a conversation or the server.
import calls { Seen }
import server/scenarios { kill, start, wait }
import ../share/rides { Day, Rides }
import ./account { joined }
import ./history
import ./horses
import ./main { play }
import ./proposals
import ./helpers/stable { juniper, list_juniper }
import ./helpers/steps {
  accept_proposal, arrange, ask, decline_proposal, end_arrangement, withdraw_proposal,
}

with scenarios

test "a stranger can't fill the board" {
  set_time_limit(5m)
  play(() => {
    (ann, stranger) = (joined("ann"), joined("bo"))
    for _ in 0..210 { _ = stranger.post_call(Server.horses.add(juniper())) }
    expect ann.send(Server.horses.board()).size == 200
    _ = list_juniper(ann)
  })
}

test "a sharer can't bury an arrangement in messages" {
  set_time_limit(5m)
  play(() => {
    (ann, bo) = (joined("ann"), joined("bo"))
    id = arrange(ann, bo, list_juniper(ann), [(:friday, :light)])
    for _ in 0..310 { _ = bo.post_call(Server.history.say(id, "Hello")) }
    expect ann.send(Server.history.entries(id)).count(entry => not entry.is_mine) == 300
    ann.send(Server.history.say(id, "That's enough."))
    end_arrangement(ann, id)
  })
}

test "a stranger can't fill an owner's list with proposals" {
  set_time_limit(5m)
  play(() => {
    (ann, bo) = (joined("ann"), joined("bo"))
    friday = Rides.of([(:friday, :light)])
    proposing = Server.proposals.propose(list_juniper(ann), Seen.of(25), friday)
    for _ in 0..160 {
      id = bo.send(proposing) catch _ { continue }
      withdraw_proposal(bo, id)
    }

    expect ann.send(Server.proposals.mine()).size == 150
  })
}

test "someone who has used up a day's entries can still settle proposals, and writes the next day" {
  set_time_limit(5m)
  play(() => {
    (ann, bo, cy) = (joined("ann"), joined("bo"), joined("cy"))
    horse = list_juniper(ann)
    (from_bo, from_cy) = (ask(bo, horse, [(:friday, :light)]), ask(cy, horse, [(:friday, :light)]))
    to_bo = ask(ann, list_juniper(bo), [(:friday, :light)])
    for _ in 0..299 { ann.send(Server.history.say(from_bo, "Hello")) }
    kill()
    start([])
    expect ann.send(Server.history.say(from_cy, "Hello")) fails e
      and e.message == "You've sent as many proposals and messages as you can today."

    accept_proposal(ann, from_bo)
    end_arrangement(ann, from_bo)
    decline_proposal(ann, from_cy)
    withdraw_proposal(ann, to_bo)
    wait(16h)
    ann.send(Server.history.say(from_cy, "Hello"))
  })
}

test "a riding school with 60 horses accepts and answers two proposals for each in one day" {
  set_time_limit(5m)
  play(() => {
    (school, bo) = (joined("ann"), joined("bo"))
    for _ in 0..60 {
      horse = list_juniper(school)
      for day in [Day.friday, Day.saturday] {
        school.send(Server.history.say(arrange(school, bo, horse, [(day, :light)]), "Welcome"))
      }
    }

    expect school.send(Server.proposals.mine()).size == 120
  })
}
