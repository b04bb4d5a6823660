// Anyone can join, so no one account may fill the board, a conversation or the server.
import calls { Seen }
import server/scenarios
import ../share/rides { Rides }
import ./account { joined }
import ./history
import ./horses { juniper, list_juniper }
import ./main { play }
import ./proposals { arrange, seen_by }

with scenarios

test "a stranger can't fill the board" {
  set_time_limit(5m)
  play(() => {
    (ann, stranger) = (joined("ann"), joined("bo"))
    for _ in 0..210 { _ = stranger.post_call(Server.horses.add(juniper())) }
    expect ann.send(Server.horses.board()).size == 200
    _ = list_juniper(ann)
  })
}

test "a sharer can't bury an arrangement in messages" {
  set_time_limit(5m)
  play(() => {
    (ann, bo) = (joined("ann"), joined("bo"))
    id = arrange(ann, bo, list_juniper(ann), [(:friday, :light)])
    for _ in 0..310 { _ = bo.post_call(Server.history.say(id, "Hello")) }
    expect ann.send(Server.history.entries(id)).count(entry => not entry.is_mine) == 300
    ann.send(Server.history.say(id, "That's enough."))
    ann.send(Server.proposals.end(seen_by(ann, id)))
  })
}

test "a stranger can't fill an owner's list with proposals" {
  set_time_limit(5m)
  play(() => {
    (ann, bo) = (joined("ann"), joined("bo"))
    friday = Rides.of([(:friday, :light)])
    proposing = Server.proposals.propose(list_juniper(ann), Seen.of(25), friday)
    for _ in 0..160 {
      id = bo.send(proposing) catch _ { continue }
      bo.send(Server.proposals.withdraw(seen_by(bo, id)))
    }

    expect ann.send(Server.proposals.mine()).size == 150
  })
}
