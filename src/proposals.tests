// These call the server directly, as anyone could.
import server/scenarios { TestClient }
import ../share/rides { Day, Effort }
import ./account { joined }
import ./horses { list_juniper, week_of }
import ./main { play }

with scenarios

// Proposes rides at the horse's present price, and returns the proposal's id.
pub fn ask(rider: TestClient, horse_id: Str, rides: [(Day, Effort)]) -> Text {
  price = rider.send(Server.horses.one(horse_id)).price
  rider.send(Server.proposals.propose(horse_id, Seen.of(price), Rides.of(rides)))
}

// The proposal's terms, as they are now.
pub fn seen_by(member: TestClient, id: Str) -> Seen<Terms> {
  Seen.of(member.send(Server.proposals.one(id)).terms)
}

pub fn arrange(
  owner: TestClient,
  rider: TestClient,
  horse_id: Str,
  rides: [(Day, Effort)],
) -> Text {
  id = ask(rider, horse_id, rides)
  owner.send(Server.proposals.accept(seen_by(owner, id)))
  id
}

test "rides are in the week from when the owner accepts until either side ends them" {
  play(() => {
    (ann, bo) = (joined("ann"), joined("bo"))
    horse = list_juniper(ann)
    _ = arrange(ann, bo, horse, [(:tuesday, :light)])
    for side in [copy ann, copy bo] {
      id = ask(bo, horse, [(:saturday, :hard)])
      expect week_of(ann, horse) == "Mon hard, Tue light, Thu light"
      ann.send(Server.proposals.accept(seen_by(ann, id)))
      expect week_of(ann, horse) == "Mon hard, Tue light, Thu light, Sat hard"
      side.send(Server.proposals.end(seen_by(side, id)))
      expect week_of(ann, horse) == "Mon hard, Tue light, Thu light"
    }
  })
}
