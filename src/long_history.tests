// Nothing is ever removed, so what a call costs mustn't grow faster than what it returns.
import tasks
import server/backend { fake_user }
import ../share/profile { Profile }
import ../share/rides { Rides }
import ./proposals
import ./state { Horse, Proposal, State, Status }
import ./week { Week }

const row_count = 5_000

// A test counts this in steps. It's ample, unless a call reads all the rows again for each one.
const limits = tasks.Limits { cpu: :total(1s) }

fn horse_of_ann(is_listed: Bool) -> Horse {
  profile = Profile { name: "Juniper" }
  Horse { owner_id: "ann", profile, price: 25, week: Week { limit: 6 }, is_listed }
}

fn from_bo(horse_id: Str, status: Status) -> Proposal {
  rides = Rides.of([(:friday, :light)])
  Proposal { horse_id, rider_id: "bo", rides, price: 25, status, changed_at: Moment.epoch() }
}

test "a rider who has withdrawn many proposals can still list them" {
  var db = State {}
  db.horses.insert("juniper", horse_of_ann(true))
  for number in 0..row_count {
    db.proposals.insert("{number}", from_bo("juniper", :withdrawn))
  }

  bo = fake_user("bo")
  expect tasks.isolated(limits: limits, () => proposals.mine(bo, db).size) == row_count
}
