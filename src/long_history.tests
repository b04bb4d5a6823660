// Nothing is ever removed, so what a call costs mustn't grow faster than what it returns.
import tasks
import server/backend { fake_user }
import ../share/dates { march }
import ../share/profile { Profile }
import ../share/rides { Rides }
import ./access
import ./diaries
import ./diary { Diary }
import ./horses
import ./proposals
import ./rules
import ./statement
import ./state { Horse, Proposal, State, Status }
import ./week { Week }

const row_count = 5_000

// A test counts this in steps. It's ample, unless a call reads all the rows again for each one.
const limits = tasks.Limits { cpu: :total(1s) }

fn horse_of_ann(is_listed: Bool) -> Horse {
  profile = Profile { name: "Juniper" }
  Horse { owner_id: "ann", profile, price: 25, week: Week { limit: 6 }, is_listed }
}

fn from_bo(horse_id: Str, status: Status) -> Proposal {
  rides = Rides.of([(:friday, :light)])
  Proposal { horse_id, rider_id: "bo", rides, price: 25, status, changed_at: Moment.epoch() }
}

test "a rider who has withdrawn many proposals can still list them" {
  var db = State {}
  db.horses.insert("juniper", horse_of_ann(true))
  for number in 0..row_count {
    db.proposals.insert("{number}", from_bo("juniper", :withdrawn))
  }

  bo = fake_user("bo")
  expect tasks.isolated(limits: limits, () => proposals.mine(bo, db).size) == row_count
}

test "each list, and a start's check of waiting proposals, takes about one read for each row" {
  (horse_count, status) =
    each((1, Status.withdrawn), (row_count, :withdrawn), (row_count, :waiting), (1, :ended))
  is_listed = each(true, false)
  user = fake_user(each("ann", "bo"))
  var db = State { today: march(31) }
  for number in 0..horse_count {
    horse = horse_of_ann(is_listed)
    db.diaries.insert("{number}", Diary(horse.week, march(1)))
    db.horses.insert("{number}", horse)
  }

  for number in 0..row_count {
    db.proposals.insert("{number}", from_bo("{number % horse_count}", status))
  }

  on_board = if is_listed or user.id == "ann" { horse_count } else { 0 }
  expect tasks.isolated(limits: limits, () => horses.board(user, db).size) == on_board
  expect tasks.isolated(limits: limits, () => proposals.mine(user, db).size) == row_count
  expect tasks.isolated(limits: limits, () => statement.for_month(user, db, none).lines.is_empty())
  expect tasks.isolated(limits: limits, () => diaries.mine(user, db, false).is_empty())
  expect tasks.isolated(limits: limits, () => access.arrangements_of(db, user.id).is_empty())
  expect tasks.isolated(limits: limits, () => {
    db.proposals.all().to_map().all((id, proposal) => rules.waits_alone(db, id, none, proposal))
  })
}

test "horses that staff have taken off the board add nothing to the cost of showing it" {
  var db = State {}, hidden = horse_of_ann(false)
  hidden.profile.about = "x".repeat(1_000)
  for number in 0..row_count { db.horses.insert("{number}", hidden) }
  db.horses.insert("juniper", horse_of_ann(true))
  bo = fake_user("bo")
  expect tasks.isolated(limits: tasks.Limits { memory: 1 << 20 }, () => horses.board(bo, db).size)
    == 1
}
