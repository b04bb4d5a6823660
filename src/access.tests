import calls { Seen }
import time
import server/access_test { Customer }
import server/scenarios { TestClient, anonymous }
import server/two_worlds
import ../share/dates { DatedRide }
import ../share/rides { Effort, Rides }
import ./account { joined, signed_in }
import ./extras
import ./history
import ./main { play }
import ./news
import ./people { invited }
import ./proposals
import ./state { Message }
import ./statement
import ./helpers/outsiders { pry }
import ./helpers/stable { list_juniper, wait_days }
import ./helpers/steps {
  arrange, ask, back_on, call_off_on, decline_proposal, end_arrangement, rest_between, seen_by,
  withdraw_proposal,
}

// This fails if a user can see or change what's another's, or use what's only for staff. It finds
// each export by itself. If the app is meant to share something, list that here.
test "each route keeps users apart" with scenarios {
  set_time_limit(5m)
  access_test.run(play, set_up_users, [
    :shared("/_calls/account/join"),
    :shared("/_calls/reset/*"),
    :shared("/_calls/horses/board /_calls/horses/one /_calls/diaries/weeks"),
    :shared("/_calls/diaries/check_proposal /_calls/extras/check"),
    :shared_input("/_calls/proposals/propose", "horse_id"),
  ])
}

// The test above lets a `:shared` route send anything. This one plays a scene twice, changing only
// a secret, and fails if any route then sends an outsider something different. Copy it for each
// thing that your app hides, such as a private title or a bid.
test "only staff can tell what a member's email address is" with scenarios {
  set_time_limit(5m)
  two_worlds.run(play, worlds => {
    (admin, (bo, _)) = (signed_in("admin"), invited("bo"))
    _ = worlds.secretly_either(
      owner: admin,
      outsiders: [bo, anonymous()],
      () => admin.post_call(Server.people.invite("Ann", "ann@example.com", :member)),
      () => admin.post_call(Server.people.invite("Ann", "amy@example.com", :member)),
    )
  })
}

test "other members and staff can't tell who shares a horse" with scenarios {
  set_time_limit(5m)
  two_worlds.run(play, worlds => {
    (ann, bo, cy, di) = (joined("ann"), joined("bo"), joined("cy"), joined("di"))
    horse = list_juniper(ann)
    from_bo = seen_by(ann, ask(bo, horse, [(:friday, :light)]))
    from_cy = seen_by(ann, ask(cy, horse, [(:friday, :light)]))
    outsiders = [di, signed_in("admin"), anonymous()]
    _ = worlds.secretly_either(
      owner: ann,
      outsiders: outsiders,
      () => ann.post_call(Server.proposals.accept(from_bo)),
      () => ann.post_call(Server.proposals.accept(from_cy)),
    )

    pry(outsiders, horse)
  })
}

// List what a lower role may use after `except`, so that a route that's added later is refused too.
const only_for_admins = """
  /_calls/people/* except /_calls/people/list /_calls/people/invite /_calls/people/withdraw
  /_calls/people/set_disabled
  """

// This is called for each of two users, on one server. If the test can't make an export work, it
// prints a line to add here, and a release waits for that.
fn set_up_users(name: Str) -> Customer {
  (user, signed_out, admin) = (joined(name), joined("old-{name}"), signed_in("admin"))
  expect signed_out.post("/_calls/sign_out", "").status() == 204
  ((clerk, _), (leaver, leaver_id)) =
    (invited("clerk-{name}", :staff), invited("left-{name}", :staff))
  rider = joined("rider-{name}")
  share_a_horse(user, rider, "Hello from {name}")
  Customer {
    people: [user, rider],
    staff: [copy admin, copy clerk],  // They may see every user's data.
    staff_only: ["/_calls/people/*"],
    refused: [(signed_out, "/_calls/account/my_name"), (clerk, only_for_admins)],
    leavers: [(leaver, admin.new_call(Server.people.set_disabled(leaver_id, true)))],
  }
}

// Leaves a proposal with each status.
fn share_a_horse(owner: TestClient, rider: TestClient, message: Message) {
  horse = list_juniper(owner)
  decline_proposal(owner, ask(rider, horse, [(:friday, :light)]))
  withdraw_proposal(rider, ask(rider, horse, [(:friday, :light)]))
  end_arrangement(owner, arrange(owner, rider, horse, [(:friday, :light)]))
  use_the_diary(owner, rider, horse, arrange(owner, rider, horse, [(:friday, :light)]))
  waiting = seen_by(rider, ask(rider, horse, [(:saturday, :light)]))
  owner.send(Server.history.say(waiting.value.id, message))
  owner.send(Server.news.mark_read(waiting.value.id, ""))
  owner.send(Server.proposals.suggest(waiting, Rides.of([(:sunday, :light)])))
  rider.send(
    Server.proposals.revise(seen_by(rider, waiting.value.id), Rides.of([(:sunday, :light)]))
  )
}

// Takes each step about a date, and waits until a ride is charged. Each customer uses the same
// dates, or the test would take them for ids.
fn use_the_diary(owner: TestClient, rider: TestClient, horse: Text, agreed: Text) {
  monday = dates.on(4, 5)
  requests = [2, 16, 23, 30].map(day => Seen.of(DatedRide { date: monday + day, effort: :light }))
  for request in requests { rider.send(Server.extras.request(agreed, request.value)) }
  owner.send(Server.extras.accept(agreed, requests[0]))
  owner.send(Server.extras.decline(agreed, requests[1]))
  rider.send(Server.extras.withdraw(agreed, requests[2]))
  for (day, effort) in [(15, Effort.light), (19, :hard), (22, :moderate)] {
    owner.send(Server.extras.add_own(horse, DatedRide { date: monday + day, effort }))
  }

  call_off_on(rider, horse, monday + 18)
  rest_between(owner, horse, monday + 25, monday + 26)
  rest_between(owner, horse, monday + 31, monday + 33)
  back_on(owner, horse, monday + 32)
  wait_days(12)
  _ = rider.send(Server.statement.for_month(time.YearMonth { year: 2027, month: 3 }))
}
