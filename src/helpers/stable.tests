// The stable that most scenes start with, and the passing of its days.
import server/scenarios { TestClient, wait }
import ../../share/dates
import ../../share/profile { Profile }
import ../../share/rides { Day, Rides }
import ../account { joined_as, signed_in }
import ../calendar
import ../horses { Listing }
import ../main { play_on }
import ./steps { arrange, ask }

// Her owner rides hard on Monday and lightly on Thursday, which leaves 6 of her 10 points.
pub fn juniper() -> Listing {
  Listing {
    profile: Profile { name: "Juniper", breed: "Connemara" },
    price: 25,
    limit: 10,
    own_rides: Rides.of([(:monday, :hard), (:thursday, :light)]),
  }
}

// His one ride uses up his limit.
pub fn biscuit() -> Listing {
  profile = Profile { name: "Biscuit", coat: :palomino, marking: :blaze, level: :beginner }
  Listing { profile, price: 17.50, limit: 2, own_rides: Rides.of([(:sunday, :moderate)]) }
}

pub fn list_juniper(owner: TestClient) -> Text { owner.send(Server.horses.add(juniper())) }

pub data Sharing {
  ann: TestClient,
  bo: TestClient,
  cy: TestClient,
  horse: Text,
  agreed: Text,
  waiting: Text,
}

// Ann accepts Bo for moderate Tuesdays and light Fridays on Juniper, which brings her week to 7 of
// 10 points. Cy is waiting for a light ride, which is on one of Bo's days unless you say otherwise.
pub fn share_juniper(cy_wants: Day = :tuesday) -> Sharing {
  (ann, bo, cy) = (joined_as("ann", "Ann"), joined_as("bo", "Bo"), joined_as("cy", "Cy"))
  horse = list_juniper(ann)
  agreed = arrange(ann, bo, horse, [(:tuesday, :moderate), (:friday, :light)])
  waiting = ask(cy, horse, [(cy_wants, :light)])
  Sharing { ann, bo, cy, horse, agreed, waiting }
}

// Juniper was shared on 24 February, and Cy is waiting for Wednesdays, which are free. The scene
// starts at 09:00 UTC on Wednesday 3 March.
pub fn play_from_3_march(scene: fn(Sharing)) {
  play_on([], -5, () => {
    sharing = share_juniper(cy_wants: :wednesday)
    wait_days(7)
    scene(sharing)
  })
}

pub fn wait_days(days: Int) { wait(24h * days, jumps: 10 + days) }

pub fn wait_for_april() {
  wait_days(dates.on(4, 1) - signed_in("admin").send(Server.calendar.today()))
}
