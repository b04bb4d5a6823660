// For the tests that play a scene with a secret and without it.
import server/scenarios { TestClient, checkpoint }
import ../../share/dates { DatedRide, march }
import ../../share/rides { Rides }
import ../account { mailed_code, signed_in }
import ../days_off
import ../diaries
import ../extras
import ../horses
import ../people
import ../reset
import ./stable { juniper }

// two_worlds can't make up a reset code, so the outsiders try that route here. Each also lists a
// horse, since a new id mustn't show how many were made before it, and makes the calls about
// `horse` that have too many arguments for two_worlds to combine.
pub fn pry(outsiders: [TestClient], horse: Text) {
  admin = signed_in("admin")
  for i, outsider in outsiders {
    _ = outsider.post_call(Server.horses.add(juniper()))
    _ = outsider.post_call(Server.diaries.check_edit(horse, 10, Rides.of([(:friday, :light)])))
    _ = outsider.post_call(Server.days_off.quote_rest(horse, march(8), march(14)))
    _ = outsider.post_call(Server.days_off.quote_cut_short(horse, march(15)))
    _ = outsider.post_call(Server.extras.check(horse, DatedRide { date: march(13), effort: :hard }))
    since = checkpoint()
    admin.send(Server.people.invite("Guest {i}", "guest-{i}@example.com", :member))
    outsider.send(Server.reset.set_password(mailed_code("guest-{i}", since), "a-password"))
  }
}
