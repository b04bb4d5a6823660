// What members and staff do. Each first looks at what it decides on, as the page would.
import calls { Edit, Seen }
import server/scenarios { TestClient }
import ../../share/dates { Date, DatedRide }
import ../../share/rides { Day, Effort, Rides }
import ../account { signed_in }
import ../days_off { Reopening }
import ../diaries { Ride }
import ../extras
import ../history
import ../horses { Listing }
import ../news
import ../people { id_of }
import ../proposals { Terms }
import ./stable { Sharing }

// ## Horses and proposals

pub fn edit_juniper(ann: TestClient, horse: Str, change: fn(edit Listing)) {
  seen = ann.send(Server.horses.to_edit(horse)).listing
  var listing = copy seen
  change(edit listing)
  _ = ann.send(Server.horses.update(horse, Edit.of(seen, listing)))
}

// Proposes rides at the horse's present price, and returns the proposal's id.
pub fn ask(rider: TestClient, horse_id: Str, rides: [(Day, Effort)]) -> Text {
  price = rider.send(Server.horses.one(horse_id)).price
  rider.send(Server.proposals.propose(horse_id, Seen.of(price), Rides.of(rides)))
}

// The proposal's terms, as they are now.
pub fn seen_by(member: TestClient, id: Str) -> Seen<Terms> {
  Seen.of(member.send(Server.proposals.one(id)).terms)
}

pub fn accept_proposal(owner: TestClient, id: Str) {
  owner.send(Server.proposals.accept(seen_by(owner, id)))
}

pub fn decline_proposal(owner: TestClient, id: Str) {
  owner.send(Server.proposals.decline(seen_by(owner, id)))
}

pub fn withdraw_proposal(rider: TestClient, id: Str) {
  rider.send(Server.proposals.withdraw(seen_by(rider, id)))
}

pub fn end_arrangement(side: TestClient, id: Str) {
  side.send(Server.proposals.end(seen_by(side, id)))
}

pub fn arrange(
  owner: TestClient,
  rider: TestClient,
  horse_id: Str,
  rides: [(Day, Effort)],
) -> Text {
  id = ask(rider, horse_id, rides)
  accept_proposal(owner, id)
  id
}

// ## Conversations

pub fn read_news(member: TestClient, id: Str) {
  entries = member.send(Server.history.entries(id))
  member.send(Server.news.mark_read(id, entries[entries.size - 1].id))
}

pub fn use_up_entries(member: TestClient, id: Str) {
  loop {
    member.send(Server.history.say(id, "Hello")) catch _ { return }
  }
}

// ## Real dates

pub fn ride_seen_by(member: TestClient, horse: Str, date: Date) -> Seen<Ride> {
  days = member.send(Server.diaries.weeks(horse)).flat_map(week => week.days)
  Seen.of(days.first_where(day => day.date == date)?.ride else panic("there's a ride then"))
}

pub fn call_off_on(member: TestClient, horse: Str, date: Date) {
  member.send(Server.days_off.call_off(horse, ride_seen_by(member, horse, date)))
}

pub fn rest_between(owner: TestClient, horse: Str, first: Date, last: Date) {
  quoted = owner.send(Server.days_off.quote_rest(horse, first, last))
  owner.send(Server.days_off.rest(horse, first, last, Seen.of(quoted)))
}

pub fn quote_for(owner: TestClient, horse: Str, first: Date) -> Seen<Reopening> {
  Seen.of(owner.send(Server.days_off.quote_cut_short(horse, first)))
}

pub fn back_on(owner: TestClient, horse: Str, first: Date) {
  owner.send(Server.days_off.cut_short(horse, quote_for(owner, horse, first)))
}

// Bo requests a ride under his arrangement.
pub fn bo_requests(it: Sharing, date: Date, effort: Effort) -> Seen<DatedRide> {
  it.bo.send(Server.extras.request(it.agreed, DatedRide { date, effort }))
  Seen.of(DatedRide { date, effort })
}

pub fn ann_accepts(it: Sharing, seen: Seen<DatedRide>) {
  it.ann.send(Server.extras.accept(it.agreed, seen))
}

// ## Accounts

pub fn disable(name: Str) { set_disabled_as_admin(name, true) }
pub fn enable(name: Str) { set_disabled_as_admin(name, false) }

fn set_disabled_as_admin(name: Str, is_disabled: Bool) {
  admin = signed_in("admin")
  admin.send(Server.people.set_disabled(id_of(admin, name), is_disabled))
}
