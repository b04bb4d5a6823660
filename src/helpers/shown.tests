// What a member is shown, in forms that are short to compare.
import test_tabs { BrowserTab, css }
import time
import server/scenarios { TestClient }
import ../../share/clashes
import ../../share/dates
import ../account { signed_in }
import ../diaries
import ../extras
import ../history
import ../horses
import ../state { Event }
import ../statement
import ./stable { Sharing }

pub fn week_of(member: TestClient, id: Str) -> Text {
  member.send(Server.horses.one(id)).load.rides.summary()
}

// The entries after the proposal and its acceptance.
pub fn later_events(member: TestClient, id: Str) -> List<Event> {
  member.send(Server.history.entries(id))[2..].map(entry => copy entry.event)
}

// Each week's, from this one on.
pub fn points_of(member: TestClient, horse: Str) -> List<Int> {
  member.send(Server.diaries.weeks(horse)).map(week => week.points)
}

// As in "1 Owner, 2 You", with each ride's day of the month. This week is 0.
pub fn riding(member: TestClient, horse: Str, week: Int) -> Text {
  rides = member.send(Server.diaries.weeks(horse))[week].days.filter_map(day => day.ride)
  rides.map(ride => "{dates.on_calendar(ride.date).day} {ride.rider}").join(", ")
}

// The diary's days of rest, each as its day of the month.
pub fn rest_days(member: TestClient, horse: Str) -> List<Int> {
  days = member.send(Server.diaries.weeks(horse)).flat_map(week => week.days)
  days.filter(day => day.is_resting).map(day => dates.on_calendar(day.date).day)
}

// What a date's box says, apart from its buttons. `day` is in March.
pub fn shown_on(tab: BrowserTab, day: Int) -> Text {
  box: Text = "[data-date=\"2027-03-{day.zero_pad(2)}\"]"
  tab.texts(css("{box} .dated-ride, {box} .no-ride")).join(" and ")
}

// What's wrong with each of Bo's requests.
pub fn flags(it: Sharing) -> List<Text> {
  it.bo.send(Server.extras.requests(it.agreed))
    .map(request => if request.has_lapsed { "Lapsed" } else { clashes.reasons(request.clashes) })
}

// As in "Bo: 2, 5 = 50.00", for each arrangement, and then what's paid and received in all.
pub fn bill(member: TestClient, month: Int = 3) -> Text {
  shown = member.send(Server.statement.for_month(time.YearMonth { year: 2027, month }))
  lines = shown.lines.map(line => {
    "{line.other}: {line.charged.map(date => "{dates.on_calendar(date).day}").join(", ")} = {line.total}; "
  })

  "{lines.join("")}pays {shown.to_pay}, receives {shown.to_receive}"
}

// Both sides have to see these days of March, and this amount, if Bo is the only one to ride.
pub fn check_bo_owes(days: Str, total: Int) {
  expect bill(signed_in("bo")) == "Ann: {days} = {total}.00; pays {total}.00, receives 0.00"
  expect bill(signed_in("ann")) == "Bo: {days} = {total}.00; pays 0.00, receives {total}.00"
}
