// A horse's rides on real dates.
import calls { Seen }
import widgets/dialog
import ../../share/dates
import ../../src/calendar
import ../../src/days_off
import ../../src/diaries { Ride }
import ../../src/horses
import ./dated_week { DatedTile, DatedWeek, NoRide }
import ./layout { Shell }
import ./words { points }

view DiaryScreen(id: Text) at "/horses/{id}/diary" in Shell {
  live horse = await Server.horses.one(id)
  live weeks = await Server.diaries.weeks(id)
  live today = await Server.calendar.today()

  <title>"{@horse.profile.name}'s diary"</title>
  <hgroup>
    <h1><a href="/horses/{id}">{@horse.profile.name}</a>"'s diary"</h1>
    <p>"This week and the next twelve."</p>
  </hgroup>
  for week in @weeks {
    <DatedWeek monday={week.monday} today={@today} summary="{week.points} of {points(week.limit)}">
      view contents(date) {
        day = week.days[date - week.monday]
        if day.ride is some(ride) {
          <DatedTile name={ride.rider} effort={ride.effort} is_extra={ride.is_extra}/>
          if day.may_call_off {
            <button class="small ghost" aria-label="Call off {dates.long(date)}" on.click={await call_off(id, ride)}>"Call off"</button>
          }
        } else {
          <NoRide words={if day.is_resting { "Resting" } else { "Free" }}/>
        }
      }
    </DatedWeek>
  }
}

fn call_off(horse_id: Text, ride: Ride) {
  // allow(unchecked-edit): the question quotes this very value.
  seen = Seen.of(ride)
  is_sure = await dialog.confirm(
    "Call off this ride?",
    detail: "{quote(ride)}. This can't be undone.",
    accept: "Yes, call it off",
    decline: "Keep it",
    is_destructive: true,
  )

  if is_sure { await Server.days_off.call_off(horse_id, seen) }
}

fn quote(ride: Ride) -> Text { "{dates.long(ride.date)}, {ride.effort.name} ({ride.rider})" }
