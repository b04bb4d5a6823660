// A horse's rides on real dates.
import ../../share/dates
import ../../src/calendar
import ../../src/diaries
import ../../src/horses
import ../../src/proposals
import ./dated_week { DatedTile, DatedWeek, NoRide }
import ./days_off { RestForm, call_off, cut_short }
import ./extra_rides { ExtraRides, OwnExtraForm }
import ./layout { Shell }
import ./words { points }

view DiaryScreen(id: Text) at "/horses/{id}/diary" in Shell {
  live horse = await Server.horses.one(id)
  live weeks = await Server.diaries.weeks(id)
  live today = await Server.calendar.today()
  live mine = await Server.proposals.mine()
  live arrangements = @mine.filter(it => it.horse.id == id and it.terms.status is :accepted)

  <title>"{@horse.profile.name}'s diary"</title>
  <hgroup>
    <h1><a href="/horses/{id}">{@horse.profile.name}</a>"'s diary"</h1>
    <p>"This week and the next twelve."</p>
  </hgroup>
  for arrangement in @arrangements key arrangement.terms.id {
    <ExtraRides arrangement={arrangement} today={@today}/>
  }
  if @horse.is_mine {
    <OwnExtraForm horse={@horse} today={@today}/>
    <RestForm horse={@horse} today={@today}/>
  }
  for week in @weeks {
    <DatedWeek monday={week.monday} today={@today} summary="{week.points} of {points(week.limit)}">
      view contents(date) {
        day = week.days[date - week.monday]
        if day.ride is some(ride) {
          <DatedTile name={ride.rider} effort={ride.effort} is_extra={ride.is_extra}/>
          if day.may_call_off {
            <button
              class="small ghost"
              aria-label="Call off {dates.long(date)}"
              on.click={await call_off(id, ride)}
            >
              "Call off"
            </button>
          }
        } else {
          <NoRide
            words={if day.is_resting { "Resting" } else { "Free" }}
            is_resting={day.is_resting}
          />
          if day.may_cut_short {
            <button
              class="small ghost"
              aria-label="Cut short, back on {dates.long(date)}"
              on.click={await cut_short(@horse, date)}
            >
              "Cut short"
            </button>
          }
        }
      }
    </DatedWeek>
  }
}
